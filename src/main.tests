// These tests run the real main on a simulated network and clock.
import tasks
import server/scenarios {
  checkpoint, close, move_clock, send_sigterm, udp_connect_to, wait, write_bytes,
}
import ./series { max_count }

with scenarios

const ingest_port: net.Port = 8125

fn with_server(flags: Str, scenario: fn()) {
  command_line = "--ingest 127.0.0.1:{ingest_port} --query 127.0.0.1:8090 {flags}"
  scenarios.run(main, settings: command_line.words().list(), scenario)
}

// Sends one datagram, which gets no reply.
fn emit(datagram: Str, sender: Str = "sender") {
  udp_connect_to(sender, ingest_port)
  expect write_bytes(sender, datagram, 10ms).bytes().is_empty()
}

// Sends one datagram, with an increment of 1 for each set of labels.
fn emit_each(metric: Str, label_sets: [Text], sender: Str = "sender") {
  emit(label_sets.map(labels => "{metric}:1|c|#{labels}").join("\n"), sender)
}

// Makes one request, on a connection of its own.
fn reply_to(request: Str, reader: Str = "reader") -> Text {
  reply = write_bytes(reader, "{request}\n", 1s)
  close(reader)
  reply.bytes().utf8_lossy()
}

// Returns the lines of a successful reply.
fn ask(request: Str, reader: Str = "reader") -> List<Text> {
  reply = reply_to(request, reader)
  lines = reply.lines().map(line => copy line)
  expect lines[0] == "OK {lines.size - 1}"
  lines[1..]
}

// Returns the lines of a reply to TOTAL, apart from its span.
fn total(query: Str, reader: Str = "reader") -> List<Text> {
  ask("TOTAL {query}", reader).filter(line => not line.starts_with("span "))
}

// The lines of EXPLAIN, without their `at`.
fn removals(metric: Str = "m") -> List<Text> {
  ask("EXPLAIN {metric}")
    .map(line => line.words().filter(word => not word.starts_with("at=")).join(" "))
}

// Waits until the next one-minute period begins, and returns that time.
fn next_period() -> Moment {
  now = Moment.from_ms(checkpoint().at)
  start = now.round_down(1m) + 1m
  wait(start - now)
  start
}

// A scene's periods, which are numbered from 1.
data Periods { first: Moment }

fn Periods.start(self, number: Int) -> Moment { @first + 1m * (number - 1) }

// The start and the end of one period, or of several, as a reply gives them.
fn Periods.span(self, first: Int, last: Int? = none) -> Text {
  "{@start(first)} {@start((last else first) + 1)}"
}

// A `folded` line for each of these periods.
fn Periods.folded(self, first: Int, last: Int, count: Int) -> List<Text> {
  List.filled_by(last - first + 1, i => "folded {@span(first + i)} {count}")
}

// Sends to the metric `m` in each of the next periods, and stays in the last of them.
fn send_periods(count: Int, label_sets_in: fn(Int) -> List<Text>) -> Periods {
  periods = Periods { first: next_period() }
  for number in 1..=count {
    if number > 1 { _ = next_period() }
    emit_each("m", label_sets_in(number))
  }

  periods
}

// A line of EXPLAIN, without its `at`. Unless `new` is given, all of the values were new.
fn removal(
  label: Str,
  values: Int,
  allowance: Int,
  merged: Int,
  new: Int? = none,
  restored: Moment? = none,
) -> Text {
  ending = if restored is some(moment) { "{moment}" } else { "no" }
  "removed {label} values={values} new={new else values} series={allowance + 1} "
    + "allowance={allowance} merged={merged} restored={ending}"
}

// A `value` line for each of the values, which have spaces between them.
fn value_lines(values: Str, count: Int) -> List<Text> {
  values.words().map(value => "value \"{value}\" {count}")
}

// The label with each of the values, which have spaces between them.
fn with_values(name: Str, values: Str) -> List<Text> {
  values.words().map(value => "{name}:{value}")
}

// Each of the outer labels with each of the inner ones.
fn crossed(outer: [Text], inner: [Text]) -> List<Text> {
  outer.flat_map(one => inner.map(other => "{one},{other}"))
}

const zones: List<Text> = ["zone:eu", "zone:us"]

// Labels for orders that all have the same region, and each have their own number.
fn eu_orders(from: Int, to: Int) -> List<Text> {
  List.filled_by(to - from, i => "region:eu,order:{from + i}")
}

test "increments add up to a total for each metric" {
  with_server("", () => {
    emit("orders:2|c\nnonsense\nrefunds:1|c")
    emit("orders:3|c")
    expect total("orders") == ["total 5"]
    expect total("refunds") == ["total 1"]
    expect reply_to("TOTAL visits") == "ERR unknown_metric\n"
  })
}

test "a total is broken down by a label, with the largest value first" {
  with_server("", () => {
    emit("orders:2|c|#region:eu,plan:free\norders:3|c|#plan:paid,region:eu\norders:1|c")
    emit("orders:7|c|#region:us \"west\"")
    expect total("orders BY region")
      == ["total 13", `value "us \"west\"" 7`, `value "eu" 5`, "unlabeled 1"]
    expect total("orders BY color") == ["total 13", "unlabeled 13"]
  })
}

test "a full collector refuses new metrics, and keeps counting the others" {
  with_server("--max-metrics 1", () => {
    emit("orders:2|c\nrefunds:1|c\norders:3|c")
    expect total("orders") == ["total 5"]
    expect reply_to("TOTAL refunds") == "ERR unknown_metric\n"
  })
}

test "a query can choose its periods" {
  with_server("", () => {
    first = next_period()
    emit("orders:1|c")
    second = next_period()
    emit("orders:10|c")
    third = next_period()
    emit("orders:100|c")
    expect ask("TOTAL orders") == ["total 111", "span {first} {third + 1m}"]
    expect ask("TOTAL orders FROM {second + 1s} TO {third}")
      == ["total 10", "span {second} {third}"]
    expect ask("TOTAL orders TO {first}") == ["total 0"]
  })
}

test "old periods are dropped, and a silent metric makes room for another" {
  with_server("--keep 2 --max-metrics 1", () => {
    _ = next_period()
    emit("orders:1|c")
    _ = next_period()
    emit("orders:10|c")
    expect total("orders") == ["total 11"]
    _ = next_period()
    expect total("orders") == ["total 10"]
    _ = next_period()
    emit("refunds:1|c")
    expect total("refunds") == ["total 1"]
    expect reply_to("TOTAL orders") == "ERR unknown_metric\n"
  })
}

test "setting the system's clock doesn't move the periods" {
  with_server("", () => {
    start = next_period()
    emit("orders:1|c")
    move_clock(each(-24h, 24h))
    emit("orders:1|c")
    expect ask("TOTAL orders") == ["total 2", "span {start} {start + 1m}"]
  })
}

test "a reader can see how many values each label takes" {
  with_server("", () => {
    _ = next_period()
    emit("orders:1|c|#region:eu\norders:1|c|#region:us")
    _ = next_period()
    emit("orders:1|c|#region:eu,order:1\norders:1|c|#region:us,order:1")
    expect ask("LABELS orders") == ["label order values=1 new=1", "label region values=2 new=0"]
    expect reply_to("LABELS visits") == "ERR unknown_metric\n"
  })
}

test "a query by a removed label says which periods can't be broken down" {
  with_server("--allowance 5", () => {
    _ = next_period()
    emit("orders:7|c|#region:us,order:x")
    second = next_period()
    emit_each("orders", eu_orders(0, 50))
    third = next_period()
    emit_each("orders", eu_orders(50, 53))
    expect total("orders BY region") == ["total 60", `value "eu" 53`, `value "us" 7`, "unlabeled 0"]
    expect total("orders BY order") == [
      "total 60",
      `value "x" 7`,
      "unlabeled 0",
      "folded {second} {third} 50",
      "folded {third} {third + 1m} 3",
    ]
  })
}

test "detail returns after things calm down, and only the folded periods stay folded" {
  with_server("--allowance 5 --calm 1", () => {
    first = next_period()
    emit_each("orders", eu_orders(0, 50))
    second = next_period()
    emit_each("orders", eu_orders(50, 52))
    _ = next_period()
    emit_each("orders", eu_orders(52, 53))
    expect total("orders BY order") == [
      "total 53",
      `value "52" 1`,
      "unlabeled 0",
      "folded {first} {second} 50",
      "folded {second} {second + 1m} 2",
    ]
  })
}

test "a busy metric keeps its removals and its place, even if only one period is kept" {
  with_server("--allowance 5 --keep 1 --max-metrics 1", () => {
    _ = next_period()
    emit_each("orders", eu_orders(0, 50))
    second = next_period()
    emit("refunds:1|c")
    emit_each("orders", eu_orders(50, 52))
    expect total("orders BY order") == ["total 2", "unlabeled 0", "folded {second} {second + 1m} 2"]
  })
}

test "a reader is told why each label was removed" {
  with_server("--allowance 40", () => {
    start = next_period()
    emit_each("orders", eu_orders(0, 50))
    emit_each("orders", List.filled_by(40, i => "cart_{i}"))
    [removed, crowded] = ask("EXPLAIN orders") else panic("there should be two lines")
    expect removed.starts_with("removed order at=")
    expect removed.ends_with(" values=41 new=41 series=41 allowance=40 merged=1 restored=no")
    expect crowded.starts_with("crowded cart_30 at=")
    expect crowded.ends_with(" limit=32 until={start + 1m}")
    expect total("orders BY cart_39")
      == ["total 90", "unlabeled 0", "folded {start} {start + 1m} 90"]
    expect reply_to("EXPLAIN visits") == "ERR unknown_metric\n"
  })
}

test "an explosion doesn't cost another metric the same label" {
  with_server("--allowance 5", () => {
    emit("refunds:1|c|#order:1")
    emit_each("orders", eu_orders(0, 50))
    emit("refunds:2|c|#order:2")
    expect total("refunds BY order") == ["total 3", `value "2" 2`, `value "1" 1`, "unlabeled 0"]
  })
}

test "a reader never sees half of a fold" {
  with_server("--allowance 5", () => {
    emit_each("orders", eu_orders(0, 4))
    simulate(only: [], () => tasks.each_index(4, i => {
      if i < 2 {
        return emit_each("orders", eu_orders(4 + 4 * i, 8 + 4 * i), "sender-{i}")
      }

      seen = total("orders BY region", "reader-{i}")
      expect [4, 8, 12].any(n => seen == ["total {n}", "value \"eu\" {n}", "unlabeled 0"])
    }))

    expect total("orders") == ["total 12"]
  })
}

test "a reader can list the metrics" {
  with_server("--allowance 5", () => {
    expect ask("METRICS") == []
    emit("refunds:1|c|#order:1\nrefunds:1|c|#order:2")
    emit_each("orders", eu_orders(0, 50))
    expect ask("METRICS")
      == ["metric orders series=1 removed=1", "metric refunds series=2 removed=0"]
  })
}

test "every line is accounted for, and a refused one changes no total" {
  with_server("--max-metrics 1", () => {
    emit("bytes:{max_count - 1}|c\nbytes:2|c\nbytes:1|c\nvisits:1|c\nbytes:1|g")
    expect total("bytes") == ["total {max_count}"]
    expect ask("STATS") == [
      "counted 2",
      "malformed 1",
      "too_many_metrics 1",
      "overflow 1",
      "out_of_memory 0",
      "dropped_datagrams 0",
    ]
  })
}

test "a line that isn't a request closes the connection" {
  with_server("", () => {
    reply = write_bytes("reader", "{each("EAT orders", "a".repeat(2000))}\nTOTAL orders\n", 1s)
    expect reply.bytes() == "ERR bad_request\n" and reply.is_closed()
  })
}

test "senders that write at once are all counted" {
  with_server("", () => {
    simulate(only: [], () => tasks.each_index(3, i => emit("orders:1|c", "sender-{i}")))
    expect total("orders") == ["total 3"]
  })
}

test "an option that's out of range is refused" {
  with_server("", () => {
    flag = each("--allowance 0", "--period 1ms", "--keep 0", "--calm 0", "--max-metrics 0")
    result = scenarios.run_command("--ingest 127.0.0.1:1 --query 127.0.0.1:2 {flag}")
    expect result.exit_code == 2 and result.stderr.contains(flag.cut(' ').0)
  })
}

test "a shutdown doesn't wait for an idle reader" {
  with_server("", () => {
    expect write_bytes("reader", "TOTAL orders\n", 1s).bytes() == "ERR unknown_metric\n"
    since = checkpoint()
    send_sigterm()
    expect since.exit_codes() == [0] and checkpoint().at - since.at < 1000
  })
}

// The tests below are about labels that trade places.
const trading = "--allowance 10 --calm 2"

fn hosts(count: Int = 6) -> List<Text> { List.filled_by(count, i => "host:h{i}") }

// An order for each of the first hosts. The first `repeated` have the same number in every period.
fn orders(period: Int, count: Int = 5, repeated: Int = 0) -> List<Text> {
  List.filled_by(count, i => "host:h{i},order:{if i < repeated { 0 } else { period }}-{i}")
}

test "a steady label that was blamed trades places with the runaway one" {
  with_server(trading, () => {
    periods = send_periods(9, period => hosts() + orders(period))
    expect removals() == [
      removal("host", values: 6, allowance: 10, merged: 6, restored: periods.start(4)),
      removal("order", values: 5, allowance: 10, merged: 6),
    ]

    by_host = List.filled_by(6, i => "value \"h{i}\" {if i < 5 { 12 } else { 6 }}")
    expect total("m BY host") == ["total 99"] + by_host + ["unlabeled 0"] + periods.folded(1, 3, 11)

    by_order = List.filled_by(15, i => "value \"{1 + i / 5}-{i % 5}\" 1")
    expect total("m BY order")
      == ["total 99"] + by_order + ["unlabeled 18"] + periods.folded(4, 9, 11)
  })
}

test "a label that was renamed as the runaway began trades places with it" {
  with_server(trading, () => {
    periods = send_periods(9, period => {
      if period == 1 { List.filled_by(6, i => "host:g{i}") } else { hosts() + orders(period) }
    })

    expect removals() == [
      removal("host", values: 6, allowance: 10, merged: 6, restored: periods.start(5)),
      removal("order", values: 5, allowance: 10, merged: 6),
    ]
    expect total("m BY host").last_items(4) == ["unlabeled 0"] + periods.folded(2, 4, 11)
    expect total("m BY order").last_items(6) == ["unlabeled 24"] + periods.folded(5, 9, 11)
  })
}

test "a trade needs more than half of the suspect's values to be new" {
  with_server(trading, () => {
    repeated = each(3, 2)
    periods = send_periods(9, period => hosts() + orders(period, 6, repeated))
    restored: Moment? = if repeated == 3 { none } else { periods.start(4) }
    expect removals()[0] == removal("host", values: 6, allowance: 10, merged: 6, restored: restored)
  })
}

test "a period in which the suspect is steady breaks the run" {
  with_server(trading, () => {
    periods = send_periods(9, period => hosts() + orders(if period == 3 { 2 } else { period }))
    expect removals() == [
      removal("host", values: 6, allowance: 10, merged: 6, restored: periods.start(6)),
      removal("order", values: 5, allowance: 10, merged: 6),
    ]
  })
}

test "there's no trade that wouldn't fit" {
  with_server(trading, () => {
    _ = send_periods(9, period => hosts(11) + orders(period))
    _ = next_period()
    expect removals() == [removal("host", values: 11, allowance: 10, merged: 1)]
  })
}

test "a trade needs the suspect to have more than twice as many new values" {
  with_server(trading, () => {
    new_hosts = each(3, 2)
    periods = send_periods(9, period => {
      hosts(6 - new_hosts)
        + List.filled_by(new_hosts, i => "host:{period}-{i}")
        + List.filled_by(6, i => "host:h0,order:{period}-{i}")
    })

    restored: Moment? = if new_hosts == 3 { none } else { periods.start(4) }
    expect removals()[0] == removal("host", values: 6, allowance: 10, merged: 6, restored: restored)
  })
}

test "coming back removes nothing" {
  with_server(trading, () => {
    periods = send_periods(9, period => if period < 4 { hosts() + orders(period) } else { hosts() })
    expect removals()
      == [removal("host", values: 6, allowance: 10, merged: 6, restored: periods.start(4))]
  })
}

test "a reader sees a label come back on time, though its metric has fallen silent" {
  with_server(trading, () => {
    periods =
      send_periods(3, period => if period == 1 { hosts() + orders(period) } else { hosts() })
    expect ask("METRICS") == ["metric m series=1 removed=1"]
    _ = next_period()
    expect ask("METRICS") == ["metric m series=0 removed=0"]
    expect removals()
      == [removal("host", values: 6, allowance: 10, merged: 6, restored: periods.start(4))]
  })
}

test "600 steady hosts trade places with 500 orders, under the default options" {
  with_server("", () => {
    periods = send_periods(10, period => hosts(600) + orders(period, 500))
    expect removals() == [
      removal("host", values: 600, allowance: 1000, merged: 402, restored: periods.start(5)),
      removal("order", values: 401, allowance: 1000, merged: 600),
    ]
  })
}

test "400 pods that a deploy renamed trade places with the order number that it brought" {
  with_server("", () => {
    periods = send_periods(12, period => {
      before = List.filled_by(600, i => "host:{if i < 400 { "old" } else { "h" }}{i}")
      after = hosts(600) + orders(period, 500)
      if period < 5 { before } else if period == 5 { before + after } else { after }
    })

    expect removals() == [
      removal(
        "host",
        values: 1000,
        allowance: 1000,
        merged: 2,
        new: 400,
        restored: periods.start(9),
      ),
      removal("order", values: 401, allowance: 1000, merged: 600),
    ]
  })
}

// The tests below ask which routes failed, and when.
const incident = "--allowance 5 --calm 1"

// Sends five periods of requests, of which the first starts at an even minute. `route` is removed
// in the second and third.
fn send_incident() -> Periods {
  var first = next_period()
  if first.round_down(2m) != first { first = next_period() }
  emit("m:10|c|#route:/a,status:200\nm:2|c|#route:/a,status:500\nm:3|c|#route:/b,status:500")
  emit("m:2|c|#status:500\nm:1|c")
  _ = next_period()
  emit("m:7|c|#route:/a,status:200")
  for junk in 1..=6 { emit("m:1|c|#route:/junk{junk},status:404") }
  emit("m:4|c|#route:/b,status:500")
  _ = next_period()
  emit("m:5|c|#route:/a,status:500")
  _ = next_period()
  _ = next_period()
  emit("m:6|c|#route:/b,status:503")
  Periods { first }
}

test "a total is broken down by several labels" {
  with_server(incident, () => {
    periods = send_incident()
    expect total("m BY route,status") == [
      "total 46",
      `value "/a" "200" 10`,
      `value "/b" "503" 6`,
      `value "/b" "500" 3`,
      `value null "500" 2`,
      `value "/a" "500" 2`,
      "unlabeled 1",
      "folded {periods.span(2)} 17",
      "folded {periods.span(3)} 5",
    ]
  })
}

test "combinations that tie go by each value in turn, and null is before the empty value" {
  with_server("", () => {
    sent = ["a:x y,b:1", "a:x,b:2", "a:x,b", "a:x", "a,b:1", "b:null", "a:x,b:10"]
    emit(sent.map(labels => "m:0|c|#{labels}").join("\n"))
    expect total("m BY a,b") == [
      "total 0",
      `value null "null" 0`,
      `value "" "1" 0`,
      `value "x" null 0`,
      `value "x" "" 0`,
      `value "x" "10" 0`,
      `value "x" "2" 0`,
      `value "x y" "1" 0`,
      "unlabeled 0",
    ]
  })
}

test "a filter on one label gives a breakdown by another" {
  with_server(incident, () => {
    periods = send_incident()
    expect total(`m WHERE status IS "500" "503" BY route`) == [
      "total 22",
      `value "/b" 9`,
      `value "/a" 2`,
      "unlabeled 2",
      "folded {periods.span(2)} 4",
      "folded {periods.span(3)} 5",
    ]
  })
}

test "a period without a WHERE's label is unknown, for as much as meets the other WHEREs" {
  with_server(incident, () => {
    periods = send_incident()
    expect ask(`TOTAL m WHERE route IS "/a"`) == [
      "total 12",
      "span {periods.span(1, 5)}",
      "unknown {periods.span(2)} 17",
      "unknown {periods.span(3)} 5",
    ]
    expect total(`m WHERE route IS "/a" WHERE status IS "200"`)
      == ["total 10", "unknown {periods.span(2)} 7"]
  })
}

test "NOT keeps the increments without the label, and an unknown period isn't folded too" {
  with_server(incident, () => {
    periods = send_incident()
    expect total(`m BY route WHERE route NOT "/a"`) == [
      "total 12",
      `value "/b" 9`,
      "unlabeled 3",
      "unknown {periods.span(2)} 17",
      "unknown {periods.span(3)} 5",
    ]
  })
}

test "a value may have quotes, spaces and keywords, or be empty" {
  with_server(incident, () => {
    emit("q:1|c|#msg:say \"hi\" BY x\nq:2|c|#msg\nq:4|c")
    expect total(`q WHERE msg IS "say \"hi\" BY x"`) == ["total 1"]
    expect total(`q WHERE msg IS ""`) == ["total 2"]
    expect total(`q WHERE msg NOT ""`) == ["total 5"]
  })
}

test "a crowded period is unknown for a label that had no place" {
  with_server(incident, () => {
    periods = send_incident()
    emit("c:3|c|#{List.filled_by(33, i => "a{i.zero_pad(2)}").join(",")}")
    expect total(`c WHERE zone IS "eu"`) == ["total 0", "unknown {periods.span(5)} 3"]
    expect total(`c WHERE a00 IS ""`) == ["total 3"]
    expect total(`m WHERE zone IS "eu"`) == ["total 0"]
  })
}

test "increments of 0 get their lines, and a period with no increment that could match gets none" {
  with_server("--allowance 2", () => {
    start = next_period()
    emit(List.filled_by(3, i => "m:0|c|#order:{i},status:500").join("\n"))
    period = "{start} {start + 1m}"
    expect total(`m WHERE status IS "500" BY status`) == ["total 0", `value "500" 0`, "unlabeled 0"]
    expect total(`m WHERE status IS "500" BY order`)
      == ["total 0", "unlabeled 0", "folded {period} 0"]
    expect total(`m WHERE status IS "500" WHERE order IS "1"`) == ["total 0", "unknown {period} 0"]
    expect total(`m WHERE status IS "200" BY order`) == ["total 0", "unlabeled 0"]
    expect total(`m WHERE status IS "200" WHERE order IS "1"`) == ["total 0"]
  })
}

test "a request that breaks the forms is refused, even for an unknown metric" {
  with_server(incident, () => {
    emit("m:1|c")
    clauses = each(
      "WHERE status IS 500",
      "WHERE status IS",
      `WHERE status IS "500`,
      `WHERE status IS "500" WHERE status NOT "200"`,
      "BY route,route",
      "BY route,",
      "BY a,b,c,d,e",
      "EVERY 0s",
      "EVERY 90s",
      "EVERY 1m EVERY 1m",
    )
    for metric in ["m", "nope"] {
      expect reply_to("TOTAL {metric} {clauses}") == "ERR bad_request\n"
    }
  })
}

test "steps start at multiples of their length, and cover just the request's periods" {
  with_server(incident, () => {
    periods = send_incident()
    request = `TOTAL m WHERE status IS "500" EVERY 2m`
    later: List<Text> = [
      "total 5",
      "span {periods.span(3, 4)}",
      "total 0",
      "span {periods.span(5)}",
    ]
    expect ask(request) == ["total 11", "span {periods.span(1, 2)}"] + later
    expect ask("{request} FROM {periods.start(2)}") == ["total 4", "span {periods.span(2)}"] + later
    expect reply_to("{request} FROM {periods.start(6)}") == "OK 0\n"
    expect ask("TOTAL m EVERY 1000y") == ask("TOTAL m")
    expect reply_to("TOTAL nope EVERY 2m") == "ERR unknown_metric\n"
  })
}

test "each step has a whole block, even if it's silent" {
  with_server(incident, () => {
    periods = send_incident()
    expect ask("TOTAL m WHERE route IS \"/a\" BY status EVERY 1m FROM {periods.start(3)}") == [
      "total 0",
      "span {periods.span(3)}",
      "unlabeled 0",
      "unknown {periods.span(3)} 5",
      "total 0",
      "span {periods.span(4)}",
      "unlabeled 0",
      "total 0",
      "span {periods.span(5)}",
      "unlabeled 0",
    ]
  })
}

test "a step is judged by the server's own period" {
  with_server("--period 45s", () => {
    emit("m:1|c")
    expect total("m EVERY 90s") == ["total 1"]
    expect reply_to("TOTAL m EVERY 1m") == "ERR bad_request\n"
  })
}

test "a reader with a filter sees all of a fold or none of it" {
  with_server("--allowance 5", () => {
    start = next_period()
    emit_each("orders", eu_orders(0, 4))
    simulate(only: [], () => tasks.each_index(4, i => {
      if i < 2 {
        return emit_each("orders", eu_orders(4 + 4 * i, 8 + 4 * i), "sender-{i}")
      }

      seen = total(`orders WHERE order IS "1" BY region,order EVERY 1m`, "reader-{i}")
      expect seen == ["total 1", `value "eu" "1" 1`, "unlabeled 0"]
        or [8, 12].any(n => seen == ["total 0", "unlabeled 0", "unknown {start} {start + 1m} {n}"])
    }))
  })
}

// The tests below are about protected labels.
const protecting = "--allowance 4 --calm 1 --protect pod,status"

// The label has three values and `zone` has two, which makes one series more than the allowance.
fn five_series(name: Str, values: Str = "a b c") -> List<Text> {
  crossed(zones, with_values(name, values))[..5]
}

test "a fold passes over a protected label, which LABELS still ranks first" {
  with_server(protecting, () => {
    _ = next_period()
    emit_each("m", five_series("pod"))
    expect removals() == [removal("zone", values: 2, allowance: 4, merged: 3)]
    expect total("m BY pod")
      == ["total 5", `value "a" 2`, `value "b" 2`, `value "c" 1`, "unlabeled 0"]
    expect ask("LABELS m") == ["label pod values=3 new=3", "label zone values=2 new=2"]
  })
}

test "if one label isn't enough, those that fit with the protected ones are kept" {
  with_server(protecting, () => {
    _ = next_period()
    zoned = five_series("pod")
    emit_each("n", List.filled_by(5, i => "{zoned[i]},env:prod,order:{i + 1}"))
    expect removals("n") == [
      removal("order", values: 5, allowance: 4, merged: 3),
      removal("zone", values: 2, allowance: 4, merged: 3),
    ]
    expect total("n BY pod,env") == [
      "total 5",
      `value "a" "prod" 2`,
      `value "b" "prod" 2`,
      `value "c" "prod" 1`,
      "unlabeled 0",
    ]
  })
}

test "a metric without a protected label is folded as usual" {
  with_server(protecting, () => {
    _ = next_period()
    name = each("host", "Pod", "pods")
    emit_each("o", five_series(name))
    expect removals("o") == [removal(name, values: 3, allowance: 4, merged: 2)]
  })
}

test "a protected label can be crowded out" {
  with_server(protecting, () => {
    start = next_period()
    emit_each("c", [List.filled_by(32, i => "a{i.zero_pad(2)}").join(","), "pod:a"])
    expect removals("c") == ["crowded pod limit=32 until={start + 1m}"]
    expect total("c BY pod") == ["total 2", "unlabeled 0", "folded {start} {start + 1m} 2"]
  })
}

fn pods_and_statuses() -> List<Text> {
  crossed(with_values("pod", "a b"), with_values("status", "200 500"))
}

test "protected labels may use the whole allowance" {
  with_server(protecting, () => {
    _ = next_period()
    emit_each("p", pods_and_statuses() + ["pod:a,status:200,zone:eu"])
    expect removals("p") == [removal("zone", values: 1, allowance: 4, merged: 4)]
  })
}

test "if the protected labels alone exceed the allowance, the most suspect goes until it's calm" {
  with_server(protecting, () => {
    start = next_period()
    emit_each("p", (pods_and_statuses() + ["pod:c,status:200"]).map(labels => "{labels},env:prod"))
    expect removals("p") == [removal("pod", values: 3, allowance: 4, merged: 2)]
    expect total("p BY status,env")
      == ["total 5", `value "200" "prod" 3`, `value "500" "prod" 2`, "unlabeled 0"]
    expect total("p BY pod") == ["total 5", "unlabeled 0", "folded {start} {start + 1m} 5"]

    _ = next_period()
    back = next_period()
    expect removals("p") == [removal("pod", values: 3, allowance: 4, merged: 2, restored: back)]
  })
}

test "a protected label that can stay is kept before a less suspect one that's unprotected" {
  with_server(protecting, () => {
    _ = next_period()
    emit_each("p", List.filled_by(5, i => "pod:{i},status:{i % 3},zone:{i % 2}"))
    expect removals("p") == [
      removal("pod", values: 5, allowance: 4, merged: 3),
      removal("zone", values: 2, allowance: 4, merged: 3),
    ]
  })
}

test "no label trades places with a protected one" {
  with_server(protecting, () => {
    sent: List<List<Text>> = [five_series("pod"), five_series("pod", "d e f"), ["pod:d,zone:eu"]]
    periods = send_periods(3, period => copy sent[period - 1])
    _ = next_period()
    expect removals()
      == [removal("zone", values: 2, allowance: 4, merged: 3, restored: periods.start(4))]
    expect total("m BY zone")
      == ["total 11", "unlabeled 0"] + periods.folded(1, 2, 5) + periods.folded(3, 3, 1)
    expect not total("m BY pod").any(line => line.starts_with("folded "))
  })
}

test "a label trades places with the highest ranked one that isn't protected" {
  with_server("--allowance 8 --calm 1 --protect pod", () => {
    // The four pods are new in each period, and outrank the three orders.
    periods = send_periods(3, period => {
      List.filled_by(6, i => "pod:{period}-{i % 4},host:h{i}")
        + List.filled_by(3, i => "pod:{period}-{i},host:h{i},order:{period}-{i}")
    })

    expect removals() == [
      removal("host", values: 6, allowance: 8, merged: 7, restored: periods.start(3)),
      removal("order", values: 3, allowance: 8, merged: 6),
    ]
  })
}

test "600 protected pods that a deploy renamed are kept, and its order number goes" {
  with_server("--protect pod", () => {
    _ = next_period()
    emit_each("http", List.filled_by(600, i => "pod:old{i.zero_pad(3)}"))
    _ = next_period()
    pods = List.filled_by(600, i => "pod:new{i.zero_pad(3)}")
    emit_each("http", pods)
    for round in 0..5 {
      emit_each("http", List.filled_by(600, i => "{pods[i]},order:{round}-{i}"))
    }

    expect removals("http") == [removal("order", values: 401, allowance: 1000, merged: 600)]
    expect total("http BY pod")
      == ["total 4200"]
        + List.filled_by(600, i => "value \"new{i.zero_pad(3)}\" 6")
        + List.filled_by(600, i => "value \"old{i.zero_pad(3)}\" 1")
        + ["unlabeled 0"]
  })
}

test "a protected name may be repeated, or never sent" {
  with_server("--allowance 4 --protect {each("pod,pod", "{"a".repeat(200)},pod")}", () => {
    _ = next_period()
    emit_each("m", five_series("pod"))
    expect removals() == [removal("zone", values: 2, allowance: 4, merged: 3)]
  })
}

test "a protected name that no sender could use is refused" {
  with_server("", () => {
    names =
      each("", "pod,", ",pod", "a,,b", "pod:a", "pod, status", "a|b", "#a", "é", "a".repeat(201))
    result = scenarios.run_command("--ingest 127.0.0.1:1 --query 127.0.0.1:2 --protect '{names}'")
    expect result.exit_code == 2 and result.stderr.contains("--protect")
  })
}

// The tests below are about a protected label's return.
const one_protected = "--allowance 4 --calm 1 --protect pod"

test "after a deploy, 600 protected pods come back, and the zone that made room stays out" {
  with_server("--protect pod", () => {
    old_pods = List.filled_by(600, i => "o{i.zero_pad(3)}").join(" ")
    new_pods = List.filled_by(600, i => "n{i.zero_pad(3)}").join(" ")
    periods = send_periods(10, period => {
      pods = match period {
        1 | 2 => old_pods
        3 => "{old_pods} {new_pods}"
        else => new_pods
      }

      crossed(with_values("pod", pods), zones)
    })

    expect removals() == [
      removal("zone", values: 2, allowance: 1000, merged: 501),
      removal(
        "pod",
        values: 1001,
        allowance: 1000,
        merged: 1,
        new: 401,
        restored: periods.start(7),
      ),
    ]
    expect total("m BY pod")
      == ["total 13200"]
        + value_lines(new_pods, 8)
        + value_lines(old_pods, 4)
        + ["unlabeled 0"]
        + periods.folded(3, 3, 2400)
        + periods.folded(4, 6, 1200)
  })
}

test "a protected label comes back before an unprotected one that makes fewer series" {
  with_server(one_protected, () => {
    pods = ["a b c", "a b c d e f", "d e f", "d e f", "d e f"]
    periods = send_periods(5, period => crossed(with_values("pod", pods[period - 1]), zones))
    expect removals() == [
      removal("zone", values: 2, allowance: 4, merged: 3),
      removal("pod", values: 5, allowance: 4, merged: 1, new: 2, restored: periods.start(4)),
    ]
    expect total("m BY pod")
      == ["total 36"]
        + value_lines("d e f", 4)
        + value_lines("a b c", 2)
        + ["unlabeled 0"]
        + periods.folded(2, 2, 12)
        + periods.folded(3, 3, 6)
  })
}

test "a label that arrives while a protected one is out gives way to it" {
  with_server(one_protected, () => {
    periods = send_periods(5, period => if period == 1 {
      with_values("pod", "a b c d e f")
    } else {
      crossed(with_values("pod", "d e f"), zones)
    })

    expect removals() == [
      removal("pod", values: 5, allowance: 4, merged: 1, restored: periods.start(3)),
      removal("zone", values: 2, allowance: 4, merged: 3, new: 0),
    ]
    expect total("m BY pod")
      == ["total 30"] + value_lines("d e f", 6) + ["unlabeled 0"] + periods.folded(1, 2, 6)
    expect total("m BY zone")
      == ["total 30"] + value_lines("eu us", 3) + ["unlabeled 6"] + periods.folded(3, 5, 6)
  })
}

test "of two protected labels that don't fit together, only the smaller comes back" {
  with_server(protecting, () => {
    periods = send_periods(5, period => if period == 1 {
      with_values("pod", "a b c d e") + with_values("status", "1 2 3 4 5")
    } else {
      crossed(with_values("pod", "a b c"), with_values("status", "1 2"))
    })

    expect removals() == [
      removal("pod", values: 5, allowance: 4, merged: 1),
      removal("status", values: 4, allowance: 4, merged: 1, restored: periods.start(3)),
    ]
  })
}
