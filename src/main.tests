// These tests run the real main on a simulated network and clock.
import tasks
import server/scenarios {
  checkpoint, close, move_clock, send_sigterm, udp_connect_to, wait, write_bytes,
}
import ./series { max_count }

with scenarios

const ingest_port: net.Port = 8125

fn with_server(flags: Str, scenario: fn()) {
  command_line = "--ingest 127.0.0.1:{ingest_port} --query 127.0.0.1:8090 {flags}"
  scenarios.run(main, settings: command_line.words().list(), scenario)
}

// Sends one datagram, which gets no reply.
fn emit(datagram: Str, sender: Str = "sender") {
  udp_connect_to(sender, ingest_port)
  expect write_bytes(sender, datagram, 10ms).bytes().is_empty()
}

// Makes one request, on a connection of its own.
fn reply_to(request: Str, reader: Str = "reader") -> Text {
  reply = write_bytes(reader, "{request}\n", 1s)
  close(reader)
  reply.bytes().utf8_lossy()
}

// Returns the lines of a successful reply.
fn ask(request: Str, reader: Str = "reader") -> List<Text> {
  reply = reply_to(request, reader)
  lines = reply.lines().map(line => copy line)
  expect lines[0] == "OK {lines.size - 1}"
  lines[1..]
}

// Returns the lines of a reply to TOTAL, apart from its span.
fn total(query: Str, reader: Str = "reader") -> List<Text> {
  ask("TOTAL {query}", reader).filter(line => not line.starts_with("span "))
}

// Waits until the next one-minute period begins, and returns that time.
fn next_period() -> Moment {
  now = Moment.from_ms(checkpoint().at)
  start = now.round_down(1m) + 1m
  wait(start - now)
  start
}

// Counts one order for each number, with that number in a label.
fn emit_orders(from: Int, to: Int, sender: Str = "sender") {
  emit(List.filled_by(to - from, i => "orders:1|c|#region:eu,order:{from + i}").join("\n"), sender)
}

test "increments add up to a total for each metric" {
  with_server("", () => {
    emit("orders:2|c\nnonsense\nrefunds:1|c")
    emit("orders:3|c")
    expect total("orders") == ["total 5"]
    expect total("refunds") == ["total 1"]
    expect reply_to("TOTAL visits") == "ERR unknown_metric\n"
  })
}

test "a total is broken down by a label, with the largest value first" {
  with_server("", () => {
    emit("orders:2|c|#region:eu,plan:free\norders:3|c|#plan:paid,region:eu\norders:1|c")
    emit("orders:7|c|#region:us \"west\"")
    expect total("orders BY region")
      == ["total 13", `value "us \"west\"" 7`, `value "eu" 5`, "unlabeled 1"]
    expect total("orders BY color") == ["total 13", "unlabeled 13"]
  })
}

test "a full collector refuses new metrics, and keeps counting the others" {
  with_server("--max-metrics 1", () => {
    emit("orders:2|c\nrefunds:1|c\norders:3|c")
    expect total("orders") == ["total 5"]
    expect reply_to("TOTAL refunds") == "ERR unknown_metric\n"
  })
}

test "a query can choose its periods" {
  with_server("", () => {
    first = next_period()
    emit("orders:1|c")
    second = next_period()
    emit("orders:10|c")
    third = next_period()
    emit("orders:100|c")
    expect ask("TOTAL orders") == ["total 111", "span {first} {third + 1m}"]
    expect ask("TOTAL orders FROM {second + 1s} TO {third}")
      == ["total 10", "span {second} {third}"]
    expect ask("TOTAL orders TO {first}") == ["total 0"]
  })
}

test "old periods are dropped, and a silent metric makes room for another" {
  with_server("--keep 2 --max-metrics 1", () => {
    _ = next_period()
    emit("orders:1|c")
    _ = next_period()
    emit("orders:10|c")
    expect total("orders") == ["total 11"]
    _ = next_period()
    expect total("orders") == ["total 10"]
    _ = next_period()
    emit("refunds:1|c")
    expect total("refunds") == ["total 1"]
    expect reply_to("TOTAL orders") == "ERR unknown_metric\n"
  })
}

test "setting the system's clock doesn't move the periods" {
  with_server("", () => {
    start = next_period()
    emit("orders:1|c")
    move_clock(each(-24h, 24h))
    emit("orders:1|c")
    expect ask("TOTAL orders") == ["total 2", "span {start} {start + 1m}"]
  })
}

test "a reader can see how many values each label takes" {
  with_server("", () => {
    _ = next_period()
    emit("orders:1|c|#region:eu\norders:1|c|#region:us")
    _ = next_period()
    emit("orders:1|c|#region:eu,order:1\norders:1|c|#region:us,order:1")
    expect ask("LABELS orders") == ["label order values=1 new=1", "label region values=2 new=0"]
    expect reply_to("LABELS visits") == "ERR unknown_metric\n"
  })
}

test "a query by a removed label says which periods can't be broken down" {
  with_server("--allowance 5", () => {
    _ = next_period()
    emit("orders:7|c|#region:us,order:x")
    second = next_period()
    emit_orders(0, 50)
    third = next_period()
    emit_orders(50, 53)
    expect total("orders BY region") == ["total 60", `value "eu" 53`, `value "us" 7`, "unlabeled 0"]
    expect total("orders BY order") == [
      "total 60",
      `value "x" 7`,
      "unlabeled 0",
      "folded {second} {third} 50",
      "folded {third} {third + 1m} 3",
    ]
  })
}

test "detail returns after things calm down, and only the folded periods stay folded" {
  with_server("--allowance 5 --calm 1", () => {
    first = next_period()
    emit_orders(0, 50)
    second = next_period()
    emit_orders(50, 52)
    _ = next_period()
    emit_orders(52, 53)
    expect total("orders BY order") == [
      "total 53",
      `value "52" 1`,
      "unlabeled 0",
      "folded {first} {second} 50",
      "folded {second} {second + 1m} 2",
    ]
  })
}

test "a busy metric keeps its removals and its place, even if only one period is kept" {
  with_server("--allowance 5 --keep 1 --max-metrics 1", () => {
    _ = next_period()
    emit_orders(0, 50)
    second = next_period()
    emit("refunds:1|c")
    emit_orders(50, 52)
    expect total("orders BY order") == ["total 2", "unlabeled 0", "folded {second} {second + 1m} 2"]
  })
}

test "a reader is told why each label was removed" {
  with_server("--allowance 40", () => {
    start = next_period()
    emit_orders(0, 50)
    emit(List.filled_by(40, i => "orders:1|c|#cart_{i}").join("\n"))
    [removed, crowded] = ask("EXPLAIN orders") else panic("there should be two lines")
    expect removed.starts_with("removed order at=")
    expect removed.ends_with(" values=41 new=41 series=41 allowance=40 merged=1 restored=no")
    expect crowded.starts_with("crowded cart_30 at=")
    expect crowded.ends_with(" limit=32 until={start + 1m}")
    expect total("orders BY cart_39")
      == ["total 90", "unlabeled 0", "folded {start} {start + 1m} 90"]
    expect reply_to("EXPLAIN visits") == "ERR unknown_metric\n"
  })
}

test "an explosion doesn't cost another metric the same label" {
  with_server("--allowance 5", () => {
    emit("refunds:1|c|#order:1")
    emit_orders(0, 50)
    emit("refunds:2|c|#order:2")
    expect total("refunds BY order") == ["total 3", `value "2" 2`, `value "1" 1`, "unlabeled 0"]
  })
}

test "a reader never sees half of a fold" {
  with_server("--allowance 5", () => {
    emit_orders(0, 4)
    simulate(only: [], () => tasks.each_index(4, i => {
      if i < 2 { return emit_orders(4 + 4 * i, 8 + 4 * i, "sender-{i}") }
      seen = total("orders BY region", "reader-{i}")
      expect [4, 8, 12].any(n => seen == ["total {n}", "value \"eu\" {n}", "unlabeled 0"])
    }))

    expect total("orders") == ["total 12"]
  })
}

test "a reader can list the metrics" {
  with_server("--allowance 5", () => {
    expect ask("METRICS") == []
    emit("refunds:1|c|#order:1\nrefunds:1|c|#order:2")
    emit_orders(0, 50)
    expect ask("METRICS")
      == ["metric orders series=1 removed=1", "metric refunds series=2 removed=0"]
  })
}

test "every line is accounted for, and a refused one changes no total" {
  with_server("--max-metrics 1", () => {
    emit("bytes:{max_count - 1}|c\nbytes:2|c\nbytes:1|c\nvisits:1|c\nbytes:1|g")
    expect total("bytes") == ["total {max_count}"]
    expect ask("STATS") == [
      "counted 2",
      "malformed 1",
      "too_many_metrics 1",
      "overflow 1",
      "out_of_memory 0",
      "dropped_datagrams 0",
    ]
  })
}

test "a line that isn't a request closes the connection" {
  with_server("", () => {
    reply = write_bytes("reader", "{each("EAT orders", "a".repeat(2000))}\nTOTAL orders\n", 1s)
    expect reply.bytes() == "ERR bad_request\n" and reply.is_closed()
  })
}

test "senders that write at once are all counted" {
  with_server("", () => {
    simulate(only: [], () => tasks.each_index(3, i => emit("orders:1|c", "sender-{i}")))
    expect total("orders") == ["total 3"]
  })
}

test "an option that's out of range is refused" {
  with_server("", () => {
    flag = each("--allowance 0", "--period 1ms", "--keep 0", "--calm 0", "--max-metrics 0")
    result = scenarios.run_command("--ingest 127.0.0.1:1 --query 127.0.0.1:2 {flag}")
    expect result.exit_code == 2 and result.stderr.contains(flag.cut(' ').0)
  })
}

test "a shutdown doesn't wait for an idle reader" {
  with_server("", () => {
    expect write_bytes("reader", "TOTAL orders\n", 1s).bytes() == "ERR unknown_metric\n"
    since = checkpoint()
    send_sigterm()
    expect since.exit_codes() == [0] and checkpoint().at - since.at < 1000
  })
}

// The tests below are about labels that trade places. Periods are numbered from 1.
const trading = "--allowance 10 --calm 2"

fn hosts(count: Int = 6) -> List<Text> { List.filled_by(count, i => "host:h{i}") }

// An order for each of the first hosts. The first `repeated` have the same number in every period.
fn orders(period: Int, count: Int = 5, repeated: Int = 0) -> List<Text> {
  List.filled_by(count, i => "host:h{i},order:{if i < repeated { 0 } else { period }}-{i}")
}

// Sends an increment with each set of labels, and stays in the last period. Returns the periods'
// starts by their numbers, up to that of the period after it.
fn send_periods(count: Int, labels_in: fn(Int) -> List<Text>) -> List<Moment> {
  var starts = [Moment.from_ms(checkpoint().at).round_down(1m)] + List<Moment>()
  for period in 1..=count {
    starts.push(next_period())
    emit(labels_in(period).map(labels => "m:1|c|#{labels}").join("\n"))
  }

  starts + [starts[count] + 1m]
}

// The lines of EXPLAIN, without their `at`.
fn removals(metric: Str = "m") -> List<Text> {
  ask("EXPLAIN {metric}")
    .map(line => line.words().filter(word => not word.starts_with("at=")).join(" "))
}

fn host_removed(merged: Int, restored: Str) -> Text {
  "removed host values=6 new=6 series=11 allowance=10 merged={merged} restored={restored}"
}

const order_removed = "removed order values=5 new=5 series=11 allowance=10 merged=6 restored=no"

fn folded(starts: [Moment], first: Int, last: Int, count: Int) -> List<Text> {
  starts[first..last + 1].map(start => "folded {start} {start + 1m} {count}")
}

test "a steady label that was blamed trades places with the runaway one" {
  with_server(trading, () => {
    starts = send_periods(9, period => hosts() + orders(period))
    expect removals() == [host_removed(6, "{starts[4]}"), order_removed]

    by_host = List.filled_by(6, i => "value \"h{i}\" {if i < 5 { 12 } else { 6 }}")
    expect total("m BY host") == ["total 99"] + by_host + ["unlabeled 0"] + folded(starts, 1, 3, 11)

    by_order = List.filled_by(15, i => "value \"{1 + i / 5}-{i % 5}\" 1")
    expect total("m BY order")
      == ["total 99"] + by_order + ["unlabeled 18"] + folded(starts, 4, 9, 11)
  })
}

test "a label that was renamed as the runaway began trades places with it" {
  with_server(trading, () => {
    starts = send_periods(9, period => {
      if period == 1 { List.filled_by(6, i => "host:g{i}") } else { hosts() + orders(period) }
    })

    expect removals() == [host_removed(6, "{starts[5]}"), order_removed]
    expect total("m BY host").last_items(4) == ["unlabeled 0"] + folded(starts, 2, 4, 11)
    expect total("m BY order").last_items(6) == ["unlabeled 24"] + folded(starts, 5, 9, 11)
  })
}

test "a trade needs more than half of the suspect's values to be new" {
  with_server(trading, () => {
    repeated = each(3, 2)
    starts = send_periods(9, period => hosts() + orders(period, 6, repeated))
    expect removals()[0] == host_removed(6, if repeated == 3 { "no" } else { "{starts[4]}" })
  })
}

test "a period in which the suspect is steady breaks the run" {
  with_server(trading, () => {
    starts = send_periods(9, period => hosts() + orders(if period == 3 { 2 } else { period }))
    expect removals() == [host_removed(6, "{starts[6]}"), order_removed]
  })
}

test "there's no trade that wouldn't fit" {
  with_server(trading, () => {
    _ = send_periods(9, period => hosts(11) + orders(period))
    _ = next_period()
    expect removals()
      == ["removed host values=11 new=11 series=11 allowance=10 merged=1 restored=no"]
  })
}

test "a trade needs the suspect to have more than twice as many new values" {
  with_server(trading, () => {
    new_hosts = each(3, 2)
    starts = send_periods(9, period => {
      hosts(6 - new_hosts)
        + List.filled_by(new_hosts, i => "host:{period}-{i}")
        + List.filled_by(6, i => "host:h0,order:{period}-{i}")
    })

    expect removals()[0] == host_removed(6, if new_hosts == 3 { "no" } else { "{starts[4]}" })
  })
}

test "coming back removes nothing" {
  with_server(trading, () => {
    starts = send_periods(9, period => if period < 4 { hosts() + orders(period) } else { hosts() })
    expect removals() == [host_removed(6, "{starts[4]}")]
  })
}

test "a reader sees a label come back on time, though its metric has fallen silent" {
  with_server(trading, () => {
    starts = send_periods(3, period => if period == 1 { hosts() + orders(period) } else { hosts() })
    expect ask("METRICS") == ["metric m series=1 removed=1"]
    _ = next_period()
    expect ask("METRICS") == ["metric m series=0 removed=0"]
    expect removals() == [host_removed(6, "{starts[4]}")]
  })
}

test "600 steady hosts trade places with 500 orders, under the default options" {
  with_server("", () => {
    starts = send_periods(10, period => hosts(600) + orders(period, 500))
    expect removals() == [
      "removed host values=600 new=600 series=1001 allowance=1000 merged=402 restored={starts[5]}",
      "removed order values=401 new=401 series=1001 allowance=1000 merged=600 restored=no",
    ]
  })
}

test "400 pods that a deploy renamed trade places with the order number that it brought" {
  with_server("", () => {
    starts = send_periods(12, period => {
      before = List.filled_by(600, i => "host:{if i < 400 { "old" } else { "h" }}{i}")
      after = hosts(600) + orders(period, 500)
      if period < 5 { before } else if period == 5 { before + after } else { after }
    })

    expect removals() == [
      "removed host values=1000 new=400 series=1001 allowance=1000 merged=2 restored={starts[9]}",
      "removed order values=401 new=401 series=1001 allowance=1000 merged=600 restored=no",
    ]
  })
}

// The tests below ask which routes failed, and when.
const incident = "--allowance 5 --calm 1"

// Sends five periods of requests, of which the first starts at an even minute. `route` is removed
// in the second and third. Returns the periods' starts by their numbers, up to that of the sixth.
fn send_incident() -> List<Moment> {
  var first = next_period()
  if first.round_down(2m) != first { first = next_period() }
  emit("m:10|c|#route:/a,status:200\nm:2|c|#route:/a,status:500\nm:3|c|#route:/b,status:500")
  emit("m:2|c|#status:500\nm:1|c")
  _ = next_period()
  emit("m:7|c|#route:/a,status:200")
  for junk in 1..=6 { emit("m:1|c|#route:/junk{junk},status:404") }
  emit("m:4|c|#route:/b,status:500")
  _ = next_period()
  emit("m:5|c|#route:/a,status:500")
  _ = next_period()
  _ = next_period()
  emit("m:6|c|#route:/b,status:503")
  List.filled_by(7, number => first + 1m * (number - 1))
}

fn span(starts: [Moment], first: Int, last: Int = 0) -> Text {
  "{starts[first]} {starts[max(first, last) + 1]}"
}

test "a total is broken down by several labels" {
  with_server(incident, () => {
    starts = send_incident()
    expect total("m BY route,status") == [
      "total 46",
      `value "/a" "200" 10`,
      `value "/b" "503" 6`,
      `value "/b" "500" 3`,
      `value null "500" 2`,
      `value "/a" "500" 2`,
      "unlabeled 1",
      "folded {span(starts, 2)} 17",
      "folded {span(starts, 3)} 5",
    ]
  })
}

test "combinations that tie go by each value in turn, and null is before the empty value" {
  with_server("", () => {
    sent = ["a:x y,b:1", "a:x,b:2", "a:x,b", "a:x", "a,b:1", "b:null", "a:x,b:10"]
    emit(sent.map(labels => "m:0|c|#{labels}").join("\n"))
    expect total("m BY a,b") == [
      "total 0",
      `value null "null" 0`,
      `value "" "1" 0`,
      `value "x" null 0`,
      `value "x" "" 0`,
      `value "x" "10" 0`,
      `value "x" "2" 0`,
      `value "x y" "1" 0`,
      "unlabeled 0",
    ]
  })
}

test "a filter on one label gives a breakdown by another" {
  with_server(incident, () => {
    starts = send_incident()
    expect total(`m WHERE status IS "500" "503" BY route`) == [
      "total 22",
      `value "/b" 9`,
      `value "/a" 2`,
      "unlabeled 2",
      "folded {span(starts, 2)} 4",
      "folded {span(starts, 3)} 5",
    ]
  })
}

test "a period without a WHERE's label is unknown, for as much as meets the other WHEREs" {
  with_server(incident, () => {
    starts = send_incident()
    expect ask(`TOTAL m WHERE route IS "/a"`) == [
      "total 12",
      "span {span(starts, 1, 5)}",
      "unknown {span(starts, 2)} 17",
      "unknown {span(starts, 3)} 5",
    ]
    expect total(`m WHERE route IS "/a" WHERE status IS "200"`)
      == ["total 10", "unknown {span(starts, 2)} 7"]
  })
}

test "NOT keeps the increments without the label, and an unknown period isn't folded too" {
  with_server(incident, () => {
    starts = send_incident()
    expect total(`m BY route WHERE route NOT "/a"`) == [
      "total 12",
      `value "/b" 9`,
      "unlabeled 3",
      "unknown {span(starts, 2)} 17",
      "unknown {span(starts, 3)} 5",
    ]
  })
}

test "a value may have quotes, spaces and keywords, or be empty" {
  with_server(incident, () => {
    emit("q:1|c|#msg:say \"hi\" BY x\nq:2|c|#msg\nq:4|c")
    expect total(`q WHERE msg IS "say \"hi\" BY x"`) == ["total 1"]
    expect total(`q WHERE msg IS ""`) == ["total 2"]
    expect total(`q WHERE msg NOT ""`) == ["total 5"]
  })
}

test "a crowded period is unknown for a label that had no place" {
  with_server(incident, () => {
    starts = send_incident()
    emit("c:3|c|#{List.filled_by(33, i => "a{i.zero_pad(2)}").join(",")}")
    expect total(`c WHERE zone IS "eu"`) == ["total 0", "unknown {span(starts, 5)} 3"]
    expect total(`c WHERE a00 IS ""`) == ["total 3"]
    expect total(`m WHERE zone IS "eu"`) == ["total 0"]
  })
}

test "increments of 0 get their lines, and a period with no increment that could match gets none" {
  with_server("--allowance 2", () => {
    start = next_period()
    emit(List.filled_by(3, i => "m:0|c|#order:{i},status:500").join("\n"))
    period = "{start} {start + 1m}"
    expect total(`m WHERE status IS "500" BY status`) == ["total 0", `value "500" 0`, "unlabeled 0"]
    expect total(`m WHERE status IS "500" BY order`)
      == ["total 0", "unlabeled 0", "folded {period} 0"]
    expect total(`m WHERE status IS "500" WHERE order IS "1"`) == ["total 0", "unknown {period} 0"]
    expect total(`m WHERE status IS "200" BY order`) == ["total 0", "unlabeled 0"]
    expect total(`m WHERE status IS "200" WHERE order IS "1"`) == ["total 0"]
  })
}

test "a request that breaks the forms is refused, even for an unknown metric" {
  with_server(incident, () => {
    emit("m:1|c")
    clauses = each(
      "WHERE status IS 500",
      "WHERE status IS",
      `WHERE status IS "500`,
      `WHERE status IS "500" WHERE status NOT "200"`,
      "BY route,route",
      "BY route,",
      "BY a,b,c,d,e",
      "EVERY 0s",
      "EVERY 90s",
      "EVERY 1m EVERY 1m",
    )
    for metric in ["m", "nope"] {
      expect reply_to("TOTAL {metric} {clauses}") == "ERR bad_request\n"
    }
  })
}

test "steps start at multiples of their length, and cover just the request's periods" {
  with_server(incident, () => {
    starts = send_incident()
    request = `TOTAL m WHERE status IS "500" EVERY 2m`
    later: List<Text> = [
      "total 5",
      "span {span(starts, 3, 4)}",
      "total 0",
      "span {span(starts, 5)}",
    ]
    expect ask(request) == ["total 11", "span {span(starts, 1, 2)}"] + later
    expect ask("{request} FROM {starts[2]}") == ["total 4", "span {span(starts, 2)}"] + later
    expect reply_to("{request} FROM {starts[6]}") == "OK 0\n"
    expect ask("TOTAL m EVERY 1000y") == ask("TOTAL m")
    expect reply_to("TOTAL nope EVERY 2m") == "ERR unknown_metric\n"
  })
}

test "each step has a whole block, even if it's silent" {
  with_server(incident, () => {
    starts = send_incident()
    expect ask("TOTAL m WHERE route IS \"/a\" BY status EVERY 1m FROM {starts[3]}") == [
      "total 0",
      "span {span(starts, 3)}",
      "unlabeled 0",
      "unknown {span(starts, 3)} 5",
      "total 0",
      "span {span(starts, 4)}",
      "unlabeled 0",
      "total 0",
      "span {span(starts, 5)}",
      "unlabeled 0",
    ]
  })
}

test "a step is judged by the server's own period" {
  with_server("--period 45s", () => {
    emit("m:1|c")
    expect total("m EVERY 90s") == ["total 1"]
    expect reply_to("TOTAL m EVERY 1m") == "ERR bad_request\n"
  })
}

test "a reader with a filter sees all of a fold or none of it" {
  with_server("--allowance 5", () => {
    start = next_period()
    emit_orders(0, 4)
    simulate(only: [], () => tasks.each_index(4, i => {
      if i < 2 { return emit_orders(4 + 4 * i, 8 + 4 * i, "sender-{i}") }
      seen = total(`orders WHERE order IS "1" BY region,order EVERY 1m`, "reader-{i}")
      expect seen == ["total 1", `value "eu" "1" 1`, "unlabeled 0"]
        or [8, 12].any(n => seen == ["total 0", "unlabeled 0", "unknown {start} {start + 1m} {n}"])
    }))
  })
}

// The tests below are about protected labels.
const protecting = "--allowance 4 --calm 1 --protect pod,status"

fn emit_each(metric: Str, label_sets: [Text]) {
  emit(label_sets.map(labels => "{metric}:1|c|#{labels}").join("\n"))
}

// Five series, in which the label with this name has three values, and `zone` has two.
fn in_zones(name: Str, values: [Str] = ["a", "b", "c"]) -> List<Text> {
  values.map(value => "{name}:{value},zone:eu") + values[..2].map(value => "{name}:{value},zone:us")
}

fn removal(label: Str, values: Int, merged: Int, restored: Str = "no") -> Text {
  "removed {label} values={values} new={values} series=5 allowance=4 merged={merged} "
    + "restored={restored}"
}

test "a fold passes over a protected label, which LABELS still ranks first" {
  with_server(protecting, () => {
    _ = next_period()
    emit_each("m", in_zones("pod"))
    expect removals() == [removal("zone", 2, merged: 3)]
    expect total("m BY pod")
      == ["total 5", `value "a" 2`, `value "b" 2`, `value "c" 1`, "unlabeled 0"]
    expect ask("LABELS m") == ["label pod values=3 new=3", "label zone values=2 new=2"]
  })
}

test "if one label isn't enough, those that fit with the protected ones are kept" {
  with_server(protecting, () => {
    _ = next_period()
    zoned = in_zones("pod")
    emit_each("n", List.filled_by(5, i => "{zoned[i]},env:prod,order:{i + 1}"))
    expect removals("n") == [removal("order", 5, merged: 3), removal("zone", 2, merged: 3)]
    expect total("n BY pod,env") == [
      "total 5",
      `value "a" "prod" 2`,
      `value "b" "prod" 2`,
      `value "c" "prod" 1`,
      "unlabeled 0",
    ]
  })
}

test "a metric without a protected label is folded as usual" {
  with_server(protecting, () => {
    _ = next_period()
    name = each("host", "Pod", "pods")
    emit_each("o", in_zones(name))
    expect removals("o") == [removal(name, 3, merged: 2)]
  })
}

test "a protected label can be crowded out" {
  with_server(protecting, () => {
    start = next_period()
    emit_each("c", [List.filled_by(32, i => "a{i.zero_pad(2)}").join(","), "pod:a"])
    expect removals("c") == ["crowded pod limit=32 until={start + 1m}"]
    expect total("c BY pod") == ["total 2", "unlabeled 0", "folded {start} {start + 1m} 2"]
  })
}

const pods_and_statuses: List<Text> = [
  "pod:a,status:200",
  "pod:a,status:500",
  "pod:b,status:200",
  "pod:b,status:500",
]

test "protected labels may use the whole allowance" {
  with_server(protecting, () => {
    _ = next_period()
    emit_each("p", pods_and_statuses + ["pod:a,status:200,zone:eu"])
    expect removals("p") == [removal("zone", 1, merged: 4)]
  })
}

test "if the protected labels alone exceed the allowance, the most suspect goes until it's calm" {
  with_server(protecting, () => {
    start = next_period()
    emit_each("p", (pods_and_statuses + ["pod:c,status:200"]).map(labels => "{labels},env:prod"))
    expect removals("p") == [removal("pod", 3, merged: 2)]
    expect total("p BY status,env")
      == ["total 5", `value "200" "prod" 3`, `value "500" "prod" 2`, "unlabeled 0"]
    expect total("p BY pod") == ["total 5", "unlabeled 0", "folded {start} {start + 1m} 5"]

    _ = next_period()
    back = next_period()
    expect removals("p") == [removal("pod", 3, merged: 2, restored: "{back}")]
  })
}

test "a protected label that can stay is kept before a less suspect one that's unprotected" {
  with_server(protecting, () => {
    _ = next_period()
    emit_each("p", List.filled_by(5, i => "pod:{i},status:{i % 3},zone:{i % 2}"))
    expect removals("p") == [removal("pod", 5, merged: 3), removal("zone", 2, merged: 3)]
  })
}

test "no label trades places with a protected one" {
  with_server(protecting, () => {
    sent: List<List<Text>> = [in_zones("pod"), in_zones("pod", ["d", "e", "f"]), ["pod:d,zone:eu"]]
    starts = send_periods(3, period => copy sent[period - 1])
    _ = next_period()
    expect removals() == [removal("zone", 2, merged: 3, restored: "{starts[4]}")]
    expect total("m BY zone")
      == ["total 11", "unlabeled 0"] + folded(starts, 1, 2, 5) + folded(starts, 3, 3, 1)
    expect not total("m BY pod").any(line => line.starts_with("folded "))
  })
}

test "a label trades places with the highest ranked one that isn't protected" {
  with_server("--allowance 8 --calm 1 --protect pod", () => {
    // The four pods are new in each period, and outrank the three orders.
    starts = send_periods(3, period => {
      List.filled_by(6, i => "pod:{period}-{i % 4},host:h{i}")
        + List.filled_by(3, i => "pod:{period}-{i},host:h{i},order:{period}-{i}")
    })

    expect removals() == [
      "removed host values=6 new=6 series=9 allowance=8 merged=7 restored={starts[3]}",
      "removed order values=3 new=3 series=9 allowance=8 merged=6 restored=no",
    ]
  })
}

test "600 protected pods that a deploy renamed are kept, and its order number goes" {
  with_server("--protect pod", () => {
    _ = next_period()
    emit_each("http", List.filled_by(600, i => "pod:old{i.zero_pad(3)}"))
    _ = next_period()
    pods = List.filled_by(600, i => "pod:new{i.zero_pad(3)}")
    emit_each("http", pods)
    for round in 0..5 {
      emit_each("http", List.filled_by(600, i => "{pods[i]},order:{round}-{i}"))
    }

    expect removals("http")
      == ["removed order values=401 new=401 series=1001 allowance=1000 merged=600 restored=no"]
    expect total("http BY pod")
      == ["total 4200"]
        + List.filled_by(600, i => "value \"new{i.zero_pad(3)}\" 6")
        + List.filled_by(600, i => "value \"old{i.zero_pad(3)}\" 1")
        + ["unlabeled 0"]
  })
}

test "a protected name may be repeated, or never sent" {
  with_server("--allowance 4 --protect {each("pod,pod", "{"a".repeat(200)},pod")}", () => {
    _ = next_period()
    emit_each("m", in_zones("pod"))
    expect removals() == [removal("zone", 2, merged: 3)]
  })
}

test "a protected name that no sender could use is refused" {
  with_server("", () => {
    names =
      each("", "pod,", ",pod", "a,,b", "pod:a", "pod, status", "a|b", "#a", "é", "a".repeat(201))
    result = scenarios.run_command("--ingest 127.0.0.1:1 --query 127.0.0.1:2 --protect '{names}'")
    expect result.exit_code == 2 and result.stderr.contains("--protect")
  })
}

// The tests below are about a protected label's return. Periods are numbered from 1.
const one_protected = "--allowance 4 --calm 1 --protect pod"

fn in_both_zones(pods: [Text]) -> List<Text> {
  pods.flat_map(pod => ["eu", "us"].map(zone => "pod:{pod},zone:{zone}"))
}

fn letters(names: Str) -> List<Text> { names.words().map(name => copy name) }

fn values(names: [Text], count: Int) -> List<Text> { names.map(name => "value \"{name}\" {count}") }

test "after a deploy, 600 protected pods come back, and the zone that made room stays out" {
  with_server("--protect pod", () => {
    old_pods = List.filled_by(600, i => "o{i.zero_pad(3)}")
    new_pods = List.filled_by(600, i => "n{i.zero_pad(3)}")
    starts = send_periods(10, period => in_both_zones(match period {
      1 | 2 => old_pods
      3 => old_pods + new_pods
      else => new_pods
    }))

    expect removals() == [
      "removed zone values=2 new=2 series=1001 allowance=1000 merged=501 restored=no",
      "removed pod values=1001 new=401 series=1001 allowance=1000 merged=1 restored={starts[7]}",
    ]
    expect total("m BY pod")
      == ["total 13200"]
        + values(new_pods, 8)
        + values(old_pods, 4)
        + ["unlabeled 0"]
        + folded(starts, 3, 3, 2400)
        + folded(starts, 4, 6, 1200)
  })
}

test "a protected label comes back before an unprotected one that makes fewer series" {
  with_server(one_protected, () => {
    pods = ["a b c", "a b c d e f", "d e f", "d e f", "d e f"]
    starts = send_periods(5, period => in_both_zones(letters(pods[period - 1])))
    expect removals() == [
      removal("zone", 2, merged: 3),
      "removed pod values=5 new=2 series=5 allowance=4 merged=1 restored={starts[4]}",
    ]
    expect total("m BY pod")
      == ["total 36"]
        + values(letters("d e f"), 4)
        + values(letters("a b c"), 2)
        + ["unlabeled 0"]
        + folded(starts, 2, 2, 12)
        + folded(starts, 3, 3, 6)
  })
}

test "a label that arrives while a protected one is out gives way to it" {
  with_server(one_protected, () => {
    starts = send_periods(5, period => if period == 1 {
      letters("a b c d e f").map(pod => "pod:{pod}")
    } else {
      in_both_zones(letters("d e f"))
    })

    expect removals() == [
      removal("pod", 5, merged: 1, restored: "{starts[3]}"),
      "removed zone values=2 new=0 series=5 allowance=4 merged=3 restored=no",
    ]
    expect total("m BY pod")
      == ["total 30"] + values(letters("d e f"), 6) + ["unlabeled 0"] + folded(starts, 1, 2, 6)
    expect total("m BY zone")
      == ["total 30"] + values(letters("eu us"), 3) + ["unlabeled 6"] + folded(starts, 3, 5, 6)
  })
}

test "of two protected labels that don't fit together, only the smaller comes back" {
  with_server(protecting, () => {
    starts = send_periods(5, period => if period == 1 {
      letters("a b c d e").map(pod => "pod:{pod}") + List.filled_by(5, i => "status:{i + 1}")
    } else {
      letters("a b c").flat_map(pod => [1, 2].map(status => "pod:{pod},status:{status}"))
    })

    expect removals() == [
      removal("pod", 5, merged: 1),
      "removed status values=4 new=4 series=5 allowance=4 merged=1 restored={starts[3]}",
    ]
  })
}
