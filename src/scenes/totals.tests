// TOTAL's clauses: FROM and TO, BY, WHERE and EVERY.
import server/scenarios
import /src/main { with_server }
import ./client { Periods, ask, emit, next_period, reply_to, total }

with scenarios

const incident = "--allowance 5 --calm 1"

// Sends five periods of requests, of which the first starts at an even minute. `route` is removed
// in the second and third.
fn send_incident() -> Periods {
  var first = next_period()
  if first.round_down(2m) != first { first = next_period() }
  emit("m:10|c|#route:/a,status:200\nm:2|c|#route:/a,status:500\nm:3|c|#route:/b,status:500")
  emit("m:2|c|#status:500\nm:1|c")
  _ = next_period()
  emit("m:7|c|#route:/a,status:200")
  for junk in 1..=6 { emit("m:1|c|#route:/junk{junk},status:404") }
  emit("m:4|c|#route:/b,status:500")
  _ = next_period()
  emit("m:5|c|#route:/a,status:500")
  _ = next_period()
  _ = next_period()
  emit("m:6|c|#route:/b,status:503")
  Periods { first }
}

test "a query can choose its periods" {
  with_server("", () => {
    first = next_period()
    emit("orders:1|c")
    second = next_period()
    emit("orders:10|c")
    third = next_period()
    emit("orders:100|c")
    expect ask("TOTAL orders") == ["total 111", "span {first} {third + 1m}"]
    expect ask("TOTAL orders FROM {second + 1s} TO {third}")
      == ["total 10", "span {second} {third}"]
    expect ask("TOTAL orders TO {first}") == ["total 0"]
  })
}

test "a total is broken down by a label, with the largest value first" {
  with_server("", () => {
    emit("orders:2|c|#region:eu,plan:free\norders:3|c|#plan:paid,region:eu\norders:1|c")
    emit("orders:7|c|#region:us \"west\"")
    expect total("orders BY region")
      == ["total 13", `value "us \"west\"" 7`, `value "eu" 5`, "unlabeled 1"]
    expect total("orders BY color") == ["total 13", "unlabeled 13"]
  })
}

test "a total is broken down by several labels" {
  with_server(incident, () => {
    periods = send_incident()
    expect total("m BY route,status") == [
      "total 46",
      `value "/a" "200" 10`,
      `value "/b" "503" 6`,
      `value "/b" "500" 3`,
      `value null "500" 2`,
      `value "/a" "500" 2`,
      "unlabeled 1",
      "folded {periods.span(2)} 17",
      "folded {periods.span(3)} 5",
    ]
  })
}

test "combinations that tie go by each value in turn, and null is before the empty value" {
  with_server("", () => {
    sent = ["a:x y,b:1", "a:x,b:2", "a:x,b", "a:x", "a,b:1", "b:null", "a:x,b:10"]
    emit(sent.map(labels => "m:0|c|#{labels}").join("\n"))
    expect total("m BY a,b") == [
      "total 0",
      `value null "null" 0`,
      `value "" "1" 0`,
      `value "x" null 0`,
      `value "x" "" 0`,
      `value "x" "10" 0`,
      `value "x" "2" 0`,
      `value "x y" "1" 0`,
      "unlabeled 0",
    ]
  })
}

test "a filter on one label gives a breakdown by another" {
  with_server(incident, () => {
    periods = send_incident()
    expect total(`m WHERE status IS "500" "503" BY route`) == [
      "total 22",
      `value "/b" 9`,
      `value "/a" 2`,
      "unlabeled 2",
      "folded {periods.span(2)} 4",
      "folded {periods.span(3)} 5",
    ]
  })
}

test "a period without a WHERE's label is unknown, for as much as meets the other WHEREs" {
  with_server(incident, () => {
    periods = send_incident()
    expect ask(`TOTAL m WHERE route IS "/a"`) == [
      "total 12",
      "span {periods.span(1, 5)}",
      "unknown {periods.span(2)} 17",
      "unknown {periods.span(3)} 5",
    ]
    expect total(`m WHERE route IS "/a" WHERE status IS "200"`)
      == ["total 10", "unknown {periods.span(2)} 7"]
  })
}

test "NOT keeps the increments without the label, and an unknown period isn't folded too" {
  with_server(incident, () => {
    periods = send_incident()
    expect total(`m BY route WHERE route NOT "/a"`) == [
      "total 12",
      `value "/b" 9`,
      "unlabeled 3",
      "unknown {periods.span(2)} 17",
      "unknown {periods.span(3)} 5",
    ]
  })
}

test "a value may have quotes, spaces and keywords, or be empty" {
  with_server(incident, () => {
    emit("q:1|c|#msg:say \"hi\" BY x\nq:2|c|#msg\nq:4|c")
    expect total(`q WHERE msg IS "say \"hi\" BY x"`) == ["total 1"]
    expect total(`q WHERE msg IS ""`) == ["total 2"]
    expect total(`q WHERE msg NOT ""`) == ["total 5"]
  })
}

test "a crowded period is unknown for a label that had no place" {
  with_server(incident, () => {
    periods = send_incident()
    emit("c:3|c|#{List.filled_by(33, i => "a{i.zero_pad(2)}").join(",")}")
    expect total(`c WHERE zone IS "eu"`) == ["total 0", "unknown {periods.span(5)} 3"]
    expect total(`c WHERE a00 IS ""`) == ["total 3"]
    expect total(`m WHERE zone IS "eu"`) == ["total 0"]
  })
}

test "increments of 0 get their lines, and a period with no increment that could match gets none" {
  with_server("--allowance 2", () => {
    start = next_period()
    emit(List.filled_by(3, i => "m:0|c|#order:{i},status:500").join("\n"))
    period = "{start} {start + 1m}"
    expect total(`m WHERE status IS "500" BY status`) == ["total 0", `value "500" 0`, "unlabeled 0"]
    expect total(`m WHERE status IS "500" BY order`)
      == ["total 0", "unlabeled 0", "folded {period} 0"]
    expect total(`m WHERE status IS "500" WHERE order IS "1"`) == ["total 0", "unknown {period} 0"]
    expect total(`m WHERE status IS "200" BY order`) == ["total 0", "unlabeled 0"]
    expect total(`m WHERE status IS "200" WHERE order IS "1"`) == ["total 0"]
  })
}

test "steps start at multiples of their length, and cover just the request's periods" {
  with_server(incident, () => {
    periods = send_incident()
    request = `TOTAL m WHERE status IS "500" EVERY 2m`
    later: List<Text> = [
      "total 5",
      "span {periods.span(3, 4)}",
      "total 0",
      "span {periods.span(5)}",
    ]
    expect ask(request) == ["total 11", "span {periods.span(1, 2)}"] + later
    expect ask("{request} FROM {periods.start(2)}") == ["total 4", "span {periods.span(2)}"] + later
    expect reply_to("{request} FROM {periods.start(6)}") == "OK 0\n"
    expect ask("TOTAL m EVERY 1000y") == ask("TOTAL m")
    expect reply_to("TOTAL nope EVERY 2m") == "ERR unknown_metric\n"
  })
}

test "each step has a whole block, even if it's silent" {
  with_server(incident, () => {
    periods = send_incident()
    expect ask("TOTAL m WHERE route IS \"/a\" BY status EVERY 1m FROM {periods.start(3)}") == [
      "total 0",
      "span {periods.span(3)}",
      "unlabeled 0",
      "unknown {periods.span(3)} 5",
      "total 0",
      "span {periods.span(4)}",
      "unlabeled 0",
      "total 0",
      "span {periods.span(5)}",
      "unlabeled 0",
    ]
  })
}

test "a step is judged by the server's own period" {
  with_server("--period 45s", () => {
    emit("m:1|c")
    expect total("m EVERY 90s") == ["total 1"]
    expect reply_to("TOTAL m EVERY 1m") == "ERR bad_request\n"
  })
}

test "a request that breaks the forms is refused, even for an unknown metric" {
  with_server(incident, () => {
    emit("m:1|c")
    clauses = each(
      "WHERE status IS 500",
      "WHERE status IS",
      `WHERE status IS "500`,
      `WHERE status IS "500" WHERE status NOT "200"`,
      "BY route,route",
      "BY route,",
      "BY a,b,c,d,e",
      "EVERY 0s",
      "EVERY 90s",
      "EVERY 1m EVERY 1m",
    )
    for metric in ["m", "nope"] {
      expect reply_to("TOTAL {metric} {clauses}") == "ERR bad_request\n"
    }
  })
}
