// Runs the built server with the largest requests for TOTAL, and with replies that don't fit.
import ./client { Client, check, wait_for_next_period, with_server }
import ./labels { numbered, wide_labels }

// Sends the same lines once in each of some periods of a second.
fn send_periods(edit client: Client, periods: Int, lines: [Text]) {
  for _ in 0..periods {
    wait_for_next_period(1s)
    client.send(lines.size, i => copy lines[i])
  }
}

// Pads a request to exactly 1,024 bytes, with as many of the pieces as fit.
fn longest(start: Str, piece_at: fn(Int) -> Text) -> Text {
  var request = copy start, count = 0
  while request.size + piece_at(count).size <= 1024 {
    request.add(piece_at(count))
    count += 1
  }

  request.pad_end(1024)
}

fn sum_of(lines: [Text], kind: Str) -> Int {
  lines
    .filter(line => line.starts_with("{kind} "))
    .sum(line => line.cut_last(' ').1?.to_int() else panic("{line} has no amount"))
}

// The largest allowance, with the most labels in each series, in BY and in the filter.
fn the_largest_requests(edit client: Client) {
  lines = List.filled_by(10_000, i => "m:1|c|#{wide_labels(numbered(32), "{i}")}")
  send_periods(edit client, 3, lines)

  // 184 values fit.
  many_values = client.ask(longest("TOTAL m BY l0 WHERE l9 IS", i => " \"{i}\""))
  check(many_values[0] == "total 552" and many_values.size == 187, "the most values in a WHERE")

  // Increments arrive while the reply is made, and while it waits to be read.
  request = longest("TOTAL m BY l6,l7,l8,l9 EVERY 1s", i => " WHERE z{i} NOT \"\"")
  reader = replace(edit client.tcp, client.another_reader())
  reader.add("{request}\n".bytes)
  for _ in 0..200 { client.send_datagram(["other:1|c"]) }
  check(client.ask("TOTAL other")[0] == "total 200", "counting during a large reply")

  client.tcp = reader
  reply = client.read_reply(request)
  check(sum_of(reply, "total") == 30_000, "the steps' totals")
  check(reply.count(line => line.starts_with("value ")) == 30_000, "the steps' combinations")
  check(reply[2] == `value "0" "0" "0" "0" 1`, "the first combination")
}

// Each period's values take 3 MB as JSON. They fit once, but not again for each step.
fn a_reply_that_steps_make_too_large(edit client: Client) {
  lines = List.filled_by(250, i => "m:1|c|#host:{i},url:{i}".pad_end(2048, '\u{1}'))
  send_periods(edit client, 8, lines)
  check(client.ask("TOTAL m BY url").size == 253, "the values without steps")

  reader = client.another_reader()
  reader.add("TOTAL m BY url EVERY 1s\n".bytes)
  check(reader.next() is some(piece) and piece == "ERR busy\n", "the refusal of a large reply")

  narrowed = client.ask(`TOTAL m BY url EVERY 1s WHERE host IS "7"`)
  check(sum_of(narrowed, "value") == 8, "a reply that a filter makes small enough")
}

fn main() {
  with_server(
    ["--allowance", "10000", "--period", "1s", "--keep", "1440"],
    "1G",
    client => the_largest_requests(edit client),
  )
  with_server(
    ["--period", "1s", "--keep", "1440"],
    "64M",
    client => a_reply_that_steps_make_too_large(edit client),
  )
}
