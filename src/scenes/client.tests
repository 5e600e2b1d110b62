// How a scene sends increments to the server, asks it questions, and lets its periods pass.
import net
import server/scenarios { checkpoint, close, udp_connect_to, wait, write_bytes }

pub const ingest_port: net.Port = 8125

// Sends one datagram, which gets no reply.
pub fn emit(datagram: Str, sender: Str = "sender") {
  udp_connect_to(sender, ingest_port)
  expect write_bytes(sender, datagram, 10ms).bytes().is_empty()
}

// Sends one datagram, with an increment of 1 for each set of labels.
pub fn emit_each(metric: Str, label_sets: [Text], sender: Str = "sender") {
  emit(label_sets.map(labels => "{metric}:1|c|#{labels}").join("\n"), sender)
}

// Makes one request, on a connection of its own.
pub fn reply_to(request: Str, reader: Str = "reader") -> Text {
  reply = write_bytes(reader, "{request}\n", 1s)
  close(reader)
  reply.bytes().utf8_lossy()
}

// Returns the lines of a successful reply.
pub fn ask(request: Str, reader: Str = "reader") -> List<Text> {
  reply = reply_to(request, reader)
  lines = reply.lines().map(line => copy line)
  expect lines[0] == "OK {lines.size - 1}"
  lines[1..]
}

// Returns the lines of a reply to TOTAL, apart from its span.
pub fn total(query: Str, reader: Str = "reader") -> List<Text> {
  ask("TOTAL {query}", reader).filter(line => not line.starts_with("span "))
}

// The lines of EXPLAIN, without their `at`.
pub fn removals(metric: Str = "m") -> List<Text> {
  ask("EXPLAIN {metric}")
    .map(line => line.words().filter(word => not word.starts_with("at=")).join(" "))
}

// Waits until the next one-minute period begins, and returns that time.
pub fn next_period() -> Moment {
  now = Moment.from_ms(checkpoint().at)
  start = now.round_down(1m) + 1m
  wait(start - now)
  start
}

// A scene's periods, which are numbered from 1.
pub data Periods { first: Moment }

pub fn Periods.start(self, number: Int) -> Moment { @first + 1m * (number - 1) }

pub fn Periods.wait_for(self, number: Int) {
  wait(@start(number) - Moment.from_ms(checkpoint().at))
}

// The start and the end of one period, or of several, as a reply gives them.
pub fn Periods.span(self, first: Int, last: Int? = none) -> Text {
  "{@start(first)} {@start((last else first) + 1)}"
}

// A `folded` line for each of these periods.
pub fn Periods.folded(self, first: Int, last: Int, count: Int) -> List<Text> {
  List.filled_by(last - first + 1, i => "folded {@span(first + i)} {count}")
}

// Sends to the metric `m` in each of the next periods, and stays in the last of them.
pub fn send_periods(count: Int, label_sets_in: fn(Int) -> List<Text>) -> Periods {
  periods = Periods { first: next_period() }
  for number in 1..=count {
    if number > 1 { periods.wait_for(number) }
    label_sets = label_sets_in(number)
    if not label_sets.is_empty() { emit_each("m", label_sets) }
  }

  periods
}
