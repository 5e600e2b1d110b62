// Reads counter increments in StatsD's format, with DogStatsD's labels, such as
// `orders:1|c|#region:eu,plan:free`.
must not panic

import ./series { Count, Label, is_unambiguous }

pub const max_line_size = 2048
pub const max_name_size = 200

pub type Increment {
  pub readonly metric: Text,
  pub readonly labels: List<Label>,
  pub readonly amount: Count,
}
  claim is_unambiguous(@labels)

// Lines that arrived together.
pub data Batch { increments: List<Increment>, malformed: Size }

pub fn Batch.split(take self, max_size: Int) -> List<Batch> {
  require max_size >= 1
  claim every batch in result { batch.increments.size <= max_size }

  // No line is lost, repeated or moved.
  claim result.flat_map(batch => batch.increments) == old @increments
  claim result.sum(batch => batch.malformed) == old @malformed

  var batches = List<Batch>(), next = Batch { increments: [], malformed: @malformed }
  for at, increment in take @increments {
    // The full batches, and then the one being filled, have the increments so far.
    invariant batches.flat_map(batch => batch.increments) + next.increments
      == (old @increments)[..at]

    if next.increments.size == max_size {
      batches.push(replace(edit next, Batch { increments: [], malformed: 0 }))
    }

    next.increments.push(increment)
  }

  batches.push(next)
  batches
}

// A name has no spaces, so that a reader can write it as one word of a query.
const name_bytes = ascii_set_where(c => c is '!'..='~' and c is not ':' | '|' | ',' | '#')

pub fn is_name(text: Str) -> Bool {
  1 <= text.size <= max_name_size and text.skip(0, name_bytes) == text.size
}

fn parse_name(text: Str) -> Text? {
  if is_name(text) { text } else { none }
}

// A bare name is a label with an empty value.
fn parse_label(text: Str) -> Label? {
  (name, value) = text.cut(':')
  Label { name: try parse_name(name), value: value else "" }
}

// Returns the labels sorted by name. A name with two values is refused, since a breakdown by it
// would count the increment twice.
fn parse_labels(text: Str) -> List<Label>? {
  claim if result is some(parsed) { is_unambiguous(parsed) }

  var labels = List<Label>()
  for part in text.split(',') {
    if not part.is_empty() { labels.push(try parse_label(part)) }
  }

  labels.sort_by(label => label.name[..])
  labels.dedup()
  for i in 1..labels.size {
    if labels[i - 1].name == labels[i].name { return none }
  }

  labels
}

fn parse_line(line: [u8]) -> Increment? {
  if line.size > max_line_size { return none }
  (metric, rest) = (try line.utf8()).cut(':')
  (amount, labels) = match (try rest).split('|').list() {
    [digits, "c"] => (digits, "")
    [digits, "c", tags] => (digits, try tags.strip_prefix("#"))
    else => return none
  }

  Increment {
    metric: try parse_name(metric),
    labels: try parse_labels(labels),
    amount: try Count.of(try amount.parse_digits(10)),
  }
}

// A malformed line doesn't spoil the others, which may be about other metrics.
pub fn parse_datagram(datagram: [u8]) -> Batch {
  lines = datagram.split('\n')
    .map(line => line.strip_suffix("\r") else line)
    .filter(line => not line.is_empty())
  increments = lines.filter_map(line => parse_line(line))
  Batch { malformed: lines.size - increments.size, increments }
}
