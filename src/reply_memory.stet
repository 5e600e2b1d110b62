// Estimates how many bytes a reader needs, so that they can be reserved before its reply is made.
// Too few would let the reply overrun the memory, and too many would refuse one that fits.
must only panic explicitly

import siphash
import ./breakdown { can_split }
import ./filter { can_judge, keeps }
import ./metric { History }
import ./policy { Allowance }
import ./request { Names, TotalQuery }
import ./sample { Sample }
import ./series { Label, value_of }
import ./steps { blocks_of }
import ./watcher { HashKey }

// A line's text is held as a line, then in the whole reply, whose room doubles as it grows, and
// then in a copy on its way out.
const copies_of_text = 4

// Whatever its length, a line has entries in the lists and maps in which it's counted and sorted.
const per_line = 128

// Each label in BY after the first has its own value in a combination, while that's being counted.
const per_further_label = 32

// This is for a step's few lines other than `value`, which add up when there are many steps.
const per_step = 1024

// METRICS has a Summary for each metric, besides its line and a copy of its name.
const per_summary = 64

// This is what the listener assumes of any connection, for its task and its buffers.
const per_connection = 20 << 10

// An entry in a Sample's map, and one in a period's map of series, each with its room to grow. A
// series' labels are shared, and so aren't counted.
const per_sampled_value = 48
const per_copied_series = 64

// What any reader may take without reserving it. The estimate for TOTAL keeps a sample, and an
// increment that arrives during a query copies the open period's map of series.
pub fn for_connection(allowance: Allowance) -> Int {
  per_connection + sample.capacity * per_sampled_value + allowance * per_copied_series
}

inline fn for_line(text_size: Int) -> Int { per_line + copies_of_text * text_size }

// The most that JSON can make of a value, without its quotes. An escape takes up to six bytes in
// place of one.
fn escaped_size(value: Str) -> Int {
  value.size + 5 * value.bytes.count(byte => byte < ' ' or byte is '"' | '\\')
}

// Each of the line's values has a space and two quotes.
fn for_value_line(labels: [Label], names: Names) -> Int {
  text_size = "value".size + names.sum(name => 3 + escaped_size(value_of(labels, name) else ""))
  for_line(text_size) + per_further_label * (names.size - 1)
}

// The estimate samples these in place of combinations, and it's none if there are no values. The
// key is secret, or a sender could choose values that no sample keeps.
fn fingerprint(labels: [Label], names: [Text], key: HashKey) -> u64? {
  var hash: u64? = none
  for at, name in names {
    value = value_of(labels, name) else continue
    hash = siphash.siphash13(key, (hash else 0) +% u64(at), value)
  }

  hash
}

// Nothing is reserved for the estimate itself, so it can't remember every combination.
fn for_values(periods: History, query: TotalQuery, key: HashKey) -> Int {
  if query.by.is_empty() { return 0 }
  var lines = Sample()
  for period in periods {
    if not can_judge(period.value, query.filter) or not can_split(period.value, query.by) {
      continue
    }

    for labels, _ in period.series.counts {
      if not keeps(query.filter, labels.value) { continue }
      if fingerprint(labels.value, query.by, key) is some(hash) {
        lines.add(hash, () => for_value_line(labels.value, query.by))
      }
    }
  }

  lines.sum()
}

// Roughly the most memory that `replies.total` needs. An estimate too large for an Int is refused
// anyway.
pub fn for_total(history: History, query: TotalQuery, key: HashKey) -> Int {
  claim never panics

  blocks = blocks_of(history, query)
  var bytes = if query.step is none { 0 } else { blocks.size * per_step }
  for periods in blocks {
    bytes = bytes.saturating_add(for_values(periods, query, key))
  }

  bytes
}

// Roughly the most memory that `replies.metrics` and its summaries need.
pub fn for_metrics(name_sizes: [Size]) -> Int {
  claim never panics

  var bytes = 0
  for size in name_sizes {
    bytes = bytes.saturating_add(per_summary + size + for_line(size))
  }

  bytes
}
