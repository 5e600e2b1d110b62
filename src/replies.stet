// The wording of replies. A successful one is `OK n`, followed by n lines.
must only panic explicitly

import json
import siphash
import ./breakdown { break_down, can_split, total_of, unknown_in }
import ./collector { Stats, Summary }
import ./explanation
import ./filter { can_judge, keeps }
import ./metric { History, Stretches }
import ./request { Names, TotalQuery }
import ./sample { Sample }
import ./series { Combination, Label, value_of }
import ./steps { blocks_of }
import ./watcher { Estimate, HashKey }

fn listing(lines: [Text]) -> Text {
  var reply = "OK {lines.size}\n"
  for line in lines { reply.add("{line}\n") }

  reply
}

// A line's text is held in a few places on its way out.
inline fn memory_for_line(text_size: Int) -> Int { 128 + 4 * text_size }

// The most that JSON can make of a value. An escape takes up to six bytes.
fn quoted_size(value: Str) -> Int {
  value.size + 5 * value.bytes.count(byte => byte < ' ' or byte is '"' | '\\')
}

// The line begins with `value`, and each of its values has a space and two quotes. Those after the
// first take some more while they're counted.
fn memory_for_value_line(labels: [Label], names: Names) -> Int {
  text_size = 5 + names.sum(name => 3 + quoted_size(value_of(labels, name) else ""))
  memory_for_line(text_size) + 32 * (names.size - 1)
}

// The estimate samples these in place of combinations, and it's none if there are no values. The
// key is secret, or a sender could choose values that no sample keeps.
fn fingerprint(labels: [Label], names: [Text], key: HashKey) -> u64? {
  var hash: u64? = none
  for at, name in names {
    value = value_of(labels, name) else continue
    hash = siphash.siphash13(key, (hash else 0) +% u64(at), value)
  }

  hash
}

// Nothing is reserved for the estimate itself, so it can't remember every combination.
fn memory_for_values(periods: History, query: TotalQuery, key: HashKey) -> Int {
  if query.by.is_empty() { return 0 }
  var lines = Sample()
  for period in periods {
    if not can_judge(period.value, query.filter) or not can_split(period.value, query.by) {
      continue
    }

    for labels, _ in period.series.counts {
      if not keeps(query.filter, labels.value) { continue }
      if fingerprint(labels.value, query.by, key) is some(hash) {
        lines.add(hash, () => memory_for_value_line(labels.value, query.by))
      }
    }
  }

  lines.sum()
}

// This is for a step's few other lines, which add up when there are many steps.
const memory_per_step = 1024

// Roughly the most memory that `total` needs. An estimate too large for an Int is refused anyway.
pub fn memory_for_total(history: History, query: TotalQuery, key: HashKey) -> Int {
  claim never panics

  blocks = blocks_of(history, query)
  var bytes = if query.step is none { 0 } else { blocks.size * memory_per_step }
  for periods in blocks {
    bytes = bytes.saturating_add(memory_for_values(periods, query, key))
  }

  bytes
}

fn value_line(values: Combination, count: Int) -> Text {
  var line = "value "
  for value in values {
    if value is some(text) { json.quote_into(edit line, text) } else { line.add("null") }
    line.push(' ')
  }

  line.add_int(count)
  line
}

// A missing value is the least, even beside an empty one.
fn order_at(values: Combination, at: Int) -> (Bool, Str) {
  if values.get(at) is some(some(text)) { (true, text) } else { (false, "") }
}

// The largest is first, and ties go by each label's value in turn.
fn rank(take counts: Map<Combination, Int>, label_count: Size) -> List<(Combination, Int)> {
  proved require every _, count in counts { count >= 0 }

  var ranked = counts.into_list()

  // The sorts are stable, so the one that matters most comes last.
  for at in reverse 1..label_count { ranked.sort_by(((values, _)) => order_at(values, at)) }
  ranked.sort_by(((values, count)) => (-count, order_at(values, 0)))
  ranked
}

fn add_block(edit lines: List<Text>, periods: History, query: TotalQuery) {
  lines.push("total {total_of(periods, query.filter)}")
  if periods.first() is some(first) and periods.last() is some(last) {
    lines.push("span {first.start} {last.end}")
  }

  if not query.by.is_empty() {
    parts = break_down(periods, query.filter, query.by)
    for (values, count) in take rank(take parts.by_values, query.by.size) {
      lines.push(value_line(values, count))
    }

    lines.push("unlabeled {parts.unlabeled}")
    for gap in parts.gaps { lines.push("folded {gap.start} {gap.end} {gap.total}") }
  }

  for gap in unknown_in(periods, query.filter) {
    lines.push("unknown {gap.start} {gap.end} {gap.total}")
  }
}

pub fn total(history: History, query: TotalQuery) -> Text {
  claim never panics

  var lines = List<Text>()
  for periods in blocks_of(history, query) { add_block(edit lines, periods, query) }

  listing(lines)
}

pub fn labels(estimates: [Estimate]) -> Text {
  claim never panics

  listing(estimates.map(each => "label {each.label} values={each.values} new={each.new_values}"))
}

pub fn explain(stretches: Stretches) -> Text {
  claim never panics

  listing(explanation.explain(stretches))
}

// Roughly the most memory that `metrics` and its summaries need.
pub fn memory_for_metrics(name_sizes: [Size]) -> Int {
  claim never panics

  var bytes = 0
  for size in name_sizes {
    bytes = bytes.saturating_add(64 + size + memory_for_line(size))
  }

  bytes
}

pub fn metrics(summaries: [Summary]) -> Text {
  claim never panics

  var lines = summaries.map(
    each => "metric {each.metric} series={each.series} removed={each.removed.count()}"
  )
  lines.sort()  // That's by name, since the space after one is less than any of its characters.
  listing(lines)
}

pub fn stats(lines: Stats, dropped_datagrams: Int?) -> Text {
  claim never panics

  dropped = if dropped_datagrams is some(count) { "{count}" } else { "unknown" }
  listing([
    "counted {lines.counted}",
    "malformed {lines.malformed}",
    "too_many_metrics {lines.too_many_metrics}",
    "overflow {lines.overflow}",
    "out_of_memory {lines.out_of_memory}",
    "dropped_datagrams {dropped}",
  ])
}
