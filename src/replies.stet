// The wording of replies. A successful one is `OK n`, followed by n lines.
must only panic explicitly

import json
import ./breakdown { break_down, total_of }
import ./collector { Stats, Summary }
import ./explanation
import ./metric { History }
import ./request { TotalQuery }
import ./series { value_of }
import ./watcher { Estimate }

fn listing(lines: [Text]) -> Text {
  var reply = "OK {lines.size}\n"
  for line in lines { reply.add("{line}\n") }

  reply
}

// A line's text is held in a few places on its way out.
inline fn memory_for_line(text_size: Int) -> Int { 128 + 4 * text_size }

// The most that JSON can make of a value. An escape takes up to six bytes.
fn quoted_size(value: Str) -> Int {
  value.size + 5 * value.bytes.count(byte => byte < ' ' or byte is '"' | '\\')
}

// Nothing is reserved for the estimate itself, so past this it may count a value again.
pub const max_remembered_values = 16_384

// Roughly the most memory that `total` needs. An estimate too large for an Int is refused anyway.
pub fn memory_for_total(history: History, query: TotalQuery) -> Int {
  claim never panics

  name = query.by else return 0
  var bytes = 0, seen = Set<Str>()
  for period in history {
    if not query.covers(period.value) { continue }
    for labels, _ in period.series.counts {
      value = value_of(labels.value, name) else continue
      if seen.add(value) {
        bytes = bytes.saturating_add(memory_for_line(quoted_size(value)))
      }

      if seen.size == max_remembered_values { seen.clear() }
    }
  }

  bytes
}

pub fn total(history: History, query: TotalQuery) -> Text {
  claim never panics

  periods = history.filter(period => query.covers(period.value))
  var lines: List<Text> = ["total {total_of(periods)}"]
  if periods.first() is some(first) and periods.last() is some(last) {
    lines.push("span {first.start} {last.end}")
  }

  name = query.by else return listing(lines)
  parts = break_down(periods, name)
  var values = (take parts.by_value).into_list()
  values.sort_by(((value, count)) => (-count, value[..]))
  for (value, count) in take values { lines.push("value {json.quote(value)} {count}") }

  lines.push("unlabeled {parts.unlabeled}")
  for gap in parts.gaps { lines.push("folded {gap.start} {gap.end} {gap.total}") }

  listing(lines)
}

pub fn labels(estimates: [Estimate]) -> Text {
  claim never panics

  listing(estimates.map(each => "label {each.label} values={each.values} new={each.new_values}"))
}

pub fn explain(history: History) -> Text {
  claim never panics

  listing(explanation.explain(history))
}

// Roughly the most memory that `metrics` and its summaries need.
pub fn memory_for_metrics(name_sizes: [Size]) -> Int {
  claim never panics

  var bytes = 0
  for size in name_sizes {
    bytes = bytes.saturating_add(64 + size + memory_for_line(size))
  }

  bytes
}

pub fn metrics(take summaries: List<Summary>) -> Text {
  claim never panics

  summaries.sort_by(each => each.metric[..])
  listing(summaries.map(each => "metric {each.metric} series={each.series} removed={each.removed}"))
}

pub fn stats(lines: Stats, dropped_datagrams: Int?) -> Text {
  claim never panics

  dropped = if dropped_datagrams is some(count) { "{count}" } else { "unknown" }
  listing([
    "counted {lines.counted}",
    "malformed {lines.malformed}",
    "too_many_metrics {lines.too_many_metrics}",
    "overflow {lines.overflow}",
    "out_of_memory {lines.out_of_memory}",
    "dropped_datagrams {dropped}",
  ])
}
