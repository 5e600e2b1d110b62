// The wording of replies. A successful one is `OK n`, followed by n lines.
must only panic explicitly

import json
import ./breakdown { break_down, total_of, unknown_in }
import ./collector { Stats, Summary }
import ./explanation
import ./metric { History, Stretches }
import ./request { TotalQuery }
import ./series { Combination }
import ./steps { blocks_of }
import ./watcher { Estimate }

pub const bad_request = "ERR bad_request\n"
pub const busy = "ERR busy\n"
pub const unknown_metric = "ERR unknown_metric\n"

fn ok_reply(lines: [Text]) -> Text {
  var reply = "OK {lines.size}\n"
  for line in lines { reply.add("{line}\n") }

  reply
}

fn value_line(values: Combination, count: Int) -> Text {
  var line = "value "
  for value in values {
    if value is some(text) { json.quote_into(edit line, text) } else { line.add("null") }
    line.push(' ')
  }

  line.add_int(count)
  line
}

// A missing value is the least, even beside an empty one.
fn order_at(values: Combination, at: Int) -> (Bool, Str) {
  if values.get(at) is some(some(text)) { (true, text) } else { (false, "") }
}

// The largest is first, and ties go by each label's value in turn.
fn rank(take counts: Map<Combination, Int>, label_count: Size) -> List<(Combination, Int)> {
  proved require every _, count in counts { count >= 0 }

  var ranked = counts.into_list()

  // The sorts are stable, so the one that matters most comes last.
  for at in reverse 1..label_count { ranked.sort_by(((values, _)) => order_at(values, at)) }
  ranked.sort_by(((values, count)) => (-count, order_at(values, 0)))
  ranked
}

fn add_block(edit lines: List<Text>, periods: History, query: TotalQuery) {
  lines.push("total {total_of(periods, query.filter)}")
  if periods.first() is some(first) and periods.last() is some(last) {
    lines.push("span {first.start} {last.end}")
  }

  if not query.by.is_empty() {
    parts = break_down(periods, query.filter, query.by)
    for (values, count) in take rank(take parts.by_values, query.by.size) {
      lines.push(value_line(values, count))
    }

    lines.push("unlabeled {parts.unlabeled}")
    for gap in parts.gaps { lines.push("folded {gap.start} {gap.end} {gap.total}") }
  }

  for gap in unknown_in(periods, query.filter) {
    lines.push("unknown {gap.start} {gap.end} {gap.total}")
  }
}

pub fn total(history: History, query: TotalQuery) -> Text {
  claim never panics

  var lines = List<Text>()
  for periods in blocks_of(history, query) { add_block(edit lines, periods, query) }

  ok_reply(lines)
}

pub fn labels(estimates: [Estimate]) -> Text {
  claim never panics

  ok_reply(estimates.map(each => "label {each.label} values={each.values} new={each.new_values}"))
}

pub fn explain(stretches: Stretches) -> Text {
  claim never panics

  ok_reply(explanation.explain(stretches))
}

pub fn metrics(summaries: [Summary]) -> Text {
  claim never panics

  var lines = summaries.map(
    each => "metric {each.metric} series={each.series} removed={each.removed.count()}"
  )
  lines.sort()  // That's by name, since the space after one is less than any of its characters.
  ok_reply(lines)
}

pub fn stats(lines: Stats, dropped_datagrams: Int?) -> Text {
  claim never panics

  dropped = if dropped_datagrams is some(count) { "{count}" } else { "unknown" }
  ok_reply([
    "counted {lines.counted}",
    "malformed {lines.malformed}",
    "too_many_metrics {lines.too_many_metrics}",
    "overflow {lines.overflow}",
    "out_of_memory {lines.out_of_memory}",
    "dropped_datagrams {dropped}",
  ])
}
