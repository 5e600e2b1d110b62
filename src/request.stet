// What a reader can ask.
must not panic

import time
import ./period { Period }

const max_labels_in_by = 4

pub data TotalQuery {
  metric: Text,
  by: List<Text> = [],  // This is empty if there's no BY.
  from: Moment? = none,
  to: Moment? = none,
}

pub type Request =
  | total(TotalQuery)
  | labels(metric: Text)
  | explain(metric: Text)
  | metrics
  | stats

// FROM is inside the range, and TO is outside it.
spec fn TotalQuery.includes(self, moment: Moment) -> Bool {
  (@from else moment) <= moment and (@to is none or moment < (@to else moment))
}

spec fn TotalQuery.is_in_order(self) -> Bool {
  if @from is some(from) and @to is some(to) { from < to } else { true }
}

// A period is never split, so it counts in full if any of it is in the range.
pub fn TotalQuery.covers(self, period: Period) -> Bool {
  // **Ranges.** It's covered just if it has a moment in common with the range.
  claim if @is_in_order() and period.start < period.end {
    result == any moment: Moment { period.start <= moment < period.end and @includes(moment) }
  }

  (@from else period.start) < period.end and period.start < (@to else period.end)
}

fn parse_names(word: Str) -> List<Text>? {
  names = word.split(',').map(name => copy name)
  if names.size > max_labels_in_by or names.has("") { return none }
  if Set.of(names).size == names.size { names } else { none }
}

// The clauses may come in any order, but only once each.
fn parse_total(metric: Str, clauses: [Str]) -> TotalQuery? {
  claim if result is some(parsed) { parsed.is_in_order() }

  var query = TotalQuery { metric }
  for clause in clauses.chunks(2) {
    match clause {
      ["BY", names] if query.by.is_empty() => query.by = try parse_names(names)
      ["FROM", moment] if query.from is none => query.from = try time.parse(moment)
      ["TO", moment] if query.to is none => query.to = try time.parse(moment)
      else => return none
    }
  }

  if query.from is some(from) and query.to is some(to) and to <= from { return none }
  query
}

pub fn parse(line: [u8]) -> Request? {
  words = (try line.utf8()).words().list()
  match words {
    ["TOTAL", metric, ..] => :total(try parse_total(metric, words[2..]))
    ["EXPLAIN", metric] => :explain(metric)
    ["LABELS", metric] => :labels(metric)
    ["METRICS"] => :metrics
    ["STATS"] => :stats
    else => none
  }
}
