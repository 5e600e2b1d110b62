// What a reader can ask.
must not panic

import cli
import json
import time
import ./filter { Condition }
import ./period { Period }
import ./policy { PeriodLength }

const max_labels_in_by = 4

pub type Names = List<Text> where it.size <= max_labels_in_by
pub type StepLength = Duration where it > 0s

pub data TotalQuery {
  metric: Text,
  filter: List<Condition> = [],
  by: Names = [],  // This is empty if there's no BY.
  from: Moment? = none,
  to: Moment? = none,
  step: StepLength? = none,
}

pub type Request =
  | total(TotalQuery)
  | labels(metric: Text)
  | explain(metric: Text)
  | metrics
  | stats

// FROM is inside the range, and TO is outside it.
spec fn TotalQuery.includes(self, moment: Moment) -> Bool {
  (@from else moment) <= moment and (@to is none or moment < (@to else moment))
}

spec fn TotalQuery.is_in_order(self) -> Bool {
  if @from is some(from) and @to is some(to) { from < to } else { true }
}

// A period is never split, so it counts in full if any of it is in the range.
pub fn TotalQuery.covers(self, period: Period) -> Bool {
  // **Ranges.** It's covered just if it has a moment in common with the range.
  claim if @is_in_order() and period.start < period.end {
    result == any moment: Moment { period.start <= moment < period.end and @includes(moment) }
  }

  (@from else period.start) < period.end and period.start < (@to else period.end)
}

// What's left of a request. It's read a piece at a time, because a value may have spaces, while a
// name may have a quote.
type Reader { rest: Str }

const spaces = ascii_set_where(c => c.is_space())

// Takes the next `size` bytes, which have to be followed by white space or by nothing.
fn Reader.take_piece(edit self, size: Int) -> Str? {
  piece = try @rest.slice(0, size)
  after = try @rest.slice(size, @rest.size)
  if after.get(0) is some(next) and not next.is_space() { return none }
  @rest = after.trim_start()
  piece
}

fn Reader.word(edit self) -> Str? {
  if @rest.is_empty() { none } else { @take_piece(@rest.find_in(spaces) else @rest.size) }
}

// Half of a surrogate pair would be read as U+FFFD, and so match a value that wasn't asked for.
fn Reader.json_string(edit self) -> Text? {
  var end = 1
  while end < @rest.size and @rest[end] != '"' {
    end += if @rest[end] == '\\' { 2 } else { 1 }
  }

  quoted = try @take_piece(end + 1)
  if json.has_lone_surrogate(quoted) { none } else { json.unquote(quoted) }
}

fn Reader.condition(edit self) -> Condition? {
  name: Text = try @word()
  is_negated = match try @word() {
    "IS" => false
    "NOT" => true
    else => return none
  }

  var values = Set<Text>()
  while @rest.starts_with(`"`) { values.add(try @json_string()) }
  if values.is_empty() { none } else { Condition { name, values, is_negated } }
}

fn parse_names(word: Str) -> Names? {
  names = word.split(',').map(name => copy name)
  if names.size > max_labels_in_by or names.has("") { return none }
  if Set.of(names).size == names.size { names } else { none }
}

data StepOption is cli.Cli { length: Duration }

// It's read just as `--period` is. `time.parse_duration` would round 60.0000005s to a whole minute.
fn parse_step(word: Str, period: PeriodLength) -> StepLength? {
  option = cli.parse<StepOption>("EVERY", ["--length", word]) catch _ { return none }
  step = try StepLength.of(option.length)
  if step.micros() % period.micros() == 0 { step } else { none }
}

// The clauses may come in any order, but only once each, or for WHERE once for each label.
fn parse_total(line: Str, period: PeriodLength) -> TotalQuery? {
  claim if result is some(parsed) { parsed.is_in_order() }

  var reader = Reader { rest: line.trim_start() }
  _ = reader.word()  // This is TOTAL.
  var query = TotalQuery { metric: try reader.word() }
  while not reader.rest.is_empty() {
    match try reader.word() {
      "WHERE" => {
        condition = try reader.condition()
        if query.filter.any(earlier => earlier.name == condition.name) { return none }
        query.filter.push(condition)
      }
      "BY" if query.by.is_empty() => query.by = try parse_names(try reader.word())
      "FROM" if query.from is none => query.from = try time.parse(try reader.word())
      "TO" if query.to is none => query.to = try time.parse(try reader.word())
      "EVERY" if query.step is none => query.step = try parse_step(try reader.word(), period)
      else => return none
    }
  }

  if query.from is some(from) and query.to is some(to) and to <= from { return none }
  query
}

pub fn parse(line: [u8], period: PeriodLength) -> Request? {
  text = try line.utf8()
  match text.words().list() {
    ["TOTAL", ..] => :total(try parse_total(text, period))
    ["EXPLAIN", metric] => :explain(metric)
    ["LABELS", metric] => :labels(metric)
    ["METRICS"] => :metrics
    ["STATS"] => :stats
    else => none
  }
}
