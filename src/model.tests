// A slow, plain collector, written from README.md and NOTES.md. It keeps every increment whole, and
// works out each reply's lines from those. It calls none of the real collector's code.
import ./filter { Condition }
import ./policy { Policy }
import ./request { TotalQuery }
import ./statsd { Increment }

data Removal { label: Text, at: Moment, reason: Text, restored: Moment? = none }

data Period {
  start: Moment,
  end: Moment,
  places: List<Text> = [],
  sent: List<Increment> = [],
  crowded_line: Text? = none,
}

// It has all of its periods and removals, even those that are too old to show.
type Metric { policy: Policy, periods: List<Period>, removals: List<Removal> = [] }

pub type Model { policy: Policy, now: Moment, metrics: Map<Text, Metric> = Map() }

pub fn Model.new(policy: Policy, now: Moment) -> Model { Model { policy, now } }

fn value_in(increment: Increment, name: Str) -> Text? {
  (try increment.labels.first_where(label => label.name == name)).value
}

fn passes(increment: Increment, condition: Condition) -> Bool {
  value = value_in(increment, condition.name) else return condition.is_negated
  if condition.is_negated { not condition.values.has(value) } else { condition.values.has(value) }
}

fn Period.values(self, name: Text) -> Set<Text> {
  if @places.has(name) { Set.of(@sent.filter_map(one => value_in(one, name))) } else { Set() }
}

fn Period.names_seen(self) -> List<Text> {
  @places.filter(name => @sent.any(one => value_in(one, name) is not none))
}

fn Period.count_series(self, removed: [Text]) -> Int {
  shown = Set.of(@places.filter(name => not removed.has(name)))
  Set.of(@sent.map(one => one.labels.filter(label => shown.has(label.name)))).size
}

fn Metric.open(self) -> edit Period { @periods[@periods.size - 1] }

// The labels that were removed before `by`, and weren't back when the period began.
fn Metric.removed(self, period: Period, by: Moment) -> List<Text> {
  @removals
    .filter(removal => removal.at < by and (removal.restored else period.end) > period.start)
    .map(removal => removal.label)
}

// The last period before this one that had any labels, or else an empty one.
fn Metric.previous(self, period: Period) -> Period {
  @periods.last_where(each => each.start < period.start and not each.names_seen().is_empty())
    else Period { start: period.start, end: period.start }
}

fn Metric.give_places(edit self, increment: Increment, now: Moment) {
  edit period = @open()
  for label in increment.labels {
    if period.places.size < 32 { period.places.push_unique(label.name) }
    if not period.places.has(label.name) and period.crowded_line is none {
      period.crowded_line = "crowded {label.name} at={now} limit=32 until={period.end}"
    }
  }
}

fn Metric.new_values(self, period: Period, name: Text) -> Int {
  period.values(name).difference(@previous(period).values(name)).size
}

// The new values, the values and the name of each label in the period, highest ranked first.
fn Metric.ranked(self, period: Period) -> List<(Int, Int, Text)> {
  period.names_seen()
    .map(name => (@new_values(period, name), period.values(name).size, copy name))
    .sorted_by(((new, values, name)) => (-new, -values, name[..]))
}

// What's still gone once each of the ranked labels that fits is put back, lowest ranked first.
fn Metric.spare(self, period: Period, all_gone: [Text], ranked: [Text]) -> List<Text> {
  var gone = copy all_gone
  for name in reverse ranked {
    fewer = gone.filter(other => other != name)
    if period.count_series(fewer) <= @policy.allowance { gone = fewer }
  }

  gone
}

fn Metric.fold(edit self, now: Moment) {
  period = @open()
  removed = @removed(period, period.end)
  series = period.count_series(removed)
  if series <= @policy.allowance { return }

  candidates = @ranked(period).filter(ranked => not removed.has(ranked.2))

  // The protected labels are kept, or if they don't fit together, the lowest ranked that do.
  names = candidates.map(ranked => ranked.2)
  others = names.filter(name => not @policy.protected.has(name))
  var gone = removed + others
  if period.count_series(gone) > @policy.allowance {
    gone = @spare(period, removed + names, names.filter(name => not others.has(name)))
  }

  // So are the lowest ranked of the others that fit together with those.
  gone = @spare(period, gone, others)

  sizes = "series={series} allowance={@policy.allowance} merged={period.count_series(gone)}"
  for (new, values, label) in candidates {
    reason = "values={values} new={new} {sizes}"
    if gone.has(label) { @removals.push(Removal { label, at: now, reason }) }
  }
}

fn Metric.suspect(self, period: Period) -> Text? {
  previous = @previous(period)
  removed = @removed(previous, previous.end)
  unprotected = @ranked(previous).filter(ranked => not @policy.protected.has(ranked.2))
  (try unprotected.first_where(ranked => not removed.has(ranked.2))).2
}

// How many series the period would have had with this label back, or none if it wasn't calm for it.
fn Metric.calm_series(self, period: Period, name: Text) -> Int? {
  others = @removed(period, period.start).filter(other => other != name)
  has_fold = @removals.any(removal => period.start <= removal.at < period.end)
  if @policy.protected.has(name) and not has_fold {
    alone =
      period.count_series(others + period.places.filter(each => not @policy.protected.has(each)))
    if alone <= @policy.allowance { return alone }
  }

  if period.count_series(others) <= @policy.allowance { return period.count_series(others) }

  if has_fold { return none }
  suspect = try @suspect(period)
  new = @new_values(period, suspect)
  if new <= period.values(suspect).size - new or new <= 2 * @new_values(period, name) {
    return none
  }

  traded = period.count_series(others + [suspect])
  if traded <= @policy.allowance { traded } else { none }
}

fn Metric.is_ready(self, removal: Removal) -> Bool {
  removal.restored is none and @periods.last_items(@policy.calm).all(period => {
    removal.at < period.start and @calm_series(period, removal.label) is not none
  })
}

fn Metric.close_period(edit self) {
  period = @open()
  ready = @removals.filter(removal => @is_ready(removal))
  first = ready.min_by(removal => {
    series = @calm_series(period, removal.label) else panic("it was calm")
    (if @policy.protected.has(removal.label) { 1 } else { 2 }, series, removal.label[..])
  })

  for edit removal in @removals {
    if removal == first { removal.restored = period.end }
  }

  var next = Period { start: period.end, end: period.end + @policy.period }
  seen_before = @previous(period).names_seen()
  regulars = period.names_seen().filter(name => seen_before.has(name))
  next.places = Set.of(@removed(next, next.start) + regulars).keys()
  @periods.push(next)
}

fn Metric.kept(self) -> [Period] { @periods.last_items(@policy.keep) }

pub fn Model.wait_until(edit self, now: Moment) {
  @now = now
  for _, edit metric in @metrics {
    while metric.open().end <= now { metric.close_period() }
  }

  @metrics.retain((_, metric) => {
    (metric.kept() + metric.periods.last_items(2)).any(period => not period.sent.is_empty())
  })
}

pub fn Model.record(edit self, increment: Increment) {
  if not @metrics.has(increment.metric) and @metrics.size == @policy.max_metrics { return }
  start = @now.round_down(@policy.period)
  fresh = Metric { policy: @policy, periods: [Period { start, end: start + @policy.period }] }
  edit metric = @metrics.get_or_insert(increment.metric, fresh)
  metric.give_places(increment, @now)
  metric.open().sent.push(increment)
  metric.fold(@now)
}

fn Metric.hides(self, period: Period, name: Text) -> Bool {
  is_crowded_out = period.crowded_line is not none and not period.places.has(name)
  is_crowded_out or @removed(period, period.end).has(name)
}

// A value as it's written, and as it's sorted. Values are taken to need no escapes.
fn word_for(value: Text?) -> (Bool, Text, Text) {
  if value is some(text) { (true, text, "\"{text}\"") } else { (false, "", "null") }
}

fn Metric.covered(self, query: TotalQuery) -> List<Period> {
  @kept()
    .filter(period => not (query.from is some(first) and period.end <= first))
    .filter(period => not (query.to is some(last) and last <= period.start))
}

// What was counted and meets the filter, by the labels that it was sent with.
pub fn Model.true_total(self, query: TotalQuery) -> Int {
  metric = @metrics.get(query.metric) else return 0
  metric.covered(query)
    .flat_map(period => period.sent)
    .filter(one => query.filter.all(condition => passes(one, condition)))
    .sum(one => one.amount)
}

fn block(metric: Metric, periods: [Period], query: TotalQuery) -> List<Text> {
  var by_words = Map<List<(Bool, Text, Text)>, Int>(), total = 0, unlabeled = 0
  var folded = List<Text>(), unknown = List<Text>()
  for period in periods {
    judged = query.filter.filter(condition => not metric.hides(period, condition.name))
    sent = period.sent.filter(one => judged.all(condition => passes(one, condition)))
    if sent.is_empty() { continue }
    amount = sent.sum(one => one.amount)
    if judged.size < query.filter.size {
      unknown.push("unknown {period.start} {period.end} {amount}")
      continue
    }

    total += amount
    if query.by.any(name => metric.hides(period, name)) {
      folded.push("folded {period.start} {period.end} {amount}")
      continue
    }

    for one in sent {
      if query.by.any(name => value_in(one, name) is not none) {
        by_words.get_or_insert(query.by.map(name => word_for(value_in(one, name))), 0) += one.amount
      } else {
        unlabeled += one.amount
      }
    }
  }

  var lines: List<Text> = ["total {total}"]
  if not periods.is_empty() {
    lines.push("span {periods[0].start} {periods[periods.size - 1].end}")
  }

  for entry in by_words.entry_list().sorted_by(entry => (-entry.value, entry.key[..])) {
    lines.push("value {entry.key.map(word => word.2).join(" ")} {entry.value}")
  }

  if not query.by.is_empty() { lines.push("unlabeled {unlabeled}") }
  lines + folded + unknown
}

// The lines for a request for TOTAL.
pub fn Model.total(self, query: TotalQuery) -> List<Text>? {
  metric = try @metrics.get(query.metric)
  periods = metric.covered(query)
  step = query.step else return block(metric, periods, query)
  by_step = periods.group_by(period => period.start.micros().floor_div(step.micros()))
  by_step.keys().sorted().flat_map(number => block(metric, by_step[number], query))
}

// The lines for `EXPLAIN metric`.
pub fn Model.explain(self, metric_name: Str) -> List<Text>? {
  metric = try @metrics.get(metric_name)
  var lines = List<Text>()
  for removal in metric.removals {
    if removal.restored is some(moment) and moment <= metric.kept()[0].start { continue }
    restored = if removal.restored is some(moment) { "{moment}" } else { "no" }
    lines.push("removed {removal.label} at={removal.at} {removal.reason} restored={restored}")
  }

  lines + metric.kept().filter_map(period => period.crowded_line)
}

// The lines for `LABELS metric`.
pub fn Model.labels(self, metric_name: Str) -> List<Text>? {
  metric = try @metrics.get(metric_name)
  metric.ranked(metric.open())
    .map(((new, values, name)) => "label {name} values={values} new={new}")
}

// The lines for `METRICS`.
pub fn Model.list_metrics(self) -> List<Text> {
  @metrics.keys().sorted().map(name => {
    period = @metrics[name].open()
    removed = @metrics[name].removed(period, period.end)
    "metric {name} series={period.count_series(removed)} removed={removed.size}"
  })
}
