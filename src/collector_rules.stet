// The terms that the collector's claims use. None of this is run.
part of collector

spec fn Collector.is_current(self, name: Text) -> Bool {
  @metrics.get(name) is some(metric) and @now < metric.open.end
}

spec fn Collector.open_total(self, name: Text) -> Int {
  if @is_current(name) { @metrics[name].open.series.total } else { 0 }
}

spec fn Collector.open_amount(self, name: Text, selection: Selection) -> Int {
  if @is_current(name) { selection.count_in(@metrics[name].open.series) } else { 0 }
}

spec fn Collector.left_at(self, name: Text, now: Moment) -> [Frozen<Period>] {
  if @metrics.get(name) is some(metric) { metric.left_at(now) } else { [] }
}

// Only periods that are too old have gone. Nothing was added, as there may be no memory for it.
spec fn Collector.has_only_aged(self, before: Collector, now: Moment) -> Bool {
  @now == max(before.now, now)
    and (every name: Text { identical(@left_at(name, @now), before.left_at(name, @now)) })
    and every name, metric in @metrics {
      before.metrics.get(name) is some(earlier) and metric.is_part_of(earlier)
    }
}

spec fn Stats.sum(self) -> Int {
  @counted + @malformed + @too_many_metrics + @overflow + @out_of_memory
}

// A claim can't make a call that edits, so these work on copies. They're optional because, to a
// proof, that's none if the call doesn't return.
fn Collector.advanced(self, now: ClockTime) -> Collector? {
  var later = copy self
  later.advance(now)
  later
}

// The metric that an increment would be added to, whose open period is the present one.
fn Collector.metric_or_new(self, name: Text) -> Metric? {
  var metric = @metrics.get(name) else Metric(@policy, @key, @now)
  metric.advance(@now)
  metric
}

fn after_one(metric: Metric, increment: Increment, now: ClockTime) -> Metric? {
  var later = copy metric
  if later.open.series.has_room_for(increment.amount) {
    later.add(increment.labels, increment.amount, now)
  }

  later
}

// What a metric would be if it were alone, and were given just the increments that have its name.
spec fn alone(metric: Metric, name: Text, increments: [Increment], now: ClockTime) -> Metric? {
  last = increments.last() else return metric
  earlier = try alone(metric, name, increments[..increments.size - 1], now)
  if last.metric == name { after_one(earlier, last, now) } else { earlier }
}

// A metric that wasn't sent is untouched. Any other is as it would be alone, unless it's new and
// has no place.
spec fn Collector.has_recorded(
  self,
  before: Collector,
  name: Text,
  increments: [Increment],
) -> Bool {
  if every one in increments { one.metric != name } {
    identical(@metrics.get(name), before.metrics.get(name))
  } else if @metrics.has(name) {
    @is_current(name)
      and before.metric_or_new(name) is some(metric)
      and identical(@metrics.get(name), alone(metric, name, increments, before.now))
  } else {
    not before.metrics.has(name) and @metrics.size >= @policy.max_metrics
  }
}

proof fn others_are_ignored(metric: Metric, name: Text, increments: [Increment], now: ClockTime) {
  about alone(metric, name, increments, now)
  claim if every one in increments { one.metric != name } {
    identical(alone(metric, name, increments, now), some(metric))
  }

  if increments.size > 0 {
    others_are_ignored(metric, name, increments[..increments.size - 1], now)
  }
}

// A metric's increments, apart from each that would take its period's total over 10^15.
spec fn accepted(total: Int, name: Text, increments: [Increment]) -> [Increment] {
  last = increments.last() else return []
  earlier = accepted(total, name, increments[..increments.size - 1])
  fits = total + earlier.sum(one => one.amount) + last.amount <= 1_000_000_000_000_000
  if last.metric == name and fits { earlier + [last] } else { earlier }
}

// **Batch totals.** Whatever they fold, a metric's increments add exactly their amounts to its
// open period, and to each combination of the labels that it still shows. Its closed periods don't
// change.
pub proof fn increments_add_up(
  before: Metric,
  after: Metric,
  name: Text,
  increments: [Increment],
  now: ClockTime,
) {
  require identical(alone(before, name, increments, now), some(after))

  spec counted = accepted(before.open.series.total, name, increments)
  claim after.open.series.total == before.open.series.total + counted.sum(one => one.amount)
  claim every selection: Selection {
    added = counted.sum(one => if selection.picks(one.labels) { one.amount } else { 0 })
    not selection.is_shown_by(after.open.value)
      or (selection.is_shown_by(before.open.value)
        and selection.count_in(after.open.series) == selection.count_in(before.open.series) + added)
  }

  claim identical(after.closed, before.closed) and after.open.start == before.open.start

  if increments.size > 0
      and alone(before, name, increments[..increments.size - 1], now) is some(earlier) {
    increments_add_up(before, earlier, name, increments[..increments.size - 1], now)
  }
}

// So its open period goes on standing for all that it has counted, which is what the claims about
// replies in exactness.stet begin from.
pub proof fn increments_stay_exact(
  before: Metric,
  after: Metric,
  name: Text,
  increments: [Increment],
  now: ClockTime,
  earlier_ones: [Increment],
) {
  require identical(alone(before, name, increments, now), some(after))
  require stands_for(before.open.value, earlier_ones)
  claim stands_for(
    after.open.value,
    earlier_ones + accepted(before.open.series.total, name, increments),
  )

  increments_add_up(before, after, name, increments, now)
}
