// One metric's recent periods.
must not panic

part metric_rules, lemmas/metric

import ./period { Period }
import ./policy { ClockTime, Policy, max_periods, max_seconds }
import ./recovery { Recovery }
import ./selection { Selection }
import ./series { Count, Label, is_unambiguous }
import ./watcher { Estimate, HashKey, Watcher }

// A metric's periods, oldest first. They're shared with the metric, and not copied.
pub type History = List<Frozen<Period>> where it.size <= max_periods

pub type Metric {
  pub readonly policy: Policy,
  pub readonly closed: Deque<Frozen<Period>> = Deque(),

  // The period of the latest increment, which the next one only copies if a reader still holds it.
  pub readonly open: Frozen<Period>,
  watcher: Watcher,
  recovery: Recovery,
}
  // **Periods.** At most `keep` are kept. They follow one another, as the operator laid them out.
  claim @closed.size < @policy.keep
  claim is_laid_out(@open.value, @policy) and @open.start.seconds() <= max_seconds
  claim @open.start.micros().floor_mod(@policy.period.micros()) == 0
  claim every index, period in @closed.items() {
    is_laid_out(period.value, @policy)
      and period.start.micros() + @policy.period.micros() * (@closed.size - index)
        == @open.start.micros()
  }

  // Only a removed label is on trial.
  claim @recovery.is_for(@open.value)

  // **Protection.** No label trades places with a protected one.
  claim identical(@recovery.protected, @policy.protected)
  claim @recovery.suspects_none_of(@policy.protected.value)

spec fn is_laid_out(period: Period, policy: Policy) -> Bool {
  period.allowance == policy.allowance and period.end - period.start == policy.period
}

spec fn is_kept(period: Period, policy: Policy, now: Moment) -> Bool {
  now.micros() < period.start.micros() + policy.period.micros() * policy.keep
}

// The periods that aren't too old yet.
pub spec fn still_kept(periods: [Frozen<Period>], policy: Policy, now: Moment) -> [Frozen<Period>] {
  periods.filter(period => is_kept(period.value, policy, now))
}

// The periods that had any increment.
pub spec fn active(periods: [Frozen<Period>]) -> [Frozen<Period>] {
  periods.filter(period => period.series.counts.size > 0)
}

pub spec fn Metric.periods(self) -> [Frozen<Period>] { @closed.items() + [@open] }

// The periods with an increment that aren't too old yet.
pub spec fn Metric.left_at(self, now: Moment) -> [Frozen<Period>] {
  still_kept(active(@periods()), @policy, now)
}

// Neither the metric nor any of its closed periods is due to be freed.
pub spec fn Metric.is_trimmed(self, now: Moment) -> Bool {
  now < @expires() and every period in @closed.items() { is_kept(period.value, @policy, now) }
}

pub fn Metric.new(policy: Policy, key: HashKey, now: ClockTime) -> Metric {
  claim active(result.periods()).size == 0
  claim every name: Text { not result.open.hides(name) }

  Metric {
    policy,
    open: Frozen.of(Period(now.round_down(policy.period), policy.period, policy.allowance)),
    watcher: Watcher(key),
    recovery: Recovery(key, policy),
  }
}

pub fn Metric.add(edit self, labels: [Label], amount: Count, now: ClockTime) {
  require @open.series.has_room_for(amount)
  proved require is_unambiguous(labels)
  claim @open.series.total == old @open.series.total + amount
  claim @open.stays_exact(old @open.value, labels, amount)
  claim @open.keeps_combinations(old @open.value, labels, amount)
  claim @open.hid_only_with_cause(old @open.value, labels)
  claim @open.kept_protected(old @open.value, @open.placed(labels), @policy.protected.value)
  claim identical(@closed, old @closed) and @expires() == (old self).expires()

  // Whether a period is calm is judged by the series that were really sent.
  claim @recovery.has_observed(old @recovery, @open.placed(labels), old @open.value)

  // Only a fold makes a label wait longer.
  claim if identical(@open.removals, old @open.removals) {
    every name: Text { @longest_wait(name) == (old self).longest_wait(name) }
  }

  @open.edit_value(open => {
    admitted = open.admit(labels, now)
    spec before = old @open.value
    proof filter_same(
      admitted,
      label => not open.hides(label.name),
      label => not before.hides(label.name),
    )

    prove every selection: Selection {
      if selection.is_shown_by(open) { selection.picks(admitted) == selection.picks(labels) }
    } by {
      selection.ignores_other_labels(labels, admitted)
    }

    @watcher.observe(admitted)
    @recovery.observe(admitted, open)
    open.add(admitted, amount, @watcher, @policy.protected.value, now)
  })
}

fn Metric.close_period(edit self) {
  proved require @open.end.seconds() <= max_seconds
  claim @open.start == old @open.end and @open.is_empty()
  claim identical(@closed.items(), (old self).periods().last_items(@policy.keep - 1))

  // A new period hides nothing new, and each label's wait is shorter, or has started again.
  claim every name: Text { not @open.hides(name) or (old @open).removals.has(name) }
  claim @recovery.is_fresh()

  claim every name, _ in @open.removals {
    @longest_wait(name) < (old self).longest_silent_wait(name)
  }

  // One period takes no more than one off a wait, so no label is back too soon.
  claim every name: Text { @shortest_wait(name) >= (old self).shortest_wait(name) - 1 }

  // The next suspect is chosen from what this period ended with.
  claim @recovery.has_chosen_suspect(
    old @recovery,
    old @open.value,
    old @watcher,
    @policy.protected.value,
  )

  restored = @recovery.end_period(@open.value, @watcher, @policy.calm)
  next = @open.next(restored, @watcher.regulars())
  @watcher.end_period()
  @closed.push_back(replace(edit @open, Frozen.of(next)))
  if @closed.size >= @policy.keep { @closed.pop_front() }
}

// Time has dropped the periods that are too old, and changed nothing in the rest.
pub spec fn Metric.is_what_remains_of(self, before: Metric, now: Moment) -> Bool {
  @policy == before.policy
    and @open.start == max(before.open.start, now.round_down(@policy.period))
    and identical(active(@periods()), before.left_at(now))
}

// It has nothing that it didn't have before, so it takes no more memory.
pub spec fn Metric.is_part_of(self, before: Metric) -> Bool {
  identical(@closed.items(), before.closed.items().last_items(@closed.size))
    and @policy == before.policy
    and identical(@open, before.open)
    and identical(@watcher, before.watcher)
    and identical(@recovery, before.recovery)
}

// When it's forgotten, unless it has another increment. By then its periods are all too old, and it
// has been silent for a whole one.
pub fn Metric.expires(self) -> Moment { @open.start + @policy.period * max(@policy.keep, 2) }

pub fn Metric.drop_old_periods(edit self, now: ClockTime) {
  proved require now < @expires()
  claim @is_trimmed(now) and identical(@left_at(now), (old self).left_at(now))
  claim @is_part_of(old self)

  while @closed.first() is some(oldest) and oldest.start + @policy.retention() <= now {
    invariant identical(@left_at(now), (old self).left_at(now))

    spec before = @periods()
    @closed.pop_front()
    prove not is_kept(before[0].value, @policy, now)
    prove identical(before, [before[0]] + @periods())
  }
}

spec fn Metric.is_fresh(self) -> Bool { @open.is_empty() and @recovery.is_fresh() }

// Closes every period that has ended.
pub fn Metric.advance(edit self, now: ClockTime) {
  claim @is_what_remains_of(old self, now)
  claim identical((old self).caught_up(now), some(self))
  claim @has_recovered(old self) and @has_waited(old self)
  claim (old self).restores_on_time(@periods())
  claim if now < old @open.end { identical(self, old self) } else { @is_fresh() }
  claim if (old self).is_trimmed(now) { @is_trimmed(now) }
  claim terminates

  // **Waking.** It stores the period that ended, and at most one more for a silence of any length.
  claim @closed.size <= old @closed.size + 2

  while @open.end <= now {
    decreases now.micros() - @open.start.micros()
    invariant old @open.start <= @open.start <= max(old @open.start, now)
    invariant identical(@caught_up(now), (old self).caught_up(now))
    invariant @has_recovered(old self) and @has_waited(old self)
    invariant (old self).restores_on_time(@periods())
    invariant identical(self, old self) or (old @open.end <= now and @is_fresh())
    invariant identical(@left_at(now), (old self).left_at(now))

    spec before = @periods()
    @close_period()
    prove if before.size == @policy.keep { not is_kept(before[0].value, @policy, now) }
    prove @has_recovered(old self) and @has_waited(old self)
    prove (old self).is_on_time(@open.value)
    proof sliding_loses_nothing(before, @open, @policy, now)
  }

  proof @none_is_too_old(now)
  proof rounds_to_start(@open.start, @policy.period, now)
}

pub fn Metric.history(self) -> History {
  claim identical(result, @periods())

  var periods = @closed.map(period => copy period)
  periods.push(@open)
  periods
}

// If the metric has fallen silent, this includes the empty periods since, which it doesn't store.
pub fn Metric.history_at(self, now: ClockTime) -> History {
  proved require @open.start <= now
  claim identical(active(result), @left_at(now))
  claim result.last()?.start == now.round_down(@policy.period)

  // **Restoring.** A reader sees what an increment would find, so each label is back on time.
  claim @caught_up(now) is some(later) and identical(result, later.periods())
  claim @restores_on_time(result)

  if now < @open.end {
    proof @none_is_too_old(now)
    proof rounds_to_start(@open.start, @policy.period, now)
    return @history()
  }

  var later = copy self
  later.advance(now)
  later.history()
}

pub fn Metric.estimates(self, now: ClockTime) -> List<Estimate> {
  if now < @open.end { @watcher.estimates() } else { [] }
}

pub fn Metric.series_count(self, now: ClockTime) -> Size {
  if now < @open.end { @open.series.counts.size } else { 0 }
}

// METRICS asks this of every metric, so it closes no more periods than it has to.
pub fn Metric.removed_count(self, now: ClockTime) -> Size {
  claim if @caught_up(now) is some(current) { result == current.open.removals.size }

  proof @silence_removes_nothing(now)
  if now < @open.end or @open.removals.is_empty() { return @open.removals.size }
  var later = copy self
  while later.open.end <= now and not later.open.removals.is_empty() {
    invariant identical(later.caught_up(now), @caught_up(now))

    later.close_period()
  }

  proof later.silence_removes_nothing(now)
  later.open.removals.size
}
