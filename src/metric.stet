// One metric's recent periods.
must not panic

part metric_rules, lemmas/metric

import ./period { Period }
import ./policy { ClockTime, Policy, max_periods, max_seconds }
import ./recovery { Recovery }
import ./selection { Selection }
import ./series { Count, Label, is_unambiguous }
import ./watcher { Estimate, HashKey, Watcher }

// A metric's periods, oldest first. Those with increments are shared with the metric, and not
// copied.
pub type History = List<Frozen<Period>> where it.size <= max_periods

pub type Metric {
  pub readonly policy: Policy,

  // Each is a period with increments, or a whole silence.
  pub readonly closed: Deque<Frozen<Period>> = Deque(),

  // The period of the latest increment, which the next one only copies if a reader still holds it.
  pub readonly open: Frozen<Period>,

  // These are shared so that METRICS can read a silent metric's on another core.
  watcher: Frozen<Watcher>,
  recovery: Frozen<Recovery>,
}
  // **Periods.** At most `keep` are kept. They follow one another, as the operator laid them out.
  claim @closed.size < @policy.keep
  claim is_laid_out(@open.value, @policy) and @open.start.seconds() <= max_seconds
  claim @open.end - @open.start == @policy.period
  claim every index, period in @closed.items() {
    is_laid_out(period.value, @policy)
      and is_kept(period.value, @policy, @open.start)
      and period.end == (@closed.items().get(index + 1) else @open).start
      and period.end.micros() + @policy.period.micros() * (@closed.size - 1 - index)
        <= @open.start.micros()
  }

  // Only a removed label is on trial.
  claim @recovery.is_for(@open.value)

  // **Protection.** No label trades places with a protected one.
  claim identical(@recovery.protected, @policy.protected)
  claim @recovery.suspects_none_of(@policy.protected.value)

spec fn is_laid_out(period: Period, policy: Policy) -> Bool {
  length = policy.period.micros()
  period.allowance == policy.allowance
    and period.start.micros().floor_mod(length) == 0
    and period.end.micros().floor_mod(length) == 0
    and period.start < period.end
    and (period.is_empty() or period.end - period.start == policy.period)
}

// A silence is kept for as long as its last period would be.
spec fn is_kept(period: Period, policy: Policy, now: Moment) -> Bool {
  now.micros() < period.end.micros() + policy.period.micros() * (policy.keep - 1)
}

// The periods that aren't too old yet.
pub spec fn still_kept(periods: [Frozen<Period>], policy: Policy, now: Moment) -> [Frozen<Period>] {
  periods.filter(period => is_kept(period.value, policy, now))
}

// The periods that had any increment.
pub spec fn active(periods: [Frozen<Period>]) -> [Frozen<Period>] {
  periods.filter(period => period.series.counts.size > 0)
}

pub spec fn Metric.periods(self) -> [Frozen<Period>] { @closed.items() + [@open] }

// The periods with an increment that aren't too old yet.
pub spec fn Metric.left_at(self, now: Moment) -> [Frozen<Period>] {
  still_kept(active(@periods()), @policy, now)
}

// Neither the metric nor any of its closed periods is due to be freed.
pub spec fn Metric.is_trimmed(self, now: Moment) -> Bool {
  now < @expires() and every period in @closed.items() { is_kept(period.value, @policy, now) }
}

pub fn Metric.new(policy: Policy, key: HashKey, now: ClockTime) -> Metric {
  claim active(result.periods()).size == 0
  claim every name: Text { not result.open.hides(name) }

  Metric {
    policy,
    open: Frozen.of(Period(now.round_down(policy.period), policy.period, policy.allowance)),
    watcher: Frozen.of(Watcher(key)),
    recovery: Frozen.of(Recovery(key, policy)),
  }
}

pub fn Metric.add(edit self, labels: [Label], amount: Count, now: ClockTime) {
  require @open.series.has_room_for(amount)
  proved require is_unambiguous(labels)
  claim @open.series.total == old @open.series.total + amount
  claim @open.stays_exact(old @open.value, labels, amount)
  claim @open.keeps_combinations(old @open.value, labels, amount)
  claim @open.hid_only_with_cause(old @open.value, labels)
  claim @open.kept_protected(old @open.value, @open.placed(labels), @policy.protected.value)
  claim identical(@closed, old @closed) and @expires() == (old self).expires()

  // Whether a period is calm is judged by the series that were really sent.
  claim @recovery.has_observed(old @recovery.value, @open.placed(labels), old @open.value)

  // Only a fold makes a label wait longer.
  claim if identical(@open.removals, old @open.removals) {
    every name: Text { @longest_wait(name) == (old self).longest_wait(name) }
  }

  @open.edit_value(open => {
    admitted = open.admit(labels, now)
    spec before = old @open.value
    proof filter_same(
      admitted,
      label => not open.hides(label.name),
      label => not before.hides(label.name),
    )

    prove every selection: Selection {
      if selection.is_shown_by(open) { selection.picks(admitted) == selection.picks(labels) }
    } by {
      selection.ignores_other_labels(labels, admitted)
    }

    // Editing a Frozen takes time, even if nothing changes.
    if not admitted.is_empty() { @watcher.edit_value(watcher => watcher.observe(admitted)) }
    if not open.removals.is_empty() {
      @recovery.edit_value(recovery => recovery.observe(admitted, open))
    }

    open.add(admitted, amount, @watcher.value, @policy.protected.value, now)
  })
}

fn drop_too_old(edit closed: Deque<Frozen<Period>>, policy: Policy, now: ClockTime) {
  while closed.first() is some(oldest) and oldest.end <= policy.oldest_kept(now) {
    closed.pop_front()
  }
}

fn Metric.close_period(edit self) {
  proved require @open.end.seconds() <= max_seconds
  claim @open.start == old @open.end and @open.is_empty()
  claim identical(@closed.items(), (old self).periods().last_items(@closed.size))

  // A new period hides nothing new, and each label's wait is shorter, or has started again.
  claim every name: Text { not @open.hides(name) or (old @open).removals.has(name) }
  claim @recovery.is_fresh()

  claim every name, _ in @open.removals {
    @longest_wait(name) < (old self).longest_silent_wait(name)
  }

  // One period takes no more than one off a wait, so no label is back too soon.
  claim every name: Text { @shortest_wait(name) >= (old self).shortest_wait(name) - 1 }

  // The next suspect is chosen from what this period ended with.
  claim @recovery.has_chosen_suspect(
    old @recovery.value,
    old @open.value,
    old @watcher.value,
    @policy.protected.value,
  )

  restored =
    @recovery.edit_value(recovery => recovery.end_period(@open.value, @watcher.value, @policy.calm))
  next = @open.next(restored, @watcher.regulars())
  @watcher.edit_value(watcher => watcher.end_period())
  @closed.push_back(replace(edit @open, Frozen.of(next)))
  drop_too_old(edit @closed, @policy, @open.start)
}

// Closes the open period, which is empty, together with all of the others that have ended since.
fn Metric.close_silence(edit self, now: ClockTime) {
  proved require @is_fresh() and @open.end <= now

  start = @open.start
  end = now.round_down(@policy.period)
  count = (end - start).micros() / @policy.period.micros()
  turns = @recovery.edit_value(recovery => recovery.end_silence(count, @policy.calm))
  @open.edit_value(open => open.lengthen(end, name => start + @policy.period * try turns.get(name)))
  next = @open.remainder(end, end + @policy.period)
  @closed.push_back(replace(edit @open, Frozen.of(next)))
  drop_too_old(edit @closed, @policy, end)
}

// Time has dropped the periods that are too old, and changed nothing in the rest.
pub spec fn Metric.is_what_remains_of(self, before: Metric, now: Moment) -> Bool {
  @policy == before.policy
    and @open.start == max(before.open.start, now.round_down(@policy.period))
    and identical(active(@periods()), before.left_at(now))
}

// It has nothing that it didn't have before, so it takes no more memory.
pub spec fn Metric.is_part_of(self, before: Metric) -> Bool {
  identical(@closed.items(), before.closed.items().last_items(@closed.size))
    and @policy == before.policy
    and identical(@open, before.open)
    and identical(@watcher, before.watcher)
    and identical(@recovery, before.recovery)
}

// When it's forgotten, unless it has another increment. By then its periods are all too old, and it
// has been silent for a whole one.
pub fn Metric.expires(self) -> Moment { @open.start + @policy.period * max(@policy.keep, 2) }

pub fn Metric.drop_old_periods(edit self, now: ClockTime) {
  proved require now < @expires()
  claim @is_trimmed(now) and identical(@left_at(now), (old self).left_at(now))
  claim @is_part_of(old self)

  drop_too_old(edit @closed, @policy, now)
}

spec fn Metric.is_fresh(self) -> Bool { @open.is_empty() and @recovery.is_fresh() }

// Closes every period that has ended.
pub fn Metric.advance(edit self, now: ClockTime) {
  claim @is_what_remains_of(old self, now)
  claim @has_recovered(old self) and @has_waited(old self)
  claim (old self).restores_on_time(@periods())
  claim if now < old @open.end { identical(self, old self) } else { @is_fresh() }
  claim if (old self).is_trimmed(now) { @is_trimmed(now) }
  claim terminates

  // **Waking.** It stores the period that ended, and at most one more for a silence of any length.
  claim @closed.size <= old @closed.size + 2

  if @open.end <= now { @close_period() }
  if @open.end <= now { @close_silence(now) }

  proof @none_is_too_old(now)
  proof rounds_to_start(@open.start, @policy.period, now)
}

// What the metric is once each period that has ended is closed. An increment would find it so.
pub fn Metric.caught_up(self, now: ClockTime) -> Metric {
  var later = copy self
  later.advance(now)
  later
}

// The kept periods, in which each silence is one. The first silence may be cut short.
fn Metric.stretches(self) -> History {
  var periods = @closed.map(period => copy period)
  periods.push(@open)
  oldest = @policy.oldest_kept(@open.start)
  if periods[0].start < oldest {
    periods[0] = Frozen.of(periods[0].remainder(oldest, periods[0].end))
  }

  periods
}

// This is for EXPLAIN. If the metric has fallen silent, it includes the time since.
pub fn Metric.stretches_at(self, now: ClockTime) -> History {
  proved require @open.start <= now
  claim identical(active(result), @left_at(now))
  claim result.last()?.start == now.round_down(@policy.period)

  // **Restoring.** A reader sees what an increment would find, so each label is back on time.
  claim @restores_on_time(result)

  if now < @open.end { @stretches() } else { @caught_up(now).stretches() }
}

// This is for TOTAL, which needs each period by itself. It has no use for a silence's removals, so
// the periods of a long one are left blank.
pub fn Metric.history_at(self, now: ClockTime) -> History {
  proved require @open.start <= now
  claim identical(active(result), @left_at(now))
  claim result.last()?.start == now.round_down(@policy.period)

  var periods = List<Frozen<Period>>()
  for stretch in take @stretches_at(now) {
    if stretch.end - stretch.start == @policy.period {
      periods.push(stretch)
      continue
    }

    var start = stretch.start
    while start < stretch.end {
      periods.push(Frozen.of(Period(start, @policy.period, @policy.allowance)))
      start += @policy.period
    }
  }

  periods
}

pub fn Metric.estimates(self, now: ClockTime) -> List<Estimate> {
  if now < @open.end { @watcher.estimates() } else { [] }
}

pub fn Metric.series_count(self, now: ClockTime) -> Size {
  if now < @open.end { @open.series.counts.size } else { 0 }
}

// How many labels a metric has out. Some of a silent one's may have come back, and working that out
// for every metric would stop the counting. So that's left for `count`, which can run on any core.
pub type Removed = known(Size) | silent(Box<Metric>, now: ClockTime)

pub fn Metric.removed(self, now: ClockTime) -> Removed {
  claim result.count() == @caught_up(now).open.removals.size

  if now < @open.end or @open.removals.is_empty() { return :known(@open.removals.size) }
  :silent(
    Box.of(Metric { policy: @policy, open: @open, watcher: @watcher, recovery: @recovery }),
    now,
  )
}

pub fn Removed.count(self) -> Size {
  match self {
    :known(count) => count
    :silent(metric, now) => metric.caught_up(now).open.removals.size
  }
}
