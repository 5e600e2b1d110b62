// The terms and lemmas for claims about how a metric's periods follow one another, and expire. None
// of this is run.
part of metric

spec fn is_laid_out(period: Period, policy: Policy) -> Bool {
  length = policy.period.micros()
  period.allowance == policy.allowance
    and period.start.micros().floor_mod(length) == 0
    and period.end.micros().floor_mod(length) == 0
    and period.start.micros() + length <= period.end.micros()
    and period.start.seconds() <= max_seconds
    and (period.is_empty() or is_single(period, policy))
}

spec fn is_single(period: Period, policy: Policy) -> Bool {
  period.end.micros() == period.start.micros() + policy.period.micros()
}

// They have no gaps or overlaps, and the last one ends at `end`.
pub spec fn lead_up_to(periods: [Frozen<Period>], policy: Policy, end: Moment) -> Bool {
  (every period in periods { is_laid_out(period.value, policy) })
    and (every at in 1..periods.size { periods[at - 1].end == periods[at].start })
    and (periods.size == 0 or periods[periods.size - 1].end == end)
}

pub spec fn are_singles(periods: [Frozen<Period>], policy: Policy, end: Moment) -> Bool {
  lead_up_to(periods, policy, end) and every period in periods { is_single(period.value, policy) }
}

// A silence is kept for as long as its last period would be.
spec fn is_kept(period: Period, policy: Policy, now: Moment) -> Bool {
  now.micros() < period.end.micros() + policy.period.micros() * (policy.keep - 1)
}

// The periods that aren't too old yet.
pub spec fn still_kept(periods: [Frozen<Period>], policy: Policy, now: Moment) -> [Frozen<Period>] {
  periods.filter(period => is_kept(period.value, policy, now))
}

// The periods that had any increment.
pub spec fn active(periods: [Frozen<Period>]) -> [Frozen<Period>] {
  periods.filter(period => period.series.counts.size > 0)
}

pub spec fn Metric.periods(self) -> [Frozen<Period>] { @closed.items() + [@open] }

// The periods with an increment that aren't too old yet.
pub spec fn Metric.left_at(self, now: Moment) -> [Frozen<Period>] {
  still_kept(active(@periods()), @policy, now)
}

// Neither the metric nor any of its closed periods is due to be freed.
pub spec fn Metric.is_trimmed(self, now: Moment) -> Bool {
  now < @expires() and every period in @closed.items() { is_kept(period.value, @policy, now) }
}

// Time has dropped the periods that are too old, and changed nothing in the rest.
pub spec fn Metric.is_what_remains_of(self, before: Metric, now: Moment) -> Bool {
  @policy == before.policy
    and @open.start == max(before.open.start, now.round_down(@policy.period))
    and identical(active(@periods()), before.left_at(now))
}

// It has nothing that it didn't have before, so it takes no more memory.
pub spec fn Metric.is_part_of(self, before: Metric) -> Bool {
  identical(@closed.items(), before.closed.items().last_items(@closed.size))
    and @policy == before.policy
    and identical(@open, before.open)
    and identical(@watcher, before.watcher)
    and identical(@recovery, before.recovery)
}

// They end with the open period, and reach no further back than what's kept.
pub spec fn Metric.shows_all_that_is_kept(self, periods: [Frozen<Period>]) -> Bool {
  periods.size > 0
    and identical(periods[periods.size - 1], @open)
    and lead_up_to(periods, @policy, @open.end)
    and periods[0].start.micros() == max(
      @periods()[0].start.micros(),
      @open.start.micros() - @policy.period.micros() * (@policy.keep - 1),
    )
}

// Each period ends at least a period after the one before.
proof fn ends_are_spread(periods: [Frozen<Period>], policy: Policy, end: Moment) {
  require lead_up_to(periods, policy, end)
  claim every period in periods { periods[0].end <= period.end <= end }
  claim periods.size == 0
    or periods[0].end.micros() + policy.period.micros() * (periods.size - 1) <= end.micros()

  if periods.size > 0 { ends_are_spread(periods[1..], policy, end) }
}

proof fn whole_periods(start: Moment, end: Moment, length: policy.PeriodLength) {
  require start.micros().floor_mod(length.micros()) == 0
    and end.micros().floor_mod(length.micros()) == 0
  require start <= end

  spec elapsed = end.micros() - start.micros()
  claim elapsed == length.micros() * (elapsed / length.micros())
  claim 0 <= elapsed / length.micros() <= elapsed / 1_000_000
}

proof fn spans_whole_periods(open: Period, policy: Policy, now: ClockTime) {
  require is_laid_out(open, policy) and open.end <= now

  spec length = policy.period.micros()
  spec elapsed = now.round_down(policy.period).micros() - open.start.micros()
  claim open.end <= now.round_down(policy.period)
  claim elapsed == length * (elapsed / length) and 0 <= elapsed / length <= elapsed / 1_000_000

  whole_periods(open.start, now.round_down(policy.period), policy.period)
}

proof fn kept_through_the_period(period: Period, policy: Policy, start: Moment, now: Moment) {
  require is_laid_out(period, policy) and start.micros().floor_mod(policy.period.micros()) == 0
  require is_kept(period, policy, start) and now.micros() < start.micros() + policy.period.micros()
  claim is_kept(period, policy, now)
}

proof fn rounds_to_start(start: Moment, length: policy.PeriodLength, now: ClockTime) {
  require start.micros().floor_mod(length.micros()) == 0
  claim if start <= now { start <= now.round_down(length) }
  claim if now - start < length { now.round_down(length) <= start }
}

pub proof fn Metric.none_is_too_old(self, now: Moment) {
  require now < @open.end
  claim identical(@left_at(now), active(@periods()))

  prove every period in @closed.items() { is_kept(period.value, @policy, now) } by {
    kept_through_the_period(period.value, @policy, @open.start, now)
  }

  prove every period in @periods() { is_kept(period.value, @policy, now) }
  prove every period in active(@periods()) { is_kept(period.value, @policy, now) }
}

pub proof fn Metric.all_are_too_old(self, now: Moment) {
  require @expires() <= now
  claim @left_at(now).size == 0

  ends_are_spread(@closed.items(), @policy, @open.start)
  prove every period in active(@periods()) { not is_kept(period.value, @policy, now) }
}

// A period only gets too old as another begins.
pub proof fn Metric.none_expires_within_a_period(self, earlier: ClockTime, now: ClockTime) {
  require @is_trimmed(earlier) and now.round_down(@policy.period) <= earlier
  claim @is_trimmed(now)

  rounds_past(@open.start, max(@policy.keep, 2), @policy.period, now)
  prove every period in @closed.items() { is_kept(period.value, @policy, now) } by {
    rounds_past(period.end, @policy.keep - 1, @policy.period, now)
  }
}

proof fn rounds_past(start: Moment, count: Int, length: policy.PeriodLength, now: ClockTime) {
  require start.micros().floor_mod(length.micros()) == 0

  spec boundary = start.micros() + length.micros() * count
  claim if boundary <= now.micros() { boundary <= now.round_down(length).micros() }
}

// `closed` and `next` are the metric's periods once its empty open one has become a silence.
proof fn silence_adds_nothing(
  before: Metric,
  silence: Frozen<Period>,
  closed: [Frozen<Period>],
  next: Frozen<Period>,
) {
  require before.open.is_empty() and silence.is_empty() and next.is_empty()
  claim identical(active(before.closed.items() + [silence]), active(before.periods()))
  claim identical(active(closed + [next]), active(closed))
}

// Only a silence can begin before the oldest period that's kept, and end after it.
proof fn cut_at_oldest_kept(period: Period, policy: Policy, open_start: Moment) {
  spec length = policy.period.micros()
  spec oldest = open_start.micros() - length * (policy.keep - 1)

  require is_laid_out(period, policy) and open_start.micros().floor_mod(length) == 0
  require is_kept(period, policy, open_start) and period.start.micros() < oldest

  claim oldest.floor_mod(length) == 0
  claim period.start.micros() + length <= oldest and oldest + length <= period.end.micros()
}

proof fn next_is_laid_out(next: Period, policy: Policy, now: ClockTime) {
  require next.start == now.round_down(policy.period) and next.end == next.start + policy.period
  require next.allowance == policy.allowance
  claim is_single(next, policy) and is_laid_out(next, policy)
}
