// Facts that the proofs about a metric's periods use.
part of metric

// Each period ends at least a period after the one before.
proof fn ends_are_spread(periods: [Frozen<Period>], policy: Policy, end: Moment) {
  require lead_up_to(periods, policy, end)
  claim every period in periods { periods[0].end <= period.end <= end }
  claim periods.size == 0
    or periods[0].end.micros() + policy.period.micros() * (periods.size - 1) <= end.micros()

  if periods.size > 0 { ends_are_spread(periods[1..], policy, end) }
}

proof fn whole_periods(start: Moment, end: Moment, length: policy.PeriodLength) {
  require start.micros().floor_mod(length.micros()) == 0
    and end.micros().floor_mod(length.micros()) == 0
  require start <= end

  spec elapsed = end.micros() - start.micros()
  claim elapsed == length.micros() * (elapsed / length.micros())
  claim 0 <= elapsed / length.micros() <= elapsed / 1_000_000
}

proof fn kept_through_the_period(period: Period, policy: Policy, start: Moment, now: Moment) {
  require is_laid_out(period, policy) and start.micros().floor_mod(policy.period.micros()) == 0
  require is_kept(period, policy, start) and now.micros() < start.micros() + policy.period.micros()
  claim is_kept(period, policy, now)
}

proof fn rounds_to_start(start: Moment, length: policy.PeriodLength, now: ClockTime) {
  require start.micros().floor_mod(length.micros()) == 0
  claim if start <= now { start <= now.round_down(length) }
  claim if now - start < length { now.round_down(length) <= start }
}

pub proof fn Metric.none_is_too_old(self, now: Moment) {
  require now < @open.end
  claim identical(@left_at(now), active(@periods()))

  prove every period in @closed.items() { is_kept(period.value, @policy, now) } by {
    kept_through_the_period(period.value, @policy, @open.start, now)
  }

  prove every period in @periods() { is_kept(period.value, @policy, now) }
  prove every period in active(@periods()) { is_kept(period.value, @policy, now) }
}

pub proof fn Metric.all_are_too_old(self, now: Moment) {
  require @expires() <= now
  claim @left_at(now).size == 0

  ends_are_spread(@closed.items(), @policy, @open.start)
  prove every period in active(@periods()) { not is_kept(period.value, @policy, now) }
}

// A period only gets too old as another begins.
pub proof fn Metric.none_expires_within_a_period(self, earlier: ClockTime, now: ClockTime) {
  require @is_trimmed(earlier) and now.round_down(@policy.period) <= earlier
  claim @is_trimmed(now)

  rounds_past(@open.start, max(@policy.keep, 2), @policy.period, now)
  prove every period in @closed.items() { is_kept(period.value, @policy, now) } by {
    rounds_past(period.end, @policy.keep - 1, @policy.period, now)
  }
}

proof fn rounds_past(start: Moment, count: Int, length: policy.PeriodLength, now: ClockTime) {
  require start.micros().floor_mod(length.micros()) == 0

  spec boundary = start.micros() + length.micros() * count
  claim if boundary <= now.micros() { boundary <= now.round_down(length).micros() }
}

proof fn empty_periods_add_nothing(periods: [Frozen<Period>], next: Frozen<Period>) {
  require next.is_empty()
  claim identical(active(periods + [next]), active(periods))
}

// Only a silence can begin before the oldest period that's kept, and end after it.
proof fn cut_at_oldest_kept(period: Period, policy: Policy, open_start: Moment) {
  spec length = policy.period.micros()
  spec oldest = open_start.micros() - length * (policy.keep - 1)

  require is_laid_out(period, policy) and open_start.micros().floor_mod(length) == 0
  require is_kept(period, policy, open_start) and period.start.micros() < oldest

  claim oldest.floor_mod(length) == 0
  claim period.start.micros() + length <= oldest and oldest + length <= period.end.micros()
}

proof fn Metric.is_on_time_so_far(self) {
  claim @restores_on_time(@periods())

  ends_are_spread(@closed.items(), @policy, @open.start)
}

proof fn Metric.is_on_time_since(self, before: Metric, period: Period) {
  require @policy == before.policy
    and before.open.start <= @open.start
    and @has_recovered(before)
    and @has_waited(before)
  claim if @is_on_time(period) { before.is_on_time(period) }
}

proof fn Metric.stretches_are_on_time(self, later: Metric) {
  require @restores_on_time(later.periods())
  claim @restores_on_time(later.stretches().all)

  stretches = later.stretches().all
  first = later.periods()[0]
  prove first.end <= @open.start or @is_on_time(first.value)
  prove stretches[0].end <= @open.start or @is_on_time(stretches[0].value)
}

proof fn Metric.has_no_need_of_the_past(self, now: ClockTime) {
  claim identical(@without_past().caught_up(now).open, @caught_up(now).open)
}

proof fn next_is_laid_out(next: Period, policy: Policy, now: ClockTime) {
  require next.start == now.round_down(policy.period) and next.end == next.start + policy.period
  require next.allowance == policy.allowance
  claim is_single(next, policy) and is_laid_out(next, policy)
}

// This turns the waits, which are in periods, into times.
proof fn Metric.silence_was_on_time(
  self,
  before: Metric,
  silence: Period,
  turns: Map<Text, Size>,
  count: Int,
) {
  spec start = before.open.start.micros()
  spec length = @policy.period.micros()

  require @policy == before.policy and @open.start.micros() == start + length * count
  require silence.start == before.open.start and silence.end == @open.start and count >= 0
  require every name: Text {
    silence.removals.has(name) == before.open.removals.has(name)
      and @open.removals.has(name) == (before.open.removals.has(name) and not turns.has(name))
      and @shortest_wait(name) + count >= before.shortest_wait(name)
  }

  require every name, _ in @open.removals {
    @longest_silent_wait(name) + count <= before.longest_silent_wait(name)
  }

  require every name, removal in silence.removals {
    if turns.get(name) is some(turn) {
      before.shortest_wait(name) <= turn <= before.longest_silent_wait(name)
        and removal.extent is :until(moment)
        and moment.micros() == start + length * turn
    } else {
      removal.extent is :whole
    }
  }

  claim @has_recovered(before) and @has_waited(before)
  claim before.is_on_time(@open.value) and before.is_on_time(silence)

  prove @has_recovered(before) and @has_waited(before)
  prove @is_on_time(@open.value)
  @is_on_time_since(before, @open.value)
}
