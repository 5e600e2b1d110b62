// Facts that the proofs about a metric's periods use.
part of metric

proof fn rounds_to_start(start: Moment, length: policy.PeriodLength, now: ClockTime) {
  require start.micros().floor_mod(length.micros()) == 0
  claim if start <= now { start <= now.round_down(length) }
  claim if now - start < length { now.round_down(length) <= start }
}

pub proof fn Metric.none_is_too_old(self, now: Moment) {
  require now < @open.end
  claim identical(@left_at(now), active(@periods()))

  prove every period in @periods() { is_kept(period.value, @policy, now) }
  prove every period in active(@periods()) { is_kept(period.value, @policy, now) }
}

pub proof fn Metric.all_are_too_old(self, now: Moment) {
  require @expires() <= now
  claim @left_at(now).size == 0

  prove every period in active(@periods()) { not is_kept(period.value, @policy, now) }
}

// A period only gets too old as another begins.
pub proof fn Metric.none_expires_within_a_period(self, earlier: ClockTime, now: ClockTime) {
  require @is_trimmed(earlier) and now.round_down(@policy.period) <= earlier
  claim @is_trimmed(now)

  rounds_past(@open.start, max(@policy.keep, 2), @policy.period, now)
  prove every index, period in @closed.items() { is_kept(period.value, @policy, now) } by {
    rounds_past(@open.start, @policy.keep + index - @closed.size, @policy.period, now)
  }
}

proof fn rounds_past(start: Moment, count: Int, length: policy.PeriodLength, now: ClockTime) {
  require start.micros().floor_mod(length.micros()) == 0

  spec boundary = start.micros() + length.micros() * count
  claim if boundary <= now.micros() { boundary <= now.round_down(length).micros() }
}
