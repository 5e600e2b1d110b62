// How long a metric's periods are kept, and the two forms in which a reader gets them.
part of metric

// A metric's periods one by one, oldest first, as TOTAL reads them. Those with increments are
// shared with the metric, and not copied. A silent one may be a blank, which lacks its removals.
pub type History = List<Frozen<Period>> where it.size <= max_periods

// A metric's past as it's stored, oldest first, and as EXPLAIN reads it. A stretch is one period,
// or a whole silence, and has all of its removals.
pub type Stretches { pub readonly all: List<Frozen<Period>> }

// When it's forgotten, unless it has another increment. By then its periods are all too old, and it
// has been silent for a whole one.
pub fn Metric.expires(self) -> Moment { @open.start + @policy.period * max(@policy.keep, 2) }

pub fn Metric.drop_old_periods(edit self, now: ClockTime) {
  proved require now < @expires()
  claim @is_trimmed(now) and identical(@left_at(now), (old self).left_at(now))
  claim @is_part_of(old self)

  drop_too_old(edit @closed, @policy, proof_only(@open.start), now)
}

// `end` is when the last of them ended.
fn drop_too_old(
  edit closed: Deque<Frozen<Period>>,
  policy: Policy,
  end: ProofOnly<Moment>,
  now: Moment,
) {
  proved require lead_up_to(closed.items(), policy, end) and end.seconds() <= max_seconds
  claim terminates
  claim identical(closed.items(), (old closed).items().last_items(closed.size))
  claim lead_up_to(closed.items(), policy, end)
  claim every period in closed.items() { is_kept(period.value, policy, now) }
  claim every period in (old closed).items().first_items(old closed.size - closed.size) {
    not is_kept(period.value, policy, now)
  }

  claim if end <= now { closed.size < policy.keep }
  claim every later: Moment {
    later < now
      or identical(
        still_kept(active(closed.items()), policy, later),
        still_kept(active((old closed).items()), policy, later),
      )
  }

  while closed.first() is some(oldest) and oldest.end + policy.retention() <= now {
    decreases closed.size
    invariant identical(closed.items(), (old closed).items().last_items(closed.size))

    invariant every later: Moment {
      later < now
        or identical(
          still_kept(active(closed.items()), policy, later),
          still_kept(active((old closed).items()), policy, later),
        )
    }

    spec before = closed.items()
    proof ends_are_spread(before, policy, end)
    closed.pop_front()
    prove not is_kept(before[0].value, policy, now)
    prove identical(before, [before[0]] + closed.items())
  }

  proof ends_are_spread(closed.items(), policy, end)
}

// All that's kept. If the first stretch is a silence, it may be cut short.
fn Metric.stretches(self) -> Stretches {
  claim identical(active(result.all), active(@periods()))
  claim @shows_all_that_is_kept(result.all)
  claim identical(result.all[1..], @periods()[1..])
  claim identical(result.all[0], @periods()[0])
    or result.all[0].is_remainder_of(@periods()[0].value)

  var periods = @closed.map(period => copy period)
  periods.push(@open)
  if periods[0].start + @policy.retention() < @open.start {
    prove @closed.size > 0
    proof cut_at_oldest_kept(periods[0].value, @policy, @open.start)
    periods[0] = Frozen.of(periods[0].remainder(@open.start - @policy.retention(), periods[0].end))
    prove identical(periods, [periods[0]] + @periods()[1..])
    prove identical(@periods(), [@periods()[0]] + @periods()[1..])
  }

  Stretches { all: periods }
}

// If the metric has fallen silent, this includes the time since.
pub fn Metric.stretches_at(self, now: ClockTime) -> Stretches {
  proved require @open.start <= now
  claim identical(active(result.all), @left_at(now))
  claim result.all.last()?.start == now.round_down(@policy.period)

  // **Restoring.** A reader sees what an increment would find, so each label is back on time.
  claim @restores_on_time(result.all) and @caught_up(now).shows_all_that_is_kept(result.all)

  if now < @open.end {
    proof @none_is_too_old(now)
    proof rounds_to_start(@open.start, @policy.period, now)
    proof @is_on_time_so_far()
    proof @stretches_are_on_time(self)
    return @stretches()
  }

  later = @caught_up(now)
  later.stretches()
}

// TOTAL has no use for a silence's removals, so the periods of a long one are left blank.
pub fn Metric.history_at(self, now: ClockTime) -> History {
  proved require @open.start <= now
  claim identical(active(result), @left_at(now))
  claim result.last()?.start == now.round_down(@policy.period)
  claim are_singles(result, @policy, now.round_down(@policy.period) + @policy.period)
  claim result.first()?.start == @stretches_at(now).all.first()?.start

  one_by_one(@stretches_at(now).all, @policy)
}

// Splits each silence into its periods.
fn one_by_one(stretches: [Frozen<Period>], policy: Policy) -> History {
  proved require stretches.size > 0
  spec last = stretches[stretches.size - 1]
  proved require lead_up_to(stretches, policy, last.end) and is_single(last.value, policy)
  proved require last.end.micros() - stretches[0].start.micros()
    <= policy.period.micros() * policy.keep
  claim identical(active(result), active(stretches))
  claim are_singles(result, policy, last.end) and result.first()?.start == stretches[0].start

  var periods = List<Frozen<Period>>()
  for at, stretch in stretches {
    spec reached = if at == 0 { stretches[0].start } else { stretches[at - 1].end }

    invariant are_singles(periods, policy, reached)
    invariant identical(active(periods), active(stretches[..at]))
    invariant periods.size * policy.period.micros()
      == reached.micros() - stretches[0].start.micros()
    invariant at <= periods.size and (periods.first()?.start else reached) == stretches[0].start

    if stretch.end == stretch.start + policy.period {
      periods.push(stretch)
    } else {
      add_blanks(edit periods, stretch.value, policy)
    }
  }

  periods
}

// Adds a blank period for each of a silence's.
fn add_blanks(edit periods: List<Frozen<Period>>, silence: Period, policy: Policy) {
  proved require is_laid_out(silence, policy) and silence.end.seconds() <= max_seconds
  proved require are_singles(periods, policy, silence.start)
  claim are_singles(periods, policy, silence.end)
  claim identical(active(periods), active(old periods))
  claim periods.first()?.start == ((old periods).first()?.start else silence.start)
  claim (periods.size - old periods.size) * policy.period.micros()
    == silence.end.micros() - silence.start.micros()

  var start = silence.start
  while start < silence.end {
    invariant start <= silence.end and start.micros().floor_mod(policy.period.micros()) == 0
    invariant are_singles(periods, policy, start)
    invariant (periods.first()?.start else start)
      == ((old periods).first()?.start else silence.start)

    periods.push(Frozen.of(Period(start, policy.period, policy.allowance)))
    start += policy.period
  }
}
