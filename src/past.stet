// How a metric's periods follow one another, and expire. A silence is stored as one long period.
part of metric

spec fn is_laid_out(period: Period, policy: Policy) -> Bool {
  length = policy.period.micros()
  period.allowance == policy.allowance
    and period.start.micros().floor_mod(length) == 0
    and period.end.micros().floor_mod(length) == 0
    and period.start.micros() + length <= period.end.micros()
    and period.start.seconds() <= max_seconds
    and (period.is_empty() or is_single(period, policy))
}

spec fn is_single(period: Period, policy: Policy) -> Bool {
  period.end.micros() == period.start.micros() + policy.period.micros()
}

// They have no gaps or overlaps, and the last one ends at `end`.
pub spec fn lead_up_to(periods: [Frozen<Period>], policy: Policy, end: Moment) -> Bool {
  (every period in periods { is_laid_out(period.value, policy) })
    and (every at in 1..periods.size { periods[at - 1].end == periods[at].start })
    and (periods.size == 0 or periods[periods.size - 1].end == end)
}

// A silence is kept for as long as its last period would be.
spec fn is_kept(period: Period, policy: Policy, now: Moment) -> Bool {
  now.micros() < period.end.micros() + policy.period.micros() * (policy.keep - 1)
}

// The periods that aren't too old yet.
pub spec fn still_kept(periods: [Frozen<Period>], policy: Policy, now: Moment) -> [Frozen<Period>] {
  periods.filter(period => is_kept(period.value, policy, now))
}

// The periods that had any increment.
pub spec fn active(periods: [Frozen<Period>]) -> [Frozen<Period>] {
  periods.filter(period => period.series.counts.size > 0)
}

// `end` is when the last of them ended.
fn drop_too_old(
  edit closed: Deque<Frozen<Period>>,
  policy: Policy,
  end: ProofOnly<Moment>,
  now: Moment,
) {
  proved require lead_up_to(closed.items(), policy, end) and end.seconds() <= max_seconds
  claim terminates
  claim identical(closed.items(), (old closed).items().last_items(closed.size))
  claim lead_up_to(closed.items(), policy, end)
  claim every period in closed.items() { is_kept(period.value, policy, now) }
  claim every period in (old closed).items().first_items(old closed.size - closed.size) {
    not is_kept(period.value, policy, now)
  }

  claim if end <= now { closed.size < policy.keep }
  claim every later: Moment {
    later < now
      or identical(
        still_kept(active(closed.items()), policy, later),
        still_kept(active((old closed).items()), policy, later),
      )
  }

  while closed.first() is some(oldest) and oldest.end + policy.retention() <= now {
    decreases closed.size
    invariant identical(closed.items(), (old closed).items().last_items(closed.size))
    invariant every at in 0..old closed.size - closed.size {
      not is_kept((old closed).items()[at].value, policy, now)
    }

    invariant every later: Moment {
      later < now
        or identical(
          still_kept(active(closed.items()), policy, later),
          still_kept(active((old closed).items()), policy, later),
        )
    }

    spec before = closed.items()
    proof ends_are_spread(before, policy, end)
    closed.pop_front()
    prove not is_kept(before[0].value, policy, now)
    prove identical(before, [before[0]] + closed.items())
  }

  proof ends_are_spread(closed.items(), policy, end)
}

// Adds a blank period for each of a silence's.
fn add_blanks(edit periods: List<Frozen<Period>>, silence: Period, policy: Policy) {
  proved require is_laid_out(silence, policy) and silence.end.seconds() <= max_seconds
  proved require are_singles(periods, policy, silence.start)
  claim are_singles(periods, policy, silence.end)
  claim identical(active(periods), active(old periods))
  claim periods.first()?.start == ((old periods).first()?.start else silence.start)
  claim (periods.size - old periods.size) * policy.period.micros()
    == silence.end.micros() - silence.start.micros()

  var start = silence.start
  while start < silence.end {
    invariant start <= silence.end and start.micros().floor_mod(policy.period.micros()) == 0
    invariant are_singles(periods, policy, start)
    invariant (periods.first()?.start else start)
      == ((old periods).first()?.start else silence.start)

    periods.push(Frozen.of(Period(start, policy.period, policy.allowance)))
    start += policy.period
  }
}

pub spec fn are_singles(periods: [Frozen<Period>], policy: Policy, end: Moment) -> Bool {
  lead_up_to(periods, policy, end) and every period in periods { is_single(period.value, policy) }
}

// Splits each silence into its periods.
fn one_by_one(stretches: [Frozen<Period>], policy: Policy) -> History {
  proved require stretches.size > 0
  spec last = stretches[stretches.size - 1]
  proved require lead_up_to(stretches, policy, last.end) and is_single(last.value, policy)
  proved require last.end.micros() - stretches[0].start.micros()
    <= policy.period.micros() * policy.keep
  claim identical(active(result), active(stretches))
  claim are_singles(result, policy, last.end) and result.first()?.start == stretches[0].start

  var periods = List<Frozen<Period>>()
  for at, stretch in stretches {
    spec reached = if at == 0 { stretches[0].start } else { stretches[at - 1].end }

    invariant are_singles(periods, policy, reached)
    invariant identical(active(periods), active(stretches[..at]))
    invariant periods.size * policy.period.micros()
      == reached.micros() - stretches[0].start.micros()
    invariant at <= periods.size and (periods.first()?.start else reached) == stretches[0].start

    if stretch.end == stretch.start + policy.period {
      periods.push(stretch)
    } else {
      add_blanks(edit periods, stretch.value, policy)
    }
  }

  periods
}
