// The terms and lemmas for claims about when a label comes back. None of this is run.
part of metric

// Nothing has been sent in the open period.
spec fn Metric.is_fresh(self) -> Bool { @open.is_empty() and @recovery.is_fresh() }

// The removed labels that could go before this one, and itself. For a protected label, those are
// only the protected ones.
spec fn Metric.line_for(self, name: Text) -> Int {
  @open.removals.keys().count(other => not @recovery.outranks(name, other))
}

// The most periods that have to end before a removed label is back, if they're calm. That's its own
// wait, and one for each other label that could go first.
spec fn Metric.longest_wait(self, name: Text) -> Int {
  claim 0 <= result <= @policy.calm + @line_for(name)
  claim (result > 0) == @open.removals.has(name)

  if not @open.removals.has(name) { return 0 }
  @recovery.periods_to_go(name, @policy.calm) + @line_for(name) - 1
}

spec fn Metric.is_calm(self, name: Text) -> Bool {
  @recovery.is_calm(name, @open.value, @watcher.value)
}

// The longest wait if nothing more is sent. An open period that isn't calm starts the wait again.
spec fn Metric.longest_silent_wait(self, name: Text) -> Int {
  if @is_calm(name) { @longest_wait(name) } else { @policy.calm + @line_for(name) }
}

// Each label is back, or its wait is shorter by all of the periods that have ended.
spec fn Metric.has_recovered(self, before: Metric) -> Bool {
  every name, _ in @open.removals {
    waited = before.longest_silent_wait(name) - @longest_silent_wait(name)
    before.open.removals.has(name)
      and @policy.period.micros() * waited >= @open.start.micros() - before.open.start.micros()
  }
}

// The fewest periods that have to end before a removed label may be back, if nothing more is sent.
spec fn Metric.shortest_wait(self, name: Text) -> Int {
  if not @open.removals.has(name) { return 0 }
  if @recovery.has_run_over(name, @open.value, @watcher.value) { return @policy.calm + 1 }
  @recovery.periods_to_go(name, @policy.calm)
}

// No label's wait is shorter by more than the periods that have ended.
spec fn Metric.has_waited(self, before: Metric) -> Bool {
  every name: Text {
    waited = before.shortest_wait(name) - @shortest_wait(name)
    @policy.period.micros() * waited <= @open.start.micros() - before.open.start.micros()
  }
}

// From the open period on, and with nothing more sent, no label is out for longer than its wait,
// and none is back too soon.
pub spec fn Metric.restores_on_time(self, periods: [Frozen<Period>]) -> Bool {
  every period in periods { period.end <= @open.start or @is_on_time(period.value) }
}

spec fn Metric.is_on_time(self, period: Period) -> Bool {
  every name: Text {
    earliest = @open.start.micros() + @policy.period.micros() * @shortest_wait(name)
    latest = @open.start.micros() + @policy.period.micros() * @longest_silent_wait(name)
    if period.removals.get(name) is some(removal) {
      @open.removals.has(name)
        and if removal.extent is :until(moment) {
          earliest <= moment.micros() <= latest
        } else {
          period.end.micros() <= latest
        }
    } else {
      earliest <= period.start.micros()
    }
  }
}

proof fn Metric.has_no_need_of_the_past(self, now: ClockTime) {
  claim identical(@without_past().caught_up(now).open, @caught_up(now).open)
}

proof fn Metric.is_on_time_so_far(self) {
  claim @restores_on_time(@periods())

  ends_are_spread(@closed.items(), @policy, @open.start)
}

proof fn Metric.is_on_time_since(self, before: Metric, period: Period) {
  require @policy == before.policy
    and before.open.start <= @open.start
    and @has_recovered(before)
    and @has_waited(before)
  claim if @is_on_time(period) { before.is_on_time(period) }
}

proof fn Metric.stretches_are_on_time(self, later: Metric) {
  require @restores_on_time(later.periods())
  claim @restores_on_time(later.stretches().all)

  stretches = later.stretches().all
  first = later.periods()[0]
  prove first.end <= @open.start or @is_on_time(first.value)
  prove stretches[0].end <= @open.start or @is_on_time(stretches[0].value)
}

// Each removal that a silence began with lasts until its label's turn, if it had one.
spec fn ends_at_turns(silence: Period, turns: Map<Text, Size>, length: Duration) -> Bool {
  every name, removal in silence.removals {
    if turns.get(name) is some(turn) {
      removal.extent is :until(moment)
        and moment.micros() == silence.start.micros() + length.micros() * turn
    } else {
      removal.extent is :whole
    }
  }
}

// The period after a silence has just the removals of the labels that had no turn in it.
proof fn the_others_stay_out(
  before: Metric,
  silence: Period,
  next: Period,
  turns: Map<Text, Size>,
  count: Int,
) {
  spec names = before.open.removals.keys()

  require identical(silence.removals.keys(), names)
  require ends_at_turns(silence, turns, before.policy.period) and next.has_what_is_left_of(silence)
  require next.start.micros() == silence.start.micros() + before.policy.period.micros() * count
  require every _, turn in turns { turn <= count }

  claim every name, removal in next.removals { not turns.has(name) and removal.extent is :whole }
  claim identical(next.removals.keys(), names.filter(name => not turns.has(name)))
  claim every name: Text {
    next.removals.has(name) == (before.open.removals.has(name) and not turns.has(name))
  }

  prove every name, _ in turns {
    not silence.removals.has(name) or silence.removals[name].is_over_by(next.start)
  }

  filter_same(names, name => next.removals.has(name), name => not turns.has(name))
}

// A silence takes its length off each wait, and a label's turn in it comes just as its wait ends.
proof fn Metric.silence_shortens_waits(self, before: Metric, turns: Map<Text, Size>, count: Int) {
  spec names = before.open.removals.keys()

  require identical(@policy, before.policy) and @is_fresh() and before.is_fresh() and count >= 0
  require before.recovery.tries_all_of(before.open.value)
  require @recovery.has_taken_turns(before.recovery.value, turns, count, @policy.calm, names)
  require identical(@open.removals.keys(), names.filter(name => not turns.has(name)))

  claim every name: Text { @shortest_wait(name) + count >= before.shortest_wait(name) }
  claim every name, _ in @open.removals {
    @longest_silent_wait(name) + count <= before.longest_silent_wait(name)
  }

  claim every name, turn in turns {
    before.shortest_wait(name) <= turn <= before.longest_silent_wait(name)
  }

  prove every name: Text {
    @line_for(name) + @recovery.gone_ahead(name, turns, names) == before.line_for(name)
  } by {
    @recovery.line_moves_up(name, turns, names)
  }

  prove every name: Text {
    @open.removals.has(name) == (before.open.removals.has(name) and not turns.has(name))
  }

  prove every name, _ in before.open.removals {
    before.longest_silent_wait(name) == before.longest_wait(name)
      and before.shortest_wait(name) == before.recovery.periods_to_go(name, @policy.calm)
  }

  prove every name, _ in @open.removals {
    @longest_silent_wait(name) == @longest_wait(name)
      and @shortest_wait(name) == @recovery.periods_to_go(name, @policy.calm)
  }

  prove every name, _ in @open.removals { @longest_wait(name) + count <= before.longest_wait(name) }
}

// This turns the waits, which are in periods, into times.
proof fn Metric.silence_was_on_time(
  self,
  before: Metric,
  silence: Period,
  turns: Map<Text, Size>,
  count: Int,
) {
  spec start = before.open.start.micros()
  spec length = @policy.period.micros()

  require @policy == before.policy and @open.start.micros() == start + length * count
  require silence.start == before.open.start and silence.end == @open.start and count >= 0
  require every name: Text {
    silence.removals.has(name) == before.open.removals.has(name)
      and @open.removals.has(name) == (before.open.removals.has(name) and not turns.has(name))
      and @shortest_wait(name) + count >= before.shortest_wait(name)
  }

  require every name, _ in @open.removals {
    @longest_silent_wait(name) + count <= before.longest_silent_wait(name)
  }

  require ends_at_turns(silence, turns, @policy.period)
  require every name, turn in turns {
    before.shortest_wait(name) <= turn <= before.longest_silent_wait(name)
  }

  claim @has_recovered(before) and @has_waited(before)
  claim before.is_on_time(@open.value) and before.is_on_time(silence)

  prove @is_on_time(@open.value)
  @is_on_time_since(before, @open.value)
}
