// The terms that the claims about when a label comes back use. None of this is run.
part of metric

// The removed labels that could go before this one, and itself. For a protected label, those are
// only the protected ones.
spec fn Metric.line_for(self, name: Text) -> Int {
  @open.removals.keys().count(other => not @recovery.outranks(name, other))
}

// The most periods that have to end before a removed label is back, if they're calm. That's its own
// wait, and one for each other label that could go first.
spec fn Metric.longest_wait(self, name: Text) -> Int {
  claim 0 <= result <= @policy.calm + @line_for(name)
  claim (result > 0) == @open.removals.has(name)

  if not @open.removals.has(name) { return 0 }
  @recovery.periods_to_go(name, @policy.calm) + @line_for(name) - 1
}

spec fn Metric.is_calm(self, name: Text) -> Bool {
  @recovery.is_calm(name, @open.value, @watcher.value)
}

// The longest wait if nothing more is sent. An open period that isn't calm starts the wait again.
spec fn Metric.longest_silent_wait(self, name: Text) -> Int {
  if @is_calm(name) { @longest_wait(name) } else { @policy.calm + @line_for(name) }
}

// Each label is back, or its wait is shorter by all of the periods that have ended.
spec fn Metric.has_recovered(self, before: Metric) -> Bool {
  every name, _ in @open.removals {
    waited = before.longest_silent_wait(name) - @longest_silent_wait(name)
    before.open.removals.has(name)
      and @policy.period.micros() * waited >= @open.start.micros() - before.open.start.micros()
  }
}

// The fewest periods that have to end before a removed label may be back, if nothing more is sent.
spec fn Metric.shortest_wait(self, name: Text) -> Int {
  if not @open.removals.has(name) { return 0 }
  if @recovery.has_run_over(name, @open.value, @watcher.value) { return @policy.calm + 1 }
  @recovery.periods_to_go(name, @policy.calm)
}

// No label's wait is shorter by more than the periods that have ended.
spec fn Metric.has_waited(self, before: Metric) -> Bool {
  every name: Text {
    waited = before.shortest_wait(name) - @shortest_wait(name)
    @policy.period.micros() * waited <= @open.start.micros() - before.open.start.micros()
  }
}

// From the open period on, and with nothing more sent, no label is out for longer than its wait,
// and none is back too soon.
pub spec fn Metric.restores_on_time(self, periods: [Frozen<Period>]) -> Bool {
  every period in periods { period.end <= @open.start or @is_on_time(period.value) }
}

spec fn Metric.is_on_time(self, period: Period) -> Bool {
  every name: Text {
    earliest = @open.start.micros() + @policy.period.micros() * @shortest_wait(name)
    latest = @open.start.micros() + @policy.period.micros() * @longest_silent_wait(name)
    if period.removals.get(name) is some(removal) {
      @open.removals.has(name)
        and if removal.extent is :until(moment) {
          earliest <= moment.micros() <= latest
        } else {
          period.end.micros() <= latest
        }
    } else {
      earliest <= period.start.micros()
    }
  }
}
