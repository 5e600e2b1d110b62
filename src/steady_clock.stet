import ./policy { ClockTime }

// Tells the date at startup plus the time since, so that setting the system's clock can't reopen a
// period or expire the history.
pub type SteadyClock { date_at_start: Moment, started: MonotonicTime }

pub fn SteadyClock.new() -> SteadyClock {
  SteadyClock { date_at_start: Clock.now(), started: Clock.monotonic() }
}

pub fn SteadyClock.now(self) -> ClockTime {
  ClockTime.of(@date_at_start + (Clock.monotonic() - @started)) else panic("the date is absurd")
}
