// The operator's choices, which are the same for every metric, and the times that they apply to.

pub const max_periods = 1440

pub type Allowance = Int where 1 <= it <= 10_000
pub type PeriodLength = Duration where 1s <= it <= 24h, "has to be from 1s to 24h"
pub type PeriodCount = Int where 1 <= it <= max_periods
pub type MetricLimit = Int where 1 <= it <= 100_000

pub data Policy {
  allowance: Allowance,  // How many series one metric may have in one period.
  period: PeriodLength,
  keep: PeriodCount,  // This includes the period that's open.
  calm: PeriodCount,  // For how many periods in a row it has to be calm for a removed label.
  max_metrics: MetricLimit,

  // The labels that a fold passes over. Each metric has the policy, so they share these names.
  protected: Frozen<Set<Text>> = Frozen.of(Set()),
}

// For how long a period is kept, from its end.
pub fn Policy.retention(self) -> Duration { @period * (@keep - 1) }

pub const max_seconds = 475_000_000_000

// Within 15,000 years of 1970, where adding periods to a Moment is exact and never clamped.
pub type ClockTime = Moment where -max_seconds <= it.seconds() <= max_seconds
