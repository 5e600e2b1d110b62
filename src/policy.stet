// The operator's choices, which are the same for every metric.

pub type Allowance = Int where 1 <= it <= 10_000
pub type PeriodLength = Duration where 1s <= it <= 24h, "has to be from 1s to 24h"
pub type PeriodCount = Int where 1 <= it <= 1440
pub type MetricLimit = Int where 1 <= it <= 100_000

pub data Policy {
  allowance: Allowance,  // How many series one metric may have in one period.
  period: PeriodLength,
  keep: PeriodCount,  // This includes the period that's open.
  calm: PeriodCount,  // For how many periods in a row a removed label has to fit.
  max_metrics: MetricLimit,
}

// For how long a period is kept, from its start.
pub fn Policy.retention(self) -> Duration { @period * @keep }
