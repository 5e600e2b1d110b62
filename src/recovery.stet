// Decides when a removed label can come back, by counting the series that it would have made.
//
// The count is exact, and stops just past the allowance. An estimate that ran a little high would
// keep a label out for good, if its metric normally ran close to the allowance.
must only panic explicitly

import ./period { Period }
import ./policy { PeriodCount }
import ./series { Label }
import ./watcher { HashKey, hash_of }

// `series` has a hash for each series that this period would have, if this one label were back.
type Trial { series: Set<u64> = Set(), calm_periods: i128 = 0 }

// A label's trial begins with the first whole period after its removal.
pub type Recovery { key: HashKey, trials: Map<Text, Trial> = Map() }

pub fn Recovery.new(key: HashKey) -> Recovery { Recovery { key } }

// A series' hash is the sum of its labels' hashes, so each trial only has to add its own label's.
fn hash_where(key: HashKey, labels: [Label], is_included: fn(Str) -> Bool) -> u64 {
  var hash = u64(0)
  for label in labels {
    if is_included(label.name) { hash +%= hash_of(key, label) }
  }

  hash
}

pub fn Recovery.observe(edit self, labels: [Label], period: Period) {
  if @trials.is_empty() { return }
  kept = hash_where(@key, labels, name => not period.hides(name))
  for removed, edit trial in @trials {
    if trial.series.size > period.allowance { continue }
    trial.series.add(kept +% hash_where(@key, labels, name => name == removed))
  }
}

// Returns the label that the next period gets back, if any. It's one at a time, because two labels
// that each fit may not fit together. The one that makes the fewest series goes first.
pub fn Recovery.end_period(edit self, period: Period, calm_needed: PeriodCount) -> Text? {
  for _, edit trial in @trials {
    trial.calm_periods = if trial.series.size <= period.allowance {
      trial.calm_periods + 1
    } else {
      0
    }
  }

  ready = @trials.keys().filter(name => @trials[name].calm_periods >= calm_needed)
  restored: Text? = ready.min_by(name => (@trials[name].series.size, name[..]))
  for name, _ in period.removals { @trials.get_or_insert(name, Trial {}).series.clear() }

  if restored is some(name) { @trials.swap_remove(name) }
  restored
}
