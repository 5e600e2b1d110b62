// Decides when a removed label can come back, by counting the series that it would have made.
//
// The count is exact, and stops just past the allowance. An estimate that ran a little high would
// keep a label out for good, if its metric normally ran close to the allowance.
must not panic

part recovery_rules

import ./period { Period }
import ./policy { Allowance, PeriodCount }
import ./series { Label }
import ./watcher { HashKey, hash_of }

// `series` has a hash for each series that this period would have, if this one label were back.
// `unfolded` has each of those series itself, once, for the claims.
type Trial {
  series: Set<u64> = Set(),
  unfolded: ProofOnly<List<Unfolded>> = proof_only([]),
  calm_periods: Size = 0,
}
  // A trial never overcounts, so a label that would fit is never kept out.
  claim @series.size <= @unfolded.size

// A label's trial begins with the first whole period after its removal.
pub type Recovery { key: HashKey, allowance: Allowance, trials: Map<Text, Trial> = Map() }
  claim every _, trial in @trials { trial.is_complete(@key, @allowance) }

pub fn Recovery.new(key: HashKey, allowance: Allowance) -> Recovery { Recovery { key, allowance } }

// A series' hash is the sum of its labels' hashes, so each trial only has to add its own label's.
fn hash_where(key: HashKey, labels: [Label], is_included: fn(Str) -> Bool) -> u64 {
  claim result == sum_of_hashes(key, labels.filter(label => is_included(label.name)))

  var hash = u64(0)
  for at, label in labels {
    invariant hash == sum_of_hashes(key, labels[..at].filter(done => is_included(done.name)))

    if is_included(label.name) { hash +%= hash_of(key, label) }
  }

  hash
}

pub fn Recovery.observe(edit self, labels: [Label], period: Period) {
  claim @has_observed(old self, labels, period)

  if @trials.is_empty() { return }
  kept = hash_where(@key, labels, name => not period.hides(name))
  for removed, edit trial in @trials {
    invariant every name: Text { @trials.has(name) == (old @trials).has(name) }
    invariant every name, each in @trials {
      (old @trials).get(name) is some(earlier)
        and each.is_complete(@key, @allowance)
        and if _rest.has(name) {
          identical(each, earlier)
        } else {
          each.has_gained(earlier, unfold_one(labels, period, name))
        }
    }

    spec one = unfold_one(labels, period, removed)
    trial.unfolded = proof_only(with_series(trial.unfolded, one))
    if trial.series.size > @allowance { continue }
    trial.series.add(kept +% hash_where(@key, labels, name => name == removed))
  }
}

// How many periods in a row have fit, if the open one ends now.
fn Trial.calm_run(self, allowance: Allowance) -> Int {
  if @series.size <= allowance { @calm_periods + 1 } else { 0 }
}

// The one that makes the fewest series goes first.
fn Recovery.first_ready(self, calm_needed: PeriodCount) -> Text? {
  claim if result is some(name) {
    @trials.get(name) is some(trial) and trial.calm_run(@allowance) >= calm_needed
  } else {
    every _, trial in @trials { trial.calm_run(@allowance) < calm_needed }
  }

  ready = @trials.keys().filter(name => @trials[name].calm_run(@allowance) >= calm_needed)
  ready.min_by(name => (@trials[name].series.size, name[..]))
}

fn Recovery.next_trial(self, name: Str, calm_needed: PeriodCount) -> Trial {
  trial = @trials.get(name) else return Trial {}
  Trial { calm_periods: min(trial.calm_run(@allowance), calm_needed) }
}

// Returns the label that the next period gets back, if any. It's one at a time, because two labels
// that each fit may not fit together.
pub fn Recovery.end_period(edit self, period: Period, calm_needed: PeriodCount) -> Text? {
  proved require @is_for(period)

  // Only a label that's ready comes back, and each of the others has a fresh trial.
  claim if result is some(name) {
    period.removals.has(name) and (old self).periods_to_go(name, calm_needed) == 1
  }

  claim every name: Text {
    @trials.has(name) == (period.removals.has(name) and name != result)
  }

  claim @is_fresh()

  // A calm period brings a label nearer, or if it's ready, brings some label back.
  claim every name, _ in period.removals {
    before = (old self).periods_to_go(name, calm_needed)
    if (old self).is_calm(name) and name != result {
      @periods_to_go(name, calm_needed) == max(before - 1, 1) and (before > 1 or result is not none)
    }
  }

  // A period in which its trial ran over starts the wait again.
  claim every name: Text {
    if (old self).has_run_over(name) { @periods_to_go(name, calm_needed) == calm_needed }
  }

  restored = @first_ready(calm_needed)
  var trials = Map<Text, Trial>()
  for name, _ in period.removals {
    invariant every key: Text {
      trials.has(key) == (period.removals.has(key) and not _rest.has(key) and key != restored)
    }

    invariant every key, trial in trials { identical(trial, @next_trial(key, calm_needed)) }

    if name != restored { trials[name] = @next_trial(name, calm_needed) }
  }

  @trials = trials
  restored
}
