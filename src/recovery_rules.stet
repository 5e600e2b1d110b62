// The terms that the claims about restoring use. None of this is run.
part of recovery

// A series that a period would have if one label were back: the labels that it shows, and that one.
spec data Unfolded { shown: List<Label>, restored: List<Label> }

spec fn sum_of_hashes(key: HashKey, labels: [Label]) -> u64 {
  last = labels.last() else return 0
  sum_of_hashes(key, labels[..labels.size - 1]) +% hash_of(key, last)
}

spec fn Unfolded.hash(self, key: HashKey) -> u64 {
  sum_of_hashes(key, @shown) +% sum_of_hashes(key, @restored)
}

spec fn Trial.is_complete(self, key: HashKey, allowance: Int) -> Bool {
  @series.size > allowance or every one in @unfolded { @series.has(one.hash(key)) }
}

pub spec fn Recovery.is_for(self, period: Period) -> Bool {
  @allowance == period.allowance and every name, _ in @trials { period.removals.has(name) }
}

// Whether the open period would have fit so far with this label back, or isn't a whole one.
pub spec fn Recovery.is_calm(self, name: Text) -> Bool {
  if @trials.get(name) is some(trial) { trial.unfolded.size <= @allowance } else { true }
}

// No series of an earlier period is held against a label.
pub spec fn Recovery.is_fresh(self) -> Bool {
  every _, trial in @trials { trial.unfolded.size == 0 }
}

spec fn Recovery.has_run_over(self, name: Text) -> Bool {
  @trials.get(name) is some(trial) and trial.series.size > @allowance
}

// How many more calm periods have to end before the label is ready to come back.
pub spec fn Recovery.periods_to_go(self, name: Text, calm: PeriodCount) -> Int {
  claim 1 <= result <= calm + 1

  if @trials.get(name) is some(trial) { max(calm - trial.calm_periods, 1) } else { calm + 1 }
}

// Each trial has gained this increment's series, unless it had it, and nothing else.
pub spec fn Recovery.has_observed(self, before: Recovery, labels: [Label], period: Period) -> Bool {
  every name: Text {
    if @trials.get(name) is some(trial) {
      before.trials.get(name) is some(earlier)
        and trial.has_gained(earlier, unfold_one(labels, period, name))
    } else {
      not before.trials.has(name)
    }
  }
}

spec fn unfold_one(labels: [Label], period: Period, name: Text) -> Unfolded {
  Unfolded {
    shown: labels.filter(label => not period.hides(label.name)),
    restored: labels.filter(label => label.name == name),
  }
}

spec fn with_series(known: [Unfolded], one: Unfolded) -> [Unfolded] {
  if known.has(one) { known } else { known + [one] }
}

spec fn Trial.has_gained(self, before: Trial, one: Unfolded) -> Bool {
  @calm_periods == before.calm_periods and @unfolded == with_series(before.unfolded, one)
}
