// The terms that the claims about restoring use. None of this is run.
part of recovery

// A series that a period would have if one label were back: the labels that it shows, and that one.
spec data Unfolded { shown: List<Label>, restored: List<Label> }

spec fn sum_of_hashes(key: HashKey, labels: [Label]) -> u64 {
  last = labels.last() else return 0
  sum_of_hashes(key, labels[..labels.size - 1]) +% hash_of(key, last)
}

proof fn hashes_add_up(key: HashKey, labels: [Label], period: Period, suspect: Text?) {
  spec all = labels.filter(label => not period.hides(label.name))
  spec others = labels.filter(label => not period.hides(label.name) and label.name != suspect)
  spec own = labels.filter(label => not period.hides(label.name) and label.name == suspect)
  claim sum_of_hashes(key, all) == sum_of_hashes(key, others) +% sum_of_hashes(key, own)

  if labels.size > 0 {
    hashes_add_up(key, labels[..labels.size - 1], period, suspect)
  }
}

spec fn Unfolded.hash(self, key: HashKey) -> u64 {
  sum_of_hashes(key, @shown) +% sum_of_hashes(key, @restored)
}

spec fn Tally.is_complete(self, key: HashKey, allowance: Int) -> Bool {
  @series.size() > allowance or every one in @unfolded { @series.has(one.hash(key)) }
}

spec fn Trial.is_complete(self, key: HashKey, allowance: Int) -> Bool {
  @back.is_complete(key, allowance)
    and @traded.is_complete(key, allowance)
    and @protected_only.is_complete(key, allowance)
}

pub spec fn Recovery.is_for(self, period: Period) -> Bool {
  @allowance == period.allowance and every name, _ in @trials { period.removals.has(name) }
}

// None of the period's removals was made during it.
pub spec fn Recovery.tries_all_of(self, period: Period) -> Bool {
  every name, _ in period.removals { @trials.has(name) }
}

// An unprotected label never takes a protected one's turn.
pub spec fn Recovery.outranks(self, name: Text, other: Text) -> Bool {
  @protected.has(name) and not @protected.has(other)
}

// How many of the removed labels have had their turns, apart from those that this one outranks.
pub spec fn Recovery.gone_ahead(self, name: Text, turns: Map<Text, Size>, removed: [Text]) -> Int {
  removed.count(other => turns.has(other) and not @outranks(name, other))
}

// In `count` silent periods, just the labels in `turns` came back. A label isn't back before it's
// ready, and then only waits for those that it doesn't outrank.
pub spec fn Recovery.has_taken_turns(
  self,
  before: Recovery,
  turns: Map<Text, Size>,
  count: Int,
  calm: PeriodCount,
  removed: [Text],
) -> Bool {
  (every name: Text {
    before.trials.has(name) == (@trials.has(name) or turns.has(name))
  })
    and (every name, turn in turns {
      ready = before.periods_to_go(name, calm)
      not @trials.has(name)
        and ready <= turn <= count
        and turn < ready + @gone_ahead(name, turns, removed)
    })
    and every name, _ in @trials {
      ready = before.periods_to_go(name, calm)
      @periods_to_go(name, calm) == max(ready - count, 1)
        and count < ready + @gone_ahead(name, turns, removed)
    }
}

proof fn Recovery.one_more_gone(
  self,
  name: Text,
  gone: Text,
  before: Map<Text, Size>,
  after: Map<Text, Size>,
  removed: [Text],
) {
  require not before.has(gone)
  require every other: Text { after.has(other) == (before.has(other) or other == gone) }
  claim @gone_ahead(name, after, removed)
    >= @gone_ahead(name, before, removed)
      + if removed.has(gone) and not @outranks(name, gone) { 1 } else { 0 }

  if removed.size > 0 {
    @one_more_gone(name, gone, before, after, removed[..removed.size - 1])
  }
}

pub proof fn Recovery.line_shortens(self, name: Text, restored: Text?, removed: [Text]) {
  spec has_gone_ahead =
    restored is some(first) and removed.has(first) and not @outranks(name, first)
  claim removed.filter(other => other != restored).count(other => not @outranks(name, other))
      + Int(has_gone_ahead)
    <= removed.count(other => not @outranks(name, other))

  if removed.size > 0 { @line_shortens(name, restored, removed[..removed.size - 1]) }
}

// Those that are left in line, and those that have gone, are all that there were.
pub proof fn Recovery.line_moves_up(self, name: Text, turns: Map<Text, Size>, removed: [Text]) {
  claim removed.filter(other => not turns.has(other)).count(other => not @outranks(name, other))
      + @gone_ahead(name, turns, removed)
    == removed.count(other => not @outranks(name, other))

  if removed.size > 0 { @line_moves_up(name, turns, removed[..removed.size - 1]) }
}

// Most of the suspect's values in the open period are new, and those are more than twice as many as
// this label's.
spec fn Recovery.is_outrun(self, name: Text, watcher: Watcher) -> Bool {
  suspect = @suspect else return false
  new = watcher.estimate(suspect).new_values
  new > watcher.estimate(suspect).values - new and new > 2 * watcher.estimate(name).new_values
}

// The open period has had no fold, and the suspect would have to give way to this label.
spec fn Recovery.can_replace_suspect(self, name: Text, period: Period, watcher: Watcher) -> Bool {
  @tries_all_of(period) and not @protected.has(name) and @is_outrun(name, watcher)
}

// The open period has had no fold, and every unprotected label would have to give way to this one.
spec fn Recovery.has_right_of_way(self, name: Text, period: Period) -> Bool {
  @tries_all_of(period) and @protected.has(name)
}

// Whether the open period has been calm so far, in any way, or isn't a whole one.
pub spec fn Recovery.is_calm(self, name: Text, period: Period, watcher: Watcher) -> Bool {
  trial = @trials.get(name) else return true
  trial.back.unfolded.size <= @allowance
    or (@can_replace_suspect(name, period, watcher) and trial.traded.unfolded.size <= @allowance)
    or (@has_right_of_way(name, period) and trial.protected_only.unfolded.size <= @allowance)
}

// No series of an earlier period is held against a label.
pub spec fn Recovery.is_fresh(self) -> Bool {
  every _, trial in @trials {
    trial.back.unfolded.size == 0
      and trial.traded.unfolded.size == 0
      and trial.protected_only.unfolded.size == 0
  }
}

// The series that were counted show that the open period isn't calm, in any way.
pub spec fn Recovery.has_run_over(self, name: Text, period: Period, watcher: Watcher) -> Bool {
  @trials.get(name) is some(trial)
    and trial.back.series.size() > @allowance
    and (trial.traded.series.size() > @allowance or not @can_replace_suspect(name, period, watcher))
    and (trial.protected_only.series.size() > @allowance or not @has_right_of_way(name, period))
}

// How many more calm periods have to end before the label is ready to come back.
pub spec fn Recovery.periods_to_go(self, name: Text, calm: PeriodCount) -> Int {
  claim 1 <= result <= calm + 1

  if @trials.get(name) is some(trial) { max(calm - trial.calm_periods, 1) } else { calm + 1 }
}

// While any label is removed, the suspect is the one with the most new values among the others that
// the period had, apart from the protected ones. A period without labels leaves it alone.
pub spec fn Recovery.has_chosen_suspect(
  self,
  before: Recovery,
  period: Period,
  watcher: Watcher,
) -> Bool {
  if period.removals.is_empty() { return true }
  if watcher.labels().is_empty() { return @suspect == before.suspect }
  suspect = @suspect
    else return every name in watcher.labels() { period.removals.has(name) or @protected.has(name) }
  watcher.labels().has(suspect)
    and not period.removals.has(suspect)
    and not @protected.has(suspect)
    and every name in watcher.labels() {
      period.removals.has(name)
        or @protected.has(name)
        or watcher.estimate(name).new_values <= watcher.estimate(suspect).new_values
    }
}

// Protection makes no difference to the suspect after a period that had no protected label.
pub proof fn Recovery.unsent_names_change_no_suspect(self, period: Period, watcher: Watcher) {
  require every name in watcher.labels() { not @protected.has(name) }

  spec without_protection = Recovery { ..self, protected: Frozen.of(Set()) }
  claim @next_suspect(period, watcher) == without_protection.next_suspect(period, watcher)
}

// Each trial has gained this increment's series, unless it had it, and nothing else.
pub spec fn Recovery.has_observed(self, before: Recovery, labels: [Label], period: Period) -> Bool {
  @suspect == before.suspect and every name: Text {
    if @trials.get(name) is some(trial) {
      before.trials.get(name) is some(earlier)
        and trial.has_gained(earlier, labels, period, name, @suspect, @protected.value)
    } else {
      not before.trials.has(name)
    }
  }
}

// The series of one increment, with the label `name` back, and any label `out` left out.
spec fn unfold_one(labels: [Label], period: Period, name: Text, out: Text?) -> Unfolded {
  Unfolded {
    shown: labels.filter(label => not period.hides(label.name) and label.name != out),
    restored: labels.filter(label => label.name == name),
  }
}

// The same, with only the protected labels beside it.
spec fn unfold_protected(
  labels: [Label],
  period: Period,
  name: Text,
  protected: Set<Text>,
) -> Unfolded {
  Unfolded {
    shown: labels.filter(label => protected.has(label.name) and not period.hides(label.name)),
    restored: labels.filter(label => label.name == name),
  }
}

spec fn with_series(known: [Unfolded], one: Unfolded) -> [Unfolded] {
  if known.has(one) { known } else { known + [one] }
}

spec fn Trial.has_gained(
  self,
  before: Trial,
  labels: [Label],
  period: Period,
  name: Text,
  suspect: Text?,
  protected: Set<Text>,
) -> Bool {
  @calm_periods == before.calm_periods
    and @back.unfolded == with_series(before.back.unfolded, unfold_one(labels, period, name, none))
    and if protected.has(name) {
      @protected_only.unfolded == with_series(
        before.protected_only.unfolded,
        unfold_protected(labels, period, name, protected),
      )
    } else {
      suspect is none
        or @traded.unfolded
          == with_series(before.traded.unfolded, unfold_one(labels, period, name, suspect))
    }
}
