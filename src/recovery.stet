// Decides when a removed label can come back, by counting the series that it would have made.
//
// The count is exact, and stops just past the allowance. An estimate that ran a little high would
// keep a label out for good, if its metric normally ran close to the allowance.
must not panic

part recovery_rules

import ./hashes { Hashes }
import ./period { Period }
import ./policy { Allowance, PeriodCount, Policy }
import ./series { Label }
import ./watcher { HashKey, Watcher, hash_of }

// `series` has a hash for each series that this period would have, with other labels removed.
// `unfolded` has each of those series itself, once, for the claims.
type Tally { series: Hashes = Hashes(), unfolded: ProofOnly<List<Unfolded>> = proof_only([]) }
  // It never overcounts, so a label that would fit is never kept out.
  claim @series.size() <= @unfolded.size

// The series that the open period would have with one removed label back, in each of the ways that
// it could be calm for that label.
type Trial {
  back: Tally = Tally {},            // With nothing else changed.
  traded: Tally = Tally {},          // For an unprotected label, with the suspect out.
  protected_only: Tally = Tally {},  // For a protected label, with every unprotected one out.
  calm_periods: Size = 0,
}

pub type Recovery {
  key: HashKey,
  allowance: Allowance,
  pub readonly protected: Frozen<Set<Text>>,

  // A label's trial begins with the first whole period after its removal.
  trials: Map<Text, Trial> = Map(),

  // The label that an unprotected one may trade places with.
  suspect: Text? = none,
}
  claim every _, trial in @trials { trial.is_complete(@key, @allowance) }

  // **Protection.** No label trades places with a protected one.
  claim if @suspect is some(name) { not @protected.has(name) }

pub fn Recovery.new(key: HashKey, policy: Policy) -> Recovery {
  Recovery { key, allowance: policy.allowance, protected: policy.protected }
}

// A series' hash is the sum of its labels' hashes, so each trial only has to add its own label's.
fn hash_where(key: HashKey, labels: [Label], is_included: fn(Str) -> Bool) -> u64 {
  claim result == sum_of_hashes(key, labels.filter(label => is_included(label.name)))

  var hash = u64(0)
  for at, label in labels {
    invariant hash == sum_of_hashes(key, labels[..at].filter(done => is_included(done.name)))

    if is_included(label.name) { hash +%= hash_of(key, label) }
  }

  hash
}

fn hash_named(key: HashKey, labels: [Label], name: Str) -> u64 {
  hash_where(key, labels, each => each == name)
}

fn Tally.fits(self, allowance: Allowance) -> Bool { @series.size() <= allowance }

// Most of a runaway's increments come after it has run over, so the hash is only made if needed.
fn Tally.add(
  edit self,
  key: HashKey,
  allowance: Allowance,
  one: ProofOnly<Unfolded>,
  hash: fn() -> u64,
) {
  proved require @is_complete(key, allowance) and hash() == one.hash(key)
  claim @is_complete(key, allowance) and @unfolded == with_series(old @unfolded, one)

  @unfolded = proof_only(with_series(@unfolded, one))
  if @fits(allowance) { @series.add(hash()) }
}

pub fn Recovery.observe(edit self, labels: [Label], period: Period) {
  claim @has_observed(old self, labels, period)

  if @trials.is_empty() { return }
  others = hash_where(@key, labels, name => not period.hides(name) and name != @suspect)
  shown = others +% hash_where(@key, labels, name => not period.hides(name) and name == @suspect)
  protected = hash_where(@key, labels, name => @protected.has(name) and not period.hides(name))
  proof hashes_add_up(@key, labels, period, @suspect)
  for removed, edit trial in @trials {
    invariant every name: Text { @trials.has(name) == (old @trials).has(name) }
    invariant every name, each in @trials {
      (old @trials).get(name) is some(earlier)
        and each.is_complete(@key, @allowance)
        and if _rest.has(name) {
          identical(each, earlier)
        } else {
          each.has_gained(earlier, labels, period, name, @suspect, @protected.value)
        }
    }

    trial.back.add(
      @key,
      @allowance,
      proof_only(unfold_one(labels, period, removed, none)),
      () => shown +% hash_named(@key, labels, removed),
    )
    if @protected.has(removed) {
      trial.protected_only.add(
        @key,
        @allowance,
        proof_only(unfold_protected(labels, period, removed, @protected.value)),
        () => protected +% hash_named(@key, labels, removed),
      )
    } else if @suspect is not none {
      trial.traded.add(
        @key,
        @allowance,
        proof_only(unfold_one(labels, period, removed, @suspect)),
        () => others +% hash_named(@key, labels, removed),
      )
    }
  }
}

// Only a label that was removed in the open period has no trial.
fn Recovery.has_seen_fold(self, period: Period) -> Bool {
  period.removals.any((name, _) => not @trials.has(name))
}

// The period has had no fold, and shows that the suspect is running away, and this label much less
// so.
fn Recovery.may_trade(self, name: Str, period: Period, watcher: Watcher) -> Bool {
  if @has_seen_fold(period) { return false }
  suspect = watcher.estimate(@suspect else return false)
  2 * suspect.new_values > suspect.values
    and suspect.new_values > 2 * watcher.estimate(name).new_values
}

// How many series the open period would have had with this label back, by the count that it's
// judged on.
fn Recovery.series_with(self, name: Str, period: Period, watcher: Watcher) -> Size {
  proved require @trials.has(name)

  Trial { back, traded, protected_only, .. } = @trials[name]
  if @protected.has(name) {
    // The unprotected labels would have to make room for it, so they don't count against it.
    if protected_only.fits(@allowance) and not @has_seen_fold(period) {
      return protected_only.series.size()
    }
  } else if not back.fits(@allowance) {
    if traded.fits(@allowance) and @may_trade(name, period, watcher) { return traded.series.size() }
  }

  back.series.size()
}

// How many periods in a row have been calm, if the open one ends now.
fn Recovery.calm_run(self, name: Str, period: Period, watcher: Watcher) -> Int {
  trial = @trials.get(name) else return 0
  if @series_with(name, period, watcher) <= @allowance { trial.calm_periods + 1 } else { 0 }
}

// The order in which ready labels come back: the protected ones first, then the one that makes the
// fewest series, and then by name.
data ReturnOrder { is_unprotected: Bool, series: Size, name: Str }

ReturnOrder is Ordered

fn Recovery.return_order(self, name: Str, series: Size) -> ReturnOrder {
  ReturnOrder { is_unprotected: not @protected.has(name), series, name }
}

fn Recovery.first_ready(self, period: Period, watcher: Watcher, calm_needed: PeriodCount) -> Text? {
  claim if result is some(name) {
    @calm_run(name, period, watcher) >= calm_needed and every other, _ in @trials {
      not @outranks(other, name) or @calm_run(other, period, watcher) < calm_needed
    }
  } else {
    every name, _ in @trials { @calm_run(name, period, watcher) < calm_needed }
  }

  ready = @trials.keys().filter(name => @calm_run(name, period, watcher) >= calm_needed)
  ready.min_by(name => @return_order(name, @series_with(name, period, watcher)))
}

fn Recovery.next_trial(
  self,
  name: Str,
  period: Period,
  watcher: Watcher,
  calm_needed: PeriodCount,
) -> Trial {
  Trial { calm_periods: min(@calm_run(name, period, watcher), calm_needed) }
}

// Ranking is costly, so it's left out if nothing is removed, when there's no label to trade with.
fn Recovery.next_suspect(self, period: Period, watcher: Watcher) -> Text? {
  if period.removals.is_empty() { return none }
  labels = watcher.labels()
  if labels.is_empty() { return @suspect }
  watcher.highest_ranked(
    labels.filter(name => not period.removals.has(name) and not @protected.has(name))
  )
}

// Returns the label that the next period gets back, if any. It's one at a time, because two labels
// that each fit may not fit together.
pub fn Recovery.end_period(
  edit self,
  period: Period,
  watcher: Watcher,
  calm_needed: PeriodCount,
) -> Text? {
  proved require @is_for(period)

  // Only a label that's ready comes back, and each of the others has a fresh trial.
  claim if result is some(name) {
    period.removals.has(name)
      and (old self).periods_to_go(name, calm_needed) == 1
      and not (old self).has_run_over(name, period, watcher)
  }

  claim every name: Text {
    @trials.has(name) == (period.removals.has(name) and name != result)
  }

  claim @is_fresh() and @has_chosen_suspect(old self, period, watcher)

  // A calm period brings a label nearer, or if it's ready, brings back one that it doesn't outrank.
  claim every name, _ in period.removals {
    before = (old self).periods_to_go(name, calm_needed)
    if (old self).is_calm(name, period, watcher) and name != result {
      @periods_to_go(name, calm_needed) == max(before - 1, 1)
        and (before > 1 or (result is some(first) and not @outranks(name, first)))
    }
  }

  // A period in which its trial ran over starts the wait again, and no other counts twice.
  claim every name: Text {
    if (old self).has_run_over(name, period, watcher) {
      @periods_to_go(name, calm_needed) == calm_needed
    } else {
      @periods_to_go(name, calm_needed) >= (old self).periods_to_go(name, calm_needed) - 1
    }
  }

  restored = @first_ready(period, watcher, calm_needed)
  var trials = Map<Text, Trial>()
  for name, _ in period.removals {
    invariant every key: Text {
      trials.has(key) == (period.removals.has(key) and not _rest.has(key) and key != restored)
    }

    invariant every key, trial in trials {
      identical(trial, @next_trial(key, period, watcher, calm_needed))
    }

    if name != restored {
      trials[name] = @next_trial(name, period, watcher, calm_needed)
    }
  }

  @suspect = @next_suspect(period, watcher)
  @trials = trials
  restored
}

// The label that's next to come back after `passed` silent periods, and how many it stays out for
// in all. Each of those is calm for every label, and has no series.
fn Recovery.next_in_silence(self, passed: Size, calm_needed: PeriodCount) -> (Text, Int)? {
  claim (result is none) == @trials.is_empty()
  claim if result is some((first, turn)) {
    @trials.has(first)
      and turn == max(@periods_to_go(first, calm_needed), passed + 1)
      and every name, _ in @trials {
        own = max(@periods_to_go(name, calm_needed), passed + 1)
        turn < own or (turn == own and not @outranks(name, first))
      }
  }

  (turn, first) = try @trials
    .map((name, trial) => {
      soonest = max(calm_needed - trial.calm_periods, passed + 1)
      (soonest, @return_order(name, series: 0))
    })
    .min()
  (first.name, turn)
}

// Does what `end_period` would for each of `count` silent periods, in a time that doesn't depend on
// how many they are. Returns the labels that came back, and how many each stayed out for.
pub fn Recovery.end_silence(
  edit self,
  count: Size,
  calm_needed: PeriodCount,
  removed: ProofOnly<List<Text>>,
) -> Map<Text, Size> {
  proved require @is_fresh() and every name, _ in @trials { removed.has(name) }
  claim terminates
  claim @is_fresh() and @has_taken_turns(old self, result, count, calm_needed, removed)

  var turns = Map<Text, Size>(), passed: Size = 0
  while @next_in_silence(passed, calm_needed) is some((name, turn)) and turn <= count {
    decreases @trials.size
    invariant every each: Text {
      (old @trials).has(each) == (@trials.has(each) or turns.has(each))
    }

    invariant every each, its_turn in turns {
      ready = (old self).periods_to_go(each, calm_needed)
      not @trials.has(each)
        and ready <= its_turn <= count
        and its_turn < ready + @gone_ahead(each, turns, removed)
    }

    invariant every each, trial in @trials {
      identical((old @trials).get(each), some(trial))
        and passed < (old self).periods_to_go(each, calm_needed) + @gone_ahead(each, turns, removed)
    }

    spec before = turns
    @trials.swap_remove(name)
    turns[name] = turn
    passed = turn
    prove every each: Text {
      @gone_ahead(each, turns, removed)
        >= @gone_ahead(each, before, removed) + if @outranks(each, name) { 0 } else { 1 }
    } by {
      @one_more_gone(each, name, before, turns, removed)
    }
  }

  for _, edit trial in @trials {
    trial.calm_periods = min(trial.calm_periods + count, calm_needed)
  }

  turns
}
