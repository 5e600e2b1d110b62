// What one metric counted in one period, or in a whole silence, and which labels were removed to
// fit its allowance.
must not panic

part places, silence, period_rules

import ./fold { choose_removals }
import ./policy { Allowance }
import ./selection { Selection }
import ./series {
  Count, Label, SeriesSet, all_but, count_kept, count_series, fewer_keys_make_fewer, is_unambiguous,
  removing_only_merges, stripped,
}
import ./watcher { Estimate, Watcher }

// Why a label was removed. Labels that had to go together have the same time and numbers of series.
pub data Removal {
  estimate: Estimate,
  at: Moment,
  series_before: Size,
  series_after: Size,
  extent: Extent = :whole,
}

pub type Period {
  pub readonly start: Moment,
  pub readonly end: Moment,
  pub readonly allowance: Allowance,
  pub readonly series: SeriesSet = SeriesSet(),

  // The removals in force, by label. Some may have been made in an earlier period, and a silence
  // has all of those that it began with.
  pub readonly removals: Map<Text, Removal> = Map(),

  // The label names that have a place. Once there's `crowding`, all others are removed.
  names: Set<Text> = Set(),
  pub readonly crowding: Crowding? = none,
}
  // **Allowance.** A period never has more series than it's allowed.
  claim @series.counts.size <= @allowance

  // **Removals.** Each one records an excess of series that it brought within the allowance.
  claim every name, removal in @removals {
    removal.estimate.label == name and removal.series_after <= @allowance < removal.series_before
  }

  // **Crowding.** A period has 32 places for names, and is only crowded once they're all taken.
  claim @names.size <= 32
  claim if @crowding is some(first) { @names.size == 32 and not @names.has(first.label) }

pub fn Period.new(start: Moment, length: Duration, allowance: Allowance) -> Period {
  Period { start, end: start + length, allowance }
}

pub fn Period.is_empty(self) -> Bool { @series.counts.is_empty() }

// Whether the period can't be broken down by this label.
pub fn Period.hides(self, name: Str) -> Bool {
  // Other claims let a hidden label off, so only a removal or the want of a place may hide one.
  claim if result {
    @removals.has(name) or (@names.size == 32 and not @names.has(name))
  }

  @removals.has(name) or (@crowding is not none and not @names.has(name))
}

fn note_removals(
  edit removals: Map<Text, Removal>,
  culprits: [Text],
  watcher: Watcher,
  at: Moment,
  series_before: Size,
  series_after: Size,
) {
  claim every name: Text {
    removals.has(name) == (culprits.has(name) or (old removals).has(name))
  }

  claim every name, removal in removals {
    (old removals).get(name) == removal
      or (removal.estimate.label == name
        and removal.at == at
        and removal.extent is :whole
        and removal.series_before == series_before
        and removal.series_after == series_after)
  }

  for name in culprits {
    removals[name] = Removal { estimate: watcher.estimate(name), at, series_before, series_after }
  }
}

pub fn Period.add(
  edit self,
  take labels: List<Label>,
  amount: Count,
  watcher: Watcher,
  protected: Set<Text>,
  now: Moment,
) {
  require @series.has_room_for(amount)
  proved require is_unambiguous(labels)
  proved require @has_places_for(labels)

  // **Totals.** The total grows by exactly the amount, whether or not labels are folded.
  claim @series.total == old @series.total + amount

  claim @keeps_combinations(old self, old labels, amount)
  claim @removed_no_more_than_needed(old self, old labels)
  claim @kept_protected(old self, old labels, protected)

  claim every name, removal in @removals {
    removal.extent is :whole or (old @removals).get(name) == removal
  }

  // Nothing is removed while there's room for another series.
  claim if old @series.counts.size < @allowance { identical(@removals, old @removals) }

  // These all have places, so only a removal hides one.
  prove every label in labels { @hides(label.name) == @removals.keys().has(label.name) }
  kept = labels.into_filtered(label => not @hides(label.name))
  prove every selection: Selection {
    if selection.is_shown_by(old self) { selection.picks(kept) == selection.picks(old labels) }
  } by {
    selection.ignores_other_labels(old labels, kept)
  }

  spec sent = (old @series).counts.keys() + [Frozen.of(kept)]
  @series.add(kept, amount)
  series_before = @series.counts.size
  if series_before <= @allowance { return }

  culprits = choose_removals(@series, watcher.rank(@series.label_names()), protected, @allowance)
  spec stored = @series.counts.keys()
  @series = replace(edit @series, SeriesSet()).without(culprits)
  note_removals(edit @removals, culprits, watcher, now, series_before, @series.counts.size)

  spec removed = @removals.keys().filter(name => not (old @removals).has(name))
  prove every key in stored { sent.has(key) }
  prove every name in removed { culprits.has(name) }
  prove every name in removed { count_series(sent, all_but(removed, name)) > @allowance } by {
    prove count_series(stored, all_but(culprits, name)) > @allowance
    removing_only_merges(stored, all_but(culprits, name), sent, all_but(removed, name))
  }

  prove count_kept(stored, protected) <= count_kept(sent, protected) by {
    fewer_keys_make_fewer(stored, sent, protected)
  }
}

// The empty period that follows, in which the same labels are removed, apart from `restored`. Those
// and the `regulars` keep their places, so that a flood of new names can't take them.
pub fn Period.next(self, restored: Str?, regulars: [Text]) -> Period {
  claim every name: Text {
    result.hides(name) == (@removals.has(name) and name != restored)
  }

  claim result.removals.size
    == @removals.size - if restored is some(name) and @removals.has(name) { 1 } else { 0 }

  claim result.has_freed_places_of(self, regulars)

  removals = @removals.filter((name, _) => name != restored)
  names = Set.of(@names.keys().filter(name => removals.has(name) or regulars.has(name)))
  Period { start: @end, end: @end + (@end - @start), allowance: @allowance, removals, names }
}
