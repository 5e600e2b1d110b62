// What one metric counted in one period, and which labels were removed to fit its allowance. A
// silence of any length is one long, empty Period.
must not panic

import ./policy { Allowance }
import ./selection { Selection }
import ./series {
  Count, Label, SeriesSet, count_kept, count_series, fewer_keys_make_fewer, is_unambiguous,
  keeping_fewer_only_merges, removing_only_merges, stripped,
}
import ./watcher { Estimate, Watcher }

pub const max_label_names = 32

// How much of its Period a removal covers. A label only comes back as a period begins, so it's only
// in a silence that a removal can end partway.
pub type Extent = whole | until(Moment)

// Why a label was removed. Labels that had to go together have the same time and numbers of series.
pub data Removal {
  estimate: Estimate,
  at: Moment,
  series_before: Size,
  series_after: Size,
  extent: Extent = :whole,
}

// The first label that a period had no room for, as when an order number is in a label's name.
pub data Crowding { label: Text, at: Moment }

pub type Period {
  pub readonly start: Moment,
  pub readonly end: Moment,
  pub readonly allowance: Allowance,
  pub readonly series: SeriesSet = SeriesSet(),

  // The removals in force, by label. Some may have been made in an earlier period, and a silence
  // has all of those that it began with.
  pub readonly removals: Map<Text, Removal> = Map(),

  // The label names that have a place. Once there's `crowding`, all others are removed.
  names: Set<Text> = Set(),
  pub readonly crowding: Crowding? = none,
}
  // **Allowance.** A period never has more series than it's allowed.
  claim @series.counts.size <= @allowance

  // **Removals.** Each one records an excess of series that it brought within the allowance.
  claim every name, removal in @removals {
    removal.estimate.label == name and removal.series_after <= @allowance < removal.series_before
  }

  // **Crowding.** A period has 32 places for names, and is only crowded once they're all taken.
  claim @names.size <= 32
  claim if @crowding is some(first) { @names.size == 32 and not @names.has(first.label) }

pub fn Period.new(start: Moment, length: Duration, allowance: Allowance) -> Period {
  Period { start, end: start + length, allowance }
}

pub fn Period.is_empty(self) -> Bool { @series.counts.is_empty() }

// Whether the period can't be broken down by this label.
pub fn Period.hides(self, name: Str) -> Bool {
  // Other claims let a hidden label off, so only a removal or the want of a place may hide one.
  claim if result {
    @removals.has(name) or (@names.size == 32 and not @names.has(name))
  }

  @removals.has(name) or (@crowding is not none and not @names.has(name))
}

// Those of the labels that have a place.
pub spec fn Period.placed(self, labels: [Label]) -> [Label] {
  labels.filter(label => @names.has(label.name))
}

pub spec fn Period.has_places_for(self, labels: [Label]) -> Bool {
  every label in labels { @names.has(label.name) }
}

// Only these labels have taken places, none has been lost, and if the period has become crowded,
// it names one of them.
spec fn Period.placed_only(self, before: Period, labels: [Label]) -> Bool {
  (every name in before.names { @names.has(name) })
    and (every name in @names {
      before.names.has(name) or labels.any(label => label.name == name)
    })
    and (@crowding == before.crowding
      or (before.crowding is none and labels.any(label => label.name == @crowding?.label)))
}

// Gives each label a place while there's room, and returns those that have one.
pub fn Period.admit(edit self, labels: [Label], now: Moment) -> List<Label> {
  claim every label: Label { @hides(label.name) or result.has(label) == labels.has(label) }
  claim result == @placed(labels)
  claim @placed_only(old self, labels)
  claim every name: Text {
    if (old self).hides(name) { @hides(name) }
  }

  for at, label in labels {
    invariant @crowding is not none or every done in labels[..at] { @names.has(done.name) }
    invariant @placed_only(old self, labels)

    if @crowding is not none or @names.has(label.name) { continue }
    if @names.size < max_label_names {
      @names.add(label.name)
    } else {
      @crowding = Crowding { label: label.name, at: now }
    }
  }

  labels.filter(label => @names.has(label.name))
}

spec fn all_but(names: [Text], spared: Text) -> [Text] { names.filter(name => name != spared) }

// Chooses which labels to remove, from all that the series have, ranked most responsible first.
//
// Removing them one by one until the series fit would take innocent labels too, whenever a removal
// merges nothing. So this starts with all of them, and spares each that it can, least responsible
// first. Two labels that run away together, such as an order and its trace, are both left.
//
// The protected labels are spared before any other, so they're all kept unless they alone exceed
// the allowance. Then there's no other way to keep both it and the total.
fn choose_culprits(
  series: SeriesSet,
  unprotected: [Text],
  protected: [Text],
  allowance: Allowance,
) -> List<Text> {
  proved require series.only_uses(unprotected + protected) and series.counts.size > allowance
  proved require every name in protected { not unprotected.has(name) }
  claim every name in result { unprotected.has(name) or protected.has(name) }
  claim count_series(series.counts.keys(), result) <= allowance

  // None of them could be spared, and if the most responsible is enough, it goes alone.
  claim every name in result {
    count_series(series.counts.keys(), all_but(result, name)) > allowance
  }

  spec highest = (unprotected + protected).first_items(1)
  claim if count_series(series.counts.keys(), highest) <= allowance { result == highest }

  // A protected one couldn't be spared even with all of the unprotected labels out.
  claim every name in result {
    unprotected.has(name)
      or count_series(series.counts.keys(), unprotected + all_but(result, name)) > allowance
  }

  spec keys = series.counts.keys()
  proof series.count_unchanged()

  ranked = unprotected + protected

  // Usually the first is enough. The loop would agree, but increments pile up while it runs.
  first = ranked.first_items(1)
  if series.size_without(first) <= allowance { return first }

  proof series.all_merge_into_one(ranked)
  var culprits = copy ranked
  for at, name in reverse ranked {
    invariant every culprit in culprits { ranked.has(culprit) }
    invariant every tried in ranked[at..] {
      not culprits.has(tried) or count_series(keys, all_but(culprits, tried)) > allowance
    }

    invariant at < unprotected.size or every each in unprotected { culprits.has(each) }
    invariant every tried in ranked[at..] {
      unprotected.has(tried)
        or not culprits.has(tried)
        or count_series(keys, unprotected + all_but(culprits, tried)) > allowance
    }

    others = culprits.filter(culprit => culprit != name)
    prove every tried in ranked {
      count_series(keys, unprotected + all_but(culprits, tried))
        <= count_series(keys, unprotected + all_but(others, tried))
    } by {
      removing_only_merges(
        keys,
        unprotected + all_but(culprits, tried),
        keys,
        unprotected + all_but(others, tried),
      )
    }

    prove if at >= unprotected.size {
      count_series(keys, others) <= count_series(keys, unprotected + others)
    } by {
      removing_only_merges(keys, others, keys, unprotected + others)
    }

    prove every tried in ranked {
      count_series(keys, all_but(culprits, tried)) <= count_series(keys, all_but(others, tried))
    } by {
      removing_only_merges(keys, all_but(culprits, tried), keys, all_but(others, tried))
    }

    if series.size_without(others) <= allowance { culprits = others }
  }

  culprits
}

// The labels that a fold removes. They're in order of rank, as EXPLAIN lists them.
fn choose_removals(
  series: SeriesSet,
  ranked: [Text],
  protected: Set<Text>,
  allowance: Allowance,
) -> List<Text> {
  proved require series.only_uses(ranked) and series.counts.size > allowance

  spec keys = series.counts.keys()
  claim count_series(keys, result) <= allowance
  claim every name in result { count_series(keys, all_but(result, name)) > allowance }

  // If the highest ranked label that isn't protected is enough, it goes alone.
  spec highest = ranked.filter(name => not protected.has(name)).first_items(1)
  claim if count_series(keys, highest) <= allowance {
    every name: Text { result.has(name) == highest.has(name) }
  }

  // **Protection.** If the protected labels fit by themselves, they're all kept.
  claim count_kept(keys, protected) > allowance or every name in result { not protected.has(name) }

  unprotected = ranked.filter(name => not protected.has(name))
  culprits =
    choose_culprits(series, unprotected, ranked.filter(name => protected.has(name)), allowance)
  by_rank = ranked.filter(name => culprits.has(name))

  proof series.count_unchanged()
  proof removing_only_merges(keys, by_rank, keys, culprits)
  prove every name in by_rank { count_series(keys, all_but(by_rank, name)) > allowance } by {
    removing_only_merges(keys, all_but(culprits, name), keys, all_but(by_rank, name))
  }

  prove every name in by_rank {
    not protected.has(name) or count_kept(keys, protected) > allowance
  } by {
    keeping_fewer_only_merges(keys, unprotected + all_but(culprits, name), protected)
  }

  by_rank
}

// Protection makes no difference to a fold whose series have no protected label.
pub proof fn unsent_names_change_no_fold(
  series: SeriesSet,
  ranked: [Text],
  protected: Set<Text>,
  allowance: Allowance,
) {
  require series.only_uses(ranked) and series.counts.size > allowance
  require every name in ranked { not protected.has(name) }
  claim choose_removals(series, ranked, protected, allowance)
    == choose_removals(series, ranked, Set(), allowance)
}

fn note_removals(
  edit removals: Map<Text, Removal>,
  culprits: [Text],
  watcher: Watcher,
  at: Moment,
  series_before: Size,
  series_after: Size,
) {
  claim every name: Text {
    removals.has(name) == (culprits.has(name) or (old removals).has(name))
  }

  claim every name, removal in removals {
    (old removals).get(name) == removal
      or (removal.estimate.label == name
        and removal.at == at
        and removal.extent is :whole
        and removal.series_before == series_before
        and removal.series_after == series_after)
  }

  for name in culprits {
    removals[name] = Removal { estimate: watcher.estimate(name), at, series_before, series_after }
  }
}

// After this increment, every combination of the labels that it still shows has an exact count,
// under any filter on them. A label that was hidden before it still is.
pub spec fn Period.keeps_combinations(
  self,
  before: Period,
  labels: [Label],
  amount: Count,
) -> Bool {
  every selection: Selection {
    added = if selection.picks(labels) { amount } else { 0 }
    not selection.is_shown_by(self)
      or (selection.is_shown_by(before)
        and selection.count_in(@series) == selection.count_in(before.series) + added)
  }
}

// Each label that this increment removed had to go: with it back, there would be too many series.
spec fn Period.removed_no_more_than_needed(self, before: Period, labels: [Label]) -> Bool {
  keys = before.series.counts.keys() + [Frozen.of(stripped(labels, before.removals.keys()))]
  removed = @removals.keys().filter(name => not before.removals.has(name))
  every name in removed { count_series(keys, all_but(removed, name)) > @allowance }
}

// This increment removed no protected label, unless there would be too many series with no label
// but the protected ones.
pub spec fn Period.kept_protected(
  self,
  before: Period,
  labels: [Label],
  protected: Set<Text>,
) -> Bool {
  keys = before.series.counts.keys() + [Frozen.of(stripped(labels, before.removals.keys()))]
  count_kept(keys, protected) > @allowance
    or every name, _ in @removals { before.removals.has(name) or not protected.has(name) }
}

// What an increment may do to a period's detail: it hides a label only for one of the two reasons.
pub spec fn Period.hid_only_with_cause(self, before: Period, labels: [Label]) -> Bool {
  @placed_only(before, labels) and @removed_no_more_than_needed(before, @placed(labels))
}

pub fn Period.add(
  edit self,
  take labels: List<Label>,
  amount: Count,
  watcher: Watcher,
  protected: Set<Text>,
  now: Moment,
) {
  require @series.has_room_for(amount)
  proved require is_unambiguous(labels)
  proved require @has_places_for(labels)

  // **Totals.** The total grows by exactly the amount, whether or not labels are folded.
  claim @series.total == old @series.total + amount

  claim @keeps_combinations(old self, old labels, amount)
  claim @removed_no_more_than_needed(old self, old labels)
  claim @kept_protected(old self, old labels, protected)

  claim every name, removal in @removals {
    removal.extent is :whole or (old @removals).get(name) == removal
  }

  // Nothing is removed while there's room for another series.
  claim if old @series.counts.size < @allowance { identical(@removals, old @removals) }

  // These all have places, so only a removal hides one.
  prove every label in labels { @hides(label.name) == @removals.keys().has(label.name) }
  kept = labels.into_filtered(label => not @hides(label.name))
  prove every selection: Selection {
    if selection.is_shown_by(old self) { selection.picks(kept) == selection.picks(old labels) }
  } by {
    selection.ignores_other_labels(old labels, kept)
  }

  spec sent = (old @series).counts.keys() + [Frozen.of(kept)]
  @series.add(kept, amount)
  series_before = @series.counts.size
  if series_before <= @allowance { return }

  culprits = choose_removals(@series, watcher.rank(@series.label_names()), protected, @allowance)
  spec stored = @series.counts.keys()
  @series = replace(edit @series, SeriesSet()).without(culprits)
  note_removals(edit @removals, culprits, watcher, now, series_before, @series.counts.size)

  spec removed = @removals.keys().filter(name => not (old @removals).has(name))
  prove every key in stored { sent.has(key) }
  prove every name in removed { culprits.has(name) }
  prove every name in removed { count_series(sent, all_but(removed, name)) > @allowance } by {
    prove count_series(stored, all_but(culprits, name)) > @allowance
    removing_only_merges(stored, all_but(culprits, name), sent, all_but(removed, name))
  }

  prove count_kept(stored, protected) <= count_kept(sent, protected) by {
    fewer_keys_make_fewer(stored, sent, protected)
  }
}

// The empty period that follows, in which the same labels are removed, apart from `restored`. Those
// and the `regulars` keep their places, so that a flood of new names can't take them.
pub fn Period.next(self, restored: Str?, regulars: [Text]) -> Period {
  claim every name: Text {
    result.hides(name) == (@removals.has(name) and name != restored)
  }

  claim result.removals.size
    == @removals.size - if restored is some(name) and @removals.has(name) { 1 } else { 0 }

  // Every other place is free again.
  claim every name: Text {
    result.names.has(name)
      == (@names.has(name) and (result.removals.has(name) or regulars.has(name)))
  }

  removals = @removals.filter((name, _) => name != restored)
  names = Set.of(@names.keys().filter(name => removals.has(name) or regulars.has(name)))
  Period { start: @end, end: @end + (@end - @start), allowance: @allowance, removals, names }
}

// Draws an empty period out into a silence that lasts until `end`.
pub fn Period.lengthen(edit self, end: Moment, extent_of: fn(Str) -> Extent) {
  claim @end == end and identical(@removals.keys(), (old @removals).keys())
  claim every name, removal in @removals { removal.extent == extent_of(name) }

  @end = end
  for name, edit removal in @removals { removal.extent = extent_of(name) }
}

// The label is out until then. Whether it's back after that is for the next Period to say.
pub fn Period.end_of(self, removal: Removal) -> Moment {
  match removal.extent {
    :whole => @end
    :until(restored) => restored
  }
}

pub fn Removal.is_over_by(self, moment: Moment) -> Bool {
  @extent is :until(restored) and restored <= moment
}

// It's the later part of a silence, with just the removals that last into that.
pub spec fn Period.is_remainder_of(self, silence: Period) -> Bool {
  silence.start <= @start and @end == silence.end and @has_what_is_left_of(silence)
}

pub spec fn Period.has_what_is_left_of(self, silence: Period) -> Bool {
  identical(@removals.keys(), silence.removals.keys().filter(name => @removals.has(name)))
    and every name: Text {
      @removals.get(name)
        == if silence.removals.get(name) is some(removal) and not removal.is_over_by(@start) {
          some(removal)
        } else {
          none
        }
    }
}

// What a silence has come to by `start`, as an empty period that lasts until `end`.
pub fn Period.remainder(self, start: Moment, end: Moment) -> Period {
  claim result.start == start and result.end == end and result.allowance == @allowance
  claim result.is_empty() and result.has_what_is_left_of(self)

  removals = @removals.filter((_, removal) => not removal.is_over_by(start))
  names = Set.of(@names.keys().filter(name => removals.has(name)))
  Period { start, end, allowance: @allowance, removals, names }
}
