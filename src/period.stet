// What one metric counted in one period, and which labels were removed to fit its allowance.
must not panic

import ./policy { Allowance }
import ./series { Count, Label, SeriesSet, is_unambiguous }
import ./watcher { Estimate, Watcher }

pub const max_label_names = 32

// Why a label was removed. Labels that had to go together have the same time and numbers of series.
pub data Removal { estimate: Estimate, at: Moment, series_before: Size, series_after: Size }

// The first label that a period had no room for, as when an order number is in a label's name.
pub data Crowding { label: Text, at: Moment }

pub type Period {
  pub readonly start: Moment,
  pub readonly end: Moment,
  pub readonly allowance: Allowance,
  pub readonly series: SeriesSet = SeriesSet(),

  // The removals in force, by label. Some may have been made in an earlier period.
  pub readonly removals: Map<Text, Removal> = Map(),

  // The label names that have a place. Once there's `crowding`, all others are removed.
  names: Set<Text> = Set(),
  pub readonly crowding: Crowding? = none,
}
  // **Allowance.** A period never has more series than it's allowed.
  claim @series.counts.size <= @allowance

  // **Removals.** Each one records an excess of series that it brought within the allowance.
  claim every name, removal in @removals {
    removal.estimate.label == name and removal.series_after <= @allowance < removal.series_before
  }

pub fn Period.new(start: Moment, length: Duration, allowance: Allowance) -> Period {
  Period { start, end: start + length, allowance }
}

pub fn Period.is_empty(self) -> Bool { @series.counts.is_empty() }

// Whether the period can't be broken down by this label.
pub fn Period.hides(self, name: Str) -> Bool {
  @removals.has(name) or (@crowding is not none and not @names.has(name))
}

// Gives each label a place while there's room, and returns those that have one.
pub fn Period.admit(edit self, labels: [Label], now: Moment) -> List<Label> {
  claim every label: Label { @hides(label.name) or result.has(label) == labels.has(label) }
  claim every label in result { labels.has(label) }
  claim every name: Text {
    if (old self).hides(name) { @hides(name) }
  }

  for at, label in labels {
    invariant @crowding is not none or every done in labels[..at] { @names.has(done.name) }

    if @crowding is not none or @names.has(label.name) { continue }
    if @names.size < max_label_names {
      @names.add(label.name)
    } else {
      @crowding = Crowding { label: label.name, at: now }
    }
  }

  labels.filter(label => @names.has(label.name))
}

// Chooses which labels to remove, from all that the series have, ranked most responsible first.
//
// Removing them one by one until the series fit would take innocent labels too, whenever a removal
// merges nothing. So this starts with all of them, and spares each that it can, least responsible
// first. Two labels that run away together, such as an order and its trace, are both left.
fn choose_culprits(series: SeriesSet, ranked: [Text], allowance: Allowance) -> List<Text> {
  proved require series.only_uses(ranked)
  claim if series.without(result) returns merged { merged.counts.size <= allowance }

  // Usually the first is enough. The loop would agree, but increments pile up while it runs.
  first = ranked.first_items(1)
  if series.without(first).counts.size <= allowance { return first }

  var culprits = copy ranked
  for name in reverse ranked {
    others = culprits.filter(culprit => culprit != name)
    if series.without(others).counts.size <= allowance { culprits = others }
  }

  culprits
}

// A label that can still be broken down has exact counts after this increment, and one that
// couldn't be before it still can't.
pub spec fn Period.stays_exact(self, before: Period, labels: [Label], amount: Count) -> Bool {
  every label: Label {
    added = if labels.has(label) { amount } else { 0 }
    @hides(label.name)
      or (not before.hides(label.name)
        and @series.count_with(label) == before.series.count_with(label) + added)
  }
}

pub fn Period.add(edit self, labels: [Label], amount: Count, watcher: Watcher, now: Moment) {
  require @series.has_room_for(amount)
  proved require is_unambiguous(labels)

  // **Totals.** The total grows by exactly the amount, whether or not labels are folded.
  claim @series.total == old @series.total + amount

  claim @stays_exact(old self, labels, amount)

  // Nothing is removed while there's room for another series.
  claim if old @series.counts.size < @allowance { identical(@removals, old @removals) }

  kept = labels.filter(label => not @hides(label.name))
  @series.add(kept, amount)
  series_before = @series.counts.size
  if series_before <= @allowance { return }

  culprits = choose_culprits(@series, watcher.rank(@series.label_names()), @allowance)
  @series = @series.without(culprits)
  for name in culprits {
    estimate = watcher.estimate(name)
    @removals[name] = Removal {
      estimate,
      at: now,
      series_before,
      series_after: @series.counts.size,
    }
  }
}

// The empty period that follows, in which the same labels are removed, apart from `restored`. Those
// and the `regulars` keep their places, so that a flood of new names can't take them.
pub fn Period.next(self, restored: Str?, regulars: [Text]) -> Period {
  removals = @removals.filter((name, _) => name != restored)
  names = Set.of(@names.keys().filter(name => removals.has(name) or regulars.has(name)))
  Period { start: @end, end: @end + (@end - @start), allowance: @allowance, removals, names }
}
