// The terms that the claims about a period use. None of this is run.
part of period

// Those of the labels that have a place.
pub spec fn Period.placed(self, labels: [Label]) -> [Label] {
  labels.filter(label => @names.has(label.name))
}

pub spec fn Period.has_places_for(self, labels: [Label]) -> Bool {
  every label in labels { @names.has(label.name) }
}

// Only these labels have taken places, none has been lost, and if the period has become crowded,
// it names one of them.
spec fn Period.placed_only(self, before: Period, labels: [Label]) -> Bool {
  (every name in before.names { @names.has(name) })
    and (every name in @names {
      before.names.has(name) or labels.any(label => label.name == name)
    })
    and (@crowding == before.crowding
      or (before.crowding is none and labels.any(label => label.name == @crowding?.label)))
}

// Of the places that an earlier period had, it has just those of its removed labels and of the
// `regulars`. Every other place is free again.
pub spec fn Period.has_freed_places_of(self, earlier: Period, regulars: [Text]) -> Bool {
  every name: Text {
    @names.has(name) == (earlier.names.has(name) and (@removals.has(name) or regulars.has(name)))
  }
}

// After this increment, every combination of the labels that it still shows has an exact count,
// under any filter on them. A label that was hidden before it still is.
pub spec fn Period.keeps_combinations(
  self,
  before: Period,
  labels: [Label],
  amount: Count,
) -> Bool {
  every selection: Selection {
    added = if selection.picks(labels) { amount } else { 0 }
    not selection.is_shown_by(self)
      or (selection.is_shown_by(before)
        and selection.count_in(@series) == selection.count_in(before.series) + added)
  }
}

// Each label that this increment removed had to go: with it back, there would be too many series.
spec fn Period.removed_no_more_than_needed(self, before: Period, labels: [Label]) -> Bool {
  keys = before.series.counts.keys() + [Frozen.of(stripped(labels, before.removals.keys()))]
  removed = @removals.keys().filter(name => not before.removals.has(name))
  every name in removed { count_series(keys, all_but(removed, name)) > @allowance }
}

// This increment removed no protected label, unless there would be too many series with no label
// but the protected ones.
pub spec fn Period.kept_protected(
  self,
  before: Period,
  labels: [Label],
  protected: Set<Text>,
) -> Bool {
  keys = before.series.counts.keys() + [Frozen.of(stripped(labels, before.removals.keys()))]
  count_kept(keys, protected) > @allowance
    or every name, _ in @removals { before.removals.has(name) or not protected.has(name) }
}

// What an increment may do to a period's detail: it hides a label only for one of the two reasons.
pub spec fn Period.hid_only_with_cause(self, before: Period, labels: [Label]) -> Bool {
  @placed_only(before, labels) and @removed_no_more_than_needed(before, @placed(labels))
}

// It's the later part of a silence, with just the removals that last into that.
pub spec fn Period.is_remainder_of(self, silence: Period) -> Bool {
  silence.start <= @start and @end == silence.end and @has_what_is_left_of(silence)
}

pub spec fn Period.has_what_is_left_of(self, silence: Period) -> Bool {
  identical(@removals.keys(), silence.removals.keys().filter(name => @removals.has(name)))
    and every name: Text {
      @removals.get(name)
        == if silence.removals.get(name) is some(removal) and not removal.is_over_by(@start) {
          some(removal)
        } else {
          none
        }
    }
}
