// A silence of any length is stored as one long, empty Period, during which labels may come back.
part of period

// How much of its Period a removal covers. A label only comes back as a period begins, so it's only
// in a silence that a removal can end partway.
pub type Extent = whole | until(Moment)

// The label is out until then. Whether it's back after that is for the next Period to say.
pub fn Period.end_of(self, removal: Removal) -> Moment {
  match removal.extent {
    :whole => @end
    :until(restored) => restored
  }
}

pub fn Removal.is_over_by(self, moment: Moment) -> Bool {
  @extent is :until(restored) and restored <= moment
}

// Draws an empty period out into a silence that lasts until `end`.
pub fn Period.lengthen(edit self, end: Moment, extent_of: fn(Str) -> Extent) {
  claim @end == end and identical(@removals.keys(), (old @removals).keys())
  claim every name, removal in @removals { removal.extent == extent_of(name) }

  @end = end
  for name, edit removal in @removals { removal.extent = extent_of(name) }
}

// What a silence has come to by `start`, as an empty period that lasts until `end`.
pub fn Period.remainder(self, start: Moment, end: Moment) -> Period {
  claim result.start == start and result.end == end and result.allowance == @allowance
  claim result.is_empty() and result.has_what_is_left_of(self)

  // No label is a regular after a silence, so only the removed ones keep their places.
  claim result.has_freed_places_of(self, []) and result.crowding is none

  removals = @removals.filter((_, removal) => not removal.is_over_by(start))
  names = Set.of(@names.keys().filter(name => removals.has(name)))
  Period { start, end, allowance: @allowance, removals, names }
}
