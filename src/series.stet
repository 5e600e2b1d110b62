// Counts, with one for each combination of labels.
must not panic

import ./selection { Selection }

// The most that one metric can count in one period.
pub const max_count = 1_000_000_000_000_000

pub type Count = Int where 0 <= it <= max_count
pub data Label { name: Text, value: Text }

// No name has two values, so a breakdown has just one place for these labels.
pub spec fn is_unambiguous(labels: [Label]) -> Bool {
  every one in labels {
    every other in labels { one.name != other.name or one == other }
  }
}

// A series' labels are sorted by name, so that equal sets of them are the same key. They're shared,
// because an increment that arrives during a query copies the period.
pub type SeriesKey = Frozen<List<Label>>

pub type SeriesSet {
  pub readonly counts: Map<SeriesKey, Count> = Map(),
  pub readonly total: Count = 0,
}
  claim @total == @counts.values().sum()
  claim every labels, _ in @counts { is_unambiguous(labels.value) }

pub fn SeriesSet.new() -> SeriesSet { SeriesSet {} }

pub spec fn lacks(labels: [Label], name: Str) -> Bool {
  every label in labels { label.name != name }
}

pub spec fn stripped(labels: [Label], removed: [Text]) -> [Label] {
  labels.filter(label => not removed.has(label.name))
}

pub spec fn all_but(names: [Text], spared: Text) -> [Text] { names.filter(name => name != spared) }

// How many series these sets of labels make, once some names are removed.
pub spec fn count_series(keys: [SeriesKey], removed: [Text]) -> Int {
  opaque
  SpecSet.of(keys.map(labels => stripped(labels.value, removed))).size()
}

proof fn stripping_twice(labels: [Label], fewer: [Text], more: [Text]) {
  require every name in fewer { more.has(name) }
  claim stripped(stripped(labels, fewer), more) == stripped(labels, more)

  if labels.size > 0 { stripping_twice(labels[..labels.size - 1], fewer, more) }
}

// Removing more names, from fewer sets of labels, never makes more series.
pub proof fn removing_only_merges(
  subset: [SeriesKey],
  more: [Text],
  whole: [SeriesKey],
  fewer: [Text],
) {
  require every labels in subset { whole.has(labels) }
  require every name in fewer { more.has(name) }
  claim count_series(subset, more) <= count_series(whole, fewer)

  fine = SpecSet.of(whole.map(labels => stripped(labels.value, fewer))).keys()
  coarse = SpecSet.of(subset.map(labels => stripped(labels.value, more))).keys()
  merged = fine.map(labels => stripped(labels, more))
  prove every labels in whole { merged.has(stripped(labels.value, more)) } by {
    stripping_twice(labels.value, fewer, more)
    prove fine.has(stripped(labels.value, fewer))
  }

  pigeonhole(coarse, labels => labels, merged)
}

spec fn only(labels: [Label], kept: Set<Text>) -> [Label] {
  labels.filter(label => kept.has(label.name))
}

// How many series these sets of labels make, if only some names are kept.
pub spec fn count_kept(keys: [SeriesKey], kept: Set<Text>) -> Int {
  opaque
  SpecSet.of(keys.map(labels => only(labels.value, kept))).size()
}

proof fn stripping_the_rest(labels: [Label], kept: Set<Text>, removed: [Text]) {
  require every label in labels { kept.has(label.name) or removed.has(label.name) }
  claim stripped(only(labels, kept), removed) == stripped(labels, removed)

  if labels.size > 0 { stripping_the_rest(labels[..labels.size - 1], kept, removed) }
}

// Removing at least all of the other names never makes more series than keeping these would.
pub proof fn keeping_fewer_only_merges(keys: [SeriesKey], removed: [Text], kept: Set<Text>) {
  require every labels in keys {
    every label in labels.value { kept.has(label.name) or removed.has(label.name) }
  }

  claim count_series(keys, removed) <= count_kept(keys, kept)

  fine = SpecSet.of(keys.map(labels => only(labels.value, kept))).keys()
  coarse = SpecSet.of(keys.map(labels => stripped(labels.value, removed))).keys()
  merged = fine.map(labels => stripped(labels, removed))
  prove every labels in keys { merged.has(stripped(labels.value, removed)) } by {
    stripping_the_rest(labels.value, kept, removed)
    prove fine.has(only(labels.value, kept))
  }

  pigeonhole(coarse, labels => labels, merged)
}

pub proof fn fewer_keys_make_fewer(subset: [SeriesKey], whole: [SeriesKey], kept: Set<Text>) {
  require every labels in subset { whole.has(labels) }
  claim count_kept(subset, kept) <= count_kept(whole, kept)

  some_series = SpecSet.of(subset.map(labels => only(labels.value, kept))).keys()
  all_series = SpecSet.of(whole.map(labels => only(labels.value, kept))).keys()
  pigeonhole(some_series, labels => labels, all_series)
}

pub proof fn SeriesSet.count_unchanged(self) {
  claim count_series(@counts.keys(), []) == @counts.size
}

// Whether these are all the names that the series' labels have.
pub spec fn SeriesSet.only_uses(self, names: [Text]) -> Bool {
  every labels, _ in @counts {
    every label in labels { names.has(label.name) }
  }
}

pub proof fn SeriesSet.all_merge_into_one(self, names: [Text]) {
  require @only_uses(names)
  claim count_series(@counts.keys(), names) <= 1

  merged = SpecSet.of(@counts.keys().map(labels => stripped(labels.value, names))).keys()
  prove if merged.size > 1 { merged[0] == merged[1] }
}

pub fn SeriesSet.has_room_for(self, amount: Count) -> Bool { @total + amount <= max_count }

pub fn SeriesSet.add(edit self, take labels: List<Label>, amount: Count) {
  require @has_room_for(amount)
  proved require is_unambiguous(labels)
  claim @total == old @total + amount
  claim every key: SeriesKey {
    @counts.has(key) == (key.value == old labels or (old @counts).has(key))
  }

  claim every selection: Selection {
    selection.count_in(self)
      == selection.count_in(old self) + if selection.picks(old labels) { amount } else { 0 }
  }

  labels.shrink_to_fit()  // Removed labels leave spare room.
  @counts.get_or_insert(Frozen.of(labels), 0) += amount
  @total += amount
}

// How many series `without` would leave. It only borrows the labels, which may fill much of memory.
pub fn SeriesSet.size_without(self, names: [Text]) -> Size {
  claim result == count_series(@counts.keys(), names)

  var merged = Set<List<read Label>>()
  for labels, _ in @counts {
    invariant every key, _ in @counts { _rest.has(key) or merged.has(stripped(key.value, names)) }
    invariant every key in merged {
      any source, _ in @counts { key == stripped(source.value, names) }
    }

    var kept = List<read Label>()
    for at, label in labels {
      invariant kept == stripped(labels[..at], names)

      if not names.has(label.name) { kept.push(label) }
    }

    merged.add(kept)
  }

  spec expected = SpecSet.of(@counts.keys().map(labels => stripped(labels.value, names))).keys()
  proof pigeonhole(expected, labels => labels, merged.keys())
  proof pigeonhole(merged.keys(), labels => labels, expected)
  merged.size
}

// Removes these labels, and merges the series that only differed in them. Each series is freed once
// it's merged, so the labels are never held twice.
pub fn SeriesSet.without(take self, names: [Text]) -> SeriesSet {
  claim result.total == old @total
  claim every selection: Selection {
    (any name in names { selection.uses(name) })
      or selection.count_in(result) == selection.count_in(old self)
  }

  claim result.counts.size == count_series((old @counts).keys(), names)

  spec entries = @counts.entry_list()
  var merged = SeriesSet()
  for at, (labels, count) in take (take @counts).into_list() {
    invariant merged.total == entries[..at].sum(entry => entry.value)
    invariant every selection: Selection {
      (any name in names { selection.uses(name) })
        or selection.count_in(merged)
          == entries[..at].sum(entry => if selection.picks(entry.key.value) {
            entry.value
          } else {
            0
          })
    }

    invariant every entry in entries[..at] {
      merged.counts.has(Frozen.of(stripped(entry.key.value, names)))
    }

    prove every selection: Selection {
      if every name in names { not selection.uses(name) } {
        selection.picks(stripped(labels.value, names)) == selection.picks(labels.value)
      }
    } by {
      selection.ignores_other_labels(labels.value, stripped(labels.value, names))
    }

    merged.add(labels.into_owned().into_filtered(label => not names.has(label.name)), count)
  }

  spec expected =
    SpecSet.of((old @counts).keys().map(labels => stripped(labels.value, names))).keys()
  proof pigeonhole(expected, labels => Frozen.of(labels), merged.counts.keys())
  proof pigeonhole(merged.counts.keys(), labels => labels.value, expected)
  merged
}

pub fn SeriesSet.label_names(self) -> List<Text> {
  claim @only_uses(result)

  var names = List<Text>()
  for labels, _ in @counts {
    for label in labels { names.push_unique(label.name) }
  }

  names
}

pub fn value_of(labels: [Label], name: Str) -> Str? {
  claim (result is none) == lacks(labels, name)
  claim every label: Label {
    if label.name == name and is_unambiguous(labels) {
      labels.has(label) == (result == label.value)
    }
  }

  (try labels.first_where(label => label.name == name)).value
}

// A value for each of some names, or none where there was no such label.
pub type Combination = List<Text?>

pub spec fn values_of(labels: [Label], names: [Text]) -> [Text?] {
  names.map(name => labels.first_where(label => label.name == name)?.value)
}

// A query does this for every series, so it writes over the last one's values, in their memory.
pub fn find_values(edit values: Combination, labels: [Label], names: [Text]) {
  proved require values.size == names.size
  claim values == values_of(labels, names)

  for at, name in names {
    found = value_of(labels, name)
    if found is some(value) and edit values[at] is some(text) {
      text.clear()
      text.add(value)
    } else {
      values[at] = found
    }
  }
}

pub fn is_unlabeled(values: Combination) -> Bool {
  claim result == every value in values { value is none }

  values.all(value => value is none)
}
