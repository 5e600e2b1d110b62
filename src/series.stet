// Counts, with one for each combination of labels.
must not panic

// The most that one metric can count in one period.
pub const max_count = 1_000_000_000_000_000

pub type Count = Int where 0 <= it <= max_count
pub data Label { name: Text, value: Text }

// Labels are sorted by name, so that equal sets of them are the same key.
pub type SeriesSet {
  pub readonly counts: Map<List<Label>, Count> = Map(),
  pub readonly total: Count = 0,
}
  claim @total == @counts.values().sum()

pub fn SeriesSet.new() -> SeriesSet { SeriesSet {} }

pub fn SeriesSet.has_room_for(self, amount: Count) -> Bool { @total + amount <= max_count }

pub fn SeriesSet.add(edit self, labels: [Label], amount: Count) {
  require @has_room_for(amount)
  claim @total == old @total + amount

  @counts.get_or_insert(labels, 0) += amount
  @total += amount
}

// Removes these labels, and merges the series that only differed in them.
pub fn SeriesSet.without(self, names: [Text]) -> SeriesSet {
  claim result.total == @total

  var merged = SeriesSet()
  for labels, count in @counts {
    invariant merged.total + _rest.entry_list().sum(entry => entry.value) == @total

    merged.add(labels.filter(label => not names.has(label.name)), count)
  }

  merged
}

pub fn SeriesSet.label_names(self) -> List<Text> {
  var names = List<Text>()
  for labels, _ in @counts {
    for label in labels { names.push_unique(label.name) }
  }

  names
}

pub fn value_of(labels: [Label], name: Str) -> Str? {
  (try labels.first_where(label => label.name == name)).value
}
