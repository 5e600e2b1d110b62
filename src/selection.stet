// The terms for claims about combinations of labels. None of this is run.

import ./filter { Condition, meets }
import ./period { Period }
import ./series { Combination, Label, SeriesSet, is_unambiguous, values_of }

// What one amount in a reply stands for: the increments that meet a filter, and have these values
// for these names. With no names, that's a filtered total.
pub data Selection { filter: List<Condition>, names: List<Text>, values: Combination }

pub spec fn Selection.picks(self, labels: [Label]) -> Bool {
  opaque
  meets(@filter, labels) and values_of(labels, @names) == @values
}

pub spec fn Selection.uses(self, name: Text) -> Bool {
  @names.has(name) or any condition in @filter { condition.name == name }
}

pub spec fn Selection.count_in(self, series: SeriesSet) -> Int {
  series.counts.entry_list().sum(entry => if @picks(entry.key.value) { entry.value } else { 0 })
}

pub spec fn Selection.is_shown_by(self, period: Period) -> Bool {
  every name: Text { not @uses(name) or not period.hides(name) }
}

// Dropping labels that a selection doesn't use never changes whether it picks an increment.
pub proof fn Selection.ignores_other_labels(self, sent: [Label], kept: [Label]) {
  require is_unambiguous(sent)
  require every label in kept { sent.has(label) }
  require every label in sent { kept.has(label) or not @uses(label.name) }
  claim @picks(kept) == @picks(sent)
}
