// Which increments a reader's WHERE clauses keep, and which periods can't say.
must not panic

import ./period { Period }
import ./series { Count, Label, is_unambiguous, value_of }

// One WHERE. A filter is a list of them, and an increment has to meet them all.
pub data Condition { name: Text, values: Set<Text>, is_negated: Bool = false }

// IS needs the label, with one of the values. NOT keeps all the others.
pub spec fn meets(filter: [Condition], labels: [Label]) -> Bool {
  every condition in filter {
    condition.is_negated != any label in labels {
      label.name == condition.name and condition.values.has(label.value)
    }
  }
}

pub fn keeps(filter: [Condition], labels: [Label]) -> Bool {
  claim if is_unambiguous(labels) { result == meets(filter, labels) }

  filter.all(condition => {
    is_listed = value_of(labels, condition.name) is some(value) and condition.values.has(value)
    is_listed != condition.is_negated
  })
}

pub spec fn is_judgeable(period: Period, filter: [Condition]) -> Bool {
  every condition in filter { not period.hides(condition.name) }
}

// Whether the period can still be broken down by each of the filter's labels.
pub fn can_judge(period: Period, filter: [Condition]) -> Bool {
  claim result == is_judgeable(period, filter)

  filter.all(condition => not period.hides(condition.name))
}

// The conditions that the period can still judge.
pub spec fn judgeable(period: Period, filter: [Condition]) -> [Condition] {
  filter.filter(condition => not period.hides(condition.name))
}

pub spec fn count_meeting(period: Period, filter: [Condition]) -> Int {
  claim 0 <= result <= period.series.total

  period.series.counts.entry_list()
    .sum(entry => if meets(filter, entry.key.value) { entry.value } else { 0 })
}

pub spec fn has_any_meeting(period: Period, filter: [Condition]) -> Bool {
  any labels, _ in period.series.counts { meets(filter, labels.value) }
}

// The sum of the period's increments that meet the conditions that it can still judge. It's none if
// there's no such increment, which isn't the same as increments of 0.
pub fn amount_in(period: Period, filter: [Condition]) -> Count? {
  claim never panics
  claim (result is not none) == has_any_meeting(period, judgeable(period, filter))
  claim (result else 0) == count_meeting(period, judgeable(period, filter))

  if period.is_empty() { return none }
  judged = filter.filter(condition => not period.hides(condition.name))
  if judged.is_empty() { return period.series.total }

  var amount = 0, has_any = false
  for labels, count in period.series.counts {
    invariant 0 <= amount <= period.series.total - _rest.entry_list().sum(entry => entry.value)

    if keeps(judged, labels.value) {
      amount += count
      has_any = true
    }
  }

  if has_any { amount } else { none }
}
