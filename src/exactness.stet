// Joins what a period holds to the increments as they were sent, before any label was removed. None
// of this is run.

import ./breakdown { counted_in, counted_with, is_unknown, total_of, unknown_gaps, unknown_in }
import ./filter { Condition, count_meeting, has_any_meeting, is_judgeable, judgeable, meets }
import ./metric { History }
import ./period { Period }
import ./selection { Selection }
import ./series { Label }
import ./statsd { Increment }

// For whatever it can still be broken down by, the period has just what these increments add up to.
pub spec fn stands_for(period: Period, sent: [Increment]) -> Bool {
  every selection: Selection {
    not selection.is_shown_by(period)
      or selection.count_in(period.series)
        == sent.sum(one => if selection.picks(one.labels) { one.amount } else { 0 })
  }
}

pub proof fn a_new_period_stands_for_nothing(period: Period) {
  require period.is_empty()
  claim stands_for(period, [])
}

spec fn true_total(sent: [Increment], filter: [Condition]) -> Int {
  sent.sum(one => if meets(filter, one.labels) { one.amount } else { 0 })
}

spec fn unknown_amount(period: Period, filter: [Condition]) -> Int {
  if is_unknown(period, filter) { count_meeting(period, judgeable(period, filter)) } else { 0 }
}

// **Exact amounts.** This is what a period adds to `total`, and so its `folded` amount if it has
// one.
pub proof fn judges_exactly(period: Period, sent: [Increment], filter: List<Condition>) {
  require stands_for(period, sent) and is_judgeable(period, filter)
  claim count_meeting(period, filter) == true_total(sent, filter)

  selection = Selection { filter, names: [], values: [] }
  prove every labels: List<Label> { selection.picks(labels) == meets(filter, labels) }
}

// And this is what it adds to a `value` line, or to `unlabeled`.
pub proof fn splits_exactly(period: Period, sent: [Increment], selection: Selection) {
  require stands_for(period, sent) and is_judgeable(period, selection.filter)
  require every name in selection.names { not period.hides(name) }
  claim counted_with(period, selection.filter, selection.names, selection.values)
    == sent.sum(one => if selection.picks(one.labels) { one.amount } else { 0 })

  prove selection.is_shown_by(period)
}

proof fn bounds_one_period(period: Period, sent: [Increment], filter: List<Condition>) {
  require stands_for(period, sent)
  claim counted_in(period, filter)
    <= true_total(sent, filter)
    <= counted_in(period, filter) + unknown_amount(period, filter)

  // The period is exact for the conditions that it can judge, and those keep at least as much.
  fewer = judgeable(period, filter)
  judges_exactly(period, sent, fewer)
  prove every one in sent {
    if meets(filter, one.labels) { meets(fewer, one.labels) }
  }

  // If it can judge them all, both bounds are the truth.
  if is_judgeable(period, filter) { judges_exactly(period, sent, filter) }
}

// **Never a guess.** What was counted and truly meets the filter is at least the total, and at most
// the total plus the unknown amounts. `sent` has each period's increments.
pub proof fn a_total_is_never_a_guess(
  periods: History,
  sent: [List<Increment>],
  filter: List<Condition>,
) {
  require sent.size == periods.size
  require every at, period in periods { stands_for(period.value, sent[at]) }

  spec truth = sent.sum(increments => true_total(increments, filter))
  claim total_of(periods, filter) <= truth
  claim truth <= total_of(periods, filter) + unknown_in(periods, filter).sum(gap => gap.total)

  bounds_all_periods(periods, sent, filter)
}

proof fn bounds_all_periods(
  periods: [Frozen<Period>],
  sent: [List<Increment>],
  filter: List<Condition>,
) {
  require sent.size == periods.size
  require every at, period in periods { stands_for(period.value, sent[at]) }

  spec counted = periods.sum(period => counted_in(period.value, filter))
  spec unknown = unknown_gaps(periods, filter).sum(gap => gap.total)
  claim counted <= sent.sum(increments => true_total(increments, filter)) <= counted + unknown

  if periods.size > 0 {
    last = periods.size - 1
    bounds_all_periods(periods[..last], sent[..last], filter)
    bounds_one_period(periods[last].value, sent[last], filter)
  }
}
