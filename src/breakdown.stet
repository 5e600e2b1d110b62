// A metric's total under a filter, split by the values of some labels.
must not panic

import ./filter {
  Condition, amount_in, can_judge, count_meeting, has_any_meeting, is_judgeable, judgeable, keeps,
  meets,
}
import ./metric { History }
import ./period { Period }
import ./policy { max_periods }
import ./series { Combination, Count, find_values, is_unlabeled, max_count, values_of }

// A period that's `folded` or `unknown`, because a label was removed from it or crowded out of it.
pub data Gap { start: Moment, end: Moment, total: Count }

pub data Breakdown {
  by_values: Map<Combination, Int> = Map(),
  unlabeled: Int = 0,
  gaps: List<Gap> = [],
}

pub fn can_split(period: Period, names: [Text]) -> Bool {
  names.all(name => not period.hides(name))
}

// It can't judge the whole filter, and has an increment that meets the part that it can.
pub spec fn is_unknown(period: Period, filter: [Condition]) -> Bool {
  not is_judgeable(period, filter) and has_any_meeting(period, judgeable(period, filter))
}

// It has an increment that meets the filter, and hides one of the names.
spec fn is_gap(period: Period, filter: [Condition], names: [Text]) -> Bool {
  is_judgeable(period, filter)
    and has_any_meeting(period, filter)
    and any name in names { period.hides(name) }
}

spec fn gap_for(period: Period, filter: [Condition]) -> Gap {
  Gap {
    start: period.start,
    end: period.end,
    total: count_meeting(period, judgeable(period, filter)),
  }
}

spec fn gaps_in(periods: [Frozen<Period>], filter: [Condition], names: [Text]) -> [Gap] {
  periods.filter(each => is_gap(each.value, filter, names)).map(each => gap_for(each.value, filter))
}

pub spec fn unknown_gaps(periods: [Frozen<Period>], filter: [Condition]) -> [Gap] {
  periods.filter(each => is_unknown(each.value, filter)).map(each => gap_for(each.value, filter))
}

spec fn Breakdown.sum(self) -> Int {
  @by_values.values().sum() + @unlabeled + @gaps.sum(gap => gap.total)
}

// What a reader is told for a combination. The one without any value is `unlabeled`.
spec fn Breakdown.count_of(self, values: Combination) -> Int {
  if is_unlabeled(values) { @unlabeled } else { @by_values.get(values) else 0 }
}

// What a period adds to the total.
pub spec fn counted_in(period: Period, filter: [Condition]) -> Int {
  if is_judgeable(period, filter) { count_meeting(period, filter) } else { 0 }
}

// The part of that which has just these values, unless the period hides one of the names.
pub spec fn counted_with(
  period: Period,
  filter: [Condition],
  names: [Text],
  values: Combination,
) -> Int {
  if not is_judgeable(period, filter) or any name in names { period.hides(name) } { return 0 }
  period.series.counts.entry_list().sum(entry => {
    labels = entry.key.value
    if meets(filter, labels) and values_of(labels, names) == values { entry.value } else { 0 }
  })
}

pub fn total_of(periods: History, filter: [Condition] = []) -> Int {
  claim never panics
  claim result == periods.sum(period => counted_in(period.value, filter))

  periods.sum(period => if can_judge(period.value, filter) {
    amount_in(period.value, filter) else 0
  } else {
    0
  })
}

fn gap_of(period: Period, filter: [Condition]) -> Gap? {
  claim (result is not none) == has_any_meeting(period, judgeable(period, filter))
  claim if result is some(gap) { gap == gap_for(period, filter) }

  Gap { start: period.start, end: period.end, total: try amount_in(period, filter) }
}

// The periods that may have counted something that meets the filter, but can't say.
pub fn unknown_in(periods: History, filter: [Condition]) -> List<Gap> {
  claim result == unknown_gaps(periods, filter)

  var gaps = List<Gap>()
  for at, period in periods {
    invariant gaps == unknown_gaps(periods[..at], filter)

    if can_judge(period.value, filter) { continue }
    if gap_of(period.value, filter) is some(gap) { gaps.push(gap) }
  }

  gaps
}

// No count is over the limit. This is what shows that none overflows.
spec fn Breakdown.is_within(self, limit: Int) -> Bool {
  @unlabeled <= limit and every _, count in @by_values { 0 <= count <= limit }
}

fn Breakdown.add_period(edit self, period: Period, filter: [Condition], names: [Text]) {
  proved require @is_within(max_periods * max_count)
  claim every limit: Int {
    if limit >= 0 and (old self).is_within(limit) { @is_within(limit + period.series.total) }
  }

  claim @sum() == old @sum() + counted_in(period, filter)
  claim @gaps
    == if is_gap(period, filter, names) { old @gaps + [gap_for(period, filter)] } else { old @gaps }
  claim every values: Combination {
    values.size != names.size
      or @count_of(values)
        == (old self).count_of(values) + counted_with(period, filter, names, values)
  }

  if not can_judge(period, filter) { return }
  if not can_split(period, names) {
    if gap_of(period, filter) is some(gap) { @gaps.push(gap) }
    return
  }

  var found: Combination = List.filled(names.size, none)
  for labels, count in period.series.counts {
    invariant @sum() + _rest.entry_list()
        .sum(entry => if meets(filter, entry.key.value) { entry.value } else { 0 })
      == old @sum() + count_meeting(period, filter)
    invariant every values: Combination {
      left = _rest.entry_list().sum(entry => {
        key = entry.key.value
        if meets(filter, key) and values_of(key, names) == values { entry.value } else { 0 }
      })

      values.size != names.size
        or @count_of(values) + left
          == (old self).count_of(values) + counted_with(period, filter, names, values)
    }

    invariant every limit: Int {
      done = period.series.total - _rest.entry_list().sum(entry => entry.value)
      if limit >= 0 and (old self).is_within(limit) { done >= 0 and @is_within(limit + done) }
    }

    if not keeps(filter, labels.value) { continue }
    find_values(edit found, labels.value, names)
    if is_unlabeled(found) {
      @unlabeled += count
    } else {
      @by_values.get_or_insert(found, 0) += count
    }
  }
}

pub fn break_down(periods: History, filter: [Condition], names: [Text]) -> Breakdown {
  // **Breakdowns.** The values, the unlabeled count and the gaps add up to the total.
  claim result.sum() == total_of(periods, filter)

  // The gaps are exactly the periods that counted something that meets the filter while one of the
  // labels was removed or crowded out.
  claim result.gaps == gaps_in(periods, filter, names)

  // Each combination has just what was counted under it, and `unlabeled` just what had none of the
  // labels.
  claim every values: Combination {
    values.size != names.size
      or result.count_of(values)
        == periods.sum(each => counted_with(each.value, filter, names, values))
  }

  claim result.is_within(periods.size * max_count)

  var breakdown = Breakdown {}
  for at, period in periods {
    invariant breakdown.sum() == periods[..at].sum(each => counted_in(each.value, filter))
    invariant breakdown.is_within(at * max_count)
    invariant breakdown.gaps == gaps_in(periods[..at], filter, names)

    // Each combination has what the periods so far counted for it.
    invariant every values: Combination {
      values.size != names.size
        or breakdown.count_of(values)
          == periods[..at].sum(each => counted_with(each.value, filter, names, values))
    }

    breakdown.add_period(period.value, filter, names)
  }

  breakdown
}
