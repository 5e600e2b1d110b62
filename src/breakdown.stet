// A metric's total, split by the values of some labels.
must not panic

import ./metric { History }
import ./period { Period }
import ./policy { max_periods }
import ./series { Combination, Count, find_values, is_unlabeled, max_count, values_of }

// A period that can't be broken down, because a label was removed from it.
pub data Gap { start: Moment, end: Moment, total: Count }

pub data Breakdown {
  by_values: Map<Combination, Int> = Map(),
  unlabeled: Int = 0,
  gaps: List<Gap> = [],
}

pub fn can_split(period: Period, names: [Text]) -> Bool {
  names.all(name => not period.hides(name))
}

spec fn is_gap(period: Period, names: [Text]) -> Bool {
  (any name in names { period.hides(name) }) and period.series.counts.size > 0
}

spec fn gap_for(period: Period) -> Gap {
  Gap { start: period.start, end: period.end, total: period.series.total }
}

spec fn gaps_in(periods: [Frozen<Period>], names: [Text]) -> [Gap] {
  periods.filter(period => is_gap(period.value, names)).map(period => gap_for(period.value))
}

spec fn Breakdown.sum(self) -> Int {
  @by_values.values().sum() + @unlabeled + @gaps.sum(gap => gap.total)
}

// What a reader is told for a combination. The one without any value is `unlabeled`.
spec fn Breakdown.count_of(self, values: Combination) -> Int {
  if is_unlabeled(values) { @unlabeled } else { @by_values.get(values) else 0 }
}

// What a period counted with just these values, unless it's a gap.
spec fn counted_with(period: Period, names: [Text], values: Combination) -> Int {
  if is_gap(period, names) { return 0 }
  period.series.counts.entry_list()
    .sum(entry => if values_of(entry.key.value, names) == values { entry.value } else { 0 })
}

pub fn total_of(periods: History) -> Int { periods.sum(period => period.series.total) }

// No count is over the limit. This is what shows that none overflows.
spec fn Breakdown.is_within(self, limit: Int) -> Bool {
  @unlabeled <= limit and every _, count in @by_values { 0 <= count <= limit }
}

fn Breakdown.add_period(edit self, period: Period, names: [Text]) {
  proved require @is_within(max_periods * max_count)
  claim every limit: Int {
    if limit >= 0 and (old self).is_within(limit) { @is_within(limit + period.series.total) }
  }

  claim @sum() == old @sum() + period.series.total
  claim @gaps == if is_gap(period, names) { old @gaps + [gap_for(period)] } else { old @gaps }
  claim every values: Combination {
    values.size != names.size
      or @count_of(values) == (old self).count_of(values) + counted_with(period, names, values)
  }

  if not can_split(period, names) and not period.is_empty() {
    @gaps.push(Gap { start: period.start, end: period.end, total: period.series.total })
    return
  }

  var found: Combination = List.filled(names.size, none)
  for labels, count in period.series.counts {
    invariant @sum() + _rest.entry_list().sum(entry => entry.value)
      == old @sum() + period.series.total
    invariant every values: Combination {
      left = _rest.entry_list()
        .sum(entry => if values_of(entry.key.value, names) == values { entry.value } else { 0 })
      values.size != names.size
        or @count_of(values) + left
          == (old self).count_of(values) + counted_with(period, names, values)
    }

    invariant every limit: Int {
      done = period.series.total - _rest.entry_list().sum(entry => entry.value)
      if limit >= 0 and (old self).is_within(limit) { done >= 0 and @is_within(limit + done) }
    }

    find_values(edit found, labels.value, names)
    if is_unlabeled(found) {
      @unlabeled += count
    } else {
      @by_values.get_or_insert(found, 0) += count
    }
  }
}

pub fn break_down(periods: History, names: [Text]) -> Breakdown {
  // **Breakdowns.** The values, the unlabeled count and the gaps add up to the total.
  claim result.sum() == total_of(periods)

  // The gaps are exactly the periods that counted something while one of the labels was removed.
  claim result.gaps == gaps_in(periods, names)

  // Each combination has just what was counted under it, and `unlabeled` just what had none of the
  // labels.
  claim every values: Combination {
    values.size != names.size
      or result.count_of(values) == periods.sum(each => counted_with(each.value, names, values))
  }

  claim result.is_within(periods.size * max_count)

  var breakdown = Breakdown {}
  for at, period in periods {
    invariant breakdown.sum() == periods[..at].sum(each => each.series.total)
    invariant breakdown.is_within(at * max_count)
    invariant breakdown.gaps == gaps_in(periods[..at], names)
    invariant every values: Combination {
      values.size != names.size
        or breakdown.count_of(values)
          == periods[..at].sum(each => counted_with(each.value, names, values))
    }

    breakdown.add_period(period.value, names)
  }

  breakdown
}
