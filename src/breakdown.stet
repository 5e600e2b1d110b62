// A metric's total, split by the values of one label.
must not panic

import ./metric { History }
import ./period { Period }
import ./policy { max_periods }
import ./series { Count, Label, lacks, max_count, value_of }

// A period that can't be broken down, because the label was removed from it.
pub data Gap { start: Moment, end: Moment, total: Count }

pub data Breakdown { by_value: Map<Text, Int> = Map(), unlabeled: Int = 0, gaps: List<Gap> = [] }

spec fn is_gap(period: Period, name: Str) -> Bool {
  period.hides(name) and period.series.counts.size > 0
}

spec fn gap_for(period: Period) -> Gap {
  Gap { start: period.start, end: period.end, total: period.series.total }
}

spec fn gaps_in(periods: [Frozen<Period>], name: Str) -> [Gap] {
  periods.filter(period => is_gap(period.value, name)).map(period => gap_for(period.value))
}

spec fn Breakdown.sum(self) -> Int {
  @by_value.values().sum() + @unlabeled + @gaps.sum(gap => gap.total)
}

spec fn Breakdown.count_of(self, value: Text) -> Int { @by_value.get(value) else 0 }

// What the periods that aren't gaps counted with this label, and then with none of this name.
spec fn counted_with(periods: [Frozen<Period>], label: Label) -> Int {
  periods.sum(each => if is_gap(each.value, label.name) {
    0
  } else {
    each.series.count_with(label)
  })
}

spec fn counted_lacking(periods: [Frozen<Period>], name: Str) -> Int {
  periods.sum(each => if is_gap(each.value, name) { 0 } else { each.series.count_lacking(name) })
}

pub fn total_of(periods: History) -> Int { periods.sum(period => period.series.total) }

// No count is over the limit. This is what shows that none overflows.
spec fn Breakdown.is_within(self, limit: Int) -> Bool {
  @unlabeled <= limit and every _, count in @by_value { 0 <= count <= limit }
}

fn Breakdown.add_period(edit self, period: Period, name: Str) {
  proved require @is_within(max_periods * max_count)
  claim every limit: Int {
    if limit >= 0 and (old self).is_within(limit) { @is_within(limit + period.series.total) }
  }

  claim @sum() == old @sum() + period.series.total
  claim @gaps == if is_gap(period, name) { old @gaps + [gap_for(period)] } else { old @gaps }
  claim @unlabeled
    == old @unlabeled + if is_gap(period, name) { 0 } else { period.series.count_lacking(name) }
  claim every label: Label {
    added = if is_gap(period, name) { 0 } else { period.series.count_with(label) }
    label.name != name or @count_of(label.value) == (old self).count_of(label.value) + added
  }

  if period.hides(name) and not period.is_empty() {
    @gaps.push(Gap { start: period.start, end: period.end, total: period.series.total })
    return
  }

  for labels, count in period.series.counts {
    invariant @sum() + _rest.entry_list().sum(entry => entry.value)
      == old @sum() + period.series.total
    invariant @unlabeled + _rest.entry_list()
        .sum(entry => if lacks(entry.key.value, name) { entry.value } else { 0 })
      == old @unlabeled + period.series.count_lacking(name)
    invariant every label: Label {
      label.name != name
        or @count_of(label.value)
            + _rest.entry_list().sum(entry => if entry.key.has(label) { entry.value } else { 0 })
          == (old self).count_of(label.value) + period.series.count_with(label)
    }

    invariant every limit: Int {
      done = period.series.total - _rest.entry_list().sum(entry => entry.value)
      if limit >= 0 and (old self).is_within(limit) { done >= 0 and @is_within(limit + done) }
    }

    if value_of(labels.value, name) is some(value) {
      @by_value.get_or_insert(value, 0) += count
    } else {
      @unlabeled += count
    }
  }
}

pub fn break_down(periods: History, name: Str) -> Breakdown {
  // **Breakdowns.** The values, the unlabeled count and the gaps add up to the total.
  claim result.sum() == total_of(periods)

  // The gaps are exactly the periods that counted something while the label was removed.
  claim result.gaps == gaps_in(periods, name)

  // Each value has just what was counted under it, and `unlabeled` just what had no such label.
  claim every label: Label {
    label.name != name or result.count_of(label.value) == counted_with(periods, label)
  }

  claim result.unlabeled == counted_lacking(periods, name)
  claim result.is_within(periods.size * max_count)

  var breakdown = Breakdown {}
  for at, period in periods {
    invariant breakdown.sum() == periods[..at].sum(each => each.series.total)
    invariant breakdown.is_within(at * max_count)
    invariant breakdown.gaps == gaps_in(periods[..at], name)
    invariant breakdown.unlabeled == counted_lacking(periods[..at], name)
    invariant every label: Label {
      label.name != name or breakdown.count_of(label.value) == counted_with(periods[..at], label)
    }

    breakdown.add_period(period.value, name)
  }

  breakdown
}
