// A metric's total, split by the values of one label.
import ./period { Period }
import ./series { Count, value_of }

// A period that can't be broken down, because the label was removed from it.
pub data Gap { start: Moment, end: Moment, total: Count }

pub data Breakdown { by_value: Map<Text, Int> = Map(), unlabeled: Int = 0, gaps: List<Gap> = [] }

spec fn is_gap(period: Period, name: Str) -> Bool {
  period.hides(name) and period.series.counts.size > 0
}

spec fn gap_for(period: Period) -> Gap {
  Gap { start: period.start, end: period.end, total: period.series.total }
}

spec fn gaps_in(periods: [Frozen<Period>], name: Str) -> [Gap] {
  periods.filter(period => is_gap(period.value, name)).map(period => gap_for(period.value))
}

spec fn Breakdown.sum(self) -> Int {
  @by_value.values().sum() + @unlabeled + @gaps.sum(gap => gap.total)
}

pub fn total_of(periods: [Frozen<Period>]) -> Int { periods.sum(period => period.series.total) }

fn Breakdown.add_period(edit self, period: Period, name: Str) {
  claim @sum() == old @sum() + period.series.total
  claim @gaps == if is_gap(period, name) { old @gaps + [gap_for(period)] } else { old @gaps }

  if period.hides(name) and not period.is_empty() {
    @gaps.push(Gap { start: period.start, end: period.end, total: period.series.total })
    return
  }

  for labels, count in period.series.counts {
    invariant @sum() + _rest.entry_list().sum(entry => entry.value)
      == old @sum() + period.series.total

    if value_of(labels, name) is some(value) {
      @by_value.get_or_insert(value, 0) += count
    } else {
      @unlabeled += count
    }
  }
}

pub fn break_down(periods: [Frozen<Period>], name: Str) -> Breakdown {
  // **Breakdowns.** The values, the unlabeled count and the gaps add up to the total.
  claim result.sum() == total_of(periods)

  // The gaps are exactly the periods that counted something while the label was removed.
  claim result.gaps == gaps_in(periods, name)

  var breakdown = Breakdown {}
  for at, period in periods {
    invariant breakdown.sum() == periods[..at].sum(each => each.series.total)
    invariant breakdown.gaps == gaps_in(periods[..at], name)

    breakdown.add_period(period.value, name)
  }

  breakdown
}
