// A metric's total, split by the values of one label.
import ./period { Period }
import ./series { Count, value_of }

// A period that can't be broken down, because the label was removed from it.
pub data Gap { start: Moment, end: Moment, total: Count }

pub data Breakdown { by_value: Map<Text, Int> = Map(), unlabeled: Int = 0, gaps: List<Gap> = [] }

pub fn total_of(periods: [Frozen<Period>]) -> Int { periods.sum(period => period.series.total) }

fn Breakdown.add_period(edit self, period: Period, name: Str) {
  if period.hides(name) and not period.is_empty() {
    @gaps.push(Gap { start: period.start, end: period.end, total: period.series.total })
    return
  }

  for labels, count in period.series.counts {
    if value_of(labels, name) is some(value) {
      @by_value.get_or_insert(value, 0) += count
    } else {
      @unlabeled += count
    }
  }
}

pub fn break_down(periods: [Frozen<Period>], name: Str) -> Breakdown {
  var breakdown = Breakdown {}
  for period in periods { breakdown.add_period(period.value, name) }

  breakdown
}
