// A metric's total, split by the values of one label.
import ./series { SeriesSet, value_of }

pub data Breakdown { by_value: Map<Text, Int> = Map(), unlabeled: Int = 0 }

pub fn break_down(series: SeriesSet, name: Str) -> Breakdown {
  var breakdown = Breakdown {}
  for labels, count in series.counts {
    if value_of(labels, name) is some(value) {
      breakdown.by_value.get_or_insert(value, 0) += count
    } else {
      breakdown.unlabeled += count
    }
  }

  breakdown
}
