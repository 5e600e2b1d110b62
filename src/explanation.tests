import ./metric { Metric }
import ./policy { Policy }
import ./series { Label }

fn keeping(keep: policy.PeriodCount) -> Policy {
  Policy { allowance: 2, period: 1m, keep, calm: 1, max_metrics: 1 }
}

fn minute(n: Int) -> Moment { Moment.epoch() + 1m * n }

// The metric has this many orders in each period, and the last period is still open.
fn explain_orders(keep: policy.PeriodCount, counts: [Int]) -> List<Text> {
  var orders = Metric(keeping(keep), [1; 16], minute(0))
  for index, count in counts {
    orders.advance(minute(index))
    for i in 0..count {
      orders.add([Label { name: "order", value: "{index}-{i}" }], 1, minute(index))
    }
  }

  explain(orders.stretches_at(orders.open.start))
}

fn story(at: Int, restored: Str) -> Text {
  "removed order at={minute(at)} values=3 new=3 series=3 allowance=2 merged=1 restored={restored}"
}

expect explain_orders(9, [2, 2]) == []
expect explain_orders(9, [3, 3, 3]) == [story(0, "no")]
expect explain_orders(9, [3, 1, 1, 1]) == [story(0, "{minute(2)}")]

test "a label that's removed again as soon as it's back has two stories" {
  expect explain_orders(9, [3, 1, 3]) == [story(0, "{minute(2)}"), story(2, "no")]
}

test "a story outlives the period of its removal, and lasts as long as any that it affects" {
  expect explain_orders(2, [3, 3, 3, 3]) == [story(0, "no")]
  expect explain_orders(2, [3, 1, 1]) == [story(0, "{minute(2)}")]
  expect explain_orders(2, [3, 1, 1, 1]) == []
}
