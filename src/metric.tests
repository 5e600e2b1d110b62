import ./explanation { explain }
import ./period { max_label_names }
import ./statsd

fn small() -> Policy {
  Policy { allowance: 10, period: 1m, keep: 60, calm: 2, max_metrics: 1 }
}

fn new_metric() -> Metric { Metric(small(), [1; 16], Moment.epoch()) }

// Fills the open period with `count` increments, ends it, and returns the labels that stay removed.
fn Metric.run_period(edit self, count: Int, labels: fn(Int) -> Text) -> List<Text> {
  for i in 0..count {
    increment = statsd.parse_datagram("m:1|c|#{labels(i)}").increments[0]
    @add(increment.labels, 1, @open.start)
  }

  @advance(@open.end)
  @open.removals.keys().sorted()
}

test "a label stays out while it runs away, and comes back after enough calm periods" {
  var orders = new_metric()
  for _ in 0..5 { expect orders.run_period(11, i => "order:{i}") == ["order"] }

  calm_count = each(0, 1, 10)
  expect orders.run_period(calm_count, i => "order:{i}") == ["order"]
  expect orders.run_period(calm_count, i => "order:{i}") == []
}

test "a relapse starts the wait again" {
  var orders = new_metric()
  for count in [11, 1, 11, 1] {
    expect orders.run_period(count, i => "order:{i}") == ["order"]
  }

  expect orders.run_period(1, i => "order:{i}") == []
}

test "a label with few values stays out if it would still multiply the others too far" {
  var orders = new_metric()
  for _ in 0..5 {
    expect orders.run_period(12, i => "a:{i % 4},b:{i / 4}") == ["a"]
  }
}

test "labels come back one at a time" {
  var orders = new_metric()
  expect orders.run_period(11, i => "order:{i},trace:{i}") == ["order", "trace"]
  expect orders.run_period(0, _ => "") == ["order", "trace"]
  expect orders.run_period(0, _ => "") == ["trace"]
  expect orders.run_period(0, _ => "") == []
}

test "of two labels that don't fit together, only the smaller comes back" {
  var orders = new_metric()
  expect orders.run_period(11, i => "a:{i},b:{i}") == ["a", "b"]
  expect orders.run_period(12, i => "a:{i % 4},b:{i / 4}") == ["a", "b"]
  for _ in 0..5 {
    expect orders.run_period(12, i => "a:{i % 4},b:{i / 4}") == ["a"]
  }
}

test "a steady label that was blamed for want of history comes back, while the runaway stays out" {
  var orders = new_metric()
  labels = List.filled_by(40, i => if i < 9 { "host:{i}" } else { "host:0,order:{i}" })
  for _ in 0..2 {
    expect orders.run_period(40, i => labels[i]) == ["host", "order"]
  }

  for _ in 0..5 { expect orders.run_period(40, i => labels[i]) == ["order"] }
}

test "a flood of label names is bounded, and keeps its total" {
  var orders = new_metric()
  steady_periods = each(0, 1)
  for _ in 0..steady_periods { _ = orders.run_period(2, i => "region:{i}") }

  for round in 0..3 {
    _ = orders.run_period(500, i => "order_{round}_{i},region:{i % 2}")
    flooded = orders.stretches().all[steady_periods + round]
    expect flooded.series.total == 500 and flooded.hides("order_{round}_499")
    expect flooded.removals.size <= max_label_names

    // With no history, both regions are new, so that label outranks each name of the flood.
    if steady_periods > 0 { expect not flooded.hides("region") }
  }
}

test "a regular label keeps its place, even if a flood of names arrives first" {
  var orders = new_metric()
  for _ in 0..2 { _ = orders.run_period(1, _ => "error:timeout") }

  _ = orders.run_period(100, i => if i < 99 { "order_{i}" } else { "error:timeout" })
  expect not orders.stretches().all[2].hides("error")
}

test "a period has room for exactly its limit of names, and the next begins afresh" {
  var orders = new_metric()
  for count in [max_label_names, max_label_names + 1, 1] {
    _ = orders.run_period(1, _ => List.filled_by(count, i => "n{i}").join(","))
  }

  expect orders.stretches().all.map(kept => kept.crowding is not none)
    == [false, true, false, false]
}

test "a reader's history doesn't change under it" {
  var orders = new_metric()
  orders.add([], 5, orders.open.start)
  held = orders.stretches().all
  _ = orders.run_period(11, i => "order:{i}")
  expect held.map(kept => (kept.series.total, kept.removals.size)) == [(5, 0)]
  expect orders.stretches().all[0].series.total == 16
}

type Few = Int where 0 <= it <= 12

// Each round removes some labels, and then some periods end. So the labels' waits differ.
type Rounds = List<(Few, Few, Few)> where it.size <= 6

test "a silence ends just as its periods would, one at a time" (rounds: Rounds) {
  protected = Frozen.of(Set.of<Text>(["l2", "l7"]))
  policy = Policy { ..small(), allowance: 1, keep: each(1, 2, 7, 60), calm: each(1, 4), protected }
  var skipped = Metric(policy, [1; 16], Moment.epoch()), stepped = copy skipped
  for (first, count, periods) in rounds {
    for i in first..=first + count {
      skipped.add([Label { name: "l{i}", value: "" }], 1, skipped.open.start)
      stepped.add([Label { name: "l{i}", value: "" }], 1, stepped.open.start)
    }

    for _ in 0..periods { stepped.advance(stepped.open.end) }

    now = stepped.open.start
    expect skipped.removed(now).count() == stepped.open.removals.size
    expect explain(skipped.stretches_at(now)) == explain(stepped.stretches())
    expect skipped.history_at(now).map(kept => (kept.start, kept.end, kept.series.total))
      == stepped.stretches().all.map(kept => (kept.start, kept.end, kept.series.total))
    skipped.advance(now)
    expect skipped.open == stepped.open
  }
}
