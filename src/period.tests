import ./statsd

// A period with its own watcher, as a metric has.
type Watched { period: Period, watcher: Watcher = Watcher([1; 16]) }

fn watched(allowance: Allowance) -> Watched {
  Watched { period: Period(Moment.epoch(), 1m, allowance) }
}

fn Watched.add(edit self, labels: Str) {
  increment = statsd.parse_datagram("m:1|c|#{labels}").increments[0]
  admitted = @period.admit(increment.labels, @period.start)
  @watcher.observe(admitted)
  @period.add(admitted, 1, @watcher, Set(), @period.start)
}

fn Watched.end_period(edit self) {
  @watcher.end_period()
  @period = @period.next(none, [])
}

fn Watched.removed(self) -> List<Text> { @period.removals.keys() }

test "a metric may use its whole allowance, and one more series folds the label" {
  var orders = watched(10)
  for i in 0..10 { orders.add("region:{i % 2},order:{i}") }

  expect orders.removed() == []
  orders.add("region:0,order:10")
  expect orders.removed() == ["order"]
  expect orders.period.series.counts.values() == [6, 5]
}

test "a removed label stays out of later increments and periods" {
  var orders = watched(10)
  for i in 0..100 { orders.add("region:{i % 2},order:{i}") }

  expect orders.period.series.counts.values() == [50, 50]
  orders.end_period()
  orders.add("order:1")
  expect orders.period.hides("order") and orders.period.series.counts.keys() == [Frozen.of([])]
}

test "a steady label with more values isn't blamed for a new one" {
  var orders = watched(100)
  for _ in 0..2 {
    orders.end_period()
    for i in 0..90 { orders.add("host:{i}") }
  }

  for i in 0..11 { orders.add("host:0,order:{i}") }

  expect orders.removed() == ["order"]
}

test "labels that run away together are removed together" {
  var orders = watched(10)
  for i in 0..11 { orders.add("region:{i % 2},order:{i},trace:{i}") }

  expect orders.removed() == ["order", "trace"]
}

test "a new label is spared if removing it wouldn't help" {
  var orders = watched(10)
  for i in 0..4 { orders.add("a:{i},b:{i % 3},version:1") }

  orders.end_period()
  for i in 0..12 { orders.add("a:{i / 3},b:{i % 3},version:2") }

  expect orders.removed() == ["a"]
}

test "an allowance of one leaves a single series" {
  var orders = watched(1)
  for labels in ["a:1", "b:1", ""] { orders.add(labels) }

  expect orders.period.series.counts.values() == [3]
}
