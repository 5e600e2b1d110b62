// Compares the collector with a model that keeps every increment whole, and never folds anything.
import runtime
import ./breakdown { break_down, total_of }
import ./series { Combination }
import ./statsd
import ./traffic { Name, Sent, Small, Step, Values, batch_of, label_names }

fn small() -> Policy {
  Policy { allowance: 3, period: 1m, keep: 4, calm: 1, max_metrics: 2 }
}

data Logged { sent: Sent, at: Moment }

// The increments of the steps, and the time at which they end.
fn log_of(steps: [Step]) -> (List<Logged>, Moment) {
  var log = List<Logged>(), at = Moment.epoch()
  for step in steps {
    if step is :pause(half_periods) { at += small().period * half_periods / 2 }
    for sent in step.sent() { log.push(Logged { sent, at }) }
  }

  (log, at)
}

fn history_after(log: [Logged], metric: Name, now: Moment, protected: [Text] = []) -> History {
  policy = Policy { ..small(), protected: Frozen.of(Set.of(protected)) }
  var collector = Collector(policy, [1; 16], Moment.epoch())
  for entry in log { collector.record_batch(batch_of([entry.sent]), entry.at) }

  collector.history(metric.name, now) else []
}

fn sent_between(log: [Logged], metric: Name, start: Moment, end: Moment) -> List<Sent> {
  log
    .filter(entry => entry.sent.metric == metric and start <= entry.at < end)
    .map(entry => entry.sent)
}

fn count_series(sent: [Sent], names: [Text]) -> Size {
  Set.of(sent.map(one => names.map(name => copy one.labels.get(name)))).size
}

fn names_in(sent: [Sent]) -> List<Text> { Set.of(sent.flat_map(one => one.labels.keys())).keys() }

test "totals and breakdowns agree with the model" (steps: List<Step>, metric: Name) {
  (log, now) = log_of(steps)
  history = history_after(log, metric, now)
  kept = sent_between(log, metric, now.round_down(1m) - 3m, now + 1m)
  expect total_of(history) == kept.sum(one => one.amount)

  for name in label_names {
    parts = break_down(history, [], [name])
    for gap in parts.gaps {
      expect gap.total == sent_between(log, metric, gap.start, gap.end).sum(one => one.amount)
    }

    clear = log.filter(entry => not parts.gaps.any(gap => gap.start <= entry.at < gap.end))
    sent = sent_between(clear, metric, now.round_down(1m) - 3m, now + 1m)
    expect parts.unlabeled == sent.filter(one => not one.labels.has(name)).sum(one => one.amount)
    for value in List.filled_by(8, i => "{i}") {
      found: Combination = [value]
      expect (parts.by_values.get(found) else 0)
        == sent.filter(one => one.labels.get(name) == value).sum(one => one.amount)
    }
  }
}

test "a period fits its allowance, and only removes a label if it has to" (steps: List<Step>) {
  (log, now) = log_of(steps)
  for period in history_after(log, :orders, now) {
    expect period.series.counts.size <= small().allowance
    if period.removals.any((_, removal) => removal.at >= period.start) {
      sent = sent_between(log, :orders, period.start, period.end)
      expect count_series(sent, names_in(sent)) > small().allowance
    }
  }
}

test "a metric ends up the same as if it had been alone" (steps: List<Step>) {
  (log, now) = log_of(steps)
  alone = log.filter(entry => entry.sent.metric == :orders)
  expect history_after(log, :orders, now) == history_after(alone, :orders, now)
}

test "protecting labels changes no period's total, and keeps the allowance" (steps: List<Step>) {
  (log, now) = log_of(steps)
  history = history_after(log, :orders, now, label_names[..each(1..4)])
  expect history.map(kept => (kept.start, kept.series.total))
    == history_after(log, :orders, now).map(kept => (kept.start, kept.series.total))
  expect history.all(kept => kept.series.counts.size <= small().allowance)
}

test "a protected label is only removed if the protected ones alone don't fit" (steps: List<Step>) {
  (log, now) = log_of(steps)
  protected = label_names[..each(1, 2)]
  for period in history_after(log, :orders, now, protected) {
    if period.removals.any((name, removal) => protected.has(name) and removal.at >= period.start) {
      sent = sent_between(log, :orders, period.start, period.end)
      expect count_series(sent, protected) > small().allowance
    }
  }
}

test "protection changes nothing for a metric that's never sent such a label" (steps: List<Step>) {
  (whole_log, now) = log_of(steps)
  var log = copy whole_log
  for edit entry in log {
    if entry.sent.metric == :orders { entry.sent.labels.swap_remove("l0") }
  }

  expect history_after(log, :orders, now, ["l0"]) == history_after(log, :orders, now)
}

test "whatever happened, all detail is back after a calm stretch" (
  steps: List<Step>,
  metric: Name,
  values: Values,
  amount: Small,
) {
  calm = Sent(metric, values, amount)
  (stormy, end) = log_of(steps)

  // That's the rest of one period, and then one for each label.
  names = names_in(sent_between(stormy, metric, Moment.epoch(), end + 1m) + [calm])
  periods = 1 + names.size
  log = stormy + List.filled_by(periods + 1, i => Logged { sent: calm, at: end + 1m * i })
  history = history_after(log, metric, end + 1m * periods)
  expect (label_names + names).all(name => not history[history.size - 1].hides(name))
}

test "an earlier time counts in the open period, and a far later one forgets everything" {
  sent = Sent(:orders, [1, 0, 0], 1)
  start = Moment.from_seconds(600)
  log = [Logged { sent, at: start }, Logged { sent, at: start - 5m }]
  expect history_after(log, :orders, start).map(kept => (kept.start, kept.series.total))
    == [(start, 2)]
  expect history_after(log, :orders, start + 24h * 3_000_000).is_empty()
}

test "a batch that there's no memory for is only tallied, and time still passes" {
  var collector = Collector(small(), [1; 16], Moment.epoch())
  batch = statsd.parse_datagram("orders:1|c\nnonsense")
  collector.record_batch(batch, Moment.epoch())
  collector.refuse_batch(batch, Moment.epoch() + 4m)
  expect collector.metrics.is_empty()
  expect collector.stats() == Stats { counted: 1, malformed: 2, out_of_memory: 1 }
}

// The protected labels take three combinations, which fit. The others take whatever values they
// like.
test "protected labels that fit are never out for long without a fold" (
  steps: List<Step>,
  others: List<[Small; 2]>,
) {
  protected = label_names[..each(1, 2)]
  policy = Policy { ..small(), calm: each(1, 3), protected: Frozen.of(Set.of(protected)) }
  var collector = Collector(policy, [1; 16], Moment.epoch())
  (log, end) = log_of(steps)
  for entry in log { collector.record_batch(batch_of([entry.sent]), entry.at) }

  var periods_without_fold = 0
  for period in 1..=12 {
    now = end.round_down(1m) + 1m * period
    for at, [b, c] in others + [[0, 0]] {
      a = 1 + at % 3
      sent = Sent(:orders, [a, if protected.has("l1") { a } else { b }, c], 1)
      collector.record_batch(batch_of([sent]), now)
    }

    removals = collector.metrics["orders"].open.removals
    if periods_without_fold >= policy.calm + protected.size {
      expect not protected.any(name => removals.has(name))
    }

    has_fold = removals.any((_, removal) => removal.at == now)
    periods_without_fold = if has_fold { 0 } else { periods_without_fold + 1 }
  }
}

// How much work a call takes. No increment is read until a call of the collector has returned.
fn work_of(call: fn()) -> Int {
  before = runtime.read(:test_steps) else panic("a test counts its steps")
  call()
  (runtime.read(:test_steps) else panic("a test counts its steps")) - before
}

type LabelCount = Int where 0 <= it <= 31
type PeriodsSince = Int where 0 <= it < 1440

// A collector whose one metric lost this many labels, and has been silent since.
fn after_silence(labels: LabelCount, calm: policy.PeriodCount, periods: PeriodsSince) -> Collector {
  var collector = Collector(Policy { ..small(), keep: 1440, calm }, [1; 16], Moment.epoch())
  for value in 0..4 {
    line = "orders:1|c|#{List.filled_by(labels, n => "l{n}:{value}").join(",")}"
    collector.record_batch(statsd.parse_datagram(line), Moment.epoch())
  }

  collector.advance(Moment.epoch() + 1m * periods)
  collector
}

test "listing a metric holds up counting no longer for its labels or its silence" (
  labels: LabelCount,
  calm: policy.PeriodCount,
  periods: PeriodsSince,
) {
  var plain = after_silence(0, calm, 0), silent = after_silence(labels, calm, periods)
  expect work_of(() => { _ = silent.summaries(silent.now) })
    <= 3 * work_of(() => { _ = plain.summaries(plain.now) })
}

test "waking holds up counting no longer after a long silence than after 40 periods" (
  labels: LabelCount,
  more: PeriodsSince,
) {
  calm = each(1, 8, 1440)
  batch = statsd.parse_datagram("orders:1|c")
  var short = after_silence(labels, calm, 40), long = after_silence(labels, calm, max(more, 40))
  expect work_of(() => long.record_batch(batch, long.now))
    <= 2 * work_of(() => short.record_batch(batch, short.now))
}
