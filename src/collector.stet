// Every metric that the server knows. It's edited in place, where a panic would end the process.
must only panic explicitly

import ./metric { History, Metric, active, still_kept }
import ./period { Period }
import ./policy { Policy }
import ./series { Label, max_count }
import ./statsd { Batch, Increment }
import ./steady_clock { ClockTime }
import ./watcher { Estimate, HashKey }

pub shared port Shared = Collector {
  record_batch,
  refuse_batch,
  history,
  estimates,
  name_sizes,
  summaries,
  stats,
}

// What became of every line that arrived. UDP has no reply in which to report a refusal.
pub data Stats {
  counted: i128 = 0,
  malformed: i128 = 0,
  too_many_metrics: i128 = 0,
  overflow: i128 = 0,
  out_of_memory: i128 = 0,
}

// One metric's open period.
pub data Summary { metric: Text, series: Size, removed: Size }

pub type Collector {
  policy: Policy,
  key: HashKey,
  now: ClockTime,
  metrics: Map<Text, Metric> = Map(),
  lines: Stats = Stats {},
}
  // Every metric follows the operator's policy, and its open period is the present one.
  claim every _, metric in @metrics {
    metric.policy == @policy and metric.open.start == @now.round_down(@policy.period)
  }

// Why an increment wasn't counted.
type Refusal = too_many_metrics | overflow

pub fn Collector.new(policy: Policy, key: HashKey, now: ClockTime) -> Collector {
  Collector { policy, key, now }
}

// The kept periods in which this metric had any increment.
spec fn Collector.active_periods(self, name: Text) -> [Frozen<Period>] {
  if @metrics.get(name) is some(metric) { active(metric.periods()) } else { [] }
}

// What's left of those at a later time.
spec fn Collector.left_at(self, name: Text, now: Moment) -> [Frozen<Period>] {
  still_kept(@active_periods(name), @policy, now)
}

fn advance_each(edit metrics: Map<Text, Metric>, now: ClockTime) {
  claim every name: Text { metrics.has(name) == (old metrics).has(name) }
  claim every name, metric in metrics {
    (old metrics).get(name) is some(before) and metric.is_what_remains_of(before, now)
  }

  for _, edit metric in metrics { metric.advance(now) }
}

// Every call that uses the metrics begins with this, so periods end without a timer.
fn Collector.advance(edit self, now: ClockTime) {
  // **Expiry.** Time drops just the periods that are too old, and leaves the rest as they were.
  claim every name: Text {
    identical(@active_periods(name), (old self).left_at(name, now))
  }

  claim @now == max(old @now, now)

  is_new_period = now.round_down(@policy.period) > @now
  @now = max(@now, now)
  if not is_new_period {
    prove every _, metric in @metrics { metric.is_what_remains_of(metric, now) } by {
      metric.none_is_too_old(now)
    }

    return
  }

  prove every name, metric in @metrics {
    if metric.expires <= now { (old self).left_at(name, now).size == 0 }
  } by {
    metric.all_are_too_old(now)
  }

  // Forgetting comes first, so that no metric has to step through more periods than it keeps.
  @metrics.retain((_, metric) => now < metric.expires)
  advance_each(edit @metrics, now)
}

spec fn Collector.open_total(self, name: Text) -> Int {
  @metrics.get(name)?.open.series.total else 0
}

spec fn Collector.open_count(self, name: Text, label: Label) -> Int {
  if @metrics.get(name) is some(metric) { metric.open.series.count_with(label) } else { 0 }
}

fn Collector.record(edit self, increment: Increment) fails Refusal {
  // **Isolation.** An increment touches no other metric, whatever it sets off in its own.
  claim every other: Text {
    other == increment.metric or identical(@metrics.get(other), (old @metrics).get(other))
  }

  // It's counted exactly once, or not at all, and a known metric is only refused for its own total.
  spec before = old @open_total(increment.metric)
  spec has_place =
    (old @metrics).has(increment.metric) or old @metrics.size < old @policy.max_metrics
  claim succeeds == (has_place and before + increment.amount <= max_count)
  claim @open_total(increment.metric) == if succeeds { before + increment.amount } else { before }

  // It's counted under its own labels, apart from those that were removed.
  claim if succeeds {
    every label: Label {
      added = if increment.labels.has(label) { increment.amount } else { 0 }
      @metrics[increment.metric].open.hides(label.name)
        or @open_count(increment.metric, label)
          == (old self).open_count(increment.metric, label) + added
    }
  }

  if @metrics.size >= @policy.max_metrics and not @metrics.has(increment.metric) {
    fail :too_many_metrics
  }

  edit metric = @metrics.get_or_insert_by(increment.metric, () => Metric(@policy, @key, @now))
  if not metric.open.series.has_room_for(increment.amount) { fail :overflow }
  metric.add(increment.labels, increment.amount, @now)
}

pub fn Collector.record_batch(edit self, batch: Batch, now: ClockTime) {
  @advance(now)
  @lines.malformed += batch.malformed
  for increment in batch.increments {
    @record(increment) catch refusal {
      match refusal {
        :too_many_metrics => @lines.too_many_metrics += 1
        :overflow => @lines.overflow += 1
      }

      continue
    }

    @lines.counted += 1
  }
}

// For a batch that there's no memory for. Old periods still expire, which is what frees some.
pub fn Collector.refuse_batch(edit self, batch: Batch, now: ClockTime) {
  @advance(now)
  @lines.malformed += batch.malformed
  @lines.out_of_memory += batch.increments.size
}

pub fn Collector.history(edit self, metric: Str, now: ClockTime) -> History? {
  // **History.** A reader gets each period with an increment, once and whole, unless it's too old.
  claim identical(active(result else []), (old self).left_at(metric, now))

  @advance(now)
  (try @metrics.get(metric)).history()
}

pub fn Collector.estimates(edit self, metric: Str, now: ClockTime) -> List<Estimate>? {
  @advance(now)
  (try @metrics.get(metric)).estimates()
}

pub fn Collector.name_sizes(self) -> List<Size> { @metrics.map((name, _) => name.size) }

pub fn Collector.summaries(edit self, now: ClockTime) -> List<Summary> {
  @advance(now)
  @metrics.map((name, metric) => Summary {
    metric: name,
    series: metric.open.series.counts.size,
    removed: metric.open.removals.size,
  })
}

pub fn Collector.stats(self) -> Stats { @lines }
