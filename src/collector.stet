// Every metric that the server knows. It's edited in place, where a panic would end the process.
must only panic explicitly

import ./metric { History, Metric }
import ./policy { Policy }
import ./statsd { Batch, Increment }
import ./watcher { Estimate, HashKey }

pub shared port Shared = Collector { record_batch, history, estimates }

pub type Collector { policy: Policy, key: HashKey, now: Moment, metrics: Map<Text, Metric> = Map() }

// Why an increment wasn't counted.
pub type Refusal = too_many_metrics | overflow

pub fn Collector.new(policy: Policy, key: HashKey, now: Moment) -> Collector {
  Collector { policy, key, now }
}

// Every call of the port begins with this, so periods end without a timer.
fn Collector.advance(edit self, now: Moment) {
  is_new_period = now.round_down(@policy.period) > @now
  @now = max(@now, now)
  if not is_new_period { return }

  // Forgetting comes first, so that no metric has to step through more periods than it keeps.
  @metrics.retain((_, metric) => now < metric.expires)
  for _, edit metric in @metrics { metric.advance(@policy, now) }
}

fn Collector.record(edit self, increment: Increment) fails Refusal {
  if @metrics.size >= @policy.max_metrics and not @metrics.has(increment.metric) {
    fail :too_many_metrics
  }

  edit metric = @metrics.get_or_insert_by(increment.metric, () => Metric(@policy, @key, @now))
  if not metric.open.series.has_room_for(increment.amount) { fail :overflow }
  metric.add(increment.labels, increment.amount, @policy, @now)
}

pub fn Collector.record_batch(edit self, batch: Batch, now: Moment) {
  @advance(now)

  // UDP has no reply in which to report a refusal.
  for increment in batch.increments {
    @record(increment) catch _ {}
  }
}

pub fn Collector.history(edit self, metric: Str, now: Moment) -> History? {
  @advance(now)
  (try @metrics.get(metric)).history()
}

pub fn Collector.estimates(edit self, metric: Str, now: Moment) -> List<Estimate>? {
  @advance(now)
  (try @metrics.get(metric)).estimates()
}
