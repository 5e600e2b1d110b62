// Every metric that the server knows. It's edited in place, where a panic would end the process.
must only panic explicitly

import ./statsd { Batch, Count, Increment }

pub shared port Shared = Collector { record_batch, total }

pub type Collector { max_metrics: Size, totals: Map<Text, Count> = Map() }

// Why an increment wasn't counted.
pub type Refusal = too_many_metrics | overflow

pub fn Collector.new(max_metrics: Size) -> Collector { Collector { max_metrics } }

fn Collector.record(edit self, increment: Increment) fails Refusal {
  if @totals.size >= @max_metrics and not @totals.has(increment.metric) { fail :too_many_metrics }
  edit total = @totals.get_or_insert(increment.metric, 0)
  total = Count.of(total + increment.amount) else fail :overflow
}

pub fn Collector.record_batch(edit self, batch: Batch) {
  // UDP has no reply in which to report a refusal.
  for increment in batch.increments {
    @record(increment) catch _ {}
  }
}

pub fn Collector.total(self, metric: Str) -> Count? { @totals.get(metric) }
