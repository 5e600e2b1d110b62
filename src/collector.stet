// Every metric that the server knows. It's edited in place, where a panic would end the process.
must only panic explicitly

import ./series { SeriesSet }
import ./statsd { Batch, Increment }

pub shared port Shared = Collector { record_batch, series_of }

pub type Collector { max_metrics: Size, metrics: Map<Text, SeriesSet> = Map() }

// Why an increment wasn't counted.
pub type Refusal = too_many_metrics | overflow

pub fn Collector.new(max_metrics: Size) -> Collector { Collector { max_metrics } }

fn Collector.record(edit self, increment: Increment) fails Refusal {
  if @metrics.size >= @max_metrics and not @metrics.has(increment.metric) { fail :too_many_metrics }
  edit metric = @metrics.get_or_insert_by(increment.metric, () => SeriesSet())
  if not metric.has_room_for(increment.amount) { fail :overflow }
  metric.add(increment.labels, increment.amount)
}

pub fn Collector.record_batch(edit self, batch: Batch) {
  // UDP has no reply in which to report a refusal.
  for increment in batch.increments {
    @record(increment) catch _ {}
  }
}

pub fn Collector.series_of(self, metric: Str) -> SeriesSet? { @metrics.get(metric) }
