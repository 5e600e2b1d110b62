// Every metric that the server knows. It's edited in place, where a panic would end the process.
must only panic explicitly

part collector_rules

import ./exactness { stands_for }
import ./metric { History, Metric, Removed, Stretches, active, are_singles, still_kept }
import ./period { Period }
import ./policy { ClockTime, Policy }
import ./selection { Selection }
import ./series { max_count }
import ./statsd { Batch, Increment }
import ./watcher { Estimate, HashKey }

pub shared port Shared = Collector {
  record_batch,
  refuse_batch,
  history,
  stretches,
  estimates,
  name_sizes,
  summaries,
  stats,
}

// What became of every line that arrived. UDP has no reply in which to report a refusal.
pub data Stats {
  counted: i128 = 0,
  malformed: i128 = 0,
  too_many_metrics: i128 = 0,
  overflow: i128 = 0,
  out_of_memory: i128 = 0,
}

// One metric's open period.
pub data Summary { metric: Text, series: Size, removed: Removed }

pub type Collector {
  policy: Policy,
  key: HashKey,
  now: ClockTime,
  metrics: Map<Text, Metric> = Map(),
  lines: Stats = Stats {},
}
  // Every metric follows the operator's policy. A silent one's open period is in the past.
  claim every _, metric in @metrics { metric.policy == @policy and metric.open.start <= @now }
  claim every _, metric in @metrics { metric.is_trimmed(@now) }

// Why an increment wasn't counted.
type Refusal = too_many_metrics | overflow

pub fn Collector.new(policy: Policy, key: HashKey, now: ClockTime) -> Collector {
  Collector { policy, key, now }
}

fn drop_old_periods(edit metrics: Map<Text, Metric>, now: ClockTime) {
  proved require every _, metric in metrics { now < metric.expires() }
  claim every name: Text { metrics.has(name) == (old metrics).has(name) }
  claim every name, metric in metrics {
    (old metrics).get(name) is some(before)
      and metric.is_part_of(before)
      and metric.is_trimmed(now)
      and identical(metric.left_at(now), before.left_at(now))
  }

  for _, edit metric in metrics { metric.drop_old_periods(now) }
}

// Every call that uses any period begins with this, so periods expire without a timer. A metric
// only gets its new periods with its next increment, since memory has been checked by then.
fn Collector.advance(edit self, now: ClockTime) {
  // **Expiry.** Time drops just the periods that are too old, and leaves the rest as they were.
  claim @has_only_aged(old self, now)

  // A metric isn't forgotten until it has been silent for a whole period.
  claim every name, metric in old @metrics {
    if now < metric.open.end + @policy.period { @metrics.has(name) }
  }

  is_new_period = now.round_down(@policy.period) > @now
  @now = max(@now, now)
  if not is_new_period {
    prove every _, metric in @metrics { metric.is_trimmed(now) } by {
      metric.none_expires_within_a_period(old @now, now)
    }

    return
  }

  prove every name, metric in @metrics {
    if metric.expires() <= now { (old self).left_at(name, now).size == 0 }
  } by {
    metric.all_are_too_old(now)
  }

  @metrics.retain((_, metric) => now < metric.expires())
  drop_old_periods(edit @metrics, now)
}

fn Collector.record(edit self, increment: Increment) fails Refusal {
  // **Isolation.** An increment touches no other metric, whatever it sets off in its own.
  claim every other: Text {
    other == increment.metric or identical(@metrics.get(other), (old @metrics).get(other))
  }

  // It's counted exactly once, or not at all, and a known metric is only refused for its own total.
  spec before = old @open_total(increment.metric)
  spec has_place =
    (old @metrics).has(increment.metric) or old @metrics.size < old @policy.max_metrics
  claim succeeds == (has_place and before + increment.amount <= max_count)
  claim @open_total(increment.metric) == if succeeds { before + increment.amount } else { before }

  // It's counted under its own labels, apart from those that were removed.
  claim if succeeds {
    every selection: Selection {
      added = if selection.picks(increment.labels) { increment.amount } else { 0 }
      not selection.is_shown_by(@metrics[increment.metric].open.value)
        or @open_amount(increment.metric, selection)
          == (old self).open_amount(increment.metric, selection) + added
    }
  }

  // What becomes of its metric depends on nothing else in the collector.
  claim if has_place {
    @is_current(increment.metric)
      and (old self).metric_or_new(increment.metric) is some(metric)
      and identical(@metrics.get(increment.metric), after_one(metric, increment, @now))
  } else {
    identical(@metrics, old @metrics)
  }

  claim @metrics.size >= old @metrics.size

  if @metrics.size >= @policy.max_metrics and not @metrics.has(increment.metric) {
    fail :too_many_metrics
  }

  edit metric = @metrics.get_or_insert_by(increment.metric, () => Metric(@policy, @key, @now))
  metric.advance(@now)

  // Its open period is now the present one, which adding to it doesn't change.
  prove @now < metric.open.end
  if not metric.open.series.has_room_for(increment.amount) { fail :overflow }
  metric.add(increment.labels, increment.amount, @now)
}

fn Collector.record_each(edit self, increments: [Increment]) {
  claim every name: Text { @has_recorded(old self, name, increments) }
  claim @lines.sum() == old @lines.sum() + increments.size

  for at, increment in increments {
    invariant every name: Text { @has_recorded(old self, name, increments[..at]) }
    invariant @lines.sum() == old @lines.sum() + at  // Each one is either counted or refused.

    @record(increment) catch refusal {
      match refusal {
        :too_many_metrics => @lines.too_many_metrics += 1
        :overflow => @lines.overflow += 1
      }

      continue
    }

    @lines.counted += 1
  }
}

pub fn Collector.record_batch(edit self, batch: Batch, now: ClockTime) {
  // **Batches.** Each metric ends up just as if it had been alone, with only its own lines.
  claim (old self).advanced(now) is some(before)
    and every name: Text { @has_recorded(before, name, batch.increments) }

  // STATS has each line once.
  claim @lines.sum() == old @lines.sum() + batch.increments.size + batch.malformed

  @advance(now)
  @record_each(batch.increments)
  @lines.malformed += batch.malformed
}

// For a batch that there's no memory for. Old periods still expire, which is what frees some.
pub fn Collector.refuse_batch(edit self, batch: Batch, now: ClockTime) {
  claim @has_only_aged(old self, now)
  claim @lines.sum() == old @lines.sum() + batch.increments.size + batch.malformed

  @advance(now)
  @lines.malformed += batch.malformed
  @lines.out_of_memory += batch.increments.size
}

pub fn Collector.history(edit self, metric: Str, now: ClockTime) -> History? {
  // **History.** A reader gets each period with an increment, once and whole, unless it's too old.
  claim identical(active(result else []), (old self).left_at(metric, max(old @now, now)))
  claim if result is some(periods) { periods.last()?.start == @now.round_down(@policy.period) }
  claim @has_only_aged(old self, now)

  // No silent period is left out.
  claim if result is some(periods) {
    are_singles(periods, @policy, @now.round_down(@policy.period) + @policy.period)
      and periods.first()?.start == @metrics.get(metric)?.stretches_at(@now).all.first()?.start
  }

  @advance(now)
  (try @metrics.get(metric)).history_at(@now)
}

pub fn Collector.stretches(edit self, metric: Str, now: ClockTime) -> Stretches? {
  claim identical(active(result?.all else []), (old self).left_at(metric, max(old @now, now)))
  claim if result is some(kept) { kept.all.last()?.start == @now.round_down(@policy.period) }
  claim @has_only_aged(old self, now)

  // **Restoring.** Even if the metric is silent, the reader sees each label come back on time.
  claim if result is some(kept) {
    @metrics.get(metric) is some(stored)
      and stored.restores_on_time(kept.all)
      and stored.caught_up(@now).shows_all_that_is_kept(kept.all)
  }

  @advance(now)
  (try @metrics.get(metric)).stretches_at(@now)
}

pub fn Collector.estimates(edit self, metric: Str, now: ClockTime) -> List<Estimate>? {
  claim @has_only_aged(old self, now)

  @advance(now)
  (try @metrics.get(metric)).estimates(@now)
}

pub fn Collector.name_sizes(self) -> List<Size> { @metrics.map((name, _) => name.size) }

pub fn Collector.summaries(edit self, now: ClockTime) -> List<Summary> {
  claim @has_only_aged(old self, now)

  // Each metric is listed with the removals that are in force now, even if it's silent.
  claim result.map(summary => summary.metric) == @metrics.keys()
  claim every summary in result {
    if @metrics.get(summary.metric) is some(stored) {
      summary.removed.count() == stored.caught_up(@now).open.removals.size
    }
  }

  @advance(now)
  @metrics.map((name, metric) => Summary {
    metric: name,
    series: metric.series_count(@now),
    removed: metric.removed(@now),
  })
}

pub fn Collector.stats(self) -> Stats { @lines }
