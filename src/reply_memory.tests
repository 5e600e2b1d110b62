import ./collector { Collector }
import ./policy { Policy }
import ./replies { metrics, sum_of_lines, total }
import ./series { max_count }
import ./statsd

// The bounds are written out, so that they don't move with the estimate's own numbers.
pub fn expect_fair_reservation(history: History, query: TotalQuery) {
  reply = total(history, query)
  sizes = reply.lines().filter(line => line.starts_with("value ")).map(line => line.size)
  steps = if query.step is none {
    0
  } else {
    reply.lines().count(line => line.starts_with("total "))
  }

  for_value_lines = for_total(history, query, [1; 16]) - 1024 * steps
  expect 3 * sizes.sum()
    <= for_value_lines
    <= sizes.sum(size => 128 + 4 * size + 32 * (query.by.size - 1))
}

test "the memory that's reserved for a reply covers a few copies of it, even with escapes" {
  policy = Policy { allowance: 9, period: 1m, keep: 1, calm: 1, max_metrics: 1 }
  var real = Collector(policy, [1; 16], Moment.epoch())
  name = "m".repeat(statsd.max_name_size)
  line = concat(["{name}:1|c|#url:", List.filled(1000, each(u8(1), '"', '\\', 'x'))])
  real.record_batch(statsd.parse_datagram(line), Moment.epoch())

  history = real.history(name, Moment.epoch()) else []
  query = TotalQuery { metric: name, by: ["url"] }
  expect for_total(history, query, [1; 16]) >= 3 * total(history, query).size
  expect for_metrics(real.name_sizes()) >= 4 * metrics(real.summaries(Moment.epoch())).size
}

test "the memory that's reserved for the most steps covers a few copies of their lines" {
  policy = Policy { allowance: 1, period: 1s, keep: 1440, calm: 1, max_metrics: 1 }
  var real = Collector(policy, [1; 16], Moment.epoch())
  batch = statsd.parse_datagram("m:500000000000000|c|#order:1\nm:500000000000000|c|#order:2")
  for second in 0..1440 { real.record_batch(batch, Moment.from_seconds(second)) }

  history = real.history("m", Moment.from_seconds(1439)) else []
  query = TotalQuery { metric: "m", by: ["order"], step: 1s }
  reply = total(history, query)
  expect reply.starts_with("OK 5760\n") and sum_of_lines(reply, ["folded"]) == 1440 * max_count
  expect for_total(history, query, [1; 16]) >= 4 * reply.size
}

// Each period gets the next 1,000 of this many values, which then start again.
fn rotating(values: Int, periods: Int) -> History {
  policy = Policy { allowance: 1000, period: 1s, keep: 300, calm: 3, max_metrics: 1 }
  var real = Collector(policy, [1; 16], Moment.epoch())
  for period in 0..periods {
    lines = List.filled_by(1000, i => "m:1|c|#d:{(1000 * period + i) % values}")
    real.record_batch(statsd.parse_datagram(lines.join("\n")), Moment.from_seconds(period))
  }

  real.history("m", Moment.from_seconds(periods)) else []
}

test "17,000 values that recur over 150 periods need no more memory than their reply does" {
  set_time_limit(120s)
  history = rotating(17_000, 150)
  query = TotalQuery { metric: "m", by: ["d"] }
  counts = List.filled_by(17_000, d => (if d < 14_000 { -9 } else { -8 }, "{d}")).sorted()
  lines = total(history, query).lines().map(line => copy line)
  expect lines[1] == "total 150000" and lines.last() == "unlabeled 0"
  expect lines[3..lines.size - 1] == counts.map(((count, d)) => "value \"{d}\" {-count}")
  expect for_total(history, query, [1; 16]) < 4 << 20
}

type Thousands = Int where 1 <= it <= 70

test "the memory that's reserved goes by the reply, however often its values recur" (
  thousands: Thousands,
  more_periods: Thousands,
) {
  set_time_limit(120s)
  once = rotating(1000 * thousands, thousands)
  again = rotating(1000 * thousands, thousands + more_periods)
  query = TotalQuery { metric: "m", by: ["d"] }
  expect for_total(again, query, [1; 16]) == for_total(once, query, [1; 16])
  expect_fair_reservation(again, query)
}
