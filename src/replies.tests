// Compares what a reader is told with what the model says, word for word, under many policies.
import random
import ./collector { Collector }
import ./model { Model }
import ./policy { Policy }
import ./reply_memory { expect_fair_reservation }
import ./request { StepLength }
import ./statsd
import ./traffic { Name, Small, Step, batch_of }

type Few = Int where 1 <= it <= 4

data Choices {
  allowance: Few,
  minutes: Few,
  keep: Few,
  calm: Few,
  max_metrics: Few,
  protected: Small,
}

type Steps = List<Step> where it.size <= 24

fn protecting(names: Str) -> Frozen<Set<Text>> {
  Frozen.of(Set.of(names.words().map(name => copy name)))
}

fn Choices.policy(self) -> Policy {
  Policy {
    allowance: 2 * @allowance - 1,
    period: 1m * @minutes,
    keep: [1, 2, 4, 9][@keep - 1],
    calm: @calm,
    max_metrics: @max_metrics,
    protected: protecting(["", "l0", "l1 a9", "l0 l2 z29", "l0 l1 l2"][@protected]),
  }
}

fn framed(lines: [Text]) -> Text { "OK {lines.size}\n" + lines.map(line => "{line}\n").join("") }

// Time moves by half periods, so each end is sometimes inside a period and sometimes between two.
fn ranges_before(now: Moment, period: Duration) -> List<(Moment?, Moment?)> {
  [(none, none), (now - period, none), (none, now - period), (now - period * 2, now)]
}

// Each label is filtered alone and with others, and is in BY with and without a WHERE of its own.
const filtered_requests: List<Text> = [
  "",
  `WHERE l0 IS "1"`,
  `WHERE l1 NOT "1" "2" BY l0`,
  `WHERE l0 IS "0" "1" "3" WHERE l1 NOT "2" BY l2,l1`,
  `WHERE l2 IS "1" WHERE a9 NOT "" BY l0`,
  `WHERE z29 IS "" WHERE l0 NOT "2"`,
]

pub fn sum_of_lines(reply: Text, kinds: [Str]) -> Int {
  reply.lines()
    .filter(line => kinds.has(line.cut(' ').0))
    .sum(line => line.cut_last(' ').1?.to_int() else panic("{line} has no amount"))
}

fn compare_total(history: History?, plain: Model, query: TotalQuery) {
  expect history.map(kept => total(kept, query)) == plain.total(query).map(lines => framed(lines))
  kept = history else return
  expect_fair_reservation(kept, query)

  // These don't depend on the model's idea of which periods can answer.
  reply = total(kept, query)
  counted = sum_of_lines(reply, ["total"])
  expect counted <= plain.true_total(query) <= counted + sum_of_lines(reply, ["unknown"])
  expect query.by.is_empty() or sum_of_lines(reply, ["value", "unlabeled", "folded"]) == counted
  expect sum_of_lines(total(kept, TotalQuery { ..query, step: none }), ["total"]) == counted
}

// Compares the replies after each step, and returns the lines that EXPLAIN gave along the way.
fn compare(policy: Policy, steps: [Step]) -> Set<Text> {
  var now = Moment.from_seconds(1_800_000_000), explained = Set<Text>()
  var real = Collector(policy, [1; 16], now), plain = Model(policy, now)
  for step in steps {
    if step is :pause(half_periods) {
      now += policy.period * half_periods / 2
      plain.wait_until(now)
    } else {
      batch = batch_of(step.sent())
      real.record_batch(batch, now)
      for increment in batch.increments { plain.record(increment) }
    }

    // A query drops old periods, so this asks a copy, and leaves them for the next datagram.
    var asked = copy real
    expect metrics(asked.summaries(now)) == framed(plain.list_metrics())
    for metric in Name.all {
      expect asked.estimates(metric.name, now).map(found => labels(found))
        == plain.labels(metric.name).map(lines => framed(lines))
      history = asked.history(metric.name, now)
      explanation_lines = plain.explain(metric.name)
      expect asked.stretches(metric.name, now).map(kept => explain(kept))
        == explanation_lines.map(lines => framed(lines))
      explained.extend(explanation_lines else [])
      for names in ["l0", "l1", "l2", "a9", "l1,l0", "l2,a9,l0,l1"] {
        by = names.split(',').map(name => copy name)
        for (from, to) in ranges_before(now, policy.period) {
          compare_total(history, plain, TotalQuery { metric: metric.name, by, from, to })
        }
      }

      for clauses in filtered_requests {
        some(:total(query)) = request.parse("TOTAL {metric.name} {clauses}", policy.period)
          else panic("{clauses} was refused")
        for at, (from, to) in ranges_before(now, policy.period) {
          step_length = StepLength.of(policy.period * [2, 1, 3, 2][at])
          compare_total(history, plain, TotalQuery { ..query, from, to })
          compare_total(history, plain, TotalQuery { ..query, from, to, step: step_length })
        }
      }
    }
  }

  explained
}

test "breakdowns and explanations agree with the model" (choices: Choices, steps: Steps) {
  set_time_limit(120s)
  _ = compare(choices.policy(), steps)
}

fn draw_step(edit rng: random.Rng) -> Step {
  small = Small(rng.below(5))
  match rng.below(12) {
    0 => :flood_names(:orders, small)
    1 => :flood_values(:orders, small)
    2..=6 => :send(:orders, [Small(rng.below(3)), Small(rng.below(3)), Small(rng.below(2))], small)
    else => :pause(small)
  }
}

// Generated histories are short, and seldom get as far as a label's return after several periods.
test "long histories agree with the model, and meet crowding, removals and restorings" {
  set_time_limit(120s)
  policy = Policy {
    allowance: each(1, 3),
    period: 1m,
    keep: 6,
    calm: each(1, 2, 4),
    max_metrics: 1,
    protected: protecting(each("", "l0 l1")),
  }

  var rng = random.new(1)
  explained = compare(policy, List.filled_by(200, _ => draw_step(edit rng)))
  for sign in ["crowded ", "restored=no", "restored=2027"] {
    expect explained.any(line => line.contains(sign))
  }
}

// A label is left out, goes round a few values, or has `fresh` new ones among its `count`.
data Habit { count: Int, fresh: Int }

// Some increments that are sent in each period, with a habit for each of four labels.
data Stream { size: Int, habits: List<Habit> }

fn draw_stream(edit rng: random.Rng) -> Stream {
  size = 1 + rng.below(7)
  habits = List.filled_by(4, _ => match rng.below(8) {
    0..=3 => Habit { count: 0, fresh: 0 }
    4 | 5 => Habit { count: 1 + rng.below(size), fresh: 0 }
    6 => Habit { count: size, fresh: rng.below(size) }
    else => Habit { count: size, fresh: size }
  })

  Stream { size, habits }
}

fn Stream.lines(self, period: Int) -> List<Text> {
  List.filled_by(@size, i => {
    var line = "m:1|c|#"
    for label, habit in @habits {
      if habit.count == 0 { continue }
      line.add("l{label}:{if i < habit.fresh { period } else { 0 }}-{i % habit.count},")
    }

    line
  })
}

// Trades need traffic that lasts, so here it only changes by one stream at a time, with some
// pauses.
test "labels come back just when the model says, under steady and runaway traffic" {
  set_time_limit(120s)
  policy = Policy {
    allowance: each(5, 8),
    period: 1m,
    keep: 9,
    calm: each(1, 2, 3),
    max_metrics: 1,
    protected: protecting(each("", "l1", "l0 l3")),
  }

  var rng = random.new(u64(each(0..40))), now = Moment.epoch()
  var real = Collector(policy, [1; 16], now), plain = Model(policy, now)
  var streams = List.filled_by(3, _ => draw_stream(edit rng))
  for period in 1..=40 {
    if rng.below(3) == 0 { streams[rng.below(3)] = draw_stream(edit rng) }
    lines: List<Text> = match rng.below(12) {
      0 => []
      1 => ["m:1|c"]
      else => streams.flat_map(stream => stream.lines(period))
    }

    batch = statsd.parse_datagram(lines.join("\n"))
    real.record_batch(batch, now)
    for increment in batch.increments { plain.record(increment) }

    now += policy.period
    plain.wait_until(now)
    expect real.stretches("m", now).map(kept => explain(kept))
      == plain.explain("m").map(expected => framed(expected))
    expect metrics(real.summaries(now)) == framed(plain.list_metrics())
  }
}

test "the largest count in each of the most periods adds up" {
  policy = Policy { allowance: 1, period: 1s, keep: 1440, calm: 1, max_metrics: 1 }
  var real = Collector(policy, [1; 16], Moment.epoch())
  batch = statsd.parse_datagram("bytes:1000000000000000|c|#disk:a")
  for second in 0..=1440 { real.record_batch(batch, Moment.from_seconds(second)) }

  history = real.history("bytes", Moment.from_seconds(1440)) else []
  expect total(history, TotalQuery { metric: "bytes", by: ["disk"] }) == framed([
    "total 1440000000000000000",
    "span 1970-01-01T00:00:01.000Z 1970-01-01T00:24:01.000Z",
    `value "a" 1440000000000000000`,
    "unlabeled 0",
  ])
}
