// Runs the built server on real sockets, to see what it does at its limits. Each scenario has a
// server of its own, and they run one at a time.
import tasks
import ./client { Client, check, wait_for_next_period, with_server }
import ./labels { numbered, wide_labels }

// A million series would take hundreds of megabytes.
fn a_million_orders(edit client: Client) {
  client.send(100, i => "refunds:1|c|#order:{i}")
  client.send(1_000_000, i => "orders:1|c|#region:r{i % 2},order:{i}")
  by_region = client.ask("TOTAL orders BY region")
  check(by_region[0] == "total 1000000", "the total")
  check(by_region[2..] == [`value "r0" 500000`, `value "r1" 500000`, "unlabeled 0"], "the regions")
  check(client.ask("TOTAL orders BY order")[3].starts_with("folded "), "the folded period")
  check(client.ask("EXPLAIN orders")[0].starts_with("removed order "), "the explanation")
  check(client.ask("TOTAL refunds BY order").size == 103, "the other metric's detail")

  client.send(200_000, i => "carts:1|c|#cart_{i}")
  check(client.ask("TOTAL carts")[0] == "total 200000", "the total under a flood of names")
}

// The largest allowance, with lines of the largest size, and with the most labels running away.
fn the_largest_inputs(edit client: Client) {
  client.send(10_000, i => "long:1|c|#url:{i}".pad_end(2048, 'x'))
  check(client.ask("TOTAL long BY url").size == 10_003, "the longest values")

  client.send(20_001, i => "wide:1|c|#{wide_labels(numbered(32), i.zero_pad(58))}")
  check(client.ask("TOTAL wide")[0] == "total 20001", "the total of the widest series")
  check(client.ask("EXPLAIN wide").size == 32, "the removal of every label")

  client.send(99_998, i => "m{i}:1|c")
  check(client.ask("METRICS").size == 100_000, "the most metrics")
}

// Near the longest argument that Linux passes on. Only the first 31 names are sent.
fn many_protected_names() -> Text { numbered(20_000).join(",") }

// The largest folds, with protected labels that just fit and with some that don't.
fn the_most_protected_labels(edit client: Client) {
  labels = List.filled_by(10_001, i => wide_labels(numbered(31), i.zero_pad(58)))
  client.send(20_000, i => "fits:1|c|#{labels[i % 10_000]},order:{i}")
  check(client.ask("EXPLAIN fits").size == 1, "the one label that wasn't protected")
  check(client.ask("TOTAL fits BY l30").size == 10_003, "the values of a protected label")

  client.send(10_001, i => "over:1|c|#{labels[i]},region:eu")
  check(client.ask("EXPLAIN over").size == 31, "the removal of protected labels that don't fit")
  check(client.ask("TOTAL over BY region")[2] == `value "eu" 10001`, "the label that could stay")

  // There's only room for these if they share the names.
  client.send(99_998, i => "m{i}:1|c")
  check(client.ask("METRICS").size == 100_000, "the most metrics with protected labels")
}

// Every label but the suspect is on trial, and is counted both ways up to the largest allowance. A
// query of a silent metric copies those counts.
fn the_largest_trials(edit client: Client) {
  labels = List.filled_by(10_001, i => "region:eu," + wide_labels(numbered(31), "{i}"))
  for metric in 0..2 {
    wait_for_next_period(3s)
    client.send(labels.size, i => "m{metric}:1|c|#{labels[i]}")
  }

  wait_for_next_period(3s)
  client.send(2 * labels.size, i => "m{i % 2}:1|c|#{labels[i / 2]}")
  wait_for_next_period(3s)
  check(client.stat("out_of_memory") == 0, "the room for the largest trials")
  check(
    client.ask("METRICS") == ["metric m0 series=0 removed=31", "metric m1 series=0 removed=31"],
    "the metrics with the largest trials",
  )
  check(client.ask("EXPLAIN m0").size == 31, "the removals with the largest trials")
}

// The open period takes half of the memory, so neither a query nor a fold has room to copy it.
fn a_large_open_period(edit client: Client) {
  padding = wide_labels(numbered(30), "", width: 64)
  client.send(10_000, i => "wide:1|c|#trace:{i},url:{i},{padding}")
  check(client.ask("TOTAL wide")[0] == "total 10000", "the total of a large open period")
  check(client.ask("EXPLAIN wide").is_empty(), "the explanation of a large open period")

  request = "TOTAL wide BY region"
  for _ in 0..20 {
    client.tcp.add("{request}\n".bytes)
    _ = tasks.sleep(1ms)
    client.post(["wide:0|c|#trace:0,url:0,{padding}"])
    client.lines_sent += 1
    check(client.read_reply(request)[2] == "unlabeled 10000", "a breakdown while increments arrive")
  }

  client.send(1, _ => "wide:1|c|#trace:last,url:last,{padding}")
  check(client.ask("TOTAL wide")[0] == "total 10001", "the total after a large fold")
  check(client.ask("EXPLAIN wide").size == 2, "the removals of a large fold")
}

// The series have 20 MB of one value between them, but the reply has it once, and so has room.
fn a_value_that_many_series_share(edit client: Client) {
  url = "x".repeat(2000)
  client.send(10_000, i => "visits:1|c|#host:{i},url:{url}")
  check(client.ask("TOTAL visits BY url")[2] == "value \"{url}\" 10000", "a shared value's count")
}

// Sends twice what 64 MB can hold, and returns how many lines were counted for each of 100 metrics.
fn fill_memory(edit client: Client) -> List<Int> {
  var counted = List.filled(100, 0)
  refused_before = client.stat("out_of_memory")
  for i in 0..2000 {
    counted_before = client.stat("counted")
    client.send(30, n => "m{i % 100}:3|c|#region:eu,url:{i}-{n}".pad_end(2048, 'x'))
    counted[i % 100] += client.stat("counted") - counted_before
  }

  refused = client.stat("out_of_memory") - refused_before
  check(refused > 0 and refused + counted.sum() == 60_000, "the refusals")
  check(counted.sum() * 2048 > 24 << 20, "how much was counted before the refusals")
  counted
}

fn check_totals(client: Client, counted: [Int]) {
  for metric, lines in counted {
    by_region = client.ask("TOTAL m{metric} BY region")
    check(by_region[0] == "total {3 * lines}", "a total while memory is short")
    check(by_region[2..] == ["value \"eu\" {3 * lines}", "unlabeled 0"], "its breakdown")
  }
}

// Tries an increment until it's counted. A query would expire old periods too, so this makes none.
fn wait_for_memory(edit client: Client) {
  counted_before = client.stat("counted")
  deadline = Clock.monotonic() + 60s
  while client.stat("counted") == counted_before {
    check(Clock.monotonic() < deadline, "counting never resumed")
    _ = tasks.sleep(100ms)
    client.send_datagram(["probe:1|c"])
  }
}

// While increments are refused, totals equal what was counted. Counting resumes as periods expire.
fn too_little_memory(edit client: Client) {
  counted = fill_memory(edit client)
  check_totals(client, counted)

  wait_for_memory(edit client)
  check(client.ask("TOTAL probe")[0] == "total 1", "the total once counting resumed")

  // When all of the flood has expired, there's room for another.
  deadline = Clock.monotonic() + 60s
  while client.ask("METRICS").size > 1 {
    check(Clock.monotonic() < deadline, "the flood never expired")
    _ = tasks.sleep(100ms)
  }

  counted_again = fill_memory(edit client)
  check_totals(client, counted_again)
}

// Each datagram has a line for every metric, so all of their sketches grow in the same one.
fn metrics_that_grow_in_step(edit client: Client) {
  one_letter_names = List.filled_by(32, n => n.to_radix(32, 1))
  for value in 0..600 {
    labels = wide_labels(one_letter_names, "{value}")
    client.send(270, metric => "m{metric}:1|c|#{labels}")
  }

  check(client.stat("out_of_memory") > 0, "the refusals of metrics that grow in step")
  check(client.ask("METRICS").size == 270, "the metrics that grew in step")
}

// Each metric is sent once, as when the order number is in its name, and then only time passes.
fn metrics_that_fall_silent(edit client: Client) {
  client.send(100_000, i => "order_{i}:1|c")
  check(client.stat("out_of_memory") > 0, "the refusals of metrics that fall silent")
  for _ in 0..4 {
    _ = tasks.sleep(1s)
    check(client.ask("TOTAL order_0")[0] == "total 1", "the total of a silent metric")
  }
}

fn main() {
  // The spec's own example: a runaway label is folded, and costs little memory.
  with_server([], "64M", client => a_million_orders(edit client))

  // The largest inputs that the options allow are counted and folded.
  with_server(
    ["--allowance", "10000", "--max-metrics", "100000"],
    "1G",
    client => the_largest_inputs(edit client),
  )
  with_server(
    ["--allowance", "10000", "--max-metrics", "100000", "--period", "24h"]
      + ["--protect", many_protected_names()],
    "1G",
    client => the_most_protected_labels(edit client),
  )
  with_server(
    ["--allowance", "10000", "--period", "3s", "--calm", "100"],
    "64M",
    client => the_largest_trials(edit client),
  )

  // A reader is answered, though its metric takes much of the memory.
  with_server(
    ["--allowance", "10000", "--period", "24h"],
    "64M",
    client => a_large_open_period(edit client),
  )
  with_server(
    ["--allowance", "10000"],
    "64M",
    client => a_value_that_many_series_share(edit client),
  )

  // Traffic that doesn't fit the memory is refused, and the server goes on answering.
  with_server(["--period", "1s", "--keep", "20"], "64M", client => too_little_memory(edit client))
  with_server(
    ["--allowance", "1", "--period", "24h"],
    "64M",
    client => metrics_that_grow_in_step(edit client),
  )
  with_server(
    ["--period", "1s", "--max-metrics", "100000"],
    "64M",
    client => metrics_that_fall_silent(edit client),
  )
}
