// Which label is removed, for too many series or too many names, and what a reader is told of it.
import tasks
import server/scenarios
import /src/main { with_server }
import ./client { ask, emit, emit_each, next_period, reply_to, total }
import ./lines { eu_orders }

with scenarios

test "a reader can see how many values each label takes" {
  with_server("", () => {
    _ = next_period()
    emit("orders:1|c|#region:eu\norders:1|c|#region:us")
    _ = next_period()
    emit("orders:1|c|#region:eu,order:1\norders:1|c|#region:us,order:1")
    expect ask("LABELS orders") == ["label order values=1 new=1", "label region values=2 new=0"]
    expect reply_to("LABELS visits") == "ERR unknown_metric\n"
  })
}

test "a query by a removed label says which periods can't be broken down" {
  with_server("--allowance 5", () => {
    _ = next_period()
    emit("orders:7|c|#region:us,order:x")
    second = next_period()
    emit_each("orders", eu_orders(0, 50))
    third = next_period()
    emit_each("orders", eu_orders(50, 53))
    expect total("orders BY region") == ["total 60", `value "eu" 53`, `value "us" 7`, "unlabeled 0"]
    expect total("orders BY order") == [
      "total 60",
      `value "x" 7`,
      "unlabeled 0",
      "folded {second} {third} 50",
      "folded {third} {third + 1m} 3",
    ]
  })
}

test "a reader is told why each label was removed" {
  with_server("--allowance 40", () => {
    start = next_period()
    emit_each("orders", eu_orders(0, 50))
    emit_each("orders", List.filled_by(40, i => "cart_{i}"))
    [removed, crowded] = ask("EXPLAIN orders") else panic("there should be two lines")
    expect removed.starts_with("removed order at=")
    expect removed.ends_with(" values=41 new=41 series=41 allowance=40 merged=1 restored=no")
    expect crowded.starts_with("crowded cart_30 at=")
    expect crowded.ends_with(" limit=32 until={start + 1m}")
    expect total("orders BY cart_39")
      == ["total 90", "unlabeled 0", "folded {start} {start + 1m} 90"]
    expect reply_to("EXPLAIN visits") == "ERR unknown_metric\n"
  })
}

test "an explosion doesn't cost another metric the same label" {
  with_server("--allowance 5", () => {
    emit("refunds:1|c|#order:1")
    emit_each("orders", eu_orders(0, 50))
    emit("refunds:2|c|#order:2")
    expect total("refunds BY order") == ["total 3", `value "2" 2`, `value "1" 1`, "unlabeled 0"]
  })
}

test "a busy metric keeps its removals and its place, even if only one period is kept" {
  with_server("--allowance 5 --keep 1 --max-metrics 1", () => {
    _ = next_period()
    emit_each("orders", eu_orders(0, 50))
    second = next_period()
    emit("refunds:1|c")
    emit_each("orders", eu_orders(50, 52))
    expect total("orders BY order") == ["total 2", "unlabeled 0", "folded {second} {second + 1m} 2"]
  })
}

test "a reader can list the metrics" {
  with_server("--allowance 5", () => {
    expect ask("METRICS") == []
    emit("refunds:1|c|#order:1\nrefunds:1|c|#order:2")
    emit_each("orders", eu_orders(0, 50))
    expect ask("METRICS")
      == ["metric orders series=1 removed=1", "metric refunds series=2 removed=0"]
  })
}

test "a reader never sees half of a fold" {
  with_server("--allowance 5", () => {
    emit_each("orders", eu_orders(0, 4))
    simulate(only: [], () => tasks.each_index(4, i => {
      if i < 2 {
        return emit_each("orders", eu_orders(4 + 4 * i, 8 + 4 * i), "sender-{i}")
      }

      seen = total("orders BY region", "reader-{i}")
      expect [4, 8, 12].any(n => seen == ["total {n}", "value \"eu\" {n}", "unlabeled 0"])
    }))

    expect total("orders") == ["total 12"]
  })
}

test "a reader with a filter sees all of a fold or none of it" {
  with_server("--allowance 5", () => {
    start = next_period()
    emit_each("orders", eu_orders(0, 4))
    simulate(only: [], () => tasks.each_index(4, i => {
      if i < 2 {
        return emit_each("orders", eu_orders(4 + 4 * i, 8 + 4 * i), "sender-{i}")
      }

      seen = total(`orders WHERE order IS "1" BY region,order EVERY 1m`, "reader-{i}")
      expect seen == ["total 1", `value "eu" "1" 1`, "unlabeled 0"]
        or [8, 12].any(n => seen == ["total 0", "unlabeled 0", "unknown {start} {start + 1m} {n}"])
    }))
  })
}
