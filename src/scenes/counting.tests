// What is counted or refused, and in which period.
import tasks
import server/scenarios { move_clock }
import /src/main { with_server }
import /src/series { max_count }
import ./client { ask, emit, next_period, reply_to, total }

with scenarios

test "increments add up to a total for each metric" {
  with_server("", () => {
    emit("orders:2|c\nnonsense\nrefunds:1|c")
    emit("orders:3|c")
    expect total("orders") == ["total 5"]
    expect total("refunds") == ["total 1"]
    expect reply_to("TOTAL visits") == "ERR unknown_metric\n"
  })
}

test "senders that write at once are all counted" {
  with_server("", () => {
    simulate(only: [], () => tasks.each_index(3, i => emit("orders:1|c", "sender-{i}")))
    expect total("orders") == ["total 3"]
  })
}

test "every line is accounted for, and a refused one changes no total" {
  with_server("--max-metrics 1", () => {
    emit("bytes:{max_count - 1}|c\nbytes:2|c\nbytes:1|c\nvisits:1|c\nbytes:1|g")
    expect total("bytes") == ["total {max_count}"]
    expect ask("STATS") == [
      "counted 2",
      "malformed 1",
      "too_many_metrics 1",
      "overflow 1",
      "out_of_memory 0",
      "dropped_datagrams 0",
    ]
  })
}

test "an amount over 10^15 is malformed, and only one that takes a total past that overflows" {
  with_server("", () => {
    emit("a:1000000000000001|c\nb:1000000000000000|c\nb:1|c")
    expect ask("STATS")[..4] == ["counted 1", "malformed 1", "too_many_metrics 0", "overflow 1"]
    expect reply_to("TOTAL a") == "ERR unknown_metric\n"
    expect total("b") == ["total 1000000000000000"]
  })
}

test "a full collector refuses new metrics, and keeps counting the others" {
  with_server("--max-metrics 1", () => {
    emit("orders:2|c\nrefunds:1|c\norders:3|c")
    expect total("orders") == ["total 5"]
    expect reply_to("TOTAL refunds") == "ERR unknown_metric\n"
  })
}

test "old periods are dropped, and a silent metric makes room for another" {
  with_server("--keep 2 --max-metrics 1", () => {
    _ = next_period()
    emit("orders:1|c")
    _ = next_period()
    emit("orders:10|c")
    expect total("orders") == ["total 11"]
    _ = next_period()
    expect total("orders") == ["total 10"]
    _ = next_period()
    emit("refunds:1|c")
    expect total("refunds") == ["total 1"]
    expect reply_to("TOTAL orders") == "ERR unknown_metric\n"
  })
}

test "setting the system's clock doesn't move the periods" {
  with_server("", () => {
    start = next_period()
    emit("orders:1|c")
    move_clock(each(-24h, 24h))
    emit("orders:1|c")
    expect ask("TOTAL orders") == ["total 2", "span {start} {start + 1m}"]
  })
}
