// What becomes of a metric's removals and its labels' places while nothing is sent to it.
import server/scenarios
import /src/main { with_server }
import ./client { ask, emit, emit_each, removals, send_periods }
import ./lines { removal, with_values }

with scenarios

const three_runaways: List<Text> = ["a:1,b:1,c:1", "a:2,b:2,c:2"]

fn runaway_removal(label: Str, restored: Moment) -> Text {
  removal(label, values: 2, allowance: 1, merged: 1, restored: restored)
}

test "labels come back one in each silent period, the protected one first" {
  with_server("--allowance 1 --calm 2 --protect c", () => {
    periods = send_periods(1, _ => three_runaways)
    for (period, removed) in [(3, 3), (4, 2), (5, 1), (6, 0)] {
      periods.wait_for(period)
      expect ask("METRICS") == ["metric m series=0 removed={removed}"]
    }

    expect removals() == [
      runaway_removal("a", periods.start(5)),
      runaway_removal("b", periods.start(6)),
      runaway_removal("c", periods.start(4)),
    ]
  })
}

test "a removal that ended in a silence is explained while a period that it affects is kept" {
  with_server("--allowance 1 --calm 1 --keep 6", () => {
    periods = send_periods(1, _ => three_runaways)
    periods.wait_for(6)
    emit("m:1|c")
    a = runaway_removal("a", periods.start(3))
    b = runaway_removal("b", periods.start(4))
    c = runaway_removal("c", periods.start(5))

    periods.wait_for(7)
    expect removals() == [a, b, c]
    periods.wait_for(8)
    expect removals() == [b, c]
    periods.wait_for(9)
    expect removals() == [c]
    expect ask("TOTAL m BY c") == ["total 1", "span {periods.span(4, 9)}", "unlabeled 1"]
    periods.wait_for(10)
    expect removals() == []
  })
}

test "a regular label keeps its place for the next period, but not through a silent one" {
  with_server("", () => {
    periods = send_periods(2, _ => ["r:x"])
    (flooded, crowded_out) = each((3, "n31"), (4, "r"))
    periods.wait_for(flooded)
    emit_each("m", [List.filled_by(32, i => "n{i.zero_pad(2)}").join(","), "r:x"])
    expect removals() == ["crowded {crowded_out} limit=32 until={periods.start(flooded + 1)}"]
  })
}

test "a metric that's forgotten loses its removals too" {
  with_server("--allowance 1 --keep 2 --calm 9", () => {
    periods = send_periods(1, _ => with_values("a", "1 2"))
    periods.wait_for(3)
    emit_each("m", ["a:3"])
    expect removals() == []
    expect ask("TOTAL m BY a")
      == ["total 1", "span {periods.span(3)}", `value "3" 1`, "unlabeled 0"]
  })
}
