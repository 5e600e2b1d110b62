// Which labels a fold keeps under `--protect`, and how a protected label comes back.
import server/scenarios
import /src/main { with_server }
import ./client { ask, emit_each, next_period, removals, send_periods, total }
import ./lines { crossed, removal, value_lines, with_values, zones }

with scenarios

const protecting = "--allowance 4 --calm 1 --protect pod,status"
const one_protected = "--allowance 4 --calm 1 --protect pod"

// The label has three values and `zone` has two, which makes one series more than the allowance.
fn five_series(name: Str, values: Str = "a b c") -> List<Text> {
  crossed(zones, with_values(name, values))[..5]
}

fn pods_and_statuses() -> List<Text> {
  crossed(with_values("pod", "a b"), with_values("status", "200 500"))
}

test "a fold passes over a protected label, which LABELS still ranks first" {
  with_server(protecting, () => {
    _ = next_period()
    emit_each("m", five_series("pod"))
    expect removals() == [removal("zone", values: 2, allowance: 4, merged: 3)]
    expect total("m BY pod")
      == ["total 5", `value "a" 2`, `value "b" 2`, `value "c" 1`, "unlabeled 0"]
    expect ask("LABELS m") == ["label pod values=3 new=3", "label zone values=2 new=2"]
  })
}

test "if one label isn't enough, those that fit with the protected ones are kept" {
  with_server(protecting, () => {
    _ = next_period()
    zoned = five_series("pod")
    emit_each("n", List.filled_by(5, i => "{zoned[i]},env:prod,order:{i + 1}"))
    expect removals("n") == [
      removal("order", values: 5, allowance: 4, merged: 3),
      removal("zone", values: 2, allowance: 4, merged: 3),
    ]
    expect total("n BY pod,env") == [
      "total 5",
      `value "a" "prod" 2`,
      `value "b" "prod" 2`,
      `value "c" "prod" 1`,
      "unlabeled 0",
    ]
  })
}

test "a metric without a protected label is folded as usual" {
  with_server(protecting, () => {
    _ = next_period()
    name = each("host", "Pod", "pods")
    emit_each("o", five_series(name))
    expect removals("o") == [removal(name, values: 3, allowance: 4, merged: 2)]
  })
}

test "a protected name may be repeated, or never sent" {
  with_server("--allowance 4 --protect {each("pod,pod", "{"a".repeat(200)},pod")}", () => {
    _ = next_period()
    emit_each("m", five_series("pod"))
    expect removals() == [removal("zone", values: 2, allowance: 4, merged: 3)]
  })
}

test "the last --protect counts, and its list may start with a dash" {
  with_server("--allowance 4 --protect zone --protect=-pod", () => {
    _ = send_periods(1, _ => five_series("-pod"))
    expect removals() == [removal("zone", values: 2, allowance: 4, merged: 3)]
  })
}

test "a protected label can be crowded out" {
  with_server(protecting, () => {
    start = next_period()
    emit_each("c", [List.filled_by(32, i => "a{i.zero_pad(2)}").join(","), "pod:a"])
    expect removals("c") == ["crowded pod limit=32 until={start + 1m}"]
    expect total("c BY pod") == ["total 2", "unlabeled 0", "folded {start} {start + 1m} 2"]
  })
}

test "protected labels may use the whole allowance" {
  with_server(protecting, () => {
    _ = next_period()
    emit_each("p", pods_and_statuses() + ["pod:a,status:200,zone:eu"])
    expect removals("p") == [removal("zone", values: 1, allowance: 4, merged: 4)]
  })
}

test "if the protected labels alone exceed the allowance, the highest ranked goes until it's calm" {
  with_server(protecting, () => {
    start = next_period()
    emit_each("p", (pods_and_statuses() + ["pod:c,status:200"]).map(labels => "{labels},env:prod"))
    expect removals("p") == [removal("pod", values: 3, allowance: 4, merged: 2)]
    expect total("p BY status,env")
      == ["total 5", `value "200" "prod" 3`, `value "500" "prod" 2`, "unlabeled 0"]
    expect total("p BY pod") == ["total 5", "unlabeled 0", "folded {start} {start + 1m} 5"]

    _ = next_period()
    back = next_period()
    expect removals("p") == [removal("pod", values: 3, allowance: 4, merged: 2, restored: back)]
  })
}

test "a protected label that can stay is kept before a lower ranked one that's unprotected" {
  with_server(protecting, () => {
    _ = next_period()
    emit_each("p", List.filled_by(5, i => "pod:{i},status:{i % 3},zone:{i % 2}"))
    expect removals("p") == [
      removal("pod", values: 5, allowance: 4, merged: 3),
      removal("zone", values: 2, allowance: 4, merged: 3),
    ]
  })
}

test "600 protected pods that a deploy renamed are kept, and its order number goes" {
  with_server("--protect pod", () => {
    _ = next_period()
    emit_each("http", List.filled_by(600, i => "pod:old{i.zero_pad(3)}"))
    _ = next_period()
    pods = List.filled_by(600, i => "pod:new{i.zero_pad(3)}")
    emit_each("http", pods)
    for round in 0..5 {
      emit_each("http", List.filled_by(600, i => "{pods[i]},order:{round}-{i}"))
    }

    expect removals("http") == [removal("order", values: 401, allowance: 1000, merged: 600)]
    expect total("http BY pod")
      == ["total 4200"]
        + List.filled_by(600, i => "value \"new{i.zero_pad(3)}\" 6")
        + List.filled_by(600, i => "value \"old{i.zero_pad(3)}\" 1")
        + ["unlabeled 0"]
  })
}

test "no label trades places with a protected one" {
  with_server(protecting, () => {
    sent: List<List<Text>> = [five_series("pod"), five_series("pod", "d e f"), ["pod:d,zone:eu"]]
    periods = send_periods(3, period => copy sent[period - 1])
    _ = next_period()
    expect removals()
      == [removal("zone", values: 2, allowance: 4, merged: 3, restored: periods.start(4))]
    expect total("m BY zone")
      == ["total 11", "unlabeled 0"] + periods.folded(1, 2, 5) + periods.folded(3, 3, 1)
    expect not total("m BY pod").any(line => line.starts_with("folded "))
  })
}

test "a label trades places with the highest ranked one that isn't protected" {
  with_server("--allowance 8 --calm 1 --protect pod", () => {
    // The four pods are new in each period, and outrank the three orders.
    periods = send_periods(3, period => {
      List.filled_by(6, i => "pod:{period}-{i % 4},host:h{i}")
        + List.filled_by(3, i => "pod:{period}-{i},host:h{i},order:{period}-{i}")
    })

    expect removals() == [
      removal("host", values: 6, allowance: 8, merged: 7, restored: periods.start(3)),
      removal("order", values: 3, allowance: 8, merged: 6),
    ]
  })
}

test "a protected label comes back before an unprotected one that makes fewer series" {
  with_server(one_protected, () => {
    pods = ["a b c", "a b c d e f", "d e f", "d e f", "d e f"]
    periods = send_periods(5, period => crossed(with_values("pod", pods[period - 1]), zones))
    expect removals() == [
      removal("zone", values: 2, allowance: 4, merged: 3),
      removal("pod", values: 5, allowance: 4, merged: 1, new: 2, restored: periods.start(4)),
    ]
    expect total("m BY pod")
      == ["total 36"]
        + value_lines("d e f", 4)
        + value_lines("a b c", 2)
        + ["unlabeled 0"]
        + periods.folded(2, 2, 12)
        + periods.folded(3, 3, 6)
  })
}

test "a label that arrives while a protected one is out gives way to it" {
  with_server(one_protected, () => {
    periods = send_periods(5, period => if period == 1 {
      with_values("pod", "a b c d e f")
    } else {
      crossed(with_values("pod", "d e f"), zones)
    })

    expect removals() == [
      removal("pod", values: 5, allowance: 4, merged: 1, restored: periods.start(3)),
      removal("zone", values: 2, allowance: 4, merged: 3, new: 0),
    ]
    expect total("m BY pod")
      == ["total 30"] + value_lines("d e f", 6) + ["unlabeled 0"] + periods.folded(1, 2, 6)
    expect total("m BY zone")
      == ["total 30"] + value_lines("eu us", 3) + ["unlabeled 6"] + periods.folded(3, 5, 6)
  })
}

test "of two protected labels that don't fit together, only the smaller comes back" {
  with_server(protecting, () => {
    periods = send_periods(5, period => if period == 1 {
      with_values("pod", "a b c d e") + with_values("status", "1 2 3 4 5")
    } else {
      crossed(with_values("pod", "a b c"), with_values("status", "1 2"))
    })

    expect removals() == [
      removal("pod", values: 5, allowance: 4, merged: 1),
      removal("status", values: 4, allowance: 4, merged: 1, restored: periods.start(3)),
    ]
  })
}

test "after a deploy, 600 protected pods come back, and the zone that made room stays out" {
  with_server("--protect pod", () => {
    old_pods = List.filled_by(600, i => "o{i.zero_pad(3)}").join(" ")
    new_pods = List.filled_by(600, i => "n{i.zero_pad(3)}").join(" ")
    periods = send_periods(10, period => {
      pods = match period {
        1 | 2 => old_pods
        3 => "{old_pods} {new_pods}"
        else => new_pods
      }

      crossed(with_values("pod", pods), zones)
    })

    expect removals() == [
      removal("zone", values: 2, allowance: 1000, merged: 501),
      removal(
        "pod",
        values: 1001,
        allowance: 1000,
        merged: 1,
        new: 401,
        restored: periods.start(7),
      ),
    ]
    expect total("m BY pod")
      == ["total 13200"]
        + value_lines(new_pods, 8)
        + value_lines(old_pods, 4)
        + ["unlabeled 0"]
        + periods.folded(3, 3, 2400)
        + periods.folded(4, 6, 1200)
  })
}
