// When a removed label comes back: after calm periods, or by trading places with the suspect.
import server/scenarios
import /src/main { with_server }
import ./client { ask, emit_each, next_period, removals, send_periods, total }
import ./lines { eu_orders, removal }

with scenarios

const trading = "--allowance 10 --calm 2"

fn hosts(count: Int = 6) -> List<Text> { List.filled_by(count, i => "host:h{i}") }

// An order for each of the first hosts. The first `repeated` have the same number in every period.
fn orders(period: Int, count: Int = 5, repeated: Int = 0) -> List<Text> {
  List.filled_by(count, i => "host:h{i},order:{if i < repeated { 0 } else { period }}-{i}")
}

test "detail returns after things calm down, and only the folded periods stay folded" {
  with_server("--allowance 5 --calm 1", () => {
    first = next_period()
    emit_each("orders", eu_orders(0, 50))
    second = next_period()
    emit_each("orders", eu_orders(50, 52))
    _ = next_period()
    emit_each("orders", eu_orders(52, 53))
    expect total("orders BY order") == [
      "total 53",
      `value "52" 1`,
      "unlabeled 0",
      "folded {first} {second} 50",
      "folded {second} {second + 1m} 2",
    ]
  })
}

test "a reader sees a label come back on time, though its metric has fallen silent" {
  with_server(trading, () => {
    periods =
      send_periods(3, period => if period == 1 { hosts() + orders(period) } else { hosts() })
    expect ask("METRICS") == ["metric m series=1 removed=1"]
    _ = next_period()
    expect ask("METRICS") == ["metric m series=0 removed=0"]
    expect removals()
      == [removal("host", values: 6, allowance: 10, merged: 6, restored: periods.start(4))]
  })
}

test "a steady label that was blamed trades places with the runaway one" {
  with_server(trading, () => {
    periods = send_periods(9, period => hosts() + orders(period))
    expect removals() == [
      removal("host", values: 6, allowance: 10, merged: 6, restored: periods.start(4)),
      removal("order", values: 5, allowance: 10, merged: 6),
    ]

    by_host = List.filled_by(6, i => "value \"h{i}\" {if i < 5 { 12 } else { 6 }}")
    expect total("m BY host") == ["total 99"] + by_host + ["unlabeled 0"] + periods.folded(1, 3, 11)

    by_order = List.filled_by(15, i => "value \"{1 + i / 5}-{i % 5}\" 1")
    expect total("m BY order")
      == ["total 99"] + by_order + ["unlabeled 18"] + periods.folded(4, 9, 11)
  })
}

test "a label that was renamed as the runaway began trades places with it" {
  with_server(trading, () => {
    periods = send_periods(9, period => {
      if period == 1 { List.filled_by(6, i => "host:g{i}") } else { hosts() + orders(period) }
    })

    expect removals() == [
      removal("host", values: 6, allowance: 10, merged: 6, restored: periods.start(5)),
      removal("order", values: 5, allowance: 10, merged: 6),
    ]
    expect total("m BY host").last_items(4) == ["unlabeled 0"] + periods.folded(2, 4, 11)
    expect total("m BY order").last_items(6) == ["unlabeled 24"] + periods.folded(5, 9, 11)
  })
}

test "a trade needs more than half of the suspect's values to be new" {
  with_server(trading, () => {
    repeated = each(3, 2)
    periods = send_periods(9, period => hosts() + orders(period, 6, repeated))
    restored: Moment? = if repeated == 3 { none } else { periods.start(4) }
    expect removals()[0] == removal("host", values: 6, allowance: 10, merged: 6, restored: restored)
  })
}

test "a trade needs the suspect to have more than twice as many new values" {
  with_server(trading, () => {
    new_hosts = each(3, 2)
    periods = send_periods(9, period => {
      hosts(6 - new_hosts)
        + List.filled_by(new_hosts, i => "host:{period}-{i}")
        + List.filled_by(6, i => "host:h0,order:{period}-{i}")
    })

    restored: Moment? = if new_hosts == 3 { none } else { periods.start(4) }
    expect removals()[0] == removal("host", values: 6, allowance: 10, merged: 6, restored: restored)
  })
}

test "a period in which the suspect is steady breaks the run" {
  with_server(trading, () => {
    periods = send_periods(9, period => hosts() + orders(if period == 3 { 2 } else { period }))
    expect removals() == [
      removal("host", values: 6, allowance: 10, merged: 6, restored: periods.start(6)),
      removal("order", values: 5, allowance: 10, merged: 6),
    ]
  })
}

test "silent periods and a trade count toward the same run, and the suspect outlasts the silence" {
  with_server("--allowance 10", () => {
    periods = send_periods(5, period => if period is 2 | 3 { [] } else { hosts() + orders(period) })
    expect removals() == [
      removal("host", values: 6, allowance: 10, merged: 6, restored: periods.start(5)),
      removal("order", values: 5, allowance: 10, merged: 6),
    ]
  })
}

test "there's no trade that wouldn't fit" {
  with_server(trading, () => {
    _ = send_periods(9, period => hosts(11) + orders(period))
    _ = next_period()
    expect removals() == [removal("host", values: 11, allowance: 10, merged: 1)]
  })
}

test "coming back removes nothing" {
  with_server(trading, () => {
    periods = send_periods(9, period => if period < 4 { hosts() + orders(period) } else { hosts() })
    expect removals()
      == [removal("host", values: 6, allowance: 10, merged: 6, restored: periods.start(4))]
  })
}

test "600 steady hosts trade places with 500 orders, under the default options" {
  with_server("", () => {
    periods = send_periods(10, period => hosts(600) + orders(period, 500))
    expect removals() == [
      removal("host", values: 600, allowance: 1000, merged: 402, restored: periods.start(5)),
      removal("order", values: 401, allowance: 1000, merged: 600),
    ]
  })
}

test "400 pods that a deploy renamed trade places with the order number that it brought" {
  with_server("", () => {
    periods = send_periods(12, period => {
      before = List.filled_by(600, i => "host:{if i < 400 { "old" } else { "h" }}{i}")
      after = hosts(600) + orders(period, 500)
      if period < 5 { before } else if period == 5 { before + after } else { after }
    })

    expect removals() == [
      removal(
        "host",
        values: 1000,
        allowance: 1000,
        merged: 2,
        new: 400,
        restored: periods.start(9),
      ),
      removal("order", values: 401, allowance: 1000, merged: 600),
    ]
  })
}
