// Breaks totals down by values that recur over many periods. It takes 4 minutes.
import /test/client { Client, check, wait_for_next_period, with_server }

fn values_in_rotation(edit client: Client) {
  for period in 0..150 {
    wait_for_next_period(1s)
    client.send(1000, i => "m:1|c|#d:{(1000 * period + i) % 17_000}")
  }

  reply = client.ask("TOTAL m BY d")
  check(reply[0] == "total 150000" and reply.size == 17_003, "the values in rotation")
}

// Half of the devices report in the odd periods, and half in the even ones.
fn devices_that_alternate(edit client: Client) {
  for period in 0..63 {
    wait_for_next_period(1s)
    client.send(9000, i => "m:1|c|#device:{(2 * i + period % 2).zero_pad(36)}")
  }

  check(client.ask("TOTAL m BY device").size == 18_003, "the devices that alternate")
}

fn main() {
  with_server(["--period", "1s", "--keep", "300"], "64M", client => values_in_rotation(edit client))
  with_server(
    ["--period", "1s", "--allowance", "10000"],
    "256M",
    client => devices_that_alternate(edit client),
  )
}
