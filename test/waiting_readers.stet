// Keeps the built server's memory nearly full with steady traffic, while readers wait.
import ./client { Client, check, wait_for_next_period, with_server }

// Each period's values are new, and have 1,000 bytes each.
fn send_urls(edit client: Client, periods: Int, per_period: Int) {
  for _ in 0..periods {
    wait_for_next_period(1s)
    first = client.lines_sent
    client.send(per_period, i => "m:1|c|#part:{i % 16},url:" + "{first + i}".pad_end(1000, 'x'))

    // These give EXPLAIN and LABELS something to say.
    client.send(32, i => "m:1|c|#name_{i}".pad_end(200, 'x'))
  }
}

// Two periods that can't be freed would be enough to stop the counting.
fn send_while_waiting(edit client: Client, readers: Int, requests: Str) {
  waiting = List.filled_by(readers, _ => client.another_reader())
  for reader in waiting { reader.add(requests.bytes) }

  send_urls(edit client, 3, 4000)
  check(client.stat("out_of_memory") == 0, "increments were refused during {requests.cut('\n').0}")
}

fn main() {
  with_server(["--period", "1s", "--keep", "7", "--allowance", "10000"], "64M", client => {
    send_urls(edit client, 8, 4000)
    check(client.stat("out_of_memory") == 0, "the traffic should fit")

    // The first waits for memory. The others wait for readers that never read their replies.
    send_while_waiting(edit client, 1, "TOTAL m BY url\n")
    send_while_waiting(edit client, 12, "TOTAL m BY url WHERE part IS \"0\"\n")
    for request in ["TOTAL m EVERY 1s", "EXPLAIN m", "LABELS m"] {
      send_while_waiting(edit client, 1, "{request}\n".repeat(20_000))
    }
  })
}
