// Keeps the built server's memory nearly full with steady traffic, while readers wait.
import tasks
import ./client { Client, check, wait_for_next_period, with_server }

// Each period's values are new, and have 1,000 bytes each.
fn send_urls(edit client: Client, periods: Int, per_period: Int) {
  for _ in 0..periods {
    wait_for_next_period(1s)
    first = client.lines_sent
    client.send(per_period, i => "m:1|c|#part:{i % 16},url:" + "{first + i}".pad_end(1000, 'x'))

    // These give EXPLAIN and LABELS something to say.
    client.send(32, i => "m:1|c|#name_{i}".pad_end(200, 'x'))
  }
}

// Two periods that can't be freed would be enough to stop the counting.
fn send_while_waiting(edit client: Client, readers: Int, requests: Str) {
  waiting = List.filled_by(readers, _ => client.another_reader())
  for reader in waiting { reader.add(requests.bytes) }

  send_urls(edit client, 3, 4000)
  check(client.stat("out_of_memory") == 0, "increments were refused during {requests.cut('\n').0}")
}

// The replies take half of the memory, so the collector mustn't take its usual 70% as well.
fn a_flood_beside_unread_replies(edit client: Client) {
  client.send(2000, i => "m:1|c|#url:{i}".pad_end(1000, 'x'))
  waiting = List.filled_by(16, _ => client.another_reader())
  for reader in waiting {
    reader.add("TOTAL m BY url\n".bytes)
    _ = tasks.sleep(100ms)
  }

  client.send(30_000, i => "flood{i / 1000}:1|c|#url:{i}".pad_end(2000, 'x'))
  check(client.stat("out_of_memory") > 0, "the refusals of a flood")
  check(client.ask("TOTAL m")[0] == "total 2000", "a total after the flood")
}

fn main() {
  with_server(
    ["--period", "24h", "--allowance", "10000"],
    "64M",
    client => a_flood_beside_unread_replies(edit client),
  )
  with_server(["--period", "1s", "--keep", "7", "--allowance", "10000"], "64M", client => {
    send_urls(edit client, 8, 4000)
    check(client.stat("out_of_memory") == 0, "the traffic should fit")

    // The first waits for memory. The others wait for readers that never read their replies.
    send_while_waiting(edit client, 1, "TOTAL m BY url\n")
    send_while_waiting(edit client, 12, "TOTAL m BY url WHERE part IS \"0\"\n")
    for request in ["TOTAL m EVERY 1s", "EXPLAIN m", "LABELS m"] {
      send_while_waiting(edit client, 1, "{request}\n".repeat(20_000))
    }
  })
}
