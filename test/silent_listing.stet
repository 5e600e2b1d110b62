// Asks the built server for METRICS while many are silent. slow/ has the same with longer silences.
import tasks
import ./client { Client, check, with_server }
import ./labels { numbered, wide_labels }

// With an allowance of 2, each metric loses its 31 labels, and then falls silent.
pub fn list_after(edit client: Client, metrics: Int, silence: Duration, seconds: Int) {
  labels = List.filled_by(3, value => wide_labels(numbered(31), "{value}"))
  client.send(3 * metrics, i => "m{i / 3}:1|c|#{labels[i % 3]}")
  _ = tasks.sleep(silence)
  client.reconnect()
  _ = tasks.all(
    () => client.stream_payments(10_000, seconds),
    () => {
      _ = tasks.sleep(1s)
      check(client.ask("METRICS").size == metrics + 1, "the listing of silent metrics")
    },
  )

  client.check_no_loss(10_000 * seconds)
}

fn main() {
  with_server(
    [
      "--period", "1s", "--allowance", "2", "--max-metrics", "100000", "--calm", "120", "--keep",
      "240",
    ],
    "4G",
    client => list_after(edit client, 99_999, 3s, seconds: 5),
  )
}
