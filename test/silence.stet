// Runs the built server with metrics that fall silent. slow/ has the same with longer silences.
import tasks
import ./client { Client, check, with_server }

// Gives each metric 32 increments. With an allowance of 1, those remove 31 labels with long names.
pub fn remove_long_labels(edit client: Client, metrics: Int) {
  client.send(32 * metrics, i => {
    label = if i % 32 == 0 { "" } else { "|#l{i % 32}_".pad_end(202, 'x') }
    "m{i / 32}:1|c{label}"
  })
}

// One datagram wakes them all, while another metric is counted for some seconds.
pub fn wake_after(edit client: Client, metrics: Int, silence: Duration, seconds: Int, total: Int) {
  _ = tasks.sleep(silence - 1s)
  client.reconnect()
  _ = tasks.all(
    () => client.stream_payments(10_000, seconds),
    () => {
      _ = tasks.sleep(1s)
      client.post(List.filled_by(metrics, i => "m{i}:1|c"))
    },
  )

  client.check_no_loss(10_000 * seconds)
  for i in 0..metrics {
    check(client.ask("TOTAL m{i}")[0] == "total {total}", "a woken total")
  }
}

fn main() {
  // In the silence, the labels all stay out, or else one comes back in each period.
  for calm in ["600", "1"] {
    with_server(
      ["--period", "1s", "--keep", "600", "--allowance", "1", "--calm", calm],
      "64M",
      client => {
        remove_long_labels(edit client, 250)
        wake_after(edit client, 250, 12s, seconds: 3, total: 33)
      },
    )
  }
}
