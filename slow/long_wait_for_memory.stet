// Counts payments for as long as a request that can't fit waits. It takes 2 minutes.
import tasks
import /test/client { wait_for_next_period, with_server }

fn main() {
  with_server(["--period", "1s"], "64M", client => {
    _ = tasks.all(
      () => for period in 1..=108 {
        wait_for_next_period(1s)
        for batch in 0..10 {
          client.post(
            List.filled_by(50, i => "m:1|c|#url:" + "{period}-{batch}-{i}".pad_end(1000, 'x'))
          )
          _ = tasks.sleep(20ms)
        }
      },
      () => {
        _ = tasks.sleep(72s)
        waiting = client.another_reader()
        waiting.add("TOTAL m BY url\n".bytes)
        client.stream_payments(100, 35)
      },
    )
    client.reconnect()
    client.check_no_loss(3500)
  })
}
