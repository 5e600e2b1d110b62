// Wakes the most metrics after 400 silent periods. It takes 7 minutes.
import /test/client { with_server }
import /test/silence { wake_after }

fn main() {
  with_server(["--period", "1s", "--keep", "1440"], "64M", client => {
    client.send(999, i => "m{i}:1|c")
    wake_after(edit client, 999, 400s, seconds: 12, total: 2)
  })
}
