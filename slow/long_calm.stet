// Wakes metrics whose labels have stayed out for 400 silent periods. It takes 7 minutes.
import /test/client { with_server }
import /test/silence { remove_long_labels, wake_after }

fn main() {
  with_server(
    ["--period", "1s", "--keep", "600", "--calm", "600", "--allowance", "1"],
    "32M",
    client => {
      remove_long_labels(edit client, 4)
      wake_after(edit client, 4, 400s, seconds: 12, total: 33)
    },
  )
}
