// Asks for METRICS after 30 and 60 silent periods. It takes over 2 minutes.
import /test/client { with_server }
import /test/silent_listing { list_after }

fn main() {
  flags: List<Text> = ["--period", "1s", "--allowance", "2", "--max-metrics", "50001"]
  with_server(flags, "4G", client => list_after(edit client, 50_000, 30s, seconds: 15))
  with_server(
    flags + ["--calm", "120", "--keep", "240"],
    "4G",
    client => list_after(edit client, 5000, 60s, seconds: 15),
  )
}
