// label-guard --ingest HOST:PORT --query HOST:PORT
//
// Counts the increments that arrive over UDP, and answers readers over TCP.
import cli
import net
import serving
import tasks
import server/listener
import ./collector { Collector, Shared }
import ./ingest
import ./talk

type MetricLimit = Int where 1 <= it <= 100_000

// Collects counters, and folds away any label that creates too many series.
data Options is cli.Cli {
  ingest: net.Address,              // where increments arrive, over UDP
  query: net.Address,               // where readers connect, over TCP
  max_metrics: MetricLimit = 1000,  // how many metrics to keep
}

// The exit code is 2 for a bad option, and 1 for any other failure.
fn main() {
  options = cli.read<Options>("label-guard")
  _serving = serving.begin()
  socket = net.listen_udp(options.ingest.host, options.ingest.port)
  with Shared = Collector(options.max_metrics) {
    has_listened = listener.serve(
      options.query.host,
      options.query.port,
      talk.options,
      port => Console.line("listening on {options.query.line_with_port(port)}"),
      connection => talk.handle_connection(edit connection),
      talk.send_goodbye,
      background: () => ingest.run(socket),
    )
    if not has_listened { tasks.quit(1) }
  }
}
