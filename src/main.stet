// label-guard --ingest HOST:PORT --query HOST:PORT
//
// Counts the increments that arrive over UDP, and answers readers over TCP.
import cli
import net
import serving
import tasks
import server/listener
import ./collector { Collector, Shared }
import ./ingest
import ./policy { Allowance, MetricLimit, PeriodCount, PeriodLength, Policy }
import ./statsd
import ./steady_clock { SteadyClock }
import ./talk
import ./watcher { HashKey }

type LabelNames = Text
  where it.split(',').all(name => statsd.is_name(name)),
    "has to be label names, with commas and no spaces"

// Collects counters, and folds away any label that creates too many series.
data Options is cli.Cli {
  ingest: net.Address,              // where increments arrive, over UDP
  query: net.Address,               // where readers connect, over TCP
  allowance: Allowance = 1000,      // how many series a metric may have in a period
  period: PeriodLength = 1m,        // how long each period is
  keep: PeriodCount = 60,           // how many periods to keep
  calm: PeriodCount = 3,            // how many calm periods bring a removed label back
  max_metrics: MetricLimit = 1000,  // how many metrics to keep
  protect: LabelNames?,             // the labels that a fold should keep, such as pod,status
}

fn Options.policy(self) -> Policy {
  var protected = Set<Text>()
  if @protect is some(names) {
    for name in names.split(',') { protected.add(name) }
  }

  Policy {
    allowance: @allowance,
    period: @period,
    keep: @keep,
    calm: @calm,
    max_metrics: @max_metrics,
    protected: Frozen.of(protected),
  }
}

fn random_key() -> HashKey {
  var key = [u8(0); 16]
  for edit byte in key { byte = u8(Random.below(256)) }

  key
}

// The exit code is 2 for a bad option, and 1 for any other failure.
fn main() {
  options = cli.read<Options>("label-guard")
  _serving = serving.begin()
  socket = ingest.listen(options.ingest)
  clock = SteadyClock()
  key = random_key()
  with Shared = Collector(options.policy(), key, clock.now()) {
    has_listened = listener.serve(
      options.query.host,
      options.query.port,
      talk.options(options.allowance),
      port => Console.line("listening on {options.query.line_with_port(port)}"),
      connection => talk.handle_connection(edit connection, socket, clock, options.period, key),
      talk.send_goodbye,
      background: () => ingest.run(socket, clock),
    )
    if not has_listened { tasks.quit(1) }
  }
}
