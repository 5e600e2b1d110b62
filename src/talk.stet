// Handles one reader's connection: it reads each line, parses it, and sends the reply.
must only panic explicitly

import cores
import net
import server/listener
import ./collector { Shared }
import ./ingest
import ./policy { Allowance, ClockTime, PeriodLength }
import ./replies
import ./request { Request }
import ./steady_clock { SteadyClock }

const max_line_size = 1024
const busy = "ERR busy\n"
const unknown_metric = "ERR unknown_metric\n"

// A query remembers some values, and can make one open period's table of series be copied.
pub fn options(allowance: Allowance) -> listener.Options {
  listener.Options {
    shutdown_timeout: 4s,
    files_per_connection: 0,
    memory_per_connection: (20 << 10) + replies.max_remembered_values * 48 + allowance * 64,
  }
}

pub fn handle_connection(
  edit connection: listener.Connection,
  increments: net.Socket,
  clock: SteadyClock,
  period: PeriodLength,
) {
  loop {
    connection.mark_idle()  // A shutdown doesn't wait for a connection that is between requests.
    line = connection.read_line(max_line_size)

    // A bad line closes the connection, since the client may be speaking some other protocol.
    asked = request.parse(line, period) else return connection.send("ERR bad_request\n")
    answer(edit connection, asked, increments, clock.now())
  }
}

// Work on a whole history or on every metric goes to another core, or increments would be dropped
// while it ran.
fn answer(
  edit connection: listener.Connection,
  asked: Request,
  increments: net.Socket,
  now: ClockTime,
) {
  match asked {
    :total(query) => {
      history = Shared.history(query.metric, now) else return connection.send(unknown_metric)
      memory = cores.compute(() => replies.memory_for_total(history, query))
        else return connection.send(busy)
      connection.reserve_memory(memory)

      // A plain Text would be copied back to this core, which would read no increments meanwhile.
      reply = cores.compute(() => Frozen.of(replies.total(history, query)))
        else return connection.send(busy)
      connection.send(reply.value)
    }
    :explain(metric) => {
      history = Shared.stretches(metric, now) else return connection.send(unknown_metric)
      connection.send(cores.compute(() => replies.explain(history)) else busy)
    }
    :labels(metric) => {
      estimates = Shared.estimates(metric, now) else return connection.send(unknown_metric)
      connection.send(replies.labels(estimates))
    }
    :metrics => {
      connection.reserve_memory(replies.memory_for_metrics(Shared.name_sizes()))
      summaries = Shared.summaries(now)
      connection.send(cores.compute(() => replies.metrics(summaries)) else busy)
    }
    :stats => connection.send(replies.stats(Shared.stats(), ingest.dropped_datagrams(increments)))
  }
}

pub fn send_goodbye(socket: net.Conn, reason: listener.EndReason) {
  match reason {
    :full => _ = Net.write(socket, busy)
    :too_long => _ = Net.write(socket, "ERR bad_request\n")
    :draining | :idle | :stopped(_) | :closed | :aborted => {}
  }
}
