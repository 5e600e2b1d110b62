// Handles one reader's connection: it reads each line, parses it, and sends the reply.
must only panic explicitly

import cores
import net
import tasks
import server/listener
import ./collector { Shared }
import ./ingest
import ./policy { Allowance, ClockTime, PeriodLength }
import ./replies { bad_request, busy, unknown_metric }
import ./reply_memory
import ./request { Request, TotalQuery }
import ./steady_clock { SteadyClock }
import ./watcher { HashKey }

const max_request_size = 1024

pub fn options(allowance: Allowance) -> listener.Options {
  listener.Options {
    shutdown_timeout: 4s,     // Replies that are under way get this long. There's nothing to save.
    files_per_connection: 0,  // A reader needs nothing but its own socket.
    memory_per_connection: reply_memory.for_connection(allowance),
  }
}

pub fn handle_connection(
  edit connection: listener.Connection,
  increments: net.Socket,
  clock: SteadyClock,
  period: PeriodLength,
  key: HashKey,
) {
  loop {
    connection.mark_idle()  // A shutdown doesn't wait for a connection that is between requests.
    line = connection.read_line(max_request_size)

    // A bad line closes the connection, since the client may be speaking some other protocol.
    asked = request.parse(line, period) else return connection.send(bad_request)
    answer(edit connection, asked, increments, clock, key)
  }
}

// Work on a whole history or on every metric goes to another core, or increments would be dropped
// while it ran. A period can't be freed while a request holds it, so each function below that gets
// some returns before there's any wait for memory or for the reader.
fn answer(
  edit connection: listener.Connection,
  asked: Request,
  increments: net.Socket,
  clock: SteadyClock,
  key: HashKey,
) {
  match asked {
    :total(query) => send_total(edit connection, query, clock, key)
    :explain(metric) => connection.send(explain_reply(metric, clock.now()))
    :labels(metric) => {
      estimates = Shared.estimates(metric, clock.now()) else return connection.send(unknown_metric)
      connection.send(replies.labels(estimates))
    }
    :metrics => {
      connection.reserve_memory(reply_memory.for_metrics(Shared.name_sizes()))
      connection.send(metrics_reply(clock.now()))
    }
    :stats => connection.send(replies.stats(Shared.stats(), ingest.dropped_datagrams(increments)))
  }
}

fn explain_reply(metric: Str, now: ClockTime) -> Text {
  claim never uses network.io

  stretches = Shared.stretches(metric, now) else return unknown_metric
  cores.compute(() => replies.explain(stretches)) else busy
}

fn metrics_reply(now: ClockTime) -> Text {
  claim never uses network.io

  summaries = Shared.summaries(now)
  cores.compute(() => replies.metrics(summaries)) else busy
}

// What came of trying to answer a TOTAL without waiting for memory. A plain Text is copied back to
// this core, which reads no increments meanwhile. So a large reply comes back in a Frozen.
type Attempt = small(Text) | large(Frozen<Text>) | needs_memory(Int) | unknown_metric | busy

// Copying this much takes a few milliseconds.
const piece_size = 8 << 20

fn send_total(
  edit connection: listener.Connection,
  query: TotalQuery,
  clock: SteadyClock,
  key: HashKey,
) {
  connection.flush()  // Otherwise `reserve_at_once` might have to.
  var reserved = 0
  loop {
    match take attempt_total(edit connection, query, reserved, clock.now(), key) {
      :small(reply) => return connection.send(reply)
      :large(reply) => return connection.send(thaw(reply))
      :unknown_metric => return connection.send(unknown_metric)
      :busy => return connection.send(busy)
      :needs_memory(bytes) => {
        connection.reserve_memory(bytes)
        reserved = bytes
      }
    }
  }
}

fn attempt_total(
  edit connection: listener.Connection,
  query: TotalQuery,
  reserved: Int,
  now: ClockTime,
  key: HashKey,
) -> Attempt {
  claim never uses network.io except [reserve_at_once]

  history = Shared.history(query.metric, now) else return :unknown_metric
  bytes = cores.compute(() => reply_memory.for_total(history, query, key)) else return :busy

  // The estimate is rough, so a reply that grew a little while it waited doesn't wait again. It's
  // enough to have reserved seven eighths.
  if bytes - bytes / 8 > reserved and not reserve_at_once(edit connection, bytes) {
    return :needs_memory(bytes)
  }

  cores.compute(() => {
    reply = replies.total(history, query)
    if reply.size <= piece_size { Attempt.small(reply) } else { Attempt.large(Frozen.of(reply)) }
  }) else :busy
}

fn reserve_at_once(edit connection: listener.Connection, bytes: Int) -> Bool {
  tasks.limit_waits(0s, () => connection.reserve_memory(bytes)) catch _ { return false }
  true
}

// A Frozen counts toward the memory at which increments are refused, so it can't wait for a reader.
// This copies it into the connection's own memory, and lets increments in between the pieces.
fn thaw(take reply: Frozen<Text>) -> List<u8> {
  var bytes = List<u8>()
  bytes.reserve(reply.size)
  for piece in reply.bytes.chunks(piece_size) {
    bytes.extend(piece)
    _ = tasks.sleep(1ms)
  }

  bytes
}

pub fn send_goodbye(socket: net.Conn, reason: listener.EndReason) {
  match reason {
    :full => _ = Net.write(socket, busy)
    :too_long => _ = Net.write(socket, bad_request)
    :draining | :idle | :stopped(_) | :closed | :aborted => {}
  }
}
