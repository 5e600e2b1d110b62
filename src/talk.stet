// Handles one reader's connection: it reads each line, parses it, and sends the reply.
import net
import server/listener
import ./collector { Shared }
import ./replies

const max_line_size = 1024

pub const options: listener.Options = listener.Options {
  shutdown_timeout: 4s,
  files_per_connection: 0,
}

type Request = total(metric: Text, by: Text?)

fn parse_request(line: [u8]) -> Request? {
  match (try line.utf8()).words().list() {
    ["TOTAL", metric] => :total(metric, none)
    ["TOTAL", metric, "BY", name] => :total(metric, name)
    else => none
  }
}

pub fn handle_connection(edit connection: listener.Connection) {
  loop {
    connection.mark_idle()  // A shutdown doesn't wait for a connection that is between requests.
    line = connection.read_line(max_line_size)

    // A bad line closes the connection, since the client may be speaking some other protocol.
    request = parse_request(line) else return connection.send("ERR bad_request\n")
    connection.send(answer(request))
  }
}

fn answer(request: Request) -> Text {
  match request {
    :total(metric, by) => {
      series = Shared.series_of(metric) else return "ERR unknown_metric\n"
      replies.total(series, by)
    }
  }
}

pub fn send_goodbye(socket: net.Conn, reason: listener.EndReason) {
  match reason {
    :full => _ = Net.write(socket, "ERR busy\n")
    :too_long => _ = Net.write(socket, "ERR bad_request\n")
    :draining | :idle | :stopped(_) | :closed | :aborted => {}
  }
}
