// Starts the built server for a script, and talks to it on real sockets.
import error
import exec
import net
import settings
import tasks

// `lines_sent` is how many lines `send_datagram` expects the server to have read.
pub data Client { udp: net.Socket, tcp: net.Conn, port: net.Port, lines_sent: Int = 0 }

pub fn check(is_right: Bool, what: Str) {
  if not is_right { panic("wrong: {what}") }
}

pub fn Client.another_reader(self) -> net.Conn { net.connect("127.0.0.1", @port) }

// The server hangs up on a reader that has asked nothing for a minute.
pub fn Client.reconnect(edit self) { @tcp = @another_reader() }

// Returns the lines after `OK n`.
pub fn Client.ask(self, request: Str) -> List<Text> {
  @tcp.add("{request}\n".bytes)
  @read_reply(request)
}

pub fn Client.read_reply(self, request: Str) -> List<Text> {
  var reply = List<u8>(), newlines = 0
  loop {
    piece = @tcp.next() else panic("the server hung up on {request}")
    newlines += piece.count(byte => byte == '\n')
    reply.extend(piece)
    if newlines == 0 { continue }
    count = reply.cut('\n').0.strip_prefix("OK ")?.to_int() else panic("{request} was refused")
    if newlines > count { break }
  }

  text = reply.utf8_lossy()
  text.lines()[1..].map(line => copy line)
}

pub fn Client.stat(self, name: Str) -> Int {
  lines = @ask("STATS")
  line = lines.first_where(each => each.starts_with("{name} ")) else panic("STATS has no {name}")
  line[name.size + 1..].to_int() else panic("{name} isn't a number")
}

// Sends a datagram, and doesn't wait for it to be read.
pub fn Client.post(self, lines: [Text]) {
  check(Udp.write(@udp, lines.join("\n")) is :sent, "sending")
}

// Sends a datagram, and waits until it has been read, so that the system drops none.
pub fn Client.send_datagram(edit self, lines: [Text]) {
  @post(lines)
  @lines_sent += lines.size
  deadline = Clock.monotonic() + 30s
  while @stat("counted") + @stat("out_of_memory") < @lines_sent {
    check(Clock.monotonic() < deadline, "some lines were never counted")
  }
}

// Sends any number of lines, in as few datagrams as will hold them.
pub fn Client.send(edit self, count: Int, line_at: fn(Int) -> Text) {
  var lines = List<Text>(), size = 0
  for i in 0..count {
    line = line_at(i)
    if size + line.size > 65_000 {
      @send_datagram(replace(edit lines, []))
      size = 0
    }

    size += line.size + 1
    lines.push(line)
  }

  @send_datagram(lines)
}

// Sends `pay:1|c` at a steady rate, whether or not it's read.
pub fn Client.stream_payments(self, per_second: Int, seconds: Int) {
  start = Clock.monotonic()
  for sent in 0..per_second * seconds {
    due = start + 1s * sent / per_second
    if Clock.monotonic() < due { _ = tasks.sleep(due - Clock.monotonic()) }
    @post(["pay:1|c"])
  }

  _ = tasks.sleep(500ms)
}

pub fn Client.check_no_loss(self, payments: Int) {
  check(@stat("out_of_memory") == 0, "increments were refused")
  check(@stat("dropped_datagrams") == 0, "increments were dropped")
  check(@ask("TOTAL pay")[0] == "total {payments}", "the total of the payments")
}

pub fn with_server(flags: [Text], memory: Setting, scenario: fn(edit Client) fails error.Error) {
  program = Env.get("PROGRAM") else panic("PROGRAM isn't set")
  port = settings.port("PORT") else panic("PORT isn't set")
  addresses: List<Text> = ["--ingest", "127.0.0.1:{port}", "--query", "127.0.0.1:{port}"]
  start = exec.Start {
    output: :pipe,
    error: :inherit,
    settings: [exec.EnvVar { name: "STET_MEMORY", value: memory }],
  }

  :started(server) = exec.start(exec.any_program(program, addresses + flags), start)
    else panic("the server didn't start")
  if Exec.stream(server, :output)?.next() is none { panic("the server didn't start") }

  :ok(udp) = Udp.connect("127.0.0.1", port) else panic("there's no UDP socket")
  var client = Client { udp, tcp: net.connect("127.0.0.1", port), port }
  scenario(edit client)
  check(exec.stop(server, :term, 10s) is :exited(0), "the exit code")
}

pub fn wait_for_next_period(length: Duration) {
  now = Clock.now()
  _ = tasks.sleep(now.round_down(length) + length + 100ms - now)
}
