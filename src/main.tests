// A scene runs the real main on a simulated network and clock. Those here are about options,
// connections and shutting down, and scenes/ has the others, by subject.
import server/scenarios { checkpoint, send_sigterm, write_bytes }
import ./scenes/client { ingest_port, reply_to }

with scenarios

pub fn with_server(flags: Str, scenario: fn()) {
  command_line = "--ingest 127.0.0.1:{ingest_port} --query 127.0.0.1:8090 {flags}"
  scenarios.run(main, settings: command_line.words().list(), scenario)
}

test "a line that isn't a request closes the connection" {
  with_server("", () => {
    reply = write_bytes("reader", "{each("EAT orders", "a".repeat(2000))}\nTOTAL orders\n", 1s)
    expect reply.bytes() == "ERR bad_request\n" and reply.is_closed()
  })
}

test "a request may have 1,024 bytes before its newline, and no more" {
  with_server("", () => {
    expect reply_to("METRICS".pad_end(1024)) == "OK 0\n"
    expect reply_to("METRICS".pad_end(1025)) == "ERR bad_request\n"
  })
}

test "an option that's out of range is refused" {
  with_server("", () => {
    flag = each("--allowance 0", "--period 1ms", "--keep 0", "--calm 0", "--max-metrics 0")
    result = scenarios.run_command("--ingest 127.0.0.1:1 --query 127.0.0.1:2 {flag}")
    expect result.exit_code == 2 and result.stderr.contains(flag.cut(' ').0)
  })
}

test "a shutdown doesn't wait for an idle reader" {
  with_server("", () => {
    expect write_bytes("reader", "TOTAL orders\n", 1s).bytes() == "ERR unknown_metric\n"
    since = checkpoint()
    send_sigterm()
    expect since.exit_codes() == [0] and checkpoint().at - since.at < 1000
  })
}

test "a protected name that no sender could use is refused" {
  with_server("", () => {
    names =
      each("", "pod,", ",pod", "a,,b", "pod:a", "pod, status", "a|b", "#a", "é", "a".repeat(201))
    result = scenarios.run_command("--ingest 127.0.0.1:1 --query 127.0.0.1:2 --protect '{names}'")
    expect result.exit_code == 2 and result.stderr.contains("--protect")
  })
}
