// Receives datagrams of increments. It never replies, so a forged sender can't aim it at anyone.
must only panic explicitly

import net
import runtime
import sockets { Datagrams }
import tasks
import server/config
import ./collector { Shared }
import ./policy { ClockTime }
import ./statsd
import ./steady_clock { SteadyClock }

const max_datagram_size = 65_536

// Datagrams wait here while a fold runs. The system may grant less.
const receive_buffer_size = 4 << 20

// One short line can double all of a metric's sketches, so a whole datagram could double the
// memory.
const increments_per_check = 4

pub fn listen(address: net.Address) -> net.Socket {
  socket = net.listen_udp(address.host, address.port)
  if Datagrams.set_option(socket, :receive_buffer, :number(receive_buffer_size)) is :failed(why) {
    Log.line("couldn't enlarge the receive buffer: {why}")
  }

  socket
}

// How many datagrams the system had no room for, or none if it doesn't say.
pub fn dropped_datagrams(socket: net.Socket) -> Int? {
  if Datagrams.get_option(socket, :dropped) is :ok(:number(count)) { count } else { none }
}

// Whether the whole process is under 90% of its memory limit. A reservation that isn't lasting is
// refused from `serving.Split.cut`, which is 29/32 of the limit, so this asks for one of no bytes.
fn process_has_room() -> Bool { runtime.reserve(0, is_lasting: false) is not none }

fn record(datagram: [u8], now: ClockTime) {
  // **Memory.** Only a few increments are recorded for each time that there's found to be room.
  claim before Shared.record_batch(recorded, _) {
    recorded.increments.size <= 4
      and last config.has_memory_for_growth returned true
      and Shared.record_batch.calls.size < config.has_memory_for_growth.calls.size
  }

  for batch in statsd.parse_datagram(datagram).split(increments_per_check) {
    // The first test is that the collector is under its 70%. Replies that wait for their readers
    // aren't in that, and many of them on top of it would take the process over its limit.
    if config.has_memory_for_growth() and process_has_room() {
      Shared.record_batch(batch, now)
    } else {
      Shared.refuse_batch(batch, now)
    }
  }
}

// Runs until it's canceled. If the socket fails, the server stops, since its totals would be stale.
pub fn run(socket: net.Socket, clock: SteadyClock) {
  var datagram = List<u8>()
  datagram.reserve(max_datagram_size + 1)

  // Yielding lets readers in during a flood.
  while tasks.yield_now() {
    datagram.clear()
    match Udp.receive(socket, edit datagram, max_datagram_size) {
      :ok(_, _) => record(datagram, clock.now())
      :refused | :timed_out => {}
      :canceled => return
      :closed | :malformed => {
        Log.line("the socket for increments failed")
        tasks.quit(1)
      }
    }
  }
}
