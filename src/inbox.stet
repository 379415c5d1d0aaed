// Reads the sACN socket, and hands each packet to the Stage.
import net
import tasks
import ./live { Live }
import ./packet

const max_datagram_size = 1500  // A data packet has at most 638 bytes, but may be padded.

// That's more datagrams than the socket's queue can hold, so a flood can't put a check off.
pub const max_backlog = 4096

// The size that the socket is asked for. It has to be from 65,527 to 65,535:
// - UDP carries up to 65,527 bytes. The socket drops a datagram that's larger than was asked for,
//   and after many in a row it says that it's empty, though a packet may be queued behind them.
// - Asking for 65,536 lets Linux join a sender's datagrams into bursts, and the queue could then
//   hold more than `max_backlog` of them.
const max_udp_size = 65_535

// The Stage has every packet that arrived before `heard_until`. That's when the reading finished,
// unless a flood kept the queue from emptying.
pub data Reading { heard_until: MonotonicTime, finished_at: MonotonicTime }

// Whether a sender that was due to time out then may seem to have, with its next packet still
// queued.
pub fn Reading.may_have_missed(self, timeout_at: MonotonicTime) -> Bool {
  max(@heard_until, timeout_at) < @finished_at
}

// With this much room, the socket reads straight into the buffer.
pub fn new_buffer() -> List<u8> {
  var buffer = List<u8>()
  buffer.reserve(max_udp_size + 1)
  buffer
}

fn receive_datagram(datagram: [u8]) {
  // The Stage gets every packet that's read, and no other, with the time when it was read.
  claim before Live.receive(given, at) {
    (last packet.parse returned parsed and parsed == given)
      and last Clock.monotonic returned now
      and at == now
  }

  claim after packet.parse(_) returned some(parsed) { Live.receive(parsed, _) called }
  claim packet.parse called == (datagram.size <= 1500)

  if datagram.size > max_datagram_size { return }
  if packet.parse(datagram) is some(received) { Live.receive(received, Clock.monotonic()) }
}

fn quit_without_socket() {
  Log.line("the sACN socket failed")
  tasks.quit(1)
}

// Reads the datagrams that are queued.
pub fn receive_backlog(socket: net.Socket, edit datagram: List<u8>) -> Reading {
  claim after Udp.receive_now(_, _, _) returned :ok(_, _) { receive_datagram called }

  // `heard_until` is from before the socket was found empty, or else from before it was read at
  // all.
  claim after Udp.receive_now(_, _, _) returned :empty { Clock.monotonic never called }
  claim last Udp.receive_now returned :empty
    or Clock.monotonic.calls.first()?.result == result.heard_until

  started_at = Clock.monotonic()
  for _ in 0..max_backlog {
    now = Clock.monotonic()  // This comes first, since the process can stall at any point.
    datagram.clear()
    match Udp.receive_now(socket, edit datagram, max_udp_size) {
      :ok(_, _) => receive_datagram(datagram)
      :empty => return Reading { heard_until: now, finished_at: now }
      :refused => {}
      :closed => quit_without_socket()
    }
  }

  Reading { heard_until: started_at, finished_at: Clock.monotonic() }
}

pub fn receive_until_canceled(socket: net.Socket, edit datagram: List<u8>) {
  claim after Udp.receive(_, _, _) returned :ok(_, _) { receive_datagram called }

  loop {
    datagram.clear()
    match Udp.receive(socket, edit datagram, max_udp_size) {
      :ok(_, _) => receive_datagram(datagram)
      :refused | :timed_out => {}
      :canceled => return
      :closed | :malformed => quit_without_socket()
    }
  }
}
