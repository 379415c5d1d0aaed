// Reads the sACN socket, and hands each packet to the Stage.
import net
import tasks
import ./live { Live }
import ./packet

const max_datagram_size = 1500  // A data packet has at most 638 bytes, but may be padded.

// That's more datagrams than the socket's queue can hold, so a flood can't put a check off.
pub const max_backlog = 4096

// The size that the socket is asked for. It has to be from 65,527 to 65,535:
// - UDP carries up to 65,527 bytes. The socket drops a datagram that's larger than was asked for,
//   and after many in a row it says that it's empty, though a packet may be queued behind them.
// - Asking for 65,536 lets Linux join a sender's datagrams into bursts, and the queue could then
//   hold more than `max_backlog` of them.
const max_udp_size = 65_535

// With this much room, the socket reads straight into the buffer.
pub fn new_buffer() -> List<u8> {
  var buffer = List<u8>()
  buffer.reserve(max_udp_size + 1)
  buffer
}

fn receive_datagram(datagram: [u8]) {
  // The Stage gets every packet that's read, and no other, with the time when it was read.
  claim before Live.receive(given, at) {
    (last packet.parse returned parsed and parsed == given)
      and last Clock.monotonic returned now
      and at == now
  }

  claim after packet.parse(_) returned some(parsed) { Live.receive(parsed, _) called }
  claim packet.parse called == (datagram.size <= 1500)

  if datagram.size > max_datagram_size { return }
  if packet.parse(datagram) is some(received) { Live.receive(received, Clock.monotonic()) }
}

fn quit_without_socket() {
  Log.line("the sACN socket failed")
  tasks.quit(1)
}

// Reads the datagrams that are queued. Returns the time up to which the Stage has them all, and the
// time when it finished. Those only differ in a flood.
pub fn receive_backlog(
  socket: net.Socket,
  edit datagram: List<u8>,
) -> (MonotonicTime, MonotonicTime) {
  claim after Udp.receive_now(_, _, _) returned :ok(_, _) { receive_datagram called }

  // That first time is from before the socket was found empty, or else from before it was read at
  // all.
  claim after Udp.receive_now(_, _, _) returned :empty { Clock.monotonic never called }
  claim last Udp.receive_now returned :empty or Clock.monotonic.calls.first()?.result == result.0

  started_at = Clock.monotonic()
  for _ in 0..max_backlog {
    now = Clock.monotonic()  // This comes first, since the process can stall at any point.
    datagram.clear()
    match Udp.receive_now(socket, edit datagram, max_udp_size) {
      :ok(_, _) => receive_datagram(datagram)
      :empty => return (now, now)
      :refused => {}
      :closed => quit_without_socket()
    }
  }

  (started_at, Clock.monotonic())
}

pub fn receive_until_canceled(socket: net.Socket, edit datagram: List<u8>) {
  claim after Udp.receive(_, _, _) returned :ok(_, _) { receive_datagram called }

  loop {
    datagram.clear()
    match Udp.receive(socket, edit datagram, max_udp_size) {
      :ok(_, _) => receive_datagram(datagram)
      :refused | :timed_out => {}
      :canceled => return
      :closed | :malformed => quit_without_socket()
    }
  }
}
