// The one task that reads the socket and judges the lights.
import net
import tasks
import server/saved_state
import ./inbox { Reading }
import ./live { Live }
import ./notice { Posted, Snapshot }
import ./saved { database }

const tick = 20ms  // about one DMX frame

// Gives the Stage what has arrived, and then has it notice a stall, free room and follow the store.
fn update_stage(socket: net.Socket, edit buffer: List<u8>) -> Reading {
  claim before Live.attend(heard, now, _) {
    last inbox.receive_backlog returned read
      and read.heard_until == heard
      and read.finished_at == now
  }

  // Room is freed as of now, and a new hold starts now.
  claim before Live.forget_silent(at) { last Clock.monotonic returned now and at == now }
  claim before Live.adopt(_, _, from) { last Clock.monotonic returned now and from == now }

  reading = inbox.receive_backlog(socket, edit buffer)
  Live.attend(reading.heard_until, reading.finished_at, Clock.now())
  Live.forget_silent(reading.finished_at)
  live.follow_store(reading.finished_at)
  reading
}

// Updates the Stage, and takes the levels for a mark. Also returns the time that they're from.
fn update_for_mark(socket: net.Socket, edit buffer: List<u8>) -> (MonotonicTime, Snapshot) {
  // The levels are as of the moment when the queue had been read, however long ago that is.
  claim before Live.look(at) { last Live.attend(_, now, _) returned _ and at == now }

  // No sender is missing from them that timed out with a packet still in the queue.
  claim before Live.look(_) {
    last Live.attend(heard, now, _) returned _
      and (now <= heard or (last Live.next_timeout returned first and now <= first))
  }

  next_timeout = Live.next_timeout()  // The update forgets the senders that have timed out.
  reading = update_stage(socket, edit buffer)
  now = reading.finished_at
  if reading.may_have_missed(next_timeout) { return (now, :refused(:stalled)) }
  look = Live.look(now) catch refusal { return (now, :refused(refusal)) }
  (now, :taken(database.state().shoot().selected, look))
}

// Updates the Stage and posts its status, along with the levels if a mark wants them. It never
// waits, so a check is posted before any other task runs.
fn check_status(socket: net.Socket, edit buffer: List<u8>) {
  // The status is the Stage's own, as of now, and a stall up to that time has been noticed.
  claim last Live.status(at) returned status and Posted.post(status, at, _) called
  claim before Live.status(at) { last Clock.monotonic returned now and at == now }
  claim before Live.status(at) { last Live.attend(_, now, _) returned _ and now == at }

  // No status overlooks a datagram that had arrived. None is too large for the socket to return.
  claim before Udp.receive_now(_, _, max_bytes) { max_bytes >= 65_527 }
  claim before Live.status(_) {
    last Udp.receive_now returned :empty or Udp.receive_now.calls.size >= 4096
  }

  // The status is about the exposure that's on disk.
  claim before Live.status(_) { live.follow_store returned _ }

  // A mark gets the levels that this check took, with the pass that was selected.
  claim before Posted.post(_, _, snapshot) {
    last Posted.request returned request and (snapshot is not none) == (request is some(:snapshot))
  }

  claim before Posted.post(_, _, snapshot) {
    if snapshot is some(:taken(pass, look)) {
      (last Live.look returned taken and identical(look, taken))
        and last saved_state.Database<saved.State>.state returned state
        and pass == state.shoot().selected
    }
  }

  if Posted.request() is some(:snapshot) {
    (now, snapshot) = update_for_mark(socket, edit buffer)
    Posted.post(Live.status(now), now, snapshot)
  } else {
    now = update_stage(socket, edit buffer).finished_at
    Posted.post(Live.status(now), now, none)
  }
}

// Keeps the Stage up to date until it's canceled, with a check each tick and whenever one is
// wanted.
pub fn run(socket: net.Socket) {
  var buffer = inbox.new_buffer()
  while not tasks.is_canceled() {
    tasks.cancel_when(
      () => inbox.receive_until_canceled(socket, edit buffer),
      () => notice.wait_for_request(tick),
    )
    check_status(socket, edit buffer)
  }
}
