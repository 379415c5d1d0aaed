// The one task that reads the socket and judges the lights.
import net
import tasks
import server/saved_state
import ./inbox { receive_backlog }
import ./live { Live }
import ./notice { Posted, Snapshot }
import ./saved { database }
import ./shoot { Pass }

const tick = 20ms  // about one DMX frame

fn take_snapshot(pass: Pass, at: MonotonicTime) -> Snapshot {
  look = Live.look(at) catch obstacle { return :refused(obstacle) }
  :taken(pass, look)
}

// Reads what has arrived, and posts the status, along with the levels if a mark wants them. It
// never waits, so a check is posted before any other task runs.
fn check_status(socket: net.Socket, edit buffer: List<u8>) {
  claim before Live.forget_silent(at) { last Clock.monotonic returned now and at == now }

  // A new hold starts now, and the status is the Stage's own, as of now.
  claim before Live.adopt(_, _, from) { last Clock.monotonic returned now and from == now }
  claim before Live.status(at) { last Clock.monotonic returned now and at == now }
  claim last Live.status(at) returned status and Posted.post(status, at, _) called

  // A stall up to that time has been noticed.
  claim before Live.status(at) { last Live.attend(_, now, _) returned _ and now == at }
  claim before Live.attend(heard, now, _) {
    last receive_backlog returned times and times == (heard, now)
  }

  // No status overlooks a datagram that had arrived. None is too large for the socket to return.
  claim before Udp.receive_now(_, _, max_bytes) { max_bytes >= 65_527 }
  claim before Live.status(_) {
    last Udp.receive_now returned :empty or Udp.receive_now.calls.size >= 4096
  }

  // The status is about the exposure that's on disk, and so is all of its hold.
  claim before Live.status(_) {
    last saved_state.Database<saved.State>.state returned state
      and ((last Live.is_following(number, seen) returned true
          and number == state.shoot().target()
          and seen == state.shoot().retargets)
        or last Live.adopt(adopted, count, _) returned _
          and identical(adopted, state.target())
          and count == state.shoot().retargets)
  }

  // Nothing else disturbs the hold.
  claim before Live.adopt(_, _, _) {
    (last saved_state.Database<saved.State>.state returned state
      and last Live.is_following(number, seen) returned false
      and number == state.shoot().target()
      and seen == state.shoot().retargets)
  }

  // A mark's levels are as of the moment when the queue had been read, however long ago that is.
  claim before Live.look(at) { last Live.attend(_, now, _) returned _ and at == now }
  claim before Posted.post(_, _, snapshot) {
    last Posted.request returned request and (snapshot is not none) == (request is some(:snapshot))
  }

  claim before Posted.post(_, _, snapshot) {
    if snapshot is some(:taken(pass, look)) {
      (last Live.look returned taken and identical(look, taken))
        and last saved_state.Database<saved.State>.state returned state
        and pass == state.shoot().selected
    }
  }

  // No sender is missing from them that timed out with a packet still in the queue.
  claim before Live.look(_) {
    last Live.attend(heard, now, _) returned _
      and (now <= heard or (last Live.next_timeout returned first and now <= first))
  }

  is_for_mark = Posted.request() is some(:snapshot)
  next_timeout = if is_for_mark { Live.next_timeout() } else { MonotonicTime.distant_future() }
  (heard_until, checked_at) = receive_backlog(socket, edit buffer)
  Live.attend(heard_until, checked_at, Clock.now())
  Live.forget_silent(checked_at)

  // The store decides which exposure is to be matched, since a change can be saved even though its
  // own task failed or was stopped.
  state = database.state()
  shoot = state.shoot()
  if not Live.is_following(shoot.target(), shoot.retargets) {
    Live.adopt(state.target(), shoot.retargets, checked_at)
  }

  snapshot: Snapshot? = if is_for_mark {
    // If a flood left packets in the queue, one may be from a sender that has just timed out.
    is_in_doubt = max(heard_until, next_timeout) < checked_at
    if is_in_doubt { :refused(:stalled) } else { take_snapshot(shoot.selected, checked_at) }
  } else {
    none
  }

  Posted.post(Live.status(checked_at), checked_at, snapshot)
}

// Keeps the Stage up to date until it's canceled, with a check each tick and whenever one is
// wanted.
pub fn run(socket: net.Socket) {
  var buffer = inbox.new_buffer()
  while not tasks.is_canceled() {
    tasks.cancel_when(
      () => inbox.receive_until_canceled(socket, edit buffer),
      () => notice.wait_for_request(tick),
    )
    check_status(socket, edit buffer)
  }
}
