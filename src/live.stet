// Connects the one Stage that the server's tasks share to the network, the clock and the disk.
import net
import tasks
import server/saved_state
import ./channels { ChannelSet }
import ./packet
import ./saved { database }
import ./shoot { Pass }
import ./stage { Look, Obstacle, Scope, Stage, Status }

const max_datagram_size = 1500  // A data packet has at most 638 bytes, but may be padded.
const tick = 20ms               // about one DMX frame

// The socket is asked for datagrams of any size, since it says that it's empty once it has dropped
// many in a row. One byte more would let the system queue them in bursts, and exceed `max_backlog`.
const max_udp_size = 65_535

// That's more datagrams than the socket's queue can hold, so a flood can't put a check off.
const max_backlog = 4096

// A panic in one of these would end the server, so stage.stet is proved to have none.
pub shared port Live = Stage {
  receive,
  attend,
  forget_silent,
  is_starting,
  next_timeout,
  look,
  adopt,
  is_following,
  status,
}

// The levels for a mark. The pass comes with them, since a switch may be saved ahead of the mark.
pub type Snapshot = taken(Pass, Look) | refused(Obstacle)

// The outcome of the latest check. Only the task that reads the socket makes one, since it alone
// knows when the Stage has every packet that has arrived.
pub type Notice {
  status: Status = :unmarked,
  checked_at: MonotonicTime = MonotonicTime.distant_past(),
  checks: u64 = 0,
  is_wanted: Bool = false,
  snapshot: Snapshot = :refused(:starting),  // from the latest check that was asked for one
  is_snapshot_wanted: Bool = false,
}

pub shared port Posted = Notice {
  post,
  latest,
  check_count,
  want_check,
  is_check_wanted,
  post_snapshot,
  snapshot,
  want_snapshot,
  is_snapshot_wanted,
}

pub const status_changed = tasks.Notify.new()
const check_wanted = tasks.Notify.new()
const check_done = tasks.Notify.new()

pub fn Notice.new() -> Notice { Notice {} }

pub fn Notice.latest(self, now: MonotonicTime) -> Status {
  claim if result is :ready(_) { result == @status and now - @checked_at <= 500ms }

  @status.after(now - @checked_at)
}

pub fn Notice.check_count(self) -> u64 { @checks }

pub fn Notice.is_check_wanted(self) -> Bool { @is_wanted }

pub fn Notice.want_check(edit self) {
  @is_wanted = true
  check_wanted.wake_all()
}

pub fn Notice.post(edit self, status: Status, checked_at: MonotonicTime) {
  claim every now: MonotonicTime { @latest(now) == status.after(now - checked_at) }

  @checked_at = checked_at
  @checks +%= 1
  @is_wanted = false
  check_done.wake_all()
  if status == @status { return }
  @status = status
  status_changed.wake_all()
}

pub fn Notice.snapshot(self) -> Snapshot { @snapshot }

pub fn Notice.is_snapshot_wanted(self) -> Bool { @is_snapshot_wanted }

pub fn Notice.want_snapshot(edit self) { @is_snapshot_wanted = true }

pub fn Notice.post_snapshot(edit self, take snapshot: Snapshot) {
  claim identical(@snapshot(), old snapshot)

  @snapshot = snapshot
  @is_snapshot_wanted = false
}

// Returns a Stage that's listening from now on, with the exposure from the last run. The socket
// wasn't open yet at `closed_at`, so no packet is older than that.
pub fn restore(
  hold: Duration,
  tolerance: u8,
  take ignored: ChannelSet,
  closed_at: MonotonicTime,
) -> Stage {
  claim before Stage.adopt(_, _, _, from) { last Clock.monotonic returned now and from == now }

  claim last Clock.monotonic returned now
    and every at: MonotonicTime { result.is_starting(at) == (at - now < 2500ms) }

  claim last saved_state.Database<saved.State>.state returned state
    and result.is_following(state.shoot().target(), state.shoot().retargets)

  started_at = Clock.monotonic()
  var stage = Stage(hold, tolerance, started_at, ignored)
  stage.attend(closed_at, started_at, Clock.now())
  state = database.state()
  stage.adopt(state.target(), state.shoot().retargets, started_at)
  stage
}

fn take_snapshot(pass: Pass, at: MonotonicTime) -> Snapshot {
  look = Live.look(at) catch obstacle { return :refused(obstacle) }
  :taken(pass, look)
}

// Reads what has arrived, and posts the status, along with the levels if a mark wants them. It
// never waits, so a check is posted before any other task runs.
fn check_status(socket: net.Socket, edit buffer: List<u8>) {
  claim before Live.forget_silent(at) { last Clock.monotonic returned now and at == now }

  // A new hold starts now, and the status is the Stage's own, as of now.
  claim before Live.adopt(_, _, from) { last Clock.monotonic returned now and from == now }
  claim before Live.status(at) { last Clock.monotonic returned now and at == now }
  claim last Live.status(at) returned status and Posted.post(status, at) called

  // A stall up to that time has been noticed.
  claim before Live.status(at) { last Live.attend(_, now, _) returned _ and now == at }
  claim before Live.attend(heard, now, _) {
    last receive_backlog returned times and times == (heard, now)
  }

  // No status overlooks a datagram that had arrived. None is too large for the socket to return.
  claim before Udp.receive_now(_, _, max_bytes) { max_bytes >= 65_527 }
  claim before Live.status(_) {
    last Udp.receive_now returned :empty or Udp.receive_now.calls.size >= 4096
  }

  // The status is about the exposure that's on disk, and so is all of its hold.
  claim before Live.status(_) {
    last saved_state.Database<saved.State>.state returned state
      and ((last Live.is_following(number, seen) returned true
          and number == state.shoot().target()
          and seen == state.shoot().retargets)
        or last Live.adopt(adopted, count, _) returned _
          and identical(adopted, state.target())
          and count == state.shoot().retargets)
  }

  // Nothing else disturbs the hold.
  claim before Live.adopt(_, _, _) {
    (last saved_state.Database<saved.State>.state returned state
      and last Live.is_following(number, seen) returned false
      and number == state.shoot().target()
      and seen == state.shoot().retargets)
  }

  // A mark's levels are as of the moment when the queue had been read, however long ago that is.
  claim before Live.look(at) { last Live.attend(_, now, _) returned _ and at == now }
  claim before Posted.post(_, _) {
    last Posted.is_snapshot_wanted returned false or Posted.post_snapshot called
  }

  claim before Posted.post_snapshot(snapshot) {
    if snapshot is :taken(pass, look) {
      (last Live.look returned taken and identical(look, taken))
        and last saved_state.Database<saved.State>.state returned state
        and pass == state.shoot().selected
    }
  }

  // No sender is missing from them that timed out with a packet still in the queue.
  claim before Live.look(_) {
    last Live.attend(heard, now, _) returned _
      and (now <= heard or (last Live.next_timeout returned first and now <= first))
  }

  is_for_mark = Posted.is_snapshot_wanted()
  next_timeout = if is_for_mark { Live.next_timeout() } else { MonotonicTime.distant_future() }
  (heard_until, checked_at) = receive_backlog(socket, edit buffer)
  Live.attend(heard_until, checked_at, Clock.now())
  Live.forget_silent(checked_at)

  // The store decides which exposure is to be matched, since a change can be saved even though its
  // own task failed or was stopped.
  state = database.state()
  shoot = state.shoot()
  if not Live.is_following(shoot.target(), shoot.retargets) {
    Live.adopt(state.target(), shoot.retargets, checked_at)
  }

  if is_for_mark {
    // If a flood left packets in the queue, one may be from a sender that has just timed out.
    is_in_doubt = max(heard_until, next_timeout) < checked_at
    Posted.post_snapshot(
      if is_in_doubt { :refused(:stalled) } else { take_snapshot(shoot.selected, checked_at) }
    )
  }

  Posted.post(Live.status(checked_at), checked_at)
}

// Has a check made at once. Returns false if this task is canceled first.
fn wait_for_check() -> Bool {
  count = Posted.check_count()
  Posted.want_check()
  check_done.wait_until(forever, () => Posted.check_count() != count)
}

// Returns the status from the latest check, unless there has been a stall since.
pub fn latest_status() -> Status {
  claim before Posted.latest(at) { last Clock.monotonic returned now and at == now }
  claim last Posted.latest returned posted and result == posted

  Posted.latest(Clock.monotonic())
}

// Returns a status that takes in every packet that had arrived, or none if this task is canceled.
pub fn fresh_status() -> Status? {
  claim before Posted.latest(_) { last wait_for_check returned true }
  claim if result is some(status) { last Posted.latest returned posted and status == posted }

  if wait_for_check() { latest_status() } else { none }
}

// Returns the levels that are in control, and the pass that's selected, from one check.
fn fresh_snapshot() -> (Pass, Look) {
  claim before wait_for_check() { Posted.want_snapshot called }
  claim before Posted.snapshot() { last wait_for_check returned true }
  claim if succeeds {
    last Posted.snapshot returned :taken(pass, look)
      and result.0 == pass
      and identical(result.1, look)
  }

  // The queue is read after the start is over, so every live sender has been heard.
  claim before Live.is_starting(at) { last Clock.monotonic returned now and at == now }
  claim before wait_for_check() { last Live.is_starting returned false }
  claim (fails Obstacle(:starting)) or last Live.is_starting returned false

  if Live.is_starting(Clock.monotonic()) { fail Obstacle.starting }
  Posted.want_snapshot()
  if not wait_for_check() { fail NoAnswer {} }
  match Posted.snapshot() {
    :taken(pass, look) => (pass, look)
    :refused(obstacle) => fail obstacle
  }
}

// Saves the current levels as the selected pass's next exposure, and returns its number.
pub fn mark(scope: Scope) -> Int {
  // Nobody is told "marked" until the store has taken those very levels.
  claim before saved.save_exposure(pass, look, given) {
    last fresh_snapshot returned taken
      and pass == taken.0
      and identical(look, taken.1)
      and given == scope
  }

  claim if succeeds {
    last saved.save_exposure returned saved_as and result == saved_as
  }

  claim after saved.save_exposure(_, _, _) returned _ { wait_for_check called }

  (pass, look) = fresh_snapshot()
  number = saved.save_exposure(pass, look, scope)
  _ = wait_for_check()  // so that no watcher hears about the old exposure after the reply
  number
}

// Selects a pass for every operator, and returns its latest exposure.
pub fn switch(pass: Pass) -> Int? {
  claim if succeeds {
    last saved.save_switch(pass) returned latest and result == latest
  }

  claim after saved.save_switch(_) returned _ { wait_for_check called }

  latest = saved.save_switch(pass)
  _ = wait_for_check()  // as after a mark
  latest
}

// Takes back every exposure that's numbered above `last`.
pub fn cut_back(last: Int) {
  claim if succeeds { saved.save_cutback(last) returned _ }
  claim after saved.save_cutback(_) returned _ { wait_for_check called }

  saved.save_cutback(last)
  _ = wait_for_check()  // as after a mark
}

// Returns the selected pass and its latest exposure.
pub fn selection() -> (Pass, Int?) {
  shoot = database.state().shoot()
  (shoot.selected, shoot.target())
}

fn receive_datagram(datagram: [u8]) {
  // The Stage gets every packet that's read, and no other, with the time when it was read.
  claim before Live.receive(given, at) {
    (last packet.parse returned parsed and parsed == given)
      and last Clock.monotonic returned now
      and at == now
  }

  claim after packet.parse(_) returned some(parsed) { Live.receive(parsed, _) called }
  claim packet.parse called == (datagram.size <= 1500)

  if datagram.size > max_datagram_size { return }
  if packet.parse(datagram) is some(received) { Live.receive(received, Clock.monotonic()) }
}

fn quit_without_socket() {
  Log.line("the sACN socket failed")
  tasks.quit(1)
}

// Reads the datagrams that are queued. Returns the time up to which the Stage has them all, and the
// time when it finished. Those only differ in a flood.
fn receive_backlog(socket: net.Socket, edit datagram: List<u8>) -> (MonotonicTime, MonotonicTime) {
  claim after Udp.receive_now(_, _, _) returned :ok(_, _) { receive_datagram called }

  // That first time is from before the socket was found empty, or else from before it was read at
  // all.
  claim after Udp.receive_now(_, _, _) returned :empty { Clock.monotonic never called }
  claim last Udp.receive_now returned :empty or Clock.monotonic.calls.first()?.result == result.0

  started_at = Clock.monotonic()
  for _ in 0..max_backlog {
    now = Clock.monotonic()  // This comes first, since the process can stall at any point.
    datagram.clear()
    match Udp.receive_now(socket, edit datagram, max_udp_size) {
      :ok(_, _) => receive_datagram(datagram)
      :empty => return (now, now)
      :refused => {}
      :closed => quit_without_socket()
    }
  }

  (started_at, Clock.monotonic())
}

fn receive_until_canceled(socket: net.Socket, edit datagram: List<u8>) {
  claim after Udp.receive(_, _, _) returned :ok(_, _) { receive_datagram called }

  loop {
    datagram.clear()
    match Udp.receive(socket, edit datagram, max_udp_size) {
      :ok(_, _) => receive_datagram(datagram)
      :refused | :timed_out => {}
      :canceled => return
      :closed | :malformed => quit_without_socket()
    }
  }
}

// Keeps the Stage up to date until it's canceled, with a check each tick and whenever one is
// wanted.
pub fn run(socket: net.Socket) {
  var buffer = List<u8>()
  buffer.reserve(max_udp_size + 1)  // With this much room, the socket reads straight into it.
  while not tasks.is_canceled() {
    tasks.cancel_when(
      () => receive_until_canceled(socket, edit buffer),
      () => {
        _ = check_wanted.wait_until(tick, () => Posted.is_check_wanted())
      },
    )
    check_status(socket, edit buffer)
  }
}
