// Connects the one Stage that the server's tasks share to the network, the clock and the disk.
import net
import tasks
import server/saved_state
import ./packet
import ./saved { database }
import ./stage { Look, Stage, Status }
import ./universe

const max_datagram_size = 1500  // A data packet has at most 638 bytes, but may be padded.
const tick = 20ms               // about one DMX frame

// A panic in one of these would end the server, so stage.stet is proved to have none.
pub shared port Live = Stage { receive, forget_silent, look, adopt, exposure_number, status }

// The status as it was last worked out, so that each watcher doesn't have to work it out again.
pub type Notice { status: Status = :unmarked }
pub shared port Posted = Notice { post, latest }
pub const status_changed = tasks.Notify.new()

pub fn Notice.new() -> Notice { Notice {} }

pub fn Notice.latest(self) -> Status { @status }

pub fn Notice.post(edit self, status: Status) {
  claim @latest() == status

  if status == @status { return }
  @status = status
  status_changed.wake_all()
}

// Returns a Stage with the exposure from the last run. Its hold doesn't start until every live
// sender has had time to be heard, since the first one may not be the one in control.
pub fn restore(hold: Duration, tolerance: u8) -> Stage {
  claim before Stage.adopt(_, _, from) {
    last Clock.monotonic returned now and from == now + 2500ms
  }

  var stage = Stage(hold, tolerance)
  if database.state().exposure is some(exposure) {
    stage.adopt(exposure, Clock.monotonic() + universe.timeout)
  }

  stage
}

// Works out the status, and tells the watchers if it has changed.
pub fn refresh() -> Status {
  // A new hold starts now, and the status is the Stage's own, as of now.
  claim before Live.adopt(_, from) { last Clock.monotonic returned now and from == now }
  claim before Live.status(at) { last Clock.monotonic returned now and at == now }
  claim last Live.status returned status and result == status
  claim Posted.post(result) called

  // No status overlooks a datagram that had arrived. The socket's queue holds fewer than 4,096.
  claim before Live.status(_) {
    last Udp.receive_now returned :empty or Udp.receive_now.calls.size >= 4096
  }

  // The status is about the exposure that's on disk.
  claim before Live.status(_) {
    last saved_state.Database<saved.State>.state returned state
      and if state.exposure is some(latest) {
        (last Live.exposure_number returned number and number == latest.number)
          or last Live.adopt(adopted, _) returned _ and identical(adopted, latest)
      }
  }

  // The store decides which exposure is the latest, since a mark can be saved even though its own
  // task failed or was stopped.
  if database.state().exposure is some(exposure) and exposure.number != Live.exposure_number() {
    Live.adopt(exposure, Clock.monotonic())
  }

  status = Live.status(Clock.monotonic())
  Posted.post(status)
  status
}

fn current_look() -> Look {
  claim before Live.look(at) { last Clock.monotonic returned now and at == now }
  claim if succeeds { last Live.look returned look and identical(result, look) }

  Live.look(Clock.monotonic())
}

// Saves the current levels as the next exposure, and returns its number.
pub fn mark() -> Int {
  // Nobody is told "marked" until the store has taken those very levels.
  claim before saved.save_exposure(look) {
    last current_look returned taken and identical(look, taken)
  }

  claim if succeeds {
    last saved.save_exposure returned saved_as and result == saved_as
  }

  claim after saved.save_exposure(_) returned _ { refresh called }

  number = saved.save_exposure(current_look())
  _ = refresh()  // so that no watcher hears about the old exposure after the reply
  number
}

fn receive_packets(socket: net.Socket) {
  // The Stage gets every packet that's read, and no other, with the time when it was read.
  claim before Live.receive(given, at) {
    (last packet.parse returned parsed and parsed == given)
      and last Clock.monotonic returned now
      and at == now
  }

  claim after packet.parse(_) returned some(parsed) { Live.receive(parsed, _) called }

  var datagram = List<u8>()
  loop {
    datagram.clear()
    match Udp.receive(socket, edit datagram, max_datagram_size) {
      :ok(_, _) => if packet.parse(datagram) is some(received) {
        Live.receive(received, Clock.monotonic())
      }
      :refused | :timed_out => {}
      :canceled => return
      :closed | :malformed => {
        Log.line("the sACN socket failed")
        tasks.quit(1)
      }
    }
  }
}

fn keep_time() {
  claim before Live.forget_silent(at) { last Clock.monotonic returned now and at == now }

  while tasks.sleep(tick) is :woke {
    Live.forget_silent(Clock.monotonic())
    _ = refresh()
  }
}

// Keeps the Stage up to date until it's canceled.
pub fn run(socket: net.Socket) { tasks.cancel_when(() => receive_packets(socket), keep_time) }
