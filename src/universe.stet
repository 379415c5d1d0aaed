// The senders of one universe, and which of them has control.
must not panic

import ./levels { Levels }
import ./packet { Packet, Priority, SenderId }

pub const timeout = 2500ms  // E1.31's "network data loss" timeout.

// How far a sender has counted. This outlasts a stop, so that a late packet can't undo one.
pub data Stream { sequence: u8, live_until: MonotonicTime }

// What a sender is asking for. Only a packet with levels keeps this live.
pub data Output { priority: Priority, levels: Levels, live_until: MonotonicTime }

pub type Universe {
  pub readonly streams: Map<SenderId, Stream> = Map(),
  pub readonly outputs: Map<SenderId, Output> = Map(),
}

pub type Control = nobody | conflict | agreed(Levels)

// Why a universe doesn't match. Channels are numbered from 1, as on a desk.
pub type Mismatch = no_sender | conflict | differs(channel: Int)

pub fn Universe.new() -> Universe { Universe {} }

pub fn Universe.is_empty(self) -> Bool { @streams.is_empty() and @outputs.is_empty() }

// Numbers wrap, so the half that come after `latest` count as newer. NOTES.md says why this isn't
// E1.31's window of 20.
fn is_newer(sequence: u8, latest: u8) -> Bool { 1 <= sequence -% latest <= 127 }

fn Universe.is_late(self, packet: Packet, now: MonotonicTime) -> Bool {
  stream = @streams.get(packet.sender) else return false
  now <= stream.live_until and not is_newer(packet.sequence, stream.sequence)
}

pub fn Universe.receive(edit self, packet: Packet, now: MonotonicTime) {
  if @is_late(packet, now) { return }

  live_until = now + timeout
  @streams[packet.sender] = Stream { sequence: packet.sequence, live_until }
  match packet.content {
    :levels(priority, levels) => @outputs[packet.sender] = Output { priority, levels, live_until }
    :stop => _ = @outputs.swap_remove(packet.sender)
    :other => {}
  }
}

pub fn Universe.control(self, at: MonotonicTime) -> Control {
  live = @outputs.values().filter(output => at <= output.live_until)
  leader = live.max_by(output => output.priority) else return :nobody
  is_disputed =
    live.any(other => other.priority == leader.priority and other.levels != leader.levels)
  if is_disputed { :conflict } else { :agreed(leader.levels) }
}

// `saved` is none for a universe that wasn't in the exposure, which has to be dark or have no
// sender.
pub fn Universe.mismatch(self, saved: Levels?, tolerance: u8, at: MonotonicTime) -> Mismatch? {
  match @control(at) {
    :nobody => if saved is none { none } else { :no_sender }
    :conflict => :conflict
    :agreed(current) => {
      index = try levels.first_difference(current, saved else levels.dark, tolerance)
      :differs(index + 1)
    }
  }
}

// Returns the latest time up to `now` at which the universe didn't match, if there's been one since
// its last packet. Between packets, only a timeout can end a mismatch.
pub fn Universe.last_mismatch(
  self,
  saved: Levels?,
  tolerance: u8,
  now: MonotonicTime,
) -> MonotonicTime? {
  if @mismatch(saved, tolerance, now) is not none { return now }

  var latest: MonotonicTime? = none
  for _, output in @outputs {
    at = output.live_until
    if at < now and @mismatch(saved, tolerance, at) is not none { latest = max(at, latest else at) }
  }

  latest
}

pub fn Universe.forget_silent(edit self, now: MonotonicTime) {
  @streams.retain((_, stream) => now <= stream.live_until)
  @outputs.retain((_, output) => now <= output.live_until)
}
