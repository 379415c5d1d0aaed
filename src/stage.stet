// The whole set, and whether it's ready for the next exposure.
must not panic

import ./levels { Levels }
import ./packet { Packet, UniverseId }
import ./universe { Mismatch, Universe }

// The levels of every universe that has a sender.
pub type Look = Map<UniverseId, Levels>

pub data Exposure { number: Int, look: Look }

pub type Obstacle = no_senders | mismatch(UniverseId, Mismatch)

pub type Status =
  | unmarked
  | waiting(exposure: Int, Obstacle)
  | holding(exposure: Int)
  | ready(exposure: Int)

pub type Stage {
  hold: Duration,
  tolerance: u8,
  exposure: Exposure? = none,
  universes: Map<UniverseId, Universe> = Map(),

  // The hold starts no earlier than this. It covers the mismatches that `universes` no longer
  // shows.
  disturbed_at: MonotonicTime = MonotonicTime.distant_past(),
}

pub fn Stage.new(hold: Duration, tolerance: u8) -> Stage { Stage { hold, tolerance } }

fn Stage.saved(self, id: UniverseId) -> Levels? { (try @exposure).look.get(id) }

pub fn Stage.receive(edit self, packet: Packet, now: MonotonicTime) {
  saved = @saved(packet.universe)
  edit universe = @universes.get_or_insert(packet.universe, Universe())
  if universe.last_mismatch(saved, @tolerance, now) is some(at) {
    @disturbed_at = max(@disturbed_at, at)
  }

  universe.forget_silent(now)
  universe.receive(packet, now)
}

// Returns the current levels, for a new exposure.
pub fn Stage.look(self, now: MonotonicTime) -> Look fails Obstacle {
  var look: Look = Map()
  for id, universe in @universes {
    match universe.control(now) {
      :nobody => {}
      :conflict => fail :mismatch(id, :conflict)
      :agreed(levels) => look[id] = levels
    }
  }

  if look.is_empty() { fail :no_senders }
  look
}

// Makes `exposure` the one to match, and starts its hold.
pub fn Stage.adopt(edit self, exposure: Exposure, now: MonotonicTime) {
  @exposure = exposure
  @disturbed_at = now
}

fn Stage.obstacle(self, look: Look, now: MonotonicTime) -> Obstacle? {
  for id, _ in look {
    if not @universes.has(id) { return :mismatch(id, :no_sender) }
  }

  for id, universe in @universes {
    if universe.mismatch(look.get(id), @tolerance, now) is some(why) { return :mismatch(id, why) }
  }

  none
}

fn Stage.hold_start(self, now: MonotonicTime) -> MonotonicTime {
  var start = @disturbed_at
  for id, universe in @universes {
    if universe.last_mismatch(@saved(id), @tolerance, now) is some(at) { start = max(start, at) }
  }

  start
}

pub fn Stage.status(self, now: MonotonicTime) -> Status {
  exposure = @exposure else return :unmarked
  if @obstacle(exposure.look, now) is some(obstacle) { return :waiting(exposure.number, obstacle) }
  if now - @hold_start(now) < @hold { :holding(exposure.number) } else { :ready(exposure.number) }
}
