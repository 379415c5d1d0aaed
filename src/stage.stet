// The whole set, and whether it's ready for the next exposure.
must not panic

import ./levels { Levels }
import ./packet { Packet, UniverseId }
import ./universe { Mismatch, Universe, timeout }

// Anyone can send a datagram, so these bound the memory that senders can take.
const max_universes = 1024
const max_senders = 16  // in each universe

// The levels of every universe that has a sender.
pub type Look = Map<UniverseId, Levels>

pub data Exposure { number: Int, look: Look }

pub type Obstacle = no_senders | overloaded | mismatch(UniverseId, Mismatch)

pub type Status =
  | unmarked
  | waiting(exposure: Int, Obstacle)
  | holding(exposure: Int)
  | ready(exposure: Int)

pub type Stage {
  hold: Duration,
  tolerance: u8,
  exposure: Exposure? = none,
  universes: Map<UniverseId, Universe> = Map(),

  // The hold starts no earlier than this. It covers the mismatches that `universes` no longer
  // shows.
  disturbed_at: MonotonicTime = MonotonicTime.distant_past(),

  // Until this time, a sender that there was no room for may have control.
  overloaded_until: MonotonicTime = MonotonicTime.distant_past(),
}

pub fn Stage.new(hold: Duration, tolerance: u8) -> Stage { Stage { hold, tolerance } }

fn Stage.saved(self, id: UniverseId) -> Levels? { (try @exposure).look.get(id) }

fn Stage.has_room_for(self, packet: Packet) -> Bool {
  universe = @universes.get(packet.universe) else return @universes.size < max_universes
  universe.streams.has(packet.sender) or universe.streams.size < max_senders
}

// Notes a universe's last mismatch, and then forgets the silent senders that it depended on.
fn Stage.catch_up(edit self, id: UniverseId, now: MonotonicTime) {
  saved = @saved(id)
  edit universe = @universes.get_or_insert(id, Universe())
  if universe.last_mismatch(saved, @tolerance, now) is some(at) {
    @disturbed_at = max(@disturbed_at, at)
  }

  universe.forget_silent(now)
}

pub fn Stage.receive(edit self, packet: Packet, now: MonotonicTime) {
  if not @has_room_for(packet) {
    @overloaded_until = now + timeout
    return
  }

  @catch_up(packet.universe, now)
  @universes.get_or_insert(packet.universe, Universe()).receive(packet, now)
}

// Frees the room that silent senders and their universes take.
pub fn Stage.forget_silent(edit self, now: MonotonicTime) {
  for id in @universes.keys() { @catch_up(id, now) }
  @universes.retain((_, universe) => not universe.is_empty())
}

// Returns the current levels, for a new exposure.
pub fn Stage.look(self, now: MonotonicTime) -> Look fails Obstacle {
  if now <= @overloaded_until { fail :overloaded }

  var look: Look = Map()
  for id, universe in @universes {
    match universe.control(now) {
      :nobody => {}
      :conflict => fail :mismatch(id, :conflict)
      :agreed(levels) => look[id] = levels
    }
  }

  if look.is_empty() { fail :no_senders }
  look
}

pub fn Stage.exposure_number(self) -> Int? { @exposure?.number }

// Makes `exposure` the one to match, with a hold that starts no earlier than `from`.
pub fn Stage.adopt(edit self, exposure: Exposure, from: MonotonicTime) {
  @exposure = exposure
  @disturbed_at = from
}

fn Stage.obstacle(self, look: Look, now: MonotonicTime) -> Obstacle? {
  if now <= @overloaded_until { return :overloaded }
  for id, _ in look {
    if not @universes.has(id) { return :mismatch(id, :no_sender) }
  }

  for id, universe in @universes {
    if universe.mismatch(look.get(id), @tolerance, now) is some(why) { return :mismatch(id, why) }
  }

  none
}

fn Stage.hold_start(self, now: MonotonicTime) -> MonotonicTime {
  var start = max(@disturbed_at, @overloaded_until)
  for id, universe in @universes {
    if universe.last_mismatch(@saved(id), @tolerance, now) is some(at) { start = max(start, at) }
  }

  start
}

pub fn Stage.status(self, now: MonotonicTime) -> Status {
  exposure = @exposure else return :unmarked
  if @obstacle(exposure.look, now) is some(obstacle) { return :waiting(exposure.number, obstacle) }
  if now - @hold_start(now) < @hold { :holding(exposure.number) } else { :ready(exposure.number) }
}
