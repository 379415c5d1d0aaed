// The whole set, and whether it's ready for the next exposure.
must not panic

import ./levels { Levels }
import ./packet { Packet, UniverseId }
import ./universe { Mismatch, Universe }

// The levels of every universe that has a sender.
pub type Look = Map<UniverseId, Levels>

pub data Exposure { number: Int, look: Look }

pub type Obstacle = no_senders | mismatch(UniverseId, Mismatch)

pub type Status = unmarked | waiting(exposure: Int, Obstacle) | ready(exposure: Int)

pub type Stage {
  tolerance: u8,
  exposure: Exposure? = none,
  universes: Map<UniverseId, Universe> = Map(),
}

pub fn Stage.new(tolerance: u8) -> Stage { Stage { tolerance } }

pub fn Stage.receive(edit self, packet: Packet, now: MonotonicTime) {
  @universes.get_or_insert(packet.universe, Universe()).receive(packet, now)
}

// Returns the current levels, for a new exposure.
pub fn Stage.look(self, now: MonotonicTime) -> Look fails Obstacle {
  var look: Look = Map()
  for id, universe in @universes {
    match universe.control(now) {
      :nobody => {}
      :conflict => fail :mismatch(id, :conflict)
      :agreed(levels) => look[id] = levels
    }
  }

  if look.is_empty() { fail :no_senders }
  look
}

// Makes `exposure` the one to match.
pub fn Stage.adopt(edit self, exposure: Exposure) { @exposure = exposure }

fn Stage.obstacle(self, look: Look, now: MonotonicTime) -> Obstacle? {
  for id, _ in look {
    if not @universes.has(id) { return :mismatch(id, :no_sender) }
  }

  for id, universe in @universes {
    if universe.mismatch(look.get(id), @tolerance, now) is some(why) { return :mismatch(id, why) }
  }

  none
}

pub fn Stage.status(self, now: MonotonicTime) -> Status {
  exposure = @exposure else return :unmarked
  if @obstacle(exposure.look, now) is some(obstacle) { return :waiting(exposure.number, obstacle) }
  :ready(exposure.number)
}
