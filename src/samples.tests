// Short ways for tests to write times, levels and packets.
import ./levels { Levels }
import ./packet { Packet, Priority, UniverseId }

pub fn at(ms: Int) -> MonotonicTime { MonotonicTime.distant_past() + 1h + Duration.from_ms(ms) }

// Only the first channel is lit.
pub fn lit(level: u8) -> Levels { levels.from_slots([level]) }

pub fn sends(
  sequence: u8,
  level: u8,
  sender: u8 = 1,
  priority: Priority = 100,
  universe: UniverseId = 1,
) -> Packet {
  Packet { sender: [sender; 16], universe, sequence, content: :levels(priority, lit(level)) }
}

pub fn stops(sequence: u8, sender: u8 = 1, universe: UniverseId = 1) -> Packet {
  Packet { sender: [sender; 16], universe, sequence, content: :stop }
}
