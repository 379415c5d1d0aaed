// Short ways for tests to write times, levels and packets.
import ./levels { Levels }
import ./packet { Content, Packet, Priority, UniverseId }
import ./stage { Look }

pub fn at(ms: Int) -> MonotonicTime { MonotonicTime.distant_past() + 1h + Duration.from_ms(ms) }

// Only the first channel is lit.
pub fn lit(level: u8) -> Levels { levels.from_slots([level]) }

// This many universes from 1 on, each lit at `level`.
pub fn look_at(level: u8, universes: Int = 1) -> Look {
  Map.of_pairs(List.filled_by(universes, i => (UniverseId(i + 1), lit(level))))
}

pub fn packet_with(
  sequence: u8,
  content: Content,
  sender: u8 = 1,
  universe: UniverseId = 1,
) -> Packet {
  Packet { sender: [sender; 16], universe, sequence, content }
}

pub fn sends(
  sequence: u8,
  level: u8,
  sender: u8 = 1,
  priority: Priority = 100,
  universe: UniverseId = 1,
) -> Packet {
  packet_with(sequence, :levels(priority, lit(level)), sender, universe)
}

// The slots are the levels from channel 1 on.
pub fn sends_slots(sequence: u8, slots: [u8], sender: u8 = 1, priority: Priority = 100) -> Packet {
  packet_with(sequence, :levels(priority, levels.from_slots(slots)), sender)
}

pub fn stops(sequence: u8, sender: u8 = 1, universe: UniverseId = 1) -> Packet {
  packet_with(sequence, :stop, sender, universe)
}
