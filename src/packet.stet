// Reads ANSI E1.31 data packets. Each has a root, a framing and a DMP layer, at fixed offsets.
must not panic

import ./levels { Levels, channel_count }

// The sizes of the preamble and the postamble, and then ACN's identifier.
const preamble: Str = "\0\u{10}\0\0ASC-E1.17\0\0\0"

const root_at = 16
const sender_at = 22
const framing_at = 38
const priority_at = 108
const sequence_at = 111
const options_at = 112
const universe_at = 113
const dmp_at = 115
const value_count_at = 123
const start_code_at = 125
const slots_at = 126

const root_vector: [u8] = [0, 0, 0, 4]
const framing_vector: [u8] = [0, 0, 0, 2]

// "Set property", for one-byte values whose addresses start at 0 and go up by 1.
const dmp_header: [u8] = [2, 0xa1, 0, 0, 0, 1]

const layer_flags = 0x7000
const preview_option: u8 = 0x80
const stop_option: u8 = 0x40

pub type SenderId = [u8; 16]  // E1.31 calls this the CID.
pub type UniverseId = Int where 1 <= it <= 63_999
pub type Priority = u8 where it <= 200

pub type Content =
  | levels(Priority, Levels)
  | stop
  | alternate(Priority)  // Another start code, such as per-channel priority, which sets no levels.
  | preview              // This only uses up a sequence number.

pub data Packet { sender: SenderId, universe: UniverseId, sequence: u8, content: Content }

// The claims give E1.31's numbers as they stand, so that they'd catch a slip in a constant above.
spec fn number_at(bytes: [u8], at: Int) -> Int {
  256 * Int(bytes.get(at) else 0) + Int(bytes.get(at + 1) else 0)
}

// Where the packet ends, going by its count of values, which includes the start code.
spec fn declared_size(bytes: [u8]) -> Int { 125 + number_at(bytes, 123) }

spec fn is_well_formed(bytes: [u8]) -> Bool {
  size = declared_size(bytes)
  126 <= size <= 638
    and size <= bytes.size
    and bytes[..16] == "\0\u{10}\0\0ASC-E1.17\0\0\0".bytes
    and number_at(bytes, 16) == 0x7000 + size - 16
    and bytes[18..22] == [0, 0, 0, 4]
    and number_at(bytes, 38) == 0x7000 + size - 38
    and bytes[40..44] == [0, 0, 0, 2]
    and bytes[108] <= 200
    and 1 <= number_at(bytes, 113) <= 63_999
    and number_at(bytes, 115) == 0x7000 + size - 115
    and bytes[117..123] == [2, 0xa1, 0, 0, 0, 1]
}

// Returns none for anything but a well-formed data packet. Padding after its end is ignored.
pub fn parse(datagram: [u8]) -> Packet? {
  claim (result is not none) == is_well_formed(datagram)

  // Every byte of the id counts, since desks from one maker may differ in just one.
  claim if result is some(packet) {
    (every i in 0..16 { packet.sender[i] == datagram[22 + i] })
      and packet.sequence == datagram[111]
      and packet.universe == number_at(datagram, 113)
  }

  // A stop is never missed, and a preview or an alternate start code is never taken for levels.
  claim if result is some(packet) {
    (packet.content is :stop) == ((datagram[112] & 0x40) != 0)
      and (packet.content is :levels(_, _)) == ((datagram[112] & 0xc0) == 0 and datagram[125] == 0)
  }

  claim if result is some(packet) {
    (packet.content is :preview) == ((datagram[112] & 0xc0) == 0x80)
  }

  claim if result is some(packet) and packet.content is :alternate(its_priority) {
    its_priority == datagram[108]
  }

  claim if result is some(packet) and packet.content is :levels(its_priority, its_levels) {
    its_priority == datagram[108] and every i in 0..512 {
      its_levels[i] == if 126 + i < declared_size(datagram) { datagram[126 + i] } else { 0 }
    }
  }

  size = start_code_at + Int(try datagram.be16(value_count_at))
  if not (slots_at <= size <= slots_at + channel_count) { return none }
  bytes = try datagram.slice(0, size)
  is_data_packet = bytes.starts_with(preamble)
    and is_layer(bytes[root_at..], root_vector)
    and is_layer(bytes[framing_at..], framing_vector)
    and is_layer(bytes[dmp_at..], dmp_header)
  if not is_data_packet { return none }

  priority = try Priority.of(bytes[priority_at])
  content: Content = if (bytes[options_at] & stop_option) != 0 {
    :stop
  } else if (bytes[options_at] & preview_option) != 0 {
    :preview
  } else if bytes[start_code_at] != 0 {
    :alternate(priority)
  } else {
    :levels(priority, levels.from_slots(bytes[slots_at..]))
  }

  var sender: SenderId = [0; 16]
  for i in 0..sender.size { sender[i] = bytes[sender_at + i] }

  Packet {
    sender,
    universe: try UniverseId.of(try bytes.be16(universe_at)),
    sequence: bytes[sequence_at],
    content,
  }
}

// A layer begins with its flags and its length, which runs to the end of the packet.
fn is_layer(layer: [u8], header: [u8]) -> Bool {
  flags_and_length = layer.be16(0) else return false
  flags_and_length == layer_flags + layer.size and layer[2..].starts_with(header)
}
