// Writes E1.31 packets as a lighting desk does. It shares nothing with the parser.

pub const preview: u8 = 0x80
pub const stopping: u8 = 0x40

// Gives a datagram another sender's id.
pub fn with_id(take bytes: List<u8>, id: [u8; 16]) -> List<u8> {
  for i, byte in id { bytes[22 + i] = byte }
  bytes
}

pub fn datagram(
  sequence: u8,
  slots: [u8],
  sender: u8 = 1,
  universe: u16 = 1,
  priority: u8 = 100,
  options: u8 = 0,
  start_code: u8 = 0,
) -> List<u8> {
  var bytes: List<u8> = [0, 0x10, 0, 0]
  bytes.extend("ASC-E1.17\0\0\0")
  bytes.put_be16(u16(0x7000 + 110 + slots.size))
  bytes.put_be32(4)
  bytes.grow_by(16, sender)

  bytes.put_be16(u16(0x7000 + 88 + slots.size))
  bytes.put_be32(2)
  bytes.extend("desk")
  bytes.grow_by(60, 0)
  bytes.extend([priority, 0, 0, sequence, options])
  bytes.put_be16(universe)

  bytes.put_be16(u16(0x7000 + 11 + slots.size))
  bytes.extend([2, 0xa1, 0, 0, 0, 1])
  bytes.put_be16(u16(1 + slots.size))
  bytes.push(start_code)
  bytes.extend(slots)
  bytes
}
