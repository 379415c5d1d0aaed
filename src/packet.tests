import ./wire { datagram }

test "a data packet gives its sender, universe, sequence number, priority and levels" {
  slots = List.filled_by(each(0, 1, 511, 512), i => u8(1 + i % 255))
  universe: u16 = each(1, 258, 63_999)
  priority: u8 = each(0, 200)
  packet = parse(datagram(7, slots, sender: 9, universe: universe, priority: priority))
    else panic("it's well formed")
  expect packet.sender == [9; 16] and packet.universe == universe and packet.sequence == 7

  :levels(read_priority, read_levels) = packet.content else panic("it has levels")
  expect read_priority == priority
  expect read_levels[..slots.size] == slots
  expect read_levels[slots.size..].all(level => level == 0)
}

test "each byte of a sender's id is read from its own place" {
  id: SenderId = [1, 2, 3, 4, 5, 6, 7, 8, 9, 10, 11, 12, 13, 14, 15, 16]
  expect parse(wire.with_id(datagram(0, [9]), id))?.sender == id
}

test "the levels in a stop, a preview or an alternate start code aren't used" {
  expect parse(datagram(0, [9], options: wire.stopping))?.content == :stop
  expect parse(datagram(0, [9], options: wire.stopping, start_code: 0xdd))?.content == :stop
  expect parse(datagram(0, [9], options: wire.preview, start_code: each(0, 0xdd)))?.content
    == :preview
  expect parse(datagram(0, [9], priority: 7, start_code: each(1, 0xdd)))?.content == :alternate(7)
}

test "padding, reserved options and synchronization fields are ignored" {
  var bytes = datagram(0, [9], options: 0x3f)
  bytes[110] = 5
  bytes.extend([1, 2, 3])
  expect parse(bytes) is not none and parse(bytes) == parse(datagram(0, [9]))
}

test "a number that's out of range is refused" {
  expect parse(datagram(0, [9], universe: each(0, 64_000, 64_214))) is none
  expect parse(datagram(0, [9], priority: 201)) is none
  expect parse(datagram(0, [9; 513])) is none
}

test "a packet that's cut short is refused" {
  bytes = datagram(0, [1, 2, 3])
  for size in 0..bytes.size { expect parse(bytes[..size]) is none }
}

// Synchronization and discovery packets are among these, since they have another root vector.
test "a wrong byte in any identifier, vector or length is refused" {
  for (from, to) in [(0, 22), (38, 44), (115, 125)] {
    for at in from..to {
      for flipped in 1..=255 {
        var bytes = datagram(0, [1, 2, 3])
        bytes[at] ^= u8(flipped)
        expect parse(bytes) is none
      }
    }
  }
}
