import ./samples { at, lit, sends, stops }

fn after(packets: [Packet]) -> Universe {
  var universe = Universe()
  for packet in packets { universe.receive(packet, at(0)) }
  universe
}

test "the highest priority has control, whichever came first" {
  low = sends(0, 10, sender: 1, priority: 0)
  high = sends(0, 20, sender: 2, priority: 1)
  expect after([low]).control(at(0)) == :agreed(lit(10))
  expect after([low, high]).control(at(0)) == :agreed(lit(20))
  expect after([high, low]).control(at(0)) == :agreed(lit(20))
}

test "tied senders have to agree exactly, unless they're outranked" {
  expect after([sends(0, 10), sends(0, 10, sender: 2)]).control(at(0)) == :agreed(lit(10))

  var universe = after([sends(0, 10), sends(0, 11, sender: 2)])
  expect universe.control(at(0)) == :conflict
  universe.receive(sends(0, 30, sender: 3, priority: 101), at(0))
  expect universe.control(at(0)) == :agreed(lit(30))
}

test "a sender loses control once it's silent past the timeout" {
  var universe = after([sends(0, 20, priority: 150)])
  universe.receive(sends(0, 10, sender: 2), at(1000))
  expect universe.control(at(2500)) == :agreed(lit(20))
  expect universe.control(at(2501)) == :agreed(lit(10))
  expect universe.control(at(3501)) == :nobody
}

test "a late packet doesn't undo a stop, and a late stop doesn't count" {
  expect after([sends(1, 10), stops(3), sends(2, 10)]).control(at(0)) == :nobody
  expect after([stops(3), sends(2, 10)]).control(at(0)) == :nobody
  expect after([stops(3), sends(4, 10), stops(3)]).control(at(0)) == :agreed(lit(10))
}

test "only a packet that's ahead replaces the levels, wherever the count wraps" {
  for latest in 0..256 {
    for step in -128..=127 {
      universe = after([sends(u8(latest), 10), sends(u8.wrap(latest + step), 20)])
      expect universe.control(at(0)) == :agreed(lit(if step > 0 { 20 } else { 10 }))
    }
  }
}

test "neither a repeat nor a packet without levels keeps old levels live" {
  var universe = after([sends(5, 10)])
  universe.receive(each(sends(5, 10), Packet { ..stops(6), content: :other }), at(2000))
  expect universe.control(at(2500)) == :agreed(lit(10))
  expect universe.control(at(2501)) == :nobody
}

test "a sender that restarts its count is heard again after the timeout" {
  var universe = after([sends(100, 10)])
  universe.receive(sends(0, 20), at(2500))
  expect universe.control(at(2500)) == :agreed(lit(10))
  universe.receive(sends(1, 20), at(2501))
  expect universe.control(at(2501)) == :agreed(lit(20))
}
