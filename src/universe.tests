import ./samples { at, lit, packet_with, sends, stops }

fn after(packets: [Packet]) -> Universe {
  var universe = Universe()
  for packet in packets { universe.receive(packet, at(0)) }
  universe
}

test "the highest priority has control, whichever came first" {
  low = sends(0, 10, sender: 1, priority: 0)
  high = sends(0, 20, sender: 2, priority: 1)
  expect after([low]).control(at(0)) == :agreed(lit(10))
  expect after([low, high]).control(at(0)) == :agreed(lit(20))
  expect after([high, low]).control(at(0)) == :agreed(lit(20))
}

test "tied senders have to agree exactly, unless they're outranked" {
  expect after([sends(0, 10), sends(0, 10, sender: 2)]).control(at(0)) == :agreed(lit(10))

  var universe = after([sends(0, 10), sends(0, 11, sender: 2)])
  expect universe.control(at(0)) == :conflict
  universe.receive(sends(0, 30, sender: 3, priority: 101), at(0))
  expect universe.control(at(0)) == :agreed(lit(30))
}

test "a sender loses control once it's silent past the timeout" {
  var universe = after([sends(0, 20, priority: 150)])
  universe.receive(sends(0, 10, sender: 2), at(1000))
  expect universe.control(at(2500)) == :agreed(lit(20))
  expect universe.control(at(2501)) == :agreed(lit(10))
  expect universe.control(at(3501)) == :nobody
}

test "a late packet doesn't undo a stop, and a late stop doesn't count" {
  expect after([sends(1, 10), stops(3), sends(2, 10)]).control(at(0)) == :nobody
  expect after([stops(3), sends(2, 10)]).control(at(0)) == :nobody
  expect after([stops(3), sends(4, 10), stops(3)]).control(at(0)) == :agreed(lit(10))
}

test "only a packet that's ahead replaces the levels, wherever the count wraps" {
  for latest in 0..256 {
    for step in -128..=127 {
      universe = after([sends(u8(latest), 10), sends(u8.wrap(latest + step), 20)])
      expect universe.control(at(0)) == :agreed(lit(if step > 0 { 20 } else { 10 }))
    }
  }
}

test "neither a repeat nor a packet without levels keeps old levels live" {
  var universe = after([sends(5, 10)])
  universe.receive(each(sends(5, 10), packet_with(6, each(:preview, :alternate(100)))), at(2000))
  expect universe.control(at(2500)) == :agreed(lit(10))
  expect universe.control(at(2501)) == :nobody
}

test "a sender that restarts its count is heard again after the timeout" {
  var universe = after([sends(100, 10)])
  universe.receive(sends(0, 20), at(2500))
  expect universe.control(at(2500)) == :agreed(lit(10))
  universe.receive(sends(1, 20), at(2501))
  expect universe.control(at(2501)) == :agreed(lit(20))
}

test "a sender is out of step once it counts up from 20 or more behind" {
  counting_up: List<List<Int>> = [[80, 81], [80, 100], [0, 1], [228, 229], [50, 51, 50]]
  only_late: List<List<Int>> = [[80], [80, 80], [80, 79], [81, 82, 83]]
  for sequences in counting_up {
    expect after([sends(100, 10)] + sequences.map(n => sends(u8(n), 20))).control(at(0))
      == :out_of_step
  }

  for sequences in only_late {
    expect after([sends(100, 10)] + sequences.map(n => sends(u8(n), 20))).control(at(0))
      == :agreed(lit(10))
  }
}

test "a sender stays out of step until it sends levels or a stop in order, or goes silent" {
  var universe = after([sends(100, 10)])
  for sequence in 0..2 { universe.receive(sends(u8(sequence), 20), at(1000)) }
  universe.receive(packet_with(101, each(:preview, :alternate(100))), at(1000))
  expect universe.control(at(3500)) == :out_of_step and universe.control(at(3501)) == :nobody

  is_stop = each(true, false)
  universe.receive(if is_stop { stops(102) } else { sends(102, 30) }, at(1000))
  expect universe.control(at(1000)) == if is_stop { :nobody } else { :agreed(lit(30)) }
}

test "a sender that's out of step doesn't matter while it's outranked" {
  var universe =
    after([sends(100, 10), sends(0, 20), sends(1, 20), sends(0, 30, sender: 2, priority: 101)])
  expect universe.control(at(0)) == :agreed(lit(30))
  universe.receive(sends(2, 20, priority: 101), at(0))
  expect universe.control(at(0)) == :out_of_step
}

test "previews don't put a sender out of step" {
  previews = List.filled_by(3, i => packet_with(u8(i), :preview))
  expect after([sends(100, 10)] + previews).control(at(0)) == :agreed(lit(10))
}

test "a packet with another start code can raise the priority that's in doubt, but not lower it" {
  (first, second) = each((u8(150), u8(0)), (u8(0), u8(150)))
  universe = after([
    sends(100, 10, priority: 50),
    sends(0, 30, sender: 2),
    sends(0, 20, priority: Priority(first)),
    packet_with(1, :alternate(Priority(second))),
  ])
  expect universe.control(at(0)) == :out_of_step
}

test "a sender that counts up from under 20 behind is out of step once its old levels time out" {
  var universe = after([sends(100, 10, priority: 150)])
  universe.receive(sends(0, 50, sender: 2), at(2000))
  sequences: List<u8> = each([81, 82], [99, 100], [100, 81, 82], [97, 96, 98])
  for sequence in sequences { universe.receive(sends(sequence, 20), at(1000)) }

  // That doesn't put the timeout off.
  universe.receive(packet_with(101, each(:preview, :alternate(150))), at(2000))
  expect universe.control(at(2500)) == :agreed(lit(10))
  expect universe.control(at(2501)) == :out_of_step and universe.control(at(3500)) == :out_of_step
  expect universe.control(at(3501)) == :agreed(lit(50))
}

test "a sender that's in doubt is out of step at once if it then counts up from far behind" {
  var universe = after([sends(100, 10), sends(97, 20), sends(98, 20), sends(50, 20)])
  expect universe.control(at(2500)) == :agreed(lit(10))
  universe.receive(sends(51, 20), at(0))
  expect universe.control(at(0)) == :out_of_step
}

test "late packets that don't count up leave a backup to take over" {
  var universe = after([sends(100, 10, priority: 150)])
  universe.receive(sends(0, 50, sender: 2), at(2000))
  sequences: List<u8> = each([97], [97, 97], [98, 97], [100, 100], [100, 99])
  for sequence in sequences { universe.receive(sends(sequence, 20), at(1000)) }
  expect universe.control(at(2501)) == :agreed(lit(50))
}

test "packets just behind a stop don't undo it until the levels from before it would have timed out" {
  var universe = after([sends(99, 10, priority: 150)])
  universe.receive(stops(100), at(500))
  universe.receive(sends(0, 50, sender: 2), at(1000))
  for sequence in [97, 98] {
    universe.receive(sends(u8(sequence), 20, priority: 150), at(1000))
  }

  expect universe.control(at(2500)) == :agreed(lit(50))
  expect universe.control(at(2501)) == :out_of_step
}
