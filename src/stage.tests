import ./samples { at, lit, sends, sends_slots, stops }

fn after(packets: [Packet], tolerance: u8 = 0, ignoring: Str? = none) -> Stage {
  ignored = match ignoring {
    some(list) => channels.parse(list) else panic("the list is good")
    none => ChannelSet()
  }

  var stage = Stage(1s, tolerance, at(-2500), ignored)
  for packet in packets { stage.receive(packet, at(0)) }
  stage
}

// The packets arrive, and exposure 1 is marked, at time 0. The hold is a second.
fn marked_after(packets: [Packet], tolerance: u8 = 0, ignoring: Str? = none) -> Stage {
  var stage = after(packets, tolerance, ignoring)
  stage.adopt(Exposure { number: 1, look: stage.look(at(0)) }, 0, at(0))
  stage
}

test "a look has the levels in control of each universe that has a sender" {
  stage = after([
    sends(0, 10),
    sends(0, 20, sender: 2, priority: 150),
    sends(0, 30, universe: 2),
    stops(0, universe: 3),
  ])
  look = stage.look(at(0))
  expect look.size == 2 and look.get(1) == lit(20) and look.get(2) == lit(30)
}

test "there's no look without a sender, or while tied senders disagree" {
  expect after([]).look(at(0)) fails :no_senders
  expect after([sends(0, 10)]).look(at(2501)) fails :no_senders
  expect after([sends(0, 10), sends(0, 11, sender: 2)]).look(at(0)) fails :conflict(1)
}

test "the start lasts for 2.5 s, whatever has been heard" {
  var stage = Stage(1s, 0, at(0))
  stage.receive(sends(0, 10), at(0))
  expect stage.is_starting(at(0)) and stage.is_starting(at(2499))
  expect not stage.is_starting(at(2500))
}

test "a level matches if it's within the tolerance, either way" {
  var stage = marked_after([sends(0, 10)], tolerance: 2)
  level: u8 = each(7, 8, 12, 13, 255)
  stage.receive(sends(1, level), at(0))
  expected: Status = if level is 8 | 12 {
    :ready(1)
  } else {
    :waiting(1, :mismatch(1, :differs(1)))
  }

  expect stage.status(at(1000)) == expected
}

test "the last channel counts too" {
  var stage = marked_after([sends(0, 10)]), changed = lit(10)
  changed[511] = 1
  stage.receive(sends_slots(1, changed), at(0))
  expect stage.status(at(1000)) == :waiting(1, :mismatch(1, :differs(512)))
}

test "tied senders that disagree aren't ready, even if both are within the tolerance" {
  var stage = marked_after([sends(0, 10)], tolerance: 2)
  stage.receive(sends(0, 11, sender: 2), at(0))
  expect stage.status(at(1000)) == :waiting(1, :mismatch(1, :conflict))
}

test "a saved universe with no sender doesn't match, even if it was dark" {
  var stage = marked_after([sends(0, 0)])
  expect stage.status(at(2501)) == :waiting(1, :mismatch(1, :no_sender))
  stage.receive(stops(1), at(1000))
  expect stage.status(at(1000)) == :waiting(1, :mismatch(1, :no_sender))
}

test "a universe that wasn't saved has to be dark" {
  var stage = marked_after([sends(0, 10)])
  stage.receive(sends(0, 0, universe: 2), at(1000))
  expect stage.status(at(1000)) == :ready(1)
  stage.receive(sends(1, 5, universe: 2), at(1000))
  expect stage.status(at(1000)) == :waiting(1, :mismatch(2, :differs(1)))
}

test "the hold starts at the mark" {
  var stage = marked_after([sends(0, 10)])
  expect stage.status(at(999)) == :holding(1) and stage.status(at(1000)) == :ready(1)
  stage.adopt(Exposure { number: 2, look: stage.look(at(1200)) }, 0, at(1200))
  expect stage.status(at(2199)) == :holding(2) and stage.status(at(2200)) == :ready(2)
}

test "no hold starts until the start is over" {
  var stage = Stage(1s, 0, at(0))
  stage.receive(sends(0, 10), at(0))
  stage.adopt(Exposure { number: 1, look: stage.look(at(0)) }, 0, at(each(0, 500, 2500)))
  stage.receive(sends(1, 10), at(2500))
  expect stage.status(at(3499)) == :holding(1) and stage.status(at(3500)) == :ready(1)
}

test "a set that's left with no exposure to match is unmarked" {
  var stage = marked_after([sends(0, 10)])
  stage.adopt(none, 0, at(1000))
  expect stage.status(at(2000)) == :unmarked
}

test "a flicker that takes no time starts the hold again" {
  var stage = marked_after([sends(0, 10)])
  stage.receive(each(sends(1, 11), stops(1)), at(900))
  stage.receive(sends(2, 10), at(900))
  expect stage.status(at(1899)) == :holding(1) and stage.status(at(1900)) == :ready(1)
}

test "a packet that doesn't change the lights leaves the hold alone" {
  var stage = marked_after([sends(0, 10)])
  stage.receive(
    each(sends(1, 10), sends(0, 99), sends(255, 99), sends(0, 99, sender: 2, priority: 99)),
    at(900),
  )
  expect stage.status(at(1000)) == :ready(1)
}

test "a late packet doesn't undo a stop, though silent senders were forgotten in between" {
  var stage = marked_after([sends(254, 10)])
  stage.receive(stops(0), at(100))
  stage.forget_silent(at(2600))
  stage.receive(sends(255, 10), at(2600))
  expect stage.status(at(2600)) == :waiting(1, :mismatch(1, :no_sender))
}

test "a dropout starts the hold again, though nobody asked meanwhile" {
  var stage = marked_after([sends(0, 10)])
  stage.receive(sends(1, 10), at(2501))
  expect stage.status(at(3500)) == :holding(1) and stage.status(at(3501)) == :ready(1)
}

test "when a wrong sender times out, the hold starts at its timeout" {
  var stage = marked_after([sends(0, 10)])
  stage.receive(sends(0, 99, sender: 2, priority: each(100, 150)), at(100))
  stage.receive(sends(1, 10), at(2000))
  if each(false, true) { stage.receive(sends(2, 10), at(3000)) }
  expect stage.status(at(3599)) == :holding(1) and stage.status(at(3600)) == :ready(1)
}

test "a backup with the same levels takes over without a break" {
  var stage = marked_after([sends(0, 10)])
  stage.receive(sends(0, 10, sender: 2, priority: 50), at(2000))
  expect stage.status(at(2501)) == :ready(1)
}

test "a sender that there's no room for holds up the set until it would have timed out" {
  var stage = marked_after(List.filled_by(max_senders, i => sends(0, 10, sender: u8(i))))
  expect stage.status(at(1000)) == :ready(1)

  stage.receive(sends(0, 99, sender: 200, priority: 200), at(1000))
  stage.receive(sends(1, 10), at(2400))
  expect stage.status(at(3500)) == :waiting(1, :overloaded)
  expect stage.look(at(3500)) fails :overloaded
  expect stage.status(at(4499)) == :holding(1) and stage.status(at(4500)) == :ready(1)
}

test "silent universes make room for new ones" {
  var stage = after(List.filled_by(max_universes, i => sends(0, 10, universe: i + 1)))
  expect stage.look(at(0)).size == max_universes
  stage.receive(sends(0, 10, universe: 5000), at(0))
  expect stage.look(at(0)) fails :overloaded

  stage.forget_silent(at(2501))
  stage.receive(sends(1, 10, universe: 5000), at(2501))
  expect stage.look(at(2501)).keys() == [5000]
}

test "forgetting a universe doesn't forget that it was lit" {
  var stage = marked_after([sends(0, 10)])
  stage.receive(sends(0, 5, universe: 2), at(0))
  stage.receive(sends(1, 10), at(2000))
  stage.forget_silent(at(2600))
  expect stage.status(at(3499)) == :holding(1) and stage.status(at(3500)) == :ready(1)
}

test "when a sender that's out of step goes silent, the hold starts at its timeout" {
  var stage = marked_after([stops(100, sender: 2), sends(0, 10)])
  for sequence in 0..2 { stage.receive(sends(u8(sequence), 99, sender: 2), at(500)) }
  stage.receive(sends(1, 10), at(2000))
  if each(false, true) { stage.forget_silent(at(3100)) }
  expect stage.status(at(3999)) == :holding(1) and stage.status(at(4000)) == :ready(1)
}

test "a gap of over 0.5 s is a stall, which comes ahead of any other reason" {
  var stage = Stage(1s, 0, at(0))
  stage.adopt(Exposure { number: 1, look: Map() }, 0, at(0))
  for sender in 0..=max_senders { stage.receive(sends(0, 10, sender: u8(sender)), at(500)) }
  stage.attend(at(500), at(500), Moment.epoch())
  expect stage.status(at(500)) == :waiting(1, :overloaded)
  stage.attend(at(1001), at(1001), Moment.epoch())
  expect stage.status(at(1001)) == :waiting(1, :stalled) and stage.look(at(1001)) fails :stalled
  expect stage.status(at(3501)) == :waiting(1, :stalled)
  expect stage.status(at(3502)) == :holding(1) and stage.status(at(4501)) == :ready(1)
}

test "in a flood, a stall lasts until 2.5 s after all that was queued during it has been read" {
  var stage = Stage(1s, 0, at(0))
  stage.attend(at(20), at(3000), Moment.epoch())
  stage.attend(at(3020), at(3040), Moment.epoch())
  stage.attend(at(3060), at(3080), Moment.epoch())
  expect stage.look(at(5540)) fails :stalled and stage.look(at(5541)) fails :no_senders
}

test "an ignored channel may go from dark to full, or from full to dark, and a look has its level" {
  var stage = marked_after([sends_slots(100, [200, 0, 255])], ignoring: "1/2-3")
  stage.receive(sends_slots(101, [200, 255, 0]), at(900))
  expect stage.status(at(1000)) == :ready(1)
  expect stage.look(at(1000)).get(1) == levels.from_slots([200, 255, 0])
}

test "a flicker beside an ignored channel starts the hold again" {
  var stage = marked_after([sends_slots(100, [200, 0, 255])], ignoring: "1/2,2/1-3")
  stage.receive(each(sends_slots(101, [201, 9, 255]), sends_slots(101, [200, 9, 254])), at(900))
  stage.receive(sends_slots(102, [200, 9, 255]), at(900))
  expect stage.status(at(1899)) == :holding(1) and stage.status(at(1900)) == :ready(1)
}

test "a backup that differs only on an ignored channel takes over without a break" {
  var stage = marked_after([sends_slots(100, [200, 0, 255])], ignoring: "1/2")
  stage.receive(sends_slots(101, [200, 7, 255]), at(0))
  stage.receive(sends_slots(0, [200, 9, 255], sender: 2, priority: 50), at(2000))
  if each(false, true) { stage.forget_silent(at(2501)) }
  expect stage.status(at(2501)) == :ready(1)
}

test "tied senders have to agree even on an ignored channel" {
  var stage = marked_after([sends_slots(100, [200, 0, 255])], ignoring: "1/2")
  stage.receive(sends_slots(0, [200, 9, 255], sender: 2), at(1000))
  expect stage.status(at(1000)) == :waiting(1, :mismatch(1, :conflict))
  expect stage.look(at(1000)) fails :conflict(1)
  stage.receive(sends_slots(101, [200, 9, 255]), at(1000))
  expect stage.status(at(1999)) == :holding(1) and stage.status(at(2000)) == :ready(1)
}

test "a saved universe needs a sender that's in step, even if all its channels are ignored" {
  var stage = marked_after([sends_slots(100, [200, 0, 255])], ignoring: "1/1-512")
  expect stage.status(at(2501)) == :waiting(1, :mismatch(1, :no_sender))
  for sequence in 0..2 { stage.receive(sends(u8(sequence), 200), at(1000)) }
  expect stage.status(at(1000)) == :waiting(1, :mismatch(1, :out_of_step))
}
