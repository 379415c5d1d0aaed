import ./samples { lit, look_at }

fn inheriting(number: Int, level: u8) -> State {
  State { inherited: Exposure { number, look: look_at(level) } }
}

// Whether the store's rule allows `change` once `marks` exposures have been made.
fn allows(marks: Int, change: fn(edit State)) -> Bool {
  var before = State {}
  for _ in 0..marks { _ = before.record(1, look_at(10), :whole_set) }
  var after = copy before
  change(edit after)
  may_follow(before, after)
}

fn State.forge(edit self, number: Int, level: u8) {
  @looks.put(number, look_at(level))
  @saved_shoot = Shoot(number)
}

test "levels can only be saved under the next number" {
  expect allows(0, state => state.forge(1, 10))
  expect not allows(0, state => state.forge(2, 10))
  expect allows(1, _ => {})
  expect allows(1, state => state.forge(2, 20))
  expect not allows(1, state => state.forge(1, 20))
  expect not allows(2, state => state.forge(1, 10))
  expect not allows(1, state => state.saved_shoot = none)
  expect not may_follow(inheriting(1, 10), inheriting(1, 20))
}

test "a mark has to cover its own pass's latest exposure, and no other" {
  var state = inheriting(7, 10)
  elsewhere: Look = Map.of_pairs([(2, lit(20))])
  expect state.record(1, elsewhere, :whole_set) fails MissingUniverse { id: 1 }
  expect state.record(2, elsewhere, :whole_set) == 8
  expect state.latest(1) == Exposure { number: 7, look: look_at(10) }
  expect state.latest(2) == Exposure { number: 8, look: elsewhere }
}

test "the levels of an exposure that's no longer kept are freed" {
  var state = inheriting(7, 10)
  for _ in 0..100 { _ = state.record(1, look_at(20), :whole_set) }
  expect state.look(7) == look_at(10)
  for _ in 0..3 { _ = state.record(1, look_at(20), :whole_set) }
  expect state.inherited is none and state.looks.all().keys() == List.filled_by(101, i => 10 + i)
}
