fn after_marks(passes: [Pass]) -> Shoot {
  var shoot = Shoot()
  for pass in passes { _ = shoot.mark(pass) }
  shoot
}

test "numbers run on across the passes, and each pass has its own latest" {
  shoot = after_marks([1, 2, 1, 2, 8])
  expect shoot.latest(1) == 3 and shoot.latest(2) == 4 and shoot.latest(8) == 5
  expect shoot.latest(3) is none and shoot.target() == 3
}

test "an inherited exposure is pass 1's, and the numbers go on from it" {
  var shoot = Shoot(7)
  expect shoot.mark(2) == 8 and shoot.target() == 7
}

test "a switch is counted only if it changes the target" {
  var shoot = after_marks([1, 2])
  expect shoot.switch(1) == 1 and shoot.retargets == 0
  expect shoot.switch(2) == 2 and shoot.switch(1) == 1 and shoot.retargets == 2
  expect shoot.switch(3) is none and shoot.switch(4) is none and shoot.retargets == 3
}

test "a cutback returns each pass to its latest exposure that's left" {
  var shoot = after_marks([1, 2, 1, 2, 3])
  shoot.cut_back(3)
  expect shoot.latest(1) == 3 and shoot.latest(2) == 2 and shoot.latest(3) is none
  expect shoot.retargets == 0
  shoot.cut_back(2)
  expect shoot.target() == 1 and shoot.retargets == 1
  expect shoot.mark(1) == 6
  expect shoot.cut_back(each(0, 3, 5, 7)) fails :no_exposure
}

test "a cutback reaches 100 below the highest number, and a pass may return to further back" {
  var shoot = after_marks([2] + List.filled(148, 1) + [2])
  expect shoot.cut_back(each(0, 1, 49)) fails :too_far
  shoot.cut_back(50)
  expect shoot.latest(1) == 50 and shoot.latest(2) == 1
  expect shoot.cut_back(49) fails :too_far
}

test "a long shoot keeps 108 exposures" {
  expect after_marks(List.filled_by(1000, i => 1 + i % 8)).passes.size == 108
}

type Burst = u8 where it <= 120
type Step = mark(Pass) | mark_many(Pass, Burst) | switch(Pass) | cut_back(depth: Burst)

// The model forgets nothing. It has the pass of each number from 1 on, or none once that's taken
// back.
test "a Shoot agrees with a model that keeps every exposure" (steps: List<Step>, inherited: Burst) {
  var shoot = if inherited == 0 { Shoot() } else { Shoot(Int(inherited)) }
  var history: List<Pass?> =
    List.filled_by(inherited, i => if i + 1 == inherited { 1 } else { none })
  var selected = 1
  for step in steps {
    match step {
      :mark(pass) => {
        history.push(pass)
        expect shoot.mark(pass) == history.size
      }
      :mark_many(pass, count) => for _ in 0..count {
        history.push(pass)
        expect shoot.mark(pass) == history.size
      }
      :switch(pass) => {
        selected = pass
        _ = shoot.switch(pass)
      }
      :cut_back(depth) => {
        last = history.size - depth
        if depth > 100 {
          expect shoot.cut_back(last) fails :too_far
        } else if last < 1 or history[last - 1] is none {
          expect shoot.cut_back(last) fails :no_exposure
        } else {
          shoot.cut_back(last)
          for i in last..history.size { history[i] = none }
        }
      }
    }

    expect shoot.selected == selected and shoot.passes.size <= 108
    for pass in 1..=8 {
      expect shoot.latest(pass) == history.find_last_where(each => each == pass).map(i => i + 1)
    }
  }
}
