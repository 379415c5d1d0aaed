fn after_marks(passes: [Pass]) -> Shoot {
  var shoot = Shoot()
  for pass in passes { _ = shoot.mark(pass) }
  shoot
}

test "numbers run on across the passes, and each pass has its own latest" {
  shoot = after_marks([1, 2, 1, 2, 8])
  expect shoot.latest(1) == 3 and shoot.latest(2) == 4 and shoot.latest(8) == 5
  expect shoot.latest(3) is none and shoot.target() == 3
}

test "an inherited exposure is pass 1's, and the numbers go on from it" {
  var shoot = Shoot(7)
  expect shoot.mark(2) == 8 and shoot.target() == 7
}

test "a switch is counted only if it changes the target" {
  var shoot = after_marks([1, 2])
  expect shoot.switch(1) == 1 and shoot.retargets == 0
  expect shoot.switch(2) == 2 and shoot.switch(1) == 1 and shoot.retargets == 2
  expect shoot.switch(3) is none and shoot.switch(4) is none and shoot.retargets == 3
}
