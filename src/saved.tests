import ./samples { lit }

fn saved(number: Int, level: u8) -> State {
  State { exposure: Exposure { number, look: Map.of_pairs([(1, lit(level))]) } }
}

test may_follow {
  State {}, saved(1, 10)     => true
  State {}, saved(2, 10)     => false
  saved(1, 10), saved(1, 10) => true
  saved(1, 10), saved(2, 20) => true
  saved(1, 10), saved(1, 20) => false
  saved(2, 10), saved(1, 10) => false
  saved(1, 10), State {}     => false
}
