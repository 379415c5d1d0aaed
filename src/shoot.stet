// Which exposures each pass has, by their numbers, and which pass is selected.
import server/store

pub type Pass = Int where 1 <= it <= 8

// How far below the highest number a cutback may go.
const reach = 100

pub type CutbackRefusal = too_far | no_exposure

pub type Shoot {
  pub readonly selected: Pass = 1,
  pub readonly highest: Int = 0,                // the highest number ever given
  pub readonly passes: Map<Int, Pass> = Map(),  // the pass of each exposure that's kept

  // How often a switch or a cutback has changed the target. This shows a change that was undone at
  // once.
  pub readonly retargets: Int = 0,
}
  claim every number, _ in @passes { number <= @highest }

  // Of a pass's exposures that no cutback can take back, only the latest is kept.
  // allow(slow-guard): this very claim keeps the map to 108 entries
  claim every a, a_pass in @passes {
    every b, b_pass in @passes { a == b or a_pass != b_pass or max(a, b) > @highest - 100 }
  }

  // A new target is counted, or is a new exposure. So if the count and the target are both as they
  // were some changes ago, there has been no other target in between.
  claim every method {
    @retargets > old @retargets
      or (@retargets == old @retargets
        and (@target() == (old self).target()
          or (@target() is some(number) and number > old @highest)))
  }

pub Shoot is store.Row

// A shoot from before there were passes has one exposure, or none.
pub fn Shoot.new(inherited: Int? = none) -> Shoot {
  claim result.selected == 1 and result.highest == (inherited else 0)
  claim every number: Int {
    result.passes.get(number) == if number == inherited { some(1) } else { none }
  }

  number = inherited else return Shoot {}
  Shoot { highest: number, passes: Map.of_pairs([(number, 1)]) }
}

pub fn Shoot.latest(self, pass: Pass) -> Int? {
  claim if result is some(number) { @passes.get(number) == pass }
  claim every number, its_pass in @passes {
    if its_pass == pass { result is some(latest) and number <= latest }
  }

  var latest: Int? = none
  for number, its_pass in @passes {
    if its_pass == pass { latest = max(number, latest else number) }
  }

  latest
}

// The exposure that the lights have to match.
pub fn Shoot.target(self) -> Int? { @latest(@selected) }

// Adds an exposure to a pass, and returns its number.
pub fn Shoot.mark(edit self, pass: Pass) -> Int {
  claim result == old @highest + 1 and @highest == result and @selected == old @selected
  claim @retargets == old @retargets

  // Only this pass changes.
  claim every each: Pass {
    @latest(each) == if each == pass { some(result) } else { (old self).latest(each) }
  }

  // An exposure is only forgotten if no cutback could name it or return its pass to it.
  claim every number, its_pass in old @passes {
    @passes.has(number) or (number < result - 100 and @passes.get(result - 100) == its_pass)
  }

  claim every number, its_pass in @passes {
    if number == result { its_pass == pass } else { (old @passes).get(number) == its_pass }
  }

  @highest += 1
  @passes[@highest] = pass

  // This exposure can no longer be taken back, so its pass will never return to an earlier one.
  settled = @highest - reach
  if @passes.get(settled) is some(settled_pass) {
    @passes.retain((number, its_pass) => its_pass != settled_pass or number >= settled)
  }

  @highest
}

pub proof fn stays_small(shoot: Shoot) {
  claim shoot.passes.size <= 108

  pigeonhole_in_range(
    shoot.passes.keys(),
    number => if number > shoot.highest - 100 {
      shoot.highest - number
    } else {
      99 + (shoot.passes.get(number) else 1)
    },
    0,
    108,
  )
}

// Selects a pass, and returns its latest exposure.
pub fn Shoot.switch(edit self, pass: Pass) -> Int? {
  claim identical(self, Shoot { ..old self, selected: pass, retargets: @retargets })
  claim result == @target()
  claim @retargets == old @retargets + if @target() == (old self).target() { 0 } else { 1 }

  before = @target()
  @selected = pass
  if @target() != before { @retargets += 1 }
  @target()
}

pub fn Shoot.check_cutback(self, last: Int) fails CutbackRefusal {
  claim (fails CutbackRefusal(:too_far)) == (@highest - last > 100)
  claim succeeds == (@highest - last <= 100 and @passes.has(last))

  if last < @highest - reach { fail :too_far }
  if not @passes.has(last) { fail :no_exposure }
}

// Takes back every exposure that's numbered above `last`.
pub fn Shoot.cut_back(edit self, last: Int) fails CutbackRefusal {
  claim succeeds == (old @highest - last <= 100 and (old @passes).has(last))
  claim if fails { identical(self, old self) }
  claim @selected == old @selected and @highest == old @highest
  claim if succeeds {
    every number: Int {
      @passes.get(number) == if number <= last { (old @passes).get(number) } else { none }
    }
  }

  claim @retargets == old @retargets + if @target() == (old self).target() { 0 } else { 1 }

  @check_cutback(last)
  before = @target()
  @passes.retain((number, _) => number <= last)
  if @target() != before { @retargets += 1 }
}
