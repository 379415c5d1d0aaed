// Which exposures each pass has, by their numbers, and which pass is selected.
import server/store

pub type Pass = Int where 1 <= it <= 8

pub type Shoot {
  pub readonly selected: Pass = 1,
  pub readonly highest: Int = 0,                // the highest number ever given
  pub readonly passes: Map<Int, Pass> = Map(),  // the pass of each exposure that's kept

  // How often a switch has changed the target. This shows a change that was undone at once.
  pub readonly retargets: Int = 0,
}
  claim every number, _ in @passes { number <= @highest }

pub Shoot is store.Row

// A shoot from before there were passes has one exposure, or none.
pub fn Shoot.new(inherited: Int? = none) -> Shoot {
  claim result.selected == 1 and result.highest == (inherited else 0)
  claim every number: Int {
    result.passes.get(number) == if number == inherited { some(1) } else { none }
  }

  number = inherited else return Shoot {}
  Shoot { highest: number, passes: Map.of_pairs([(number, 1)]) }
}

pub fn Shoot.latest(self, pass: Pass) -> Int? {
  claim if result is some(number) { @passes.get(number) == pass }
  claim every number, its_pass in @passes {
    if its_pass == pass { result is some(latest) and number <= latest }
  }

  var latest: Int? = none
  for number, its_pass in @passes {
    if its_pass == pass { latest = max(number, latest else number) }
  }

  latest
}

// The exposure that the lights have to match.
pub fn Shoot.target(self) -> Int? { @latest(@selected) }

// Adds an exposure to a pass, and returns its number.
pub fn Shoot.mark(edit self, pass: Pass) -> Int {
  claim result == old @highest + 1 and @highest == result and @selected == old @selected
  claim @retargets == old @retargets

  // Only this pass changes.
  claim every each: Pass {
    @latest(each) == if each == pass { some(result) } else { (old self).latest(each) }
  }

  @highest += 1
  @passes.retain((_, its_pass) => its_pass != pass)
  @passes[@highest] = pass
  @highest
}

// Selects a pass, and returns its latest exposure.
pub fn Shoot.switch(edit self, pass: Pass) -> Int? {
  claim identical(self, Shoot { ..old self, selected: pass, retargets: @retargets })
  claim result == @target()
  claim @retargets == old @retargets + if @target() == (old self).target() { 0 } else { 1 }

  before = @target()
  @selected = pass
  if @target() != before { @retargets += 1 }
  @target()
}
