// The exposures and their passes, which are kept on disk so that a shoot can go on after a restart.
import server/rules
import server/saved_state
import server/store
import ./shoot { Pass, Shoot }
import ./stage { Exposure, Look, Scope }

pub type State {
  saved_shoot: Shoot? = none,                     // none until the first change
  looks: store.Table<Int, Look> = store.Table(),  // the levels of the shoot's exposures, by number

  // The exposure of a data folder from before there were passes. It's read where it is, so that
  // opening such a folder needs no write.
  inherited: Exposure? = none,
}

pub State is store.Tables { inherited as "exposure" }

pub State is saved_state.Stored {
  fn rules(before: State, after: State, edit tx: saved_state.Tx) {
    kept = tx.keeps_rule("a number always means the same levels", may_follow(before, after))
    proved require kept
  }
}

// Levels are only ever saved under the next number, which is then used up for good.
fn may_follow(before: State, after: State) -> Bool {
  (was, now) = (before.shoot().highest, after.shoot().highest)
  (now == was or now == was + 1)
    and (after.inherited is none or after.inherited == before.inherited)
    and after.looks.all_changes(
      before.looks,
      (number, _, look) => look is none or (number == now and now > was),
    )
}

pub fn State.shoot(self) -> Shoot { @saved_shoot else Shoot(@inherited?.number) }

fn State.look(self, number: Int) -> Look? {
  if @inherited is some(exposure) and exposure.number == number { return exposure.look }
  @looks.get(number)
}

pub fn State.latest(self, pass: Pass) -> Exposure? {
  number = try @shoot().latest(pass)
  Exposure { number, look: @look(number) else panic("each exposure that's kept has its levels") }
}

// The exposure that the lights have to match.
pub fn State.target(self) -> Exposure? { @latest(@shoot().selected) }

// Saves `shoot`, and frees the levels of the exposures that it no longer has.
fn State.keep(edit self, take shoot: Shoot) {
  for number in @looks.all().keys() {
    if not shoot.passes.has(number) { @looks.remove(number) }
  }

  if @inherited is some(exposure) and not shoot.passes.has(exposure.number) { @inherited = none }
  @saved_shoot = shoot
}

// A mark is judged here, inside the change, since the Stage doesn't know of an exposure that's
// still being saved.
fn State.record(edit self, pass: Pass, look: Look, scope: Scope) -> Int {
  claim if succeeds {
    @latest(pass) is some(exposure) and exposure.number == result and exposure.look == look
  } else {
    identical(self, old self)
  }

  // No universe drops out of a pass unless the operator said so.
  claim if scope is not :anyway and (old self).latest(pass) is some(before) {
    @latest(pass) is some(after) and every id, _ in before.look { after.look.has(id) }
  }

  stage.check_scope(@latest(pass), look, scope)
  var shoot = @shoot()
  number = shoot.mark(pass)
  @looks.put(number, look)
  @keep(shoot)
  number
}

fn State.switch(edit self, pass: Pass) -> Int? {
  claim @shoot().selected == pass and result == @shoot().target()

  var shoot = @shoot()
  latest = shoot.switch(pass)
  @saved_shoot = shoot
  latest
}

fn State.cut_back(edit self, last: Int) {
  claim if succeeds {
    every number, _ in @shoot().passes { number <= last }
  } else {
    identical(self, old self)
  }

  var shoot = @shoot()
  shoot.cut_back(last)
  @keep(shoot)
}

pub const database = saved_state.Database<State>.new()

// Returns the new exposure's number, once it's on disk.
pub fn save_exposure(pass: Pass, look: Look, scope: Scope) -> Int {
  claim before State.record(_, into, recorded, given) {
    into == pass and identical(recorded, look) and given == scope
  }

  claim if succeeds {
    any State.record(_, _, _, _) returned number { result == number }
  }

  // The change isn't run while the disk is failing, and a dead universe still has to be named.
  stage.check_scope(database.state().latest(pass), look, scope)
  database.change(rules.no_caller(), (state, _) => state.record(pass, look, scope))
}

// Returns the pass's latest exposure, once the switch is on disk. Even a switch to the selected
// pass goes through the store, since another switch may be ahead of it.
pub fn save_switch(pass: Pass) -> Int? {
  claim before State.switch(_, given) { given == pass }
  claim if succeeds {
    any State.switch(_, _) returned latest { result == latest }
  }

  database.change(rules.no_caller(), (state, _) => state.switch(pass))
}

// Returns once the cutback is on disk.
pub fn save_cutback(last: Int) {
  claim before State.cut_back(_, given) { given == last }
  claim if succeeds { State.cut_back returned _ }

  // As for a mark, a refusal comes ahead of a failing disk.
  database.state().shoot().check_cutback(last)
  database.change(rules.no_caller(), (state, _) => state.cut_back(last))
}
