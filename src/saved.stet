// The exposures and their passes, which are kept on disk so that a shoot can go on after a restart.
import server/rules
import server/saved_state
import server/store
import ./packet { UniverseId }
import ./shoot { Pass, Shoot }
import ./stage { Exposure, Look }

// Whether a mark has to cover every universe of the exposure before it, or may leave out those that
// have no sender.
pub type Scope = whole_set | anyway

// A mark had to cover this universe, but it has no sender.
pub data MissingUniverse { id: UniverseId }

pub type State {
  saved_shoot: Shoot? = none,                     // none until the first change
  looks: store.Table<Int, Look> = store.Table(),  // the levels of the shoot's exposures, by number

  // The exposure of a data folder from before there were passes. It's read where it is, so that
  // opening such a folder needs no write.
  inherited: Exposure? = none,
}

pub State is store.Tables { inherited as "exposure" }

pub State is saved_state.Stored {
  fn rules(before: State, after: State, edit tx: saved_state.Tx) {
    kept = tx.keeps_rule("a number always means the same levels", may_follow(before, after))
    proved require kept

    if not tx.skips_proof {
      proved require after.keeps_levels(before)
      proved require if before.has_every_look() { after.has_every_look() }
    }
  }
}

// Levels are only ever saved under the next number, which is then used up for good.
fn may_follow(before: State, after: State) -> Bool {
  (was, now) = (before.shoot().highest, after.shoot().highest)
  (now == was or now == was + 1)
    and (after.inherited is none or after.inherited == before.inherited)
    and after.looks.all_changes(
      before.looks,
      (number, _, look) => look is none or (number == now and now > was),
    )
}

spec fn State.levels_of(self, number: Int) -> Look? {
  @looks.row(number) else if @inherited?.number == number { @inherited?.look } else { none }
}

// Whether each exposure is new, or has the pass and the levels that it had. So one that was taken
// back never returns.
spec fn State.keeps_levels(self, before: State) -> Bool {
  every number, pass in @shoot().passes {
    number > before.shoot().highest
      or (before.shoot().passes.get(number) == pass
        and identical(@levels_of(number), before.levels_of(number)))
  }
}

spec fn State.has_every_look(self) -> Bool {
  every number, _ in @shoot().passes { @levels_of(number) is not none }
}

pub proof fn new_and_old_folders_have_every_look(inherited: Exposure?) {
  claim State { inherited }.has_every_look()
}

pub fn State.shoot(self) -> Shoot { @saved_shoot else Shoot(@inherited?.number) }

fn State.look(self, number: Int) -> Look? {
  claim identical(result, @levels_of(number))

  if @looks.get(number) is some(look) { return look }
  if @inherited is some(exposure) and exposure.number == number { exposure.look } else { none }
}

pub fn State.latest(self, pass: Pass) -> Exposure? {
  number = try @shoot().latest(pass)
  Exposure { number, look: @look(number) else panic("each exposure that's kept has its levels") }
}

// The exposure that the lights have to match.
pub fn State.target(self) -> Exposure? { @latest(@shoot().selected) }

// Saves `shoot`, and frees the levels of the exposures that it no longer has.
fn State.keep(edit self, take shoot: Shoot) {
  claim identical(@saved_shoot, some(old shoot))
  claim every number: Int {
    identical(
      @looks.row(number),
      if (old shoot).passes.has(number) { (old @looks).row(number) } else { none },
    )
  }

  claim identical(
    @inherited,
    if old @inherited is some(exposure) and (old shoot).passes.has(exposure.number) {
      old @inherited
    } else {
      none
    },
  )

  numbers = @looks.all().keys()
  for done, number in numbers {
    invariant every each: Int {
      identical(
        @looks.row(each),
        if shoot.passes.has(each) or not numbers[..done].has(each) {
          (old @looks).row(each)
        } else {
          none
        },
      )
    }

    if not shoot.passes.has(number) { @looks.remove(number) }
  }

  if @inherited is some(exposure) and not shoot.passes.has(exposure.number) { @inherited = none }
  @saved_shoot = shoot
}

// Refuses a mark of `look` if a universe of the latest exposure has lost its sender.
pub fn check_scope(latest: Exposure?, look: Look, scope: Scope) fails MissingUniverse {
  claim if fails MissingUniverse(missing) {
    scope is :whole_set
      and (latest is some(before) and before.look.has(missing.id))
      and not look.has(missing.id)
  }

  if scope is :whole_set and latest is some(before) {
    for id, _ in before.look {
      if not look.has(id) { fail MissingUniverse { id } }
    }
  }
}

// A mark is judged here, inside the change, since the Stage doesn't know of an exposure that's
// still being saved.
fn State.record(edit self, pass: Pass, look: Look, scope: Scope) -> Int {
  claim if succeeds {
    @latest(pass) is some(exposure) and exposure.number == result and exposure.look == look
  } else {
    identical(self, old self)
  }

  // No universe drops out of a pass unless the operator said so.
  claim if scope is not :anyway and (old self).latest(pass) is some(before) {
    @latest(pass) is some(after) and every id, _ in before.look { after.look.has(id) }
  }

  // No other pass changes, and the number is a new one.
  claim @shoot().selected == (old self).shoot().selected
  claim @shoot().retargets == (old self).shoot().retargets
  claim every other: Pass {
    other == pass or @shoot().latest(other) == (old self).shoot().latest(other)
  }

  claim if succeeds { result == (old self).shoot().highest + 1 }

  check_scope(@latest(pass), look, scope)
  var shoot = @shoot()
  number = shoot.mark(pass)
  @looks.put(number, look)
  @keep(shoot)
  number
}

// Whether the count that starts the hold again has moved exactly if the target has.
spec fn State.counts_retarget(self, before: State) -> Bool {
  (was, now) = (before.shoot(), @shoot())
  now.retargets == was.retargets + if now.target() == was.target() { 0 } else { 1 }
}

fn State.switch(edit self, pass: Pass) -> Int? {
  claim @shoot().selected == pass and result == @shoot().target()
  claim identical(@shoot().passes, (old self).shoot().passes)
  claim @counts_retarget(old self)

  var shoot = @shoot()
  latest = shoot.switch(pass)
  @saved_shoot = shoot
  latest
}

fn State.cut_back(edit self, last: Int) {
  claim if succeeds {
    every number, _ in @shoot().passes { number <= last }
  } else {
    identical(self, old self)
  }

  claim if succeeds {
    every number, pass in (old self).shoot().passes {
      number > last or @shoot().passes.get(number) == pass
    }
  }

  claim @shoot().selected == (old self).shoot().selected and @counts_retarget(old self)

  var shoot = @shoot()
  shoot.cut_back(last)
  @keep(shoot)
}

pub const database = saved_state.Database<State>.new()

// Returns the new exposure's number, once it's on disk.
pub fn save_exposure(pass: Pass, look: Look, scope: Scope) -> Int {
  claim before State.record(_, into, recorded, given) {
    into == pass and identical(recorded, look) and given == scope
  }

  claim if succeeds {
    any State.record(_, _, _, _) returned number { result == number }
  }

  // The change isn't run while the disk is failing, and a dead universe still has to be named.
  check_scope(database.state().latest(pass), look, scope)
  database.change(rules.no_caller(), (state, _) => state.record(pass, look, scope))
}

// Returns the pass's latest exposure, once the switch is on disk. Even a switch to the selected
// pass goes through the store, since another switch may be ahead of it.
pub fn save_switch(pass: Pass) -> Int? {
  claim before State.switch(_, given) { given == pass }
  claim if succeeds {
    any State.switch(_, _) returned latest { result == latest }
  }

  database.change(rules.no_caller(), (state, _) => state.switch(pass))
}

// Returns once the cutback is on disk.
pub fn save_cutback(last: Int) {
  claim before State.cut_back(_, given) { given == last }
  claim if succeeds { State.cut_back returned _ }

  // As for a mark, a refusal comes ahead of a failing disk.
  database.state().shoot().check_cutback(last)
  database.change(rules.no_caller(), (state, _) => state.cut_back(last))
}
