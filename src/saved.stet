// The latest exposure, which is kept on disk so that a shoot can go on after a restart.
import server/rules
import server/saved_state
import server/store
import ./stage { Exposure, Look, Scope }

pub type State { pub readonly exposure: Exposure? = none }
pub State is store.Tables

pub State is saved_state.Stored {
  fn rules(before: State, after: State, edit tx: saved_state.Tx) {
    kept = tx.keeps_rule("an exposure is only replaced by the next", may_follow(before, after))
    proved require kept
  }
}

// The running Stage knows an exposure by its number, so other levels can't be saved under it.
fn may_follow(before: State, after: State) -> Bool {
  after.exposure == before.exposure
    or after.exposure?.number == (before.exposure?.number else 0) + 1
}

// A mark is judged here, inside the change, since the Stage doesn't know of an exposure that's
// still being saved.
fn State.record(edit self, look: Look, scope: Scope) -> Int {
  claim if succeeds {
    @exposure is some(exposure) and exposure.number == result and exposure.look == look
  } else {
    identical(self, old self)
  }

  // No universe drops out of the exposure unless the operator said so.
  claim if scope is not :anyway and old @exposure is some(before) {
    @exposure is some(after) and every id, _ in before.look { after.look.has(id) }
  }

  stage.check_scope(@exposure, look, scope)
  number = (@exposure?.number else 0) + 1
  @exposure = Exposure { number, look }
  number
}

pub const database = saved_state.Database<State>.new()

// Returns the new exposure's number, once it's on disk.
pub fn save_exposure(look: Look, scope: Scope) -> Int {
  claim before State.record(_, recorded, given) { identical(recorded, look) and given == scope }
  claim if succeeds {
    any State.record(_, _, _) returned number { result == number }
  }

  // The change isn't run while the disk is failing, and a dead universe still has to be named.
  stage.check_scope(database.state().exposure, look, scope)
  database.change(rules.no_caller(), (state, _) => state.record(look, scope))
}
