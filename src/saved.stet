// The latest exposure, which is kept on disk so that a shoot can go on after a restart.
import server/rules
import server/saved_state
import server/store
import ./stage { Exposure, Look }

pub type State { pub readonly exposure: Exposure? = none }
pub State is store.Tables

pub State is saved_state.Stored {
  fn rules(_before: State, _after: State, edit _tx: saved_state.Tx) {}
}

pub const database = saved_state.Database<State>.new()

// Returns the new exposure's number, once it's on disk.
pub fn save_exposure(look: Look) -> Int {
  database.change(rules.no_caller(), (state, _) => {
    number = (state.exposure?.number else 0) + 1
    state.exposure = Exposure { number, look }
    number
  })
}
