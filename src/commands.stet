// What each of the operator's commands does. talk.stet has their words.
import ./live { Live }
import ./notice { Posted, wait_for_check }
import ./saved { Scope, database }
import ./shoot { Pass }
import ./stage { Look, Status }

// A mark came before the server had listened long enough to hear every live sender.
pub data StillStarting {}

// Returns the status from the latest check, unless there has been a stall since.
pub fn latest_status() -> Status {
  claim before Posted.latest(at) { last Clock.monotonic returned now and at == now }
  claim last Posted.latest returned posted and result == posted

  Posted.latest(Clock.monotonic())
}

// Returns a status that takes in every packet that had arrived, or none if this task is canceled.
pub fn fresh_status() -> Status? {
  claim before Posted.latest(_) { last wait_for_check returned true }
  claim if result is some(status) { last Posted.latest returned posted and status == posted }

  if wait_for_check(:status) { latest_status() } else { none }
}

// Returns the levels that are in control, and the pass that's selected, from one check.
fn fresh_snapshot() -> (Pass, Look) {
  claim before wait_for_check(request) { request is :snapshot }
  claim before Posted.snapshot() { last wait_for_check returned true }
  claim if succeeds {
    last Posted.snapshot returned some(:taken(pass, look))
      and result.0 == pass
      and identical(result.1, look)
  }

  // The queue is read after the start is over, so every live sender has been heard.
  claim before Live.is_starting(at) { last Clock.monotonic returned now and at == now }
  claim before wait_for_check(_) { last Live.is_starting returned false }
  claim (fails StillStarting) or last Live.is_starting returned false

  if Live.is_starting(Clock.monotonic()) { fail StillStarting {} }
  if not wait_for_check(:snapshot) { fail NoAnswer {} }
  snapshot = Posted.snapshot() else panic("a check that's asked for a snapshot posts one")
  match take snapshot {
    :taken(pass, look) => (pass, look)
    :refused(refusal) => fail refusal
  }
}

// Saves the current levels as the selected pass's next exposure, and returns its number.
pub fn mark(scope: Scope) -> Int {
  // Nobody is told "marked" until the store has taken those very levels.
  claim before saved.save_exposure(pass, look, given) {
    last fresh_snapshot returned taken
      and pass == taken.0
      and identical(look, taken.1)
      and given == scope
  }

  claim if succeeds {
    last saved.save_exposure returned saved_as and result == saved_as
  }

  claim after saved.save_exposure(_, _, _) returned _ { wait_for_check called }

  (pass, look) = fresh_snapshot()
  number = saved.save_exposure(pass, look, scope)
  _ = wait_for_check(:status)  // so that no watcher hears about the old exposure after the reply
  number
}

// Selects a pass for every operator, and returns its latest exposure.
pub fn switch(pass: Pass) -> Int? {
  claim if succeeds {
    last saved.save_switch(pass) returned latest and result == latest
  }

  claim after saved.save_switch(_) returned _ { wait_for_check called }

  latest = saved.save_switch(pass)
  _ = wait_for_check(:status)  // as after a mark
  latest
}

// Takes back every exposure that's numbered above `last`.
pub fn cut_back(last: Int) {
  claim if succeeds { saved.save_cutback(last) returned _ }
  claim after saved.save_cutback(_) returned _ { wait_for_check called }

  saved.save_cutback(last)
  _ = wait_for_check(:status)  // as after a mark
}

// Returns the selected pass and its latest exposure.
pub fn selection() -> (Pass, Int?) {
  shoot = database.state().shoot()
  (shoot.selected, shoot.target())
}
