// The one Stage that the server's tasks share, and how it follows the store.
import server/saved_state
import ./channels { ChannelSet }
import ./saved { database }
import ./stage { Stage }

// A panic in one of these would end the server, so stage.stet is proved to have none.
pub shared port Live = Stage {
  receive,
  attend,
  forget_silent,
  is_starting,
  next_timeout,
  look,
  adopt,
  is_following,
  status,
}

// Returns a Stage that's listening from now on, with the exposure from the last run. The socket
// wasn't open yet at `closed_at`, so no packet is older than that.
pub fn restore(
  hold: Duration,
  tolerance: u8,
  take ignored: ChannelSet,
  closed_at: MonotonicTime,
) -> Stage {
  claim before Stage.adopt(_, _, _, from) { last Clock.monotonic returned now and from == now }

  claim last Clock.monotonic returned now
    and every at: MonotonicTime { result.is_starting(at) == (at - now < 2500ms) }

  claim last saved_state.Database<saved.State>.state returned state
    and result.is_following(state.shoot().target(), state.shoot().retargets)

  started_at = Clock.monotonic()
  var stage = Stage(hold, tolerance, started_at, ignored)
  stage.attend(closed_at, started_at, Clock.now())
  state = database.state()
  stage.adopt(state.target(), state.shoot().retargets, started_at)
  stage
}

// Has the Stage match the selected pass's latest exposure. The store decides which that is, since a
// change can be saved even though its own task failed or was stopped.
pub fn follow_store(now: MonotonicTime) {
  // The Stage is left with the exposure that's on disk, and all of its hold is for that exposure.
  claim last saved_state.Database<saved.State>.state returned state
    and ((last Live.is_following(number, seen) returned true
        and number == state.shoot().target()
        and seen == state.shoot().retargets)
      or last Live.adopt(adopted, count, _) returned _
        and identical(adopted, state.target())
        and count == state.shoot().retargets)

  // Nothing else disturbs the hold.
  claim before Live.adopt(_, _, _) {
    (last saved_state.Database<saved.State>.state returned state
      and last Live.is_following(number, seen) returned false
      and number == state.shoot().target()
      and seen == state.shoot().retargets)
  }

  state = database.state()
  shoot = state.shoot()
  if not Live.is_following(shoot.target(), shoot.retargets) {
    Live.adopt(state.target(), shoot.retargets, now)
  }
}
