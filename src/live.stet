// The one Stage that the server's tasks share.
import server/saved_state
import ./channels { ChannelSet }
import ./saved { database }
import ./stage { Stage }

// A panic in one of these would end the server, so stage.stet is proved to have none.
pub shared port Live = Stage {
  receive,
  attend,
  forget_silent,
  is_starting,
  next_timeout,
  look,
  adopt,
  is_following,
  status,
}

// Returns a Stage that's listening from now on, with the exposure from the last run. The socket
// wasn't open yet at `closed_at`, so no packet is older than that.
pub fn restore(
  hold: Duration,
  tolerance: u8,
  take ignored: ChannelSet,
  closed_at: MonotonicTime,
) -> Stage {
  claim before Stage.adopt(_, _, _, from) { last Clock.monotonic returned now and from == now }

  claim last Clock.monotonic returned now
    and every at: MonotonicTime { result.is_starting(at) == (at - now < 2500ms) }

  claim last saved_state.Database<saved.State>.state returned state
    and result.is_following(state.shoot().target(), state.shoot().retargets)

  started_at = Clock.monotonic()
  var stage = Stage(hold, tolerance, started_at, ignored)
  stage.attend(closed_at, started_at, Clock.now())
  state = database.state()
  stage.adopt(state.target(), state.shoot().retargets, started_at)
  stage
}
