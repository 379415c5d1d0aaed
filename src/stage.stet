// The whole set, and whether it's ready for the next exposure.
must not panic

import ./channels { Channel, ChannelSet }
import ./levels { Levels, Tolerances }
import ./packet { Packet, SenderId, UniverseId }
import ./recount { Recount }
import ./universe { Mismatch, Output, Stream, Universe, timeout }

// Anyone can send a datagram, so these bound the memory that senders can take.
const max_universes = 1024
const max_senders = 16  // in each universe

// The levels of every universe that has a sender.
pub type Look = Map<UniverseId, Levels>

pub data Exposure { number: Int, look: Look }

// Why the set isn't ready.
pub type Obstacle = stalled | overloaded | mismatch(UniverseId, Mismatch)

// Why there are no levels to take for a mark.
pub type LookRefusal =
  | stalled
  | overloaded
  | no_senders
  | conflict(UniverseId)
  | out_of_step(UniverseId)

pub type Status =
  | unmarked
  | waiting(exposure: Int, Obstacle)
  | holding(exposure: Int)
  | ready(exposure: Int)

pub type Stage {
  hold: Duration,
  tolerance: u8,
  ignored: ChannelSet,  // left out of the match, but not out of a mark
  listening_since: MonotonicTime,
  exposure: Exposure? = none,
  retargets: Int = 0,  // the Shoot's count when `exposure` was adopted
  universes: Map<UniverseId, Universe> = Map(),

  // The hold starts no earlier than this. It covers the mismatches that `universes` no longer
  // shows.
  disturbed_at: MonotonicTime = MonotonicTime.distant_past(),

  // Until this time, a sender that there was no room for may have control.
  overloaded_until: MonotonicTime = MonotonicTime.distant_past(),

  // Every packet that arrived before this time has been received.
  heard_until: MonotonicTime,
  last_date: Moment? = none,  // when `heard_until` was noted

  // Until this time, a sender that died during a stall may seem to be live.
  stalled_until: MonotonicTime = MonotonicTime.distant_past(),
}
  claim every method { @listening_since == old @listening_since }
  claim every method { identical(@ignored, old @ignored) }

pub fn Stage.new(
  hold: Duration,
  tolerance: u8,
  listening_since: MonotonicTime,
  take ignored: ChannelSet = ChannelSet(),
) -> Stage {
  claim result.hold == hold and result.tolerance == tolerance and identical(result.ignored, ignored)
  claim result.listening_since == listening_since and result.heard_until == listening_since
  claim result.exposure is none and result.universes.is_empty()

  Stage { hold, tolerance, ignored, listening_since, heard_until: listening_since }
}

// Whether a sender may be live, and not have been heard yet.
pub fn Stage.is_starting(self, now: MonotonicTime) -> Bool {
  // Once the start is over, a sender that has sent nothing since it began has timed out.
  claim result or every sent_at: MonotonicTime {
    if sent_at < @listening_since { now - sent_at > 2500ms }
  }

  now - @listening_since < timeout
}

// Whether it's a stall to go this long without attending to the socket. That's asked at two times.
// The check that follows a stall asks in `Stage.attend`, which holds up the set from then on. But
// an operator's task may resume ahead of that check, with a status from before the stall still to
// send. The Stage doesn't know yet, so that task asks in `Status.after`.
fn is_stall(gap: Duration) -> Bool { gap > 500ms }

// What can still be said of a status that was worked out this long ago.
pub fn Status.after(self, age: Duration) -> Status {
  claim if age <= 500ms or self is :unmarked {
    result == self
  } else {
    result is :waiting(_, :stalled)
  }

  if not is_stall(age) { return self }
  match self {
    :unmarked => :unmarked
    :waiting(number, _) | :holding(number) | :ready(number) => :waiting(number, :stalled)
  }
}

// Notes that by `now`, every packet that arrived before `heard_until` has been received. The clock
// stands still while the machine sleeps, so only the date shows that kind of stall.
pub fn Stage.attend(edit self, heard_until: MonotonicTime, now: MonotonicTime, date: Moment) {
  spec has_stalled =
    now - old @heard_until > 500ms or (old @last_date is some(last) and date - last > 500ms)
  claim identical(self, Stage {
    ..old self,
    heard_until,
    last_date: date,
    stalled_until: if has_stalled { now + 2500ms } else { old @stalled_until },
  })

  // If the packets may have been queued for long, nothing is ready until they've all timed out.
  claim if has_stalled {
    every at: MonotonicTime {
      if @status(at) is :ready(_) { at - now > 2500ms and at - now - 2500ms >= @hold }
    }
  }

  gap = max(now - @heard_until, date - (@last_date else date))
  if is_stall(gap) { @stalled_until = now + timeout }
  @heard_until = heard_until
  @last_date = date
}

spec fn Stage.keeps_stall(self, before: Stage) -> Bool {
  @heard_until == before.heard_until
    and @last_date == before.last_date
    and @stalled_until == before.stalled_until
}

// Whether the lights are judged as they were: by the same exposure, tolerance, ignored channels
// and hold time.
spec fn Stage.has_same_target(self, before: Stage) -> Bool {
  identical(@exposure, before.exposure)
    and @retargets == before.retargets
    and @hold == before.hold
    and @tolerance == before.tolerance
    and identical(@ignored, before.ignored)
}

fn Stage.saved(self, id: UniverseId) -> Levels? {
  claim if @exposure is some(marked) { result == marked.look.get(id) } else { result is none }

  (try @exposure).look.get(id)
}

// An ignored channel matches at any level.
fn Stage.tolerances(self, id: UniverseId) -> Tolerances {
  claim every i in 0..512 {
    result[i] == if @ignored.has(id, i + 1) { 255 } else { @tolerance }
  }

  var tolerances: Tolerances = [@tolerance; levels.channel_count]
  flags = @ignored.universes.get(id) else return tolerances
  for i, is_ignored in flags {
    if is_ignored { tolerances[i] = levels.any_level }
  }

  tolerances
}

spec fn Stage.universe_matches(self, id: UniverseId, at: MonotonicTime) -> Bool {
  match @universes.get(id) {
    some(universe) => universe.matches(@saved(id), @tolerances(id), at)
    none => @saved(id) is none
  }
}

// Whether a sender in control has this channel outside the tolerance, whether or not it's ignored.
spec fn Stage.is_out(self, id: UniverseId, channel: Channel, at: MonotonicTime) -> Bool {
  saved = @saved(id) else levels.dark
  @universes.get(id) is some(universe) and any _, output in universe.outputs {
    universe.is_led_by(output, at)
      and (Int(output.levels[channel - 1]) - saved[channel - 1]).abs() > @tolerance
  }
}

// Whether the hold has to start at `at` or later, on account of this universe. No packet makes this
// false for a time that has passed, and `status` obeys it, so no mismatch is ever overlooked.
spec fn Stage.is_disturbed(self, id: UniverseId, at: MonotonicTime) -> Bool {
  at <= @disturbed_at or not @universe_matches(id, at)
}

spec fn Stage.remembers(self, before: Stage, now: MonotonicTime) -> Bool {
  every id: UniverseId {
    every at: MonotonicTime {
      if at <= now and before.is_disturbed(id, at) { @is_disturbed(id, at) }
    }
  }
}

// Whether the hold's start is where it was, or has moved on to a real mismatch. Without this,
// `remembers` would allow a set that's never ready.
spec fn Stage.invents_no_mismatch(self, before: Stage, now: MonotonicTime) -> Bool {
  @disturbed_at == before.disturbed_at
    or (before.disturbed_at < @disturbed_at <= now
      and any id: UniverseId { not before.universe_matches(id, @disturbed_at) })
}

// What a sender is asking for, if that's still live.
spec fn Stage.output(self, id: UniverseId, sender: SenderId, now: MonotonicTime) -> Output? {
  output = try (try @universes.get(id)).outputs.get(sender)
  if now <= output.live_until { output } else { none }
}

// How far a sender has counted, if that's still live.
spec fn Stage.stream(self, id: UniverseId, sender: SenderId, now: MonotonicTime) -> Stream? {
  stream = try (try @universes.get(id)).streams.get(sender)
  if now <= stream.live_until { stream } else { none }
}

spec fn Stage.recount(self, id: UniverseId, sender: SenderId, now: MonotonicTime) -> Recount? {
  recount = try (try @universes.get(id)).recounts.get(sender)
  if now <= recount.live_until { recount } else { none }
}

// Whether a sender's levels, priority, count and timeouts are as they were. One that had stopped or
// gone silent still has.
spec fn Stage.keeps(
  self,
  before: Stage,
  id: UniverseId,
  sender: SenderId,
  now: MonotonicTime,
) -> Bool {
  @output(id, sender, now) == before.output(id, sender, now)
    and @stream(id, sender, now) == before.stream(id, sender, now)
}

spec fn Stage.keeps_everyone(self, before: Stage, now: MonotonicTime) -> Bool {
  every id: UniverseId {
    every sender: SenderId { @keeps(before, id, sender, now) }
  }
}

spec fn Stage.keeps_recounts(self, before: Stage, now: MonotonicTime) -> Bool {
  every id: UniverseId {
    every sender: SenderId { @recount(id, sender, now) == before.recount(id, sender, now) }
  }
}

fn Stage.has_room_for(self, packet: Packet) -> Bool {
  claim result == match @universes.get(packet.universe) {
    some(known) => known.streams.has(packet.sender) or known.streams.size < 16
    none => @universes.size < 1024
  }

  universe = @universes.get(packet.universe) else return @universes.size < max_universes
  universe.streams.has(packet.sender) or universe.streams.size < max_senders
}

// Notes a universe's last mismatch, and then forgets the silent senders that it depended on.
fn Stage.catch_up(edit self, id: UniverseId, now: MonotonicTime) {
  claim @remembers(old self, now)
  claim every at: MonotonicTime {
    if at <= now and (old self).is_disturbed(id, at) { at <= @disturbed_at }
  }

  // Only a real mismatch starts the hold again.
  claim @disturbed_at == old @disturbed_at
    or (old @disturbed_at < @disturbed_at <= now
      and not (old self).universe_matches(id, @disturbed_at))

  claim @keeps_everyone(old self, now) and @keeps_recounts(old self, now)
  claim @universes.get(id) is some(after) and after.has_only_live_senders(now)
  claim every other: UniverseId {
    other == id or identical(@universes.get(other), (old @universes).get(other))
  }

  saved = @saved(id)
  tolerances = @tolerances(id)
  edit universe = @universes.get_or_insert(id, Universe())
  if universe.last_mismatch(saved, tolerances, now) is some(at) {
    @disturbed_at = max(@disturbed_at, at)
  }

  universe.forget_silent(now)
}

pub fn Stage.receive(edit self, packet: Packet, now: MonotonicTime) {
  claim @remembers(old self, now) and @invents_no_mismatch(old self, now)
  claim @has_same_target(old self) and @keeps_stall(old self)

  // A packet that ends a flicker doesn't hide it, unless that very channel is ignored.
  claim every channel: Channel {
    if (old self).is_out(packet.universe, channel, now)
        and not @ignored.has(packet.universe, channel) {
      now <= max(@disturbed_at, @overloaded_until)
    }
  }

  // A late or repeated packet leaves its sender's live levels as they were.
  claim if (old @universes).get(packet.universe) is some(before)
      and before.is_behind(packet, now)
      and before.outputs.get(packet.sender) is some(output)
      and now <= output.live_until {
    @universes.get(packet.universe) is some(after) and after.outputs.get(packet.sender) == output
  }

  // Nor can it undo a stop, rewind a count or keep a sender live.
  spec is_behind =
    (old @universes).get(packet.universe) is some(known) and known.is_behind(packet, now)
  claim if is_behind { @keeps_everyone(old self, now) }

  // If there's no room for a packet, the set is overloaded for as long as it would be live.
  spec has_room = (old self).has_room_for(packet)
  claim if has_room {
    @overloaded_until == old @overloaded_until
  } else {
    not is_behind and identical(self, Stage { ..old self, overloaded_until: now + 2500ms })
  }

  // Any other packet takes effect.
  claim if has_room and not is_behind {
    @stream(packet.universe, packet.sender, now) is some(stream)
      and stream.sequence == packet.sequence
      and stream.live_until == now + 2500ms
  }

  claim if has_room and not is_behind {
    @universes.get(packet.universe) is some(after) and match packet.content {
      :levels(priority, levels) => after.outputs.get(packet.sender)
        == Output { priority, levels, live_until: now + 2500ms }
      :stop => not after.outputs.has(packet.sender)
      :alternate(_) | :preview => @output(packet.universe, packet.sender, now)
        == (old self).output(packet.universe, packet.sender, now)
    }
  }

  // No packet affects another sender, or another universe.
  claim every other: SenderId {
    other == packet.sender
      or (@keeps(old self, packet.universe, other, now)
        and @recount(packet.universe, other, now)
          == (old self).recount(packet.universe, other, now))
  }

  claim every other: UniverseId {
    other == packet.universe or identical(@universes.get(other), (old @universes).get(other))
  }

  if not @has_room_for(packet) {
    @overloaded_until = now + timeout
    return
  }

  @catch_up(packet.universe, now)
  @universes.get_or_insert(packet.universe, Universe()).receive(packet, now)
}

// Frees the room that silent senders and their universes take.
pub fn Stage.forget_silent(edit self, now: MonotonicTime) {
  claim @remembers(old self, now) and @invents_no_mismatch(old self, now)
  claim @has_same_target(old self) and @overloaded_until == old @overloaded_until
  claim @keeps_stall(old self)

  // Every live sender is kept. So is the count of one that has just stopped.
  claim @keeps_everyone(old self, now) and @keeps_recounts(old self, now)

  // Nothing else takes up room.
  claim every _, universe in @universes {
    universe.has_only_live_senders(now)
      and (universe.streams.size > 0 or universe.outputs.size > 0 or universe.recounts.size > 0)
  }

  ids = @universes.keys()
  for done, id in ids {
    invariant @invents_no_mismatch(old self, now)
    invariant every i in done..ids.size {
      identical(@universes.get(ids[i]), (old @universes).get(ids[i]))
    }

    invariant every each, universe in @universes {
      universe.has_only_live_senders(now) or any i in done..ids.size { ids[i] == each }
    }

    @catch_up(id, now)
  }

  @universes.retain((_, universe) => not universe.is_empty())
}

// Until this time, no sender that's known can lose control by being silent.
pub fn Stage.next_timeout(self) -> MonotonicTime {
  claim every _, universe in @universes {
    (every _, output in universe.outputs { result <= output.live_until })
      and every _, recount in universe.recounts { result <= recount.live_until }
  }

  var first = MonotonicTime.distant_future()
  for _, universe in @universes { first = min(first, universe.timeouts().min() else first) }
  first
}

// Returns the current levels, for a new exposure.
pub fn Stage.look(self, now: MonotonicTime) -> Look fails LookRefusal {
  claim if succeeds {
    every id, universe in @universes { universe.matches(result.get(id), levels.exact, now) }
  }

  claim if succeeds {
    every id: UniverseId {
      result.has(id) == (@universes.get(id) is some(universe) and universe.has_sender(now))
    }
  }

  // A mark is refused only for a reason that's true, and is never taken while one is.
  spec is_overloaded = now <= @overloaded_until
  spec has_sender = any _, universe in @universes { universe.has_sender(now) }
  claim if succeeds { has_sender and not is_overloaded }
  claim (fails LookRefusal(:stalled)) == (now <= @stalled_until)
  claim if fails LookRefusal(refusal) {
    match refusal {
      :stalled => now <= @stalled_until
      :overloaded => is_overloaded
      :no_senders => not has_sender
      :conflict(id) => @universes.get(id) is some(universe) and universe.has_conflict(now)
      :out_of_step(id) => @universes.get(id) is some(universe) and universe.is_out_of_step(now)
    }
  }

  if now <= @stalled_until { fail :stalled }
  if now <= @overloaded_until { fail :overloaded }

  var look: Look = Map()
  for id, universe in @universes {
    // Without this, the first claim takes a long search.
    invariant every each, its_universe in @universes {
      if _rest.has(each) {
        not look.has(each)
      } else {
        its_universe.matches(look.get(each), levels.exact, now)
      }
    }

    match universe.control(now) {
      :nobody => {}
      :conflict => fail :conflict(id)
      :out_of_step => fail :out_of_step(id)
      :agreed(levels) => look[id] = levels
    }
  }

  if look.is_empty() { fail :no_senders }
  look
}

// Whether the running hold is for exposure `number`, with no other one to match in between.
pub fn Stage.is_following(self, number: Int?, retargets: Int) -> Bool {
  claim result
    == (@retargets == retargets and match @exposure {
      some(marked) => number == marked.number
      none => number is none
    })

  @exposure?.number == number and @retargets == retargets
}

// Makes `exposure` the one to match, with a hold that starts no earlier than `from`. Nor does it
// start until every live sender has had time to be heard, since the first one may not be the one in
// control.
pub fn Stage.adopt(edit self, exposure: Exposure?, retargets: Int, from: MonotonicTime) {
  spec heard_all_at = (old @listening_since) + 2500ms
  claim identical(self, Stage {
    ..old self,
    exposure,
    retargets,
    disturbed_at: max(from, heard_all_at),
  })

  // Nobody is told to shoot on the strength of a hold from before this, or from the start.
  claim every at: MonotonicTime {
    if @status(at) is :ready(_) { at - from >= old @hold and at - heard_all_at >= old @hold }
  }

  @exposure = exposure
  @retargets = retargets
  @disturbed_at = max(from, @listening_since + timeout)
}

// Whether `obstacle` really keeps the lights from matching `look`.
spec fn Stage.has_fault(self, obstacle: Obstacle, look: Look, now: MonotonicTime) -> Bool {
  match obstacle {
    :stalled => now <= @stalled_until
    :overloaded => now <= @overloaded_until
    :mismatch(id, why) => match @universes.get(id) {
      some(universe) => universe.has_fault(why, look.get(id), @tolerances(id), now)
      none => why is :no_sender and look.has(id)
    }
  }
}

// Until this time, the senders that are known may not be the real ones.
fn Stage.unsure_until(self) -> MonotonicTime { max(@overloaded_until, @stalled_until) }

fn Stage.obstacle(self, look: Look, now: MonotonicTime) -> Obstacle? {
  claim if result is some(obstacle) { @has_fault(obstacle, look, now) }
  claim (result is some(:stalled)) == (now <= @stalled_until)
  claim (result is none)
    == (now > @unsure_until()
      and (every id, _ in look { @universes.has(id) })
      and every id, universe in @universes { universe.matches(look.get(id), @tolerances(id), now) })

  if now <= @stalled_until { return :stalled }
  if now <= @overloaded_until { return :overloaded }
  for id, _ in look {
    if not @universes.has(id) { return :mismatch(id, :no_sender) }
  }

  for id, universe in @universes {
    if universe.mismatch(look.get(id), @tolerances(id), now) is some(why) {
      return :mismatch(id, why)
    }
  }

  none
}

fn Stage.hold_start(self, now: MonotonicTime) -> MonotonicTime {
  claim result >= max(@disturbed_at, @unsure_until())
  claim every id, _ in @universes {
    every at: MonotonicTime {
      if result < at <= now { @universe_matches(id, at) }
    }
  }

  claim result == max(@disturbed_at, @unsure_until())
    or (result <= now and any id, _ in @universes { not @universe_matches(id, result) })

  var start = max(@disturbed_at, @unsure_until())
  for id, universe in @universes {
    if universe.last_mismatch(@saved(id), @tolerances(id), now) is some(at) {
      start = max(start, at)
    }
  }

  start
}

pub fn Stage.status(self, now: MonotonicTime) -> Status {
  spec matches_now = @exposure is not none
    and now > @overloaded_until
    and now > @stalled_until
    and every id: UniverseId { @universe_matches(id, now) }
  spec has_held = now - max(@disturbed_at, max(@overloaded_until, @stalled_until)) >= @hold
    and every id: UniverseId {
      every at: MonotonicTime {
        if at <= now and @is_disturbed(id, at) { now - at >= @hold }
      }
    }

  claim (result is :ready(_)) == (matches_now and has_held)
  claim (result is :holding(_)) == (matches_now and not has_held)

  // A stall comes ahead of any other reason.
  claim (result is :waiting(_, :stalled)) == (@exposure is not none and now <= @stalled_until)

  // The status is about the latest exposure, and what it blames is really at fault.
  claim match result {
    :unmarked => @exposure is none
    :holding(number) | :ready(number) => @exposure?.number == number
    :waiting(number, obstacle) => @exposure is some(marked)
      and number == marked.number
      and @has_fault(obstacle, marked.look, now)
  }

  // Nobody is told to shoot while a saved universe has no sender, or while desks are fighting.
  claim if result is :ready(number) {
    @exposure is some(marked) and number == marked.number and every id, _ in marked.look {
      @universes.get(id) is some(universe) and universe.has_sender(now)
    }
  }

  claim if result is :ready(_) {
    every _, universe in @universes { not universe.has_conflict(now) }
  }

  // Nor while the desk in control may have moved on from the levels that are held for it.
  claim if result is :ready(_) {
    every _, universe in @universes { not universe.is_out_of_step(now) }
  }

  // Nor while a channel that isn't ignored is out, or was during the hold.
  claim if result is :ready(_) {
    every id: UniverseId {
      every channel: Channel {
        every at: MonotonicTime {
          if at <= now and @is_out(id, channel, at) and not @ignored.has(id, channel) {
            at < now and now - at >= @hold
          }
        }
      }
    }
  }

  // Nobody is sent to fix a channel that's ignored, or one that's right.
  claim if result is :waiting(_, :mismatch(id, :differs(channel))) {
    1 <= channel <= 512 and @is_out(id, channel, now) and not @ignored.has(id, channel)
  }

  exposure = @exposure else return :unmarked
  if @obstacle(exposure.look, now) is some(obstacle) { return :waiting(exposure.number, obstacle) }
  if now - @hold_start(now) < @hold { :holding(exposure.number) } else { :ready(exposure.number) }
}
