// The senders of one universe, and which of them has control.
must not panic

import ./levels { Levels, Tolerances }
import ./packet { Packet, Priority, SenderId }
import ./recount { Recount, lag_of }

pub const timeout = 2500ms  // E1.31's "network data loss" timeout.

// How far a sender has counted. This outlasts a stop, so that a late packet can't undo one.
pub data Stream {
  sequence: u8,
  live_until: MonotonicTime,
  levels_until: MonotonicTime,  // when its last levels time out, even if it has stopped since
}

// What a sender is asking for. Only a packet with levels keeps this live.
pub data Output { priority: Priority, levels: Levels, live_until: MonotonicTime }

pub type Universe {
  pub readonly streams: Map<SenderId, Stream> = Map(),
  pub readonly outputs: Map<SenderId, Output> = Map(),
  pub readonly recounts: Map<SenderId, Recount> = Map(),
}

pub type Control = nobody | conflict | out_of_step | agreed(Levels)

// Why a universe doesn't match. Channels are numbered from 1, as on a desk.
pub type Mismatch = no_sender | conflict | out_of_step | differs(channel: Int)

pub fn Universe.new() -> Universe { Universe {} }

pub fn Universe.is_empty(self) -> Bool {
  @streams.is_empty() and @outputs.is_empty() and @recounts.is_empty()
}

// Numbers wrap, so the half that come after `latest` count as newer. NOTES.md says why this isn't
// E1.31's window of 20.
fn is_newer(sequence: u8, latest: u8) -> Bool { 1 <= sequence -% latest <= 127 }

// Whether `packet` is a repeat, or is up to 128 behind the newest from a sender that's still known.
pub spec fn Universe.is_behind(self, packet: Packet, now: MonotonicTime) -> Bool {
  @streams.get(packet.sender) is some(stream)
    and now <= stream.live_until
    and (stream.sequence + 256 - packet.sequence) % 256 <= 128
}

// Follows a packet that's behind `stream`, in case it turns out not to be late.
fn Universe.follow_recount(edit self, packet: Packet, stream: Stream, now: MonotonicTime) {
  new_priority: Priority = match packet.content {
    :levels(priority, _) | :alternate(priority) => priority
    :stop => 0
    :preview => return
  }

  previous = @live_recount(packet.sender, now)
  counts_up = previous is some(recount) and is_newer(packet.sequence, recount.sequence)
  gap = stream.sequence -% packet.sequence
  if gap == 0 and not counts_up { return }  // It's just a repeat.
  lag = lag_of(gap)

  // A packet that has no levels, or is probably just late, doesn't take back a priority.
  keeps_priority = packet.content is :alternate(_) or (lag is :near and not counts_up)
  kept_priority: Priority = if keeps_priority { previous?.priority else 0 } else { 0 }

  @recounts[packet.sender] = Recount {
    sequence: packet.sequence,
    standing: match previous {
      some(recount) => recount.standing.after(lag, counts_up, stream.levels_until)
      none => :late(lag)
    },
    priority: max(@live_priority(packet.sender, now), max(new_priority, kept_priority)),
    live_until: now + timeout,
  }
}

// This is 0 for a sender that has no live levels.
fn Universe.live_priority(self, sender: SenderId, now: MonotonicTime) -> Priority {
  match @outputs.get(sender) {
    some(output) if now <= output.live_until => output.priority
    else => 0
  }
}

pub fn Universe.live_recount(self, sender: SenderId, now: MonotonicTime) -> Recount? {
  recount = try @recounts.get(sender)
  if now <= recount.live_until { recount } else { none }
}

pub fn Universe.receive(edit self, packet: Packet, now: MonotonicTime) {
  spec is_behind = (old self).is_behind(packet, now)
  claim if is_behind {
    identical(@streams, old @streams) and identical(@outputs, old @outputs)
  }

  // One late packet can't put its sender out of step, and levels or a stop in order end that.
  claim if @live_recount(packet.sender, now) is some(recount) and recount.standing is not :late(_) {
    (old self).live_recount(packet.sender, now) is not none
      and (is_behind or packet.content is :alternate(_) | :preview)
  }

  // Any other packet takes effect, and only for its own sender.
  spec until = now + 2500ms
  claim is_behind
    or (@streams.get(packet.sender) is some(stream)
      and stream.sequence == packet.sequence
      and stream.live_until == until
      and stream.levels_until
        == if packet.content is :levels(_, _) {
          until
        } else {
          (old @streams).get(packet.sender)?.levels_until else MonotonicTime.distant_past()
        })

  claim is_behind or match packet.content {
    :levels(priority, levels) => @outputs.get(packet.sender)
      == Output { priority, levels, live_until: until }
    :stop => not @outputs.has(packet.sender)
    :alternate(_) | :preview => identical(@outputs, old @outputs)
  }

  claim every other: SenderId {
    other == packet.sender
      or (@outputs.get(other) == (old @outputs).get(other)
        and @streams.get(other) == (old @streams).get(other)
        and @recounts.get(other) == (old @recounts).get(other))
  }

  known = @streams.get(packet.sender)
  if known is some(stream)
      and now <= stream.live_until
      and not is_newer(packet.sequence, stream.sequence) {
    return @follow_recount(packet, stream, now)
  }

  if packet.content is :levels(_, _) | :stop { @recounts.swap_remove(packet.sender) }

  live_until = now + timeout
  levels_until = if packet.content is :levels(_, _) {
    live_until
  } else {
    known?.levels_until else MonotonicTime.distant_past()
  }

  @streams[packet.sender] = Stream { sequence: packet.sequence, live_until, levels_until }
  match packet.content {
    :levels(priority, levels) => @outputs[packet.sender] = Output { priority, levels, live_until }
    :stop => _ = @outputs.swap_remove(packet.sender)
    :alternate(_) | :preview => {}
  }
}

// Two packets in order show a restart, so that a backup is never judged in that sender's place.
pub proof fn two_packets_show_a_restart(
  before: Universe,
  first: Packet,
  second: Packet,
  first_at: MonotonicTime,
  second_at: MonotonicTime,
  at: MonotonicTime,
) {
  require first.sender == second.sender
  require first.content is not :preview and second.content is not :preview
  require before.is_behind(first, first_at) and before.is_behind(second, second_at)
  require 1 <= (second.sequence + 256 - first.sequence) % 256 <= 127
  require MonotonicTime.distant_past() < first_at <= second_at <= first_at + 2500ms
  require second_at <= at <= second_at + 2500ms
  claim before.streams.get(first.sender) is some(stream)
    and if (stream.sequence + 256 - first.sequence) % 256 >= 20 or at > stream.levels_until {
      before.after(first, first_at).after(second, second_at).recounts.get(first.sender)
          is some(recount)
        and recount.shows_restart(at)
    }
}

// Only for the claim above, which can't call a method that edits.
fn Universe.after(self, packet: Packet, now: MonotonicTime) -> Universe {
  var next = self
  next.receive(packet, now)
  next
}

pub spec fn Universe.has_sender(self, at: MonotonicTime) -> Bool {
  any _, output in @outputs { at <= output.live_until }
}

pub spec fn Universe.has_only_live_senders(self, at: MonotonicTime) -> Bool {
  (every _, stream in @streams { at <= stream.live_until })
    and (every _, output in @outputs { at <= output.live_until })
    and every _, recount in @recounts { at <= recount.live_until }
}

// Whether `output` is live, and no live sender outranks it.
pub spec fn Universe.is_led_by(self, output: Output, at: MonotonicTime) -> Bool {
  at <= output.live_until
    and every _, other in @outputs { at > other.live_until or other.priority <= output.priority }
}

pub spec fn Universe.has_conflict(self, at: MonotonicTime) -> Bool {
  any _, a in @outputs {
    any _, b in @outputs {
      @is_led_by(a, at) and @is_led_by(b, at) and a.levels != b.levels
    }
  }
}

// Whether a sender that's out of step may have control.
pub spec fn Universe.is_out_of_step(self, at: MonotonicTime) -> Bool {
  any _, recount in @recounts {
    recount.shows_restart(at) and every _, output in @outputs {
      at > output.live_until or output.priority <= recount.priority
    }
  }
}

// What it means for a universe to match an exposure.
pub spec fn Universe.matches(
  self,
  saved: Levels?,
  tolerances: Tolerances,
  at: MonotonicTime,
) -> Bool {
  (saved is none or @has_sender(at))
    and not @has_conflict(at)
    and not @is_out_of_step(at)
    and every _, output in @outputs {
      if @is_led_by(output, at) {
        levels.are_within(output.levels, saved else levels.dark, tolerances)
      }
    }
}

// Whether `why` is really so, and so tells the operator what to put right.
pub spec fn Universe.has_fault(
  self,
  why: Mismatch,
  saved: Levels?,
  tolerances: Tolerances,
  at: MonotonicTime,
) -> Bool {
  match why {
    :no_sender => saved is not none and not @has_sender(at)
    :conflict => @has_conflict(at)
    :out_of_step => @is_out_of_step(at)
    :differs(channel) => (any _, output in @outputs { @is_led_by(output, at) })
      and every _, output in @outputs {
        if @is_led_by(output, at) {
          levels.differ_at(output.levels, saved else levels.dark, tolerances, channel - 1)
        }
      }
  }
}

pub fn Universe.control(self, at: MonotonicTime) -> Control {
  claim (result is :out_of_step) == @is_out_of_step(at)
  claim (result is :nobody) == (not @has_sender(at) and not @is_out_of_step(at))
  claim (result is :conflict) == (@has_conflict(at) and not @is_out_of_step(at))
  claim if result is :agreed(agreed) {
    (any _, output in @outputs { @is_led_by(output, at) }) and every _, output in @outputs {
      if @is_led_by(output, at) { output.levels == agreed }
    }
  }

  live = @outputs.values().filter(output => at <= output.live_until)
  is_out_of_step = @recounts.any((_, recount) => {
    recount.is_out_of_step(at) and live.all(output => output.priority <= recount.priority)
  })

  if is_out_of_step { return :out_of_step }

  leader = live.max_by(output => output.priority) else return :nobody
  is_disputed =
    live.any(other => other.priority == leader.priority and other.levels != leader.levels)
  if is_disputed { :conflict } else { :agreed(leader.levels) }
}

// `saved` is none for a universe that wasn't in the exposure, which has to be dark or have no
// sender.
pub fn Universe.mismatch(
  self,
  saved: Levels?,
  tolerances: Tolerances,
  at: MonotonicTime,
) -> Mismatch? {
  claim (result is none) == @matches(saved, tolerances, at)
  claim if result is some(why) { @has_fault(why, saved, tolerances, at) }

  match @control(at) {
    :nobody => if saved is none { none } else { :no_sender }
    :conflict => :conflict
    :out_of_step => :out_of_step
    :agreed(current) => {
      index = try levels.first_difference(current, saved else levels.dark, tolerances)
      :differs(index + 1)
    }
  }
}

// The times after which a sender stops counting, unless it sends another packet.
pub fn Universe.timeouts(self) -> List<MonotonicTime> {
  claim every _, output in @outputs { result.has(output.live_until) }
  claim every _, recount in @recounts { result.has(recount.live_until) }

  @outputs.map((_, output) => output.live_until) + @recounts.map((_, recount) => recount.live_until)
}

// Returns the latest time up to `now` at which the universe didn't match, if there's been one since
// its last packet. Between packets, only a timeout can end a mismatch.
pub fn Universe.last_mismatch(
  self,
  saved: Levels?,
  tolerances: Tolerances,
  now: MonotonicTime,
) -> MonotonicTime? {
  claim if result is some(last) { last <= now and not @matches(saved, tolerances, last) }
  claim every at: MonotonicTime {
    at > now or @matches(saved, tolerances, at) or (result is some(last) and at <= last)
  }

  if @mismatch(saved, tolerances, now) is not none { return now }

  var latest: MonotonicTime? = none
  timeouts = @timeouts()
  for done, at in timeouts {
    invariant every each in timeouts[..done] {
      each >= now or @matches(saved, tolerances, each) or (latest is some(last) and each <= last)
    }

    if at < now and @mismatch(saved, tolerances, at) is not none {
      latest = max(at, latest else at)
    }
  }

  prove every at: MonotonicTime {
    at > now or @matches(saved, tolerances, at) or (latest is some(last) and at <= last)
  } by {
    mismatch_ends_at_a_timeout(self, timeouts, saved, tolerances, at, now)
  }

  latest
}

proof fn mismatch_ends_at_a_timeout(
  universe: Universe,
  timeouts: [MonotonicTime],
  saved: Levels?,
  tolerances: Tolerances,
  at: MonotonicTime,
  now: MonotonicTime,
) {
  require every _, output in universe.outputs { timeouts.has(output.live_until) }
  require every _, recount in universe.recounts { timeouts.has(recount.live_until) }
  claim if at <= now
      and not universe.matches(saved, tolerances, at)
      and universe.matches(saved, tolerances, now) {
    any each in timeouts {
      at <= each < now and not universe.matches(saved, tolerances, each)
    }
  }

  until = min(now, timeouts.filter(each => at <= each).min() else now)
  if at <= now {
    // The same senders are live from `at` until the next timeout.
    prove every _, output in universe.outputs {
      (at <= output.live_until) == (until <= output.live_until)
    }

    // One that's out of step stays so, though another may become so.
    prove every _, recount in universe.recounts {
      (at <= recount.live_until) == (until <= recount.live_until)
    }

    // So a mismatch at `at` lasts until then.
    prove universe.matches(saved, tolerances, at) or not universe.matches(saved, tolerances, until)
  }
}

pub fn Universe.forget_silent(edit self, now: MonotonicTime) {
  // Exactly the live ones are kept.
  claim every sender: SenderId {
    @streams.get(sender)
      == if (old @streams).get(sender) is some(stream) and now <= stream.live_until {
        stream
      } else {
        none
      }
  }

  claim every sender: SenderId {
    @outputs.get(sender)
      == if (old @outputs).get(sender) is some(output) and now <= output.live_until {
        output
      } else {
        none
      }
  }

  claim every sender: SenderId {
    @recounts.get(sender) == (old self).live_recount(sender, now)
  }

  @streams.retain((_, stream) => now <= stream.live_until)
  @outputs.retain((_, output) => now <= output.live_until)
  @recounts.retain((_, recount) => now <= recount.live_until)
}
