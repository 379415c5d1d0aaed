// The senders of one universe, and which of them has control.
must not panic

import ./levels { Levels }
import ./packet { Packet, Priority, SenderId }

pub const timeout = 2500ms  // E1.31's "network data loss" timeout.

// How far a sender has counted. This outlasts a stop, so that a late packet can't undo one.
pub data Stream { sequence: u8, live_until: MonotonicTime }

// What a sender is asking for. Only a packet with levels keeps this live.
pub data Output { priority: Priority, levels: Levels, live_until: MonotonicTime }

pub type Universe {
  pub readonly streams: Map<SenderId, Stream> = Map(),
  pub readonly outputs: Map<SenderId, Output> = Map(),
}

pub type Control = nobody | conflict | agreed(Levels)

// Why a universe doesn't match. Channels are numbered from 1, as on a desk.
pub type Mismatch = no_sender | conflict | differs(channel: Int)

pub fn Universe.new() -> Universe { Universe {} }

pub fn Universe.is_empty(self) -> Bool { @streams.is_empty() and @outputs.is_empty() }

// Numbers wrap, so the half that come after `latest` count as newer. NOTES.md says why this isn't
// E1.31's window of 20.
fn is_newer(sequence: u8, latest: u8) -> Bool { 1 <= sequence -% latest <= 127 }

fn Universe.is_late(self, packet: Packet, now: MonotonicTime) -> Bool {
  stream = @streams.get(packet.sender) else return false
  now <= stream.live_until and not is_newer(packet.sequence, stream.sequence)
}

// Whether `packet` is a repeat, or is up to 128 behind the newest from a sender that's still known.
pub spec fn Universe.is_behind(self, packet: Packet, now: MonotonicTime) -> Bool {
  @streams.get(packet.sender) is some(stream)
    and now <= stream.live_until
    and (stream.sequence + 256 - packet.sequence) % 256 <= 128
}

pub fn Universe.receive(edit self, packet: Packet, now: MonotonicTime) {
  spec is_behind = (old self).is_behind(packet, now)
  claim if is_behind { identical(self, old self) }

  // Any other packet takes effect, and only for its own sender.
  spec until = now + 2500ms
  claim is_behind
    or @streams.get(packet.sender) == Stream { sequence: packet.sequence, live_until: until }
  claim is_behind or match packet.content {
    :levels(priority, levels) => @outputs.get(packet.sender)
      == Output { priority, levels, live_until: until }
    :stop => not @outputs.has(packet.sender)
    :other => identical(@outputs, old @outputs)
  }

  claim every other: SenderId {
    other == packet.sender
      or (@outputs.get(other) == (old @outputs).get(other)
        and @streams.get(other) == (old @streams).get(other))
  }

  if @is_late(packet, now) { return }

  live_until = now + timeout
  @streams[packet.sender] = Stream { sequence: packet.sequence, live_until }
  match packet.content {
    :levels(priority, levels) => @outputs[packet.sender] = Output { priority, levels, live_until }
    :stop => _ = @outputs.swap_remove(packet.sender)
    :other => {}
  }
}

pub spec fn Universe.has_sender(self, at: MonotonicTime) -> Bool {
  any _, output in @outputs { at <= output.live_until }
}

pub spec fn Universe.has_only_live_senders(self, at: MonotonicTime) -> Bool {
  (every _, stream in @streams { at <= stream.live_until })
    and every _, output in @outputs { at <= output.live_until }
}

// Whether `output` is live, and no live sender outranks it.
pub spec fn Universe.is_led_by(self, output: Output, at: MonotonicTime) -> Bool {
  at <= output.live_until
    and every _, other in @outputs { at > other.live_until or other.priority <= output.priority }
}

pub spec fn Universe.has_conflict(self, at: MonotonicTime) -> Bool {
  any _, a in @outputs {
    any _, b in @outputs {
      @is_led_by(a, at) and @is_led_by(b, at) and a.levels != b.levels
    }
  }
}

// What it means for a universe to match an exposure.
pub spec fn Universe.matches(self, saved: Levels?, tolerance: u8, at: MonotonicTime) -> Bool {
  (saved is none or @has_sender(at)) and not @has_conflict(at) and every _, output in @outputs {
    if @is_led_by(output, at) {
      levels.are_within(output.levels, saved else levels.dark, tolerance)
    }
  }
}

// Whether `why` is really so, and so tells the operator what to put right.
pub spec fn Universe.has_fault(
  self,
  why: Mismatch,
  saved: Levels?,
  tolerance: u8,
  at: MonotonicTime,
) -> Bool {
  match why {
    :no_sender => saved is not none and not @has_sender(at)
    :conflict => @has_conflict(at)
    :differs(channel) => (any _, output in @outputs { @is_led_by(output, at) })
      and every _, output in @outputs {
        if @is_led_by(output, at) {
          levels.differ_at(output.levels, saved else levels.dark, tolerance, channel - 1)
        }
      }
  }
}

pub fn Universe.control(self, at: MonotonicTime) -> Control {
  claim (result is :nobody) == not @has_sender(at)
  claim (result is :conflict) == @has_conflict(at)
  claim if result is :agreed(agreed) {
    (any _, output in @outputs { @is_led_by(output, at) }) and every _, output in @outputs {
      if @is_led_by(output, at) { output.levels == agreed }
    }
  }

  live = @outputs.values().filter(output => at <= output.live_until)
  leader = live.max_by(output => output.priority) else return :nobody
  is_disputed =
    live.any(other => other.priority == leader.priority and other.levels != leader.levels)
  if is_disputed { :conflict } else { :agreed(leader.levels) }
}

// `saved` is none for a universe that wasn't in the exposure, which has to be dark or have no
// sender.
pub fn Universe.mismatch(self, saved: Levels?, tolerance: u8, at: MonotonicTime) -> Mismatch? {
  claim (result is none) == @matches(saved, tolerance, at)
  claim if result is some(why) { @has_fault(why, saved, tolerance, at) }

  match @control(at) {
    :nobody => if saved is none { none } else { :no_sender }
    :conflict => :conflict
    :agreed(current) => {
      index = try levels.first_difference(current, saved else levels.dark, tolerance)
      :differs(index + 1)
    }
  }
}

// Returns the latest time up to `now` at which the universe didn't match, if there's been one since
// its last packet. Between packets, only a timeout can end a mismatch.
pub fn Universe.last_mismatch(
  self,
  saved: Levels?,
  tolerance: u8,
  now: MonotonicTime,
) -> MonotonicTime? {
  claim if result is some(last) { last <= now and not @matches(saved, tolerance, last) }
  claim every at: MonotonicTime {
    at > now or @matches(saved, tolerance, at) or (result is some(last) and at <= last)
  }

  if @mismatch(saved, tolerance, now) is not none { return now }

  var latest: MonotonicTime? = none
  for _, output in @outputs {
    invariant every sender, done in @outputs {
      _rest.has(sender)
        or done.live_until >= now
        or @matches(saved, tolerance, done.live_until)
        or (latest is some(last) and done.live_until <= last)
    }

    at = output.live_until
    if at < now and @mismatch(saved, tolerance, at) is not none { latest = max(at, latest else at) }
  }

  prove every at: MonotonicTime {
    at > now or @matches(saved, tolerance, at) or (latest is some(last) and at <= last)
  } by {
    mismatch_ends_at_a_timeout(self, saved, tolerance, at, now)
  }

  latest
}

proof fn mismatch_ends_at_a_timeout(
  universe: Universe,
  saved: Levels?,
  tolerance: u8,
  at: MonotonicTime,
  now: MonotonicTime,
) {
  claim if at <= now
      and not universe.matches(saved, tolerance, at)
      and universe.matches(saved, tolerance, now) {
    any _, output in universe.outputs {
      at <= output.live_until < now and not universe.matches(saved, tolerance, output.live_until)
    }
  }

  // The same senders are live from `at` until the next timeout.
  live = universe.outputs.values().filter(output => at <= output.live_until)
  until = min(now, live.min_by(output => output.live_until)?.live_until else now)
  if at <= now {
    prove every _, output in universe.outputs {
      (at <= output.live_until) == (until <= output.live_until)
    }

    prove universe.matches(saved, tolerance, at) == universe.matches(saved, tolerance, until)
  }
}

pub fn Universe.forget_silent(edit self, now: MonotonicTime) {
  // Exactly the live ones are kept.
  claim every sender: SenderId {
    @streams.get(sender)
      == if (old @streams).get(sender) is some(stream) and now <= stream.live_until {
        stream
      } else {
        none
      }
  }

  claim every sender: SenderId {
    @outputs.get(sender)
      == if (old @outputs).get(sender) is some(output) and now <= output.live_until {
        output
      } else {
        none
      }
  }

  @streams.retain((_, stream) => now <= stream.live_until)
  @outputs.retain((_, output) => now <= output.live_until)
}
