// Packets that are behind their sender's count. They may be late, or the sender may be counting
// from somewhere else, as after a restart. A late packet comes alone, but a new count goes up.
must not panic

import ./packet { Priority }

// E1.31 takes a packet that's this far behind to begin a new count.
const far_gap = 20

// How far behind a packet is.
pub type Lag = near | far

// What a sender's packets that are behind have shown so far. A Lag is that of the furthest one.
pub type Standing =
  // None has counted up from the one before it, so they're taken to be late.
  | late(Lag)
  // They've counted up, but from so near that they could still be late. The sender is trusted until
  // its old levels time out, and is out of step after that.
  | in_doubt(Lag, trusted_until: MonotonicTime)
  // They've counted up from far behind. Nobody knows whether the sender is asking for their levels
  // or its old ones.
  | out_of_step

pub data Recount {
  sequence: u8,  // of the latest packet that was behind
  standing: Standing,
  priority: Priority,  // the higher of theirs and the old one
  live_until: MonotonicTime,
}

pub fn lag_of(gap: u8) -> Lag {
  if gap >= far_gap { :far } else { :near }
}

// The standing after one more packet that's behind. The sender's old levels time out at
// `levels_until`.
pub fn Standing.after(self, lag: Lag, counts_up: Bool, levels_until: MonotonicTime) -> Standing {
  match self {
    :late(:near) => if counts_up { :in_doubt(lag, levels_until) } else { :late(lag) }
    :in_doubt(:near, until) => :in_doubt(lag, if counts_up { levels_until } else { until })
    :late(:far) | :in_doubt(:far, _) => if counts_up { :out_of_step } else { self }
    :out_of_step => :out_of_step
  }
}

pub fn Recount.is_out_of_step(self, at: MonotonicTime) -> Bool {
  claim result == @shows_restart(at)

  if at > @live_until { return false }
  match @standing {
    :late(_) => false
    :in_doubt(_, trusted_until) => at > trusted_until
    :out_of_step => true
  }
}

// What the claims mean by a sender that's out of step.
pub spec fn Recount.shows_restart(self, at: MonotonicTime) -> Bool {
  at <= @live_until
    and (@standing is :out_of_step or (@standing is :in_doubt(_, until) and until < at))
}
