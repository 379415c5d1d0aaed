// The brightness of each channel in a universe.
must not panic

pub const channel_count = 512

pub type Levels = [u8; channel_count]

pub const dark: Levels = [0; channel_count]

// How far each channel may be from its saved level.
pub type Tolerances = [u8; channel_count]

pub const exact: Tolerances = [0; channel_count]
pub const any_level: u8 = 255  // No two levels are further apart than this.

// The channels that a short packet leaves out are dark.
pub fn from_slots(slots: [u8]) -> Levels {
  require slots.size <= channel_count

  var levels = dark
  for i, slot in slots { levels[i] = slot }
  levels
}

pub spec fn are_within(a: Levels, b: Levels, tolerances: Tolerances) -> Bool {
  every i in 0..channel_count {
    a[i] <= b[i] + tolerances[i] and b[i] <= a[i] + tolerances[i]
  }
}

pub spec fn differ_at(a: Levels, b: Levels, tolerances: Tolerances, index: Int) -> Bool {
  0 <= index < channel_count
    and (a[index] > b[index] + tolerances[index] or b[index] > a[index] + tolerances[index])
}

// Returns the index of the first channel that's out by more than its tolerance.
pub fn first_difference(a: Levels, b: Levels, tolerances: Tolerances) -> Size? {
  claim (result is none) == are_within(a, b, tolerances)
  claim if result is some(index) { differ_at(a, b, tolerances, index) }

  if a == b { return none }  // That's the usual case, and much quicker to test.
  for i in 0..channel_count {
    if (Int(a[i]) - b[i]).abs() > tolerances[i] { return i }
  }

  none
}
