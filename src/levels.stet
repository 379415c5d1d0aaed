// The brightness of each channel in a universe.
must not panic

pub const channel_count = 512

pub type Levels = [u8; channel_count]

pub const dark: Levels = [0; channel_count]

// The channels that a short packet leaves out are dark.
pub fn from_slots(slots: [u8]) -> Levels {
  require slots.size <= channel_count

  var levels = dark
  for i, slot in slots { levels[i] = slot }
  levels
}

pub spec fn are_within(a: Levels, b: Levels, tolerance: u8) -> Bool {
  every i in 0..channel_count { a[i] <= b[i] + tolerance and b[i] <= a[i] + tolerance }
}

pub spec fn differ_at(a: Levels, b: Levels, tolerance: u8, index: Int) -> Bool {
  0 <= index < channel_count
    and (a[index] > b[index] + tolerance or b[index] > a[index] + tolerance)
}

// Returns the index of the first channel that's more than `tolerance` out.
pub fn first_difference(a: Levels, b: Levels, tolerance: u8) -> Size? {
  claim (result is none) == are_within(a, b, tolerance)
  claim if result is some(index) { differ_at(a, b, tolerance, index) }

  for i in 0..channel_count {
    if (Int(a[i]) - b[i]).abs() > tolerance { return i }
  }

  none
}
