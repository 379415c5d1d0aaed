// A set of channels from any universes, as the operator lists them: "1/3,2/10-12".
must not panic

import ./levels { channel_count }
import ./packet { UniverseId }

const max_digits = 5

// Channels are numbered from 1, as on a desk.
pub type Channel = Int where 1 <= it <= channel_count

// One item of a list. Both ends are included.
data Span { universe: UniverseId, first: Channel, last: Channel }

// There's a flag for each channel, so a long list is as quick to consult as a short one.
pub type ChannelSet { pub readonly universes: Map<UniverseId, [Bool; channel_count]> = Map() }

pub fn ChannelSet.new() -> ChannelSet {
  claim every id: UniverseId {
    every channel: Channel { not result.has(id, channel) }
  }

  ChannelSet {}
}

pub fn ChannelSet.has(self, id: UniverseId, channel: Channel) -> Bool {
  @universes.get(id) is some(flags) and flags[channel - 1]
}

spec fn Span.covers(self, id: UniverseId, channel: Channel) -> Bool {
  id == @universe and @first <= channel <= @last
}

fn ChannelSet.add(edit self, span: Span) {
  claim every id: UniverseId {
    every channel: Channel {
      @has(id, channel) == ((old self).has(id, channel) or span.covers(id, channel))
    }
  }

  edit flags = @universes.get_or_insert(span.universe, [false; channel_count])
  spec before = flags
  for i in span.first - 1..span.last {
    invariant every j in 0..channel_count { flags[j] == (before[j] or span.first - 1 <= j < i) }

    flags[i] = true
  }
}

fn parse_number(digits: Str) -> Int? {
  if digits.size <= max_digits { digits.parse_digits(10) } else { none }
}

// Reads "U/C" or "U/C-D".
fn parse_span(item: Str) -> Span? {
  (before_slash, after_slash) = item.cut('/')
  (before_dash, after_dash) = (try after_slash).cut('-')
  universe = try UniverseId.of(try parse_number(before_slash))
  first = try Channel.of(try parse_number(before_dash))
  last = try Channel.of(try parse_number(after_dash else before_dash))
  if first <= last { Span { universe, first, last } } else { none }
}

// Whether the set has every channel of these items, and no other.
spec fn ChannelSet.is_named_by(self, items: [Str]) -> Bool {
  every id: UniverseId {
    every channel: Channel {
      @has(id, channel)
        == any item in items { parse_span(item) is some(span) and span.covers(id, channel) }
    }
  }
}

// Returns none if any item is bad. An empty list counts as one empty item.
pub fn parse(list: Str) -> ChannelSet? {
  spec items = list.split(',').list()
  claim (result is none) == any item in items { parse_span(item) is none }
  claim if result is some(set) { set.is_named_by(items) }

  var listed = ChannelSet()
  for done, item in list.split(',').list() {
    invariant listed.is_named_by(items[..done])

    listed.add(try parse_span(item))
  }

  listed
}
