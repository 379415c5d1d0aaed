// A desk's count can seem to jump: it restarts, a long run of its packets is lost, or one turns up
// so late that it looks new. This judges Stage by what the desks are really asking for.
import ./packet { Packet, Priority }
import ./samples { at, lit, look_at, sends, stops }
import ./stage { Exposure, Stage }
import ./wire { datagram }

const saved_level: u8 = 10

table Rank | priority: Priority {
  low      | 0
  middle   | 100
  high     | 200
}

table Pace   | ms: Int {
  fading     | 25
  slow       | 400
  keep_alive | 1000
}

data Cue { rank: Rank, is_as_saved: Bool }

// E1.31 takes a packet that's under 20 behind to be late, so the desk's old levels stand until they
// time out. From 129 on, it looks ahead.
type Behind = Int where 1 <= it <= 255

fn Cue.level(self) -> u8 {
  if @is_as_saved { saved_level } else { 99 }
}

// A desk with no cue says that it's stopping.
fn packet_for(cue: Cue?, sender: u8, count: Int) -> Packet {
  sent = cue else return stops(u8.wrap(count), sender)
  sends(u8.wrap(count), sent.level(), sender, sent.rank.priority)
}

// What a desk sends between its levels, such as per-channel priority.
fn alternate_for(cue: Cue, count: Int, start_code: u8) -> Packet {
  bytes =
    datagram(u8.wrap(count), [saved_level], priority: cue.rank.priority, start_code: start_code)
  packet.parse(bytes) else panic("it's well formed")
}

fn level_in_control(cues: [Cue]) -> u8? {
  leader = try cues.max_by(cue => cue.rank.priority)
  if cues.any(cue => cue.rank == leader.rank and cue != leader) { none } else { leader.level() }
}

fn expect_nothing_false(stage: Stage, level: u8?, ms: Int) {
  expect level == saved_level or stage.status(at(ms)) is :waiting(_, _)
  look = stage.look(at(ms)) catch _ { return }
  expect look.get(1) == level.map(each => lit(each))
}

test "once a desk has sent two packets, neither its old levels nor its backup stand in for it" (
  count: u8,
  behind: Behind,
  before: Cue?,
  after: Cue?,
  backup: Cue?,
  pace: Pace,
  start_codes: [u8; 3],
) {
  var stage = Stage(200ms, 0, at(-2500))
  stage.adopt(Exposure { number: 1, look: look_at(saved_level) }, 0, at(0))
  stage.receive(packet_for(before, 1, count), at(0))

  level = level_in_control([after, backup].filter_map(cue => cue))
  for frame in 0..4000 / pace.ms {
    ms = (frame + 1) * pace.ms
    stage.forget_silent(at(ms))

    // A count that seems to have jumped ahead shows nothing until it comes with levels.
    start_code = if ms <= 2500 and behind <= 128 { start_codes[frame % 3] } else { 0 }
    sent = match after {
      some(cue) if start_code != 0 => alternate_for(cue, count - behind + frame, start_code)
      else => packet_for(after, 1, count - behind + frame)
    }

    stage.receive(sent, at(ms))
    stage.receive(packet_for(backup, 2, frame), at(ms))
    if frame == 0 { continue }
    for later in [0, pace.ms / 2, pace.ms] {
      if behind >= 20 or ms + later > 2500 { expect_nothing_false(stage, level, ms + later) }
    }
  }

  // In the end the desk is heard again.
  expect (stage.status(at(4000)) == :ready(1)) == (level == saved_level)
  if level is some(heard) { expect stage.look(at(4000)).get(1) == lit(heard) }
}
