// Compares Stage with a slow model of SPEC.md. The model keeps every packet, counts without
// wrapping, and looks at the lights at every moment.
import ./packet { Packet }
import ./samples { at, sends, stops }
import ./stage { Exposure, Stage }

// Things happen on whole beats, and the model also looks halfway between them.
const beat_ms = 500
const timeout_ms = 2500

type Few = u8 where it <= 2
type Kind = levels | stop | preview

// How far a packet's number is from its sender's newest.
table Order    | step: Int {
  next         | 1
  after_a_loss | 127
  repeated     | 0
  late         | -1
  very_late    | -128
}

data Send { sender: Few, is_second_universe: Bool, is_high: Bool, level: Few }
type Step = send(Send) | send_odd(Send, Kind, Order) | wait(Few) | mark | forget
data Heard { send: Send, kind: Kind, count: Int, ms: Int }

type Model {
  tolerance: Int,
  ms: Int = 0,
  heard: List<Heard> = [],
  saved: Map<Int, Int> = Map(),
  matching_since: Int? = none,
}

fn Send.universe(self) -> Int {
  if @is_second_universe { 2 } else { 1 }
}

fn Model.recent(self, universe: Int, sender: Int) -> List<Heard> {
  @heard.filter(heard => {
    heard.send.universe() == universe
      and heard.send.sender == sender
      and @ms - heard.ms <= timeout_ms
  })
}

// The different levels that the senders in control are asking for.
fn Model.levels(self, universe: Int) -> List<Int> {
  var live = List<Send>()
  for sender in 0..=2 {
    recent = @recent(universe, sender)
    latest = recent.last_where(heard => heard.kind is not :preview) else continue
    if latest.kind is :levels { live.push(latest.send) }
  }

  has_high = live.any(send => send.is_high)
  Set.of(live.filter(send => send.is_high == has_high).map(send => Int(send.level))).keys()
}

// If the lights have only now come to match, they've matched from `since` on.
fn Model.look(edit self, since: Int) {
  matches = [1, 2].all(universe => match @levels(universe) {
    [] => not @saved.has(universe)
    [level] => (level - (@saved.get(universe) else 0)).abs() <= @tolerance
    else => false
  })

  @matching_since = if matches and not @saved.is_empty() {
    @matching_since else since
  } else {
    none
  }
}

fn deliver(edit model: Model, edit stage: Stage, send: Send, kind: Kind, order: Order) {
  newest = model.recent(send.universe(), send.sender).map(heard => heard.count).max()
  count = (newest else 254) + order.step
  if newest is none or order.step > 0 {
    model.heard.push(Heard { send, kind, count, ms: model.ms })
  }

  stop = stops(u8.wrap(count), send.sender, send.universe())
  packet = match kind {
    :levels => sends(
      stop.sequence,
      send.level,
      send.sender,
      if send.is_high { 200 } else { 0 },
      stop.universe,
    )
    :stop => stop
    :preview => Packet { ..stop, content: :other }
  }

  stage.receive(packet, at(model.ms))
}

fn mark(edit model: Model, edit stage: Stage) {
  counts = [1, 2].map(universe => model.levels(universe).size)
  if counts.max() != 1 {
    expect stage.look(at(model.ms)) fails _
    return
  }

  stage.adopt(Exposure { number: 1, look: stage.look(at(model.ms)) }, at(model.ms))
  model.matching_since = none
  model.saved.clear()
  for universe in [1, 2] {
    for level in model.levels(universe) { model.saved[universe] = level }
  }
}

test "a Stage agrees with the model" (steps: List<Step>, hold_beats: Few, is_exact: Bool) {
  hold_ms = beat_ms * Int(hold_beats)
  tolerance: u8 = if is_exact { 0 } else { 1 }
  var model = Model { tolerance }, stage = Stage(Duration.from_ms(hold_ms), tolerance)
  for step in steps {
    match step {
      :send(send) => deliver(edit model, edit stage, send, :levels, :next)
      :send_odd(send, kind, order) => deliver(edit model, edit stage, send, kind, order)
      :mark => mark(edit model, edit stage)
      :forget => stage.forget_silent(at(model.ms))
      :wait(more_beats) => for _ in 0..=more_beats {
        start = model.ms
        model.ms = start + beat_ms / 2
        model.look(start)
        model.ms = start + beat_ms
      }
    }

    model.look(model.ms)
    status = stage.status(at(model.ms))
    match model.matching_since {
      some(since) if model.ms - since >= hold_ms => expect status == :ready(1)
      some(_) => expect status == :holding(1)
      none if model.saved.is_empty() => expect status == :unmarked
      none => expect status is :waiting(1, _)
    }
  }
}
