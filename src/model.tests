// Compares Stage with a slow model of SPEC.md. The model keeps every packet, counts without
// wrapping, and looks at the lights at every moment.
import ./channels { ChannelSet }
import ./packet { Content, Priority }
import ./samples { at, lit, packet_with }
import ./saved { MissingUniverse, Scope, check_scope }
import ./stage { Exposure, Stage }

// Things happen on whole beats, and the model also looks halfway between them.
const beat_ms = 500
const timeout_ms = 2500

type Few = u8 where it <= 2
type Kind = levels | stop | alternate | preview

// How far a packet's number is from its sender's newest.
table Order    | step: Int {
  next         | 1
  after_a_loss | 127
  repeated     | 0
  late         | -1
  fairly_late  | -19
  far_behind   | -20
  very_late    | -128
}

data Send { sender: Few, is_second_universe: Bool, is_high: Bool, level: Few }
type Step = send(Send) | send_odd(Send, Kind, Order) | wait(Few) | stall(Few) | mark(Scope) | forget
data Ignored { is_second_universe: Bool, is_lit_channel: Bool }  // Only channel 1 is ever lit.
data Heard { send: Send, kind: Kind, count: Int, ms: Int }

// A packet that was behind, and may belong to a new count. Its sender's old or new levels may be at
// the high priority.
data Stray {
  heard: Heard,
  may_be_high: Bool,
  has_been_far: Bool,
  has_gone_on: Bool,
  has_gone_on_from_far: Bool,
}

type Model {
  tolerance: Int,
  ignored: List<Text>,  // as in "1/2"
  listening_since: Int,
  ms: Int = 0,
  heard: List<Heard> = [],
  strays: List<Stray> = [],
  marks: Int = 0,
  saved: Map<Int, Int> = Map(),
  matching_since: Int? = none,
  resumed_at: Int? = none,  // after the latest stall
}

fn Send.universe(self) -> Int {
  if @is_second_universe { 2 } else { 1 }
}

fn Ignored.item(self) -> Text {
  "{if @is_second_universe { 2 } else { 1 }}/{if @is_lit_channel { 1 } else { 2 }}"
}

fn Model.recent(self, universe: Int, sender: Int) -> List<Heard> {
  @heard.filter(heard => heard.is_from(universe, sender) and @ms - heard.ms <= timeout_ms)
}

fn Model.asking(self, universe: Int, sender: Int) -> Send? {
  recent = @recent(universe, sender)
  latest = try recent.last_where(heard => heard.kind is :levels | :stop)
  if latest.kind is :levels { latest.send } else { none }
}

fn Model.live(self, universe: Int) -> List<Send> {
  [0, 1, 2].filter_map(sender => @asking(universe, sender))
}

fn Heard.is_from(self, universe: Int, sender: Int) -> Bool {
  @send.universe() == universe and @send.sender == sender
}

fn Model.stray(self, universe: Int, sender: Int) -> Stray? {
  try @strays.last_where(stray => {
    stray.heard.is_from(universe, sender) and @ms - stray.heard.ms <= timeout_ms
  })
}

fn Model.is_out_of_step(self, universe: Int) -> Bool {
  has_high = @live(universe).any(send => send.is_high)
  [0, 1, 2].any(sender => {
    stray = @stray(universe, sender) else return false
    has_timed_out = not @recent(universe, sender).any(heard => heard.kind is :levels)
    (stray.has_gone_on_from_far or (stray.has_gone_on and has_timed_out))
      and (stray.may_be_high or not has_high)
  })
}

fn Model.hear_behind(edit self, heard: Heard, order: Order) {
  (universe, sender) = (heard.send.universe(), Int(heard.send.sender))
  last = @stray(universe, sender)
  goes_on = last is some(stray) and 1 <= (heard.count - stray.heard.count).floor_mod(256) <= 127
  if heard.kind is :preview or (order is :repeated and not goes_on) { return }
  is_far = order.step <= -20
  may_be_high = @asking(universe, sender)?.is_high == true
    or (heard.kind is not :stop and heard.send.is_high)
    or ((heard.kind is :alternate or not (goes_on or is_far)) and last?.may_be_high == true)
  was_far = last?.has_been_far == true
  @strays.push(Stray {
    heard,
    may_be_high,
    has_been_far: is_far or was_far,
    has_gone_on: goes_on or last?.has_gone_on == true,
    has_gone_on_from_far: (goes_on and was_far) or last?.has_gone_on_from_far == true,
  })
}

// The different levels that the senders in control are asking for.
fn Model.levels(self, universe: Int) -> List<Int> {
  live = @live(universe)
  has_high = live.any(send => send.is_high)
  Set.of(live.filter(send => send.is_high == has_high).map(send => Int(send.level))).keys()
}

fn Model.is_stalled(self) -> Bool { @resumed_at is some(ms) and @ms - ms <= 2500 }

// If the lights have only now come to match, they've matched from `since` on.
fn Model.look(edit self, since: Int) {
  matches = [1, 2].all(universe => match @levels(universe) {
    _ if @is_out_of_step(universe) => false
    [] => not @saved.has(universe)
    [_] if @ignored.has("{universe}/1") => true
    [level] => (level - (@saved.get(universe) else 0)).abs() <= @tolerance
    else => false
  })

  @matching_since = if matches and not @saved.is_empty() and not @is_stalled() {
    @matching_since else since
  } else {
    none
  }
}

fn deliver(edit model: Model, edit stage: Stage, send: Send, kind: Kind, order: Order) {
  newest = model.recent(send.universe(), send.sender).map(heard => heard.count).max()
  count = (newest else 254) + order.step
  heard = Heard { send, kind, count, ms: model.ms }
  if newest is none or order.step > 0 {
    model.heard.push(heard)
    if kind is :levels | :stop {
      model.strays.retain(stray => not stray.heard.is_from(send.universe(), send.sender))
    }
  } else {
    model.hear_behind(heard, order)
  }

  priority: Priority = if send.is_high { 200 } else { 0 }
  content: Content = match kind {
    :levels => :levels(priority, lit(send.level))
    :stop => :stop
    :alternate => :alternate(priority)
    :preview => :preview
  }

  stage.receive(packet_with(u8.wrap(count), content, send.sender, send.universe()), at(model.ms))
}

fn mark(edit model: Model, edit stage: Stage, edit latest: Exposure?, scope: Scope) {
  is_starting = model.ms - model.listening_since < 2500
  expect stage.is_starting(at(model.ms)) == is_starting
  if is_starting { return }
  if model.is_stalled() {
    expect stage.look(at(model.ms)) fails :stalled
    return
  }

  counts = [1, 2].map(universe => model.levels(universe).size)
  if counts.max() != 1 or [1, 2].any(universe => model.is_out_of_step(universe)) {
    expect stage.look(at(model.ms)) fails _
    return
  }

  look = stage.look(at(model.ms))
  dead = model.saved.keys().first_where(universe => model.levels(universe).is_empty())
  if scope is :whole_set and dead is some(universe) {
    expect check_scope(latest, look, scope) fails MissingUniverse(missing)
      and missing.id == universe
    return
  }

  check_scope(latest, look, scope)
  model.marks += 1
  exposure = Exposure { number: model.marks, look }
  stage.adopt(exposure, 0, at(model.ms))
  latest = exposure
  model.matching_since = none
  model.saved.clear()
  for universe in [1, 2] {
    for level in model.levels(universe) { model.saved[universe] = level }
  }
}

test "a Stage agrees with the model" (
  steps: List<Step>,
  hold_beats: Few,
  start_beats: Few,
  is_exact: Bool,
  ignored: (Ignored?, Ignored?),
) {
  hold_ms = beat_ms * Int(hold_beats)
  tolerance: u8 = if is_exact { 0 } else { 1 }
  listening_since = beat_ms * Int(start_beats) - 2500
  items = [ignored.0, ignored.1].filter_map(channel => channel?.item())
  listed = if items.is_empty() {
    ChannelSet()
  } else {
    channels.parse(items.join(",")) else panic("the list is good")
  }

  var model = Model { tolerance, ignored: items, listening_since }
  var stage = Stage(Duration.from_ms(hold_ms), tolerance, at(listening_since), listed)
  for ms in listening_since..=0 by beat_ms { stage.attend(at(ms), at(ms), Moment.epoch()) }
  var latest: Exposure? = none
  for step in steps {
    match step {
      :send(send) => deliver(edit model, edit stage, send, :levels, :next)
      :send_odd(send, kind, order) => deliver(edit model, edit stage, send, kind, order)
      :mark(scope) => mark(edit model, edit stage, edit latest, scope)
      :forget => stage.forget_silent(at(model.ms))
      :wait(more_beats) => for _ in 0..=more_beats {
        start = model.ms
        model.ms = start + beat_ms / 2
        model.look(start)
        model.ms = start + beat_ms
        stage.attend(at(model.ms), at(model.ms), Moment.epoch())
      }
      :stall(more_beats) => {
        model.ms += beat_ms * (2 + Int(more_beats))
        model.resumed_at = model.ms
        stage.attend(at(model.ms), at(model.ms), Moment.epoch())
      }
    }

    model.look(model.ms)
    status = stage.status(at(model.ms))
    match model.matching_since {
      some(since) if model.ms - since >= hold_ms => expect status == :ready(model.marks)
      some(_) => expect status == :holding(model.marks)
      none if model.saved.is_empty() => expect status == :unmarked
      none if model.is_stalled() => expect status == :waiting(model.marks, :stalled)
      none => expect status is :waiting(number, _) and number == model.marks
    }
  }
}
