// Runs the task that reads the socket on a fake machine. Its socket behaves as a real one may, and
// it can stall at any step.
import fake_net
import net { fake_sender }
import sim
import system { Disks, FakeDisk, FakeEnv }
import ./channels { ChannelSet }
import ./commands { fresh_status, mark }
import ./inbox { max_backlog }
import ./notice { Notice }
import ./samples { look_at }
import ./stage { Look, LookRefusal, Status }
import ./wire { datagram }

// Times are in milliseconds from startup. The lights are marked at 3 s, and there's no hold time.
const marked_at = 3000
const cue_at = 4005  // between two ticks

data Arrival { ms: Int, bytes: List<u8> }

// It begins this many steps after the cue. A step is a reading of the clock or the socket.
data Stall { steps: Int, ms: Int }

type FakeMachine {
  started_at: Int,
  arrivals: List<Arrival>,
  stall: Stall?,
  next: Size = 0,
  steps: Int = 0,
  stalled_ms: Int = 0,
  resumed_at: Int? = none,
}

shared port Machine = FakeMachine { ms, step, dequeue, resumed }

// A stall is a jump of the machine's clock, in which no task runs and datagrams still arrive.
fn FakeMachine.ms(self) -> Int { Sim.now() - @started_at + @stalled_ms }

fn FakeMachine.resumed(self) -> Int? { @resumed_at }

// Returns how long the machine has been stalled for in all.
fn FakeMachine.step(edit self) -> Duration {
  if @ms() >= cue_at {
    if @stall is some(stall) and stall.steps == @steps {
      @stalled_ms = stall.ms
      @resumed_at = @ms()
    }

    @steps += 1
  }

  Duration.from_ms(@stalled_ms)
}

fn FakeMachine.dequeue(edit self) -> List<u8>? {
  arrival = try @arrivals.get(@next)
  if arrival.ms > @ms() { return none }
  @next += 1
  arrival.bytes
}

data StallingClock {}

StallingClock is Clock {
  forward now, monotonic_micros

  fn monotonic(self) -> MonotonicTime { Clock.monotonic() + Machine.step() }
}

// Datagrams wait in this socket's queue until a check reads them.
data FakeSocket {}

FakeSocket is Udp {
  forward listen, connect, connect_public, write, write_all, send, send_public
  forward receive, reply, reply_all, close

  // Like the real one, this gives up once it has dropped many in a row.
  fn receive_now(
    self,
    _socket: net.Socket,
    edit into: List<u8>,
    max_bytes: Int,
  ) -> Udp.receive_now {
    _ = Machine.step()
    for _ in 0..32 {
      bytes = Machine.dequeue() else return :empty
      if bytes.size <= max_bytes {
        into.extend(bytes)
        return :ok(bytes.size, fake_sender([127, 0, 0, 1], 5568))
      }
    }

    :empty
  }
}

with fake_net, Fs, Disk, Disks, FileInfo, FileControl = FakeDisk.new(), Env = FakeEnv.new()

type Outcome = marked(Look) | refused(LookRefusal) | told(Status)

// An operator sends `mark anyway` or `status` at this time, or else after the reply before it.
data Ask { ms: Int, is_mark: Bool }
data Reply { asked_at: Int, given_at: Int, outcome: Outcome }
data Run { replies: List<Reply>, resumed_at: Int? }

fn obey(is_mark: Bool) -> Outcome {
  if not is_mark {
    return :told(fresh_status() else panic("nothing cancels it"))
  }

  _ = mark(:anyway) catch LookRefusal(refusal) { return :refused(refusal) }
  :marked(database.state().target()?.look else panic("it was marked"))
}

fn sleep_until(ms: Int) {
  if ms > Machine.ms() { _ = tasks.sleep(Duration.from_ms(ms - Machine.ms())) }
}

fn operate(asks: [Ask]) -> Run {
  sleep_until(marked_at)
  expect mark(:whole_set) == 1
  replies = asks.map(ask => {
    sleep_until(ask.ms)
    asked_at = Machine.ms()
    outcome = obey(ask.is_mark)
    Reply { asked_at, given_at: Machine.ms(), outcome }
  })

  Run { replies, resumed_at: Machine.resumed() }
}

fn run_machine(arrivals: [Arrival], stall: Stall?, asks: [Ask]) -> Run {
  in_order = arrivals.sorted_by(arrival => arrival.ms)
  with Machine = FakeMachine { started_at: Sim.now(), arrivals: in_order, stall },
      Udp = FakeSocket {},
      Clock = StallingClock {},
      saved_state.Store = database.open_in("data") {
    closed_at = Clock.monotonic()
    socket = net.listen_udp("127.0.0.1", 5568)
    with Live = live.restore(0s, 0, ChannelSet(), closed_at), Posted = Notice() {
      tasks.cancel_when(() => operate(asks), () => run(socket))
    }
  }
}

const differs: Status = :waiting(1, :mismatch(1, :differs(1)))

// A run of datagrams that have to be dropped. Those of over 1,500 bytes begin with a stop.
table Junk  | size: Int {
  empty     | 0
  cut_short | 126
  oversized | 1501
  jumbo     | 9000
  largest   | 65_527
}

type Runs = List<(Junk, u8)> where it.size <= 4

test "no status or mark overlooks a change, whatever is queued ahead of it" (
  runs: Runs,
  is_mark: Bool,
) {
  var arrivals: List<Arrival> = [Arrival { ms: 2900, bytes: datagram(0, [200]) }]
  for (junk, count) in runs {
    var bytes = datagram(9, [0], options: wire.stopping)
    bytes.grow_to(junk.size, 0)
    bytes.truncate(junk.size)
    arrivals.grow_by(count, Arrival { ms: cue_at - 1, bytes })
  }

  arrivals.push(Arrival { ms: cue_at - 1, bytes: datagram(1, [7]) })
  expect run_machine(arrivals, none, [Ask { ms: cue_at, is_mark }]).replies[0].outcome
    == if is_mark { :marked(look_at(7)) } else { :told(differs) }
}

// The main desk is at level 200, and sends this often up to its last packet.
fn main_desk(every_ms: Int, last_at: Int, universe: u16 = 1) -> List<Arrival> {
  count = last_at / every_ms + 1
  List.filled_by(count, i => Arrival {
    ms: last_at - (count - 1 - i) * every_ms,
    bytes: datagram(u8.wrap(i), [200], universe: universe, priority: 150),
  })
}

// The backup is at level 50, and sends ten times a second for 20 s.
fn backup_desk(universe: u16 = 1) -> List<Arrival> {
  List.filled_by(200, i => Arrival {
    ms: 100 * i,
    bytes: datagram(u8(i), [50], sender: 2, universe: universe),
  })
}

type Steps = Int where 0 <= it <= 40
type LongStall = Int where 501 <= it <= 11_000
type Percent = Int where 0 <= it <= 100

test "after a long stall, nothing is called ready or marked until a desk that died in it has timed out" (
  steps: Steps,
  length: LongStall,
  dies_at: Percent,
  is_mark: Bool,
) {
  arrivals = main_desk(100, cue_at + length * dies_at / 100) + backup_desk()
  asks = List.filled_by((length + 3500) / 150, i => Ask { ms: cue_at + 150 * i, is_mark })
  Run { replies, resumed_at } = run_machine(arrivals, Stall { steps, ms: length }, asks)
  resumed = resumed_at else panic("it stalled")
  for reply in replies {
    if reply.given_at > resumed + 2520 {
      expect reply.outcome == if is_mark { :marked(look_at(50)) } else { :told(differs) }
    } else if is_mark and reply.asked_at < resumed {
      // Its levels may have been taken before the stall.
      expect reply.outcome is :refused(_) or reply.outcome == :marked(look_at(200))
    } else if resumed <= reply.given_at <= resumed + 2500 {
      expect reply.outcome is :refused(_) | :told(:waiting(_, _))
    }
  }
}

test "a stall partway through a mark doesn't make it save the backup" {
  // The main desk's latest frame is 0.7 s before the cue.
  arrivals = List
    .filled_by(32, i => u16(i + 1))
    .flat_map(universe => main_desk(900, cue_at - 700 + 9000, universe) + backup_desk(universe))
  asks = [Ask { ms: cue_at, is_mark: true }, Ask { ms: cue_at + 6100, is_mark: false }]
  replies = run_machine(arrivals, Stall { steps: each(0..16), ms: 2100 }, asks).replies
  is_refused = replies[0].outcome == :refused(:stalled)
  expect is_refused or replies[0].outcome == :marked(look_at(200, 32))
  expect replies[1].outcome == :told(:ready(if is_refused { 1 } else { 2 }))
}

type AnyStall = Int where 1 <= it <= 3000
type Period = Int where 100 <= it <= 2500

test "wherever a stall falls, a mark has the levels in control of every live universe, or is refused" (
  length: AnyStall,
  period: Period,
  due_at: Percent,
  has_backup: Bool,
  is_flooded: Bool,
) {
  // In universe 2, one of the main desk's packets is due during the stall.
  due = cue_at + 1 + min(length - 1, period) * due_at / 100
  var arrivals = main_desk(100, 9000) + main_desk(period, due + 9000 / period * period, 2)
  if has_backup { arrivals += backup_desk(2) }

  // In a flood, the stall falls near the end of a check that never finds the queue empty.
  var stall = Stall { steps: each(0..16), ms: length }
  if is_flooded {
    arrivals.grow_by(max_backlog, Arrival { ms: cue_at, bytes: [] })
    stall.steps += 2 * max_backlog - 10
  }

  outcome = run_machine(arrivals, stall, [Ask { ms: cue_at, is_mark: true }]).replies[0].outcome
  may_refuse = length > 480 or is_flooded
  expect outcome == :marked(look_at(200, 2)) or (may_refuse and outcome == :refused(:stalled))
}

test "a flood only refuses a mark if a desk may have timed out with a packet in the queue" {
  period = each(900, 2400)
  flood = List.filled(max_backlog, Arrival { ms: cue_at, bytes: [] })
  arrivals = main_desk(period, cue_at + 50 + period) + backup_desk() + flood
  asks = [Ask { ms: cue_at, is_mark: true }; 2]
  replies = run_machine(arrivals, Stall { steps: 2 * max_backlog - 10, ms: 300 }, asks).replies
  expect replies[0].outcome
    == if period == 900 { :marked(look_at(200)) } else { :refused(:stalled) }
  expect replies[1].outcome == :marked(look_at(200))
}
