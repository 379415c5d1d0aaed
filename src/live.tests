// Runs the task that reads the socket on a fake machine, whose socket behaves as a real one may.
import fake_net
import net { fake_sender }
import system { Disks, FakeDisk, FakeEnv }
import ./samples { lit }
import ./wire { datagram }

data Arrival { at: Duration, bytes: List<u8> }

type FakeMachine { started_at: MonotonicTime, arrivals: List<Arrival>, next: Size = 0 }

shared port Machine = FakeMachine { dequeue }

fn FakeMachine.dequeue(edit self) -> List<u8>? {
  arrival = try @arrivals.get(@next)
  if @started_at + arrival.at > Clock.monotonic() { return none }
  @next += 1
  arrival.bytes
}

// Datagrams wait in this socket's queue until a check reads them.
data FakeSocket {}

FakeSocket is Udp {
  forward listen, connect, connect_public, write, write_all, send, send_public
  forward receive, reply, reply_all, close

  // Like the real one, this gives up once it has dropped many in a row.
  fn receive_now(
    self,
    _socket: net.Socket,
    edit into: List<u8>,
    max_bytes: Int,
  ) -> Udp.receive_now {
    for _ in 0..32 {
      bytes = Machine.dequeue() else return :empty
      if bytes.size <= max_bytes {
        into.extend(bytes)
        return :ok(bytes.size, fake_sender([127, 0, 0, 1], 5568))
      }
    }

    :empty
  }
}

with fake_net, Fs, Disk, Disks, FileInfo, FileControl = FakeDisk.new(), Env = FakeEnv.new()

// What an operator gets for `mark` or `status`.
type Outcome = marked(Look) | refused(Obstacle) | told(Status)

fn obey(is_mark: Bool) -> Outcome {
  if not is_mark {
    return :told(fresh_status() else panic("nothing cancels it"))
  }

  _ = mark(:anyway) catch Obstacle(obstacle) { return :refused(obstacle) }
  :marked(database.state().target()?.look else panic("it was marked"))
}

// The lights are marked 3 s after startup, with no hold time. Returns the outcome of a command that
// comes a second later.
fn outcome(arrivals: [Arrival], is_mark: Bool) -> Outcome {
  machine = FakeMachine {
    started_at: Clock.monotonic(),
    arrivals: arrivals.sorted_by(arrival => arrival.at),
  }

  with saved_state.Store = database.open_in("data"), Machine = take machine, Udp = FakeSocket {} {
    socket = net.listen_udp("127.0.0.1", 5568)
    with Live = restore(0s, 0, ChannelSet()), Posted = Notice() {
      tasks.cancel_when(
        () => {
          _ = tasks.sleep(3s)
          expect mark(:whole_set) == 1
          _ = tasks.sleep(1005ms)
          obey(is_mark)
        },
        () => run(socket),
      )
    }
  }
}

fn look_at(level: u8) -> Look { Map.of_pairs([(1, lit(level))]) }

// A run of datagrams that have to be dropped. Those of over 1,500 bytes begin with a stop.
table Junk  | size: Int {
  empty     | 0
  cut_short | 126
  oversized | 1501
  jumbo     | 9000
  largest   | 65_527
}

type Runs = List<(Junk, u8)> where it.size <= 4

test "no status or mark overlooks a change, whatever is queued ahead of it" (
  runs: Runs,
  is_mark: Bool,
) {
  var arrivals: List<Arrival> = [Arrival { at: 2900ms, bytes: datagram(0, [200]) }]
  for (junk, count) in runs {
    var bytes = datagram(9, [0], options: wire.stopping)
    bytes.grow_to(junk.size, 0)
    bytes.truncate(junk.size)
    arrivals.grow_by(count, Arrival { at: 4003ms, bytes })
  }

  arrivals.push(Arrival { at: 4003ms, bytes: datagram(1, [7]) })
  expect outcome(arrivals, is_mark)
    == if is_mark { :marked(look_at(7)) } else { :told(:waiting(1, :mismatch(1, :differs(1)))) }
}
