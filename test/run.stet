// Runs the built server on real sockets and with real signals, and at its largest sizes.
import codec
import exec
import net
import settings
import tasks
import unix

const universes = 1024
const senders = 16
const max_udp_size = 65_507
const max_argument_size = 131_071  // on Linux

// A full data packet, with every channel at `level`.
fn datagram(sender: Int, universe: Int, sequence: u8, level: u8) -> List<u8> {
  var bytes = hex("001000004153432d45312e3137000000726e00000004")
  bytes.grow_by(16, u8(sender))
  bytes.extend(hex("725800000002"))
  bytes.grow_by(64, 0)
  bytes.extend([100, 0, 0, sequence, 0])
  bytes.put_be16(u16(universe))
  bytes.extend(hex("720b02a100000001020100"))
  bytes.grow_by(512, level)
  bytes
}

fn hex(digits: Str) -> List<u8> { codec.from_hex(digits) else panic("that isn't hex") }

fn check_reply(reply: Str, allowed: [Str]) {
  if not allowed.any(text => reply == "{text}\n") {
    Log.line("expected {allowed.join(" or ")}, but got {reply}")
    panic("a reply was wrong")
  }
}

// The desks and the operator of one server.
type Rig {
  desk: net.Socket,
  operator: net.Conn,
  sender_count: Int,  // in each universe
  last_universe: Int = universes,
  sequence: u8 = 254,
}

fn Rig.new(port: net.Port, sender_count: Int = 1) -> Rig {
  :ok(desk) = Udp.connect("127.0.0.1", port) else panic("there's no UDP socket")
  Rig { desk, operator: net.connect("127.0.0.1", port), sender_count }
}

fn Rig.tell(self, command: Str) { @operator.add("{command}\n".bytes) }

fn Rig.reply(self) -> Text {
  (@operator.next() else panic("the server hung up")).utf8_lossy()
}

// The next reply has to be one of these lines.
fn Rig.expect_one_of(self, lines: [Str]) { check_reply(@reply(), lines) }

fn Rig.expect_reply(self, command: Str, expected: Str) {
  @tell(command)
  @expect_one_of([expected])
}

fn Rig.send(self, bytes: [u8]) {
  if Udp.write(@desk, bytes) is not :sent { panic("a datagram wasn't sent") }
}

// The next packet from the first sender in universe 1.
fn Rig.next_packet(edit self, level: u8) -> List<u8> {
  bytes = datagram(0, 1, @sequence, level)
  @sequence +%= 1
  bytes
}

// Each of these comes from a sender that there's no room for, so taking one would overload the set.
fn Rig.send_junk(self) {
  var bytes = datagram(senders, 1, 0, 0)
  for size in 0..bytes.size {
    @send(bytes[..size])
    if size % 32 == 0 { _ = tasks.sleep(1ms) }
  }

  for size in [1501, 9000, max_udp_size] {
    bytes.grow_to(size, 0)
    @send(bytes)
    _ = tasks.sleep(1ms)
  }
}

// Every sender sends to every universe, with pauses so that the server's socket doesn't overflow.
fn Rig.send_frame(edit self, level: u8) {
  for universe in 1..=@last_universe {
    for sender in 0..@sender_count { @send(datagram(sender, universe, @sequence, level)) }

    if (universe * @sender_count) % 64 == 0 { _ = tasks.sleep(1ms) }
  }

  @sequence +%= 1
}

// Datagrams can be lost, so this keeps sending as a desk does.
fn Rig.send_until(edit self, level: u8, status: Str) {
  for _ in 0..30 {
    @send_frame(level)
    @tell("status")
    if @reply() == "{status}\n" { return }
  }

  @expect_reply("status", status)
  panic("the status came too late")
}

fn start_server(port: net.Port, folder: Str = "data", ignored: Str? = none) -> exec.Child {
  program = Env.get("PROGRAM") else panic("PROGRAM isn't set")
  address = "127.0.0.1:{port}"
  var arguments: List<Text> = [
    "--sacn",
    address,
    "--control",
    address,
    "--hold",
    "200ms",
    "--data",
    folder,
  ]
  if ignored is some(list) { arguments.append(["--ignore", list]) }
  command = exec.any_program(program, arguments)
  :started(server) = exec.start(command, exec.Start { output: :pipe, error: :inherit })
    else panic("the server didn't start")
  if Exec.stream(server, :output)?.next() is none { panic("the server didn't listen") }
  server
}

// A new server takes no marks, and starts no hold, until it has had time to hear every sender.
fn wait_for_start() { _ = tasks.sleep(2500ms) }

fn stop_server(take server: exec.Child) {
  if exec.stop(server, :term, 10s) is not :exited(0) { panic("the server didn't stop cleanly") }
}

fn kill_server(take server: exec.Child) {
  if exec.stop(server, :kill, 10s) is not :killed(_) { panic("the server wasn't killed") }
}

fn signal(server: exec.Child, kind: unix.SignalKind) {
  if Exec.signal(server, kind, false) is not :done { panic("a signal wasn't sent") }
}

// Stalls the server while these datagrams arrive and then any command, and for `pause` after that.
fn Rig.stall(self, server: exec.Child, queued: [List<u8>], command: Str?, pause: Duration) {
  signal(server, :stop)
  for bytes in queued { @send(bytes) }
  if command is some(line) { @tell(line) }
  _ = tasks.sleep(pause)
  signal(server, :cont)
}

// This many packets at `level`, and then one that's brighter.
fn Rig.backlog(edit self, count: Int, level: u8) -> List<List<u8>> {
  List.filled_by(count + 1, i => @next_packet(if i < count { level } else { level + 1 }))
}

// No status or mark overlooks a change that's queued behind other packets.
fn check_change_behind_backlog(port: net.Port) {
  server = start_server(port, "backlog")
  var rig = Rig(port)
  wait_for_start()
  rig.send(rig.next_packet(10))
  _ = tasks.sleep(20ms)
  rig.expect_reply("mark", "marked 1")

  // Each mark saves the level that the next round's backlog has.
  for round in 0..=50 {
    (count, level, exposure) = (3 * round, u8(10 + 2 * round), round + 1)
    rig.stall(server, rig.backlog(count, level), "status", 20ms)
    rig.expect_one_of(["waiting {exposure} differs universe 1 channel 1"])

    rig.stall(server, rig.backlog(count, level + 1), "mark", 20ms)
    rig.expect_one_of(["marked {exposure + 1}"])
    _ = tasks.sleep(20ms)
    rig.tell("status")
    rig.expect_one_of(["holding {exposure + 1}", "ready {exposure + 1}"])
  }

  stop_server(server)
}

const oversized_rounds: [(Int, Str, Str)] = [
  (300, "status", "waiting 1 differs universe 1 channel 1"),
  (300, "mark", "marked 2"),
  (70, "status", "waiting 2 differs universe 1 channel 1"),
  (70, "mark", "marked 3"),
]

// Nor one that's queued behind a run of oversized datagrams.
fn check_change_behind_oversized(port: net.Port) {
  server = start_server(port, "oversized")
  var rig = Rig(port)
  wait_for_start()
  rig.send(rig.next_packet(200))
  rig.expect_reply("mark", "marked 1")

  for i, (count, command, expected) in oversized_rounds {
    _ = tasks.sleep(50ms)
    oversized = List.filled(count, List.filled(1501, u8(0)))
    rig.stall(server, oversized + [rig.next_packet(u8(7 + i))], command, 100ms)
    rig.expect_one_of([expected])
    if command == "mark" {
      _ = tasks.sleep(300ms)
      rig.expect_reply("status", expected.replace("marked", "ready"))
    }
  }

  stop_server(server)
}

// The desk dies during a stall that's long enough to count.
fn check_long_stall(port: net.Port) {
  server = start_server(port, "long-stall")
  var rig = Rig(port)
  wait_for_start()
  rig.send(rig.next_packet(200))
  rig.expect_reply("mark", "marked 1")

  rig.stall(server, [rig.next_packet(200)], none, 600ms)
  rig.expect_reply("status", "waiting 1 stalled")
  rig.expect_reply("mark anyway", "refused stalled")
  _ = tasks.sleep(2600ms)
  rig.expect_reply("status", "waiting 1 no-sender universe 1")
  stop_server(server)
}

// Returns all that the server sends before it closes the connection.
fn read_to_end(connection: net.Conn) -> Text {
  var bytes = List<u8>()
  while connection.next() is some(more) { bytes.extend(more) }
  bytes.utf8_lossy()
}

// One client closes its sending side, which a scene can't do, and one sends a bad line.
fn check_clients_that_leave(port: net.Port) {
  server = start_server(port, "clients")
  var rig = Rig(port)
  wait_for_start()
  rig.send(rig.next_packet(200))
  rig.expect_reply("mark", "marked 1")
  _ = tasks.sleep(300ms)

  watcher = net.connect("127.0.0.1", port)
  watcher.add(" pass\nwatch\n".bytes)
  Net.shutdown(watcher)
  check_reply(read_to_end(watcher), ["pass 1 exposure 1\nready 1"])

  stranger = net.connect("127.0.0.1", port)
  stranger.add("STATUS\n".bytes)
  check_reply(read_to_end(stranger), ["error unknown-command"])
  rig.expect_reply("status", "ready 1")
  stop_server(server)
}

// Fills the server with all the exposures that it keeps, each of every universe, and then cuts back
// as far as it can.
fn check_longest_cutback(port: net.Port) {
  first = start_server(port, "passes")
  var rig = Rig(port)
  wait_for_start()
  for _ in 0..3 { rig.send_frame(50) }
  for pass in 1..=8 {
    rig.expect_reply("pass {pass}", "pass {pass} unmarked")
    rig.send_frame(50)
    rig.expect_reply("mark", "marked {pass}")
  }

  rig.send_until(60, "waiting 8 differs universe 1 channel 1")
  for _ in 0..3 { rig.send_frame(60) }
  for number in 9..=120 {
    rig.send_frame(60)
    if number == 120 { rig.expect_reply("pass 1", "pass 1 exposure 1") }
    rig.expect_reply("mark", "marked {number}")
  }

  kill_server(first)

  second = start_server(port, "passes")
  rig = Rig(port)
  rig.expect_reply("pass", "pass 1 exposure 120")
  rig.expect_reply("cutback 19", "refused too-far")
  rig.expect_reply("cutback 20", "back-to 20")
  wait_for_start()
  rig.send_until(50, "ready 1")
  rig.expect_reply("pass 8", "pass 8 exposure 20")
  rig.send_until(60, "ready 20")
  rig.expect_reply("mark", "marked 121")
  stop_server(second)
}

// Ignores every channel that's sent but the very last, and fills the argument with other universes.
fn check_longest_list(port: net.Port) {
  var list = "{universes}/1-511"
  for universe in 1..=63_999 {
    item = ",{universe}/1-512"
    if universe != universes and list.size + item.size <= max_argument_size { list.add(item) }
  }

  first = start_server(port, "ignored", list)
  var rig = Rig(port)
  wait_for_start()
  for _ in 0..3 { rig.send_frame(50) }
  rig.expect_reply("mark", "marked 1")
  rig.send_until(60, "waiting 1 differs universe {universes} channel 512")
  rig.send_until(50, "ready 1")
  rig.last_universe -= 1
  rig.send_frame(255)
  rig.expect_reply("status", "ready 1")
  stop_server(first)

  second = start_server(port, "ignored")
  rig = Rig(port)
  wait_for_start()
  rig.send_until(255, "waiting 1 differs universe 1 channel 1")
  rig.send_until(50, "ready 1")
  stop_server(second)
}

// With as many universes and senders as there's room for, an exposure outlasts a stop and a kill,
// junk has no effect, and a universe can be struck.
fn check_largest_set(port: net.Port) {
  first = start_server(port)
  var rig = Rig(port, senders)
  wait_for_start()
  for _ in 0..3 { rig.send_frame(200) }
  rig.expect_reply("mark", "marked 1")
  rig.send_until(201, "waiting 1 differs universe 1 channel 1")
  rig.send_until(200, "ready 1")
  stop_server(first)

  second = start_server(port)
  rig = Rig(port, senders)
  rig.send_until(200, "ready 1")
  rig.send_junk()
  rig.expect_reply("mark", "marked 2")
  kill_server(second)

  third = start_server(port)
  rig = Rig(port, senders)
  rig.send_until(200, "ready 2")
  rig.last_universe -= 1
  rig.send_until(200, "waiting 2 no-sender universe {universes}")
  rig.expect_reply("mark", "refused no-sender universe {universes}")
  rig.expect_reply("mark anyway", "marked 3")
  rig.send_until(200, "ready 3")
  stop_server(third)
}

fn main() {
  port = settings.port("PORT") else panic("PORT isn't set")
  check_change_behind_backlog(port)
  check_change_behind_oversized(port)
  check_long_stall(port)
  check_clients_that_leave(port)
  check_longest_cutback(port)
  check_longest_list(port)
  check_largest_set(port)
}
