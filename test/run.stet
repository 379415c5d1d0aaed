// Runs the built server on real sockets, with as many universes and senders as it has room for,
// with datagrams from the shortest to the longest, with stalls, with the longest cutback, and with
// the longest list of ignored channels.
import codec
import exec
import net
import settings
import tasks
import unix

const universes = 1024
const senders = 16
const max_udp_size = 65_507
const max_argument_size = 131_071  // on Linux

// A full data packet, with every channel at `level`.
fn datagram(sender: Int, universe: Int, sequence: u8, level: u8) -> List<u8> {
  var bytes = hex("001000004153432d45312e3137000000726e00000004")
  bytes.grow_by(16, u8(sender))
  bytes.extend(hex("725800000002"))
  bytes.grow_by(64, 0)
  bytes.extend([100, 0, 0, sequence, 0])
  bytes.put_be16(u16(universe))
  bytes.extend(hex("720b02a100000001020100"))
  bytes.grow_by(512, level)
  bytes
}

fn hex(digits: Str) -> List<u8> { codec.from_hex(digits) else panic("that isn't hex") }

type Rig {
  desk: net.Socket,
  operator: net.Conn,
  sequence: u8 = 254,
  last_universe: Int = universes,
  sender_count: Int = senders,
}

fn Rig.new(port: net.Port) -> Rig {
  :ok(desk) = Udp.connect("127.0.0.1", port) else panic("there's no UDP socket")
  Rig { desk, operator: net.connect("127.0.0.1", port) }
}

fn Rig.ask(self, command: Str) -> Text {
  @operator.add("{command}\n".bytes)
  @reply()
}

fn Rig.reply(self) -> Text {
  (@operator.next() else panic("the server hung up")).utf8_lossy()
}

fn Rig.send(self, bytes: [u8]) {
  if Udp.write(@desk, bytes) is not :sent { panic("a datagram wasn't sent") }
}

// Each of these comes from a sender that there's no room for, so taking one would overload the set.
fn Rig.send_junk(self) {
  var bytes = datagram(senders, 1, 0, 0)
  for size in 0..bytes.size {
    @send(bytes[..size])
    if size % 32 == 0 { _ = tasks.sleep(1ms) }
  }

  for size in [1501, 9000, max_udp_size] {
    bytes.grow_to(size, 0)
    @send(bytes)
    _ = tasks.sleep(1ms)
  }
}

// Every sender sends to every universe, with pauses so that the server's socket doesn't overflow.
fn Rig.send_frame(edit self, level: u8) {
  for universe in 1..=@last_universe {
    for sender in 0..@sender_count { @send(datagram(sender, universe, @sequence, level)) }

    if (universe * @sender_count) % 64 == 0 { _ = tasks.sleep(1ms) }
  }

  @sequence +%= 1
}

// Datagrams can be lost, so this keeps sending as a desk does.
fn Rig.send_until(edit self, level: u8, expected: Str) {
  for _ in 0..30 {
    @send_frame(level)
    if @ask("status") == expected { return }
  }

  Log.line("expected {expected}, but got {@ask("status")}")
  panic("the status was wrong")
}

fn start_server(port: net.Port, folder: Str = "data", ignored: Str? = none) -> exec.Child {
  program = Env.get("PROGRAM") else panic("PROGRAM isn't set")
  address = "127.0.0.1:{port}"
  var arguments: List<Text> = [
    "--sacn",
    address,
    "--control",
    address,
    "--hold",
    "200ms",
    "--data",
    folder,
  ]
  if ignored is some(list) { arguments.append(["--ignore", list]) }
  command = exec.any_program(program, arguments)
  :started(server) = exec.start(command, exec.Start { output: :pipe, error: :inherit })
    else panic("the server didn't start")
  if Exec.stream(server, :output)?.next() is none { panic("the server didn't listen") }
  server
}

// A new server takes no marks, and starts no hold, until it has had time to hear every sender.
fn wait_for_start() { _ = tasks.sleep(2500ms) }

fn stop_server(take server: exec.Child) {
  if exec.stop(server, :term, 10s) is not :exited(0) { panic("the server didn't stop cleanly") }
}

fn signal(server: exec.Child, kind: unix.SignalKind) {
  if Exec.signal(server, kind, false) is not :done { panic("a signal wasn't sent") }
}

// Stalls the server while `backlog` packets at `level` arrive, then one that's brighter, and then a
// command. Returns the reply.
fn Rig.ask_in_stall(edit self, server: exec.Child, backlog: Int, level: u8, command: Str) -> Text {
  signal(server, :stop)
  for i in 0..=backlog {
    @send(datagram(0, 1, @sequence, if i < backlog { level } else { level + 1 }))
    @sequence +%= 1
  }

  @operator.add("{command}\n".bytes)
  _ = tasks.sleep(20ms)
  signal(server, :cont)
  @reply()
}

fn check_stalls(port: net.Port) {
  server = start_server(port, "stalls")
  var rig = Rig(port)
  wait_for_start()
  rig.send(datagram(0, 1, rig.sequence - 1, 10))
  _ = tasks.sleep(20ms)
  if rig.ask("mark") != "marked 1\n" { panic("the mark failed") }

  // Each mark saves the level that the next round's backlog has.
  for round in 0..=50 {
    backlog = 3 * round
    level = u8(10 + 2 * round)
    status = rig.ask_in_stall(server, backlog, level, "status")
    if status != "waiting {round + 1} differs universe 1 channel 1\n" {
      Log.line("after a backlog of {backlog}, got {status}")
      panic("the status overlooked a packet that had arrived")
    }

    reply = rig.ask_in_stall(server, backlog, level + 1, "mark")
    if reply != "marked {round + 2}\n" { panic("the mark failed") }
    _ = tasks.sleep(20ms)
    status_after = rig.ask("status")
    if status_after != "holding {round + 2}\n" and status_after != "ready {round + 2}\n" {
      Log.line("after a backlog of {backlog}, got {status_after}")
      panic("the mark overlooked a packet that had arrived")
    }
  }

  stop_server(server)
}

fn Rig.expect_reply(self, command: Str, expected: Str) {
  reply = @ask(command)
  if reply != "{expected}\n" {
    Log.line("expected {expected} for {command}, but got {reply}")
    panic("a reply was wrong")
  }
}

const oversized_rounds: [(Int, Str, Str)] = [
  (300, "status", "waiting 1 differs universe 1 channel 1"),
  (300, "mark", "marked 2"),
  (70, "status", "waiting 2 differs universe 1 channel 1"),
  (70, "mark", "marked 3"),
]

// In a short stall, a change is queued behind a run of oversized datagrams.
fn check_oversized_runs(port: net.Port) {
  server = start_server(port, "oversized")
  var rig = Rig(port)
  wait_for_start()
  rig.send(datagram(0, 1, 0, 200))
  rig.expect_reply("mark", "marked 1")

  for i, (count, command, expected) in oversized_rounds {
    _ = tasks.sleep(50ms)
    signal(server, :stop)
    for _ in 0..count { rig.send([0; 1501]) }
    rig.send(datagram(0, 1, u8(i + 1), u8(7 + i)))
    rig.operator.add("{command}\n".bytes)
    _ = tasks.sleep(100ms)
    signal(server, :cont)
    if rig.reply() != "{expected}\n" { panic("oversized datagrams hid a change") }
    if command == "mark" {
      _ = tasks.sleep(300ms)
      rig.expect_reply("status", expected.replace("marked", "ready"))
    }
  }

  stop_server(server)
}

// The desk dies during a stall that's long enough to count.
fn check_long_stall(port: net.Port) {
  server = start_server(port, "long-stall")
  rig = Rig(port)
  wait_for_start()
  rig.send(datagram(0, 1, 0, 200))
  rig.expect_reply("mark", "marked 1")

  signal(server, :stop)
  rig.send(datagram(0, 1, 1, 200))
  _ = tasks.sleep(600ms)
  signal(server, :cont)
  rig.expect_reply("status", "waiting 1 stalled")
  rig.expect_reply("mark anyway", "refused stalled")
  _ = tasks.sleep(2600ms)
  rig.expect_reply("status", "waiting 1 no-sender universe 1")
  stop_server(server)
}

// Fills the server with all the exposures that it keeps, each of every universe, and then cuts back
// as far as it can.
fn check_longest_cutback(port: net.Port) {
  first = start_server(port, "passes")
  var rig = Rig(port)
  rig.sender_count = 1
  wait_for_start()
  for _ in 0..3 { rig.send_frame(50) }
  for pass in 1..=8 {
    rig.expect_reply("pass {pass}", "pass {pass} unmarked")
    rig.send_frame(50)
    rig.expect_reply("mark", "marked {pass}")
  }

  rig.send_until(60, "waiting 8 differs universe 1 channel 1\n")
  for _ in 0..3 { rig.send_frame(60) }
  for number in 9..=120 {
    rig.send_frame(60)
    if number == 120 { rig.expect_reply("pass 1", "pass 1 exposure 1") }
    rig.expect_reply("mark", "marked {number}")
  }

  if exec.stop(first, :kill, 10s) is not :killed(_) { panic("the server wasn't killed") }

  second = start_server(port, "passes")
  rig = Rig(port)
  rig.sender_count = 1
  rig.expect_reply("pass", "pass 1 exposure 120")
  rig.expect_reply("cutback 19", "refused too-far")
  rig.expect_reply("cutback 20", "back-to 20")
  wait_for_start()
  rig.send_until(50, "ready 1\n")
  rig.expect_reply("pass 8", "pass 8 exposure 20")
  rig.send_until(60, "ready 20\n")
  rig.expect_reply("mark", "marked 121")
  stop_server(second)
}

// Ignores every channel that's sent but the very last, and fills the argument with other universes.
fn check_longest_list(port: net.Port) {
  var list = "{universes}/1-511"
  for universe in 1..=63_999 {
    item = ",{universe}/1-512"
    if universe != universes and list.size + item.size <= max_argument_size { list.add(item) }
  }

  first = start_server(port, "ignored", list)
  var rig = Rig(port)
  rig.sender_count = 1
  wait_for_start()
  for _ in 0..3 { rig.send_frame(50) }
  rig.expect_reply("mark", "marked 1")
  rig.send_until(60, "waiting 1 differs universe {universes} channel 512\n")
  rig.send_until(50, "ready 1\n")
  rig.last_universe -= 1
  rig.send_frame(255)
  rig.expect_reply("status", "ready 1")
  stop_server(first)

  second = start_server(port, "ignored")
  rig = Rig(port)
  rig.sender_count = 1
  wait_for_start()
  rig.send_until(255, "waiting 1 differs universe 1 channel 1\n")
  rig.send_until(50, "ready 1\n")
  stop_server(second)
}

fn main() {
  port = settings.port("PORT") else panic("PORT isn't set")
  check_oversized_runs(port)
  check_stalls(port)
  check_long_stall(port)
  check_longest_cutback(port)
  check_longest_list(port)

  first = start_server(port)
  var rig = Rig(port)
  wait_for_start()
  for _ in 0..3 { rig.send_frame(200) }
  if rig.ask("mark") != "marked 1\n" { panic("the mark failed") }
  rig.send_until(201, "waiting 1 differs universe 1 channel 1\n")
  rig.send_until(200, "ready 1\n")
  stop_server(first)

  second = start_server(port)
  rig = Rig(port)
  rig.send_until(200, "ready 1\n")
  rig.send_junk()
  if rig.ask("mark") != "marked 2\n" { panic("a malformed datagram had an effect") }
  if exec.stop(second, :kill, 10s) is not :killed(_) { panic("the server wasn't killed") }

  third = start_server(port)
  rig = Rig(port)
  rig.send_until(200, "ready 2\n")
  rig.last_universe -= 1
  rig.send_until(200, "waiting 2 no-sender universe {universes}\n")
  if rig.ask("mark") != "refused no-sender universe {universes}\n" { panic("it wasn't refused") }
  if rig.ask("mark anyway") != "marked 3\n" { panic("the universe wasn't struck") }
  rig.send_until(200, "ready 3\n")
  stop_server(third)
}
