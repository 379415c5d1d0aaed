// What the scenes share. A scene runs the real main on a simulated network, clock and disk.
import tasks
import server/scenarios {
  checkpoint, close, kill, power_loss, send_sigterm, start, udp_connect_to, wait, write_bytes,
}
import ../main
import ../wire { datagram }

// The server

pub const sacn_port = 5568
pub const control_port = 8090
pub const addresses: Text = "--sacn 127.0.0.1:{sacn_port} --control 127.0.0.1:{control_port}"

// The server from before there were passes left this, with exposure 7 at level 200.
pub const old_data = embed "../../test/old-data/"

fn arguments(options: Str) -> List<Text> { "{addresses} {options}".words().map(word => Text(word)) }

// Runs a scene from the moment when the server begins to listen. Unless the options say otherwise,
// the hold is a second and the levels have to be exact.
pub fn with_server(options: Str = "", data_files: [(Str, [u8])] = [], scene: fn()) {
  words = arguments(options)
  paths = data_files.map(((name, _)) => "data/{name}")
  settings = List.filled_by(words.size, i => words[i][..])
  files = List.filled_by(paths.size, i => (paths[i][..], data_files[i].1))
  scenarios.run(main.main, settings: settings, files: files, () => {
    udp_connect_to("desk", sacn_port)
    scene()
  })
}

// A new server takes no marks until it has had time to hear every sender.
pub fn wait_for_start() { wait(2500ms) }

pub type Ending = sigterm | kill | power_loss

// Ends the server and starts it again, with the same options unless others are given. The
// operator's next command opens a new connection.
pub fn restart(ending: Ending, options: Str? = none) {
  match ending {
    :sigterm => send_sigterm()
    :kill => kill()
    :power_loss => power_loss()
  }

  start(if options is some(given) { arguments(given) } else { [] })
  close("operator")
}

// The desks

// Takes about 70 ms, as the scene lets the server settle. A receiver never replies to a datagram.
pub fn transmit(bytes: [u8]) { expect write_bytes("desk", bytes, 1ms).bytes().is_empty() }

// One sender in one universe, with its levels from channel 1 on.
pub data Desk { universe: u16 = 1, levels: List<u8> = [200], sender: u8 = 1, priority: u8 = 100 }

pub const main_desk: Desk = Desk { priority: 150 }
pub const backup_desk: Desk = Desk { sender: 2, levels: [50] }

// The same desk with other levels.
pub fn Desk.at(self, levels: [u8]) -> Desk { Desk { ..self, levels } }

// Sends one packet. With no count, a desk counts by the clock, so that each of its packets is newer
// than the last.
pub fn Desk.send(self, count: u8? = none, options: u8 = 0, start_code: u8 = 0) {
  sequence = count else u8.wrap(checkpoint().at / 50)
  transmit(datagram(sequence, @levels, @sender, @universe, @priority, options, start_code))
}

pub fn Desk.stop(self) { @send(options: wire.stopping) }

// Each desk sends one packet, all in the same instant.
pub fn send_frame(desks: [Desk]) { _ = tasks.map(desks, desk => desk.send()) }

// The desks send ten times a second for this long.
pub fn play(desks: [Desk], time: Duration) {
  for _ in 0..time.ms() / 100 {
    tasks.all(() => send_frame(desks), () => _ = tasks.sleep(100ms))
  }
}

// The operator

// Sends a command on the named connection, and returns 100 ms after its reply.
pub fn ask(command: Str, connection: Str = "operator") -> Text {
  write_bytes(connection, "{command}\n", 5s).bytes().utf8_lossy()
}

// Sends the commands in one instant, each on a connection of its own, and returns their replies.
pub fn ask_at_once(commands: [Str]) -> List<Text> {
  tasks.map_index(commands.size, i => ask(commands[i], "operator-{i}"))
}

// Returns what a watcher is sent within the time limit.
pub fn hear(limit: Duration, connection: Str = "camera") -> Text {
  write_bytes(connection, "", limit).bytes().utf8_lossy()
}

// The desks go on sending while the operator acts. Each question is asked this many milliseconds
// from now, and has to get this reply.
pub fn expect_replies(desks: [Desk], questions: [(Int, Str, Str)]) {
  since = checkpoint().at
  end = questions.last()?.0 else panic("there's a question")
  tasks.all(
    () => play(desks, Duration.from_ms(end + 100)),
    () => {
      for (ms, command, reply) in questions {
        wait(Duration.from_ms(since + ms - checkpoint().at))
        expect ask(command) == "{reply}\n"
      }
    },
  )
}

// The usual first steps

// The desks play through the server's first 3 s, and are marked as exposure 1.
pub fn play_and_mark(desks: [Desk]) {
  play(desks, 3s)
  expect ask("mark") == "marked 1\n"
}

// As `play_and_mark`, and then they play through the default hold.
pub fn play_until_ready(desks: [Desk]) {
  play_and_mark(desks)
  play(desks, 1s)
  expect ask("status") == "ready 1\n"
}

// As `play_until_ready`, for the main desk and any others. The main desk's last packet has this
// count, and was sent 200 ms before this returns.
pub fn count_until_ready(count: u8, others: [Desk] = []) {
  play(others, 2500ms)
  for behind in reverse 0..=14 {
    tasks.all(() => main_desk.send(count -% u8(behind)), () => play(others, 100ms))
    if behind == 14 { expect ask("mark") == "marked 1\n" }
  }

  expect ask("status") == "ready 1\n"
}
