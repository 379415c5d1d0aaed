// These tests run the real main on a simulated network and clock.
import server/scenarios { checkpoint, send_sigterm, write_bytes }

with scenarios

fn with_server(scenario: fn()) {
  scenarios.run(main, settings: ["--control", "127.0.0.1:8090"], scenario)
}

// Sends a command on the named connection, and returns 100 ms after its reply.
fn ask(command: Str, connection: Str = "operator") -> Text {
  write_bytes(connection, "{command}\n", 5s).bytes().utf8_lossy()
}

test "a new server has no exposure" {
  with_server(() => { expect ask("status") == "unmarked\n" })
}

test "a line that isn't a command closes the connection" {
  with_server(() => {
    reply = write_bytes("operator", "{each("shoot", "", "x".repeat(300))}\nstatus\n", 1s)
    expect reply.bytes() == "error unknown-command\n"
    expect reply.is_closed()
  })
}

test "a shutdown doesn't wait for an idle operator" {
  with_server(() => {
    _ = ask("status")
    since = checkpoint()
    send_sigterm()
    expect since.exit_codes() == [0] and checkpoint().at - since.at < 1000
  })
}
