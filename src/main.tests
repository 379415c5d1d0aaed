// The server's options, exit codes and shutdown. src/scenes/ has a file for each other subject.
import server/scenarios {
  checkpoint, listen_at, main_host, run_command, send_sigterm, set_disk_fault, write_bytes,
}
import ./wire { datagram }
import ./scenes/rig {
  Desk, addresses, ask, control_port, hear, main_desk, play_and_mark, play_until_ready, restart,
  sacn_port, transmit, wait_for_start, with_server,
}

with scenarios

test "by default the hold is a second, and the levels have to be exact" {
  with_server(() => {
    wait_for_start()
    expect ask("watch", "camera") == "unmarked\n"
    transmit(datagram(0, [10]))
    expect ask("mark") == "marked 1\n"
    expect hear(1ms) == "holding 1\n"
    transmit(datagram(1, [11]))
    expect hear(50ms) == "waiting 1 differs universe 1 channel 1\n"

    since = checkpoint()
    transmit(datagram(2, [10]))
    expect hear(50ms) == "holding 1\n"
    expect hear(2s) == "ready 1\n"

    // The scene's own steps add 150 ms, and a watcher is told within 20.
    expect 1000 <= checkpoint().at - since.at - 150 <= 1020
  })
}

test "the exposure is kept in the folder that --data names" {
  with_server("--data scene-12", () => {
    wait_for_start()
    transmit(datagram(0, [10]))
    expect ask("mark") == "marked 1\n"
    restart(:sigterm, "")
    expect ask("status") == "unmarked\n"
    restart(:sigterm, "--data scene-12")
    expect ask("status") == "waiting 1 no-sender universe 1\n"
  })
}

test "only the last --ignore counts" {
  with_server("--ignore 1/2 --ignore 1/1", () => {
    play_and_mark([Desk { levels: [200, 10] }])
    Desk { levels: [0, 0] }.send()
    expect ask("status") == "waiting 1 differs universe 1 channel 2\n"
  })
}

test "the server starts with a list that has zeros in front of its numbers" {
  with_server("--ignore 001/007-007,1/7", () => {
    play_and_mark([Desk { levels: [] }])
    Desk { levels: [0, 0, 0, 0, 0, 0, 9, 9] }.send()
    expect ask("status") == "waiting 1 differs universe 1 channel 8\n"
  })
}

test "a bad list makes the server exit with 2, naming --ignore, before it touches the disk" {
  list = each(
    "",
    "1",
    "0/1",
    "64000/1",
    "1/0",
    "1/513",
    "1/5-4",
    "1/2-",
    "1/+2",
    "1/2,",
    "1/2, 1/3",
    "-1/2",
    "-x",
  )
  scenarios.run(main, autostart: false, () => {
    before = main_host().edit_disk(disk => (disk.files, disk.folders))
    result = run_command("{addresses} --data new --ignore '{list}'")
    expect result.exit_code == 2 and result.stdout == ""
    expect result.stderr.contains("--ignore")
    expect main_host().edit_disk(disk => (disk.files, disk.folders)) == before
  })
}

test "a server whose control port is taken exits with 1, and doesn't say that it's listening" {
  scenarios.run(main, autostart: false, () => {
    listen_at("another program", control_port)
    result = run_command(addresses)
    expect result.exit_code == 1 and result.stdout == ""
    expect result.stderr.contains("{control_port}")
  })
}

test "a second server exits with 3 if its data is in use, and with 1 if its sACN address is" {
  with_server(() => {
    play_until_ready([main_desk])
    (options, exit_code) = each(
      ("--sacn 127.0.0.1:{sacn_port + 1}", 3),
      ("--sacn 127.0.0.1:{sacn_port} --data other", 1),
    )
    result = run_command("{options} --control 127.0.0.1:{control_port + 1}")
    expect result.exit_code == exit_code and result.stdout == ""
    expect ask("status") == "ready 1\n"
  })
}

test "a shutdown doesn't wait for an idle operator" {
  with_server(() => {
    wait_for_start()
    _ = ask(each("status", "watch"))
    since = checkpoint()
    send_sigterm()
    expect since.exit_codes() == [0] and checkpoint().at - since.at < 1000
  })
}

test "a shutdown waits for a mark that's being saved, and it's confirmed" {
  with_server("--hold 500ms", () => {
    wait_for_start()
    transmit(datagram(0, [10]))
    set_disk_fault(:slow(200ms))
    expect write_bytes("operator", "mark\nstatus\n", 10ms).bytes().is_empty()
    since = checkpoint()
    send_sigterm()
    expect write_bytes("operator", "", 1s).bytes() == "marked 1\nholding 1\n"
    expect since.exit_codes() == [0]
  })
}
