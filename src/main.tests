// These tests run the real main on a simulated network and clock.
import tasks
import server/scenarios {
  checkpoint, listen_at, main_host, run_command, send_sigterm, set_disk_fault, wait, write_bytes,
}
import ./wire { datagram }
import ./scenes/rig {
  Desk, addresses, ask, control_port, hear, old_data, play, play_and_mark, restart, send_frame,
  transmit, wait_for_start, with_server,
}

with scenarios

test "a new server has no exposure" {
  with_server(() => {
    wait_for_start()
    expect ask("status") == "unmarked\n"
  })
}

test "the set is ready once the lights have come back and held" {
  with_server("--hold 500ms --tolerance 1", () => {
    wait_for_start()
    transmit(datagram(254, [200, 50]))
    expect ask("mark") == "marked 1\n"
    transmit(datagram(255, [200, 52]))
    expect ask("status") == "waiting 1 differs universe 1 channel 2\n"

    transmit(datagram(0, [200, 51]))
    transmit(datagram(255, [200, 52]))
    expect ask("status") == "holding 1\n"
    wait(400ms)
    expect ask("status") == "ready 1\n"
    wait(2s)
    expect ask("status") == "waiting 1 no-sender universe 1\n"
  })
}

test "by default the hold is a second, and the levels have to be exact" {
  with_server(() => {
    wait_for_start()
    expect ask("watch", "camera") == "unmarked\n"
    transmit(datagram(0, [10]))
    expect ask("mark") == "marked 1\n"
    expect hear(1ms) == "holding 1\n"
    transmit(datagram(1, [11]))
    expect hear(50ms) == "waiting 1 differs universe 1 channel 1\n"

    since = checkpoint()
    transmit(datagram(2, [10]))
    expect hear(50ms) == "holding 1\n"
    expect hear(2s) == "ready 1\n"

    // The scene's own steps add 150 ms, and a watcher is told within 20.
    expect 1000 <= checkpoint().at - since.at - 150 <= 1020
  })
}

test "the exposure is kept in the folder that --data names" {
  with_server("--data scene-12", () => {
    wait_for_start()
    transmit(datagram(0, [10]))
    expect ask("mark") == "marked 1\n"
    restart(:sigterm, "")
    expect ask("status") == "unmarked\n"
    restart(:sigterm, "--data scene-12")
    expect ask("status") == "waiting 1 no-sender universe 1\n"
  })
}

test "a server whose control port is taken exits with 1, and doesn't say that it's listening" {
  scenarios.run(main, autostart: false, () => {
    listen_at("another program", control_port)
    result = run_command(addresses)
    expect result.exit_code == 1 and result.stdout == ""
    expect result.stderr.contains("{control_port}")
  })
}

test "each line names its own exposure, universe and channel" {
  with_server("--hold 500ms --tolerance 1", () => {
    wait_for_start()
    transmit(datagram(0, [10]))
    expect ask("mark") == "marked 1\n"
    var slots = List.filled(512, u8(10))
    transmit(datagram(0, slots, universe: 63_999))
    expect ask("mark") == "marked 2\n"
    wait(500ms)
    expect ask("status") == "ready 2\n"

    transmit(datagram(1, [10]))
    slots[511] = 12
    transmit(datagram(1, slots, universe: 63_999))
    expect ask("status") == "waiting 2 differs universe 63999 channel 512\n"
    transmit(datagram(0, [], sender: 2, universe: 63_999))
    expect ask("status") == "waiting 2 conflict universe 63999\n"
    expect ask("mark") == "refused conflict universe 63999\n"
    for sender in 1..=2 {
      transmit(datagram(2, [], sender: u8(sender), universe: 63_999, options: wire.stopping))
    }

    expect ask("status") == "waiting 2 no-sender universe 63999\n"
    for sender in 2..=17 { transmit(datagram(0, [10], sender: u8(sender))) }
    expect ask("status") == "waiting 2 overloaded\n"
  })
}

test "a watcher is told of each change, even one that no packet causes" {
  with_server("--hold 500ms", () => {
    wait_for_start()
    expect ask("watch", "camera") == "unmarked\n"
    transmit(datagram(0, [10]))
    expect ask("mark") == "marked 1\n"
    expect hear(50ms) == "holding 1\n"
    transmit(datagram(1, [20]))
    expect hear(50ms) == "waiting 1 differs universe 1 channel 1\n"

    transmit(datagram(2, [10]))
    expect hear(50ms) == "holding 1\n"
    expect hear(350ms) == ""
    expect hear(100ms) == "ready 1\n"
    expect hear(1800ms) == ""
    expect hear(200ms) == "waiting 1 no-sender universe 1\n"
  })
}

test "a watcher is told of a flicker that's over before the next check" {
  with_server("--hold 500ms", () => {
    wait_for_start()
    transmit(datagram(0, [10]))
    expect ask("mark") == "marked 1\n"
    wait(500ms)
    expect ask("watch", "camera") == "ready 1\n"
    _ = tasks.map([datagram(1, [20]), datagram(2, [10])], bytes => transmit(bytes))
    expect hear(1ms) == "holding 1\n"
    expect hear(500ms) == "ready 1\n"
  })
}

test "a status is up to date between two checks, and a watcher that asks isn't told twice" {
  with_server("--hold 500ms", () => {
    wait_for_start()
    transmit(datagram(0, [10]))
    expect ask("mark") == "marked 1\n"
    wait(500ms)
    expect ask("watch") == "ready 1\n"
    tasks.all(
      () => transmit(datagram(1, [20])),
      () => {
        _ = tasks.sleep(1ms)
        expect ask("status") == "waiting 1 differs universe 1 channel 1\n"
      },
    )
  })
}

test "a watcher can mark on the same connection, however long it has been quiet" {
  with_server("--hold 500ms", () => {
    wait_for_start()
    expect ask("watch") == "unmarked\n"
    wait(2h)
    transmit(datagram(0, [10]))
    expect ask("mark") == "marked 1\nholding 1\n"
    expect ask("status") == "holding 1\n"
    expect hear(1s, "operator") == "ready 1\n"
  })
}

test "watchers all end on the latest exposure when operators mark at once, and never go back" {
  with_server(() => {
    wait_for_start()
    transmit(datagram(0, [10]))
    for i in 0..2 { expect ask("watch", "camera-{i}") == "unmarked\n" }
    _ = simulate(only: [], () => tasks.map_index(3, i => ask("mark", "operator-{i}")))
    for i in 0..2 {
      heard = hear(1ms, "camera-{i}")
      numbers = heard.lines().map(line => line.words().get(1) else panic("it has a number"))
      expect numbers.is_sorted() and numbers.last() == "3"
    }
  })
}

test "a watcher that stops reading holds nobody up, and then skips to the latest status" {
  with_server("--hold 500ms", () => {
    wait_for_start()
    transmit(datagram(0, [10]))
    expect ask("mark") == "marked 1\n"
    expect ask("watch", "camera") == "holding 1\n"

    // Each of these changes the status, and together they overfill the connection.
    changes = 2000
    for i in 1..=changes {
      transmit(datagram(u8.wrap(i), [10, if i % 2 == 0 { 9 } else { 0 }, 9]))
    }

    transmit(datagram(u8.wrap(changes + 1), [10]))
    wait(500ms)
    expect ask("status") == "ready 1\n"

    heard = hear(1s)
    expect heard.lines().size < changes and heard.ends_with("\nready 1\n")
  })
}

test "a command may end with a space and CR LF, or arrive in pieces" {
  with_server(() => {
    wait_for_start()
    expect write_bytes("operator", "sta", 1s).bytes().is_empty()
    expect ask("tus \r") == "unmarked\n"
  })
}

test "a client has a minute to send its first command" {
  with_server(() => {
    wait_for_start()
    expect not write_bytes("operator", "", 59s).is_closed()
    expect write_bytes("operator", "", 2s).is_closed()
  })
}

test "a client has a minute to finish a line that it has begun" {
  with_server(() => {
    wait_for_start()
    expect ask(each("status", "watch")) == "unmarked\n"
    expect not write_bytes("operator", "sta", 59s).is_closed()
    expect write_bytes("operator", "", 2s).is_closed()
  })
}

test "a line that isn't a command closes the connection" {
  with_server(() => {
    wait_for_start()
    line = each("shoot", "", "x".repeat(300), "mark  anyway", "mark_anyway", "mark anyway now")
    reply = write_bytes("operator", "{line}\nstatus\n", 1s)
    expect reply.bytes() == "error unknown-command\n"
    expect reply.is_closed()
  })
}

test "a shutdown doesn't wait for an idle operator" {
  with_server(() => {
    wait_for_start()
    _ = ask(each("status", "watch"))
    since = checkpoint()
    send_sigterm()
    expect since.exit_codes() == [0] and checkpoint().at - since.at < 1000
  })
}

test "a shutdown waits for a mark that's being saved, and it's confirmed" {
  with_server("--hold 500ms", () => {
    wait_for_start()
    transmit(datagram(0, [10]))
    set_disk_fault(:slow(200ms))
    expect write_bytes("operator", "mark\nstatus\n", 10ms).bytes().is_empty()
    since = checkpoint()
    send_sigterm()
    expect write_bytes("operator", "", 1s).bytes() == "marked 1\nholding 1\n"
    expect since.exit_codes() == [0]
  })
}

test "a pass is from 1 to 8, and a command's number has one to nine digits" {
  with_server(() => {
    wait_for_start()
    for number in ["0", "9", "999999999"] { expect ask("pass {number}") == "refused no-pass\n" }
    expect ask("pass 000000003 \r") == "pass 3 unmarked\n"
    expect ask("pass 08") == "pass 8 unmarked\n"
    expect ask("cutback 999999999") == "refused no-exposure\n"
    expect ask("cutback", "stranger") == "error unknown-command\n"
    forms = [" two", "  1", "\t1", "1", " +1", " -1", " 1 2", " 1_0", " 0000000001", " 1234567890"]
    for command in ["pass", "cutback"] {
      for i, form in forms {
        expect ask("{command}{form}", "{command}-{i}") == "error unknown-command\n"
      }
    }

    expect ask("pass", "other") == "pass 8 unmarked\n"
  })
}

test "an ignored channel may change in every packet, while the one beside it is still judged" {
  with_server("--ignore 1/2", () => {
    play_and_mark([Desk { levels: [200, 10, 30] }])
    for frame in 0..35 {
      if frame == 15 { expect ask("watch", "camera") == "ready 1\n" }
      play([Desk { levels: [200, u8(7 * frame), 30] }], 100ms)
    }

    expect hear(1ms) == ""
    Desk { levels: [200, 99, 31] }.send()
    expect ask("status") == "waiting 1 differs universe 1 channel 3\n"
    Desk { levels: [200, 99, 30] }.send()
    expect ask("status") == "holding 1\n"
    play([Desk { levels: [200, 99, 30] }], 1500ms)
    expect ask("status") == "ready 1\n"
  })
}

test "channels that aren't listed keep the tolerance, as do the same ones of another universe" {
  (first, second) = (Desk { levels: [50; 5] }, Desk { universe: 2, levels: [50; 5] })
  rest = List.filled(506, u8(0)) + [255]  // channels 6 to 512
  with_server("--ignore 1/3-4,1/512,1/2-3 --tolerance 2", () => {
    play_and_mark([first, second])
    play([first.at([52, 0, 255, 0, 48] + rest), second], 1500ms)
    expect ask("status") == "ready 1\n"
    send_frame([first.at([52, 0, 255, 0, 47] + rest), second])
    expect ask("status") == "waiting 1 differs universe 1 channel 5\n"
    send_frame([first.at([52, 0, 255, 0, 48] + rest), second.at([50, 50, 0, 50, 50])])
    expect ask("status") == "waiting 1 differs universe 2 channel 3\n"
  })
}

test "an ignored channel needn't be dark in a universe that isn't in the exposure" {
  with_server("--ignore 7/1,63999/9", () => {
    play_and_mark([Desk {}])
    play([Desk {}], 1500ms)
    expect ask("status") == "ready 1\n"
    play([Desk {}, Desk { universe: 7, levels: [255] }], 200ms)
    expect ask("status") == "ready 1\n"
    send_frame([Desk {}, Desk { universe: 7, levels: [255, 1] }])
    expect ask("status") == "waiting 1 differs universe 7 channel 2\n"
  })
}

test "a channel is ignored in every pass, and after a cutback" {
  with_server("--ignore 1/2", () => {
    play_and_mark([Desk { levels: [200, 10] }])
    expect ask("pass 2") == "pass 2 unmarked\n"
    Desk { levels: [50, 20] }.send()
    expect ask("mark") == "marked 2\n"
    Desk { levels: [60, 30] }.send()
    expect ask("mark") == "marked 3\n"
    expect ask("cutback 2") == "back-to 2\n"
    play([Desk { levels: [50, 99] }], 1500ms)
    expect ask("status") == "ready 2\n"
    expect ask("pass 1") == "pass 1 exposure 1\n"
    play([Desk { levels: [200, 99] }], 1500ms)
    expect ask("status") == "ready 1\n"
  })
}

test "after a restart without it in the list, a channel is judged by the level that it was marked at" {
  with_server("--ignore 1/2", () => {
    play_and_mark([Desk { levels: [200, 10] }])
    restart(:kill, each("", "--ignore 1/3"))
    play([Desk { levels: [200, 0] }], 4s)
    expect ask("status") == "waiting 1 differs universe 1 channel 2\n"
    play([Desk { levels: [200, 10] }], 1500ms)
    expect ask("status") == "ready 1\n"
  })
}

test "a channel is ignored in an exposure that was marked without the list" {
  with_server(data_files: old_data, () => {
    play([Desk {}], 3s)
    expect ask("status") == "holding 7\n"
    restart(:kill, "--ignore 1/1")
    play([Desk { levels: [0] }], 4s)
    expect ask("status") == "ready 7\n"
  })
}

test "only the last --ignore counts" {
  with_server("--ignore 1/2 --ignore 1/1", () => {
    play_and_mark([Desk { levels: [200, 10] }])
    Desk { levels: [0, 0] }.send()
    expect ask("status") == "waiting 1 differs universe 1 channel 2\n"
  })
}

test "the server starts with a list that has zeros in front of its numbers" {
  with_server("--ignore 001/007-007,1/7", () => {
    play_and_mark([Desk { levels: [] }])
    Desk { levels: [0, 0, 0, 0, 0, 0, 9, 9] }.send()
    expect ask("status") == "waiting 1 differs universe 1 channel 8\n"
  })
}

test "a bad list makes the server exit with 2, naming --ignore, before it touches the disk" {
  list = each(
    "",
    "1",
    "0/1",
    "64000/1",
    "1/0",
    "1/513",
    "1/5-4",
    "1/2-",
    "1/+2",
    "1/2,",
    "1/2, 1/3",
    "-1/2",
    "-x",
  )
  scenarios.run(main, autostart: false, () => {
    before = main_host().edit_disk(disk => (disk.files, disk.folders))
    result = run_command("{addresses} --data new --ignore '{list}'")
    expect result.exit_code == 2 and result.stdout == ""
    expect result.stderr.contains("--ignore")
    expect main_host().edit_disk(disk => (disk.files, disk.folders)) == before
  })
}
