// The server's first 2.5 s, in which a live desk may not have been heard yet.
import tasks
import server/scenarios { wait }
import ../wire { datagram }
import ./rig { Desk, ask, play, play_and_mark, restart, transmit, wait_for_start, with_server }

with scenarios

test "a mark just after startup doesn't save the backup desk" {
  (backup, desk) = (Desk { sender: 2, priority: 50, levels: [10] }, Desk {})
  with_server("--hold 200ms", () => {
    expect ask("mark") == "refused starting\n"
    play([backup], 400ms)
    expect ask("mark") == "refused starting\n"
    expect ask("mark anyway") == "refused starting\n"
    expect ask("status") == "unmarked\n"
    play([backup], 200ms)
    play([backup, desk], 2s)
    expect ask("mark") == "marked 1\n"
    desk.stop()
    expect ask("status") == "waiting 1 differs universe 1 channel 1\n"
  })
}

test "after a restart, a mark waits for the senders, and then for every saved universe" {
  (first, second) = (Desk {}, Desk { universe: 2 })
  with_server("--hold 200ms", () => {
    play_and_mark([first, second])
    restart(:kill)
    play([first], 1s)
    expect ask("mark") == "refused starting\n"
    play([first], 2s)
    expect ask("mark") == "refused no-sender universe 2\n"
    expect ask("mark anyway") == "marked 2\n"
  })
}

test "whenever the desks are first heard, a mark that's taken has what was really on the set" {
  backup = Desk { sender: 2, priority: 50, levels: [10] }
  slow = each(Desk {}, Desk { universe: 2 })  // It's live all along, and repeats itself rarely.
  (first_heard, command) = (each(200ms, 1200ms, 2400ms), each("mark", "mark anyway"))
  with_server("--hold 200ms", () => {
    if each(false, true) {
      play_and_mark([backup])
      restart(:sigterm)
    }

    // The operator keeps trying until a mark is taken.
    var reply = ""
    tasks.all(
      () => for _ in 0..30 {
        if not reply.starts_with("marked") { reply = ask(command) }
      },
      () => {
        play([backup], first_heard)
        play([backup, slow], 3500ms - first_heard)
      },
    )

    expect reply.starts_with("marked") and ask("status") == reply.replace("marked", "ready")
  })
}

test "marks that are refused during the start leave the exposure and its hold alone" {
  with_server("--hold 200ms", () => {
    play_and_mark([Desk {}])
    restart(:sigterm, "--hold 1s")
    play([Desk {}], 2s)
    expect ask(each("mark", "mark anyway")) == "refused starting\n"
    play([Desk {}], 1s)
    expect ask("status") == "holding 1\n"
    play([Desk {}], 300ms)
    expect ask("status") == "ready 1\n"
  })
}

test "after a power loss the exposure is kept, and the hold waits for every sender to be heard" {
  with_server("--hold 500ms", () => {
    wait_for_start()
    transmit(datagram(0, [10]))
    expect ask("mark") == "marked 1\n"
    restart(:power_loss)
    expect ask("status") == "waiting 1 no-sender universe 1\n"
    for sequence in 1..=3 {
      transmit(datagram(u8(sequence), [10]))
      expect ask("status") == "holding 1\n"
      wait(1s)
    }

    expect ask("status") == "ready 1\n"
    expect ask("mark") == "marked 2\n"
  })
}
