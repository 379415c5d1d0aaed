// When a mark is taken and when it's refused, for one operator or several at once.
import tasks
import server/scenarios { set_disk_fault, write_bytes }
import ../wire { datagram }
import ./rig { Desk, ask, hear, play, play_and_mark, transmit, wait_for_start, with_server }

with scenarios

test "a mark that's refused leaves the last exposure in place" {
  with_server("--hold 500ms", () => {
    wait_for_start()
    expect ask("mark") == "refused no-senders\n"
    transmit(datagram(0, [10]))
    expect ask("mark") == "marked 1\n"
    transmit(datagram(0, [20], sender: 2))
    expect ask("mark") == "refused conflict universe 1\n"
    transmit(datagram(1, [20], sender: 2, options: wire.stopping))
    expect ask("status") == "holding 1\n"

    for sender in 3..=17 { transmit(datagram(0, [10], sender: u8(sender))) }
    expect ask("mark") == "refused overloaded\n"
  })
}

test "`mark anyway` leaves out a universe that has lost its sender" {
  with_server("--hold 500ms", () => {
    wait_for_start()
    for universe in 1..=2 { transmit(datagram(0, [10], universe: u16(universe))) }
    expect ask("mark") == "marked 1\n"
    transmit(datagram(1, [10], universe: 2, options: wire.stopping))
    expect ask("mark anyway") == "marked 2\n"
    expect ask("status") == "holding 2\n"
    transmit(datagram(2, [10], universe: 2))
    expect ask("status") == "waiting 2 differs universe 2 channel 1\n"
  })
}

test "a mark is refused while a saved universe is silent, and taken once it's back" {
  (first, second) = (Desk {}, Desk { universe: 2 })
  with_server("--hold 200ms", () => {
    play_and_mark([first, second])
    play([first], 3s)
    expect ask("mark") == "refused no-sender universe 2\n"
    expect ask("status") == "waiting 1 no-sender universe 2\n"
    play([first, second], 500ms)
    expect ask("status") == "ready 1\n"
    expect ask("mark") == "marked 2\n"
  })
}

test "even a universe that was saved dark is only struck by `mark anyway`" {
  (lit, dark) = (Desk {}, Desk { universe: 2, levels: [0] })
  with_server("--hold 200ms", () => {
    play_and_mark([lit, dark])
    dark.stop()
    expect ask("mark") == "refused no-sender universe 2\n"
    expect ask("mark anyway") == "marked 2\n"
    play([lit], 500ms)
    expect ask("status") == "ready 2\n"
    expect ask("mark") == "marked 3\n"
  })
}

test "`mark anyway` is refused for a conflict, and with no senders at all" {
  (first, second, rival) = (Desk {}, Desk { universe: 2 }, Desk { sender: 2, levels: [10] })
  with_server("--hold 200ms", () => {
    play_and_mark([first, second])
    second.stop()
    play([first, rival], 200ms)
    expect ask("mark anyway") == "refused conflict universe 1\n"
    for desk in [first, rival] { desk.stop() }
    expect ask("mark") == "refused no-senders\n"
    expect ask("mark anyway") == "refused no-senders\n"
  })
}

test "a universe that isn't in the exposure may come and go" {
  (saved, visitor) = (Desk {}, Desk { universe: 7 })
  with_server("--hold 200ms", () => {
    play_and_mark([saved])
    play([saved, visitor], 1s)
    if each(true, false) { visitor.stop() } else { play([saved], 3s) }
    expect ask("mark") == "marked 2\n"
  })
}

test "operators who mark at once each get their own number" {
  with_server(() => {
    wait_for_start()
    transmit(datagram(0, [10]))
    replies = simulate(only: [], () => tasks.map_index(3, i => ask("mark", "operator-{i}")))
    expect replies.sorted() == ["marked 1\n", "marked 2\n", "marked 3\n"]
    transmit(datagram(1, [20]))
    expect ask("status") == "waiting 3 differs universe 1 channel 1\n"
  })
}

test "each mark is judged by the one before it, even if that's still being saved" {
  (steady, visitor) = (Desk {}, Desk { universe: 2 })
  with_server("--hold 200ms", () => {
    play_and_mark([steady])
    set_disk_fault(:slow(2s))
    var expected = List<Text>(), is_saved = false, number = 1
    for i in 0..3 {
      (is_sending, command) = (each(true, false), each("mark", "mark anyway"))
      steady.send()
      if is_sending { visitor.send() } else { visitor.stop() }
      expect write_bytes("operator-{i}", "{command}\n", 10ms).bytes().is_empty()

      if command == "mark" and is_saved and not is_sending {
        expected.push("refused no-sender universe 2\n")
      } else {
        is_saved = is_sending
        number += 1
        expected.push("marked {number}\n")
      }
    }

    for i, reply in expected { expect hear(10s, "operator-{i}") == reply }
  })
}
