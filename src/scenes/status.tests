// What `status` says, and what a watcher is told.
import tasks
import server/scenarios { wait }
import ../wire { datagram }
import ./rig { ask, hear, main_desk, play, play_until_ready, transmit, wait_for_start, with_server }

with scenarios

test "a new server has no exposure" {
  with_server(() => {
    wait_for_start()
    expect ask("status") == "unmarked\n"
  })
}

test "the set is ready once the lights have come back and held" {
  with_server("--hold 500ms --tolerance 1", () => {
    wait_for_start()
    transmit(datagram(254, [200, 50]))
    expect ask("mark") == "marked 1\n"
    transmit(datagram(255, [200, 52]))
    expect ask("status") == "waiting 1 differs universe 1 channel 2\n"

    transmit(datagram(0, [200, 51]))
    transmit(datagram(255, [200, 52]))
    expect ask("status") == "holding 1\n"
    wait(400ms)
    expect ask("status") == "ready 1\n"
    wait(2s)
    expect ask("status") == "waiting 1 no-sender universe 1\n"
  })
}

test "with a tolerance the lights can creep, since each mark is the next reference" {
  with_server("--tolerance 2", () => {
    play_until_ready([main_desk])
    play([main_desk.at([198])], 1500ms)
    expect ask("status") == "ready 1\n"
    expect ask("mark") == "marked 2\n"
    play([main_desk.at([196])], 1500ms)
    expect ask("status") == "ready 2\n"
    expect ask("cutback 1") == "back-to 1\n"
    expect ask("status") == "waiting 1 differs universe 1 channel 1\n"
  })
}

test "each line names its own exposure, universe and channel" {
  with_server("--hold 500ms --tolerance 1", () => {
    wait_for_start()
    transmit(datagram(0, [10]))
    expect ask("mark") == "marked 1\n"
    var slots = List.filled(512, u8(10))
    transmit(datagram(0, slots, universe: 63_999))
    expect ask("mark") == "marked 2\n"
    wait(500ms)
    expect ask("status") == "ready 2\n"

    transmit(datagram(1, [10]))
    slots[511] = 12
    transmit(datagram(1, slots, universe: 63_999))
    expect ask("status") == "waiting 2 differs universe 63999 channel 512\n"
    transmit(datagram(0, [], sender: 2, universe: 63_999))
    expect ask("status") == "waiting 2 conflict universe 63999\n"
    expect ask("mark") == "refused conflict universe 63999\n"
    for sender in 1..=2 {
      transmit(datagram(2, [], sender: u8(sender), universe: 63_999, options: wire.stopping))
    }

    expect ask("status") == "waiting 2 no-sender universe 63999\n"
    for sender in 2..=17 { transmit(datagram(0, [10], sender: u8(sender))) }
    expect ask("status") == "waiting 2 overloaded\n"
  })
}

test "a status is up to date between two checks, and a watcher that asks isn't told twice" {
  with_server("--hold 500ms", () => {
    wait_for_start()
    transmit(datagram(0, [10]))
    expect ask("mark") == "marked 1\n"
    wait(500ms)
    expect ask("watch") == "ready 1\n"
    tasks.all(
      () => transmit(datagram(1, [20])),
      () => {
        _ = tasks.sleep(1ms)
        expect ask("status") == "waiting 1 differs universe 1 channel 1\n"
      },
    )
  })
}

test "a watcher is told of each change, even one that no packet causes" {
  with_server("--hold 500ms", () => {
    wait_for_start()
    expect ask("watch", "camera") == "unmarked\n"
    transmit(datagram(0, [10]))
    expect ask("mark") == "marked 1\n"
    expect hear(50ms) == "holding 1\n"
    transmit(datagram(1, [20]))
    expect hear(50ms) == "waiting 1 differs universe 1 channel 1\n"

    transmit(datagram(2, [10]))
    expect hear(50ms) == "holding 1\n"
    expect hear(350ms) == ""
    expect hear(100ms) == "ready 1\n"
    expect hear(1800ms) == ""
    expect hear(200ms) == "waiting 1 no-sender universe 1\n"
  })
}

test "a watcher is told of a flicker that's over before the next check" {
  with_server("--hold 500ms", () => {
    wait_for_start()
    transmit(datagram(0, [10]))
    expect ask("mark") == "marked 1\n"
    wait(500ms)
    expect ask("watch", "camera") == "ready 1\n"
    _ = tasks.map([datagram(1, [20]), datagram(2, [10])], bytes => transmit(bytes))
    expect hear(1ms) == "holding 1\n"
    expect hear(500ms) == "ready 1\n"
  })
}

test "a watcher can mark on the same connection, however long it has been quiet" {
  with_server("--hold 500ms", () => {
    wait_for_start()
    expect ask("watch") == "unmarked\n"
    wait(2h)
    transmit(datagram(0, [10]))
    expect ask("mark") == "marked 1\nholding 1\n"
    expect ask("status") == "holding 1\n"
    expect hear(1s, "operator") == "ready 1\n"
  })
}

test "watchers all end on the latest exposure when operators mark at once, and never go back" {
  with_server(() => {
    wait_for_start()
    transmit(datagram(0, [10]))
    for i in 0..2 { expect ask("watch", "camera-{i}") == "unmarked\n" }
    _ = simulate(only: [], () => tasks.map_index(3, i => ask("mark", "operator-{i}")))
    for i in 0..2 {
      heard = hear(1ms, "camera-{i}")
      numbers = heard.lines().map(line => line.words().get(1) else panic("it has a number"))
      expect numbers.is_sorted() and numbers.last() == "3"
    }
  })
}

test "a watcher that stops reading holds nobody up, and then skips to the latest status" {
  with_server("--hold 500ms", () => {
    wait_for_start()
    transmit(datagram(0, [10]))
    expect ask("mark") == "marked 1\n"
    expect ask("watch", "camera") == "holding 1\n"

    // Each of these changes the status, and together they overfill the connection.
    changes = 2000
    for i in 1..=changes {
      transmit(datagram(u8.wrap(i), [10, if i % 2 == 0 { 9 } else { 0 }, 9]))
    }

    transmit(datagram(u8.wrap(changes + 1), [10]))
    wait(500ms)
    expect ask("status") == "ready 1\n"

    heard = hear(1s)
    expect heard.lines().size < changes and heard.ends_with("\nready 1\n")
  })
}
