// Which datagrams count, how senders are told apart, and how many there's room for.
import tasks
import server/scenarios { udp_connect_to, wait, write_bytes }
import ../wire { datagram }
import ./rig {
  ask, backup_desk, count_until_ready, main_desk, play, sacn_port, transmit, wait_for_start,
  with_server,
}

with scenarios

test "datagrams that aren't data packets are ignored" {
  with_server("--hold 500ms", () => {
    wait_for_start()
    transmit(datagram(0, [10]))
    expect ask("mark") == "marked 1\n"
    transmit("hello")
    transmit(datagram(1, [99, 99])[..127])
    transmit(datagram(1, [99; 2000]))
    expect ask("status") == "holding 1\n"
    transmit(datagram(1, [99]))
    expect ask("status") == "waiting 1 differs universe 1 channel 1\n"
  })
}

test "a datagram may be padded to 1,500 bytes, and no further" {
  with_server(() => {
    wait_for_start()
    var padded = datagram(0, [10; 512])
    padded.grow_to(1501, 0)
    transmit(padded)
    expect ask("mark") == "refused no-senders\n"
    transmit(padded[..1500])
    expect ask("mark") == "marked 1\n"
  })
}

test "a preview sets no levels, but one that says it's stopping stops the live output" {
  with_server(() => {
    count_until_ready(100, [backup_desk])
    tasks.all(
      () => play([backup_desk], 600ms),
      () => {
        main_desk.at([9]).send(101, options: wire.preview)
        expect ask("status") == "ready 1\n"
        main_desk.at([9]).send(102, options: wire.preview | wire.stopping)
        expect ask("status") == "waiting 1 differs universe 1 channel 1\n"
        main_desk.send(103)
        expect ask("status") == "holding 1\n"
      },
    )
  })
}

test "a sender is known by its whole id, and not by its address" {
  with_server(() => {
    wait_for_start()
    var twin: [u8; 16] = [1; 16]
    twin[each(0, 7, 15)] = 2
    transmit(datagram(0, [10]))
    transmit(wire.with_id(datagram(1, [20]), twin))
    expect ask("mark") == "refused conflict universe 1\n"

    udp_connect_to("elsewhere", sacn_port)
    _ = write_bytes("elsewhere", wire.with_id(datagram(2, [10]), twin), 1ms)
    expect ask("mark") == "marked 1\n"
  })
}

test "the server frees the room of universes that have gone silent" {
  with_server(() => {
    wait_for_start()
    for batch in 0..8 {
      _ = tasks.map_index(128, i => transmit(datagram(0, [10], universe: u16(1 + 128 * batch + i))))
    }

    expect ask("mark") == "marked 1\n"
    transmit(datagram(0, [10], universe: 5000))
    expect ask("mark") == "refused overloaded\n"

    wait(2500ms)
    transmit(datagram(1, [10], universe: 5000))
    expect ask("mark anyway") == "marked 2\n"
  })
}

test "the server frees the room of senders that have gone silent" {
  with_server(() => {
    wait_for_start()
    for sender in 1..=16 { transmit(datagram(0, [10], sender: u8(sender))) }
    expect ask("mark") == "marked 1\n"
    wait(2500ms)
    transmit(datagram(0, [20], sender: 17))
    expect ask("status") == "waiting 1 differs universe 1 channel 1\n"
  })
}
