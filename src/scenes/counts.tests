// A desk whose count jumps back, because it restarted or because its packets came late.
import tasks
import server/scenarios { wait }
import ../wire { datagram }
import ./rig {
  Desk, ask, backup_desk, count_until_ready, expect_replies, hear, main_desk, play, transmit,
  wait_for_start, with_server,
}

with scenarios

const out_of_step: [(Int, Str, Str)] = [
  (100, "status", "waiting 1 out-of-step universe 1"),
  (250, "mark", "refused out-of-step universe 1"),
]

// The main desk sends count 20, and 30 ms later restarts from count 1. The questions' times are
// from the restart.
fn expect_after_restart(level: u8, backup: Desk, questions: [(Int, Str, Str)]) {
  with_server(() => {
    count_until_ready(19, [backup])
    tasks.all(
      () => main_desk.send(20),
      () => _ = tasks.map_index(8, i => {
        _ = tasks.sleep(30ms + [0ms, 25ms, 50ms, 850ms, 1650ms, 2450ms, 3250ms, 4050ms][i])
        main_desk.at([level]).send(u8(i + 1))
      }),
      () => {
        _ = tasks.sleep(30ms)
        expect_replies([backup], questions)
      },
    )
  })
}

test "a desk that restarts its count isn't judged or marked by its old levels" {
  with_server(() => {
    wait_for_start()
    transmit(datagram(100, [10]))
    expect ask("mark") == "marked 1\n"
    for sequence in 0..10 { transmit(datagram(u8(sequence), [99])) }
    expect ask("status") == "waiting 1 out-of-step universe 1\n"
    expect ask("mark") == "refused out-of-step universe 1\n"

    wait(2s)
    transmit(datagram(10, [99]))
    expect ask("status") == "waiting 1 differs universe 1 channel 1\n"
  })
}

test "a packet so late that it looks new doesn't make the set ready while its desk sends on" {
  with_server("--hold 500ms", () => {
    wait_for_start()
    transmit(datagram(49, [10]))
    expect ask("mark") == "marked 1\n"
    for sequence in [120, 189] { transmit(datagram(u8(sequence), [99])) }
    transmit(datagram(49, [10]))
    for sequence in 190..200 { transmit(datagram(u8(sequence), [99])) }
    expect ask("status") == "waiting 1 out-of-step universe 1\n"
  })
}

test "a restart shows even if its first packet has per-channel priority" {
  with_server(() => {
    count_until_ready(100)
    main_desk.at([100]).send(80, start_code: 0xdd)
    for count in 81..=90 { main_desk.at([9]).send(u8(count)) }
    expect_replies([], out_of_step)
  })
}

test "either or both of the packets that show a restart may have per-channel priority" {
  with_server(() => {
    count_until_ready(100)
    for count in [50, 51] { main_desk.at([9]).send(u8(count), start_code: each(0xdd, 0)) }
    expect_replies([], out_of_step)
  })
}

test "a backup isn't marked in place of a desk that restarted 19 behind" {
  expect_after_restart(200, backup_desk, [
    (2300, "status", "ready 1"),
    (2950, "status", "waiting 1 out-of-step universe 1"),
    (3100, "mark", "refused out-of-step universe 1"),
    (3400, "status", "holding 1"),
    (4500, "status", "ready 1"),
  ])
}

test "a backup isn't called ready in place of a desk that restarted 19 behind" {
  expect_after_restart(9, backup_desk.at([200]), [
    (2700, "status", "waiting 1 out-of-step universe 1"),
    (3100, "status", "waiting 1 out-of-step universe 1"),
    (3400, "status", "waiting 1 differs universe 1 channel 1"),
  ])
}

test "late packets don't put a desk out of step if it carries on, nor does one after it has gone" {
  with_server(() => {
    count_until_ready(100, [backup_desk])
    expect ask("watch", "camera") == "ready 1\n"
    for count in [97, 98] { main_desk.at([9]).send(u8(count)) }
    for count in 101..=130 {
      tasks.all(() => main_desk.send(u8(count)), () => play([backup_desk], 100ms))
    }

    expect hear(1ms) == ""
    tasks.all(
      () => {
        wait(800ms)
        main_desk.at([9]).send(127)
      },
      () => expect_replies(
        [backup_desk],
        [(2600, "status", "waiting 1 differs universe 1 channel 1")],
      ),
    )
  })
}

test "a restart whose first two packets arrive swapped shows with its third" {
  with_server(() => {
    count_until_ready(100)
    for count in [51, 50] { main_desk.at([9]).send(u8(count)) }
    expect ask("status") == "ready 1\n"
    main_desk.at([9]).send(52)
    expect_replies([], out_of_step)
  })
}

test "a desk that stops and restarts just behind is out of step once its old levels would time out" {
  with_server(() => {
    count_until_ready(99, [backup_desk])
    tasks.all(
      () => {
        main_desk.send(100)
        main_desk.send(101, options: wire.stopping)
      },
      () => _ = tasks.map_index(4, i => {
        _ = tasks.sleep(500ms + 800ms * i)
        main_desk.send(u8(90 + i))
      }),
      () => expect_replies(
        [backup_desk],
        [
          (1500, "status", "waiting 1 differs universe 1 channel 1"),
          (2700, "status", "waiting 1 out-of-step universe 1"),
          (3200, "status", "holding 1"),
        ],
      ),
    )
  })
}

test "levels are lost if per-channel priority overtakes them" {
  with_server(() => {
    count_until_ready(100)
    main_desk.send(102, start_code: 0xdd)
    main_desk.at([9]).send(101)
    expect ask("status") == "ready 1\n"
    main_desk.at([9]).send(103)
    expect ask("status") == "waiting 1 differs universe 1 channel 1\n"
  })
}
