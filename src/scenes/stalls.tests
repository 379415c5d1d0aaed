// A server that pauses, or a machine that sleeps.
import server/scenarios { main_host, move_clock, wait }
import ./rig {
  ask, backup_desk, expect_replies, hear, main_desk, play, play_until_ready, with_server,
}

with scenarios

test "after a stall, a watcher is never told that a desk which died during it is ready" {
  with_server(() => {
    play_until_ready([main_desk])
    expect ask("watch", "camera") == "ready 1\n"
    length = each(10_300ms, 1800ms)
    main_host().pause(length)
    play([main_desk], 300ms)
    wait(length - 300ms)
    expect hear(50ms) == "waiting 1 stalled\n"
    expect hear(2200ms) == ""
    expect hear(300ms) == "waiting 1 no-sender universe 1\n"
    expect hear(5s) == ""
  })
}

test "after a stall, a desk that died during it isn't marked, though switches and cutbacks work" {
  with_server(() => {
    play_until_ready([main_desk, backup_desk])
    main_host().pause(4300ms)
    play([main_desk, backup_desk], 300ms)
    play([backup_desk], 4s)
    expect_replies(
      [backup_desk],
      [
        (1200, "status", "waiting 1 stalled"),
        (1350, "mark", "refused stalled"),
        (1500, "mark anyway", "refused stalled"),
        (1650, "pass 2", "pass 2 unmarked"),
        (1800, "status", "unmarked"),
        (1950, "pass 1", "pass 1 exposure 1"),
        (2100, "cutback 1", "back-to 1"),
        (3000, "status", "waiting 1 differs universe 1 channel 1"),
        (3150, "mark", "marked 2"),
        (4650, "status", "ready 2"),
      ],
    )
  })
}

test "the hold starts again after a stall, but not after a short one" {
  with_server(() => {
    play_until_ready([main_desk])
    main_host().pause(4s)
    play([main_desk], 4s)
    expect_replies(
      [main_desk],
      [
        (2000, "status", "waiting 1 stalled"),
        (3000, "status", "holding 1"),
        (4000, "status", "ready 1"),
      ],
    )

    length = each(100ms, 400ms)
    main_host().pause(length)
    play([main_desk], length)
    expect ask("status") == "ready 1\n"
  })
}

test "after a stall during the start, `starting` comes first and `stalled` next" {
  with_server(() => {
    main_host().pause(1s)
    wait(1500ms)
    expect ask("mark") == "refused starting\n"
    wait(1200ms)
    expect ask("mark") == "refused stalled\n"
    wait(1s)
    expect ask("mark") == "refused no-senders\n"
  })
}

test "a machine that slept has stalled, though only its date shows that" {
  with_server(() => {
    play_until_ready([main_desk])
    move_clock(-1h)
    expect ask("status") == "ready 1\n"
    move_clock(each(600ms, 8h))
    expect_replies(
      [],
      [
        (100, "status", "waiting 1 stalled"),
        (2300, "mark", "refused stalled"),
        (2700, "status", "waiting 1 no-sender universe 1"),
      ],
    )
  })
}
