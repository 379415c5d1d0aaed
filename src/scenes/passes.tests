// Switching passes and cutting back: first alone, then on a bad disk, and then several at once.
import server/scenarios { checkpoint, set_disk_fault, write_bytes }
import ./rig {
  Desk, ask, ask_at_once, hear, old_data, play, play_and_mark, restart, wait_for_start, with_server,
}

with scenarios

const five_exposures: [(Int, u8)] = [(1, 200), (2, 50), (1, 190), (2, 40), (3, 10)]

fn mark_at(level: u8) -> Text {
  Desk { levels: [level] }.send()
  ask("mark")
}

// Makes an exposure for each pass and level, numbered from 1.
fn shoot_passes(exposures: [(Int, u8)]) {
  for i, (pass, level) in exposures {
    expect ask("pass {pass}").starts_with("pass {pass} ")
    expect mark_at(level) == "marked {i + 1}\n"
  }
}

// The replies of a server that takes these commands one at a time, after exposures 1 and 2 in pass
// 1.
fn replies_in_turn(commands: [Str]) -> List<Text> {
  var history: List<Int?> = [1, 1], selected = 1, replies = List<Text>()
  for command in commands {
    number = command.words().get(1)?.to_int()
    if command == "mark" {
      history.push(selected)
      replies.push("marked {history.size}\n")
    } else if command.starts_with("pass") {
      selected = number else selected
      replies.push(match history.find_last_where(pass => pass == selected) {
        some(i) => "pass {selected} exposure {i + 1}\n"
        none => "pass {selected} unmarked\n"
      })
    } else if number is some(last) and history.get(last - 1) is some(some(_)) {
      for i in last..history.size { history[i] = none }
      replies.push("back-to {last}\n")
    } else {
      replies.push("refused no-exposure\n")
    }
  }

  replies
}

// Every order of the numbers below `count`.
fn orders(count: Int) -> List<List<Int>> {
  if count == 0 { return [[]] }
  orders(count - 1)
    .flat_map(rest => List.filled_by(count, at => rest[..at] + [count - 1] + rest[at..]))
}

test "each pass is matched with the same pass of the frame before" {
  with_server(() => {
    wait_for_start()
    expect ask("pass") == "pass 1 unmarked\n"
    expect mark_at(200) == "marked 1\n"
    expect ask("pass 2") == "pass 2 unmarked\n"
    expect ask("status") == "unmarked\n"
    expect mark_at(50) == "marked 2\n"
    expect ask("pass 1") == "pass 1 exposure 1\n"
    expect ask("status") == "waiting 1 differs universe 1 channel 1\n"
    play([Desk {}], 1500ms)
    expect ask("status") == "ready 1\n"
    expect ask("mark") == "marked 3\n"
  })
}

test "a mark goes by its own pass's universes" {
  (first, second) = (Desk {}, Desk { universe: 2 })
  with_server("--hold 200ms", () => {
    play_and_mark([first, second])
    second.stop()
    expect ask("pass 2") == "pass 2 unmarked\n"
    expect ask("mark") == "marked 2\n"
    expect ask("mark") == "marked 3\n"
    expect ask("pass 1") == "pass 1 exposure 1\n"
    expect ask("mark") == "refused no-sender universe 2\n"
    expect ask("mark anyway") == "marked 4\n"
    expect ask("cutback 3") == "back-to 3\n"
    expect ask("status") == "waiting 1 no-sender universe 2\n"
    expect ask("mark") == "refused no-sender universe 2\n"
  })
}

test "the hold starts again only when the exposure to match changes, even to the same levels" {
  with_server(() => {
    wait_for_start()
    shoot_passes([(1, 200), (2, 200)])
    expect ask("watch", "camera") == "holding 2\n"
    expect hear(1s) == "ready 2\n"
    play([Desk {}], 100ms)
    expect ask("pass 2") == "pass 2 exposure 2\n"
    expect ask("cutback 2") == "back-to 2\n"
    expect ask("pass 9") == "refused no-pass\n"
    expect ask("cutback 3") == "refused no-exposure\n"
    expect ask("status") == "ready 2\n"

    play([Desk {}], 100ms)
    expect ask("pass 1") == "pass 1 exposure 1\n"
    expect hear(1ms) == "holding 1\n"
    expect hear(700ms) == ""
    expect hear(200ms) == "ready 1\n"
    expect ask("cutback 1") == "back-to 1\n"
    expect ask("status") == "ready 1\n"
  })
}

test "a cutback returns every pass to its latest exposure that's left, and no number is used again" {
  with_server(() => {
    wait_for_start()
    shoot_passes(five_exposures)
    expect ask("cutback 2") == "back-to 2\n"
    expect ask("pass") == "pass 3 unmarked\n"
    expect ask("status") == "unmarked\n"
    expect ask("pass 2") == "pass 2 exposure 2\n"
    expect ask("pass 1") == "pass 1 exposure 1\n"
    play([Desk {}], 1500ms)
    expect ask("status") == "ready 1\n"
    expect ask("mark") == "marked 6\n"
    for number in [4, 7, 0] { expect ask("cutback {number}") == "refused no-exposure\n" }
    expect ask("cutback 006") == "back-to 6\n"
  })
}

test "a cutback goes at most 100 below the highest number, but a pass may return to further back" {
  with_server(() => {
    wait_for_start()
    shoot_passes([(2, 50)])
    expect ask("pass 1") == "pass 1 unmarked\n"
    for number in 2..=149 { expect mark_at(200) == "marked {number}\n" }
    expect ask("pass 2") == "pass 2 exposure 1\n"
    expect mark_at(60) == "marked 150\n"
    expect ask("cutback 49") == "refused too-far\n"
    expect ask("cutback 50") == "back-to 50\n"
    for number in [49, 1, 0] { expect ask("cutback {number}") == "refused too-far\n" }
    expect ask("pass") == "pass 2 exposure 1\n"
    play([Desk { levels: [50] }], 1500ms)
    expect ask("status") == "ready 1\n"
  })
}

test "a cutback to the same levels starts the hold again" {
  with_server(() => {
    wait_for_start()
    shoot_passes([(1, 200), (1, 200)])
    play([Desk {}], 1s)
    expect ask("watch") == "ready 2\n"
    expect ask("cutback 1") == "back-to 1\nholding 1\n"
    expect hear(700ms, "operator") == ""
    expect hear(200ms, "operator") == "ready 1\n"
  })
}

test "an old data folder's exposure is pass 1's, and can be cut back to" {
  with_server(data_files: old_data, () => {
    play([Desk {}], 3s)
    expect ask("pass") == "pass 1 exposure 7\n"
    expect mark_at(90) == "marked 8\n"
    if each(false, true) {
      restart(:power_loss)
      wait_for_start()
    }

    expect ask("cutback 6") == "refused no-exposure\n"
    expect ask("cutback 7") == "back-to 7\n"
    play([Desk {}], 1500ms)
    expect ask("status") == "ready 7\n"
  })
}

test "a switch and a cutback survive a crash, and work during the start, though no hold does" {
  with_server(() => {
    wait_for_start()
    shoot_passes(five_exposures)
    expect ask("cutback 4") == "back-to 4\n"
    expect ask("pass 2") == "pass 2 exposure 4\n"
    restart(each(:kill, :power_loss))
    started = checkpoint().at

    play([Desk {}], 500ms)
    expect ask("pass") == "pass 2 exposure 4\n"
    expect ask("cutback 2") == "back-to 2\n"
    expect ask("pass 1") == "pass 1 exposure 1\n"
    play([Desk {}], Duration.from_ms(started + 3000 - checkpoint().at))
    expect ask("status") == "holding 1\n"
    play([Desk {}], Duration.from_ms(started + 4000 - checkpoint().at))
    expect ask("status") == "ready 1\n"
    expect ask("mark") == "marked 6\n"
  })
}

test "a switch that's already being saved isn't confirmed until it's on disk" {
  with_server(() => {
    wait_for_start()
    set_disk_fault(:slow(1s))
    expect write_bytes("other", "pass 2\n", 10ms).bytes().is_empty()
    expect ask("pass 2") == "pass 2 unmarked\n"
    restart(:power_loss)
    expect ask("pass") == "pass 2 unmarked\n"
  })
}

test "a switch or a cutback that the disk fails isn't confirmed, and refusals still come first" {
  with_server(() => {
    wait_for_start()
    shoot_passes([(1, 200), (1, 200)])
    play([Desk {}], 1s)
    is_full = each(true, false)
    set_disk_fault(if is_full { :full } else { :error })
    reply = ask(each("pass 2", "cutback 1"))
    expect reply == if is_full { "error not-saved\n" } else { "error maybe-saved\n" }
    expect ask("status") == "ready 2\n"
    expect ask("pass") == "pass 1 exposure 2\n"
    expect ask("pass 9") == "refused no-pass\n"
    expect ask("cutback 3") == "refused no-exposure\n"

    // These would change nothing, but after `maybe-saved` a restart may find otherwise.
    expect ask("pass 1") == if is_full { "pass 1 exposure 2\n" } else { "error not-saved\n" }
    expect ask("cutback 2") == if is_full { "back-to 2\n" } else { "error not-saved\n" }
  })
}

test "whatever fails, a confirmed switch or cutback is kept, and each number keeps its levels" {
  with_server(() => {
    wait_for_start()
    shoot_passes([(2, 50), (1, 200), (1, 190)])
    (command, confirmation, outcome, level) = each(
      ("pass 2", "pass 2 exposure 1\n", "pass 2 exposure 1\n", u8(50)),
      ("cutback 2", "back-to 2\n", "pass 1 exposure 2\n", u8(200)),
    )
    reply = simulate(() => ask(command))

    restart(:power_loss)
    wait_for_start()
    selected = ask("pass")
    if selected == outcome {
      expect reply != "error not-saved\n"
      Desk { levels: [level] }.send()
    } else {
      expect selected == "pass 1 exposure 3\n" and reply != confirmation
      Desk { levels: [190] }.send()
    }

    expect ask("status") == "holding {selected.words().last() else panic("it has a number")}\n"
    expect ask("mark") == "marked 4\n"
  })
}

test "a switch that's undone before the next check still starts the hold again" {
  with_server(() => {
    wait_for_start()
    shoot_passes([(2, 200), (1, 200)])
    play([Desk {}], 1s)
    expect ask("watch", "camera") == "ready 2\n"
    set_disk_fault(:slow(10ms))
    expect ask_at_once([each("pass 2", "pass 3"), "pass 1"])[1] == "pass 1 exposure 2\n"
    expect hear(1ms) == "holding 2\n"
    expect hear(1s) == "ready 2\n"
  })
}

test "a mark goes into the pass that was selected when its levels were taken" {
  with_server(() => {
    wait_for_start()
    Desk {}.send()
    set_disk_fault(:slow(500ms))
    expect write_bytes("other", "pass 2\n", 10ms).bytes().is_empty()
    expect ask("pass") == "pass 1 unmarked\n"
    expect ask("mark") == "marked 1\n"
    expect hear(1ms, "other") == "pass 2 unmarked\n"
    expect ask("status") == "unmarked\n"
    expect ask("pass 1") == "pass 1 exposure 1\n"
  })
}

test "a mark is judged by the exposure that a cutback returns to, even if that's still being saved" {
  (first, second) = (Desk {}, Desk { universe: 2 })
  with_server("--hold 200ms", () => {
    play_and_mark([first, second])
    second.stop()
    expect ask("mark anyway") == "marked 2\n"
    set_disk_fault(:slow(500ms))
    expect write_bytes("other", "cutback 1\n", 10ms).bytes().is_empty()
    expect ask("mark") == "refused no-sender universe 2\n"
  })
}

test "operators who mark, switch and cut back at once get what they would have got in some order" {
  with_server(() => {
    wait_for_start()
    shoot_passes([(1, 200), (1, 200)])
    commands: [Str] = ["mark", "pass 2", "cutback 1", each("mark", "cutback 2", "pass 3")]
    questions: [Str] = ["pass", "pass 1", "pass 2", "pass 3"]
    replies = simulate(only: [], () => ask_at_once(commands))
    answers = questions.map(question => ask(question))
    expect orders(commands.size).any(order => {
      replies_in_turn(order.map(i => commands[i]) + questions)
        == order.map(i => replies[i]) + answers
    })
  })
}
