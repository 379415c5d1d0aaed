// Marks on a disk that's slow or failing, and an older server's data folder. passes.tests has the
// same for switches and cutbacks.
import server/scenarios { set_disk_fault, wait, write_bytes }
import ../wire { datagram }
import ./rig {
  Desk, ask, old_data, play, play_and_mark, restart, transmit, wait_for_start, with_server,
}

with scenarios

test "a mark saves the levels from when it was asked for, though the disk is slow" {
  with_server(() => {
    wait_for_start()
    transmit(datagram(0, [10]))
    set_disk_fault(:slow(500ms))
    expect write_bytes("operator", "mark\n", 10ms).bytes().is_empty()
    transmit(datagram(1, [20]))
    expect write_bytes("operator", "", 2s).bytes() == "marked 1\n"
    expect ask("status") == "waiting 1 differs universe 1 channel 1\n"
  })
}

test "a flicker while a mark is being saved isn't counted as part of its hold" {
  with_server("--hold 500ms", () => {
    wait_for_start()
    transmit(datagram(0, [10]))
    set_disk_fault(:slow(1s))
    expect write_bytes("operator", "mark\n", 10ms).bytes().is_empty()
    wait(600ms)
    transmit(datagram(1, [20]))
    transmit(datagram(2, [10]))
    expect write_bytes("operator", "", 2s).bytes() == "marked 1\n"
    expect ask("status") == "holding 1\n"
  })
}

test "a mark that the disk fails isn't confirmed, and its reply says whether it may have been saved" {
  with_server(() => {
    wait_for_start()
    transmit(datagram(0, [10]))
    expect ask("mark") == "marked 1\n"
    transmit(datagram(1, [20]))
    is_full = each(true, false)
    set_disk_fault(if is_full { :full } else { :error })
    expect ask("mark") == if is_full { "error not-saved\n" } else { "error maybe-saved\n" }
    expect ask("status") == "waiting 1 differs universe 1 channel 1\n"
  })
}

test "a dead universe is named, and the exposure kept, though the disk is failing" {
  (first, second) = (Desk {}, Desk { universe: 2 })
  with_server("--hold 200ms", () => {
    play_and_mark([first, second])
    second.stop()
    is_full = each(true, false)
    set_disk_fault(if is_full { :full } else { :error })
    expect ask("mark anyway") == if is_full { "error not-saved\n" } else { "error maybe-saved\n" }
    expect ask("mark") == "refused no-sender universe 2\n"
    expect ask("status") == "waiting 1 no-sender universe 2\n"
  })
}

test "whatever fails during a mark, the exposure is the old one or the new one, and the new one if that was confirmed" {
  with_server("--hold 500ms", () => {
    wait_for_start()
    transmit(datagram(0, [10]))
    expect ask("mark") == "marked 1\n"
    transmit(datagram(1, [20]))
    reply = simulate(() => ask("mark"))

    restart(:power_loss)
    transmit(datagram(2, [20]))
    status = ask("status")
    if status != "holding 2\n" {
      expect status == "waiting 1 differs universe 1 channel 1\n" and reply != "marked 2\n"
    } else {
      expect reply != "error not-saved\n"
    }
  })
}

test "a data folder from before there were passes opens, and its numbers go on" {
  with_server(data_files: old_data, () => {
    play([Desk {}], 3s)
    expect ask("status") == "holding 7\n"
    Desk { levels: [90] }.send()
    expect ask("mark") == "marked 8\n"
    restart(:power_loss)
    Desk { levels: [90] }.send()
    expect ask("status") == "holding 8\n"
  })
}
