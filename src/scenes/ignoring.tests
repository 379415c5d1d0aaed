// The channels that --ignore leaves out of the match.
import server/scenarios
import ./rig { Desk, ask, hear, old_data, play, play_and_mark, restart, send_frame, with_server }

with scenarios

test "an ignored channel may change in every packet, while the one beside it is still judged" {
  with_server("--ignore 1/2", () => {
    play_and_mark([Desk { levels: [200, 10, 30] }])
    for frame in 0..35 {
      if frame == 15 { expect ask("watch", "camera") == "ready 1\n" }
      play([Desk { levels: [200, u8(7 * frame), 30] }], 100ms)
    }

    expect hear(1ms) == ""
    Desk { levels: [200, 99, 31] }.send()
    expect ask("status") == "waiting 1 differs universe 1 channel 3\n"
    Desk { levels: [200, 99, 30] }.send()
    expect ask("status") == "holding 1\n"
    play([Desk { levels: [200, 99, 30] }], 1500ms)
    expect ask("status") == "ready 1\n"
  })
}

test "channels that aren't listed keep the tolerance, as do the same ones of another universe" {
  (first, second) = (Desk { levels: [50; 5] }, Desk { universe: 2, levels: [50; 5] })
  rest = List.filled(506, u8(0)) + [255]  // channels 6 to 512
  with_server("--ignore 1/3-4,1/512,1/2-3 --tolerance 2", () => {
    play_and_mark([first, second])
    play([first.at([52, 0, 255, 0, 48] + rest), second], 1500ms)
    expect ask("status") == "ready 1\n"
    send_frame([first.at([52, 0, 255, 0, 47] + rest), second])
    expect ask("status") == "waiting 1 differs universe 1 channel 5\n"
    send_frame([first.at([52, 0, 255, 0, 48] + rest), second.at([50, 50, 0, 50, 50])])
    expect ask("status") == "waiting 1 differs universe 2 channel 3\n"
  })
}

test "an ignored channel needn't be dark in a universe that isn't in the exposure" {
  with_server("--ignore 7/1,63999/9", () => {
    play_and_mark([Desk {}])
    play([Desk {}], 1500ms)
    expect ask("status") == "ready 1\n"
    play([Desk {}, Desk { universe: 7, levels: [255] }], 200ms)
    expect ask("status") == "ready 1\n"
    send_frame([Desk {}, Desk { universe: 7, levels: [255, 1] }])
    expect ask("status") == "waiting 1 differs universe 7 channel 2\n"
  })
}

test "a channel is ignored in every pass, and after a cutback" {
  with_server("--ignore 1/2", () => {
    play_and_mark([Desk { levels: [200, 10] }])
    expect ask("pass 2") == "pass 2 unmarked\n"
    Desk { levels: [50, 20] }.send()
    expect ask("mark") == "marked 2\n"
    Desk { levels: [60, 30] }.send()
    expect ask("mark") == "marked 3\n"
    expect ask("cutback 2") == "back-to 2\n"
    play([Desk { levels: [50, 99] }], 1500ms)
    expect ask("status") == "ready 2\n"
    expect ask("pass 1") == "pass 1 exposure 1\n"
    play([Desk { levels: [200, 99] }], 1500ms)
    expect ask("status") == "ready 1\n"
  })
}

test "after a restart without it in the list, a channel is judged by the level that it was marked at" {
  with_server("--ignore 1/2", () => {
    play_and_mark([Desk { levels: [200, 10] }])
    restart(:kill, each("", "--ignore 1/3"))
    play([Desk { levels: [200, 0] }], 4s)
    expect ask("status") == "waiting 1 differs universe 1 channel 2\n"
    play([Desk { levels: [200, 10] }], 1500ms)
    expect ask("status") == "ready 1\n"
  })
}

test "a channel is ignored in an exposure that was marked without the list" {
  with_server(data_files: old_data, () => {
    play([Desk {}], 3s)
    expect ask("status") == "holding 7\n"
    restart(:kill, "--ignore 1/1")
    play([Desk { levels: [0] }], 4s)
    expect ask("status") == "ready 7\n"
  })
}
