// How the operator's lines are read, and when a connection is closed.
import server/scenarios { write_bytes }
import ./rig { ask, wait_for_start, with_server }

with scenarios

test "a command may end with a space and CR LF, or arrive in pieces" {
  with_server(() => {
    wait_for_start()
    expect write_bytes("operator", "sta", 1s).bytes().is_empty()
    expect ask("tus \r") == "unmarked\n"
  })
}

test "a pass is from 1 to 8, and a command's number has one to nine digits" {
  with_server(() => {
    wait_for_start()
    for number in ["0", "9", "999999999"] { expect ask("pass {number}") == "refused no-pass\n" }
    expect ask("pass 000000003 \r") == "pass 3 unmarked\n"
    expect ask("pass 08") == "pass 8 unmarked\n"
    expect ask("cutback 999999999") == "refused no-exposure\n"
    expect ask("cutback", "stranger") == "error unknown-command\n"
    forms = [" two", "  1", "\t1", "1", " +1", " -1", " 1 2", " 1_0", " 0000000001", " 1234567890"]
    for command in ["pass", "cutback"] {
      for i, form in forms {
        expect ask("{command}{form}", "{command}-{i}") == "error unknown-command\n"
      }
    }

    expect ask("pass", "other") == "pass 8 unmarked\n"
  })
}

test "a line that isn't a command closes the connection" {
  with_server(() => {
    wait_for_start()
    line = each("shoot", "", "x".repeat(300), "mark  anyway", "mark_anyway", "mark anyway now")
    reply = write_bytes("operator", "{line}\nstatus\n", 1s)
    expect reply.bytes() == "error unknown-command\n"
    expect reply.is_closed()
  })
}

test "a client has a minute to send its first command" {
  with_server(() => {
    wait_for_start()
    expect not write_bytes("operator", "", 59s).is_closed()
    expect write_bytes("operator", "", 2s).is_closed()
  })
}

test "a client has a minute to finish a line that it has begun" {
  with_server(() => {
    wait_for_start()
    expect ask(each("status", "watch")) == "unmarked\n"
    expect not write_bytes("operator", "sta", 59s).is_closed()
    expect write_bytes("operator", "", 2s).is_closed()
  })
}
