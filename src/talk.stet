// The operator's protocol, which has a line for each command and each reply.
import error
import net
import server/listener
import ./commands { StillStarting }
import ./notice
import ./saved { MissingUniverse, Scope }
import ./shoot { CutbackRefusal, Pass }
import ./stage { LookRefusal, Obstacle, Status }

const max_line_size = 256

pub const options: listener.Options = listener.Options {
  shutdown_timeout: 4s,
  read_timeout: 60s,
  files_per_connection: 0,
}

type Command = mark(Scope) | status | watch | pass | switch(Int) | cut_back(Int)

fn parse_number(digits: Str) -> Int? {
  if digits.size <= 9 { digits.parse_digits(10) } else { none }
}

fn parse_command(line: [u8]) -> Command? {
  claim (result is some(:mark(:anyway))) == (line.trim().utf8() == "mark anyway")

  text = try line.trim().utf8()
  if text.strip_prefix("pass ") is some(digits) { return :switch(try parse_number(digits)) }
  if text.strip_prefix("cutback ") is some(digits) { return :cut_back(try parse_number(digits)) }
  match text {
    "mark" => :mark(:whole_set)
    "mark anyway" => :mark(:anyway)
    "status" => :status
    "watch" => :watch
    "pass" => :pass
    else => none
  }
}

fn describe(obstacle: Obstacle) -> Text {
  match obstacle {
    :stalled => "stalled"
    :overloaded => "overloaded"
    :mismatch(id, :no_sender) => "no-sender universe {id}"
    :mismatch(id, :conflict) => "conflict universe {id}"
    :mismatch(id, :out_of_step) => "out-of-step universe {id}"
    :mismatch(id, :differs(channel)) => "differs universe {id} channel {channel}"
  }
}

fn status_line(status: Status) -> Text {
  claim result.starts_with("ready") == (status is :ready(_))

  match status {
    :unmarked => "unmarked\n"
    :waiting(exposure, obstacle) => "waiting {exposure} {describe(obstacle)}\n"
    :holding(exposure) => "holding {exposure}\n"
    :ready(exposure) => "ready {exposure}\n"
  }
}

fn pass_line(pass: Pass, latest: Int?) -> Text {
  number = latest else return "pass {pass} unmarked\n"
  "pass {pass} exposure {number}\n"
}

fn reply_to_failed_save(what: Literal, cause: error.Error) -> Text {
  Log.line("couldn't save {what}: {cause}")
  if cause.had_no_effect() { "error not-saved\n" } else { "error maybe-saved\n" }
}

fn reply_to_mark(scope: Scope) -> Text {
  claim result.starts_with("marked") == commands.mark returned _
  claim before commands.mark(given) { given == scope }

  number = commands.mark(scope) catch e {
    return match e {
      StillStarting(_) => "refused starting\n"
      LookRefusal(:stalled) => "refused stalled\n"
      LookRefusal(:overloaded) => "refused overloaded\n"
      LookRefusal(:no_senders) => "refused no-senders\n"
      LookRefusal(:conflict(id)) => "refused conflict universe {id}\n"
      LookRefusal(:out_of_step(id)) => "refused out-of-step universe {id}\n"
      MissingUniverse(missing) => "refused no-sender universe {missing.id}\n"
      NoAnswer(_) => "error not-saved\n"
      error.Error(cause) => reply_to_failed_save("an exposure", cause)
    }
  }

  "marked {number}\n"
}

fn reply_to_switch(number: Int) -> Text {
  claim result.starts_with("pass") == commands.switch returned _
  claim before commands.switch(pass) { pass == number }

  pass = Pass.of(number) else return "refused no-pass\n"
  latest = commands.switch(pass) catch cause { return reply_to_failed_save("a switch", cause) }
  pass_line(pass, latest)
}

fn reply_to_cutback(last: Int) -> Text {
  claim result.starts_with("back-to") == commands.cut_back returned _
  claim before commands.cut_back(given) { given == last }

  commands.cut_back(last) catch e {
    return match e {
      CutbackRefusal(:too_far) => "refused too-far\n"
      CutbackRefusal(:no_exposure) => "refused no-exposure\n"
      error.Error(cause) => reply_to_failed_save("a cutback", cause)
    }
  }

  "back-to {last}\n"
}

pub fn handle_connection(edit connection: listener.Connection) {
  claim before reply_to_mark(scope) {
    last parse_command returned some(:mark(asked)) and scope == asked
  }

  claim before reply_to_switch(number) {
    last parse_command returned some(:switch(asked)) and number == asked
  }

  claim before reply_to_cutback(number) {
    last parse_command returned some(:cut_back(asked)) and number == asked
  }

  var watched: Status? = none  // For a client that's watching, the last status that it was sent.
  loop {
    if is_outdated(watched) {
      status = commands.latest_status()
      watched = status
      connection.send(status_line(status))
    }

    connection.mark_idle()
    line = connection.read_line_or(max_line_size, notice.status_changed, () => is_outdated(watched))
      else continue

    // A bad line closes the connection, since the client may be speaking some other protocol.
    command = parse_command(line) else return connection.send("error unknown-command\n")
    connection.idle_timeout = forever  // An animator can take hours over one frame.
    match command {
      :mark(scope) => {
        connection.flush()  // Earlier replies shouldn't wait for the disk.
        connection.send(reply_to_mark(scope))
      }
      :switch(number) => {
        connection.flush()
        connection.send(reply_to_switch(number))
      }
      :cut_back(last) => {
        connection.flush()
        connection.send(reply_to_cutback(last))
      }
      :pass => {
        (pass, latest) = commands.selection()
        connection.send(pass_line(pass, latest))
      }
      :status | :watch => {
        connection.flush()  // An earlier status shouldn't be held back through a stall.
        status = commands.fresh_status() else fail listener.EndReason.aborted
        if command is :watch or watched is not none { watched = status }
        connection.send(status_line(status))
      }
    }
  }
}

fn is_outdated(watched: Status?) -> Bool {
  watched is some(status) and status != commands.latest_status()
}

pub fn send_goodbye(socket: net.Conn, reason: listener.EndReason) {
  match reason {
    :full => _ = Net.write(socket, "error full\n")
    :too_long => _ = Net.write(socket, "error unknown-command\n")
    :draining | :idle | :stopped(_) | :closed | :aborted => {}
  }
}
