// An sACN receiver that tells a camera operator when the lights match the previous exposure.
import cli
import net
import tasks
import server/listener
import ./live { Live }
import ./stage { Stage }
import ./talk

data Options is cli.Cli {
  control: net.Address,  // where the operator connects, over TCP
  hold: Duration = 1s,   // how long the lights have to match
  tolerance: u8 = 0,     // how far a channel may be from its saved level, out of 255
}

// The exit code is 2 for a bad option, and 1 for any other failure.
fn main() {
  Options { control, hold, tolerance } = cli.read<Options>("light-hold")
  with Live = Stage(hold, tolerance) {
    has_listened = listener.serve(
      control.host,
      control.port,
      talk.options,
      port => Console.line("listening on {control.line_with_port(port)}"),
      connection => talk.handle_connection(edit connection),
      talk.send_goodbye,
    )
    if not has_listened { tasks.quit(1) }
  }
}
