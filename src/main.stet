// An sACN receiver that tells a camera operator when the lights match the previous exposure.
import cli
import net
import tasks
import server/listener
import server/saved_state
import ./channels { ChannelSet }
import ./commands
import ./live { Live }
import ./monitor
import ./notice { Notice, Posted }
import ./saved { database }
import ./shoot
import ./talk

// There's no other way to make an exposure, so the claims on this one cover every exposure.
claim never uses saved_state.Database.change except [
  saved.save_exposure,
  saved.save_switch,
  saved.save_cutback,
]

claim never uses shoot.Shoot.mark except [saved.save_exposure]
claim never uses saved.save_exposure except [commands.mark]
claim never uses commands.mark except [talk.reply_to_mark]

// Only a check knows that the queue has been read, so nothing else judges the lights.
claim never uses live.Live.status except [monitor.check_status]
claim never uses live.Live.look except [monitor.update_for_mark]
claim never uses monitor.update_for_mark except [monitor.check_status]

// These have no other callers, so the claims on the ones listed cover every call.
claim never uses live.Live.attend except [live.restore, monitor.update_stage]
claim never uses live.Live.forget_silent except [monitor.update_stage]
claim never uses live.Live.adopt except [live.restore, live.follow_store]
claim never uses live.follow_store except [monitor.update_stage]

data Options {
  sacn: net.Address,     // where lighting data arrives, over UDP (the standard port is 5568)
  control: net.Address,  // where the operator connects, over TCP
  hold: Duration = 1s,   // how long the lights have to match
  tolerance: u8 = 0,     // how far a channel may be from its saved level, out of 255
  ignore: Text?,         // channels to leave out of the match, such as 1/3,2/10-12
  data: cli.File?,       // the folder that keeps the exposures (data by default)
}

Options is cli.Cli { ignore as "--ignore LIST" }

fn ignored_channels(list: Str?) -> ChannelSet {
  given = list else return ChannelSet()
  channels.parse(given) else fail cli.invalid(
    "light-hold",
    "--ignore has to be a list such as 1/3,2/10-12, of universes 1 to 63999 and channels 1 to 512",
  )
}

fn serve(socket: net.Socket, sacn: net.Address, control: net.Address) {
  has_listened = listener.serve(
    control.host,
    control.port,
    talk.options,
    port => Console.line("listening on {control.line_with_port(port)}, with sACN on {sacn}"),
    connection => talk.handle_connection(edit connection),
    talk.send_goodbye,
    background: () => monitor.run(socket),
  )
  if not has_listened { tasks.quit(1) }
}

// The exit code is 2 for a bad option, 3 if the data is in use, 4 if it's damaged, and 1 for any
// other failure.
fn main() {
  // The time that senders have to be heard in doesn't begin until they can be.
  claim before live.restore(_, _, _, _) { net.listen_udp returned _ }

  options = cli.read<Options>("light-hold")
  ignored = ignored_channels(options.ignore)
  folder: Path = options.data?.path() else "data"
  with saved_state.Store = database.open_in(folder) {
    closed_at = Clock.monotonic()
    socket = net.listen_udp(options.sacn.host, options.sacn.port)
    with Live = live.restore(options.hold, options.tolerance, ignored, closed_at),
        Posted = Notice() {
      database.upkeep().run(() => serve(socket, options.sacn, options.control))
    }
  }
}
