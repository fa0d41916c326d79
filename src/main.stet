// robot-cell --listen HOST:PORT
//
// Plays a work cell with two robot arms over one table. README.md describes the protocol.

import cli
import net
import shared_state
import tasks
import server/listener
import ./cell { Cell }
import ./replies
import ./talk { SharedCell }

data Options is cli.Cli {
  listen: net.Address,  // where callers connect
}

// Every command comes from a connection, so the claims on `handle_connection` cover them all.
claim never uses Cell.obey except [talk.handle_connection]

// No command or status sees a cell that's out of date.
claim before Cell.advance(_, now) inside talk.with_cell {
  any Clock.monotonic() returned time { time == now }
}

claim before Cell.obey(_, _, _) inside talk.with_cell { Cell.advance returned _ }
claim before replies.status(_, _) inside talk.with_cell { Cell.advance returned _ }
claim before replies.zone_list(_) inside talk.with_cell { Cell.advance returned _ }

// The exit code is 2 for a bad option, and 1 for any other failure.
fn main() {
  Options { listen: address } = cli.read<Options>("robot-cell")
  with SharedCell = shared_state.new(Cell.new(Clock.monotonic())) {
    has_listened = listener.serve(
      address.host,
      address.port,
      talk.options,
      port => Console.line("listening on {address.line_with_port(port)}"),
      connection => talk.handle_connection(edit connection),
      talk.send_goodbye,
    )
    if not has_listened { tasks.quit(1) }
  }
}
