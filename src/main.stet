// robot-cell --listen HOST:PORT
//
// Plays a work cell with two robot arms over one table. README.md describes the protocol.

import cli
import net
import shared_state
import tasks
import server/listener
import ./cell { Cell }
import ./talk { SharedCell }

data Options is cli.Cli {
  listen: net.Address,  // where callers connect
}

// The exit code is 2 for a bad option, and 1 for any other failure.
fn main() {
  Options { listen: address } = cli.read<Options>("robot-cell")
  with SharedCell = shared_state.new(Cell.new(Clock.monotonic())) {
    has_listened = listener.serve(
      address.host,
      address.port,
      talk.options,
      port => Console.line("listening on {address.line_with_port(port)}"),
      connection => talk.handle_connection(edit connection),
      talk.send_goodbye,
    )
    if not has_listened { tasks.quit(1) }
  }
}
