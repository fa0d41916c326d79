// Handles one connection: it reads each line, carries it out, and sends one line in reply.
import net
import shared_state { SharedState }
import tasks
import server/listener
import ./cell { Cell }
import ./layout { Side }
import ./protocol
import ./refusal { Refusal }
import ./replies

const max_line_size = 256

pub const options: listener.Options = listener.Options {
  shutdown_timeout: 4s,
  files_per_connection: 0,
  limits: tasks.Limits { cpu: :per_slice(10s), memory: 8 << 20 },
}

pub shared port SharedCell = SharedState<Cell>

// The right to command an arm. However its connection ends, the cleanup frees the arm.
unique type Control { side: Side } cleanup leave(side)

fn take_control(side: Side) -> Control {
  shared_state.change(SharedCell, (cell, _) => cell.join(side))
  Control { side }
}

fn leave(side: Side) {
  shared_state.change(SharedCell, (cell, _) => cell.leave(side))
}

pub fn handle_connection(edit connection: listener.Connection) {
  var control: Control? = none
  loop {
    connection.mark_idle()  // A shutdown doesn't wait for a connection that is between requests.
    line = connection.read_line(max_line_size)
    if line.trim().is_empty() { continue }

    request = protocol.parse(line) catch bad {
      connection.send("{replies.bad_line(bad)}\n")
      if bad is :unknown_command { return }  // The caller may be speaking some other protocol.
      continue
    }

    reply = answer(edit connection, edit control, request) catch Refusal(refusal) {
      replies.refused(refusal)
    }

    connection.send("{reply}\n")
    if request is :quit { return }
  }
}

fn answer(
  edit connection: listener.Connection,
  edit control: Control?,
  request: protocol.Request,
) -> Text {
  match request {
    :control(side) => {
      if control is some(held) { fail Refusal.has_arm(held.side) }
      control = take_control(side)
      connection.idle_timeout = forever  // A person may be typing. TCP keepalive drops a dead one.
      status(side)
    }
    :status(side) => status(side)
    :quit => {
      control = none
      "ok"
    }
  }
}

fn status(side: Side) -> Text {
  shared_state.read(SharedCell, cell => replies.status(cell, side))
}

// The listener calls this whenever a connection ends, unless handle_connection returned normally.
pub fn send_goodbye(socket: net.Conn, reason: listener.EndReason) {
  match reason {
    :full => _ = Net.write(socket, "refused full -- the server has too many connections\n")
    :too_long => _ = Net.write(socket, "refused too_long -- the limit is {max_line_size} bytes\n")
    :draining | :idle | :stopped(_) | :closed | :aborted => {}
  }
}
