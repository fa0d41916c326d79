// Handles one connection: it reads each line, carries it out, and sends one line in reply.
import net
import shared_state { SharedState }
import tasks
import server/listener
import ./cell { Cell }
import ./command { Command }
import ./layout { Side }
import ./protocol
import ./refusal { Refusal }
import ./replies
import ./waits

const max_line_size = 256
const max_read_ahead = 4 << 20  // in bytes, which is some 200,000 moves with their waits
const check_interval = 250ms    // how soon a wait notices a shutdown, or that a deadlock has begun
const move_started = tasks.Notify.new()

pub const options: listener.Options = listener.Options {
  shutdown_timeout: 4s,
  files_per_connection: 0,
  limits: tasks.Limits { cpu: :per_slice(10s), memory: 8 * max_read_ahead },
}

pub shared port SharedCell = SharedState<Cell>

// Brings the cell up to the present, and then runs `action` on it without interruption. If that
// fails, its changes are dropped.
fn with_cell<R: Owned, E>(action: pure fn(edit Cell) -> R fails E) -> R fails E {
  shared_state.change(SharedCell, (cell, tx) => {
    cell.advance(Clock.monotonic())
    arrival = cell.traffic.next_arrival()
    outcome = action(edit cell)
    if cell.traffic.next_arrival() != arrival { tx.wake_all(move_started) }
    outcome
  })
}

// A strict connection halts at a refusal, and keeps that refusal's reason until it resumes.
type Mode = plain | strict | halted(after: Text)

// The right to command an arm. However its connection ends, the cleanup frees the arm.
unique type Control { side: Side, mode: Mode } cleanup leave(side)

fn take_control(side: Side, is_strict: Bool) -> Control {
  claim if succeeds { result.side == side and Cell.join(side: side) returned _ }

  with_cell(cell => cell.join(side))
  Control { side, mode: if is_strict { :strict } else { :plain } }
}

fn leave(side: Side) {
  claim Cell.leave(side: side) returned _
  claim before Cell.leave(_, freed) { freed == side }

  with_cell(cell => cell.leave(side))
}

fn halt_if_strict(edit control: Control?, reason: Str) {
  if edit control is some(held) and held.mode is :strict { held.mode = :halted(reason) }
}

fn Control.resume(edit self) {
  if @mode is :halted(_) { @mode = :strict }
}

fn is_refused_in_a_halt(request: protocol.Request) -> Bool {
  match request {
    :command(:cancel) | :control(..) | :status(_) | :parts | :zones | :resume | :quit => false
    :command(_) | :wait(_) => true
  }
}

type Outcome = obeyed(status: Text) | refused(Refusal)

fn Control.give(self, command: Command) -> Text {
  claim before Cell.obey(_, side, given) { side == @side and given == command }

  // A refusal may begin a deadlock, so the change mustn't be dropped.
  claim with_cell never failed

  outcome = with_cell(cell => {
    cell.obey(@side, command) catch refusal { return Outcome.refused(refusal) }
    Outcome.obeyed(replies.status(cell, @side))
  })

  match outcome {
    :obeyed(reply) => reply
    :refused(refusal) => fail refusal
  }
}

// Whether each refusal since the connection became strict has been followed by a `resume`. A
// refusal is a failure of `parse` or of `answer`.
spec fn may_go_on() -> Bool {
  after answer(_, _, request) returned _ {
    if request is :control(_, true) {
      after protocol.parse failed _ { protocol.parse returned :resume }
        and after answer failed _ { protocol.parse returned :resume }
    }
  }
}

pub fn handle_connection(edit connection: listener.Connection) {
  // A connection commands only an arm that it has taken, and still has.
  claim before Cell.obey(_, side, _) { Cell.join(side: side) returned _ and not Cell.leave called }

  // After a refusal, nothing that a strict caller sent moves its arm or changes a part.
  claim before Cell.obey(_, _, command) { command is :cancel or may_go_on() }

  var control: Control? = none
  loop {
    invariant if control is some(held) { Cell.join(side: held.side) returned _ }
    invariant not Cell.leave called  // An arm is freed only as its connection ends.
    invariant (any answer(_, _, asked) returned _ { asked is :control(_, true) })
      == (control is some(held) and held.mode is not :plain)
    invariant may_go_on() == (control?.mode is not some(:halted(_)))

    connection.mark_idle()  // A shutdown doesn't wait for a connection that is between requests.
    line = connection.read_line(max_line_size)
    if line.trim().is_empty() { continue }

    request = protocol.parse(line) catch bad {
      connection.send("{replies.bad_line(bad)}\n")
      if bad is :unknown_command { return }  // The caller may be speaking some other protocol.
      halt_if_strict(edit control, bad.name)
      continue
    }

    reply = answer(edit connection, edit control, request) catch Refusal(refusal) {
      halt_if_strict(edit control, refusal.reason())
      replies.refused(refusal)
    }

    connection.send(reply + "\n")
    if request is :quit { return }
  }
}

fn answer(
  edit connection: listener.Connection,
  edit control: Control?,
  request: protocol.Request,
) -> Text {
  if control?.mode is some(:halted(reason)) and is_refused_in_a_halt(request) {
    fail Refusal.halted(reason)
  }

  match request {
    :control(side, is_strict) => {
      if control is some(held) { fail Refusal.has_arm(held.side) }
      control = take_control(side, is_strict)
      connection.idle_timeout = forever  // A person may be typing. TCP keepalive drops a dead one.
      status(side)
    }
    :status(side) => status(side)
    :parts => with_cell(cell => replies.part_list(cell.parts))
    :zones => with_cell(cell => replies.zone_list(cell.traffic))
    :command(command) => (control else fail Refusal.no_arm).give(command)
    :wait(limit) => {
      side = control?.side else fail Refusal.no_arm
      wait_until_idle(edit connection, side, limit)
      status(side)
    }
    :resume => {
      edit held = control else fail Refusal.no_arm
      held.resume()
      status(held.side)
    }
    :quit => {
      control = none
      "ok"
    }
  }
}

fn status(side: Side) -> Text { with_cell(cell => replies.status(cell, side)) }

// Returns once the arm has finished its move or `limit` has passed, and fails if a deadlock lasts.
fn wait_until_idle(edit connection: listener.Connection, side: Side, limit: Duration) {
  connection.flush()
  start = Clock.monotonic()
  loop {
    (time_left, arrival) = with_cell(cell => {
      (waits.time_left(cell.traffic, side, start, limit), cell.traffic.next_arrival())
    })

    rest = time_left else return
    if listener.is_draining() { fail listener.EndReason.draining }

    var pause = min(rest, check_interval)
    if arrival is some(time) { pause = min(pause, time - Clock.monotonic()) }
    watch_caller(edit connection, pause, () => {
      shared_state.read(SharedCell, cell => cell.traffic.next_arrival() != arrival)
    })
  }
}

// Waits for up to `pause`, or until `has_changed`, and fails if the caller hangs up. One that may
// have crashed mustn't keep its arm, or have its waiting move start later.
fn watch_caller(
  edit connection: listener.Connection,
  pause: Duration,
  has_changed: concurrent nonblocking fn() -> Bool,
) {
  // A close arrives only after all that the caller sent before it, so that has to be read first.
  if connection.buffered_size() < max_read_ahead {
    _ = connection.wait_for_more_input_or(move_started, pause, has_changed)
  } else if connection.wait_for(move_started, pause, has_changed) is :peer_closed {
    fail listener.EndReason.closed
  }
}

// The listener calls this whenever a connection ends, unless handle_connection returned normally.
pub fn send_goodbye(socket: net.Conn, reason: listener.EndReason) {
  match reason {
    :full => _ = Net.write(socket, "refused full -- the server has too many connections\n")
    :too_long => _ = Net.write(socket, "refused too_long -- the limit is {max_line_size} bytes\n")
    :draining => _ = Net.write(socket, "refused stopping -- the server is shutting down\n")
    :idle | :stopped(_) | :closed | :aborted => {}
  }
}
