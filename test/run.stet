// Checks the built server, for what a simulation can't show: real sockets, speed and memory.
// The program's path is in PROGRAM, and a free port is in PORT.
//
// Each check that main calls starts a server of its own, so none depends on another.
import exec
import net
import settings
import tasks
import unix

fn main() {
  port = settings.port("PORT") else panic("PORT isn't set")
  start_wrongly(port)
  close_in_the_middle_of_a_line(port)
  close_after_sending(port)
  compete_for_arms_and_parts(port)
  take_turns_in_the_middle(port)
  halt_a_long_program(port)
  stay_through_a_long_program(port)
  leave_in_every_way(port)
  work_among_the_most_zones(port)
}

fn server_command(arguments: [Text]) -> exec.Command {
  exec.any_program(Env.get("PROGRAM") else panic("PROGRAM isn't set"), arguments)
}

// Runs `check` on a fresh server, which then has to stop cleanly. `check` may return connections,
// to keep them open until it has.
fn with_server<R: Owned, E>(port: net.Port, check: fn() -> R fails E) {
  command = server_command(["--listen", "127.0.0.1:{port}"])
  :started(server) = exec.start(command, exec.Start { output: :pipe, error: :inherit })
    else panic("the server didn't start")
  if Exec.stream(server, :output)?.next() is none { panic("the server didn't start") }

  _still_open = check()

  // On Windows, :term is a kill.
  stopped = exec.stop(server, :term, 10s)
  if stopped is not :exited(0) and Process.system() is not :windows {
    panic("the server didn't stop cleanly")
  }
}

// The same, with as many parts as fit. `check` gets the left arm's caller, who stays to the end.
fn with_full_table<E>(port: net.Port, check: fn(net.Conn) fails E) {
  with_server(port, () => {
    left = take_arm(port, "left")
    fill_table(left)
    check(left)
    left
  })
}

fn connect(port: net.Port) -> net.Conn { net.connect("127.0.0.1", port) }

fn take_arm(port: net.Port, arguments: Str) -> net.Conn {
  caller = connect(port)
  _ = ask(caller, "control {arguments}")
  caller
}

fn read_reply(caller: net.Conn) -> Text {
  var reply = List<u8>()
  while not reply.ends_with("\n") { reply.extend(caller.next() else panic("the server hung up")) }
  reply.utf8_lossy()
}

// Sends a line, and panics unless the reply has `expected` in it.
fn ask(caller: net.Conn, line: Str, expected: Str = "ok arm=") -> Text {
  caller.add("{line}\n".bytes)
  reply = read_reply(caller)
  if not reply.contains(expected) { panic("`{line}` got {reply}") }
  reply
}

fn go_to(caller: net.Conn, x: Int, y: Int) {
  _ = ask(caller, "move {x} {y}")
  _ = ask(caller, "wait", "state=idle at={x},{y} ")
}

// Reads until the server closes the connection. Panics unless there's one reply for each of
// `expected`, with those words in it.
fn expect_last_replies(caller: net.Conn, expected: [Text]) {
  var received = List<u8>()
  while caller.next() is some(bytes) { received.extend(bytes) }
  text = received.utf8_lossy()
  replies = text.lines()
  if replies.size != expected.size { panic("got {replies.size} replies, not {expected.size}") }
  for index, words in expected {
    if not replies[index].contains(words) { panic("line {index} got {replies[index]}") }
  }
}

// Sends a program whole and then `quit`, and checks the replies as they come.
fn run_program(caller: net.Conn, program: Str, expected: List<Text>) {
  _ = tasks.all(
    () => caller.add("{program}quit\n".bytes),
    () => expect_last_replies(caller, expected + ["ok"]),
  )
}

// Packs the table like a honeycomb, with the longest names. Two of the parts are at 0,5 and 40,5.
fn fill_table(caller: net.Conn) {
  var count = 0
  for row in 0..22 {
    for x in -580 + row % 2 * 20..=580 by 40 {
      _ = ask(caller, "add {count.zero_pad(32)} {x} {row * 35 - 380}")
      count += 1
    }
  }

  if ask(caller, "parts", "ok ").count("=") != count { panic("a part isn't listed") }
}

// Sets up as many zones as there can be, with the longest names. One is the shared middle. Each of
// the others is shared and holds all behind the left base, or is a keep-out zone beyond reach.
fn fill_with_zones(caller: net.Conn) {
  // The base is at -350, and a shared zone that comes within 38 mm of it is refused.
  behind_the_base = -350 - 39
  _ = ask(caller, "zone {0.zero_pad(32)} shared -240 -480 240 480")
  for index in 1..32 {
    rest = if index % 8 == 0 {
      "keep_out -9999 -9999 9999 -590"
    } else {
      "shared -9999 -9999 {behind_the_base} 9999"
    }

    _ = ask(caller, "zone {index.zero_pad(32)} {rest}")
  }

  _ = ask(caller, "zone extra shared 0 0 1 1", "refused too_many_zones")
  if ask(caller, "zones", "ok ").count("=") != 32 { panic("a zone isn't listed") }
}

// A server that can't start says so by its exit code, and doesn't disturb one that has.
fn start_wrongly(port: net.Port) {
  for arguments in [List<Text>(), ["--listen", "nonsense"]] {
    run = exec.run(server_command(arguments), timeout: 10s)
    if run.status is not :exited(2) { panic("{arguments} didn't exit with 2") }
    if not run.error.contains("--listen") { panic("{arguments} got {run.error.utf8_lossy()}") }
  }

  with_server(port, () => {
    run = exec.run(server_command(["--listen", "127.0.0.1:{port}"]), timeout: 10s)
    if run.status is not :exited(1) { panic("a second server on the port didn't exit with 1") }
    _ = ask(connect(port), "status left")
  })
}

// A last line with no newline may have been cut short, so it's dropped.
fn close_in_the_middle_of_a_line(port: net.Port) {
  with_server(port, () => {
    caller = connect(port)
    caller.add("control left\nadd a 0 0\nadd b 100 0".bytes)
    Net.shutdown(caller)
    expect_last_replies(caller, List.filled(2, "ok arm=left "))
    _ = ask(connect(port), "parts", "ok a=0,0\n")
  })
}

// A program whose sending side is closed gets past a wait with nothing to wait for, and ends at the
// next.
fn close_after_sending(port: net.Port) {
  with_server(port, () => {
    caller = connect(port)
    caller.add("control left strict\nhome\nwait\nadd a 0 0\nmove 0 0\nwait\npick\n".bytes)
    Net.shutdown(caller)
    expect_last_replies(caller, List.filled(5, "ok arm=left "))

    next = connect(port)
    _ = ask(next, "status left", "caller=no")
    _ = ask(next, "control left")
    _ = ask(next, "wait", "state=idle at=0,0")
    _ = ask(next, "parts", "ok a=0,0")
    for line in ["remove a", "reset", "quit"] { _ = ask(next, line, "ok") }
  })
}

// Each arm takes a part from the middle of the table, so one has to wait for the other.
fn compete_for_arms_and_parts(port: net.Port) {
  with_server(port, () => {
    left = compete_for(port, "left")
    right = compete_for(port, "right")
    fill_table(left)
    _ = tasks.all(() => fetch_part(left, 0, 5), () => fetch_part(right, 40, 5))
  })
}

// Returns the connection of the one caller in a hundred that gets the arm.
fn compete_for(port: net.Port, side: Str) -> net.Conn {
  var callers = List<net.Conn>(), winners = List<net.Conn>()
  for _ in 0..100 { callers.push(connect(port)) }
  for caller in callers { caller.add("control {side}\n".bytes) }
  for caller in take callers {
    if read_reply(caller).starts_with("ok") { winners.push(caller) }
  }

  if winners.size != 1 { panic("{winners.size} callers got the same arm") }
  winners.remove(0)
}

// Takes home the part that `fill_table` put there, whose name begins with 0.
fn fetch_part(caller: net.Conn, x: Int, y: Int) {
  go_to(caller, x, y)
  _ = ask(caller, "pick", "holding=0")
  _ = ask(caller, "home")
  _ = ask(caller, "wait", "state=idle")
}

fn take_turns_in_the_middle(port: net.Port) {
  with_full_table(port, left => {
    right = take_arm(port, "right strict")
    fill_with_zones(left)
    _ = tasks.all(
      () => work_in_the_middle(left, "-60 100", "60 -100"),
      () => work_in_the_middle(right, "60 -100", "-60 100"),
    )

    next = take_arm(port, "right strict")
    for index in 0..32 { _ = ask(next, "unzone {index.zero_pad(32)}") }
  })
}

// Without a shared zone, two of these programs at once end in a deadlock.
fn work_in_the_middle(caller: net.Conn, first: Str, second: Str) {
  program = "move {first}\nwait\nmove {second}\nwait\nhome\nwait\n"
  run_program(caller, program, List.filled(6, "ok arm="))
}

// A wait hears of a deadlock even with 16 MB of a strict program behind it, none of which then runs
// until its `resume`.
fn halt_a_long_program(port: net.Port) {
  count = 64_000
  program = "wait\ncancel\n{("home".pad_end(249) + "\n").repeat(count)}resume\nhome\nwait\n"
  var expected: List<Text> = ["refused deadlock blocked_by=left", "state=idle at=60,-100"]
  expected.grow_by(count, "refused halted after=deadlock")
  expected.extend(["state=idle at=60,-100", "state=moving", "state=idle at=350,-350"])

  with_full_table(port, left => {
    right = take_arm(port, "right strict")
    go_to(left, -60, 100)
    go_to(right, 60, -100)
    _ = ask(right, "move -60 100", "cause=arm")
    _ = tasks.all(
      () => run_program(right, program, expected),
      () => {
        _ = tasks.sleep(500ms)  // By now, the wait has stopped reading ahead.
        ask(left, "move 60 -100", "refused deadlock")
      },
    )
  })
}

// Returns a caller of the right arm, whose move is waiting for the left arm to leave the middle.
fn wait_for_the_middle(port: net.Port) -> net.Conn {
  right = take_arm(port, "right")
  _ = ask(right, "move 0 0", "state=waiting")
  right
}

// A caller that stays gets every reply in order, even to this program of 16 MB.
fn stay_through_a_long_program(port: net.Port) {
  var program = "wait 1000\ncancel\n"
  var expected: List<Text> = ["state=waiting", "state=idle"]
  for index in 0..64_000 {
    target = 2000 + index % 7000
    program.add("move {target} 0".pad_end(249) + "\n")
    expected.push("too_far near={target},0")
    if index % 1000 == 0 {
      program.add("line 350 -349\nwait\nhome\nwait\n")
      expected.extend(["state=moving", "state=idle at=350,-349", "state=moving", "state=idle"])
    }
  }

  with_full_table(port, left => {
    go_to(left, 0, 0)
    run_program(wait_for_the_middle(port), program, expected)
  })
}

type Departure = close | close_sending_side | reset

// However a caller leaves in a wait, with up to 4 MB of its program still to come, its arm is
// freed and its move is dropped. TCP holds a close back behind input that the server hasn't read,
// which a simulation doesn't.
fn leave_in_every_way(port: net.Port) {
  with_full_table(port, left => {
    go_to(left, 0, 0)
    for halvings in reverse 0..=22 {
      size = 4_000_000 >> halvings
      program = "home\nwait\nmove 0 0\nwait\n".repeat(size / 24 + 1)
      for wait in ["wait", "wait 60000"] {
        for departure in Departure.all {
          right = wait_for_the_middle(port)
          right.add("{wait}\n{program.first_bytes(size)}".bytes)
          match departure {
            :close => Net.close(right)
            :close_sending_side => Net.shutdown(right)
            :reset => net.reset(right)
          }

          if not is_right_arm_freed(left) {
            panic("a {departure.name} went unnoticed, {size} bytes after `{wait}`")
          }
        }
      }
    }
  })
}

// Whether the right arm is at home with no move and no caller, or gets so within two seconds.
fn is_right_arm_freed(watcher: net.Conn) -> Bool {
  for _ in 0..200 {
    status = ask(watcher, "status right")
    if status.contains("state=idle at=350,-350") and status.contains("caller=no") { return true }
    _ = tasks.sleep(10ms)
  }

  false
}

// Runs many short trials that each begin at home, makes the widest swing, and plans the longest
// line. The server is then stopped partway along that line.
fn work_among_the_most_zones(port: net.Port) {
  with_full_table(port, left => {
    go_to(left, 0, 0)
    fill_with_zones(left)
    for _ in 0..200 {
      _ = ask(left, "reset".pad_end(255), "state=idle at=-350,350")
      _ = ask(left, "line -350 349", "state=moving")
      _ = ask(left, "wait", "state=idle at=-350,349")
    }

    _ = ask(left, "move -750 -370 cw")
    _ = ask(left, "wait", "state=idle at=-750,-370")
    go_to(left, -750, 370)
    go_to(left, -198, 525)
    _ = ask(left, "line -198 -525", "state=moving")
  })
}
