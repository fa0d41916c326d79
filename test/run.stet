// Checks the built server, for what a simulation can't show: real sockets, speed and memory.
// The program's path is in PROGRAM, and a free port is in PORT.
import exec
import net
import settings
import tasks
import unix

fn connect(port: net.Port) -> net.Conn { net.connect("127.0.0.1", port) }

fn read_reply(caller: net.Conn) -> Text {
  var reply = List<u8>()
  while not reply.ends_with("\n") { reply.extend(caller.next() else panic("the server hung up")) }
  reply.utf8_lossy()
}

fn read_to_end(caller: net.Conn) -> Text {
  var replies = List<u8>()
  while caller.next() is some(bytes) { replies.extend(bytes) }
  replies.utf8_lossy()
}

// Sends a line, and panics unless the reply has `expected` in it.
fn ask(caller: net.Conn, line: Str, expected: Str = "ok arm=") -> Text {
  caller.add("{line}\n".bytes)
  reply = read_reply(caller)
  if not reply.contains(expected) { panic("`{line}` got {reply}") }
  reply
}

// Returns the connection of the one caller in a hundred that gets the arm.
fn compete_for(port: net.Port, side: Str) -> net.Conn {
  var callers = List<net.Conn>(), winners = List<net.Conn>()
  for _ in 0..100 { callers.push(connect(port)) }
  for caller in callers { caller.add("control {side}\n".bytes) }
  for caller in take callers {
    if read_reply(caller).starts_with("ok") { winners.push(caller) }
  }

  if winners.size != 1 { panic("{winners.size} callers got the same arm") }
  winners.remove(0)
}

// Packs the table like a honeycomb, with the longest names.
fn fill_table(caller: net.Conn) {
  var count = 0
  for row in 0..22 {
    for x in -580 + row % 2 * 20..=580 by 40 {
      _ = ask(caller, "add {count.zero_pad(32)} {x} {row * 35 - 380}")
      count += 1
    }
  }

  if ask(caller, "parts", "ok ").count("=") != count { panic("a part isn't listed") }
}

// Makes the widest swing, and then plans the longest line.
fn make_largest_moves(caller: net.Conn) {
  _ = ask(caller, "move -750 -370 cw")
  _ = ask(caller, "wait", "state=idle at=-750,-370")
  _ = ask(caller, "move -750 370")
  _ = ask(caller, "wait", "state=idle at=-750,370")
  _ = ask(caller, "move -198 525")
  _ = ask(caller, "wait", "state=idle at=-198,525")
  _ = ask(caller, "line -198 -525", "state=moving")
}

// Runs many short trials, each of which begins at home.
fn reset_between_trials(caller: net.Conn) {
  for _ in 0..200 {
    _ = ask(caller, "reset".pad_end(255), "state=idle at=-350,350")
    _ = ask(caller, "line -350 349", "state=moving")
    _ = ask(caller, "wait", "state=idle at=-350,349")
  }
}

// Each arm takes a part from the middle of the table, so one has to wait for the other.
fn fetch_part(caller: net.Conn, x: Int) {
  _ = ask(caller, "move {x} 5")
  _ = ask(caller, "wait", "state=idle at={x},5")
  _ = ask(caller, "pick", "holding=0")
  _ = ask(caller, "home")
  _ = ask(caller, "wait", "state=idle")
}

// Whether the right arm is at home with no move and no caller, or gets so within two seconds.
fn is_right_arm_freed(watcher: net.Conn) -> Bool {
  for _ in 0..200 {
    status = ask(watcher, "status right")
    if status.contains("state=idle at=350,-350") and status.contains("caller=no") { return true }
    _ = tasks.sleep(10ms)
  }

  false
}

// A program whose sending side is closed gets past a wait with nothing to wait for, and ends at the
// next. The server has to be fresh, and is left that way.
fn close_after_sending(port: net.Port) {
  caller = connect(port)
  caller.add("control left strict\nhome\nwait\nadd a 0 0\nmove 0 0\nwait\npick\n".bytes)
  Net.shutdown(caller)
  replies = read_to_end(caller)
  if replies.lines().size != 5 or not replies.lines().all(reply => reply.starts_with("ok ")) {
    panic("a program that closed its sending side got {replies}")
  }

  next = connect(port)
  _ = ask(next, "status left", "caller=no")
  _ = ask(next, "control left")
  _ = ask(next, "wait", "state=idle at=0,0")
  _ = ask(next, "parts", "ok a=0,0")
  for line in ["remove a", "reset", "quit"] { _ = ask(next, line, "ok") }
}

type Departure = close | close_sending_side | reset

// However a caller leaves in a wait, with up to 4 MB of its program still to come, its arm is
// freed and its move is dropped. TCP holds a close back behind input that the server hasn't read,
// which a simulation doesn't. The left arm has to be standing in the middle.
fn leave_in_a_wait(port: net.Port, left: net.Conn, wait: Str, size: Int, departure: Departure) {
  right = connect(port)
  _ = ask(right, "control right")
  _ = ask(right, "move 0 0", "state=waiting")
  program = "home\nwait\nmove 0 0\nwait\n".repeat(size / 24 + 1)
  right.add("{wait}\n{program.first_bytes(size)}".bytes)
  match departure {
    :close => Net.close(right)
    :close_sending_side => Net.shutdown(right)
    :reset => net.reset(right)
  }

  if not is_right_arm_freed(left) {
    panic("a {departure.name} went unnoticed, {size} bytes after `{wait}`")
  }
}

fn leave_in_every_way(port: net.Port, left: net.Conn) {
  for halvings in reverse 0..=22 {
    for wait in ["wait", "wait 60000"] {
      for departure in Departure.all {
        leave_in_a_wait(port, left, wait, 4_000_000 >> halvings, departure)
      }
    }
  }
}

// A caller that stays gets every reply in order, even to this program of 16 MB.
fn stay_through_a_long_program(port: net.Port) {
  right = connect(port)
  _ = ask(right, "control right")
  _ = ask(right, "move 0 0", "state=waiting")
  var program = "wait 1000\ncancel\n"
  var expected: List<Text> = ["state=waiting", "state=idle"]
  for index in 0..64_000 {
    target = 2000 + index % 7000
    program.add("move {target} 0".pad_end(249) + "\n")
    expected.push("too_far near={target},0")
    if index % 1000 == 0 {
      program.add("line 350 -349\nwait\nhome\nwait\n")
      expected.extend(["state=moving", "state=idle at=350,-349", "state=moving", "state=idle"])
    }
  }

  (_, replies) = tasks.all(() => right.add("{program}quit\n".bytes), () => read_to_end(right))
  check_replies(replies, expected)
}

// Panics unless each reply has its words in it, and there's one more for `quit`.
fn check_replies(replies: Str, expected: [Text]) {
  lines = replies.lines()
  if lines.size != expected.size + 1 { panic("a long program got {lines.size} replies") }
  for index, words in expected {
    if not lines[index].contains(words) { panic("line {index} got {lines[index]}") }
  }
}

// A wait hears of a deadlock even with 16 MB of a strict program behind it, none of which then runs
// until its `resume`. Both arms have to be at home, and the right one is left there.
fn halt_a_long_program(port: net.Port, left: net.Conn) {
  right = connect(port)
  _ = ask(right, "control right strict")
  _ = ask(left, "move -60 100")
  _ = ask(left, "wait", "state=idle at=-60,100")
  _ = ask(right, "move 60 -100")
  _ = ask(right, "wait", "state=idle at=60,-100")
  _ = ask(right, "move -60 100", "cause=arm")

  count = 64_000
  program = "wait\ncancel\n{("home".pad_end(249) + "\n").repeat(count)}resume\nhome\nwait\nquit\n"
  (_, replies, _) = tasks.all(
    () => right.add(program.bytes),
    () => read_to_end(right),
    () => {
      _ = tasks.sleep(500ms)  // By now, the wait has stopped reading ahead.
      ask(left, "move 60 -100", "refused deadlock")
    },
  )

  var expected: List<Text> = ["refused deadlock blocked_by=left", "state=idle at=60,-100"]
  expected.grow_by(count, "refused halted after=deadlock")
  expected.extend(["state=idle at=60,-100", "state=moving", "state=idle at=350,-350"])
  check_replies(replies, expected)
}

// Sets up as many zones as there can be, with the longest names. One is the shared middle. Each of
// the others is shared and holds all behind the left base, or is a keep-out zone beyond reach.
fn fill_with_zones(caller: net.Conn) {
  _ = ask(caller, "zone {0.zero_pad(32)} shared -240 -480 240 480")
  for index in 1..32 {
    rest = if index % 8 == 0 {
      "keep_out -9999 -9999 9999 -590"
    } else {
      "shared -9999 -9999 -389 9999"
    }

    _ = ask(caller, "zone {index.zero_pad(32)} {rest}")
  }

  _ = ask(caller, "zone extra shared 0 0 1 1", "refused too_many_zones")
  if ask(caller, "zones", "ok ").count("=") != 32 { panic("a zone isn't listed") }
}

// Sends a program whole. Without a shared zone, two of these at once end in a deadlock.
fn work_in_the_middle(caller: net.Conn, first: Str, second: Str) {
  caller.add("move {first}\nwait\nmove {second}\nwait\nhome\nwait\n".bytes)
  var replies = List<u8>()
  while replies.count(byte => byte == '\n') < 6 {
    replies.extend(caller.next() else panic("the server hung up"))
  }

  if replies.contains("refused") { panic("a program in the middle got {replies.utf8_lossy()}") }
}

// Both arms have to be at home, and are left there.
fn take_turns_in_the_middle(port: net.Port, left: net.Conn) {
  right = connect(port)
  _ = ask(right, "control right strict")
  fill_with_zones(left)
  _ = tasks.all(
    () => work_in_the_middle(left, "-60 100", "60 -100"),
    () => work_in_the_middle(right, "60 -100", "-60 100"),
  )

  for index in 0..32 { _ = ask(right, "unzone {index.zero_pad(32)}") }
  _ = ask(right, "quit", "ok")
}

fn main() {
  program = Env.get("PROGRAM") else panic("PROGRAM isn't set")
  port = settings.port("PORT") else panic("PORT isn't set")
  command = exec.any_program(program, ["--listen", "127.0.0.1:{port}"])
  :started(server) = exec.start(command, exec.Start { output: :pipe, error: :inherit })
    else panic("the server didn't start")
  if Exec.stream(server, :output)?.next() is none { panic("the server didn't start") }

  close_after_sending(port)
  left = compete_for(port, "left")
  right = compete_for(port, "right")
  fill_table(left)
  _ = tasks.all(() => fetch_part(left, 0), () => fetch_part(right, 40))

  _ = ask(right, "quit", "ok")
  take_turns_in_the_middle(port, left)
  halt_a_long_program(port, left)
  _ = ask(left, "move 0 0")
  _ = ask(left, "wait", "state=idle")
  stay_through_a_long_program(port)
  leave_in_every_way(port, left)
  fill_with_zones(left)
  reset_between_trials(left)
  make_largest_moves(left)

  // On Windows, :term is a kill.
  stopped = exec.stop(server, :term, 10s)
  if stopped is not :exited(0) and Process.system() is not :windows {
    panic("the server didn't stop cleanly")
  }
}
