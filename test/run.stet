// Checks the built server, for what a simulation can't show: real sockets, speed and memory.
// The program's path is in PROGRAM, and a free port is in PORT.
import exec
import net
import settings
import tasks
import unix

fn connect(port: net.Port) -> net.Conn { net.connect("127.0.0.1", port) }

fn read_reply(caller: net.Conn) -> Text {
  var reply = List<u8>()
  while not reply.ends_with("\n") { reply.extend(caller.next() else panic("the server hung up")) }
  reply.utf8_lossy()
}

// Sends a line, and panics unless the reply has `expected` in it.
fn ask(caller: net.Conn, line: Str, expected: Str = "ok arm=") -> Text {
  caller.add("{line}\n".bytes)
  reply = read_reply(caller)
  if not reply.contains(expected) { panic("`{line}` got {reply}") }
  reply
}

// Returns the connection of the one caller in a hundred that gets the arm.
fn compete_for(port: net.Port, side: Str) -> net.Conn {
  var callers = List<net.Conn>(), winners = List<net.Conn>()
  for _ in 0..100 { callers.push(connect(port)) }
  for caller in callers { caller.add("control {side}\n".bytes) }
  for caller in take callers {
    if read_reply(caller).starts_with("ok") { winners.push(caller) }
  }

  if winners.size != 1 { panic("{winners.size} callers got the same arm") }
  winners.remove(0)
}

// Packs the table like a honeycomb, with the longest names.
fn fill_table(caller: net.Conn) {
  var count = 0
  for row in 0..22 {
    for x in -580 + row % 2 * 20..=580 by 40 {
      _ = ask(caller, "add {count.zero_pad(32)} {x} {row * 35 - 380}")
      count += 1
    }
  }

  if ask(caller, "parts", "ok ").count("=") != count { panic("a part isn't listed") }
}

// Makes the widest swing, and then plans the longest line.
fn make_largest_moves(caller: net.Conn) {
  _ = ask(caller, "move -750 -370 cw")
  _ = ask(caller, "wait", "state=idle at=-750,-370")
  _ = ask(caller, "move -750 370")
  _ = ask(caller, "wait", "state=idle at=-750,370")
  _ = ask(caller, "move -198 525")
  _ = ask(caller, "wait", "state=idle at=-198,525")
  _ = ask(caller, "line -198 -525", "state=moving")
}

// Each arm takes a part from the middle of the table, so one has to wait for the other.
fn fetch_part(caller: net.Conn, x: Int) {
  _ = ask(caller, "move {x} 5")
  _ = ask(caller, "wait", "state=idle at={x},5")
  _ = ask(caller, "pick", "holding=0")
  _ = ask(caller, "home")
  _ = ask(caller, "wait", "state=idle")
}

// Whether the right arm is at home with no move and no caller, or gets so within two seconds.
fn is_right_arm_freed(watcher: net.Conn) -> Bool {
  for _ in 0..200 {
    status = ask(watcher, "status right")
    if status.contains("state=idle at=350,-350") and status.contains("caller=no") { return true }
    _ = tasks.sleep(10ms)
  }

  false
}

// TCP holds a close back behind input that the server hasn't read, which a simulation doesn't.
fn hang_up_in_a_wait(left: net.Conn, take right: net.Conn) {
  _ = ask(left, "move 0 0")
  _ = ask(right, "move 0 0", "state=waiting")
  right.add(("wait\n" + "home\nwait\nmove 0 0\nwait\n".repeat(10_000)).bytes)
  Net.close(right)
  if not is_right_arm_freed(left) { panic("a caller that hung up still has its arm") }
  _ = ask(left, "wait", "state=idle")
}

fn main() {
  program = Env.get("PROGRAM") else panic("PROGRAM isn't set")
  port = settings.port("PORT") else panic("PORT isn't set")
  command = exec.any_program(program, ["--listen", "127.0.0.1:{port}"])
  :started(server) = exec.start(command, exec.Start { output: :pipe, error: :inherit })
    else panic("the server didn't start")
  if Exec.stream(server, :output)?.next() is none { panic("the server didn't start") }

  left = compete_for(port, "left")
  right = compete_for(port, "right")
  fill_table(left)
  _ = tasks.all(() => fetch_part(left, 0), () => fetch_part(right, 40))
  hang_up_in_a_wait(left, right)
  make_largest_moves(left)

  // On Windows, :term is a kill.
  stopped = exec.stop(server, :term, 10s)
  if stopped is not :exited(0) and Process.system() is not :windows {
    panic("the server didn't stop cleanly")
  }
}
