// Checks the built server, for what a simulation can't show: real sockets, speed and memory.
// The program's path is in PROGRAM, and a free port is in PORT.
import exec
import net
import settings
import unix

fn main() {
  program = Env.get("PROGRAM") else panic("PROGRAM isn't set")
  port = settings.port("PORT") else panic("PORT isn't set")
  command = exec.any_program(program, ["--listen", "127.0.0.1:{port}"])
  :started(server) = exec.start(command, exec.Start { output: :pipe, error: :inherit })
    else panic("the server didn't start")
  if Exec.stream(server, :output)?.next() is none { panic("the server didn't start") }

  var callers = List<net.Conn>(), granted = 0
  for _ in 0..100 { callers.push(net.connect("127.0.0.1", port)) }
  for caller in callers { caller.add("control left\n".bytes) }
  for caller in callers {
    if (caller.next() else panic("no reply")).starts_with("ok") { granted += 1 }
  }

  if granted != 1 { panic("{granted} callers got the same arm") }

  // On Windows, :term is a kill.
  stopped = exec.stop(server, :term, 10s)
  if stopped is not :exited(0) and Process.system() is not :windows {
    panic("the server didn't stop cleanly")
  }
}
