// What the scenes share: ways to send lines and to read their replies, and a few zones.
import server/scenarios { write_bytes, write_bytes_until }
import ../main { with_server }

// Each of the connections "left" and "right" commands the arm of that name. The one that's named as
// `strict` halts at a refusal.
pub fn with_both_arms(strict: Str? = none, scenario: fn()) {
  with_server(() => {
    for side in ["left", "right"] {
      accept(side, [if side == strict { "control {side} strict" } else { "control {side}" }])
    }

    scenario()
  })
}

// Sends text on the named connection, which stays open, and returns what arrives within a second,
// without the last newline. Each call that gets a reply takes 100 ms.
pub fn send(connection: Str, text: Str) -> Text {
  write_bytes(connection, text, 1s).bytes().utf8_lossy().trim_suffix("\n")
}

pub fn ask(connection: Str, line: Str) -> Text { send(connection, "{line}\n") }

// Sends nothing, and returns what arrives within that time.
pub fn listen(connection: Str, time: Duration) -> Text {
  write_bytes(connection, "", time).bytes().utf8_lossy().trim_suffix("\n")
}

// Returns the reply to a line, which has to take just that long.
pub fn reply_after(time: Duration, connection: Str, line: Str) -> Text {
  expect write_bytes(connection, "{line}\n", time - 20ms).bytes().is_empty()
  listen(connection, 40ms)
}

// Sends several lines at once, and returns their replies. The server takes no time between them,
// so only their waits move its clock.
pub fn run_program(connection: Str, lines: [Str]) -> List<Text> {
  reply = write_bytes_until(connection, lines.join("\n") + "\n", 1m, so_far => {
    so_far.bytes().count(byte => byte == '\n') == lines.size
  })

  reply.bytes().utf8_lossy().lines().map(line => "{line}")
}

// Sends several lines at once, and expects each to be accepted with the arm's status.
pub fn accept(connection: Str, lines: [Str]) {
  replies = run_program(connection, lines)
  expect replies.size == lines.size
  expect replies.filter(reply => not reply.starts_with("ok arm=")) == []
}

// Returns just the named fields of a reply, or all of it if it lacks one.
pub fn fields(reply: Str, names: Str) -> Text {
  var found = List<Text>()
  for name in names.words() {
    found.push(reply.words().first_where(word => word.starts_with("{name}=")) else return reply)
  }

  found.join(" ")
}

// Returns a reply without its explanation.
pub fn brief(reply: Str) -> Text { reply.cut_text(" -- ").0 }

pub fn refusal_of(connection: Str, line: Str) -> Text { brief(ask(connection, line)) }

pub fn run_briefly(connection: Str, lines: [Str]) -> List<Text> {
  run_program(connection, lines).map(reply => brief(reply))
}

pub fn state_of(side: Str) -> Text { fields(ask("guest", "status {side}"), "state at") }

// This covers all that both arms can reach.
pub const mid = "zone mid shared -240 -480 240 480"

// The left arm's home is in the first, and the right arm's is in the second.
pub const back = "zone back shared -400 340 400 400"
pub const front = "zone front shared -400 -400 400 -340"
