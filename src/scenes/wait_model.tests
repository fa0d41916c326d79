// The replies to a `wait` in random deadlocks, compared with a model that shares no code with the
// server.
import random
import tasks
import server/scenarios { close, write_bytes }
import ./helpers { accept, ask, fields, top, with_both_arms }

// What the caller of the arm that's in the way may do. The points are for the right arm.
type Step =
  | insist(command: Text, x: Int, y: Int)  // This is refused with `deadlock`.
  | go(command: Text, x: Int, y: Int)      // This is accepted, but makes no room.
  | overreach
  | cancel
  | reconnect

// Where the right arm stands while the left one waits for it, and what its caller may then do.
type Standoff {
  place: (Int, Int),
  way_in: List<(Int, Int)>,  // where the left arm goes first
  wanted: (Int, Int),        // where it then waits to go
  has_zone: Bool,            // whether a shared zone covers the right arm's home
  cause: Text = "arm",       // why the left arm waits, outside a deadlock
  choices: List<Step>,
}

const step_ms = 600  // Two seconds isn't a whole number of steps, so a step never races a reply.
const last_ms = 9000

// Turns a point for the right arm into the same one for the arm on `side`.
fn words_for(side: Str, x: Int, y: Int) -> Text {
  if side == "right" { "{x} {y}" } else { "{-x} {-y}" }
}

fn line_for(side: Str, command: Str, x: Int, y: Int) -> Text {
  if command is "home" | "reset" { command } else { "{command} {words_for(side, x, y)}" }
}

fn Standoff.set_up(self, side: Str, waiter: Str) {
  accept(side, [line_for(side, "move", @place.0, @place.1), "wait"])
  for (x, y) in @way_in { accept(waiter, [line_for(side, "move", x, y), "wait"]) }
  if @has_zone {
    accept(side, [if side == "left" { top } else { "zone low shared -100 -400 400 -300" }])
  }

  expect fields(ask(waiter, line_for(side, "move", @wanted.0, @wanted.1)), "state cause")
    == "state=waiting cause={@cause}"
}

fn take_step(side: Str, step: Step) {
  (line, start) = match step {
    :insist(command, x, y) => (line_for(side, command, x, y), "refused deadlock ")
    :go("reset", _, _) => ("reset", "ok arm={side} state=idle ")
    :go(command, x, y) => (line_for(side, command, x, y), "ok arm={side} state=moving ")
    :overreach => ("move {words_for(side, -900, 0)}", "refused too_far ")
    :cancel => ("cancel", "ok arm={side} state=idle ")
    :reconnect => {
      expect ask(side, "quit") == "ok"
      close(side)
      ("control {side}", "ok arm={side} state=idle ")
    }
  }

  expect ask(side, line).starts_with(start)
}

// A plain model of a `wait` that's sent at `start_ms`, while the arm on `side` takes these steps.
// Returns when the reply is due and words that it has, or none if the wait goes on.
fn Standoff.model_wait(
  self,
  side: Str,
  steps: [Step],
  start_ms: Int,
  limit_ms: Int?,
) -> (Int, List<Text>)? {
  var wants: Text? = none, spent_ms = 0, place = @place
  for now in 0..last_ms {
    if now % step_ms == 0 and steps.get(now / step_ms) is some(step) {
      if step is :insist(_, x, y) { wants = "wants={words_for(side, x, y).replace(" ", ",")}" }
      if step is :go(_, x, y) and (x, y) != place { (place, wants) = ((x, y), none) }
    }

    if limit_ms == now - start_ms {
      words = wants else return (now, ["ok", "state=waiting", "cause={@cause}"])
      return (now, ["ok", "state=waiting", "cause=deadlock", words])
    }

    if spent_ms == 2000 and wants is some(words) {
      return (now, ["refused", "deadlock", "blocked_by={side}", words])
    }

    spent_ms = if now >= start_ms and wants is not none { spent_ms + 1 } else { 0 }
  }

  none
}

fn compare_wait_with_model(seed: Int, standoff: Standoff) {
  var rng = random.new(seed)
  (waiter, other) = if rng.below(2) == 0 { ("left", "right") } else { ("right", "left") }
  choices = standoff.choices + [:overreach, :cancel, :reconnect]
  steps = List.filled_by(10, _ => copy choices[rng.below(choices.size)])
  start_ms = rng.below(6) * step_ms + step_ms / 2
  limits: List<Int?> = [none, none, 0, 1000, 2000, 2001, 3000, 5000]
  limit_ms = limits[rng.below(limits.size)]
  line = if limit_ms is some(ms) { "wait {ms}\n" } else { "wait\n" }

  with_both_arms(() => {
    standoff.set_up(other, waiter)
    zero = Clock.monotonic()
    (_, (reply, heard_ms)) = tasks.all(
      () => {
        for index, step in steps {
          _ = tasks.sleep(zero + index * step_ms * 1ms - Clock.monotonic())
          take_step(other, step)
        }
      },
      () => {
        _ = tasks.sleep(start_ms * 1ms)
        heard = write_bytes(waiter, line, (last_ms - start_ms) * 1ms).bytes().utf8_lossy()
        (heard, (Clock.monotonic() - zero).ms() - 100)  // It returns 100 ms after a reply.
      },
    )

    if standoff.model_wait(other, steps, start_ms, limit_ms) is some((due_ms, words)) {
      expect words.filter(word => not reply.words().has(word)) == []
      expect due_ms <= heard_ms <= due_ms + 20  // The simulated network takes a few milliseconds.
    } else {
      expect reply == ""
    }
  })
}

test "whatever the other caller does, a wait hears of each deadlock that lasts" (seed: Int)
    with scenarios {
  compare_wait_with_model(seed, Standoff {
    place: (60, -100),
    way_in: [(-60, 100)],
    wanted: (60, -100),
    has_zone: false,
    choices: [
      :insist("move", -60, 100),
      :insist("move", -70, 110),
      :insist("line", -60, 100),
      :go("move", 60, -100),
      :go("line", 60, -100),
      :go("move", 61, -100),
    ],
  })
}

test "a wait hears of each deadlock that lasts while its arm keeps the other from home" (seed: Int)
    with scenarios {
  compare_wait_with_model(seed, Standoff {
    place: (100, 200),
    way_in: [(-200, -200), (-80, -320)],
    wanted: (100, 150),
    has_zone: true,
    choices: [
      :insist("reset", 350, -350),
      :insist("home", 350, -350),
      :insist("move", 300, -350),
      :go("move", 100, 200),
      :go("line", 100, 201),
    ],
  })
}

test "a wait hears of each deadlock that lasts while the other caller resets and retries" (
  seed: Int,
) with scenarios {
  compare_wait_with_model(seed, Standoff {
    place: (350, -350),
    way_in: [(-100, 100)],
    wanted: (-80, -320),
    has_zone: true,
    cause: "zone",
    choices: [
      :insist("move", -100, 100),
      :insist("move", -90, 90),
      :go("reset", 350, -350),
      :go("home", 350, -350),
      :go("move", 350, -350),
      :go("line", 350, -349),
    ],
  })
}
