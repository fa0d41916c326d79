// The replies to a `wait` in random deadlocks, compared with a plain model.
import random
import tasks
import server/scenarios { close, write_bytes }
import ../layout { Point, Side }
import ../samples { point, rectangle }
import ./helpers { ask }
import ./standoffs { Standoff, face_to_face, left_at_home, left_shut_out, with_standoff }

// What the caller of the arm that's in the way may do.
type Step =
  | insist(command: Text, x: Int, y: Int)  // This is refused with `deadlock`.
  | go(command: Text, x: Int, y: Int)      // This is accepted, but makes no room.
  | overreach
  | cancel
  | reconnect

const step_ms = 600  // Two seconds isn't a whole number of steps, so a step never races a reply.
const last_ms = 9000

// Returns the same standoff with the cell turned halfway around, which swaps the arms.
fn turned(standoff: Standoff) -> Standoff {
  Standoff {
    ..standoff,
    blocker: standoff.blocker.other(),
    place: opposite(standoff.place),
    way_in: standoff.way_in.map(opposite),
    wanted: opposite(standoff.wanted),
    zone: standoff.zone.map(
      zone => rectangle(-zone.high.x, -zone.high.y, -zone.low.x, -zone.low.y)
    ),
  }
}

fn Step.turned(self) -> Step {
  match self {
    :insist(command, x, y) => :insist(command, -x, -y)
    :go(command, x, y) => :go(command, -x, -y)
    :overreach | :cancel | :reconnect => self
  }
}

fn opposite(place: Point) -> Point { point(-place.x, -place.y) }

fn line_for(command: Str, x: Int, y: Int) -> Text {
  if command is "home" | "reset" { command } else { "{command} {x} {y}" }
}

fn take_step(blocker: Side, step: Step) {
  side = blocker.name
  (line, start) = match step {
    :insist(command, x, y) => (line_for(command, x, y), "refused deadlock ")
    :go("reset", _, _) => ("reset", "ok arm={side} state=idle ")
    :go(command, x, y) => (line_for(command, x, y), "ok arm={side} state=moving ")
    :overreach => ("move {if blocker is :left { 900 } else { -900 }} 0", "refused too_far ")
    :cancel => ("cancel", "ok arm={side} state=idle ")
    :reconnect => {
      expect ask(side, "quit") == "ok"
      close(side)
      ("control {side}", "ok arm={side} state=idle ")
    }
  }

  expect ask(side, line).starts_with(start)
}

// A plain model of a `wait` that's sent at `start_ms`, while the blocker takes these steps. Returns
// when the reply is due and words that it has, or none if the wait goes on.
fn model_wait(
  standoff: Standoff,
  steps: [Step],
  start_ms: Int,
  limit_ms: Int?,
) -> (Int, List<Text>)? {
  var wants: Text? = none, spent_ms = 0, place = (standoff.place.x, standoff.place.y)
  for now in 0..last_ms {
    if now % step_ms == 0 and steps.get(now / step_ms) is some(step) {
      if step is :insist(_, x, y) { wants = "wants={x},{y}" }
      if step is :go(_, x, y) and (x, y) != place { (place, wants) = ((x, y), none) }
    }

    if limit_ms == now - start_ms {
      words = wants else return (now, ["ok", "state=waiting", "cause={standoff.cause}"])
      return (now, ["ok", "state=waiting", "cause=deadlock", words])
    }

    if spent_ms == 2000 and wants is some(words) {
      return (now, ["refused", "deadlock", "blocked_by={standoff.blocker.name}", words])
    }

    spent_ms = if now >= start_ms and wants is not none { spent_ms + 1 } else { 0 }
  }

  none
}

// The seed chooses which arm waits, the blocker's steps, and the wait's start and limit.
fn compare_wait_with_model(seed: Int, given: Standoff, moves: List<Step>) {
  var rng = random.new(seed)
  waiter: Side = if rng.below(2) == 0 { :left } else { :right }
  is_turned = given.blocker == waiter
  standoff = if is_turned { turned(given) } else { given }
  own_moves = moves.map(step => if is_turned { step.turned() } else { step })
  choices = own_moves + [:overreach, :cancel, :reconnect]
  steps = List.filled_by(10, _ => copy choices[rng.below(choices.size)])
  start_ms = rng.below(6) * step_ms + step_ms / 2
  limits: List<Int?> = [none, none, 0, 1000, 2000, 2001, 3000, 5000]
  limit_ms = limits[rng.below(limits.size)]
  line = if limit_ms is some(ms) { "wait {ms}\n" } else { "wait\n" }

  with_standoff(standoff, () => {
    zero = Clock.monotonic()
    (_, (reply, heard_ms)) = tasks.all(
      () => {
        for index, step in steps {
          _ = tasks.sleep(zero + index * step_ms * 1ms - Clock.monotonic())
          take_step(standoff.blocker, step)
        }
      },
      () => {
        _ = tasks.sleep(start_ms * 1ms)
        heard = write_bytes(waiter.name, line, (last_ms - start_ms) * 1ms).bytes().utf8_lossy()
        (heard, (Clock.monotonic() - zero).ms() - 100)  // It returns 100 ms after a reply.
      },
    )

    if model_wait(standoff, steps, start_ms, limit_ms) is some((due_ms, words)) {
      expect words.filter(word => not reply.words().has(word)) == []
      expect due_ms <= heard_ms <= due_ms + 20  // The simulated network takes a few milliseconds.
    } else {
      expect reply == ""
    }
  })
}

test "whatever the other caller does, a wait hears of each deadlock that lasts" (seed: Int)
    with scenarios {
  compare_wait_with_model(seed, face_to_face, [
    :insist("move", -60, 100),
    :insist("move", -70, 110),
    :insist("line", -60, 100),
    :go("move", 60, -100),
    :go("line", 60, -100),
    :go("move", 61, -100),
  ])
}

test "a wait hears of each deadlock that lasts while its arm keeps the other from home" (seed: Int)
    with scenarios {
  compare_wait_with_model(seed, left_shut_out, [
    :insist("reset", -350, 350),
    :insist("home", -350, 350),
    :insist("move", -300, 350),
    :go("move", -100, -200),
    :go("line", -100, -201),
  ])
}

test "a wait hears of each deadlock that lasts while the other caller resets and retries" (
  seed: Int,
) with scenarios {
  compare_wait_with_model(seed, left_at_home, [
    :insist("move", 100, -100),
    :insist("move", 90, -90),
    :go("reset", -350, 350),
    :go("home", -350, 350),
    :go("move", -350, 350),
    :go("line", -350, 349),
  ])
}
