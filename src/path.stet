// The poses that an arm passes through between two stances, and how long that takes.
//
// As in a real controller, a path is a chain of legs, in each of which both joints turn at a steady
// rate. A straight line is followed by making the legs short.
import ./kinematics { Angle, Pose, Stance, bends, solve }
import ./layout { Point }
import ./refusal { Refusal }

const joint_speed = 90_000  // in millidegrees a second
const line_speed = 250.0    // the gripper's, in millimeters a second
const max_line_leg = 1.0    // in millimeters

pub data Leg { from: Pose, to: Pose, duration: Duration }

// The leg takes longer than `shortest` if a joint would otherwise have to turn too fast.
fn Leg.new(from: Pose, to: Pose, shortest: Duration) -> Leg {
  turn = max((to.shoulder - from.shoulder).abs(), (to.elbow - from.elbow).abs())
  Leg { from, to, duration: max(shortest, (turn * 1_000_000).ceil_div(joint_speed) * 1us) }
}

// Returns the pose after `step` of `steps` equal parts of the leg.
pub fn Leg.pose_at(self, step: Int, steps: Int) -> Pose {
  require 0 <= step <= steps, steps > 0

  Pose {
    shoulder: between(@from.shoulder, @to.shoulder, step, steps),
    elbow: between(@from.elbow, @to.elbow, step, steps),
  }
}

// Both ends are treated alike, so that a path and its reverse pass through the very same poses.
fn between(from: Angle, to: Angle, step: Int, steps: Int) -> Angle {
  require 0 <= step <= steps, steps > 0
  claim min(from, to) <= result <= max(from, to)

  (from * (steps - step) + to * step) / steps
}

pub type Path {
  pub readonly from: Stance,
  pub readonly to: Stance,
  pub readonly legs: List<Leg>,
  pub readonly is_straight: Bool,
}
  claim @to.side == @from.side
  claim if @is_straight {
    @to.bend == @from.bend
      and every leg in @legs { bends(leg.from, @from.bend) and bends(leg.to, @from.bend) }
  }

// Turns both joints straight to their new angles, so the gripper curves and the elbow may flip.
pub fn Path.by_joints(from: Stance, to: Stance) -> Path {
  proved require to.side == from.side

  Path { from, to, legs: [Leg.new(from.pose, to.pose, 0s)], is_straight: false }
}

// Takes the gripper along a straight line, with the elbow bent as it is in `from`.
pub fn Path.straight(from: Stance, target: Point) -> Path {
  claim if succeeds {
    result.is_straight and result.from == from and result.to.point == target
  }

  to = end_of_line(from, target)
  start = from.point.vector()
  end = target.vector()
  length = (end - start).length()
  steps = (length / max_line_leg).ceil().to_int() else panic("a length isn't a number")

  var legs = List<Leg>(), pose = from.pose
  for step in 1..=steps {
    invariant bends(pose, from.bend)

    next = solve(from.side, (start * F64(steps - step) + end * F64(step)) / F64(steps), from.bend)
    shortest = Duration.from_float_seconds(length / F64(steps) / line_speed)
      else panic("a time isn't a number")
    legs.push(Leg.new(pose, next, shortest))
    pose = next
  }

  Path { from, to, legs, is_straight: true }
}

fn end_of_line(from: Stance, target: Point) -> Stance {
  Stance.at(from.side, target, from.bend) catch _ {
    // If this fails too, a flip wouldn't help.
    _ = Stance.at(from.side, target, from.bend.flipped())
    fail Refusal.elbow_flip(target)
  }
}

pub fn Path.duration(self) -> Duration { @legs.sum(leg => leg.duration) }

pub fn Path.pose_at(self, elapsed: Duration) -> Pose {
  require elapsed >= 0s

  // The elbow never flips during a straight move, or even comes close to it.
  claim if @is_straight { bends(result, @from.bend) }

  var rest = elapsed
  for leg in @legs {
    if rest < leg.duration { return leg.pose_at(rest.micros(), leg.duration.micros()) }
    rest -= leg.duration
  }

  @to.pose
}
