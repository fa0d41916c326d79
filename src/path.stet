// The poses that an arm passes through between two stances, and how long that takes.
//
// As in a real controller, a path is a chain of legs, in each of which both joints turn at a steady
// rate. A straight line is followed by making the legs short.
import vectors { Vec2 }
import ./kinematics { Angle, Pose, Stance, bends, can_reach, solve }
import ./layout { Point }
import ./refusal { Refusal }

const joint_speed = 90_000  // in millidegrees a second
const line_speed = 250.0    // the gripper's, in millimeters a second
const max_line_leg = 1.0    // in millimeters

pub type Leg { pub readonly from: Pose, pub readonly to: Pose, pub readonly duration: Duration }
  // No joint turns faster than 90° a second, so a leg that takes no time goes nowhere.
  claim (@to.shoulder - @from.shoulder).abs() * 1000 <= 90 * @duration.micros()
  claim (@to.elbow - @from.elbow).abs() * 1000 <= 90 * @duration.micros()

// The leg takes longer than `shortest` if a joint would otherwise have to turn too fast.
fn Leg.new(from: Pose, to: Pose, shortest: Duration) -> Leg {
  turn = max((to.shoulder - from.shoulder).abs(), (to.elbow - from.elbow).abs())
  Leg { from, to, duration: max(shortest, (turn * 1_000_000).ceil_div(joint_speed) * 1us) }
}

// Whether both joints have made `step / steps` of the leg's turn, to within a millidegree.
pub spec fn is_partway(pose: Pose, leg: Leg, step: Int, steps: Int) -> Bool {
  opaque
  has_turned(pose.shoulder - leg.from.shoulder, leg.to.shoulder - leg.from.shoulder, step, steps)
    and has_turned(pose.elbow - leg.from.elbow, leg.to.elbow - leg.from.elbow, step, steps)
}

pub spec fn has_turned(so_far: Int, whole: Int, step: Int, steps: Int) -> Bool {
  -steps < so_far * steps - whole * step < steps
}

// Returns the pose after `step` of `steps` equal parts of the leg.
pub fn Leg.pose_at(self, step: Int, steps: Int) -> Pose {
  require 0 <= step <= steps, steps > 0
  claim never panics
  claim is_partway(result, self, step, steps)
  claim if step == 0 { result == @from }
  claim if step == steps { result == @to }

  Pose {
    shoulder: between(@from.shoulder, @to.shoulder, step, steps),
    elbow: between(@from.elbow, @to.elbow, step, steps),
  }
}

// Both ends are treated alike, so that a path and its reverse pass through the very same poses.
fn between(from: Angle, to: Angle, step: Int, steps: Int) -> Angle {
  require 0 <= step <= steps, steps > 0
  claim never panics  // So the result is within the joint's limits.
  claim min(from, to) <= result <= max(from, to)
  claim has_turned(result - from, to - from, step, steps)

  Int((i128(from) * (steps - step) + i128(to) * step) / steps)
}

pub type Path {
  pub readonly from: Stance,
  pub readonly to: Stance,
  pub readonly legs: List<Leg>,
  pub readonly is_straight: Bool,
}
  claim @to.side == @from.side
  claim @legs.size > 0 and leads(@legs, @from.pose, @to.pose)
  claim if @is_straight {
    @to.bend == @from.bend
      and every leg in @legs { bends(leg.from, @from.bend) and bends(leg.to, @from.bend) }
  }

// Whether the legs join up, with no jump, all the way from `start` to `end`.
pub spec fn leads(legs: [Leg], start: Pose, end: Pose) -> Bool {
  if legs.size == 0 { return start == end }
  legs[0].from == start
    and legs[legs.size - 1].to == end
    and every index in 1..legs.size { legs[index].from == legs[index - 1].to }
}

// Turns both joints straight to their new angles, so the gripper curves and the elbow may flip.
pub fn Path.by_joints(from: Stance, to: Stance) -> Path {
  proved require to.side == from.side
  claim result.from == from and result.to == to and result.legs.size == 1

  Path { from, to, legs: [Leg.new(from.pose, to.pose, 0s)], is_straight: false }
}

// Whether the arm can reach the target, and a point in each millimeter on the way, without a flip.
pub spec fn can_follow_line(from: Stance, target: Point) -> Bool {
  steps = legs_in_line(from.point, target)
  can_reach(from.side, target.vector(), from.bend) and every step in 1..steps {
    can_reach(from.side, point_on_line(from.point, target, step, steps), from.bend)
  }
}

// Takes the gripper along a straight line, with the elbow bent as it is in `from`.
pub fn Path.straight(from: Stance, target: Point) -> Path {
  claim succeeds == can_follow_line(from, target)
  claim if succeeds {
    result.is_straight and result.from == from and result.to.point == target
  }

  to = end_of_line(from, target)
  steps = legs_in_line(from.point, target)
  length = distance(from.point, target)
  shortest = Duration.from_float_seconds(length / F64(steps) / line_speed)
    else panic("a time isn't a number")

  var legs = List<Leg>(), pose = from.pose
  for step in 1..steps {
    invariant bends(pose, from.bend)
    invariant leads(legs, from.pose, pose)
    invariant every done in 1..step {
      can_reach(from.side, point_on_line(from.point, target, done, steps), from.bend)
    }

    next = solve(from.side, point_on_line(from.point, target, step, steps), from.bend)
    legs.push(Leg.new(pose, next, shortest))
    pose = next
  }

  legs.push(Leg.new(pose, to.pose, shortest))
  Path { from, to, legs, is_straight: true }
}

fn distance(start: Point, end: Point) -> F64 { (end.vector() - start.vector()).length() }

fn legs_in_line(start: Point, end: Point) -> Int {
  claim never panics

  legs = (distance(start, end) / max_line_leg).ceil().to_int() else panic("a length isn't a number")
  max(legs, 1)
}

fn point_on_line(start: Point, end: Point, step: Int, steps: Int) -> Vec2<F64> {
  (start.vector() * F64(steps - step) + end.vector() * F64(step)) / F64(steps)
}

fn end_of_line(from: Stance, target: Point) -> Stance {
  Stance.at(from.side, target, from.bend) catch _ {
    // If this fails too, a flip wouldn't help.
    _ = Stance.at(from.side, target, from.bend.flipped())
    fail Refusal.elbow_flip(target)
  }
}

// The microseconds that these legs take.
pub spec fn time_for(legs: [Leg]) -> Int {
  claim result >= 0

  legs.sum(leg => leg.duration.micros())
}

proof fn legs_run_in_order(legs: [Leg], index: Int) {
  require 0 <= index < legs.size
  claim time_for(legs[..index + 1]) == time_for(legs[..index]) + legs[index].duration.micros()
  claim every later in index + 1..=legs.size {
    time_for(legs[..index + 1]) <= time_for(legs[..later])
  }
}

pub fn Path.duration(self) -> Duration {
  claim result.micros() == min(time_for(@legs), 1 << 60)  // That's the longest Duration.

  @legs.sum(leg => leg.duration)
}

pub fn Path.pose_at(self, elapsed: Duration) -> Pose {
  require elapsed >= 0s

  // The arm goes from the path's start to its end, and takes each leg in turn at a steady rate.
  claim if elapsed == 0s { result == @from.pose }
  claim if elapsed.micros() >= time_for(@legs) { result == @to.pose }
  claim every index, leg in @legs {
    into = elapsed.micros() - time_for(@legs[..index])
    if 0 <= into < leg.duration.micros() { is_partway(result, leg, into, leg.duration.micros()) }
  }

  claim result == @to.pose or any index, leg in @legs {
    into = elapsed.micros() - time_for(@legs[..index])
    0 <= into < leg.duration.micros() and is_partway(result, leg, into, leg.duration.micros())
  }

  // The elbow never flips during a straight move, or even comes close to it.
  claim if @is_straight { bends(result, @from.bend) }

  var rest = elapsed
  for index, leg in @legs {
    invariant rest >= 0s and rest.micros() == elapsed.micros() - time_for(@legs[..index])
    invariant if elapsed == 0s and index > 0 { @legs[index - 1].to == @from.pose }
    invariant every earlier in 0..index {
      time_for(@legs[..earlier]) + @legs[earlier].duration.micros() <= elapsed.micros()
    }

    proof legs_run_in_order(@legs, index)
    if rest < leg.duration { return leg.pose_at(rest.micros(), leg.duration.micros()) }
    rest -= leg.duration
  }

  @to.pose
}
