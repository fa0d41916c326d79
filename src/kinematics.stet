// Converts between where a gripper is and the angles of its arm's joints.
//
// An angle is a whole number of millidegrees, counterclockwise, like the count of a joint's
// encoder. The shoulder's is measured from the direction that the arm faces, and the elbow's from
// the upper arm. A millidegree moves the gripper by a hundredth of a millimeter at most.
import vectors { Vec2, vec2 }
import ./layout { Point, Side, forearm_length, upper_arm_length }
import ./refusal { Refusal }

pub const max_angle = 150_000

// An arm that's nearly straight could snap to either side, so it only stops or follows a line with
// its elbow bent at least this much.
pub const min_bend = 10_000

pub type Angle = Int where -max_angle <= it <= max_angle
pub data Pose { shoulder: Angle, elbow: Angle }

// Which way the forearm turns from the upper arm: clockwise or counterclockwise.
pub type Bend = cw | ccw

pub fn Bend.flipped(self) -> Bend {
  if self is :cw { :ccw } else { :cw }
}

pub spec fn bends(pose: Pose, bend: Bend) -> Bool {
  if bend is :ccw { pose.elbow >= min_bend } else { pose.elbow <= -min_bend }
}

// Where an arm's three ends are, in the cell.
pub data Skeleton { base: Vec2<F64>, elbow: Vec2<F64>, gripper: Vec2<F64> }

pub fn Pose.skeleton(self, side: Side) -> Skeleton {
  base = side.base.vector()
  elbow = base + direction(@shoulder) * (upper_arm_length * side.facing)
  gripper = elbow + direction(@shoulder + @elbow) * (forearm_length * side.facing)
  Skeleton { base, elbow, gripper }
}

pub fn to_radians(millidegrees: Int) -> F64 { (F64(millidegrees) / 1000.0).to_radians() }

// The result is in the half turn on either side of 0.
fn to_millidegrees(radians: F64) -> Int {
  rounded = (radians.to_degrees() * 1000.0).round().to_int() else panic("an angle isn't a number")
  (rounded + 180_000).floor_mod(360_000) - 180_000
}

fn direction(millidegrees: Int) -> Vec2<F64> {
  radians = to_radians(millidegrees)
  vec2(radians.cos(), radians.sin())
}

// Returns the pose that puts the gripper at `position` with the elbow bent that way.
pub fn solve(side: Side, position: Vec2<F64>, bend: Bend) -> Pose {
  claim if succeeds { bends(result, bend) }

  offset = (position - side.base.vector()) * side.facing

  // The law of cosines gives the elbow's angle from the distance alone.
  cosine = (offset.length_squared() - upper_arm_length.powi(2) - forearm_length.powi(2))
    / (2.0 * upper_arm_length * forearm_length)
  if cosine >= 1.0 { fail Refusal.too_far(Point.nearest(position)) }
  if cosine <= -1.0 { fail Refusal.too_close(Point.nearest(position)) }
  amount = to_millidegrees(cosine.acos())
  if amount < min_bend { fail Refusal.too_far(Point.nearest(position)) }
  if amount > max_angle { fail Refusal.too_close(Point.nearest(position)) }
  elbow = if bend is :ccw { amount } else { -amount }

  // The shoulder turns the gripper from where it would be at an angle of 0 to where it has to be.
  unturned = vec2(upper_arm_length, 0.0) + direction(elbow) * forearm_length
  turn = to_millidegrees(offset.y.atan2(offset.x) - unturned.y.atan2(unturned.x))
  shoulder = Angle.of(turn) else fail Refusal.shoulder_limit(Point.nearest(position))
  Pose { shoulder, elbow }
}

// The proofs take `solve` at its word. kinematics.tests tries it on every target near an arm.
pub spec fn can_reach(side: Side, position: Vec2<F64>, bend: Bend) -> Bool {
  solve(side, position, bend) succeeds
}

// A way for one of the arms to stand still: a target, and the pose that reaches it.
pub type Stance {
  pub readonly side: Side,
  pub readonly point: Point,
  pub readonly bend: Bend,
  pub readonly pose: Pose,
}
  claim bends(@pose, @bend)
  claim solve(@side, @point.vector(), @bend) returns solved and solved == @pose

pub fn Stance.at(side: Side, point: Point, bend: Bend) -> Stance {
  claim succeeds == can_reach(side, point.vector(), bend)
  claim if succeeds {
    result.side == side and result.point == point and result.bend == bend
  }

  Stance { side, point, bend, pose: solve(side, point.vector(), bend) }
}

pub const home_bend: Bend = :cw

pub fn Stance.home(side: Side) -> Stance {
  claim result.side == side and result.point == side.home and result.bend == :cw

  Stance.at(side, side.home, home_bend) catch _ { panic("an arm can't reach its home") }
}
