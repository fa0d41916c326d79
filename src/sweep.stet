// Works out the area that an arm covers, standing still or over a whole move.
//
// A sweep is the union of the arm's footprints at poses along its path. The footprints are drawn
// wide enough to cover what happens between those poses. A standing arm's is just as wide, so an
// arm that has stopped beside the other can always leave the way it came.
import ./area { Area, Bar, covers, is_in, is_in_bar, square_count }
import ./kinematics { Pose, to_radians }
import ./layout { Side, forearm_length, link_radius, upper_arm_length }
import ./path { Leg, Path }

// No point of an arm travels further than this, in millimeters, from one drawn pose to the next.
const max_travel = 4.0

// Any point of an arm is within half of `max_travel` of a drawn pose, and within half a diagonal of
// its square's center. The last term is for the rounding of angles.
const drawn_radius = link_radius + max_travel / 2.0 + area.square_size * 0.71 + 0.1

// Whether either link of that arm, in that pose, is drawn on the square.
pub spec fn is_under(square: Int, side: Side, pose: Pose) -> Bool {
  opaque
  arm = pose.skeleton(side)
  is_in_bar(square, Bar { start: arm.base, end: arm.elbow, radius: drawn_radius })
    or is_in_bar(square, Bar { start: arm.elbow, end: arm.gripper, radius: drawn_radius })
}

pub spec fn is_footprint(covered: Area, side: Side, pose: Pose) -> Bool {
  every square in 0..square_count { is_in(square, covered) == is_under(square, side, pose) }
}

// A path, with the area that it needs while it's followed and the area that it needs afterward.
// They're frozen because they're large, and every command works on a copy of the cell.
pub type Move {
  pub readonly path: Frozen<Path>,
  pub readonly swept: Frozen<Area>,
  pub readonly at_end: Frozen<Area>,
}
  claim covers(@swept, @at_end)
  claim is_footprint(@at_end, @path.to.side, @path.to.pose)

pub fn Move.along(take path: Path) -> Move {
  claim result.path.value == path

  side = path.from.side
  at_end = footprint(side, path.to.pose)
  var swept = copy at_end
  for leg in path.legs { draw_leg(edit swept, side, leg) }

  Move { path: Frozen.of(path), swept: Frozen.of(swept), at_end: Frozen.of(at_end) }
}

pub fn footprint(side: Side, pose: Pose) -> Area {
  claim is_footprint(result, side, pose)

  var covered = Area.empty()
  draw_pose(edit covered, side, pose)
  covered
}

// Leaves out the leg's last pose, which is the next leg's first or the end of the path.
fn draw_leg(edit covered: Area, side: Side, leg: Leg) {
  claim covers(covered, old covered)

  steps = (longest_travel(leg) / max_travel).ceil().to_int() else panic("a length isn't a number")
  for step in 0..steps { draw_pose(edit covered, side, leg.pose_at(step, steps)) }
}

// Returns a limit on how far any point of the arm travels: each joint's turn, times the most that
// the arm can extend beyond that joint.
fn longest_travel(leg: Leg) -> F64 {
  to_radians((leg.to.shoulder - leg.from.shoulder).abs()) * (upper_arm_length + forearm_length)
    + to_radians((leg.to.elbow - leg.from.elbow).abs()) * forearm_length
}

fn draw_pose(edit covered: Area, side: Side, pose: Pose) {
  claim every square in 0..square_count {
    is_in(square, covered) == (is_in(square, old covered) or is_under(square, side, pose))
  }

  arm = pose.skeleton(side)
  covered.add_bar(Bar { start: arm.base, end: arm.elbow, radius: drawn_radius })
  covered.add_bar(Bar { start: arm.elbow, end: arm.gripper, radius: drawn_radius })
}
