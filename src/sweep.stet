// Works out the area that an arm covers, standing still or over a whole move.
//
// A sweep is the union of the arm's footprints at poses along its path. The footprints are drawn
// wide enough to cover what happens between those poses. A standing arm's is just as wide, so an
// arm that has stopped beside the other can always leave the way it came.
part proofs/sweep

import ./area { Area, Bar, are_apart, covers, is_in, is_in_bar, square_count, touches }
import ./kinematics { Pose, to_radians }
import ./layout { Rectangle, Side, forearm_length, link_radius, upper_arm_length }
import ./path { Leg, Path, has_turned, is_partway, time_for }

// No point of an arm travels further than this, in millimeters, from one drawn pose to the next.
const max_travel = 4.0

// Any point of an arm is within half of `max_travel` of a drawn pose, and within half a diagonal of
// its square's center. The last term is for the rounding of angles.
const drawn_radius = link_radius + max_travel / 2.0 + F64(area.square_size) * 0.71 + 0.1

// Whether either link of that arm, in that pose, is drawn on the square.
pub spec fn is_under(square: Int, side: Side, pose: Pose) -> Bool {
  opaque
  arm = pose.skeleton(side)
  is_in_bar(square, Bar { start: arm.base, end: arm.elbow, radius: drawn_radius })
    or is_in_bar(square, Bar { start: arm.elbow, end: arm.gripper, radius: drawn_radius })
}

pub spec fn is_footprint(covered: Area, side: Side, pose: Pose) -> Bool {
  every square in 0..square_count { is_in(square, covered) == is_under(square, side, pose) }
}

pub spec fn has_footprint(covered: Area, side: Side, pose: Pose) -> Bool {
  every square in 0..square_count {
    if is_under(square, side, pose) { is_in(square, covered) }
  }
}

// A limit on how far any point of the arm travels between two poses. It counts millidegrees times
// millimeters, and 57,296 of those are a millimeter.
spec fn travel(from: Pose, to: Pose) -> Int {
  (to.shoulder - from.shoulder).abs() * 550 + (to.elbow - from.elbow).abs() * 250
}

// Whether the arm is within 2.1 mm of where it would be in the pose `drawn`. The footprint of that
// pose is wide enough to hold it then, as sweep.tests checks.
pub spec fn is_close(pose: Pose, drawn: Pose) -> Bool { travel(pose, drawn) <= 120_000 }

pub spec fn has_room_for(covered: Area, side: Side, pose: Pose) -> Bool {
  any drawn: Pose {
    is_close(pose, drawn) and has_footprint(covered, side, drawn)
  }
}

// Whether each arm is close to a footprint, and those two have no square in common.
pub spec fn are_clear(left: Pose, right: Pose) -> Bool {
  any drawn_left: Pose {
    is_close(left, drawn_left) and any drawn_right: Pose {
      is_close(right, drawn_right) and share_no_square(drawn_left, drawn_right)
    }
  }
}

spec fn share_no_square(left: Pose, right: Pose) -> Bool {
  every square in 0..square_count {
    not (is_under(square, :left, left) and is_under(square, :right, right))
  }
}

pub spec fn is_reachable(square: Int, side: Side) -> Bool {
  opaque
  any pose: Pose { is_under(square, side, pose) }
}

// Whether the rectangle touches every square that both arms can be drawn on.
pub spec fn covers_common_reach(bounds: Rectangle) -> Bool {
  opaque
  every square in 0..square_count {
    if is_reachable(square, :left) and is_reachable(square, :right) { touches(square, bounds) }
  }
}

// Whether the square is under the arm at one of the poses that are drawn for a leg.
spec fn is_passed_over(square: Int, side: Side, leg: Leg) -> Bool {
  steps = steps_in(leg)
  any step in 0..steps { is_under(square, side, leg.pose_at(step, steps)) }
}

// A path, with the area that it needs while it's followed and the area that it needs afterward.
// They're frozen because they're large, and every command works on a copy of the cell.
pub type Move {
  pub readonly path: Frozen<Path>,
  pub readonly swept: Frozen<Area>,
  pub readonly at_end: Frozen<Area>,
}
  claim is_footprint(@at_end, @path.to.side, @path.to.pose)

  // The sweep has the arm at its start, along every leg and at its end, and has nothing else.
  claim has_footprint(@swept, @path.from.side, @path.from.pose)
  claim every square in 0..square_count {
    is_in(square, @swept)
      == (is_in(square, @at_end)
        or any leg in @path.legs { is_passed_over(square, @path.from.side, leg) })
  }

  claim covers(@swept, @at_end)

pub fn Move.along(take path: Path) -> Move {
  claim result.path.value == path

  side = path.from.side
  at_end = footprint(side, path.to.pose)
  var swept = copy at_end
  for index, leg in path.legs {
    invariant every square in 0..square_count {
      is_in(square, swept)
        == (is_in(square, at_end)
          or any done in 0..index { is_passed_over(square, side, path.legs[done]) })
    }

    draw_leg(edit swept, side, leg)
  }

  prove path.legs[0].pose_at(0, steps_in(path.legs[0])) == path.from.pose
  Move { path: Frozen.of(path), swept: Frozen.of(swept), at_end: Frozen.of(at_end) }
}

pub fn Move.pose_at(self, elapsed: Duration) -> Pose {
  require elapsed >= 0s
  claim result == @path.pose_at(elapsed)

  // The arm doesn't leave its sweep between the poses that were drawn.
  claim has_room_for(@swept, @path.from.side, result)

  pose = @path.pose_at(elapsed)
  prove every index, leg in @path.legs {
    into = elapsed.micros() - time_for(@path.legs[..index])
    if 0 <= into < leg.duration.micros() { has_room_for(@swept, @path.from.side, pose) }
  } by {
    sweep_has_room(self, index, pose, elapsed.micros() - time_for(@path.legs[..index]))
  }

  pose
}

pub fn footprint(side: Side, pose: Pose) -> Area {
  claim is_footprint(result, side, pose)

  var covered = Area.empty()
  draw_pose(edit covered, side, pose)
  covered
}

// Leaves out the leg's last pose, which is the next leg's first or the end of the path.
fn draw_leg(edit covered: Area, side: Side, leg: Leg) {
  claim every square in 0..square_count {
    is_in(square, covered) == (is_in(square, old covered) or is_passed_over(square, side, leg))
  }

  steps = steps_in(leg)
  for step in 0..steps { draw_pose(edit covered, side, leg.pose_at(step, steps)) }
}

// Returns how many poses are drawn for a leg.
fn steps_in(leg: Leg) -> Int {
  claim never panics
  claim result >= 1 and travel(leg.from, leg.to) <= result * 230_000

  max((longest_travel(leg) / max_travel).ceil().to_int() else panic("a length isn't a number"), 1)
}

// Returns a limit on how far any point of the arm travels: each joint's turn, times the most that
// the arm can extend beyond that joint.
fn longest_travel(leg: Leg) -> F64 {
  to_radians((leg.to.shoulder - leg.from.shoulder).abs()) * (upper_arm_length + forearm_length)
    + to_radians((leg.to.elbow - leg.from.elbow).abs()) * forearm_length
}

fn draw_pose(edit covered: Area, side: Side, pose: Pose) {
  claim every square in 0..square_count {
    is_in(square, covered) == (is_in(square, old covered) or is_under(square, side, pose))
  }

  arm = pose.skeleton(side)
  covered.add_bar(Bar { start: arm.base, end: arm.elbow, radius: drawn_radius })
  covered.add_bar(Bar { start: arm.elbow, end: arm.gripper, radius: drawn_radius })
}
