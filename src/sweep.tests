import random
import vectors { Vec2, vec2 }
import ./area { has_point }
import ./kinematics { Angle, Stance }
import ./samples { any_path, point, rectangle }

// Returns points on the edge of an arm's body, which reaches 25 mm from its links' center lines.
fn outline(side: Side, pose: Pose) -> List<Vec2<F64>> {
  arm = pose.skeleton(side)
  var points = List<Vec2<F64>>()
  for (start, end) in [(arm.base, arm.elbow), (arm.elbow, arm.gripper)] {
    along = (end - start).normalize_or_zero() * 25.0
    across = vec2(-along.y, along.x)
    for step in 0..=10 {
      center = start.mix(end, F64(step) / 10.0)
      points.extend([center + across, center - across])
    }

    for degrees in -75..=75 by 15 {
      angle = F64(degrees).to_radians()
      points.push(end + along * angle.cos() + across * angle.sin())
    }
  }

  points
}

// The proofs stop at `is_close`, so this is what ties them to the arm's body.
test "a footprint holds the arm in every pose that's close to it" (seed: Int, side: Side) {
  var rng = random.new(seed)
  for _ in 0..10 {
    drawn = Pose { shoulder: rng.below(300_001) - 150_000, elbow: rng.below(300_001) - 150_000 }
    covered = footprint(side, drawn)
    for shoulder_turn in -218..=218 by 109 {
      most = (120_000 - shoulder_turn.abs() * 550) / 250
      for elbow_turn in [-most, 0, most] {
        shoulder = Angle.of(drawn.shoulder + shoulder_turn) else continue
        elbow = Angle.of(drawn.elbow + elbow_turn) else continue
        expect outline(side, Pose { shoulder, elbow }).all(at => has_point(covered, at))
      }
    }
  }
}

test "a footprint is wide enough for a close pose, even at the corner of a square" {
  expect drawn_radius > 25.0 + to_radians(120_000) + 2.5 * 2.0.sqrt()
  expect (upper_arm_length + forearm_length, forearm_length) == (550.0, 250.0)  // as in `travel`
}

test "an arm stays inside its swept area at every moment" (
  seed: Int,
  side: Side,
  is_straight: Bool,
) {
  var rng = random.new(seed)
  move = Move.along(any_path(edit rng, side, is_straight))
  duration = move.path.duration()
  for step in 0..=997 {
    expect outline(side, move.path.pose_at(duration * step / 997))
      .all(at => has_point(move.swept, at))
  }

  expect outline(side, move.path.to.pose).all(at => has_point(move.at_end, at))
}

test "a quarter turn of the shoulder sweeps little more than its quarter circle" {
  from = Stance.at(:left, point(197, 0), :cw)
  move = Move.along(Path.by_joints(from, Stance.at(:left, point(-350, 547), :cw)))

  // That's the quarter circle that the gripper's edge traces, and half an arm on each side of it.
  exact = 3.1416 * 572.0 * 572.0 / 4.0 + 2.0 * 25.0 * 547.0
  expect exact < move.swept.square_millimeters() < exact * 1.08
  expect has_point(move.swept, vec2(50.0, 400.0)) and not has_point(move.swept, vec2(65.0, 415.0))
}

test "going back sweeps exactly the same area" (seed: Int, side: Side, is_straight: Bool) {
  var rng = random.new(seed)
  there = any_path(edit rng, side, is_straight)
  back = if is_straight {
    Path.straight(there.to, there.from.point)
  } else {
    Path.by_joints(there.to, there.from)
  }

  expect Move.along(there).swept == Move.along(back).swept
}

test "every pose fits on the grid, and none reaches an arm that's at home" {
  (side, other) = each((Side.left, Side.right), (Side.right, Side.left))
  var reach = Area.empty()
  for shoulder in -150..=150 {
    for elbow in -150..=150 by 10 {
      draw_pose(edit reach, side, Pose { shoulder: shoulder * 1000, elbow: elbow * 1000 })
    }
  }

  expect not reach.overlaps(footprint(other, Stance.home(other).pose))
}

// The proof that a shared middle rules out deadlocks takes this as given.
test "the arms can only both be drawn on squares that touch the middle" {
  // The second is the smallest rectangle around all that both arms' bodies can reach.
  middle = each(rectangle(-240, -480, 240, 480), rectangle(-225, -457, 225, 457))
  reach = upper_arm_length + forearm_length + drawn_radius + 0.01
  for y in -600..600 by 5 {
    for x in -950..950 by 5 {
      center = vec2(F64(x) + 2.5, F64(y) + 2.5)
      if Side.all.all(side => (center - side.base.vector()).length() <= reach) {
        expect middle.low.x - 5 <= x <= middle.high.x and middle.low.y - 5 <= y <= middle.high.y
      }
    }
  }
}
