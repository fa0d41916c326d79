type Nearby = Int where -1000 <= it <= 1000

fn left_pose(x: F64, y: F64, bend: Bend) -> Pose { solve(:left, vec2(x, y), bend) }

test "right angles come out exactly" {
  expect left_pose(-50.0, 250.0, :ccw) == Pose { shoulder: 0, elbow: 90_000 }
  expect left_pose(-50.0, -250.0, :cw) == Pose { shoulder: 0, elbow: -90_000 }
  expect left_pose(-100.0, 300.0, :cw) == Pose { shoulder: 90_000, elbow: -90_000 }
  expect solve(:right, vec2(100.0, -300.0), :cw) == Pose { shoulder: 90_000, elbow: -90_000 }
}

test "an arm reaches from 151 mm to 547 mm" {
  bend = each(Bend.all)
  expect left_pose(-350.0, 0.0, bend) fails :too_close(_)
  expect left_pose(-300.0, 0.0, bend) fails :too_close(_)
  expect left_pose(-200.0, 0.0, bend) fails :too_close(_)
  expect left_pose(-199.0, 0.0, bend).elbow.abs() > 149_000
  expect left_pose(197.0, 0.0, bend).elbow.abs() < 13_000
  expect left_pose(198.0, 0.0, bend) fails :too_far(_)
  expect left_pose(200.0, 0.0, bend) fails :too_far(_)
  expect left_pose(9999.0, -9999.0, bend) fails :too_far(_)
}

test "behind the base, the shoulder's limit rules out one bend or both" {
  expect left_pose(-700.0, 100.0, :cw) fails :shoulder_limit(_)
  expect left_pose(-700.0, 100.0, :ccw).shoulder > 0
  expect left_pose(-700.0, -10.0, :ccw).shoulder > 0  // The gripper has curled past the far side.
  expect left_pose(-890.0, 0.0, each(Bend.all)) fails :shoulder_limit(_)
}

test "the angles put the gripper on its target" (side: Side, x: Nearby, y: Nearby, bend: Bend) {
  target = vec2(F64(x), F64(y))
  pose = solve(side, target, bend) catch _ { return }
  expect (pose.skeleton(side).gripper - target).length() < 0.01
}

test "every pose inside the limits is found again from its gripper's position" {
  for shoulder in -149..=149 by 2 {
    for degrees in 11..=149 by 2 {
      for side in Side.all {
        for (bend, elbow) in [(Bend.ccw, degrees), (Bend.cw, -degrees)] {
          pose = Pose { shoulder: shoulder * 1000, elbow: elbow * 1000 }
          expect solve(side, pose.skeleton(side).gripper, bend) == pose
        }
      }
    }
  }
}

// Works out the shoulder's angle in degrees from the triangle of the base, the elbow and a target
// that's `ahead` of the base and `aside` from it.
fn shoulder_by_triangle(ahead: F64, aside: F64, bend: Bend) -> F64 {
  distance = vec2(ahead, aside).length()
  corner = ((distance.powi(2) + 300.0 * 300.0 - 250.0 * 250.0) / (600.0 * distance)).acos()
  angle = aside.atan2(ahead) + if bend is :cw { corner } else { -corner }
  angle.sin().atan2(angle.cos()).to_degrees()
}

test "every target in reach is hit within 0.01 mm, and every other is refused for its own reason" {
  (side, base, sign) = each((Side.left, -350, 1), (Side.right, 350, -1))
  bend = each(Bend.all)
  for ahead in -560..=560 {
    for aside in -560..=560 {
      target = Point { x: base + sign * ahead, y: sign * aside }

      // These are the squared distances at which the elbow is bent by 10° and by 150°.
      if ahead * ahead + aside * aside > 300_221 {
        expect Stance.at(side, target, bend) fails :too_far(near) and near == target
        continue
      } else if ahead * ahead + aside * aside < 22_597 {
        expect Stance.at(side, target, bend) fails :too_close(near) and near == target
        continue
      }

      // An angle is rounded to a millidegree before it's compared with its limit.
      shoulder = shoulder_by_triangle(F64(ahead), F64(aside), bend)
      stance = Stance.at(side, target, bend) catch refusal {
        expect refusal == :shoulder_limit(target) and shoulder.abs() > 150.0
        continue
      }

      expect (F64(stance.pose.shoulder) / 1000.0).is_near(shoulder, 0.001)
      expect (stance.pose.skeleton(side).gripper - target.vector()).length() < 0.01
    }
  }
}
