import random
import ./kinematics { Bend }
import ./layout { Side }
import ./samples { any_path, point }

fn line(from: Point, bend: Bend, target: Point) -> Path {
  Path.straight(Stance.at(:left, from, bend), target)
}

test "in a joint move, both joints arrive together, and the one with more to do sets the time" {
  path =
    Path.by_joints(Stance.at(:left, point(-50, 250), :ccw), Stance.at(:left, point(-100, 300), :cw))
  expect path.duration() == 2s
  expect path.pose_at(0s) == Pose { shoulder: 0, elbow: 90_000 }
  expect path.pose_at(1s) == Pose { shoulder: 45_000, elbow: 0 }
  expect path.pose_at(each(2s, 1h)) == Pose { shoulder: 90_000, elbow: -90_000 }
}

test "a line goes at 250 mm a second, or slower where the arm is nearly straight" {
  expect line(point(0, -125), :cw, point(0, 125)).duration() == 1s
  expect line(point(172, 0), :cw, point(197, 0)).duration() > 250ms
}

test "a move to where the arm is takes no time" {
  home = Stance.home(:left)
  path = each(Path.by_joints(home, home), Path.straight(home, home.point))
  expect path.duration() == 0s and path.pose_at(0s) == home.pose
}

test "a line is refused if any point on it can't be reached" {
  expect line(point(0, 0), :cw, point(300, 0)) fails :too_far(Point { x: 300, y: 0 })
  expect line(point(-350, 350), :cw, point(-350, -350)) fails :too_close(Point { x: -350, y: 150 })
  expect line(point(-700, 100), :ccw, point(-400, -300)) fails :shoulder_limit(_)
}

test "a line whose target needs the other bend is refused" {
  expect line(point(-350, 350), :cw, point(-700, 100)) fails :elbow_flip(_)
  expect line(point(-350, 350), :ccw, point(-700, 100)).to.bend == :ccw
}

test "a line is followed to a tenth of a millimeter, and the elbow keeps to one side" (
  seed: Int,
  side: Side,
) {
  var rng = random.new(seed)
  path = any_path(edit rng, side, is_straight: true)
  start = path.from.point.vector()
  along = (path.to.point.vector() - start).normalize_or_zero()
  for step in 0..=2000 {
    arm = path.pose_at(path.duration() * step / 2000).skeleton(side)
    expect along.cross(arm.gripper - start).abs() < 0.1
    is_counterclockwise = (arm.elbow - arm.base).cross(arm.gripper - arm.elbow) > 0.0
    expect is_counterclockwise == (path.from.bend is :ccw)
  }
}

test "a path's legs join up, and no joint turns faster than 90 degrees a second" (
  seed: Int,
  side: Side,
  is_straight: Bool,
) {
  var rng = random.new(seed)
  path = any_path(edit rng, side, is_straight)
  var pose = path.from.pose
  for leg in path.legs {
    expect leg.from == pose
    turn = max((leg.to.shoulder - pose.shoulder).abs(), (leg.to.elbow - pose.elbow).abs())
    expect turn * 1000 <= 90 * leg.duration.micros()
    pose = leg.to
  }

  expect pose == path.to.pose
}
