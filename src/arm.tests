import vectors { vec2 }
import ./area { Bar, has_point }
import ./kinematics { Bend }
import ./samples { point }

// Returns the left arm, about to go from home to the middle of the table.
fn aimed_at_middle() -> Arm {
  var arm = Arm.at_home(:left)
  arm.aim(Goal { target: point(0, 0), route: :joints(none) }, Zones.new())
  arm
}

fn post_at(x: F64, y: F64) -> Area {
  var post = Area.empty()
  post.add_bar(Bar { start: vec2(x, y), end: vec2(x + 1.0, y), radius: 10.0 })
  post
}

test "an arm reserves its path from when it starts until it arrives" {
  start = Clock.monotonic()
  on_the_way = vec2(-100.0, 250.0)
  var arm = aimed_at_middle()
  expect not has_point(arm.reserved, on_the_way) and arm.arrival() is none

  arm.start_if_clear(Area.empty(), Zones.new(), start)
  expect has_point(arm.reserved, on_the_way) and arm.arrival() == start + 1s
  expect arm.pose(start + 500ms).shoulder == arm.stance.pose.shoulder - 45_000

  arm.arrive()
  expect arm.stance == Stance.at(:left, point(0, 0), :cw)
  expect arm.reserved.value == footprint(:left, arm.stance.pose)
}

test "an arm waits while every option is blocked, and may withdraw" {
  var arm = aimed_at_middle()
  arm.start_if_clear(post_at(0.0, 0.0), Zones.new(), Clock.monotonic())
  expect arm.activity is :waiting(..)
  arm.withdraw()
  expect arm == Arm.at_home(:left)
}

test "the elbow flips only if that avoids a wait" {
  // With its present bend, the arm would swing its elbow out to (-595, 173).
  (obstacle, bend) = each((Area.empty(), Bend.cw), (post_at(-620.0, 160.0), Bend.ccw))
  var arm = Arm.at_home(:left)
  arm.aim(Goal { target: point(-380, 300), route: :joints(none) }, Zones.new())
  arm.start_if_clear(obstacle, Zones.new(), Clock.monotonic())
  arm.arrive()
  expect arm.stance.bend == bend
}
