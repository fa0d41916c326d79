// Measures the arms themselves, and knows nothing of grids or reservations.
import vectors { Vec2, vec2 }
import ./kinematics { Skeleton }
import ./layout { Rectangle }
import ./sweep { Move }

fn distance_to_link(at: Vec2<F64>, start: Vec2<F64>, end: Vec2<F64>) -> F64 {
  span = end - start
  if span.dot(at - start) <= 0.0 { return (at - start).length() }
  if span.dot(at - end) >= 0.0 { return (at - end).length() }
  span.cross(at - start).abs() / span.length()
}

// Returns the distance between the center lines. It's under 50 mm if the arms touch.
pub fn gap(a: Skeleton, b: Skeleton) -> F64 {
  var least = F64.infinity()
  for (a1, a2) in [(a.base, a.elbow), (a.elbow, a.gripper)] {
    for (b1, b2) in [(b.base, b.elbow), (b.elbow, b.gripper)] {
      if (a2 - a1).cross(b1 - a1) * (a2 - a1).cross(b2 - a1) < 0.0
          and (b2 - b1).cross(a1 - b1) * (b2 - b1).cross(a2 - b1) < 0.0 {
        return 0.0
      }

      least = min(least, min(distance_to_link(a1, b1, b2), distance_to_link(a2, b1, b2)))
      least = min(least, min(distance_to_link(b1, a1, a2), distance_to_link(b2, a1, a2)))
    }
  }

  least
}

// Returns the distance from the arm's center line to a rectangle. It's under 25 mm if they overlap.
pub fn gap_to(arm: Skeleton, bounds: Rectangle) -> F64 {
  (low, high) = (bounds.low.vector(), bounds.high.vector())
  if low.x <= arm.elbow.x <= high.x and low.y <= arm.elbow.y <= high.y { return 0.0 }

  // Two edges and their corner have the shape of an arm.
  min(
    gap(arm, Skeleton { base: low, elbow: vec2(low.x, high.y), gripper: high }),
    gap(arm, Skeleton { base: low, elbow: vec2(high.x, low.y), gripper: high }),
  )
}

// Returns how close the arm comes to a rectangle, anywhere along a move.
pub fn least_gap_to(move: Move, bounds: Rectangle) -> F64 {
  var least = F64.infinity()
  for step in 0..=2000 {
    pose = move.path.pose_at(move.path.duration() * step / 2000)
    least = min(least, gap_to(pose.skeleton(move.path.from.side), bounds))
  }

  least
}
