// Inputs that the tests of several modules share.
import random
import ./kinematics { Bend, Stance }
import ./layout { Point, Rectangle, Side }
import ./path { Path }

pub fn point(x: Int, y: Int) -> Point { Point { x, y } }

pub fn rectangle(x1: Int, y1: Int, x2: Int, y2: Int) -> Rectangle {
  Rectangle { low: point(x1, y1), high: point(x2, y2) }
}

// Returns a point in the square around all that an arm can reach.
pub fn any_target(edit rng: random.Rng, side: Side) -> Point {
  point(side.base.x + rng.below(1101) - 550, rng.below(1101) - 550)
}

pub fn any_stance(edit rng: random.Rng, side: Side) -> Stance {
  loop {
    bend: Bend = if rng.below(2) == 0 { :cw } else { :ccw }
    return Stance.at(side, any_target(edit rng, side), bend) catch _ { continue }
  }
}

pub fn any_path(edit rng: random.Rng, side: Side, is_straight: Bool) -> Path {
  from = any_stance(edit rng, side)
  if not is_straight { return Path.by_joints(from, any_stance(edit rng, side)) }
  loop {
    return Path.straight(from, any_target(edit rng, side)) catch _ { continue }
  }
}
