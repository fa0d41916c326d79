// Where things are in the cell, and how big they are. Lengths are in millimeters. The origin is the
// middle of the table, with x to the right and y away from the viewer.
import vectors { Vec2, vec2 }

pub const upper_arm_length = 300.0
pub const forearm_length = 250.0
pub const link_radius = 25.0  // How far an arm, with its gripper, extends from its center line.

pub const max_coordinate = 9_999  // This is far beyond what either arm can reach.
pub type Coordinate = Int where -max_coordinate <= it <= max_coordinate
pub data Point { x: Coordinate, y: Coordinate }

pub Point is Shown {
  fn text(self) -> Text { "{@x},{@y}" }
}

pub fn Point.vector(self) -> Vec2<F64> { vec2(F64(@x), F64(@y)) }

// `position` has to be inside the cell.
pub fn Point.nearest(position: Vec2<F64>) -> Point {
  Point { x: nearest_coordinate(position.x), y: nearest_coordinate(position.y) }
}

fn nearest_coordinate(value: F64) -> Coordinate {
  value.round().to_int(-max_coordinate, max_coordinate) else panic("it's outside the cell")
}

// All that's between two corners, including the edges.
pub data Rectangle { low: Point, high: Point } where low.x < high.x, low.y < high.y

// Returns none unless `low` is below `high` and to its left.
pub fn Rectangle.between(low: Point, high: Point) -> Rectangle? {
  if low.x < high.x and low.y < high.y { Rectangle { low, high } } else { none }
}

pub fn Rectangle.nearest_to(self, point: Point) -> Point {
  Point { x: point.x.clamp(@low.x, @high.x), y: point.y.clamp(@low.y, @high.y) }
}

// The arms face each other, so the right one is the left one turned halfway around the origin.
// `facing` is the sign of x in the direction that an arm faces. At `home`, an arm is out of the
// other's reach.
pub table Side | base: Point             | facing: F64 | home: Point {
  left         | Point { x: -350, y: 0 } | 1.0         | Point { x: -350, y: 350 }
  right        | Point { x: 350, y: 0 }  | -1.0        | Point { x: 350, y: -350 }
}

pub fn Side.other(self) -> Side {
  claim result != self

  if self is :left { :right } else { :left }
}
