// A region of the cell, as a set of small squares. Once shapes have been drawn into squares,
// whether two regions overlap is an exact question, with no rounding in it.
import vectors { Vec2, vec2 }
import ./layout { Point }

pub const square_size = 5.0  // in millimeters

// The grid is centered on the origin, and holds all that either arm can cover.
const columns = 380
const rows = 240
pub const square_count = columns * rows

pub type Area { squares: List<Bool> } where squares.size == square_count

pub fn Area.empty() -> Area { Area { squares: List.filled(square_count, false) } }

pub spec fn are_apart(a: Area, b: Area) -> Bool {
  every square in 0..square_count { not (a.squares[square] and b.squares[square]) }
}

pub spec fn covers(whole: Area, part: Area) -> Bool {
  every square in 0..square_count {
    if part.squares[square] { whole.squares[square] }
  }
}

pub fn Area.overlaps(self, other: Area) -> Bool {
  claim result == not are_apart(self, other)

  for square in 0..square_count {
    if @squares[square] and other.squares[square] { return true }
  }

  false
}

// Returns a point in the middle of where the areas overlap, to tell a caller where to look.
pub fn Area.overlap_point(self, other: Area) -> Point? {
  var shared = List<Int>()
  for square in 0..square_count {
    if @squares[square] and other.squares[square] { shared.push(square) }
  }

  middle = try shared.get(shared.size / 2)
  Point.nearest(vec2(center_of(middle % columns, columns), center_of(middle / columns, rows)))
}

pub fn Area.has(self, position: Vec2<F64>) -> Bool {
  @squares[index_at(position.y, rows) * columns + index_at(position.x, columns)]
}

pub fn Area.square_millimeters(self) -> F64 {
  F64(@squares.count(is_in => is_in)) * square_size * square_size
}

pub fn Area.add(edit self, other: Area) {
  claim every square in 0..square_count {
    @squares[square] == ((old @squares)[square] or other.squares[square])
  }

  for square in 0..square_count {
    if other.squares[square] { @squares[square] = true }
  }
}

// Adds each square whose center is within `radius` of the line from `start` to `end`, which have to
// be different points.
pub fn Area.add_bar(edit self, start: Vec2<F64>, end: Vec2<F64>, radius: F64) {
  claim covers(self, old self)

  first_row = index_at(min(start.y, end.y) - radius, rows)
  last_row = index_at(max(start.y, end.y) + radius, rows)
  for row in first_row..=last_row {
    y = center_of(row, rows)
    (left, right) = x_range_between(start, end, y - radius, y + radius)
    for column in index_at(left - radius, columns)..=index_at(right + radius, columns) {
      square = row * columns + column
      if @squares[square] { continue }
      @squares[square] = is_within(vec2(center_of(column, columns), y), start, end, radius)
    }
  }
}

// Returns the row or column that a coordinate is in, of the `count` that the grid has.
fn index_at(coordinate: F64, count: Size) -> Int {
  ((coordinate / square_size).floor() + F64(count / 2)).to_int(0, count - 1)
    else panic("a shape is off the grid")
}

fn center_of(index: Int, count: Size) -> F64 { (F64(index - count / 2) + 0.5) * square_size }

// Returns a range of x that holds the part of a line whose y is between `low` and `high`.
fn x_range_between(start: Vec2<F64>, end: Vec2<F64>, low: F64, high: F64) -> (F64, F64) {
  rise = end.y - start.y
  if rise.abs() < 1.0 { return (min(start.x, end.x), max(start.x, end.x)) }
  at_low = start.mix(end, ((low - start.y) / rise).clamp(0.0, 1.0)).x
  at_high = start.mix(end, ((high - start.y) / rise).clamp(0.0, 1.0)).x
  (min(at_low, at_high), max(at_low, at_high))
}

fn is_within(position: Vec2<F64>, start: Vec2<F64>, end: Vec2<F64>, radius: F64) -> Bool {
  span = end - start
  fraction = ((position - start).dot(span) / span.length_squared()).clamp(0.0, 1.0)
  (position - start.mix(end, fraction)).length_squared() <= radius * radius
}
