// A region of the cell, as a set of small squares. Once shapes have been drawn into squares,
// whether two regions overlap is an exact question, with no rounding in it.
import vectors { Vec2, vec2 }
import ./layout { Coordinate, Point, Rectangle }

pub const square_size = 5  // in millimeters

// The grid is centered on the origin, and holds all that either arm can cover.
const columns = 380
const rows = 240
pub const square_count = columns * rows

pub type Area { squares: List<Bool> } where squares.size == square_count

pub fn Area.empty() -> Area { Area { squares: List.filled(square_count, false) } }

pub spec fn is_in(square: Int, area: Area) -> Bool {
  0 <= square < square_count and area.squares[square]
}

pub spec fn are_apart(a: Area, b: Area) -> Bool {
  every square in 0..square_count { not (a.squares[square] and b.squares[square]) }
}

pub spec fn covers(whole: Area, part: Area) -> Bool {
  every square in 0..square_count {
    if part.squares[square] { whole.squares[square] }
  }
}

pub fn Area.overlaps(self, other: Area) -> Bool {
  claim result == not are_apart(self, other)

  for square in 0..square_count {
    if @squares[square] and other.squares[square] { return true }
  }

  false
}

// Returns a point in the middle of where the areas overlap, to tell a caller where to look.
pub fn Area.overlap_point(self, other: Area) -> Point? {
  var shared = List<Int>()
  for square in 0..square_count {
    if @squares[square] and other.squares[square] { shared.push(square) }
  }

  middle_of(shared)
}

fn middle_of(squares: [Int]) -> Point? {
  middle = try squares.get(squares.size / 2)
  Point.nearest(vec2(center_of(middle % columns, columns), center_of(middle / columns, rows)))
}

// Whether the square and the rectangle have a point in common, if only on an edge. The square's
// size and the grid's corner are bare numbers on purpose, so a slip in a constant fails a proof.
pub spec fn touches(square: Int, rectangle: Rectangle) -> Bool {
  x = square % columns * 5 - 950
  y = square / columns * 5 - 600
  rectangle.low.x - 5 <= x <= rectangle.high.x and rectangle.low.y - 5 <= y <= rectangle.high.y
}

pub spec fn enters(area: Area, rectangle: Rectangle) -> Bool {
  any square in 0..square_count { area.squares[square] and touches(square, rectangle) }
}

pub fn Area.meets(self, rectangle: Rectangle) -> Bool {
  claim result == enters(self, rectangle)

  not @squares_touching(rectangle).is_empty()
}

// Returns a point of the rectangle where the area meets it.
pub fn Area.meeting_point(self, rectangle: Rectangle) -> Point? {
  claim (result is not none) == enters(self, rectangle)

  // A square's center may be just outside a rectangle that the square touches.
  rectangle.nearest_to(try middle_of(@squares_touching(rectangle)))
}

spec fn enters_before(end: Int, area: Area, rectangle: Rectangle) -> Bool {
  any square in 0..square_count {
    square < end and area.squares[square] and touches(square, rectangle)
  }
}

fn Area.squares_touching(self, rectangle: Rectangle) -> List<Int> {
  claim result.is_empty() == not enters(self, rectangle)

  (first_row, end_row) = indexes_touching(rectangle.low.y, rectangle.high.y, rows)
  (first_column, end_column) = indexes_touching(rectangle.low.x, rectangle.high.x, columns)
  var found = List<Int>()
  for row in first_row..end_row {
    invariant found.is_empty() == not enters_before(row * columns, self, rectangle)

    for column in first_column..end_column {
      invariant found.is_empty() == not enters_before(row * columns + column, self, rectangle)

      square = row * columns + column
      if @squares[square] { found.push(square) }
    }
  }

  found
}

// Returns the first row or column that touches a range of coordinates, and the one after the last.
// What's beyond the `count` that the grid has is left out, since no arm gets there.
fn indexes_touching(low: Coordinate, high: Coordinate, count: Size) -> (Int, Int) {
  first = low.ceil_div(square_size) - 1 + count / 2
  end = high.floor_div(square_size) + 1 + count / 2
  (max(first, 0), min(end, count))
}

pub fn Area.square_millimeters(self) -> F64 {
  F64(@squares.count(is_in => is_in)) * F64(square_size * square_size)
}

pub fn Area.add(edit self, other: Area) {
  claim every square in 0..square_count {
    @squares[square] == ((old @squares)[square] or other.squares[square])
  }

  for square in 0..square_count {
    if other.squares[square] { @squares[square] = true }
  }
}

// All that's within `radius` of the line from `start` to `end`, which have to be different points.
pub data Bar { start: Vec2<F64>, end: Vec2<F64>, radius: F64 }

// Whether the bar has this square's center. Only the rows and columns near the bar count, and
// area.tests checks that they leave none of it out.
pub spec fn is_in_bar(square: Int, bar: Bar) -> Bool {
  opaque
  if not (0 <= square < square_count) { return false }
  row = square / columns
  column = square % columns
  bar.rows_near() is some((first_row, last_row))
    and first_row <= row <= last_row
    and bar.columns_near(row) is some((first_column, last_column))
    and first_column <= column <= last_column
    and bar.has(vec2(center_of(column, columns), center_of(row, rows)))
}

pub fn Area.add_bar(edit self, bar: Bar) {
  claim every square in 0..square_count {
    is_in(square, self) == (is_in(square, old self) or is_in_bar(square, bar))
  }

  (first_row, last_row) = bar.rows_near() else off_the_grid()
  for row in first_row..last_row + 1 {
    invariant every square in 0..square_count {
      @squares[square]
        == ((old @squares)[square] or (square < row * columns and is_in_bar(square, bar)))
    }

    y = center_of(row, rows)
    (first_column, last_column) = bar.columns_near(row) else off_the_grid()
    for column in first_column..last_column + 1 {
      square = row * columns + column
      if @squares[square] { continue }
      @squares[square] = bar.has(vec2(center_of(column, columns), y))
    }
  }
}

// Returns the first and last rows that the bar reaches.
fn Bar.rows_near(self) -> (Int, Int)? {
  first = try index_at(min(@start.y, @end.y) - @radius, rows)
  (first, try index_at(max(@start.y, @end.y) + @radius, rows))
}

// Returns the first and last columns that the bar may reach in a row.
fn Bar.columns_near(self, row: Int) -> (Int, Int)? {
  y = center_of(row, rows)
  (left, right) = x_range_between(@start, @end, y - @radius, y + @radius)
  (try index_at(left - @radius, columns), try index_at(right + @radius, columns))
}

// Returns the row or column that a coordinate is in, of the `count` that the grid has.
fn index_at(coordinate: F64, count: Size) -> Int? {
  ((coordinate / F64(square_size)).floor() + F64(count / 2)).to_int(0, count - 1)
}

fn off_the_grid() -> never { panic("a shape is off the grid") }

fn center_of(index: Int, count: Size) -> F64 { (F64(index - count / 2) + 0.5) * F64(square_size) }

// Returns a range of x that holds the part of a line whose y is between `low` and `high`.
fn x_range_between(start: Vec2<F64>, end: Vec2<F64>, low: F64, high: F64) -> (F64, F64) {
  rise = end.y - start.y
  if rise.abs() < 1.0 { return (min(start.x, end.x), max(start.x, end.x)) }
  at_low = start.mix(end, ((low - start.y) / rise).clamp(0.0, 1.0)).x
  at_high = start.mix(end, ((high - start.y) / rise).clamp(0.0, 1.0)).x
  (min(at_low, at_high), max(at_low, at_high))
}

fn Bar.has(self, position: Vec2<F64>) -> Bool {
  span = @end - @start
  fraction = ((position - @start).dot(span) / span.length_squared()).clamp(0.0, 1.0)
  (position - @start.mix(@end, fraction)).length_squared() <= @radius * @radius
}
