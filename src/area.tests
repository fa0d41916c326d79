import ./samples { point, rectangle }

type Nearby = Int where -500 <= it <= 500

// Whether the area has the square that `position` is in.
pub fn has_point(area: Area, position: Vec2<F64>) -> Bool {
  row = index_at(position.y, rows) else off_the_grid()
  area.squares[row * columns + (index_at(position.x, columns) else off_the_grid())]
}

fn bar(x1: F64, y1: F64, x2: F64, y2: F64) -> Area {
  var area = Area.empty()
  area.add_bar(Bar { start: vec2(x1, y1), end: vec2(x2, y2), radius: 30.0 })
  area
}

test "bars that cross overlap where they cross" {
  across = bar(0.0, 200.0, 200.0, 200.0)
  upright = bar(100.0, 0.0, 100.0, 400.0)
  expect across.overlaps(upright)
  near = across.overlap_point(upright) else panic("they overlap")
  expect (near.x - 100).abs() <= 30 and (near.y - 200).abs() <= 30
}

test "bars that lie side by side overlap only if they share a square" {
  lower = bar(0.0, 0.0, 200.0, 0.0)
  expect lower.overlaps(bar(0.0, 55.0, 200.0, 55.0))
  expect not lower.overlaps(bar(0.0, 60.0, 200.0, 60.0))
  expect lower.overlap_point(bar(0.0, 60.0, 200.0, 60.0)) is none
}

test "a bar's area is its rectangle and its two round ends" {
  exact = 500.0 * 60.0 + 3.1416 * 30.0 * 30.0
  expect bar(-150.0, -200.0, 150.0, 200.0).square_millimeters().is_near(exact, 300.0)
}

test "a bar has the squares that a scan of the whole grid finds" (
  x1: Nearby,
  y1: Nearby,
  x2: Nearby,
  y2: Nearby,
) {
  if (x1, y1) == (x2, y2) { return }
  start = vec2(F64(x1), F64(y1))
  end = vec2(F64(x2), F64(y2))
  area = bar(start.x, start.y, end.x, end.y)
  along = (end - start).normalize_or_zero()
  for y in -600..600 by 5 {
    for x in -950..950 by 5 {
      center = vec2(F64(x) + 2.5, F64(y) + 2.5)
      is_beside = along.dot(center - start) > 0.0 and along.dot(center - end) < 0.0
      distance = if is_beside {
        along.cross(center - start).abs()
      } else {
        min((center - start).length(), (center - end).length())
      }

      // A center that's on the very edge may be rounded either way.
      if not distance.is_near(30.0, 1e-9) { expect has_point(area, center) == (distance < 30.0) }
    }
  }
}

test "a rectangle meets an area that it touches on any side, if only at an edge" {
  area = bar(-100.0, 0.0, 100.0, 0.0)  // This covers -130,-30 to 130,30, with round ends.
  gap = each(0, 1)
  beside = each(
    rectangle(130 + gap, -5, 200, 5),
    rectangle(-200, -5, -130 - gap, 5),
    rectangle(-5, 30 + gap, 5, 200),
    rectangle(-5, -200, 5, -30 - gap),
  )
  expect area.meets(beside) == (gap == 0)
}

test "a rectangle may be smaller than a square, or go beyond the grid" {
  area = bar(-100.0, 0.0, 100.0, 0.0)
  expect area.meets(each(rectangle(1, 1, 2, 2), rectangle(-9999, -9999, 9999, 9999)))
  expect not area.meets(
    each(
      rectangle(2000, -9999, 9999, 9999),
      rectangle(-9999, -9999, -2000, 9999),
      rectangle(-9999, 2000, 9999, 9999),
      rectangle(-9999, -9999, 9999, -2000),
    )
  )
}

test "the point where an area meets a rectangle is in both" {
  area = bar(-100.0, 0.0, 100.0, 0.0)
  expect area.meeting_point(rectangle(0, 0, 1, 1)) == point(0, 1)
  expect area.meeting_point(rectangle(200, 0, 201, 1)) is none

  near = area.meeting_point(rectangle(90, 10, 9999, 9999)) else panic("they meet")
  expect near.x >= 90 and near.y >= 10 and has_point(area, near.vector())
}
