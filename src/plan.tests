import ./samples { point }

fn bends_offered(from_bend: Bend, x: Int, y: Int, route: Route) -> List<Bend> {
  from = Stance.at(:left, point(-350, 350), from_bend)
  options(from, Goal { target: point(x, y), route }).map(move => move.path.to.bend)
}

test "a joint move prefers the bend that the elbow has" {
  expect bends_offered(:cw, 0, 0, :joints(none)) == [:cw, :ccw]
  expect bends_offered(:ccw, 0, 0, :joints(none)) == [:ccw, :cw]
}

test "a bend that the shoulder can't manage is left out" {
  expect bends_offered(each(Bend.all), -700, 100, :joints(none)) == [:ccw]
  expect bends_offered(:cw, -890, 0, :joints(none)) fails :shoulder_limit(_)
  expect bends_offered(:cw, 300, 0, :joints(none)) fails :too_far(_)
}

test "a caller's choice of bend is the only one tried" {
  expect bends_offered(:cw, 0, 0, :joints(:ccw)) == [:ccw]
  expect bends_offered(:ccw, -700, 100, :joints(:cw)) fails :shoulder_limit(_)
}

test "a line has only the bend that it starts with" {
  bend = each(Bend.all)
  expect bends_offered(bend, 0, 0, :line) == [bend]
}
