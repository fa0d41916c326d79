test "a move's target and route are read as written" (target: Point) {
  Point { x, y } = target
  expect parse("move {x} {y}") == :command(:move(Goal { target, route: :joints(none) }))
  expect parse(" move  {x}\t{y} ccw") == :command(:move(Goal { target, route: :joints(:ccw) }))
  expect parse("line {x} {y}") == :command(:move(Goal { target, route: :line }))
}

test "a known command with bad arguments gets its usage" {
  line = each(
    "move 1",
    "move 1.5 2",
    "move nan 2",
    "move 10000 0",
    "move 0 -99999999999999999999",
    "move 1 2 up",
    "line 1 2 cw",
    "wait -1",
    "add a=b 0 0",
    "add bolt 0",
    "remove {"x".repeat(33)}",
    "home now",
    "reset left",
    "status",
    "status left strict",
    "control strict",
    "control left strict strict",
    "resume now",
    "zone a shared 0 0 10",
    "zone a shared 0 10 10 10",
    "zone a shared 0 10 10 0",
    "zone a=b shared 0 0 10 10",
    "unzone",
    "zones all",
  )
  expect parse(line) fails :usage(_)
}

test "anything else isn't a command" {
  expect parse(each("", "MOVE 1 2", "GET / HTTP/1.1")) fails :unknown_command
  expect parse([0xff, ' ', '1']) fails :unknown_command
}
