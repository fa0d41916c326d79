import random
import ./gaps { gap, gap_to, least_gap_to }
import ./layout { Rectangle }
import ./plan { Route }
import ./samples { point, rectangle }
import ./zones { Kind }

fn at_start() -> Traffic { Traffic.new(Clock.monotonic()) }

fn Traffic.go(edit self, side: Side, x: Int, y: Int) {
  @request(side, Goal { target: point(x, y), route: :joints(none) })
}

fn Traffic.go_home(edit self, side: Side) { @request(side, Goal.home(side)) }

fn Traffic.pass(edit self, time: Duration) { @advance(@now + time) }

// The left arm stands in the middle of the table, and the right arm waits to go there.
fn with_right_waiting() -> Traffic {
  var traffic = at_start()
  traffic.go(:left, 0, 0)
  traffic.pass(1s)
  traffic.go(:right, 0, 0)
  traffic
}

test "arms whose sweeps don't overlap move at the same time" {
  var traffic = at_start()
  traffic.go(:left, -100, 0)
  traffic.go(:right, 100, 0)
  expect traffic.left.activity is :moving(..) and traffic.right.activity is :moving(..)
  expect traffic.go(:left, -100, 100) fails :busy
}

test "a move waits for a path that's reserved, though the other arm isn't there yet" {
  var traffic = at_start()
  traffic.go(:left, 0, 0)
  traffic.go(:right, 0, 0)
  expect traffic.right.activity is :waiting(..)
  expect traffic.go(:right, 300, 300) fails :busy
}

test "a waiting move starts at the moment that the other arm arrives clear of it" {
  var traffic = with_right_waiting()
  traffic.pass(1h)
  expect traffic.right.activity is :waiting(..) and traffic.next_arrival() is none

  traffic.go_home(:left)
  cleared = traffic.now + 1s
  traffic.pass(999ms)
  expect traffic.right.activity is :waiting(..) and traffic.next_arrival() == cleared
  traffic.pass(501ms)
  expect traffic.right.activity is :moving(_, _, since) and since == cleared
}

test "one long step of time sees both the arrival and the move that it let start" {
  (first, second) = each((Side.left, Side.right), (Side.right, Side.left))
  var traffic = at_start()
  traffic.go(first, 0, 0)
  traffic.pass(1s)
  traffic.go(second, 0, 0)
  traffic.go_home(first)
  traffic.pass(2s)
  expect traffic.arm(second).activity is :idle and traffic.arm(second).stance.point == point(0, 0)
}

test "a move that would leave both arms waiting is refused" {
  var traffic = at_start()
  traffic.go(:left, -100, 0)
  traffic.go(:right, 100, 0)
  traffic.pass(5s)
  traffic.go(:right, -100, 0)
  expect traffic.go(:left, 100, 0) fails :deadlock(:right, _, Point { x: -100, y: 0 })

  traffic.withdraw(:right)
  traffic.go(:left, 100, 0)
  expect traffic.left.activity is :waiting(..)
}

test "grippers may stop 13 mm apart but may not touch, wherever the grid's lines fall" {
  (x, y) = (each(0..5), each(0..5))
  var traffic = at_start()
  traffic.go(:left, x, y)
  traffic.pass(5s)
  traffic.go(:right, x + 63, y)
  traffic.pass(5s)
  expect traffic.right.stance.point == point(x + 63, y)

  traffic.request(:right, Goal { target: point(x + 50, y), route: :line })
  expect traffic.right.activity is :waiting(..)
}

test "a reset takes no time, and starts the move that was waiting for that arm" {
  var traffic = with_right_waiting()
  expect traffic.reset(:right) fails :busy
  traffic.pass(1h)
  traffic.reset(:left)
  expect traffic.left == at_start().left
  expect traffic.right.activity is :moving(_, _, since) and since == traffic.now
  expect traffic.reset(:right) fails :busy
}

test "a reset doesn't put any of an arm in a keep-out zone" {
  // At home, the gripper is in the first, and the elbow is in the second.
  bounds = each(rectangle(-359, 341, -341, 359), rectangle(-560, 170, -510, 220))
  var traffic = at_start()
  traffic.go(:left, 0, 0)
  traffic.pass(1s)
  traffic.add_zone("post", Zone { kind: :keep_out, bounds })
  traffic.go(:right, 0, 0)
  before = copy traffic
  expect traffic.reset(:left) fails :keep_out(Blockage { zone: "post", .. })
  expect traffic == before
}

test "a reset doesn't put an arm in a shared zone that the other is in, or has set off for" {
  var traffic = at_start()
  traffic.go(:left, -350, -350)
  traffic.pass(5s)
  traffic.add_zone("back", Zone { kind: :shared, bounds: rectangle(-400, 340, 400, 400) })
  traffic.go(:right, 300, 350)
  expect traffic.right.activity is :moving(..)
  traffic.pass(each(0s, 5s))
  before = copy traffic
  expect traffic.reset(:left) fails :home_in_use(:right, Blockage { zone: "back", .. })
  expect traffic == before

  traffic.pass(5s)
  traffic.reset(:right)
  traffic.reset(:left)
  expect traffic.left == at_start().left and traffic.right == at_start().right
}

// The rest gives random commands, and checks what the cell decides against the measured gaps.

// Gives a command that's likely to get in the other arm's way.
fn Traffic.jostle(edit self, edit rng: random.Rng) {
  side: Side = if rng.below(2) == 0 { :left } else { :right }
  route: Route = if rng.below(2) == 0 { :line } else { :joints(none) }
  if rng.below(4) == 0 { @withdraw(side) }
  target = point(rng.below(501) - 250, rng.below(801) - 400)
  @request(side, Goal { target, route }) catch _ {}
}

// It's near the middle, and may be as thin as a millimeter.
fn any_zone(edit rng: random.Rng) -> Zone {
  (x, y) = (rng.below(801) - 500, rng.below(1001) - 600)
  (width, depth) = (1 + rng.below(21).pow(2), 1 + rng.below(21).pow(2))
  kind: Kind = if rng.below(3) == 0 { :keep_out } else { :shared }
  Zone { kind, bounds: rectangle(x, y, x + width, y + depth) }
}

fn Traffic.rezone(edit self, edit rng: random.Rng) {
  name = Name.of("zone_{rng.below(5)}") else panic("that's a name")
  @remove_zone(name) catch _ {}
  @add_zone(name, any_zone(edit rng)) catch _ {}
}

fn Traffic.gap(self) -> F64 {
  gap(@pose(:left).skeleton(:left), @pose(:right).skeleton(:right))
}

// Returns how close the arm comes to a rectangle, where it stands or along the move it has started.
fn Traffic.least_gap_to(self, side: Side, bounds: Rectangle) -> F64 {
  if @arm(side).activity is :moving(_, move, _) { return least_gap_to(move, bounds) }
  gap_to(@pose(side).skeleton(side), bounds)
}

test "whatever they're told, the arms never touch or jump" (seed: Int) {
  var rng = random.new(seed), traffic = at_start()
  for _ in 0..20 {
    traffic.jostle(edit rng)
    for _ in 0..rng.below(300) {
      before = Side.all.map(side => traffic.pose(side))
      traffic.pass(5ms)
      expect traffic.gap() > 50.0
      for index, side in Side.all {
        expect (traffic.pose(side).shoulder - before[index].shoulder).abs() <= 451
        expect (traffic.pose(side).elbow - before[index].elbow).abs() <= 451
      }
    }
  }
}

test "how often the cell is looked at makes no difference" (seed: Int) {
  var rng = random.new(seed), traffic = at_start()
  for _ in 0..8 {
    traffic.jostle(edit rng)
    end = traffic.now + rng.below(3000) * 1ms
    var watched = copy traffic
    while watched.now < end { watched.advance(min(watched.now + 70ms, end)) }
    traffic.advance(end)
    expect traffic == watched
  }
}

test "a move waits for a standing arm only if it would come within 13 mm of it" (seed: Int) {
  var rng = random.new(seed), traffic = at_start()
  for _ in 0..20 {
    traffic.jostle(edit rng)
    traffic.pass(1m)
    for side in Side.all {
      :waiting(_, options) = traffic.arm(side).activity else continue
      standing = traffic.pose(side.other()).skeleton(side.other())
      for move in options {
        duration = move.path.duration()
        measured = List.filled_by(2001, step => {
          gap(move.path.pose_at(duration * step / 2000).skeleton(side), standing)
        })

        expect measured.any(each => each < 63.0)
      }
    }
  }
}

test "whatever they're told, no arm enters a keep-out zone or joins the other in a shared one" (
  seed: Int,
) {
  var rng = random.new(seed), traffic = at_start()
  for _ in 0..20 {
    traffic.rezone(edit rng)
    traffic.jostle(edit rng)
    for _ in 0..rng.below(300) {
      traffic.pass(5ms)
      for _, zone in traffic.zones.named {
        inside =
          Side.all.count(side => gap_to(traffic.pose(side).skeleton(side), zone.bounds) <= 25.0)
        expect inside <= if zone.kind is :shared { 1 } else { 0 }
      }
    }
  }
}

// Otherwise a retry could flip the elbow, or a status could miss the deadlock while it runs.
test "a move to where the arm stands keeps its bend, never waits and takes no time" (seed: Int) {
  var rng = random.new(seed), traffic = at_start()
  for _ in 0..10 {
    traffic.rezone(edit rng)
    traffic.jostle(edit rng)
    traffic.pass(rng.below(4000) * 1ms)
    for side in Side.all {
      if traffic.arm(side).activity is not :idle { continue }
      for route in [Route.line, Route.joints(none)] {
        var after = copy traffic
        after.request(side, Goal { target: traffic.arm(side).stance.point, route })
        after.pass(0s)
        expect after == traffic
      }
    }
  }
}

test "an arm counts as in a zone if it overlaps it, and only if it comes within 13 mm" (seed: Int) {
  var rng = random.new(seed), traffic = at_start()
  for _ in 0..4 {
    traffic.jostle(edit rng)
    traffic.pass(rng.below(2000) * 1ms)
    for _ in 0..10 {
      bounds = any_zone(edit rng).bounds
      for side in Side.all {
        least = traffic.least_gap_to(side, bounds)
        near = traffic.arm(side).reserved.meeting_point(bounds) else {
          expect least > 25.0
          continue
        }

        expect least < 38.0
        expect bounds.low.x <= near.x <= bounds.high.x and bounds.low.y <= near.y <= bounds.high.y
        expect traffic.least_gap_to(side, rectangle(near.x, near.y, near.x + 1, near.y + 1)) < 38.0
      }
    }
  }
}

test "a reset is refused if it would break a zone's rule, and only if it comes within 13 mm" (
  seed: Int,
) {
  var rng = random.new(seed), traffic = at_start()

  // Few random zones reach from a home to where the other arm can go, as these two do.
  y = 200 + rng.below(200)
  traffic.add_zone("back", Zone { kind: :shared, bounds: rectangle(-400, y, 400, 400) })
  traffic.add_zone("front", Zone { kind: :shared, bounds: rectangle(-400, -400, 400, -y) })
  for _ in 0..20 {
    traffic.jostle(edit rng)
    traffic.pass(rng.below(4000) * 1ms)
    traffic.rezone(edit rng)
    for side in Side.all {
      if traffic.arm(side).activity is not :idle { continue }

      // A zone's rule would be broken if its gap is 25 mm or less.
      home = at_start().pose(side).skeleton(side)
      measured = traffic.zones.named.map((_, zone) => match zone.kind {
        :keep_out => gap_to(home, zone.bounds)
        :shared => max(gap_to(home, zone.bounds), traffic.least_gap_to(side.other(), zone.bounds))
      })

      var after = copy traffic
      after.reset(side) catch _ {
        expect measured.any(each => each < 38.0)
        continue
      }

      expect measured.all(each => each > 25.0) and after.gap() > 50.0
    }
  }
}

// Whether the arm can go somewhere that's outside the rectangle.
fn Traffic.can_leave(self, side: Side, bounds: Rectangle) -> Bool {
  [(0, 540), (0, -540), (540, 0), (-540, 0), (380, 380), (-380, -380)].any(((x, y)) => {
    var after = copy self
    after.go(side, side.base.x + x, y) catch _ { return false }
    after.pass(1m)
    not after.arm(side).reserved.meets(bounds)
  })
}

// Returns a range that has one end within 60 mm of `center`.
fn any_range_near(edit rng: random.Rng, center: Int) -> (Int, Int) {
  (end, length) = (center + rng.below(121) - 60, 1 + rng.below(400))
  if rng.below(2) == 0 { (end, end + length) } else { (end - length, end) }
}

test "an arm can leave any shared zone that's accepted, however near its base" (
  seed: Int,
  side: Side,
) {
  var rng = random.new(seed)
  for _ in 0..10 {
    (x1, x2) = any_range_near(edit rng, side.base.x)
    (y1, y2) = any_range_near(edit rng, side.base.y)
    bounds = rectangle(x1, y1, x2, y2)
    var traffic = at_start()
    traffic.add_zone("near", Zone { kind: :shared, bounds }) catch _ { continue }
    expect traffic.can_leave(side, bounds)
  }
}

test "with the middle as the only shared zone, no move is refused for a deadlock" (seed: Int) {
  var rng = random.new(seed), traffic = at_start()
  traffic.add_zone("mid", Zone { kind: :shared, bounds: rectangle(-240, -480, 240, 480) })
  traffic.add_zone("post", Zone { ..any_zone(edit rng), kind: :keep_out }) catch :zone_in_use {}
  for _ in 0..30 {
    traffic.jostle(edit rng)
    expect traffic.deadlock is none
    traffic.pass(rng.below(3000) * 1ms)
  }
}
