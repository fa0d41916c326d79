// The ways that the scenes leave one arm waiting for the other.
import ../layout { Point, Rectangle, Side }
import ../samples { point, rectangle }
import ./helpers { accept, ask, fields, with_both_arms }

// In a standoff, one arm waits for the other, which stands still. It becomes a deadlock if the
// standing arm then asks to go where the waiting one is in its way.
pub data Standoff {
  blocker: Side,
  place: Point,             // where the blocker stands
  way_in: List<Point>,      // where the other arm goes first
  wanted: Point,            // where it then waits to go
  zone: Rectangle? = none,  // a shared zone called `top`, which covers the blocker's home
  cause: Text = "arm",      // why the other arm waits, outside a deadlock
}

// Each arm stands in the other's way, and the left one waits to go where the right one is.
pub const face_to_face = Standoff {
  blocker: :right,
  place: point(60, -100),
  way_in: [point(-60, 100)],
  wanted: point(60, -100),
}

// The right arm waits for the left, while it stands in a shared zone over the left arm's home.
pub const left_shut_out = Standoff {
  blocker: :left,
  place: point(-100, -200),
  way_in: [point(200, 200), point(80, 320)],
  wanted: point(-100, -150),
  zone: rectangle(-400, 300, 100, 400),
}

// The right arm waits for a shared zone that the left arm is in, at its home.
pub const left_at_home = Standoff {
  blocker: :left,
  place: point(-350, 350),
  way_in: [point(100, -100)],
  wanted: point(80, 320),
  zone: rectangle(-400, 300, 100, 400),
  cause: "zone",
}

// Both arms need their callers, as `with_both_arms` gives them.
pub fn Standoff.set_up(self) {
  @take_places()
  @begin_waiting()
}

pub fn Standoff.take_places(self) {
  accept(@blocker.name, [move_to(@place), "wait"])
  for place in @way_in { accept(@blocker.other().name, [move_to(place), "wait"]) }
  if @zone is some(Rectangle { low, high }) {
    accept(@blocker.name, ["zone top shared {low.x} {low.y} {high.x} {high.y}"])
  }
}

pub fn Standoff.begin_waiting(self) {
  expect fields(ask(@blocker.other().name, move_to(@wanted)), "state cause")
    == "state=waiting cause={@cause}"
}

fn move_to(target: Point) -> Text { "move {target.x} {target.y}" }

pub fn with_standoff(standoff: Standoff, strict: Str? = none, scenario: fn()) {
  with_both_arms(strict, () => {
    standoff.set_up()
    scenario()
  })
}
