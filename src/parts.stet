// The parts, and where each one is. The arms pass above the table, so a part is never in their way,
// and one that's held fits inside its gripper's outline.
import ./layout { Point, Side }
import ./name { Name }
import ./refusal { Refusal }

const table_half_width = 600
const table_half_depth = 400
const part_radius = 20
const grasp_distance = 10  // A gripper can take a part whose center is this close to its own.

// A part has one Place, so it can't be both held and on the table, or in both grippers.
pub type Place = table(Point) | gripper(Side)

// The table's size limits how many parts there are, to under a thousand.
pub type Parts { pub readonly places: Map<Name, Place> = Map() }
  claim every _, place in @places { is_supported(place) }
  claim every name, place in @places {
    every other, other_place in @places {
      if name != other { not clash(place, other_place) }
    }
  }

fn is_supported(place: Place) -> Bool {
  claim if place is :table(at) { result == (-580 <= at.x <= 580 and -380 <= at.y <= 380) }

  :table(center) = place else return true
  center.x.abs() + part_radius <= table_half_width
    and center.y.abs() + part_radius <= table_half_depth
}

// Whether two parts can't be in these places at once.
fn clash(a: Place, b: Place) -> Bool {
  claim if (a, b) is (:table(first), :table(second)) {
    dx = first.x - second.x
    dy = first.y - second.y
    result == (dx * dx + dy * dy < 40 * 40)
  } else {
    result == (a == b)
  }

  if (a, b) is (:table(first), :table(second)) {
    squared_distance(first, second) < (2 * part_radius).pow(2)
  } else {
    a == b
  }
}

fn squared_distance(a: Point, b: Point) -> Int { (a.x - b.x).pow(2) + (a.y - b.y).pow(2) }

// The claims have their own, so that a slip in `squared_distance` can't go unnoticed.
spec fn distance_squared(a: Point, b: Point) -> Int {
  (a.x - b.x) * (a.x - b.x) + (a.y - b.y) * (a.y - b.y)
}

fn is_in_grasp(place: Place, gripper: Point) -> Bool {
  claim result == (place is :table(center) and distance_squared(center, gripper) <= 10 * 10)

  place is :table(center) and squared_distance(center, gripper) <= grasp_distance.pow(2)
}

pub fn Parts.new() -> Parts { Parts {} }

fn Parts.find(self, matches: pure fn(Place) -> Bool) -> Name? {
  claim match result {
    some(name) => @places.get(name) is some(place) and matches(place)
    none => every _, place in @places { not matches(place) }
  }

  for name, place in @places {
    if matches(place) { return name }
  }

  none
}

pub fn Parts.held_by(self, side: Side) -> Name? {
  claim every name: Name { (result == name) == (@places.get(name) == :gripper(side)) }

  @find(place => place == :gripper(side))
}

// Whether a part there would be wholly on the table, and clear of all the others.
pub spec fn has_room_at(parts: Parts, center: Point) -> Bool {
  -580 <= center.x <= 580 and -380 <= center.y <= 380 and every _, place in parts.places {
    if place is :table(other) { distance_squared(other, center) >= 40 * 40 }
  }
}

pub spec fn can_pick(parts: Parts, side: Side, gripper: Point) -> Bool {
  parts.held_by(side) is none and any _, place in parts.places {
    place is :table(center) and distance_squared(center, gripper) <= 10 * 10
  }
}

fn Parts.check_room(self, center: Point) {
  claim succeeds == has_room_at(self, center)

  if not is_supported(:table(center)) { fail Refusal.off_table }
  if @find(place => clash(place, :table(center))) is some(name) { fail Refusal.occupied(name) }
}

// Whether the part called `name` is the only one that differs.
pub spec fn only_changed(before: Parts, after: Parts, name: Name) -> Bool {
  every other: Name {
    if other != name { after.places.get(other) == before.places.get(other) }
  }
}

// Whether one part has gone into that gripper from under it, and nothing else has changed.
pub spec fn was_picked(before: Parts, after: Parts, side: Side, gripper: Point) -> Bool {
  after.held_by(side) is some(name)
    and before.places.get(name) is some(:table(center))
    and distance_squared(center, gripper) <= 10 * 10
    and only_changed(before, after, name)
}

// Whether the part in that gripper is now on the table under it, and nothing else has changed.
pub spec fn was_placed(before: Parts, after: Parts, side: Side, gripper: Point) -> Bool {
  before.held_by(side) is some(name)
    and after.places.get(name) == :table(gripper)
    and only_changed(before, after, name)
}

pub fn Parts.add(edit self, name: Name, center: Point) {
  claim succeeds == (not (old @places).has(name) and has_room_at(old self, center))
  claim if fails { identical(self, old self) }
  claim if succeeds {
    not (old @places).has(name) and @places.get(name) == :table(center)
  }

  claim only_changed(old self, self, name)

  if @places.has(name) { fail Refusal.name_taken }
  @check_room(center)
  @places[name] = :table(center)
}

pub fn Parts.remove(edit self, name: Name) {
  claim succeeds == ((old @places).get(name) is some(:table(_)))
  claim if succeeds { not @places.has(name) } else { identical(self, old self) }
  claim only_changed(old self, self, name)

  place = @places.get(name) else fail Refusal.no_part
  if place is :gripper(side) { fail Refusal.part_held(side) }
  @places.swap_remove(name)
}

// Moves the part that's under a gripper into it.
pub fn Parts.pick(edit self, side: Side, gripper: Point) {
  claim succeeds == can_pick(old self, side, gripper)
  claim if fails { identical(self, old self) }
  claim if succeeds { was_picked(old self, self, side, gripper) }

  if @held_by(side) is some(held) { fail Refusal.gripper_full(held) }
  name = @find(place => is_in_grasp(place, gripper)) else fail Refusal.nothing_to_pick
  @places[name] = :gripper(side)
}

// Moves the part that's in a gripper to the table under it.
pub fn Parts.place(edit self, side: Side, gripper: Point) {
  claim succeeds == ((old self).held_by(side) is not none and has_room_at(old self, gripper))
  claim if fails { identical(self, old self) }
  claim if succeeds { was_placed(old self, self, side, gripper) }

  name = @held_by(side) else fail Refusal.gripper_empty
  @check_room(gripper)
  @places[name] = :table(gripper)
}
