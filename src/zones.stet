// The rectangles that the arms take turns in, or keep out of.
//
// The claims here and in traffic/zoning.stet give the limits of 32 zones and 38 mm as bare numbers
// on purpose, so a slip in a constant fails a proof.
import ./area { Area, enters }
import ./layout { Point, Rectangle, Side }
import ./name { Name }
import ./refusal { Refusal }

pub const max_zones = 32
pub const base_clearance = 38  // in millimeters: half an arm's width, and the margin of 13

pub type Kind = shared | keep_out
pub data Zone { kind: Kind, bounds: Rectangle }

pub type Zones { pub readonly named: Map<Name, Zone> = Map() }
  claim @named.size <= 32

pub fn Zones.new() -> Zones { Zones {} }

// Whether a zone's rule holds while the arms have reserved these two areas.
pub spec fn is_respected(zone: Zone, a: Area, b: Area) -> Bool {
  match zone.kind {
    :shared => not (enters(a, zone.bounds) and enters(b, zone.bounds))
    :keep_out => not enters(a, zone.bounds) and not enters(b, zone.bounds)
  }
}

pub fn Zone.allows(self, a: Area, b: Area) -> Bool {
  claim result == is_respected(self, a, b)

  match @kind {
    :shared => not (a.meets(@bounds) and b.meets(@bounds))
    :keep_out => not (a.meets(@bounds) or b.meets(@bounds))
  }
}

// Whether the zone is shared, and has a point so near a base that the arm may always count as in
// it.
pub spec fn covers_a_base(zone: Zone) -> Bool {
  opaque
  Rectangle { low, high } = zone.bounds
  zone.kind is :shared and any point: Point {
    low.x <= point.x <= high.x
      and low.y <= point.y <= high.y
      and (is_at_base(point, :left) or is_at_base(point, :right))
  }
}

spec fn is_at_base(point: Point, side: Side) -> Bool {
  (across, along) = (point.x - side.base.x, point.y - side.base.y)
  across * across + along * along <= 38 * 38
}

pub fn Zone.covered_base(self) -> Side? {
  claim (result is not none) == covers_a_base(self)

  if @kind is :keep_out { return none }
  Side.all.first_where(side => {
    nearest = @bounds.nearest_to(side.base)
    (across, along) = (nearest.x - side.base.x, nearest.y - side.base.y)
    across * across + along * along <= base_clearance * base_clearance
  })
}

// Whether the zone called `name` is now `zone`, and is the only one that may differ.
pub spec fn was_set(before: Zones, after: Zones, name: Name, zone: Zone?) -> Bool {
  after.named.get(name) == zone and every other: Name {
    if other != name { after.named.get(other) == before.named.get(other) }
  }
}

pub fn Zones.with_added(self, name: Name, zone: Zone) -> Zones {
  claim succeeds == (not @named.has(name) and @named.size < 32)
  claim if succeeds { was_set(self, result, name, zone) }

  if @named.has(name) { fail Refusal.zone_name_taken }
  if @named.size >= max_zones { fail Refusal.too_many_zones }
  var named = copy @named
  named[name] = zone
  Zones { named }
}

pub fn Zones.without(self, name: Name) -> Zones {
  claim succeeds == @named.has(name)
  claim if succeeds { was_set(self, result, name, none) }

  var named = copy @named
  if named.swap_remove(name) is none { fail Refusal.no_zone }
  Zones { named }
}
