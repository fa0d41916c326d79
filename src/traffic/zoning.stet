// Sets up and removes zones, where the arms allow it.
part of traffic

pub spec fn has_waiting_move(traffic: Traffic) -> Bool {
  traffic.left.activity is :waiting(..) or traffic.right.activity is :waiting(..)
}

pub spec fn can_add_zone(traffic: Traffic, name: Name, zone: Zone) -> Bool {
  if traffic.zones.named.get(name) is some(existing) { return existing == zone }
  traffic.zones.named.size < 32
    and not has_waiting_move(traffic)
    and is_respected(zone, traffic.left.reserved, traffic.right.reserved)
    and not covers_a_base(zone)
}

// Whether the zone called `name` is now `zone`, and nothing else has changed.
pub spec fn was_zoned(before: Traffic, after: Traffic, name: Name, zone: Zone?) -> Bool {
  was_set(before.zones, after.zones, name, zone)
    and identical(after.left, before.left)
    and identical(after.right, before.right)
    and after.now == before.now
    and after.deadlock == before.deadlock
}

pub fn Traffic.add_zone(edit self, name: Name, zone: Zone) {
  claim succeeds == can_add_zone(old self, name, zone)
  claim if succeeds { was_zoned(old self, self, name, zone) } else { identical(self, old self) }

  if @zones.named.get(name) == zone { return }
  zones = @zones.with_added(name, zone)
  @check_no_move_waits()
  if not zone.allows(@left.reserved, @right.reserved) { fail Refusal.zone_in_use }
  if zone.covered_base() is some(side) { fail Refusal.covers_base(side) }
  @zones = Frozen.of(zones)
}

pub fn Traffic.remove_zone(edit self, name: Name) {
  claim succeeds == ((old @zones).named.has(name) and not has_waiting_move(old self))
  claim if succeeds { was_zoned(old self, self, name, none) } else { identical(self, old self) }

  zones = @zones.without(name)
  @check_no_move_waits()
  @zones = Frozen.of(zones)
}

// A waiting move was planned for the zones as they are, so they can't change under it.
fn Traffic.check_no_move_waits(self) {
  claim fails == has_waiting_move(self)

  if @left.activity is :waiting(..) { fail Refusal.zones_busy(:left) }
  if @right.activity is :waiting(..) { fail Refusal.zones_busy(:right) }
}
