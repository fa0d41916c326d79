// What blocks a move. This is the cell's main rule: an arm sweeps an area only if that's clear of
// all that the other arm has reserved, of the shared zones that it's in, and of the keep-out zones.
//
// The other arm may yet make room, so a move can wait for it. None waits for a keep-out zone.
import ./area { Area, are_apart, enters }
import ./refusal { Blockage }
import ./zones { Zone, Zones }

// Whether an arm may sweep one area while the other arm has reserved `obstacle`.
pub spec fn is_clear(swept: Area, obstacle: Area, zones: Zones) -> Bool {
  are_apart(swept, obstacle) and share_no_zone(swept, obstacle, zones)
}

pub spec fn share_no_zone(a: Area, b: Area, zones: Zones) -> Bool {
  every _, zone in zones.named {
    if zone.kind is :shared { not (enters(a, zone.bounds) and enters(b, zone.bounds)) }
  }
}

// Returns how the other arm, which has reserved `obstacle`, keeps an arm from sweeping an area. A
// shared zone that it's in comes before the arm itself.
pub fn blockage_by_arm(swept: Area, obstacle: Area, zones: Zones) -> Blockage? {
  claim (result is none) == is_clear(swept, obstacle, zones)
  claim (result?.zone is none) == share_no_zone(swept, obstacle, zones)

  by_zone = first_met(swept, zones, zone => zone.kind is :shared and obstacle.meets(zone.bounds))
  if by_zone is not none { return by_zone }
  if not swept.overlaps(obstacle) { return none }
  Blockage { near: swept.overlap_point(obstacle) else panic("the areas don't overlap"), zone: none }
}

pub spec fn keeps_out(area: Area, zones: Zones) -> Bool {
  every _, zone in zones.named {
    if zone.kind is :keep_out { not enters(area, zone.bounds) }
  }
}

pub fn blockage_by_keep_out(swept: Area, zones: Zones) -> Blockage? {
  claim (result is none) == keeps_out(swept, zones)
  claim if result is some(blockage) { blockage.zone is not none }

  first_met(swept, zones, zone => zone.kind is :keep_out)
}

// Of the zones that `swept` meets and that are in its way, this returns the first by name.
fn first_met(swept: Area, zones: Zones, is_in_way: pure fn(Zone) -> Bool) -> Blockage? {
  claim (result is none)
    == every _, zone in zones.named { not (is_in_way(zone) and enters(swept, zone.bounds)) }
  claim if result is some(blockage) {
    blockage.zone is some(met)
      and zones.named.get(met) is some(zone)
      and is_in_way(zone)
      and enters(swept, zone.bounds)
  }

  claim if result?.zone is some(met) {
    every name, zone in zones.named {
      if is_in_way(zone) and enters(swept, zone.bounds) { met <= name }
    }
  }

  var first: Blockage? = none
  for name, zone in zones.named {
    if first?.zone is some(earlier) and earlier < name { continue }
    if is_in_way(zone) and swept.meeting_point(zone.bounds) is some(near) {
      first = Blockage { near, zone: name }
    }
  }

  first
}
