// The state that all callers share. Nothing here waits or reads the clock.
import ./arm { Arm }
import ./command { Command, home_goal }
import ./layout { Point, Side }
import ./name { Name }
import ./parts { Parts, can_pick, has_room_at, only_changed, was_picked, was_placed }
import ./plan { Goal }
import ./refusal { Refusal }
import ./traffic {
  Traffic, can_add_zone, can_move, can_reset, deadlock_after, deadlock_after_withdrawal,
  has_set_out, has_waiting_move, keeps_deadlock, keeps_time, target_if_alone, was_reset, was_zoned,
}

pub type Cell { pub readonly traffic: Traffic, pub readonly parts: Frozen<Parts>, taken: Set<Side> }
  // Only a command changes a part or a zone, and only joining or leaving changes who has an arm.
  claim every method except [obey] { identical(@parts, old @parts) }
  claim every method except [obey] { identical(@traffic.zones, old @traffic.zones) }
  claim every method except [join, leave] { identical(@taken, old @taken) }
  claim every method except [obey, leave] { @traffic.deadlock == old @traffic.deadlock }
  claim every method except [advance] { @traffic.now == old @traffic.now }

  // No caller can hide a deadlock, or put off the news of it, while the arms stay as they are.
  claim every method { keeps_deadlock(old @traffic, @traffic) }

  // Only time or a reset moves an arm. `obey` has its own claim for this.
  claim every method except [advance, obey] {
    stays_put(old @traffic.left, @traffic.left, @traffic.now)
      and stays_put(old @traffic.right, @traffic.right, @traffic.now)
  }

// A move that has started is left alone, and a new one starts now, from where the arm stands.
spec fn stays_put(before: Arm, after: Arm, now: MonotonicTime) -> Bool {
  if before.activity is :moving(..) { return after == before }
  after.stance == before.stance and if after.activity is :moving(_, _, since) { since == now }
}

pub fn Cell.new(now: MonotonicTime) -> Cell {
  claim result.parts.places.is_empty() and result.taken.is_empty()
  claim result.traffic.zones.named.is_empty()
  claim every side: Side {
    result.traffic.arm(side).activity is :idle
      and result.traffic.arm(side).stance.point == side.home
  }

  Cell { traffic: Traffic.new(now), parts: Frozen.of(Parts.new()), taken: Set() }
}

pub fn Cell.advance(edit self, now: MonotonicTime) {
  claim @traffic.now == now
  claim every side: Side {
    before = old @traffic
    keeps_time(before.arm(side), before.arm(side.other()), before.zones, @traffic.arm(side), now)
  }

  @traffic.advance(now)
}

pub fn Cell.has_caller(self, side: Side) -> Bool { @taken.has(side) }

pub fn Cell.join(edit self, side: Side) {
  claim fails == (old self).has_caller(side)
  claim identical(@traffic, old @traffic)
  claim @has_caller(side) and @has_caller(side.other()) == (old self).has_caller(side.other())

  if not @taken.add(side) { fail Refusal.arm_taken(side) }
}

pub fn Cell.leave(edit self, side: Side) {
  // An arm never sets off after its caller has gone.
  claim if (old @traffic).arm(side).activity is not :moving(..) {
    @traffic.arm(side).activity is :idle
  }

  claim identical(@traffic.arm(side.other()), (old @traffic).arm(side.other()))
  claim not @has_caller(side) and @has_caller(side.other()) == (old self).has_caller(side.other())
  claim @traffic.deadlock == deadlock_after_withdrawal(old @traffic, side)

  @taken.swap_remove(side)
  @traffic.withdraw(side)
}

// When a command has to be accepted. At any other time it has to be refused.
spec fn is_valid(cell: Cell, side: Side, command: Command) -> Bool {
  arm = cell.traffic.arm(side)
  other = cell.traffic.arm(side.other())
  match command {
    :move(goal) => can_move(arm, other, cell.traffic.zones, goal)
    :home => can_move(arm, other, cell.traffic.zones, home_goal(side))
    :reset => can_reset(cell.traffic, side)
    :cancel => arm.activity is not :moving(..)
    :pick => arm.activity is :idle and can_pick(cell.parts, side, arm.stance.point)
    :place => arm.activity is :idle
      and cell.parts.held_by(side) is not none
      and has_room_at(cell.parts, arm.stance.point)
    :add(name, center) => not cell.parts.places.has(name) and has_room_at(cell.parts, center)
    :remove(name) => cell.parts.places.get(name) is some(:table(_))
    :zone(name, zone) => can_add_zone(cell.traffic, name, zone)
    :unzone(name) => cell.traffic.zones.named.has(name) and not has_waiting_move(cell.traffic)
  }
}

// All that a command does to the arms, the parts and the zones.
spec fn was_obeyed(before: Cell, after: Cell, side: Side, command: Command) -> Bool {
  arm = after.traffic.arm(side)
  other = after.traffic.arm(side.other())
  zones = after.traffic.zones
  same_parts = identical(after.parts, before.parts)
  same_arms = identical(after.traffic, before.traffic)
  match command {
    :move(goal) => same_parts and has_set_out(arm, other, zones, goal, after.traffic.now)
    :home => same_parts and has_set_out(arm, other, zones, home_goal(side), after.traffic.now)
    :reset => same_parts
      and was_reset(before.traffic, after.traffic, side)
      and arm.stance.point == home_goal(side).target
    :cancel => same_parts and arm.activity is :idle
    :pick => same_arms
      and arm.activity is :idle
      and was_picked(before.parts, after.parts, side, arm.stance.point)
    :place => same_arms
      and arm.activity is :idle
      and was_placed(before.parts, after.parts, side, arm.stance.point)
    :add(name, center) => same_arms
      and not before.parts.places.has(name)
      and after.parts.places.get(name) == :table(center)
      and only_changed(before.parts, after.parts, name)
    :remove(name) => same_arms
      and before.parts.places.get(name) is some(:table(_))
      and not after.parts.places.has(name)
      and only_changed(before.parts, after.parts, name)
    :zone(name, zone) => same_parts and was_zoned(before.traffic, after.traffic, name, zone)
    :unzone(name) => same_parts and was_zoned(before.traffic, after.traffic, name, none)
  }
}

pub fn Cell.obey(edit self, side: Side, command: Command) {
  claim succeeds == is_valid(old self, side, command)
  claim if succeeds { was_obeyed(old self, self, side, command) }
  claim @traffic.deadlock == deadlock_after(old @traffic, side, command)

  // An arm is never kept from going somewhere by one that's waiting for it, unless its caller is
  // told of a deadlock, and the other caller can find it.
  claim if fails
      and (old @traffic).arm(side.other()).activity is :waiting(..)
      and target_if_alone(old @traffic, side, command) is some(target) {
    (fails Refusal.deadlock(..)) and @traffic.deadlock_of(side.other())?.wants == target
  }

  // A refusal never starts or drops a move, and never changes a part.
  claim if fails {
    identical(@traffic.arm(side), (old @traffic).arm(side)) and identical(@parts, old @parts)
  }

  // The zones change only when a caller asks for that, and isn't refused.
  claim if fails or command is not :zone(..) | :unzone(_) {
    identical(@traffic.zones, old @traffic.zones)
  }

  // An arm jumps only when it's idle and its own caller resets it.
  claim stays_put((old @traffic).arm(side.other()), @traffic.arm(side.other()), @traffic.now)
  claim stays_put((old @traffic).arm(side), @traffic.arm(side), @traffic.now)
    or (command is :reset and succeeds and (old @traffic).arm(side).activity is :idle)

  // A caller can't move the other arm, drop its move or change what it holds. A reset may only let
  // the move that it's waiting with start.
  claim @traffic.arm(side.other()).goal() == (old @traffic).arm(side.other()).goal()
  claim identical(@traffic.arm(side.other()), (old @traffic).arm(side.other()))
    or (command is :reset
      and succeeds
      and (old @traffic).arm(side.other()).activity is :waiting(..))
  claim every name: Name {
    (@parts.places.get(name) == :gripper(side.other()))
      == ((old @parts).places.get(name) == :gripper(side.other()))
  }

  // No part appears or disappears unless the caller named it.
  claim every name: Name {
    if @parts.places.has(name) != (old @parts).places.has(name) {
      command is :add(named, _) | :remove(named) and named == name
    }
  }

  match command {
    :move(goal) => @traffic.request(side, goal)
    :home => @traffic.request(side, Goal.home(side))
    :reset => @traffic.reset(side)
    :cancel => {
      if @traffic.arm(side).activity is :moving(..) { fail Refusal.busy }
      @traffic.withdraw(side)
    }
    :pick => {
      gripper = @resting_point(side)
      @parts.edit_value(parts => parts.pick(side, gripper))
    }
    :place => {
      gripper = @resting_point(side)
      @parts.edit_value(parts => parts.place(side, gripper))
    }
    :add(name, center) => @parts.edit_value(parts => parts.add(name, center))
    :remove(name) => @parts.edit_value(parts => parts.remove(name))
    :zone(name, zone) => @traffic.add_zone(name, zone)
    :unzone(name) => @traffic.remove_zone(name)
  }
}

// A gripper only opens or closes while its arm is idle.
fn Cell.resting_point(self, side: Side) -> Point {
  arm = @traffic.arm(side)
  if arm.activity is not :idle { fail Refusal.busy }
  arm.stance.point
}
