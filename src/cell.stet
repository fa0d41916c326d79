// The state that all callers share. Nothing here waits or reads the clock.
import ./layout { Point, Side }
import ./parts { Name, Parts }
import ./plan { Goal }
import ./refusal { Refusal }
import ./traffic { Traffic, keeps_time }

pub type Cell { pub readonly traffic: Traffic, pub readonly parts: Frozen<Parts>, taken: Set<Side> }

pub fn Cell.new(now: MonotonicTime) -> Cell {
  Cell { traffic: Traffic.new(now), parts: Frozen.of(Parts.new()), taken: Set() }
}

pub fn Cell.advance(edit self, now: MonotonicTime) {
  claim identical(@parts, old @parts) and identical(@taken, old @taken)
  claim @traffic.now == now
  claim every side: Side {
    keeps_time((old @traffic).arm(side), (old @traffic).arm(side.other()), @traffic.arm(side), now)
  }

  @traffic.advance(now)
}

pub fn Cell.has_caller(self, side: Side) -> Bool { @taken.has(side) }

pub fn Cell.join(edit self, side: Side) {
  claim fails == (old self).has_caller(side)
  claim @has_caller(side) and @has_caller(side.other()) == (old self).has_caller(side.other())

  if not @taken.add(side) { fail Refusal.arm_taken(side) }
}

pub fn Cell.leave(edit self, side: Side) {
  // An arm never sets off after its caller has gone.
  claim @traffic.arm(side).activity is not :waiting(..)
  claim identical(@traffic.arm(side.other()), (old @traffic).arm(side.other()))
  claim identical(@parts, old @parts)
  claim not @has_caller(side) and @has_caller(side.other()) == (old self).has_caller(side.other())

  @taken.swap_remove(side)
  @traffic.withdraw(side)
}

// What only an arm's own caller may ask for.
pub type Command = move(Goal) | home | cancel | pick | place | add(Name, Point) | remove(Name)

pub fn Cell.obey(edit self, side: Side, command: Command) {
  claim if fails { identical(self, old self) }
  claim identical(@taken, old @taken)
  claim if succeeds and command is :move(goal) { @traffic.arm(side).goal() == goal }

  // A caller can't move the other arm, or change what it holds.
  claim identical(@traffic.arm(side.other()), (old @traffic).arm(side.other()))
  claim every name: Name {
    (@parts.places.get(name) == :gripper(side.other()))
      == ((old @parts).places.get(name) == :gripper(side.other()))
  }

  // No part appears or disappears unless the caller named it.
  claim every name: Name {
    if @parts.places.has(name) != (old @parts).places.has(name) {
      command is :add(named, _) | :remove(named) and named == name
    }
  }

  match command {
    :move(goal) => @traffic.request(side, goal)
    :home => @traffic.request(side, Goal.home(side))
    :cancel => {
      if @traffic.arm(side).activity is :moving(..) { fail Refusal.busy }
      @traffic.withdraw(side)
    }
    :pick => {
      gripper = @resting_point(side)
      @parts.edit_value(parts => parts.pick(side, gripper))
    }
    :place => {
      gripper = @resting_point(side)
      @parts.edit_value(parts => parts.place(side, gripper))
    }
    :add(name, center) => @parts.edit_value(parts => parts.add(name, center))
    :remove(name) => @parts.edit_value(parts => parts.remove(name))
  }
}

// A gripper only opens or closes while its arm is idle.
fn Cell.resting_point(self, side: Side) -> Point {
  arm = @traffic.arm(side)
  if arm.activity is not :idle { fail Refusal.busy }
  arm.stance.point
}
