// When a deadlock begins, goes on and ends. No other file changes `Traffic.deadlock`.
//
// It begins when a move or a reset is blocked by an arm that's itself waiting. It lasts until the
// refused arm stirs, or the waiting move is dropped.
part of traffic

// The arm on `waiter` is waiting for the other, and keeps that one from going to `wants`.
pub data Deadlock { waiter: Side, since: MonotonicTime, wants: Point }

// Returns the deadlock in which the arm on `side` is the one that's waiting.
pub fn Traffic.deadlock_of(self, side: Side) -> Deadlock? {
  if @deadlock?.waiter == side { @deadlock } else { none }
}

// The other arm keeps the one on `side` from going to `wants`. If it's waiting, this begins a
// deadlock, or carries on the one that there is, and fails.
fn Traffic.refuse_if_deadlocked(edit self, side: Side, wants: Point, blockage: Blockage) {
  proved require @arm(side).activity is :idle
  proved require if shares_the_middle(@zones) { @arm(side.other()).activity is not :waiting(..) }

  :waiting(goal, _) = @arm(side.other()).activity else return
  @deadlock = Deadlock { waiter: side.other(), since: @deadlock?.since else @now, wants }
  fail Refusal.deadlock(side.other(), blockage, goal.target)
}

// `next` is about to replace the arm on `side`. It stirs if it ends at another place or bend.
fn Traffic.end_deadlock_if_stirring(edit self, side: Side, next: Arm) {
  if next.end_stance() != @arm(side).stance { @deadlock = none }
}

// The arm on `side` is about to drop any move that it's waiting with.
fn Traffic.end_deadlock_of(edit self, side: Side) {
  if @deadlock_of(side) is not none { @deadlock = none }
}

// The rest states the rule for the claims, and never calls the three functions above.

// Whether one arm is waiting for the other, which is staying where it is.
spec fn is_held_up(waiter: Arm, other: Arm, zones: Zones) -> Bool {
  waiter.activity is :waiting(..)
    and if other.activity is :moving(_, move, _) {
      move.path.to == other.stance and waits_only_for(waiter, move.at_end, zones)
    }
}

// Whether the move would end where the arm already stands, with the bend that it already has.
spec fn goes_nowhere(arm: Arm, other: Arm, zones: Zones, goal: Goal) -> Bool {
  allowed_options(arm.stance, goal, zones) returns options
    and first_clear(options, other.reserved, zones) is some(move)
    and move.path.to.point == arm.stance.point
    and move.path.to.bend == arm.stance.bend
}

// The deadlock once an arm that's waiting has kept the one on `side` from going to `wants`.
spec fn deadlock_over(before: Traffic, side: Side, wants: Point) -> Deadlock {
  since = if before.deadlock is some(earlier) { earlier.since } else { before.now }
  Deadlock { waiter: side.other(), since, wants }
}

// The deadlock after the arm on `side` has asked for a move. One begins with a move that's refused
// only because both arms would be left waiting, and ends if the refused arm sets off for another
// place or bend.
spec fn deadlock_after_move(before: Traffic, side: Side, goal: Goal) -> Deadlock? {
  arm = before.arm(side)
  other = before.arm(side.other())
  if arm.activity is not :idle
      or (allowed_options(arm.stance, goal, before.zones) fails)
      or goes_nowhere(arm, other, before.zones, goal) {
    return before.deadlock
  }

  if can_move(arm, other, before.zones, goal) { return none }
  deadlock_over(before, side, goal.target)
}

// The deadlock after the arm on `side` has asked for a reset, which counts as a move to its home.
spec fn deadlock_after_reset(before: Traffic, side: Side) -> Deadlock? {
  arm = before.arm(side)
  if can_reset(before, side) {
    return if arm.stance.point == side.home and arm.stance.bend == :cw {
      before.deadlock
    } else {
      none
    }
  }

  if arm.activity is :idle
      and keeps_out(Arm.at_home(side).reserved, before.zones)
      and before.arm(side.other()).activity is :waiting(..) {
    return deadlock_over(before, side, side.home)
  }

  before.deadlock
}

// A deadlock ends when the move that's waiting is dropped, but not when the other caller gives up.
pub spec fn deadlock_after_withdrawal(before: Traffic, side: Side) -> Deadlock? {
  if before.arm(side).activity is :waiting(..) { none } else { before.deadlock }
}

pub spec fn deadlock_after(before: Traffic, side: Side, command: Command) -> Deadlock? {
  match command {
    :move(goal) => deadlock_after_move(before, side, goal)
    :home => deadlock_after_move(before, side, home_goal(side))
    :reset => deadlock_after_reset(before, side)
    :cancel => deadlock_after_withdrawal(before, side)
    :pick | :place | :add(..) | :remove(_) | :zone(..) | :unzone(_) => before.deadlock
  }
}

// A deadlock goes on, timed from the same moment, unless its waiting move is gone or the other arm
// has stirred.
pub spec fn keeps_deadlock(before: Traffic, after: Traffic) -> Bool {
  earlier = before.deadlock else return true
  refused = after.arm(earlier.waiter.other())
  end = if refused.activity is :moving(_, move, _) { move.path.to } else { refused.stance }
  if after.arm(earlier.waiter).activity is :waiting(..)
      and end == before.arm(earlier.waiter.other()).stance {
    after.deadlock_of(earlier.waiter)?.since == earlier.since
  }
}

// Where a command would take the arm on `side`, if the other arm weren't there.
pub spec fn target_if_alone(traffic: Traffic, side: Side, command: Command) -> Point? {
  arm = traffic.arm(side)
  if arm.activity is not :idle { return none }
  home = home_goal(side)
  (target, can_go) = match command {
    :move(goal) => (goal.target, allowed_options(arm.stance, goal, traffic.zones) succeeds)
    :home => (home.target, allowed_options(arm.stance, home, traffic.zones) succeeds)
    :reset => (home.target, keeps_out(Arm.at_home(side).reserved, traffic.zones))
    :cancel | :pick | :place | :add(..) | :remove(_) | :zone(..) | :unzone(_) => return none
  }

  if can_go { target } else { none }
}

// Whether the only shared zone, under one name or several, covers all that both arms can reach.
spec fn shares_the_middle(zones: Zones) -> Bool {
  opaque
  any _, middle in zones.named {
    middle.kind is :shared and covers_common_reach(middle.bounds) and every _, zone in zones.named {
      if zone.kind is :shared { zone.bounds == middle.bounds }
    }
  }
}
