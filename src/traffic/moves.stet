// Decides whether a move starts, waits or is refused.
part of traffic

// A move is refused only if its arm is busy, it's out of reach, it has to enter a keep-out zone, or
// both arms would be left waiting.
pub spec fn can_move(arm: Arm, other: Arm, zones: Zones, goal: Goal) -> Bool {
  arm.activity is :idle
    and allowed_options(arm.stance, goal, zones) returns options
    and if other.activity is :waiting(..) {
      first_clear(options, other.reserved, zones) is not none
    }
}

// Whether the arm has just set off on the best move that's clear, or waits because none is.
pub spec fn has_set_out(
  arm: Arm,
  other: Arm,
  zones: Zones,
  goal: Goal,
  now: MonotonicTime,
) -> Bool {
  allowed_options(arm.stance, goal, zones) returns options
    and match first_clear(options, other.reserved, zones) {
      some(move) => arm.activity == :moving(goal, move, now)
      none => arm.activity == :waiting(goal, options)
    }
}

// Starts a move, or leaves it waiting for the other arm, or refuses it.
pub fn Traffic.request(edit self, side: Side, goal: Goal) {
  claim if fails { identical(@arm(side), (old self).arm(side)) }
  claim identical(@arm(side.other()), (old self).arm(side.other()))
  claim @arm(side).stance == (old self).arm(side).stance
  claim if succeeds { @arm(side).goal() == goal }
  claim @now == old @now and identical(@zones, old @zones)
  claim succeeds == can_move((old self).arm(side), (old self).arm(side.other()), @zones, goal)
  claim if succeeds {
    has_set_out(@arm(side), @arm(side.other()), @zones, goal, @now)
  }

  claim @deadlock == deadlock_after_move(old self, side, goal)

  proof waiter_blocks_nothing(self, side)
  other = @arm(side.other())
  var arm = copy @arm(side)
  if arm.activity is not :idle { fail Refusal.busy }
  arm.aim(goal, @zones)
  arm.start_if_clear(other.reserved, @zones, @now)
  if arm.blockage(other.reserved, @zones) is some(blockage) {
    @refuse_if_deadlocked(side, goal.target, blockage)
  }

  @end_deadlock_if_stirring(side, arm)
  if side is :left { @left = arm } else { @right = arm }
}

pub fn Traffic.withdraw(edit self, side: Side) {
  @end_deadlock_of(side)
  if side is :left { @left.withdraw() } else { @right.withdraw() }
}
