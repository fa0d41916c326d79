// Puts an arm back as it stood when the server started.
part of traffic

// A reset follows no path, so only the place where the arm would stand has to be free.
pub spec fn can_reset(traffic: Traffic, side: Side) -> Bool {
  traffic.arm(side).activity is :idle and {
    home = Arm.at_home(side)
    keeps_out(home.reserved, traffic.zones)
      and share_no_zone(home.reserved, traffic.arm(side.other()).reserved, traffic.zones)
  }
}

// Whether the arm on `side` is idle at its home, and the other is as it was, unless it was waiting
// and has now set off on the best move that's clear.
pub spec fn was_reset(before: Traffic, after: Traffic, side: Side) -> Bool {
  arm = after.arm(side)
  (earlier, other) = (before.arm(side.other()), after.arm(side.other()))
  is_home = arm.activity is :idle and arm.stance.point == side.home and arm.stance.bend == :cw
  if earlier.activity is :waiting(goal, options)
      and first_clear(options, arm.reserved, after.zones) is some(move) {
    is_home and other.activity == :moving(goal, move, after.now) and other.stance == earlier.stance
  } else {
    is_home and identical(other, earlier)
  }
}

// Puts an arm at its home at once. It can't wait, so it's refused if a zone keeps it from there.
pub fn Traffic.reset(edit self, side: Side) {
  claim succeeds == can_reset(old self, side)
  claim @now == old @now and identical(@zones, old @zones)
  claim if succeeds {
    was_reset(old self, self, side)
  } else {
    identical(@left, old @left) and identical(@right, old @right)
  }

  claim @deadlock == deadlock_after_reset(old self, side)

  proof waiter_blocks_nothing(self, side)
  if @arm(side).activity is not :idle { fail Refusal.busy }
  arm = Arm.at_home(side)
  var other = copy @arm(side.other())
  if blockage_by_keep_out(arm.reserved, @zones) is some(blockage) {
    fail Refusal.keep_out(blockage)
  }

  if blockage_by_arm(arm.reserved, other.reserved, @zones) is some(blockage) {
    if blockage.zone is none { panic("an arm has reached the other's home") }
    @refuse_if_deadlocked(side, side.home, blockage)
    fail Refusal.home_in_use(side.other(), blockage)
  }

  // An arm that's already at home blocks all that it did before.
  prove if arm.stance == @arm(side).stance { waits_only_for(other, arm.reserved, @zones) } by {
    prove covers(arm.reserved, @arm(side).reserved)
  }

  other.start_if_clear(arm.reserved, @zones, @now)
  @end_deadlock_if_stirring(side, arm)
  (@left, @right) = if side is :left { (arm, other) } else { (other, arm) }
}
