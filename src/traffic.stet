// Keeps the two arms out of each other's way, and to the rules of the zones.
//
// This file has what always holds of the two arms. Each way in which they change is in a part.
part traffic/time, traffic/moves, traffic/resets, traffic/zoning, traffic/deadlock, proofs/traffic

import ./area { are_apart, covers, enters }
import ./arm { Arm, first_clear, has_allowed_options, waits_only_for }
import ./clearance { blockage_by_arm, blockage_by_keep_out, is_clear, keeps_out, share_no_zone }
import ./command { Command, home_goal }
import ./kinematics { Pose }
import ./layout { Point, Side }
import ./name { Name }
import ./plan { Goal, allowed_options }
import ./refusal { Blockage, Refusal }
import ./sweep {
  Move, apart_is_clear, are_clear, covers_common_reach, is_within_reach, sweep_is_within_reach,
}
import ./zones { Zone, Zones, covers_a_base, is_respected, was_set }

pub type Traffic {
  pub readonly left: Arm,
  pub readonly right: Arm,
  pub readonly zones: Frozen<Zones>,
  pub readonly now: MonotonicTime,
  pub readonly deadlock: Deadlock? = none,
}
  claim @left.stance.side == :left and @right.stance.side == :right
  claim are_apart(@left.reserved, @right.reserved)
  claim share_no_zone(@left.reserved, @right.reserved, @zones)
  claim every _, zone in @zones.named { not covers_a_base(zone) }
  claim keeps_out(@left.reserved, @zones) and keeps_out(@right.reserved, @zones)
  claim has_allowed_options(@left, @zones) and has_allowed_options(@right, @zones)
  claim waits_only_for(@left, @right.reserved, @zones)
  claim waits_only_for(@right, @left.reserved, @zones)
  claim not (@left.activity is :waiting(..) and @right.activity is :waiting(..))
  claim is_on_time(@left, @now) and is_on_time(@right, @now)
  claim if shares_the_middle(@zones) { @deadlock is none }

  // Nobody is told of a deadlock that's over.
  claim if @deadlock is some(deadlock) {
    deadlock.since <= @now and match deadlock.waiter {
      :left => is_held_up(@left, @right, @zones)
      :right => is_held_up(@right, @left, @zones)
    }
  }

pub fn Traffic.new(now: MonotonicTime) -> Traffic {
  left = Arm.at_home(:left)
  right = Arm.at_home(:right)
  if left.reserved.overlaps(right.reserved) { panic("the arms' homes overlap") }
  Traffic { left, right, zones: Frozen.of(Zones.new()), now }
}

pub fn Traffic.arm(self, side: Side) -> read Arm {
  claim result.stance.side == side

  if side is :left { @left } else { @right }
}

pub fn Traffic.pose(self, side: Side) -> Pose { @arm(side).pose(@now) }

// The arm on `side` has to be waiting.
pub fn Traffic.blockage(self, side: Side) -> Blockage {
  @arm(side).blockage(@arm(side.other()).reserved, @zones) else panic("the arm isn't waiting")
}

// The arms never touch, at any time that the cell has been brought up to.
pub proof fn arms_never_touch(traffic: Traffic) {
  claim are_clear(traffic.pose(:left), traffic.pose(:right))

  apart_is_clear(traffic.left.reserved, traffic.right.reserved)
}
