// The state that all callers share. Nothing here waits or reads the clock.
import ./kinematics { Pose, Stance }
import ./layout { Side }
import ./refusal { Refusal }

pub type Cell { taken: Set<Side> }

pub fn Cell.new() -> Cell { Cell { taken: Set() } }

pub fn Cell.has_caller(self, side: Side) -> Bool { @taken.has(side) }

pub fn Cell.join(edit self, side: Side) {
  claim fails == (old self).has_caller(side)
  claim @has_caller(side)

  if not @taken.add(side) { fail Refusal.arm_taken(side) }
}

pub fn Cell.leave(edit self, side: Side) { @taken.swap_remove(side) }

pub fn Cell.pose(self, side: Side) -> Pose { Stance.home(side).pose }
