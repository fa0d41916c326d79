// One arm over time. It stands, waits for room to move, or follows a path.
import ./area { Area, are_apart, covers }
import ./clearance { blockage_by_arm, is_clear, keeps_out, share_no_zone }
import ./kinematics { Pose, Stance, bends }
import ./layout { Side }
import ./plan { Goal, allowed_options, serves }
import ./refusal { Blockage }
import ./sweep { Move, footprint, has_room_for, is_footprint }
import ./zones { Zones }

pub type Activity =
  | idle
  | waiting(goal: Goal, options: List<Move>)
  | moving(goal: Goal, move: Move, since: MonotonicTime)

pub type Arm {
  pub readonly stance: Stance,          // While the arm moves, this is where it set off from.
  pub readonly reserved: Frozen<Area>,  // where it stands, and all that its started move sweeps
  pub readonly activity: Activity,
}
  claim match @activity {
    :idle => true
    :waiting(goal, options) => options.size > 0
      and every move in options { serves(move.path, @stance, goal) }
    :moving(goal, move, _) => serves(move.path, @stance, goal)
      and covers(@reserved, move.swept)
      and covers(move.swept, @reserved)
  }
  claim if @activity is not :moving(..) { is_footprint(@reserved, @stance.side, @stance.pose) }

pub fn Arm.at_home(side: Side) -> Arm {
  stance = Stance.home(side)
  Arm { stance, reserved: Frozen.of(footprint(side, stance.pose)), activity: :idle }
}

// `now` can't be before the start of the arm's move.
pub fn Arm.pose(self, now: MonotonicTime) -> Pose {
  claim has_room_for(@reserved, @stance.side, result)
  claim match @activity {
    :moving(_, move, since) => result == move.path.pose_at(now - since)
    :idle | :waiting(..) => result == @stance.pose
  }

  // Only a joint move ever takes the elbow off its side.
  claim if @activity is not :moving(Goal { route: :joints(_), .. }, _, _) {
    bends(result, @stance.bend)
  }

  if @activity is :moving(_, move, since) { move.pose_at(now - since) } else { @stance.pose }
}

pub fn Arm.goal(self) -> Goal? {
  claim (result is none) == (@activity is :idle)
  claim if @activity is :waiting(goal, _) | :moving(goal, _, _) { result == goal }

  match @activity {
    :idle => none
    :waiting(goal, _) | :moving(goal, _, _) => goal
  }
}

// Returns how the arm will stand once any move that it has started is over.
pub fn Arm.end_stance(self) -> Stance {
  if @activity is :moving(_, move, _) { move.path.to } else { @stance }
}

pub fn Arm.arrival(self) -> MonotonicTime? {
  claim match @activity {
    :moving(_, move, since) => result == since + move.path.duration()
    :idle | :waiting(..) => result is none
  }

  if @activity is :moving(_, move, since) { since + move.path.duration() } else { none }
}

// An arm waits only while each of its options would run into `obstacle`, or a shared zone that
// it's in.
pub spec fn waits_only_for(arm: Arm, obstacle: Area, zones: Zones) -> Bool {
  if arm.activity is :waiting(_, options) {
    every move in options { not is_clear(move.swept, obstacle, zones) }
  }
}

// If the arm is waiting, this returns what blocks its best option.
pub fn Arm.blockage(self, obstacle: Area, zones: Zones) -> Blockage? {
  claim (result is not none) == (@activity is :waiting(..))

  :waiting(_, options) = @activity else return none
  blockage_by_arm(options[0].swept, obstacle, zones) else panic("an arm is waiting for nothing")
}

// An arm never waits to enter a keep-out zone.
pub spec fn has_allowed_options(arm: Arm, zones: Zones) -> Bool {
  if arm.activity is :waiting(_, options) {
    every move in options { keeps_out(move.swept, zones) }
  }
}

// Plans a move, which waits until `start_if_clear` starts it.
pub fn Arm.aim(edit self, goal: Goal, zones: Zones) {
  require @activity is :idle
  claim @stance == old @stance and @reserved == old @reserved
  claim succeeds == (allowed_options(@stance, goal, zones) succeeds)
  claim if succeeds {
    @activity == :waiting(goal, allowed_options(@stance, goal, zones))
  } else {
    @activity is :idle
  }

  @activity = :waiting(goal, allowed_options(@stance, goal, zones))
}

pub spec fn first_clear(options: [Move], obstacle: Area, zones: Zones) -> Move? {
  options.first_where(move => is_clear(move.swept, obstacle, zones))
}

// If the arm is waiting, this starts the best of its options that's clear of `obstacle`.
pub fn Arm.start_if_clear(edit self, obstacle: Area, zones: Zones, now: MonotonicTime) {
  claim waits_only_for(self, obstacle, zones)
  claim covers(@reserved, old @reserved)
  claim if are_apart(old @reserved, obstacle) { are_apart(@reserved, obstacle) }
  claim if share_no_zone(old @reserved, obstacle, zones) {
    share_no_zone(@reserved, obstacle, zones)
  }

  claim if keeps_out(old @reserved, zones) and has_allowed_options(old self, zones) {
    keeps_out(@reserved, zones) and has_allowed_options(self, zones)
  }

  claim if old @activity is :waiting(goal, options)
      and first_clear(options, obstacle, zones) is some(move) {
    @activity == :moving(goal, move, now) and @stance == old @stance
  } else {
    identical(self, old self)
  }

  :waiting(goal, options) = @activity else return
  move = options.first_where(option => blockage_by_arm(option.swept, obstacle, zones) is none)
    else return
  @reserved.edit_value(reserved => reserved.add(move.swept))
  @activity = :moving(goal, copy move, now)
}

// Drops a move that's waiting. One that has started always runs to its end.
pub fn Arm.withdraw(edit self) {
  if @activity is :waiting(..) { @activity = :idle }
}

// Ends the arm's move, and gives up all of its path but the end.
pub fn Arm.arrive(edit self) {
  require @activity is :moving(..)
  claim covers(old @reserved, @reserved)
  claim if old @activity is :moving(goal, _, _) {
    @stance.point == goal.target and if goal.route is :line { @stance.bend == old @stance.bend }
  }

  :moving(_, move, _) = replace(edit @activity, :idle) else panic("the arm isn't moving")
  @stance = move.path.to
  @reserved = move.at_end
}
