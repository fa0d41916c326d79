// Why the cell can refuse a command. A refusal never changes an arm, a part or a zone.
import ./layout { Point, Side }
import ./name { Name }

// Where a move would run into a `zone` that it may not enter, or else into the other arm.
pub data Blockage { near: Point, zone: Name? }

pub type Refusal =
  | arm_taken(Side)
  | has_arm(Side)        // The caller already commands this arm.
  | no_arm               // The caller doesn't command an arm.
  | halted(after: Text)  // This holds the reason of the refusal that halted the connection.
  // These hold the target, or the point on a straight line, that the gripper can't be at.
  | too_far(Point)
  | too_close(Point)
  | shoulder_limit(Point)
  | elbow_flip(Point)
  | busy  // The arm is moving, or waiting to.
  | keep_out(Blockage)
  // The other arm is in the way of a move or a reset, and is itself waiting for this one.
  | deadlock(other: Side, blockage: Blockage, waiting_target: Point)
  // The same, as the caller that's waiting hears it. The other arm's last move or reset to be
  // refused would have taken it to `refused_target`.
  | wait_deadlocked(other: Side, blockage: Blockage, refused_target: Point)
  // A reset would put the arm in a shared zone that the other arm is standing or moving in.
  | home_in_use(other: Side, blockage: Blockage)
  | nothing_to_pick
  | no_part
  | name_taken
  | part_held(Side)
  | off_table
  | occupied(part: Text)
  | gripper_full(part: Text)
  | gripper_empty
  | zone_name_taken
  | no_zone
  | too_many_zones
  | zones_busy(Side)  // The zones can't change, because this arm's move is waiting.
  | zone_in_use
  | covers_base(Side)

// Returns the word that follows `refused` in the reply, and `after=` in a halt that this begins.
pub fn Refusal.reason(self) -> Str {
  match self {
    :wait_deadlocked(..) => "deadlock"
    :home_in_use(..) => "zone_in_use"
    :zone_name_taken => "name_taken"
    :zones_busy(_) => "busy"
    else => @name
  }
}
