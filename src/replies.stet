// Words the replies. Each is one line: fields for a program, and then, after ` -- `, any
// explanation for a person.
import ./cell { Cell }
import ./kinematics { Angle }
import ./layout { Point, Side }
import ./parts { Parts }
import ./protocol { BadLine }
import ./refusal { Blockage, Refusal }
import ./sweep { Move }
import ./traffic { Traffic }
import ./zones { Zone, base_clearance, max_zones }

pub fn bad_line(bad: BadLine) -> Text {
  "refused {bad.name} -- " + match bad {
    :unknown_command => "that isn't a command"
    :usage(form) => "write: {form}"
  }
}

pub fn refused(refusal: Refusal) -> Text {
  var reply = Text()
  reply.reserve(128)  // Most refusals fit, with their newline, so the text needn't grow.
  reply.add("refused {refusal.reason()} {details(refusal)}")
  reply
}

// Returns the refusal's fields, if it has any, and its explanation.
fn details(refusal: Refusal) -> Text {
  match refusal {
    :arm_taken(side) => "-- the {side.name} arm has another caller"
    :has_arm(side) => "-- you already command the {side.name} arm"
    :no_arm => "-- take an arm first, with: control left|right"
    :halted(reason) => "after={reason} -- an earlier request was refused, so send resume to go on"
    :too_far(point) => "near={point} -- the arm can't stretch that far"
    :too_close(point) => "near={point} -- the arm can't fold that close to its base"
    :shoulder_limit(point) => "near={point} -- the shoulder can't turn that far"
    :elbow_flip(point) => "near={point} -- the elbow would have to flip, so use move"
    :busy => "-- the arm hasn't finished its move"
    :keep_out(blockage) => "{locate(blockage)} -- the arm would enter that zone"
    :deadlock(other, blockage, waiting_target) => "{blocked_by(other, blockage)} -- the"
      + " {other.name} arm is in the way, and is itself waiting for this arm so that it can go to"
      + " {waiting_target}, so move out of its way first"
    :wait_deadlocked(other, blockage, refused_target) => "{blocked_by(other, blockage)}"
      + " {explain_deadlock(other, refused_target)}, so cancel and back off"
    :home_in_use(other, blockage) => "{blocked_by(other, blockage)} -- this arm's home is in that"
      + " zone, so the {other.name} arm has to leave it first"
    :nothing_to_pick => "-- no part is under the gripper"
    :no_part => "-- there's no such part"
    :name_taken => "-- another part has that name"
    :part_held(side) => "-- the {side.name} arm is holding that part"
    :off_table => "-- the part wouldn't be wholly on the table"
    :occupied(part) => "part={part} -- another part is in the way"
    :gripper_full(part) => "part={part} -- the gripper already holds a part"
    :gripper_empty => "-- the gripper holds no part"
    :zone_name_taken => "-- another zone has that name"
    :no_zone => "-- there's no such zone"
    :too_many_zones => "-- the limit is {max_zones}"
    :zones_busy(side) => "-- the zones can't change while the {side.name} arm is waiting"
    :zone_in_use => "-- a keep-out zone can't have an arm in it, or a shared zone both"
    :covers_base(side) => "arm={side.name} -- the {side.name} arm might never be able to leave that"
      + " zone, so keep it more than {base_clearance} mm from {side.base}"
  }
}

fn locate(blockage: Blockage) -> Text {
  zone = if blockage.zone is some(name) { "zone={name} " } else { "" }
  "{zone}near={blockage.near}"
}

fn blocked_by(other: Side, blockage: Blockage) -> Text {
  "blocked_by={other.name} {locate(blockage)}"
}

fn explain_deadlock(other: Side, refused_target: Point) -> Text {
  "wants={refused_target} -- the {other.name} arm is standing in the way, and can't go to"
    + " {refused_target} until this arm makes room"
}

pub fn status(cell: Cell, side: Side) -> Text {
  pose = cell.traffic.pose(side)
  caller = if cell.has_caller(side) { "yes" } else { "no" }
  (state, details) = match cell.traffic.arm(side).activity {
    :idle => ("idle", "")
    :waiting(_, options) => ("waiting", " {describe(options[0])} {explain_wait(cell, side)}")
    :moving(_, move, since) => {
      remaining = since + move.path.duration() - cell.traffic.now
      ("moving", " {describe(move)} remaining_ms={remaining.round_up(1ms).ms()}")
    }
  }

  "ok arm={side.name} state={state} at={Point.nearest(pose.skeleton(side).gripper)}"
    + " shoulder={degrees(pose.shoulder)} elbow={degrees(pose.elbow)}"
    + " holding={cell.parts.held_by(side) else "-"} caller={caller}{details}"
}

fn degrees(angle: Angle) -> Text { (F64(angle) / 1000.0).to_fixed(3) }

fn describe(move: Move) -> Text {
  end = move.path.to
  "to={end.point} bend={end.bend.name} swept_mm2={move.swept.square_millimeters()}"
}

// The arm on `side` has to be waiting, so the other has a goal only if it's moving.
fn explain_wait(cell: Cell, side: Side) -> Text {
  other = side.other()
  blockage = cell.traffic.blockage(side)
  unattended = if cell.has_caller(other) { "" } else { ", and has no caller to move it" }
  why = match (cell.traffic.arm(other).goal(), cell.traffic.deadlock_of(side), blockage.zone) {
    (some(goal), _, none) =>
      "path -- the {other.name} arm has reserved that space for its move to {goal.target}"
    (some(goal), _, some(_)) =>
      "zone -- the {other.name} arm has reserved that zone for its move to {goal.target}"
    (none, some(deadlock), _) => "deadlock {explain_deadlock(other, deadlock.wants)}"
    (none, none, none) => "arm -- the {other.name} arm is standing in the way{unattended}"
    (none, none, some(_)) => "zone -- the {other.name} arm is standing in that zone{unattended}"
  }

  "{blocked_by(other, blockage)} cause={why}"
}

pub fn part_list(parts: Parts) -> Text {
  var reply = "ok"
  for part in parts.places.entry_list().sorted_by(entry => entry.key[..]) {
    reply.add(match part.value {
      :table(center) => " {part.key}={center}"
      :gripper(side) => " {part.key}={side.name}"
    })
  }

  reply
}

pub fn zone_list(traffic: Traffic) -> Text {
  var reply = "ok"
  for entry in traffic.zones.named.entry_list().sorted_by(entry => entry.key[..]) {
    Zone { kind, bounds } = entry.value
    occupant = Side.all.first_where(side => traffic.arm(side).reserved.meets(bounds))
    reply.add(" {entry.key}={kind.name},{bounds.low},{bounds.high},{occupant?.name else "-"}")
  }

  reply
}
