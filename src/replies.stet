// Words the replies. Each is one line: fields for a program, and then, after ` -- `, any
// explanation for a person.
import ./cell { Cell }
import ./kinematics { Angle }
import ./layout { Point, Side }
import ./parts { Parts }
import ./protocol { BadLine }
import ./refusal { Blockage, Refusal }
import ./sweep { Move }
import ./traffic { Traffic }
import ./zones { Zone, base_clearance, max_zones }

pub fn bad_line(bad: BadLine) -> Text {
  match bad {
    :unknown_command => "refused unknown_command -- that isn't a command"
    :usage(form) => "refused usage -- write: {form}"
  }
}

pub fn refused(refusal: Refusal) -> Text {
  "refused " + match refusal {
    :arm_taken(side) => "arm_taken -- the {side.name} arm has another caller"
    :has_arm(side) => "has_arm -- you already command the {side.name} arm"
    :no_arm => "no_arm -- take an arm first, with: control left|right"
    :halted(reason) =>
      "halted after={reason} -- an earlier request was refused, so send resume to go on"
    :too_far(point) => "too_far near={point} -- the arm can't stretch that far"
    :too_close(point) => "too_close near={point} -- the arm can't fold that close to its base"
    :shoulder_limit(point) => "shoulder_limit near={point} -- the shoulder can't turn that far"
    :elbow_flip(point) => "elbow_flip near={point} -- the elbow would have to flip, so use move"
    :busy => "busy -- the arm hasn't finished its move"
    :keep_out(blockage) => "keep_out {locate(blockage)} -- the arm would enter that zone"
    :deadlock(other, blockage, wanted) => "deadlock {blocked_by(other, blockage)} -- the"
      + " {other.name} arm is in the way, and is itself waiting for this arm so that it can go to"
      + " {wanted}, so move out of its way first"
    :wait_deadlocked(other, blockage, wanted) => "deadlock {blocked_by(other, blockage)}"
      + " wants={wanted} -- {explain_deadlock(other, wanted)}, so cancel and back off"
    :home_in_use(other, blockage) => "zone_in_use {blocked_by(other, blockage)} -- this arm's home"
      + " is in that zone, so the {other.name} arm has to leave it first"
    :nothing_to_pick => "nothing_to_pick -- no part is under the gripper"
    :no_part => "no_part -- there's no such part"
    :name_taken => "name_taken -- another part has that name"
    :part_held(side) => "part_held -- the {side.name} arm is holding that part"
    :off_table => "off_table -- the part wouldn't be wholly on the table"
    :occupied(part) => "occupied part={part} -- another part is in the way"
    :gripper_full(part) => "gripper_full part={part} -- the gripper already holds a part"
    :gripper_empty => "gripper_empty -- the gripper holds no part"
    :zone_name_taken => "name_taken -- another zone has that name"
    :no_zone => "no_zone -- there's no such zone"
    :too_many_zones => "too_many_zones -- the limit is {max_zones}"
    :zones_busy(side) => "busy -- the zones can't change while the {side.name} arm is waiting"
    :zone_in_use => "zone_in_use -- a keep-out zone can't have an arm in it, or a shared zone both"
    :covers_base(side) => "covers_base arm={side.name} -- the {side.name} arm might never be able"
      + " to leave that zone, so keep it more than {base_clearance} mm from {side.base}"
  }
}

fn locate(blockage: Blockage) -> Text {
  zone = if blockage.zone is some(name) { "zone={name} " } else { "" }
  "{zone}near={blockage.near}"
}

fn blocked_by(other: Side, blockage: Blockage) -> Text {
  "blocked_by={other.name} {locate(blockage)}"
}

fn explain_deadlock(other: Side, wanted: Point) -> Text {
  "the {other.name} arm is standing in the way, and can't go to {wanted} until this arm makes room"
}

pub fn status(cell: Cell, side: Side) -> Text {
  pose = cell.traffic.pose(side)
  caller = if cell.has_caller(side) { "yes" } else { "no" }
  (state, details) = match cell.traffic.arm(side).activity {
    :idle => ("idle", "")
    :waiting(_, options) => ("waiting", " {describe(options[0])} {explain_wait(cell, side)}")
    :moving(_, move, since) => {
      remaining = since + move.path.duration() - cell.traffic.now
      ("moving", " {describe(move)} remaining_ms={remaining.round_up(1ms).ms()}")
    }
  }

  "ok arm={side.name} state={state} at={Point.nearest(pose.skeleton(side).gripper)}"
    + " shoulder={degrees(pose.shoulder)} elbow={degrees(pose.elbow)}"
    + " holding={cell.parts.held_by(side) else "-"} caller={caller}{details}"
}

fn degrees(angle: Angle) -> Text { (F64(angle) / 1000.0).to_fixed(3) }

fn describe(move: Move) -> Text {
  end = move.path.to
  "to={end.point} bend={end.bend.name} swept_mm2={move.swept.square_millimeters()}"
}

// The arm on `side` has to be waiting.
fn explain_wait(cell: Cell, side: Side) -> Text {
  other = cell.traffic.arm(side.other())
  name = side.other().name
  blockage = cell.traffic.blockage(side)
  is_zone = blockage.zone is not none
  why = if other.activity is :moving(goal, _, _) {
    (cause, what) = if is_zone { ("zone", "zone") } else { ("path", "space") }
    "cause={cause} -- the {name} arm has reserved that {what} for its move to {goal.target}"
  } else if cell.traffic.deadlock_of(side) is some(deadlock) {
    "cause=deadlock wants={deadlock.wants} -- {explain_deadlock(side.other(), deadlock.wants)}"
  } else {
    (cause, place) = if is_zone { ("zone", "that zone") } else { ("arm", "the way") }
    unattended = if cell.has_caller(side.other()) { "" } else { ", and has no caller to move it" }
    "cause={cause} -- the {name} arm is standing in {place}{unattended}"
  }

  "{blocked_by(side.other(), blockage)} {why}"
}

pub fn part_list(parts: Parts) -> Text {
  var reply = "ok"
  for part in parts.places.entry_list().sorted_by(entry => entry.key[..]) {
    reply.add(match part.value {
      :table(center) => " {part.key}={center}"
      :gripper(side) => " {part.key}={side.name}"
    })
  }

  reply
}

pub fn zone_list(traffic: Traffic) -> Text {
  var reply = "ok"
  for entry in traffic.zones.named.entry_list().sorted_by(entry => entry.key[..]) {
    Zone { kind, bounds } = entry.value
    occupant = Side.all.first_where(side => traffic.arm(side).reserved.meets(bounds))
    reply.add(" {entry.key}={kind.name},{bounds.low},{bounds.high},{occupant?.name else "-"}")
  }

  reply
}
