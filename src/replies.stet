// Words the replies. Each is one line: fields for a program, and then, after ` -- `, any
// explanation for a person.
import ./cell { Cell }
import ./kinematics { Angle }
import ./layout { Point, Side }
import ./protocol { BadLine }
import ./refusal { Refusal }

pub fn bad_line(bad: BadLine) -> Text {
  match bad {
    :unknown_command => "refused unknown_command -- that isn't a command"
    :usage(form) => "refused usage -- write: {form}"
  }
}

pub fn refused(refusal: Refusal) -> Text {
  "refused " + match refusal {
    :arm_taken(side) => "arm_taken -- the {side.name} arm has another caller"
    :has_arm(side) => "has_arm -- you already command the {side.name} arm"
    :too_far(point) => "too_far near={point} -- the arm can't stretch that far"
    :too_close(point) => "too_close near={point} -- the arm can't fold that close to its base"
    :shoulder_limit(point) => "shoulder_limit near={point} -- the shoulder can't turn that far"
    :elbow_flip(point) => "elbow_flip near={point} -- the elbow would have to flip, so use move"
    :busy => "busy -- the arm hasn't finished its move"
    :deadlock(other, near, wanted) => "deadlock blocked_by={other.name} near={near} -- the"
      + " {other.name} arm is in the way, and is itself waiting for this arm so that it can go to"
      + " {wanted}, so move out of its way first"
  }
}

pub fn status(cell: Cell, side: Side) -> Text {
  pose = cell.pose(side)
  caller = if cell.has_caller(side) { "yes" } else { "no" }
  "ok arm={side.name} caller={caller} at={Point.nearest(pose.skeleton(side).gripper)}"
    + " shoulder={degrees(pose.shoulder)} elbow={degrees(pose.elbow)}"
}

fn degrees(angle: Angle) -> Text { (F64(angle) / 1000.0).to_fixed(3) }
