// Why an arm that's anywhere on a leg is close to one of the poses that were drawn for it.
part of sweep

// Of `steps` equal parts, the end of this one is the nearest to `into / whole`.
spec fn nearest_step(into: Int, whole: Int, steps: Int) -> Int {
  opaque

  require 0 <= into <= whole, whole > 0, steps > 0
  claim 0 <= result <= steps
  claim -whole <= 2 * (result * whole - into * steps) <= whole

  (2 * into * steps + whole) / (2 * whole)
}

// There, a joint is within half a step of where it really is, apart from rounding.
proof fn joint_is_close(
  turn: Int,
  real: Int,
  into: Int,
  whole: Int,
  drawn: Int,
  step: Int,
  steps: Int,
) {
  require whole > 0, steps > 0
  require -whole <= 2 * (step * whole - into * steps) <= whole
  require has_turned(real, turn, into, whole), has_turned(drawn, turn, step, steps)
  claim 2 * steps * (drawn - real).abs() <= turn.abs() + 4 * steps

  // The gap is made of the two roundings, and of how far the step is from the real moment.
  prove (drawn - real) * steps * whole
    == (drawn * steps - turn * step) * whole
      - (real * whole - turn * into) * steps
      + turn * (step * whole - into * steps)
}

proof fn pose_is_close(
  leg: Leg,
  pose: Pose,
  into: Int,
  whole: Int,
  drawn: Pose,
  step: Int,
  steps: Int,
) {
  require whole > 0, steps > 0, travel(leg.from, leg.to) <= steps * 230_000
  require -whole <= 2 * (step * whole - into * steps) <= whole
  require is_partway(pose, leg, into, whole), is_partway(drawn, leg, step, steps)
  claim is_close(pose, drawn)

  spec start = leg.from
  joint_is_close(
    leg.to.shoulder - start.shoulder,
    pose.shoulder - start.shoulder,
    into,
    whole,
    drawn.shoulder - start.shoulder,
    step,
    steps,
  )
  joint_is_close(
    leg.to.elbow - start.elbow,
    pose.elbow - start.elbow,
    into,
    whole,
    drawn.elbow - start.elbow,
    step,
    steps,
  )
  prove steps * travel(pose, drawn) <= steps * 120_000
}

// A leg's last pose is drawn as the next leg's first, or as the end of the path.
proof fn step_is_drawn(move: Move, index: Int, step: Int) {
  require 0 <= index < move.path.legs.size
  require 0 <= step <= steps_in(move.path.legs[index])

  spec leg = move.path.legs[index]
  claim has_footprint(move.swept, move.path.from.side, leg.pose_at(step, steps_in(leg)))

  if step == steps_in(leg) and index + 1 < move.path.legs.size {
    spec next = move.path.legs[index + 1]
    prove next.pose_at(0, steps_in(next)) == leg.to
  }
}

proof fn sweep_has_room(move: Move, index: Int, pose: Pose, into: Int) {
  require 0 <= index < move.path.legs.size
  require 0 <= into < move.path.legs[index].duration.micros()
  require is_partway(pose, move.path.legs[index], into, move.path.legs[index].duration.micros())
  claim has_room_for(move.swept, move.path.from.side, pose)

  spec leg = move.path.legs[index]
  spec steps = steps_in(leg)
  spec step = nearest_step(into, leg.duration.micros(), steps)
  pose_is_close(leg, pose, into, leg.duration.micros(), leg.pose_at(step, steps), step, steps)
  step_is_drawn(move, index, step)
}

pub proof fn apart_is_clear(left_area: Area, right_area: Area) {
  require are_apart(left_area, right_area)
  claim every left: Pose {
    every right: Pose {
      if has_room_for(left_area, :left, left) and has_room_for(right_area, :right, right) {
        are_clear(left, right)
      }
    }
  }
}

pub spec fn is_within_reach(covered: Area, side: Side) -> Bool {
  every square in 0..square_count {
    if is_in(square, covered) { is_reachable(square, side) }
  }
}

pub proof fn sweep_is_within_reach(move: Move) {
  claim is_within_reach(move.swept, move.path.from.side)
}
