// Turns what a caller asks for into the moves that would do it.
import ./clearance { blockage_by_keep_out, keeps_out }
import ./kinematics { Bend, Stance, can_reach, home_bend }
import ./layout { Point, Side }
import ./path { Path, can_follow_line }
import ./refusal { Refusal }
import ./sweep { Move }
import ./zones { Zones }

pub type Route =
  | joints(Bend?)  // With none, the cell chooses the bend.
  | line

pub data Goal { target: Point, route: Route }

pub fn Goal.home(side: Side) -> Goal { Goal { target: side.home, route: :joints(home_bend) } }

pub spec fn serves(path: Path, from: Stance, goal: Goal) -> Bool {
  path.from == from and path.to.point == goal.target and match goal.route {
    :joints(bend) => bend is none or bend == path.to.bend
    :line => path.is_straight
  }
}

pub spec fn is_possible(from: Stance, goal: Goal) -> Bool {
  target = goal.target.vector()
  match goal.route {
    :joints(some(bend)) => can_reach(from.side, target, bend)
    :joints(none) => can_reach(from.side, target, :cw) or can_reach(from.side, target, :ccw)
    :line => can_follow_line(from, goal.target)
  }
}

// Returns the moves that reach the goal, best first. The best leaves the elbow bent as it is.
pub fn options(from: Stance, goal: Goal) -> List<Move> {
  claim succeeds == is_possible(from, goal)
  claim if succeeds {
    result.size > 0 and every move in result { serves(move.path, from, goal) }
  }

  // Left to choose, the cell tries each bend that reaches, starting with the one that the elbow
  // has.
  claim if succeeds and goal.route is :joints(none) {
    every bend: Bend {
      if can_reach(from.side, goal.target.vector(), bend) {
        result[if bend == from.bend { 0 } else { result.size - 1 }].path.to.bend == bend
      }
    }
  }

  match goal.route {
    :line => [Move.along(Path.straight(from, goal.target))]
    :joints(some(bend)) => [joint_move(from, goal.target, bend)]
    :joints(none) => {
      flipped = from.bend.flipped()
      best = joint_move(from, goal.target, from.bend) catch _ {
        return [joint_move(from, goal.target, flipped)]
      }

      other = joint_move(from, goal.target, flipped) catch _ { return [best] }
      [best, other]
    }
  }
}

// Returns the options that enter no keep-out zone, best first.
pub fn allowed_options(from: Stance, goal: Goal, zones: Zones) -> List<Move> {
  claim succeeds
    == (options(from, goal) returns all and any move in all { keeps_out(move.swept, zones) })
  claim if succeeds {
    options(from, goal) returns all and result == all.filter(move => keeps_out(move.swept, zones))
  }

  claim if succeeds {
    result.size > 0 and every move in result {
      serves(move.path, from, goal) and keeps_out(move.swept, zones)
    }
  }

  moves = options(from, goal)
  allowed = moves.filter(move => blockage_by_keep_out(move.swept, zones) is none)
  if allowed.is_empty() {
    blockage =
      blockage_by_keep_out(moves[0].swept, zones) else panic("a move was left out for nothing")
    fail Refusal.keep_out(blockage)
  }

  allowed
}

fn joint_move(from: Stance, target: Point, bend: Bend) -> Move {
  Move.along(Path.by_joints(from, Stance.at(from.side, target, bend)))
}
