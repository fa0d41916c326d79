// Turns what a caller asks for into the moves that would do it.
import ./kinematics { Bend, Stance, home_bend }
import ./layout { Point, Side }
import ./path { Path }
import ./sweep { Move }

pub type Route =
  | joints(Bend?)  // With none, the cell chooses the bend.
  | line

pub data Goal { target: Point, route: Route }

pub fn Goal.home(side: Side) -> Goal { Goal { target: side.home, route: :joints(home_bend) } }

pub spec fn serves(path: Path, from: Stance, goal: Goal) -> Bool {
  path.from == from and path.to.point == goal.target and match goal.route {
    :joints(bend) => bend is none or bend == path.to.bend
    :line => path.is_straight
  }
}

// Returns the moves that reach the goal, best first. The best leaves the elbow bent as it is.
pub fn options(from: Stance, goal: Goal) -> List<Move> {
  claim if succeeds {
    result.size > 0 and every move in result { serves(move.path, from, goal) }
  }

  match goal.route {
    :line => [Move.along(Path.straight(from, goal.target))]
    :joints(some(bend)) => [joint_move(from, goal.target, bend)]
    :joints(none) => {
      flipped = from.bend.flipped()
      best = joint_move(from, goal.target, from.bend) catch _ {
        return [joint_move(from, goal.target, flipped)]
      }

      other = joint_move(from, goal.target, flipped) catch _ { return [best] }
      [best, other]
    }
  }
}

fn joint_move(from: Stance, target: Point, bend: Bend) -> Move {
  Move.along(Path.by_joints(from, Stance.at(from.side, target, bend)))
}
