// What only an arm's own caller may ask for.
import ./layout { Point, Side }
import ./name { Name }
import ./plan { Goal }
import ./zones { Zone }

pub type Command =
  | move(Goal)
  | home
  | reset
  | cancel
  | pick
  | place
  | add(Name, Point)
  | remove(Name)
  | zone(Name, Zone)
  | unzone(Name)

// The claims have their own, so that a slip in `Goal.home` can't go unnoticed.
pub spec fn home_goal(side: Side) -> Goal {
  target = if side is :left { Point { x: -350, y: 350 } } else { Point { x: 350, y: -350 } }
  Goal { target, route: :joints(:cw) }
}
