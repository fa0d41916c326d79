// The state that all callers share. Nothing here waits or reads the clock.
import ./layout { Side }
import ./plan { Goal }
import ./refusal { Refusal }
import ./traffic { Traffic }

pub type Cell { pub readonly traffic: Traffic, taken: Set<Side> }

pub fn Cell.new(now: MonotonicTime) -> Cell { Cell { traffic: Traffic.new(now), taken: Set() } }

pub fn Cell.advance(edit self, now: MonotonicTime) { @traffic.advance(now) }

pub fn Cell.has_caller(self, side: Side) -> Bool { @taken.has(side) }

pub fn Cell.join(edit self, side: Side) {
  claim fails == (old self).has_caller(side)
  claim @has_caller(side)

  if not @taken.add(side) { fail Refusal.arm_taken(side) }
}

pub fn Cell.leave(edit self, side: Side) {
  // An arm never sets off after its caller has gone.
  claim @traffic.arm(side).activity is not :waiting(..)

  @taken.swap_remove(side)
  @traffic.withdraw(side)
}

// What only an arm's own caller may ask for.
pub type Command = move(Goal) | home | cancel

pub fn Cell.obey(edit self, side: Side, command: Command) {
  claim identical(@traffic.arm(side.other()), (old @traffic).arm(side.other()))
  claim if fails { identical(self, old self) }

  match command {
    :move(goal) => @traffic.request(side, goal)
    :home => @traffic.request(side, Goal.home(side))
    :cancel => {
      if @traffic.arm(side).activity is :moving(..) { fail Refusal.busy }
      @traffic.withdraw(side)
    }
  }
}
