// Brings the arms up to a given time.
//
// No timer runs. `advance` replays the arrivals up to that time, and starts a waiting move at the
// very moment that its way cleared, so the outcome doesn't depend on when it's called.
part of traffic

// A move has begun by now, and its arrival isn't overdue.
spec fn is_on_time(arm: Arm, now: MonotonicTime) -> Bool {
  if arm.activity is :moving(_, move, since) { since <= now <= since + move.path.duration() }
}

// Returns the next time at which something changes by itself.
pub fn Traffic.next_arrival(self) -> MonotonicTime? {
  claim result == match (@left.arrival(), @right.arrival()) {
    (some(left), some(right)) => some(min(left, right))
    (left, right) => left else right
  }

  Side.all.filter_map(side => @arm(side).arrival()).min()
}

// Left alone, an arm either keeps its goal or reaches it, and a line leaves its elbow as it was.
spec fn carries_on(before: Arm, after: Arm) -> Bool {
  goal = before.goal() else return after == before
  if after.activity is :idle {
    after.stance.point == goal.target
      and if goal.route is :line { after.stance.bend == before.stance.bend }
  } else {
    after.goal() == goal and after.stance == before.stance
  }
}

// Whether an arm that was `before` is `after` at `now`. A move ends no sooner and no later than its
// path does, and one that's waiting starts at the moment that the other arm arrives clear of it.
pub spec fn keeps_time(
  before: Arm,
  other: Arm,
  zones: Zones,
  after: Arm,
  now: MonotonicTime,
) -> Bool {
  if before.activity is :moving(_, move, since) { return follows(after, move, since, now) }
  if before.activity is :waiting(_, options)
      and other.activity is :moving(_, blocking, since)
      and since + blocking.path.duration() <= now
      and first_clear(options, blocking.at_end, zones) is some(move) {
    return follows(after, move, since + blocking.path.duration(), now)
  }

  after == before
}

spec fn follows(arm: Arm, move: Move, since: MonotonicTime, now: MonotonicTime) -> Bool {
  if now < since + move.path.duration() {
    arm.activity is :moving(_, followed, started) and followed == move and started == since
  } else {
    arm.activity is :idle and arm.stance == move.path.to
  }
}

pub fn Traffic.advance(edit self, now: MonotonicTime) {
  require now >= @now
  claim carries_on(old @left, @left) and carries_on(old @right, @right)
  claim keeps_time(old @left, old @right, @zones, @left, now)
  claim keeps_time(old @right, old @left, @zones, @right, now)
  claim @deadlock == old @deadlock and identical(@zones, old @zones)

  // No arrival is left overdue, so whoever waits for the next one has some time to sleep.
  claim @now == now
  claim every side: Side {
    if @arm(side).arrival() is some(arrival) { arrival > now }
  }

  // An arrival can start the other arm's move, and that may be over by now too.
  arrive_if_due(edit @left, edit @right, @zones, now)
  arrive_if_due(edit @right, edit @left, @zones, now)
  arrive_if_due(edit @left, edit @right, @zones, now)
  @now = now
}

fn arrive_if_due(edit arm: Arm, edit other: Arm, zones: Zones, now: MonotonicTime) {
  arrival = arm.arrival() else return
  if arrival > now { return }
  arm.arrive()
  other.start_if_clear(arm.reserved, zones, arrival)
}
