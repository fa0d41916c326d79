// Keeps the two arms out of each other's way, and to the rules of the zones.
//
// No timer runs. `advance` replays the arrivals up to a given time, and starts a waiting move at
// the very moment that its way cleared, so the outcome doesn't depend on when it's called.
import ./area { are_apart, covers, enters }
import ./arm { Arm, first_clear, has_allowed_options, waits_only_for }
import ./clearance { blockage_by_arm, blockage_by_keep_out, is_clear, keeps_out, share_no_zone }
import ./kinematics { Pose }
import ./layout { Point, Side }
import ./name { Name }
import ./plan { Goal, allowed_options }
import ./refusal { Blockage, Refusal }
import ./sweep {
  Move, apart_is_clear, are_clear, covers_common_reach, is_within_reach, sweep_is_within_reach,
}
import ./zones { Zone, Zones, covers_a_base, is_respected, was_set }

// The arm on `waiter` is waiting for the other, and keeps that one from going to `wants`.
pub data Deadlock { waiter: Side, since: MonotonicTime, wants: Point }

pub type Traffic {
  pub readonly left: Arm,
  pub readonly right: Arm,
  pub readonly zones: Frozen<Zones>,
  pub readonly now: MonotonicTime,
  pub readonly deadlock: Deadlock? = none,
}
  claim @left.stance.side == :left and @right.stance.side == :right
  claim are_apart(@left.reserved, @right.reserved)
  claim share_no_zone(@left.reserved, @right.reserved, @zones)
  claim every _, zone in @zones.named { not covers_a_base(zone) }
  claim keeps_out(@left.reserved, @zones) and keeps_out(@right.reserved, @zones)
  claim has_allowed_options(@left, @zones) and has_allowed_options(@right, @zones)
  claim waits_only_for(@left, @right.reserved, @zones)
  claim waits_only_for(@right, @left.reserved, @zones)
  claim not (@left.activity is :waiting(..) and @right.activity is :waiting(..))
  claim is_on_time(@left, @now) and is_on_time(@right, @now)
  claim if shares_the_middle(@zones) { @deadlock is none }

  // Nobody is told of a deadlock that's over.
  claim if @deadlock is some(deadlock) {
    deadlock.since <= @now and match deadlock.waiter {
      :left => is_held_up(@left, @right, @zones)
      :right => is_held_up(@right, @left, @zones)
    }
  }

// Whether one arm is waiting for the other, which is staying where it is.
spec fn is_held_up(waiter: Arm, other: Arm, zones: Zones) -> Bool {
  waiter.activity is :waiting(..)
    and if other.activity is :moving(_, move, _) {
      move.path.to == other.stance and waits_only_for(waiter, move.at_end, zones)
    }
}

// A move has begun by now, and its arrival isn't overdue.
spec fn is_on_time(arm: Arm, now: MonotonicTime) -> Bool {
  if arm.activity is :moving(_, move, since) { since <= now <= since + move.path.duration() }
}

pub fn Traffic.new(now: MonotonicTime) -> Traffic {
  left = Arm.at_home(:left)
  right = Arm.at_home(:right)
  if left.reserved.overlaps(right.reserved) { panic("the arms' homes overlap") }
  Traffic { left, right, zones: Frozen.of(Zones.new()), now }
}

pub fn Traffic.arm(self, side: Side) -> read Arm {
  claim result.stance.side == side

  if side is :left { @left } else { @right }
}

pub fn Traffic.pose(self, side: Side) -> Pose { @arm(side).pose(@now) }

// The arm on `side` has to be waiting.
pub fn Traffic.blockage(self, side: Side) -> Blockage {
  @arm(side).blockage(@arm(side.other()).reserved, @zones) else panic("the arm isn't waiting")
}

// Returns the deadlock in which the arm on `side` is the one that's waiting.
pub fn Traffic.deadlock_of(self, side: Side) -> Deadlock? {
  if @deadlock?.waiter == side { @deadlock } else { none }
}

// Returns the deadlock that begins or goes on when the arm on `side` is kept from going to `wants`.
fn Traffic.next_deadlock(self, side: Side, wants: Point) -> Deadlock {
  Deadlock { waiter: side.other(), since: @deadlock?.since else @now, wants }
}

// The arms never touch, at any time that the cell has been brought up to.
pub proof fn arms_never_touch(traffic: Traffic) {
  claim are_clear(traffic.pose(:left), traffic.pose(:right))

  apart_is_clear(traffic.left.reserved, traffic.right.reserved)
}

// Returns the next time at which something changes by itself.
pub fn Traffic.next_arrival(self) -> MonotonicTime? {
  claim result == match (@left.arrival(), @right.arrival()) {
    (some(left), some(right)) => some(min(left, right))
    (left, right) => left else right
  }

  Side.all.filter_map(side => @arm(side).arrival()).min()
}

// Left alone, an arm either keeps its goal or reaches it, and a line leaves its elbow as it was.
spec fn carries_on(before: Arm, after: Arm) -> Bool {
  goal = before.goal() else return after == before
  if after.activity is :idle {
    after.stance.point == goal.target
      and if goal.route is :line { after.stance.bend == before.stance.bend }
  } else {
    after.goal() == goal and after.stance == before.stance
  }
}

// Whether an arm that was `before` is `after` at `now`. A move ends no sooner and no later than its
// path does, and one that's waiting starts at the moment that the other arm arrives clear of it.
pub spec fn keeps_time(
  before: Arm,
  other: Arm,
  zones: Zones,
  after: Arm,
  now: MonotonicTime,
) -> Bool {
  if before.activity is :moving(_, move, since) { return follows(after, move, since, now) }
  if before.activity is :waiting(_, options)
      and other.activity is :moving(_, blocking, since)
      and since + blocking.path.duration() <= now
      and first_clear(options, blocking.at_end, zones) is some(move) {
    return follows(after, move, since + blocking.path.duration(), now)
  }

  after == before
}

spec fn follows(arm: Arm, move: Move, since: MonotonicTime, now: MonotonicTime) -> Bool {
  if now < since + move.path.duration() {
    arm.activity is :moving(_, followed, started) and followed == move and started == since
  } else {
    arm.activity is :idle and arm.stance == move.path.to
  }
}

pub fn Traffic.advance(edit self, now: MonotonicTime) {
  require now >= @now
  claim carries_on(old @left, @left) and carries_on(old @right, @right)
  claim keeps_time(old @left, old @right, @zones, @left, now)
  claim keeps_time(old @right, old @left, @zones, @right, now)
  claim @deadlock == old @deadlock and identical(@zones, old @zones)

  // No arrival is left overdue, so whoever waits for the next one has some time to sleep.
  claim @now == now
  claim every side: Side {
    if @arm(side).arrival() is some(arrival) { arrival > now }
  }

  // An arrival can start the other arm's move, and that may be over by now too.
  arrive_if_due(edit @left, edit @right, @zones, now)
  arrive_if_due(edit @right, edit @left, @zones, now)
  arrive_if_due(edit @left, edit @right, @zones, now)
  @now = now
}

fn arrive_if_due(edit arm: Arm, edit other: Arm, zones: Zones, now: MonotonicTime) {
  arrival = arm.arrival() else return
  if arrival > now { return }
  arm.arrive()
  other.start_if_clear(arm.reserved, zones, arrival)
}

// A move is refused only if its arm is busy, it's out of reach, it has to enter a keep-out zone, or
// both arms would be left waiting.
pub spec fn can_move(arm: Arm, other: Arm, zones: Zones, goal: Goal) -> Bool {
  arm.activity is :idle
    and allowed_options(arm.stance, goal, zones) returns options
    and if other.activity is :waiting(..) {
      first_clear(options, other.reserved, zones) is not none
    }
}

// Whether the arm has just set off on the best move that's clear, or waits because none is.
pub spec fn has_set_out(
  arm: Arm,
  other: Arm,
  zones: Zones,
  goal: Goal,
  now: MonotonicTime,
) -> Bool {
  allowed_options(arm.stance, goal, zones) returns options
    and match first_clear(options, other.reserved, zones) {
      some(move) => arm.activity == :moving(goal, move, now)
      none => arm.activity == :waiting(goal, options)
    }
}

// Whether the move would end where the arm already stands, with the bend that it already has.
spec fn goes_nowhere(arm: Arm, other: Arm, zones: Zones, goal: Goal) -> Bool {
  allowed_options(arm.stance, goal, zones) returns options
    and first_clear(options, other.reserved, zones) is some(move)
    and move.path.to.point == arm.stance.point
    and move.path.to.bend == arm.stance.bend
}

// The deadlock once an arm that's waiting has kept the one on `side` from going to `wants`.
spec fn deadlock_over(before: Traffic, side: Side, wants: Point) -> Deadlock {
  since = if before.deadlock is some(earlier) { earlier.since } else { before.now }
  Deadlock { waiter: side.other(), since, wants }
}

// The deadlock after the arm on `side` has asked for a move. One begins with a move that's refused
// only because both arms would be left waiting, and ends if the refused arm sets off for another
// place or bend.
pub spec fn deadlock_after(before: Traffic, side: Side, goal: Goal) -> Deadlock? {
  arm = before.arm(side)
  other = before.arm(side.other())
  if arm.activity is not :idle
      or (allowed_options(arm.stance, goal, before.zones) fails)
      or goes_nowhere(arm, other, before.zones, goal) {
    return before.deadlock
  }

  if can_move(arm, other, before.zones, goal) { return none }
  deadlock_over(before, side, goal.target)
}

// Whether the only shared zone, under one name or several, covers all that both arms can reach.
spec fn shares_the_middle(zones: Zones) -> Bool {
  opaque
  any _, middle in zones.named {
    middle.kind is :shared and covers_common_reach(middle.bounds) and every _, zone in zones.named {
      if zone.kind is :shared { zone.bounds == middle.bounds }
    }
  }
}

// With such a zone, an arm can only be blocked while the other is in it. So the arm that's waiting
// is outside, where it's in nobody's way.
proof fn waiter_blocks_nothing(traffic: Traffic, side: Side) {
  spec arm = traffic.arm(side)
  spec other = traffic.arm(side.other())
  claim if shares_the_middle(traffic.zones)
      and arm.activity is :idle
      and other.activity is :waiting(..) {
    (every _, zone in traffic.zones.named {
      if zone.kind is :shared { not enters(other.reserved, zone.bounds) }
    })
      and every move: Move {
        if move.path.from.side == side { is_clear(move.swept, other.reserved, traffic.zones) }
      }
  }

  if shares_the_middle(traffic.zones)
      and arm.activity is :idle
      and other.activity is :waiting(_, wanted) {
    sweep_is_within_reach(wanted[0])
    prove is_within_reach(arm.reserved, side) and is_within_reach(other.reserved, side.other())
    prove every _, zone in traffic.zones.named {
      if zone.kind is :shared { enters(arm.reserved, zone.bounds) }
    }

    prove every _, zone in traffic.zones.named {
      if zone.kind is :shared { not enters(other.reserved, zone.bounds) }
    }

    prove every move: Move { is_within_reach(move.swept, move.path.from.side) }
  }
}

// Starts a move, or leaves it waiting for the other arm, or refuses it.
pub fn Traffic.request(edit self, side: Side, goal: Goal) {
  claim if fails { identical(@arm(side), (old self).arm(side)) }
  claim identical(@arm(side.other()), (old self).arm(side.other()))
  claim @arm(side).stance == (old self).arm(side).stance
  claim if succeeds { @arm(side).goal() == goal }
  claim @now == old @now and identical(@zones, old @zones)
  claim succeeds == can_move((old self).arm(side), (old self).arm(side.other()), @zones, goal)
  claim if succeeds {
    has_set_out(@arm(side), @arm(side.other()), @zones, goal, @now)
  }

  claim @deadlock == deadlock_after(old self, side, goal)

  // A move ends a deadlock only if it starts, so a caller can't hide one by trying again.
  claim if old @deadlock is some(earlier) and @arm(side).activity is not :moving(..) {
    @deadlock is some(deadlock) and deadlock.since == earlier.since
  }

  proof waiter_blocks_nothing(self, side)
  other = @arm(side.other())
  var arm = copy @arm(side)
  if arm.activity is not :idle { fail Refusal.busy }
  arm.aim(goal, @zones)
  arm.start_if_clear(other.reserved, @zones, @now)
  if arm.blockage(other.reserved, @zones) is some(blockage)
      and other.activity is :waiting(wanted, _) {
    @deadlock = @next_deadlock(side, goal.target)
    fail Refusal.deadlock(side.other(), blockage, wanted.target)
  }

  if arm.end_stance() != arm.stance { @deadlock = none }
  if side is :left { @left = arm } else { @right = arm }
}

pub fn Traffic.withdraw(edit self, side: Side) {
  if @deadlock_of(side) is not none { @deadlock = none }
  if side is :left { @left.withdraw() } else { @right.withdraw() }
}

// A reset follows no path, so only the place where the arm would stand has to be free.
pub spec fn can_reset(traffic: Traffic, side: Side) -> Bool {
  traffic.arm(side).activity is :idle and {
    home = Arm.at_home(side)
    keeps_out(home.reserved, traffic.zones)
      and share_no_zone(home.reserved, traffic.arm(side.other()).reserved, traffic.zones)
  }
}

// Whether the arm on `side` is idle at its home, and the other is as it was, unless it was waiting
// and has now set off on the best move that's clear.
pub spec fn was_reset(before: Traffic, after: Traffic, side: Side) -> Bool {
  arm = after.arm(side)
  (earlier, other) = (before.arm(side.other()), after.arm(side.other()))
  is_home = arm.activity is :idle and arm.stance.point == side.home and arm.stance.bend == :cw
  if earlier.activity is :waiting(goal, options)
      and first_clear(options, arm.reserved, after.zones) is some(move) {
    is_home and other.activity == :moving(goal, move, after.now) and other.stance == earlier.stance
  } else {
    is_home and identical(other, earlier)
  }
}

// The deadlock after the arm on `side` has asked for a reset, which counts as a move to its home.
pub spec fn deadlock_after_reset(before: Traffic, side: Side) -> Deadlock? {
  arm = before.arm(side)
  if can_reset(before, side) {
    return if arm.stance.point == side.home and arm.stance.bend == :cw {
      before.deadlock
    } else {
      none
    }
  }

  if arm.activity is :idle
      and keeps_out(Arm.at_home(side).reserved, before.zones)
      and before.arm(side.other()).activity is :waiting(..) {
    return deadlock_over(before, side, side.home)
  }

  before.deadlock
}

// Puts an arm at its home at once. It can't wait, so it's refused if a zone keeps it from there.
pub fn Traffic.reset(edit self, side: Side) {
  claim succeeds == can_reset(old self, side)
  claim @now == old @now and identical(@zones, old @zones)
  claim if succeeds {
    was_reset(old self, self, side)
  } else {
    identical(@left, old @left) and identical(@right, old @right)
  }

  claim @deadlock == deadlock_after_reset(old self, side)

  proof waiter_blocks_nothing(self, side)
  if @arm(side).activity is not :idle { fail Refusal.busy }
  arm = Arm.at_home(side)
  var other = copy @arm(side.other())
  if blockage_by_keep_out(arm.reserved, @zones) is some(blockage) {
    fail Refusal.keep_out(blockage)
  }

  if blockage_by_arm(arm.reserved, other.reserved, @zones) is some(blockage) {
    if blockage.zone is none { panic("an arm has reached the other's home") }
    :waiting(wanted, _) = other.activity else fail Refusal.home_in_use(side.other(), blockage)
    @deadlock = @next_deadlock(side, side.home)
    fail Refusal.deadlock(side.other(), blockage, wanted.target)
  }

  // An arm that's already at home blocks all that it did before.
  prove if arm.stance == @arm(side).stance { waits_only_for(other, arm.reserved, @zones) } by {
    prove covers(arm.reserved, @arm(side).reserved)
  }

  other.start_if_clear(arm.reserved, @zones, @now)
  if arm.stance != @arm(side).stance { @deadlock = none }
  (@left, @right) = if side is :left { (arm, other) } else { (other, arm) }
}

pub spec fn has_waiting_move(traffic: Traffic) -> Bool {
  traffic.left.activity is :waiting(..) or traffic.right.activity is :waiting(..)
}

pub spec fn can_add_zone(traffic: Traffic, name: Name, zone: Zone) -> Bool {
  if traffic.zones.named.get(name) is some(existing) { return existing == zone }
  traffic.zones.named.size < 32
    and not has_waiting_move(traffic)
    and is_respected(zone, traffic.left.reserved, traffic.right.reserved)
    and not covers_a_base(zone)
}

// Whether the zone called `name` is now `zone`, and nothing else has changed.
pub spec fn was_zoned(before: Traffic, after: Traffic, name: Name, zone: Zone?) -> Bool {
  was_set(before.zones, after.zones, name, zone)
    and identical(after.left, before.left)
    and identical(after.right, before.right)
    and after.now == before.now
    and after.deadlock == before.deadlock
}

pub fn Traffic.add_zone(edit self, name: Name, zone: Zone) {
  claim succeeds == can_add_zone(old self, name, zone)
  claim if succeeds { was_zoned(old self, self, name, zone) } else { identical(self, old self) }

  if @zones.named.get(name) == zone { return }
  zones = @zones.with_added(name, zone)
  @check_no_move_waits()
  if not zone.allows(@left.reserved, @right.reserved) { fail Refusal.zone_in_use }
  if zone.covered_base() is some(side) { fail Refusal.covers_base(side) }
  @zones = Frozen.of(zones)
}

pub fn Traffic.remove_zone(edit self, name: Name) {
  claim succeeds == ((old @zones).named.has(name) and not has_waiting_move(old self))
  claim if succeeds { was_zoned(old self, self, name, none) } else { identical(self, old self) }

  zones = @zones.without(name)
  @check_no_move_waits()
  @zones = Frozen.of(zones)
}

// A waiting move was planned for the zones as they are, so they can't change under it.
fn Traffic.check_no_move_waits(self) {
  claim fails == has_waiting_move(self)

  if @left.activity is :waiting(..) { fail Refusal.zones_busy(:left) }
  if @right.activity is :waiting(..) { fail Refusal.zones_busy(:right) }
}
