// Decides when a caller's `wait` is over.
import ./layout { Side }
import ./refusal { Refusal }
import ./traffic { Traffic }

// This lets the other arm step aside without upsetting the program that's waiting for it.
const deadlock_grace = 2s

// Whether a wait has spent two seconds within one deadlock, and did so before its limit came.
spec fn is_deadlocked(traffic: Traffic, side: Side, start: MonotonicTime, limit: Duration) -> Bool {
  traffic.deadlock is some(deadlock) and deadlock.waiter == side and {
    entered = max(start, deadlock.since)
    traffic.now - entered >= 2s and entered - start + 2s < limit
  }
}

// Returns how much longer a wait for the arm on `side` may last, or none if it's over.
pub fn time_left(traffic: Traffic, side: Side, start: MonotonicTime, limit: Duration) -> Duration? {
  require start <= traffic.now
  claim fails == is_deadlocked(traffic, side, start, limit)
  claim if succeeds {
    (result is none) == (traffic.arm(side).activity is :idle or traffic.now - start >= limit)
  }

  // Whatever its limit, a wait isn't left to sleep through a deadlock.
  claim if succeeds and result is some(rest) {
    rest > 0s
      and if traffic.deadlock is some(deadlock) and deadlock.waiter == side {
        traffic.now + rest <= max(start, deadlock.since) + 2s
      }
  }

  if traffic.arm(side).activity is :idle { return none }
  if traffic.deadlock_of(side) is some(deadlock) {
    entered = max(start, deadlock.since)
    if entered - start + deadlock_grace < limit {
      grace_left = deadlock_grace - (traffic.now - entered)
      if grace_left > 0s { return grace_left }
      fail Refusal.wait_deadlocked(side.other(), traffic.blockage(side), deadlock.wants)
    }
  }

  spent = traffic.now - start
  if spent < limit { limit - spent } else { none }
}
