// Why there's never a deadlock if the only shared zone covers all that both arms can reach.
part of traffic

// An arm can only be blocked while the other is in that zone. So the arm that's waiting is outside,
// where it's in nobody's way.
proof fn waiter_blocks_nothing(traffic: Traffic, side: Side) {
  spec arm = traffic.arm(side)
  spec other = traffic.arm(side.other())
  claim if shares_the_middle(traffic.zones)
      and arm.activity is :idle
      and other.activity is :waiting(..) {
    (every _, zone in traffic.zones.named {
      if zone.kind is :shared { not enters(other.reserved, zone.bounds) }
    })
      and every move: Move {
        if move.path.from.side == side { is_clear(move.swept, other.reserved, traffic.zones) }
      }
  }

  if shares_the_middle(traffic.zones)
      and arm.activity is :idle
      and other.activity is :waiting(_, wanted) {
    sweep_is_within_reach(wanted[0])
    prove is_within_reach(arm.reserved, side) and is_within_reach(other.reserved, side.other())
    prove every _, zone in traffic.zones.named {
      if zone.kind is :shared { enters(arm.reserved, zone.bounds) }
    }

    prove every _, zone in traffic.zones.named {
      if zone.kind is :shared { not enters(other.reserved, zone.bounds) }
    }

    prove every move: Move { is_within_reach(move.swept, move.path.from.side) }
  }
}
