# Notes

## Rules that must always hold
1. The arms never touch. A move starts only when its swept area is clear of the other arm and its
   reserved path.
2. An elbow never flips during a straight move.
3. Each part is on the table or in exactly one gripper. No part is lost or doubled.
4. The arms never wait for each other forever. A move waits only while the other arm, or a shared
   zone that it's in, is in the way. If that arm is itself waiting for mine, my move or `reset` is
   refused, with the reason. If neither arm then stirs nor drops its move, both callers hear of the
   deadlock, even one that's in a `wait` with no limit.
5. A move ends at the target that I gave, and no joint passes its limit on the way.
6. Nobody else commands my arm.
7. A refusal never starts or drops a move, and never changes a part. After one on a strict
   connection, nothing that I sent later moves my arm or changes a part until I send `resume`.
8. No arm is ever in a keep-out zone, and the two arms are never in the same shared zone. No shared
   zone has an arm in it merely because of where that arm's base is.
9. If the only shared zone covers all that both arms can reach, as -240 -480 240 480 does, there's
   never a deadlock.
10. After a `reset` that's accepted, my arm is idle at its home, with the bend `cw`. A `reset`
    changes no part and no zone, and never drops or interrupts the other arm's move.

## Other rules
- An arm can always go back along its last move, unless it has been reset since, or the other arm or
  a zone is now in the way.
- A move may wait without limit, even if the arm that's in its way has no caller, or keeps moving
  within that way. Once its way is clear, it starts before any later move of the other arm.
- An arm that only touches a zone's edge is in it.
- A `near` that comes with a `zone` needn't be the first point of that zone that the arm would
  touch. For a `reset`, it's one that the arm would cover at home.
- If only one bend reaches a target, and it would enter a keep-out zone, the refusal is `keep_out`.
- If a shared zone is too near both bases, `covers_base` names the left arm.
- Names are in ASCII order, so the zone `Z` comes before `a`.
- A `control … strict` that's refused, even with `has_arm`, doesn't make the connection strict.
- Either caller may add or remove any part that isn't held, even while its own arm moves.
- A blank line gets no reply.
- A connection without an arm is closed after a minute of silence. One with an arm may stay silent.
