# Notes

## Rules that must always hold
1. The arms never touch. A move starts only when its swept area is clear of the other arm and its
   reserved path.
2. An elbow never flips during a straight move.
3. Each part is on the table or in exactly one gripper. No part is lost or doubled.
4. The arms never wait for each other forever. A move waits only while the other arm, or a shared
   zone that it's in, is in the way. One that would leave both arms waiting is refused, with the
   reason.
5. A move ends at the target that I gave, and no joint passes its limit on the way.
6. Nobody else commands my arm.
7. If a deadlock lasts, both callers hear of it, even one that's in a `wait` with no limit.
8. A refusal never starts or drops a move, and never changes a part.
9. After a refusal on a strict connection, nothing that I sent later moves my arm or changes a part
   until I send `resume`.
10. No arm is ever in a keep-out zone, and the two arms are never in the same shared zone.
11. If the only shared zone covers all that both arms can reach, as -240 -480 240 480 does, there's
    never a deadlock.
12. After a `reset` that's accepted, my arm is idle at its home, with the bend `cw`.
13. A `reset` changes no part and no zone, and never drops or interrupts the other arm's move.
14. If my move or `reset` is refused because of an arm that's waiting for mine, and neither arm then
    stirs nor drops its move, both callers hear of the deadlock.
15. No shared zone has an arm in it merely because of where that arm's base is.

## Other rules
- Arms that would pass within about 12 mm of each other may count as overlapping.
- An arm can always go back along its last move, unless it has been reset since, or the other arm or
  a zone is now in the way.
- An arm that only touches a zone's edge is in it.
- A `near` that comes with a `zone` is a point of that zone that the move would sweep. It needn't be
  the first one that the arm would touch. For a `reset`, it's one that the arm would cover at home.
- If only one bend reaches a target, and it would enter a keep-out zone, the refusal is `keep_out`.
- A zone over the home refuses a `reset` even if the gripper is already there, and only the bend
  would change.
- If a shared zone is too near both bases, `covers_base` names the left arm.
- Names are in ASCII order, so the zone `Z` comes before `a`.
- A move may wait without limit, even if the arm that's in its way has no caller.
- Once its way is clear, a waiting move starts before any later move of the other arm. Until then,
  the other arm may keep moving within that way.
- After a refusal that closes the connection, the caller has left, so its waiting move is dropped.
- A `control … strict` that's refused, even with `has_arm`, doesn't make the connection strict.
- A part stays in the gripper when its caller leaves.
- Either caller may add or remove any part that isn't held, even while its own arm moves. A part's
  name is up to 32 ASCII letters, digits or underscores.
- A coordinate beyond 9999 either way is a `usage` error, and not `too_far`.
- Closing the sending side, as `nc -N` does, ends a program at the first `wait` that has to wait,
  which gets no reply. A `wait` with nothing to wait for is answered, and the program goes on.
- A blank line gets no reply.
- A connection without an arm is closed after a minute of silence. One with an arm may stay silent.
