# Two Arm Robot Cell

This is a virtual work cell, in which you can try out programs for two robot arms before the real
ones arrive. It's a TCP server that plays two flat, two-jointed arms with grippers, over one table.

Each arm has its own caller, who sends it lines of text such as `move 0 0` and `pick`. The server
turns a target into joint angles, chooses how the elbow bends, and works out the area that the move
will sweep. The move then starts, waits for the other arm to get out of its way, or is refused with
a reason.

## Running it
Build the server and start it:

    stet build
    tmp/main --listen 127.0.0.1:9000

It prints `listening on 127.0.0.1:9000`, and runs until you stop it. It exits with 2 if `--listen`
is missing or isn't an address, and with 1 if it can't listen there. There's no sign-in and nothing
is saved, so listen only where you trust the callers.

In another terminal, run this in bash. It takes the left arm, puts a bolt on the table, and carries
it to the middle. Because of `strict`, it would halt if a line were refused.

    exec 3<>/dev/tcp/127.0.0.1/9000
    printf '%s\n' 'control left strict' 'add bolt -200 200' 'move -200 200' wait pick \
      'line 0 0' wait place parts quit >&3
    cat <&3

Each line gets one reply, and they take about a second and a half in all:

    ok arm=left state=idle at=-350,350 shoulder=134.415 elbow=-101.537 holding=- caller=yes
    ok arm=left state=idle at=-350,350 shoulder=134.415 elbow=-101.537 holding=- caller=yes
    ok arm=left state=moving at=-350,350 shoulder=134.415 elbow=-101.537 holding=- caller=yes to=-200,200 bend=cw swept_mm2=79475 remaining_ms=313
    ok arm=left state=idle at=-200,200 shoulder=106.260 elbow=-126.870 holding=- caller=yes
    ok arm=left state=idle at=-200,200 shoulder=106.260 elbow=-126.870 holding=bolt caller=yes
    ok arm=left state=moving at=-200,200 shoulder=106.260 elbow=-126.870 holding=bolt caller=yes to=0,0 bend=cw swept_mm2=99575 remaining_ms=1132
    ok arm=left state=idle at=0,0 shoulder=44.415 elbow=-101.537 holding=bolt caller=yes
    ok arm=left state=idle at=0,0 shoulder=44.415 elbow=-101.537 holding=- caller=yes
    ok bolt=0,0
    ok

That leaves the left arm in the middle. Now send the right arm to the same place:

    exec 3<>/dev/tcp/127.0.0.1/9000
    printf '%s\n' 'control right' 'move 0 0' quit >&3
    cat <&3

Its move has to wait, and the reply says why:

    ok arm=right state=idle at=350,-350 shoulder=134.415 elbow=-101.537 holding=- caller=yes
    ok arm=right state=waiting at=350,-350 shoulder=134.415 elbow=-101.537 holding=- caller=yes to=0,0 bend=cw swept_mm2=149975 blocked_by=left near=-28,3 cause=arm -- the left arm is standing in the way, and has no caller to move it
    ok

Restart the server for the last example, in which two programs run at once and work on one piece in
the middle. Each begins with the same shared zone, so the arms take turns there. Without it, both
would halt in a deadlock.

    mid='zone mid shared -240 -480 240 480'
    exec 3<>/dev/tcp/127.0.0.1/9000 4<>/dev/tcp/127.0.0.1/9000
    printf '%s\n' 'control left strict' "$mid" 'move -60 100' wait 'move 60 -100' wait \
      home wait quit >&3
    printf '%s\n' 'control right strict' "$mid" 'move 60 -100' wait 'move -60 100' wait \
      home wait quit >&4
    { cat <&3; cat <&4; } | grep -c '^ok'

Either arm may go first, so this just counts the replies that begin with `ok`. All of them do:

    18

## The cell
Positions are whole millimeters from the middle of the table, with x to the right and y away from
you. Angles are degrees, counterclockwise. A shoulder's is measured from the direction of the other
arm's base, and an elbow's from its upper arm.

| | |
|-|-|
| Table | 1200 by 800. The arms pass above the parts, and may swing beyond its edge |
| Bases | `left` at -350,0 and `right` at 350,0 |
| Homes | -350,350 and 350,-350, each out of the other arm's reach |
| Links | an upper arm of 300 and a forearm of 250, both 50 wide with round ends |
| Joints | up to 150° each way, at up to 90° a second |
| Reach | about 151 to 547 from the base. An elbow stops, or follows a line, only if bent by 10° or more |
| Straight moves | 250 a second, or slower where a joint couldn't keep up |
| Clearance | arms that would pass within 13 mm of each other may count as overlapping |
| Parts | discs 40 across, which can't overlap each other or the table's edge |

## The protocol
A request is a line of up to 256 bytes, and gets one line in reply. It ends with a newline, or a
carriage return and a newline, which don't count toward that limit. A last line with no newline is
dropped, and gets no reply.

A name is up to 32 ASCII letters, digits or underscores. A coordinate is a whole number from -9999
to 9999, and one beyond that gets `usage`, and not `too_far`.

Anyone may send these:

| Request | What it does |
|-|-|
| `control left` or `right` | Takes that arm until the connection ends |
| `control left strict` or `right strict` | Takes that arm, and makes the connection halt at a refusal |
| `status left` or `right` | Reports on that arm |
| `parts` | Lists each part's position, or the arm that holds it: `ok bolt=0,0 nut=left` |
| `zones` | Lists the zones by name, each with the arm that's in it: `ok mid=shared,-240,-480,240,480,left post=keep_out,-560,170,-510,220,-` |
| `quit` | Ends the connection |

These need an arm, and reply with its status:

| Request | What it does |
|-|-|
| `move X Y [cw\|ccw]` | Turns both joints straight to the target's angles. Unless you name a bend, the elbow keeps the one it has, and flips only if that one is blocked or can't reach |
| `line X Y` | Takes the gripper along a straight line, with the bend that the elbow has |
| `home` | Moves to the arm's home, with the bend `cw` |
| `reset` | Puts the arm at its home at once, with the bend `cw`. Unlike `home`, it takes no time and follows no path |
| `wait [MILLISECONDS]` | Replies once the arm is idle, or that time has passed. A deadlock that lasts refuses it |
| `cancel` | Drops a move that's waiting. One that has started always runs to its end |
| `pick` | Takes the part that's within 10 mm of the gripper |
| `place` | Puts the held part down under the gripper |
| `add NAME X Y`, `remove NAME` | Puts a new part on the table, or takes one away |
| `zone NAME shared\|keep_out X1 Y1 X2 Y2`, `unzone NAME` | Sets up a rectangular zone, with X1 < X2 and Y1 < Y2, or removes one |
| `resume` | Ends a halt, and is harmless if there's none |

A move replies at once and then takes real time, so follow it with `wait`. Unless the connection is
strict, a refusal doesn't stop the lines that you've already sent. Keep your side of the connection
open until the last reply. Closing even its sending side, as `nc -N` does, ends your program at the
first `wait` that has to wait, which gets no reply. If you send more than 4 MB ahead of the replies,
a close may go unnoticed until that `wait` is over.

However a connection ends, its arm is freed and a waiting move is dropped. A part that the arm holds
stays in the gripper.

A caller who leaves replies unread can be cut off after a minute, and the rest of its program then
doesn't run. So read a long program's replies while you send it.

A status has these fields. What follows ` -- ` in any reply is for a person to read.

    ok arm=left state=idle at=-350,350 shoulder=134.415 elbow=-101.537 holding=- caller=yes

- `state=moving` adds the target `to`, the `bend` there, the area `swept_mm2` and `remaining_ms`.
  The area includes a margin of about 6 mm all around, and stays reserved until the arm arrives.
- `state=waiting` adds `to`, `bend` and `swept_mm2` for the preferred bend, then `blocked_by`, a
  point of the overlap `near`, and a `cause`. That's `path` if the other arm is moving, `arm` if
  it's standing, and `deadlock` during one. The move starts by itself when the way is clear.
  If a shared zone blocks that bend, there's also a `zone`, as described under Zones.

A request that's refused gets `refused REASON … -- explanation`. It may begin a deadlock or a
halt, and changes nothing else.

| Reason | Meaning |
|-|-|
| `deadlock` | Each arm is in the other's way. If your move or `reset` is refused, move out of the other's way. If your `wait` is, `cancel` and back off |
| `too_far`, `too_close`, `shoulder_limit` | The target, or the point `near` on the line, can't be reached |
| `elbow_flip` | The line's target can be reached only with the other bend |
| `keep_out` | The move or `reset` would take the arm into that `zone`, at `near` |
| `zone_in_use` | For `reset`, the arm's home is in that shared `zone`, and so is the other arm, which isn't waiting |
| `busy` | The arm is moving or waiting. For `zone` and `unzone`, either arm is waiting |
| `arm_taken`, `has_arm`, `no_arm` | An arm has one caller, and a caller has one arm |
| `nothing_to_pick`, `gripper_full`, `gripper_empty`, `occupied`, `off_table` | The part can't be picked or put there |
| `name_taken`, `no_part`, `part_held` | The part can't be added or removed |
| `name_taken`, `no_zone`, `too_many_zones`, `zone_in_use`, `covers_base` | The zone can't be set up or removed |
| `halted` | The connection is strict, and an earlier request was refused |
| `usage` | The arguments are wrong |
| `unknown_command`, `too_long`, `full`, `stopping` | The server then closes the connection |

### Resets
`home` is a move: it swings along one path, so it may have to wait, or find that path shut. `reset`
just puts the arm back as it stood when the server started, whatever lies between. A part in the
gripper stays there. If the other arm's move was waiting and its way is now clear, it starts at that
moment.

A `reset` never waits, and the zones still apply to the arm as it would stand at home, even if the
gripper is already there and only the bend would change. The first of these refusals applies:
- `refused busy` while the arm is moving or waiting.
- `refused keep_out zone=NAME near=X,Y` if it would be in a keep-out zone. Remove that zone first.
- `refused zone_in_use blocked_by=SIDE zone=NAME near=X,Y` if it would be in a shared zone that the
  other arm is in, and that arm is standing or moving. Take it out of the zone first.
- `refused deadlock`, with the same fields, if that arm is waiting. See Deadlocks.

### Zones
An arm is *in* a zone if any of it overlaps the zone, where it stands or anywhere along a move that
it has started and not finished. One that comes within 13 mm may count as in it.

**A shared zone** has one arm in it at a time.
- A move that would enter one that the other arm is in is blocked, just as if that arm were in its
  way. It takes the other bend, waits, or is refused with `deadlock`.
- If one blocks a move's preferred bend, each reply with `blocked_by` for that move also has
  `zone=NAME`, and `near` is where the move meets the zone. A `cause` of `path` or `arm` becomes
  `zone`.
- If the only one covers all that both arms can reach, as -240 -480 240 480 does, there's never a
  deadlock. End a program outside it, as `home` does, or the other arm can't enter.
- All of it has to be more than 38 mm from the center of each base, so that either arm can leave it.
  That's half an arm's width, and the 13 mm margin.

**A keep-out zone** never has an arm in it. Use one for a clamp or a post.
- A bend that would enter one is never taken or waited for, so the other becomes the preferred one,
  if the move allows it.
- If none is left, the move gets `refused keep_out zone=NAME near=X,Y`, for the first bend tried.
  That comes after `busy` and the refusals for reach, and never begins a deadlock.

Where several zones apply, a reply gives the first by name. Zones don't affect parts or their names.
They may overlap each other and go beyond the table. They stay when a caller leaves, and either
caller may remove any of them.

Repeating a zone exactly is accepted and changes nothing. Otherwise the first of these refusals
applies: `name_taken` or `no_zone`; `too_many_zones` beyond 32; `busy` while either arm's move is
waiting; `zone_in_use` if a new keep-out zone would have an arm in it, or a new shared zone both;
`covers_base arm=SIDE` if a new shared zone has a point 38 mm or less from that arm's base.

### Deadlocks
A deadlock begins when a move or `reset` is refused with `deadlock`, because the arm that's in its
way is itself waiting. It lasts until the refused arm stirs, or the waiting move is dropped. More
refusals don't restart it, and it goes on if the refused caller leaves.

- The waiting arm's status has `cause=deadlock wants=X,Y`, with the target that was last refused.
  For a `reset`, that's the arm's home.
- A `wait` for that arm, once it has spent two seconds within one deadlock, gets
  `refused deadlock blocked_by=SIDE near=X,Y wants=X,Y`. So the other arm has time to step aside. A
  `wait` whose limit comes no later gets the status, as usual.
- The move goes on waiting. Its caller may `cancel`, or `wait` again.

A `reset`, `home`, `move` or `line` that ends where the arm already stands, with the bend that it
already has, is accepted as usual but doesn't stir the arm. The deadlock, its two seconds and its
`wants` all stay as they were.

Any other move that the refused arm starts ends a deadlock, however small it is and even if it makes
no room, since the cell can't tell a retreat in several moves from a retry. So does any other
`reset` that's accepted. If its caller does either and tries again more often than every two
seconds, the other's `wait` never hears of it. To be safe from that, share the middle with a zone,
or give `wait` a limit.

### Halts
Any refusal halts a strict connection, including `usage` and a refused `wait`. Use one whenever you
send lines ahead of their replies.

- During a halt, a well-formed `move`, `line`, `home`, `reset`, `wait`, `pick`, `place`, `add`,
  `remove`, `zone` or `unzone` at once gets `refused halted after=REASON`, with the reason of the
  refusal that began it. Other requests are answered as usual, so you can still `cancel`.
- A move that was already accepted carries on, whether it's moving or waiting.
- `resume` ends the halt, and the connection stays strict.
- The other caller, and this arm's next caller, aren't halted.

## What's proved, and what's tested
The server keeps track of space on a grid of 5 mm squares. An arm's *footprint* is the squares that
it covers in one pose, with a margin.

What's *proved* is checked by `stet prove` for every input and every order of commands. What's *only
tested* is tried on chosen and random cases by `stet test --scripts`. The proofs leave two things to
the tests:
- **The geometry.** The proofs take as given the angles for a point, whether a point is in reach,
  which points a `line` passes through, and which squares make up a footprint.
- **Requests and replies.** The rules below say what the cell does with a command. That each line
  reaches the cell as the command that you wrote, and that the reply tells you what happened, is
  only tested.

**Proved:**
- **Room.** A standing arm reserves exactly its own footprint. A moving one reserves exactly the
  footprints along its path, from start to end. The two arms' reserved areas never overlap. At every
  moment, each arm is within 2.1 mm of a pose whose footprint it has reserved.
- **Motion.** A path leads without a jump from where the arm stands to the angles for its target,
  and the arm follows it. No joint passes its limit or turns faster than 90° a second. At every
  moment of a straight move, the elbow is bent at least 10° to the side that it started on.
- **Time.** A move ends when its path does, and no command interrupts it. A waiting move starts at
  the moment that the other arm arrives clear of it and of its shared zones. Each command, status
  and list of zones sees the arms as they are at that moment.
- **Waiting.** The arms are never both waiting. An arm waits only while each bend that it may use is
  blocked, by what the other has reserved or by a shared zone that the other is in. A `move` that
  names no bend may use either one that reaches and enters no keep-out zone. If both are clear, the
  elbow keeps the one that it has.
- **Zones.** No square that an arm has reserved touches a keep-out zone, and no shared zone is
  touched by both arms' squares. No shared zone has a point 38 mm or less from the center of a base.
  Only a `zone` or `unzone` that's accepted changes a zone, and it changes nothing else. If the only
  shared zone touches every square that both arms can cover, there's never a deadlock. That
  -240 -480 240 480 does so is only tested.
- **Deadlocks.** One begins exactly when a move or `reset` is refused only because of an arm that's
  waiting, and the reason is then `deadlock`. It keeps the target that was last refused, and ends
  exactly as described under Deadlocks. A `wait` is to be refused once it has spent two seconds
  within one deadlock, if that comes before its limit. That calculation is proved. That the server
  applies it to your `wait`, and on time, is only tested.
- **Parts.** Each part is on the table or in exactly one gripper. A gripper holds at most one, and
  parts on the table don't overlap each other or its edge. Only `add`, `remove`, `pick` and `place`
  change a part, and each changes just one. The last two happen only while the arm is idle, and at
  its gripper: within 10 mm for a `pick`, and exactly for a `place`.
- **Commands.** A move is accepted exactly when its arm is idle, its target is in reach (and for a
  line, the points on the way) by a bend that enters no keep-out zone, and it wouldn't leave both
  arms waiting. `home` is such a move, to the arm's own home. `cancel`, `pick`, `place`, `add`,
  `remove`, `zone` and `unzone` are accepted exactly when none of the reasons above applies. A
  command that's refused changes neither arm, no part and no zone.
- **Resets.** A `reset` is accepted exactly when its arm is idle, and its footprint at home touches
  no keep-out zone, and no shared zone that the other arm is in. The arm is then idle at its home,
  with the bend `cw`. No part or zone changes, and nor does the other arm, except that its waiting
  move starts at that moment if it's now clear. No other command makes an arm jump.
- **Callers.** A connection commands only an arm that it has taken and still has, and an arm that
  has a caller can't be taken. A command doesn't change the other arm's move or what it holds,
  though a `reset` may let that move start. Freeing an arm drops its waiting move and starts no
  other.
- **Halts.** Once a strict connection has had a refusal, it gives its arm no command but `cancel`
  until it sends `resume`. That a `wait` is refused too, and that commands run again after `resume`,
  are only tested.

**Checked at run time:** the homes are in reach and don't overlap, a `reset` never finds the other
arm over its home, no shape is drawn off the grid, and the clock never goes back.

**Only tested:**
- Every whole-millimeter target within 560 mm of a base in x and y is either hit to 0.01 mm or
  refused for the right reason. A `line` is straight to 0.1 mm.
- A footprint holds the whole arm, even when the arm is 2.1 mm from that pose. With the proofs
  above, this is why the arms never touch. The gap between them is also measured under random
  commands, and an arm waits for a standing one only if it would come within 13 mm of it.
- The arms' bodies keep to the zones, which follows in the same way and is measured with random
  zones. An arm counts as in a zone only if it comes within 13 mm of it.
- An arm can leave a shared zone that's more than 38 mm from its base.
- Neither arm can reach the other while that one is at home.
- A move takes no longer than it has to, and a line has the speed that's given above.
- A move to where the arm stands, with no bend named, keeps its bend and never waits.
- A refusal gives the right reason, which is proved only for a deadlock, and a reply has the right
  `zone` and `near`.
- The server reads requests, words replies and answers a `wait` as described above. It notices that
  a caller has left and frees only its arm, copes with callers who act at once, and shuts down
  cleanly. Random commands from three callers, strict or plain, with zones and resets or without,
  are compared with a plain model, and so are the replies to a `wait` in random deadlocks.

## The code
The modules are in src/.
- **layout**, **name** and **refusal** have the measurements, the names of parts and zones, and the
  reasons for a refusal. Most of the others use them.
- **kinematics** and **path** work out the angles, and the poses over time.
- **area** and **sweep** draw what an arm covers on a 5 mm grid, rounding outward.
- **parts** and **zones** keep the parts and the zones.
- **clearance** has the main rule, which says what blocks a move.
- **plan** finds the moves that reach a target, and **arm** follows one of them.
- **traffic** keeps the two arms apart. It has a file in src/traffic/ for each of time, moves,
  resets, changes of zone and deadlocks.
- **command** lists what an arm's caller may ask for, and **cell** carries that out.
- **waits** decides when a `wait` is over.
- **protocol**, **replies**, **talk** and **main** are the server. Only the last two use the network
  or the clock.

The lemmas of sweep and traffic are in src/proofs/. A module's tests are in the .tests file beside
it. The scenes in src/scenes/ talk to a simulated server, with a file for each subject and each
model, and test/run.stet checks the built one over real sockets.
