# Two Arm Robot Cell

A TCP server that plays two flat, two-jointed robot arms over one table. Each arm has its own
caller. The server turns a target into joint angles, chooses how the elbow bends, and works out the
area that the move will sweep. The move then starts, waits for the other arm, or is refused with a
reason.

    stet build
    tmp/main --listen 127.0.0.1:9000

This program, for bash, carries a bolt to the middle of the table:

    exec 3<>/dev/tcp/127.0.0.1/9000
    printf '%s\n' 'control left' 'add bolt -200 200' 'move -200 200' wait pick \
      'line 0 0' wait place parts quit >&3
    cat <&3

It leaves the left arm there, so the right arm has to wait if it's sent to the same place:

    exec 3<>/dev/tcp/127.0.0.1/9000
    printf '%s\n' 'control right' 'move 0 0' quit >&3
    cat <&3

There's no sign-in and nothing is saved, so listen only where you trust the callers.

## The cell
Positions are whole millimeters from the middle of the table, with x to the right and y away from
you. Angles are degrees, counterclockwise. A shoulder's is measured from the direction of the other
arm's base, and an elbow's from its upper arm.

| | |
|-|-|
| Table | 1200 by 800. The arms pass above the parts, and may swing beyond its edge |
| Bases | `left` at -350,0 and `right` at 350,0 |
| Homes | -350,350 and 350,-350, each out of the other arm's reach |
| Links | an upper arm of 300 and a forearm of 250, both 50 wide with round ends |
| Joints | up to 150° each way, at up to 90° a second |
| Reach | about 151 to 547 from the base. An elbow stops, or follows a line, only if bent by 10° or more |
| Straight moves | 250 a second, or slower where a joint couldn't keep up |
| Parts | discs 40 across, which can't overlap each other or the table's edge |

## The protocol
A request is a line of up to 256 bytes, and gets one line in reply. Anyone may send these:

| Request | What it does |
|-|-|
| `control left` or `right` | Takes that arm until the connection ends |
| `status left` or `right` | Reports on that arm |
| `parts` | Lists each part's position, or the arm that holds it: `ok bolt=0,0 nut=left` |
| `quit` | Ends the connection |

These need an arm, and reply with its status:

| Request | What it does |
|-|-|
| `move X Y [cw\|ccw]` | Turns both joints straight to the target's angles. Unless you name a bend, the elbow keeps the one it has, and flips only if that one is blocked or can't reach |
| `line X Y` | Takes the gripper along a straight line, with the bend that the elbow has |
| `home` | Moves to the arm's home, with the bend `cw` |
| `wait [MILLISECONDS]` | Replies once the arm is idle, or that time has passed |
| `cancel` | Drops a move that's waiting. One that has started always runs to its end |
| `pick` | Takes the part that's within 10 mm of the gripper |
| `place` | Puts the held part down under the gripper |
| `add NAME X Y`, `remove NAME` | Puts a new part on the table, or takes one away |

A move replies at once and then takes real time, so follow it with `wait`. A refusal doesn't stop the
lines that you've already sent. Keep your side of the connection open until the last reply: closing
it ends a `wait`, frees the arm and drops a waiting move.

A status has these fields. What follows ` -- ` in any reply is for a person to read.

    ok arm=left state=idle at=-350,350 shoulder=134.415 elbow=-101.537 holding=- caller=yes

- `state=moving` adds the target `to`, the `bend` there, the area `swept_mm2` and `remaining_ms`.
  The whole sweep stays reserved until the arm arrives.
- `state=waiting` adds `to`, `bend` and `swept_mm2` for the preferred bend, then `blocked_by`, a
  point of the overlap `near`, and a `cause`. That's `path` if the other arm is moving, and `arm` if
  it's standing. The move starts by itself when the way is clear.

A request that's refused changes nothing, and gets `refused REASON … -- explanation`.

| Reason | Meaning |
|-|-|
| `deadlock` | The other arm is in the way, and is waiting for yours. Move out of its way, or have its caller `cancel` and back off |
| `too_far`, `too_close`, `shoulder_limit` | The target, or the point `near` on the line, can't be reached |
| `elbow_flip` | The line's target can be reached only with the other bend |
| `busy` | The arm is moving or waiting |
| `arm_taken`, `has_arm`, `no_arm` | An arm has one caller, and a caller has one arm |
| `nothing_to_pick`, `gripper_full`, `gripper_empty`, `occupied`, `off_table` | The part can't be picked or put there |
| `name_taken`, `no_part`, `part_held` | The part can't be added or removed |
| `usage` | The arguments are wrong |
| `unknown_command`, `too_long`, `full`, `stopping` | The server then closes the connection |

## What's proved, and what's tested
**Proved:**
- The areas that the two arms have reserved never overlap, and a moving arm's includes its move's
  whole swept area. That those areas contain the arms themselves is only tested.
- At every moment of a straight move, the elbow is bent at least 10° to the side that it started on.
- Each part is on the table or in exactly one gripper. A gripper holds at most one, and parts on
  the table don't overlap each other or its edge. No command makes a part appear or disappear,
  except an `add` or a `remove` that names it.
- Both arms are never waiting, and an arm waits only while the sweep of each move that was planned
  for it overlaps what the other has reserved.
- A command for one arm doesn't change the other's move or what it holds, and one that's refused
  changes nothing. An arm that has a caller can't be taken.

**Checked at run time:** no joint angle is ever beyond its limit.

**Only tested:**
- The geometry. The angles put the gripper within 0.01 mm of its target, a line is followed to
  0.1 mm, and an arm stays inside its swept area. Under random commands the arms never touch, and
  one waits for a standing arm only if it would come within 13 mm of it.
- The choice of bend, the timing of moves, and that a request isn't refused without cause.
- The protocol: reading requests, wording replies, tying each connection to its own arm, callers
  who act at once or hang up, and shutdown.

## The code
Each file in src/ builds on those before it.
- **layout**, **kinematics** and **path** have the measurements, the angles, and poses over time.
- **area** and **sweep** draw what an arm covers on a 5 mm grid, rounding outward.
- **plan**, **arm** and **traffic** choose a move, and decide whether it starts, waits or is refused.
- **parts** and **cell** have the parts and the callers' commands. **refusal** lists the reasons.
- **protocol**, **replies**, **talk** and **main** are the server. Only the last two use the network or the clock.
