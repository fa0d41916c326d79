# Reviews
The owner has since decided points 1 to 9 below. README.md and NOTES.md say what holds today.

## 2027-01-07, at 5eedf56
**No bug found.** All of this was tried on the built server:
- README.md's example programs, and the edges of numbers, names, zones and the line limit.
- An hour of random commands, spread over 24 servers. Two callers at once moved, reset, changed
  zones, handled parts, hung up and came back, while a third watched. By separate geometry, in
  116,000 samples the arms stayed over 8 mm apart and kept to the zones. Each finished move ended
  on its target, no line ended with its elbow flipped, and each accepted `reset` ended at home.
- Programs of up to 40 MB sent ahead of their replies, a full table listed 20,000 times, and 6,000
  moves whose arrival another connection saw first. Memory stayed under 13 MB.
- Replies that are pending when the server closes a connection, and a shutdown during a `wait`.

### For the owner to decide
README.md or NOTES.md names each of these gaps but the last. Each was seen, and could hurt a user.
Every case starts on a fresh server, and "goes to" means `move` and `wait`.

1. **A refused `reset` leaves the arms blocking each other, and the waiting caller isn't told.**
   Left goes to -100,-200. Right goes to 200,200 and then 80,320. Left sends
   `zone top shared -400 300 100 400`, and right's `move -100 -150` waits for left. Left's `reset`
   gets `refused zone_in_use`, which says that the right arm has to leave first. Right's `wait 5000`
   runs out with `cause=arm`, so one with no limit would hang. If left sends `home` in place of
   `reset`, both callers get `refused deadlock`. Should this count as a deadlock under rule 7?
2. **A caller that retries hides a deadlock, even if its arm never moves.** Left sends
   `zone top shared -400 300 100 400`. Right goes to 200,200, and sends
   `zone low shared 0 -200 400 20`, `move 80 320` and `wait`. Left, still at home, repeats
   `move 50 -100` (`refused deadlock`), a second's pause, and `reset` (`ok`). After eight seconds,
   right's `wait` had no reply. A `move` to where the arm already stands hides one too, with no
   zones. A loop of "reset, and try again" is a natural way to run trials.
3. **`reset` can be refused for an arm whose gripper is already at home.** Left sends
   `move -350 350 ccw`, `wait` and `zone k keep_out -580 200 -540 230`. `reset` gets
   `refused keep_out zone=k`, since the elbow would be in the zone once it's bent `cw`. The ticket
   says that an arm that's already at home gets `ok`. This is part of the open question in NOTES.md.
4. **An arm whose caller has left can block the other without limit.** Left goes to 0,0 and hangs
   up. Right's `move 0 0` waits, and so does its `wait`. Only the status says that left has no caller.
5. **With over 4 MB sent ahead, an arm can set off after its caller has gone.** Left goes to 0,0.
   Right sends `move 0 0`, `wait` and as much of a 16 MB program as the connection takes, and closes.
   Three seconds later, `control right` still gets `refused arm_taken`. Left's `reset` then starts
   right's move, and the right arm goes on to the program's next target.
6. **A caller that leaves its replies unread is cut off after a minute.** A million `add` and
   `remove` lines (12.5 MB), all sent before any reply is read, as README.md's examples do, ended
   that way. 100,000 lines all ran. This is the server library's limit on a stalled write, but
   README.md says that "every line still runs", and doesn't mention it.

## 2027-01-07, at 738d326
**No bug found.** The review above measured where the arms go. This one checked whether the replies
tell the truth, and how connections begin and end. All of it was tried on the built server:
- 22,840 random moves and lines among random zones, many at the edges of reach, each judged by
  separate geometry. That covered the reason for a refusal, the bend, whether a wait or a deadlock
  was needed, `near`, `zone`, `cause` and `remaining_ms`. For 1,269 it also covered `swept_mm2`, and
  830 went back along the last move. None disagreed.
- 6,000 reconnections straight after a close, a `quit`, a bad line or a hang-up in a `wait`. The arm
  was always free.
- A last line with no newline (it's dropped, with no reply), a program sent a byte at a time, tabs,
  CRLF, a byte order mark (`unknown_command`), and an HTTP request.
- A server that's full of strangers, one that's paused for 15 seconds in mid-move, and one that's
  killed and restarted on its port. A `wait` and a half-typed line both outlasted 70 silent seconds.
- 360,000 commands on one connection, in under 4 MB of memory. With 32 large zones and 200 callers
  asking for a status, a `wait` still heard of a deadlock within 2.2 seconds.

### For the owner to decide
These are in addition to the six above. Each was seen, and starts on a fresh server.

7. **A shared zone that touches an arm's base shuts the other arm out for good, with no warning.**
   Left's `zone mid shared -330 -480 240 480` gets `ok`, though that arm can never leave it. Right
   sends `move 0 0` and `wait`, and hangs. Left's `home` and `reset` don't help, and its `unzone mid`
   gets `refused busy`. Right's `cancel` is stuck behind its `wait`, so it had to hang up.
   README.md's advice to end a program outside the zone can't be followed here. Should such a zone
   be refused?
8. **An arm that keeps working can shut the other out without limit.** Left sends
   `zone mid shared -240 -480 240 480`, and goes to 0,200. Right sends `move 0 -200` and `wait`. Left
   goes to -250,250 and back, over and over. Its gripper leaves the zone each time, but not all of
   its arm does, so after 12 seconds right hadn't had a turn. NOTES.md allows this.
9. **Closing the sending side doesn't always end a program at its first `wait`,** as NOTES.md says
   it does. Send `control left strict`, `home`, `wait`, `add a 0 0`, `move 0 0` and `wait`, and close
   that side. The first `wait` has nothing to wait for and gets `ok`, so the part is added and the
   arm goes to 0,0. The program ends at the second. The behavior seems fair, so the note could say
   "at the first `wait` that has to wait".
