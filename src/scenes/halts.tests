// How a refusal halts a strict connection.
import server/scenarios { wait, write_bytes }
import ../main { with_server }
import ./helpers {
  accept, ask, fields, mid, refusal_of, run_briefly, run_program, state_of, with_both_arms,
}
import ./standoffs { face_to_face, with_standoff }

// The second move is out of reach.
fn carry_bolt_too_far(control: Str) -> List<Text> {
  run_briefly("ann", [
    control,
    "add bolt -200 200",
    "move -200 200",
    "wait",
    "pick",
    "move 300 0",
    "wait",
    "place",
    "parts",
  ])
}

test "a strict program halts at a refusal, with the part still in its gripper" with scenarios {
  with_server(() => {
    replies = carry_bolt_too_far("control left strict")
    expect replies[5..] == [
      "refused too_far near=300,0",
      "refused halted after=too_far",
      "refused halted after=too_far",
      "ok bolt=left",
    ]

    resumed = run_briefly("ann", ["resume", "move 0 0", "wait", "place", "parts", "place", "home"])
    expect fields(resumed[0], "state at holding") == "state=idle at=-200,200 holding=bolt"
    expect resumed[4..]
      == ["ok bolt=0,0", "refused gripper_empty", "refused halted after=gripper_empty"]
  })
}

test "a plain program runs on after a refusal" with scenarios {
  with_server(() => {
    replies = carry_bolt_too_far("control left")
    expect replies[5] == "refused too_far near=300,0" and replies[8] == "ok bolt=-200,200"
  })
}

test "a mistyped line halts just its own connection, and a started move carries on" with scenarios {
  with_server(() => {
    replies = run_briefly("ann", ["control left strict", "move 0 0", "move 5", "move 6", "home"])
    expect replies[2..] == ["refused usage", "refused usage", "refused halted after=usage"]
    wait(2s)
    expect state_of("left") == "state=idle at=0,0"

    expect run_briefly("bob", ["resume", "control right loose"])
      == ["refused no_arm", "refused usage"]
    expect run_program("bob", ["control right strict", "add nut 200 200"])
      .all(reply => reply.starts_with("ok arm=right "))

    expect ask("ann", "quit") == "ok"
    expect fields(run_program("cy", ["control left", "home"])[1], "state") == "state=moving"
  })
}

test "a zone's refusal halts a strict caller, who can then only list the zones" with scenarios {
  with_server(() => {
    accept("ann", ["control left strict", mid])
    expect run_briefly("ann", ["zone mid shared 0 0 9 9", mid, "unzone mid", "zones"]) == [
      "refused name_taken",
      "refused halted after=name_taken",
      "refused halted after=name_taken",
      "ok mid=shared,-240,-480,240,480,-",
    ]
  })
}

test "a zone that's too near a base halts a strict caller" with scenarios {
  with_both_arms(strict: "left", () => {
    expect run_briefly("left", ["zone mid shared -312 -480 240 480", "move 0 0"])
      == ["refused covers_base arm=left", "refused halted after=covers_base"]
    accept("left", ["resume", "zone mid shared -311 -480 240 480"])
  })
}

test "a halt keeps its first reason, and other requests are answered as usual" with scenarios {
  with_server(() => {
    accept("ann", ["control left strict", "move 0 0"])
    expect refusal_of("ann", "control right") == "refused has_arm"
    expect run_briefly("ann", ["cancel", "control left", "wait soon", "parts"])
      == ["refused busy", "refused has_arm", "refused usage", "ok"]
    expect fields(ask("ann", "status left"), "state") == "state=moving"
    expect ask("ann", "wait")
      == "refused halted after=has_arm -- an earlier request was refused, so send resume to go on"

    (line, start) =
      each(("dance\n", "refused unknown_command"), ("x".repeat(300), "refused too_long"))
    last = write_bytes("ann", line, 1s)
    expect last.bytes().starts_with(start) and last.is_closed()
  })
}

test "a control that's refused doesn't make a connection strict" with scenarios {
  with_server(() => {
    replies = run_briefly("ann", ["control left", "control left strict", "place", "move 0 0"])
    expect replies[1..3] == ["refused has_arm", "refused gripper_empty"]
    expect fields(replies[3], "state") == "state=moving"
  })
}

test "a waiting move still starts while its caller is halted" with scenarios {
  with_standoff(face_to_face, strict: "left", () => {
    expect run_briefly("left", ["home", "wait"]) == ["refused busy", "refused halted after=busy"]
    accept("right", ["home"])
    wait(5s)
    expect state_of("left") == "state=idle at=60,-100"
  })
}
