// These tests run the real main on a simulated network and clock, so a wait takes no time and a
// race can be repeated.
import tasks
import server/scenarios { checkpoint, close, send_sigterm, wait, write_bytes }
import ./scenes/helpers { accept, ask, fields, run_program, send, state_of, with_both_arms }

pub fn with_server(scenario: fn()) {
  scenarios.run(main, settings: ["--listen", "127.0.0.1:8090"], scenario)
}

test "an arm has one caller, and a caller has one arm" with scenarios {
  with_server(() => {
    accept("ann", ["control left"])
    expect ask("bob", "control left") == "refused arm_taken -- the left arm has another caller"
    expect ask("ann", "control right") == "refused has_arm -- you already command the left arm"
    accept("bob", ["control right"])
  })
}

test "an arm is free again once its caller leaves, but not while it's silent" with scenarios {
  with_server(() => {
    accept("ann", ["control left"])
    wait(5m)
    expect ask("bob", "control left").starts_with("refused arm_taken")
    close("ann")
    accept("bob", ["control left"])

    goodbye = write_bytes("bob", "quit\n", 1s)
    expect goodbye.bytes() == "ok\n" and goodbye.is_closed()
    accept("cy", ["control left"])
  })
}

test "of callers who ask for an arm at once, one gets it" with scenarios {
  with_server(() => {
    replies = simulate(only: [], () => tasks.map_index(3, i => ask("caller-{i}", "control left")))
    expect replies.count(reply => reply.starts_with("ok")) == 1
    expect replies.count(reply => reply.starts_with("refused arm_taken")) == 2
  })
}

test "a mistyped argument is explained, and anything else ends the connection" with scenarios {
  with_server(() => {
    expect send("ann", "\r\ncontrol middle\r\n")
      == "refused usage -- write: control left|right [strict]"

    unknown = write_bytes("ann", "dance\ncontrol left\n", 1s)
    expect unknown.bytes() == "refused unknown_command -- that isn't a command\n"
    expect unknown.is_closed()

    expect ask("bob", "x".repeat(300)) == "refused too_long -- the limit is 256 bytes"
  })
}

test "an argument that isn't UTF-8 is explained too, and the caller keeps its arm" with scenarios {
  with_server(() => {
    accept("ann", ["control left"])
    reply = write_bytes("ann", concat(["add ", [0xe9], "crou 0 0\n"]), 1s)  // écrou, in Latin-1
    expect reply.bytes().starts_with("refused usage -- write: add NAME X Y")
    expect fields(ask("ann", "status left"), "caller") == "caller=yes"
  })
}

test "a shutdown doesn't wait for an idle caller" with scenarios {
  with_server(() => {
    accept("ann", ["control left"])
    since = checkpoint()
    send_sigterm()
    expect since.exit_codes() == [0]
    expect checkpoint().at - since.at < 1000
  })
}

test "the arms start at home, and anyone may ask where they are" with scenarios {
  with_server(() => {
    expect ask("ann", "control left")
      == "ok arm=left state=idle at=-350,350 shoulder=134.415 elbow=-101.537 holding=- caller=yes"
    expect ask("guest", "status right")
      == "ok arm=right state=idle at=350,-350 shoulder=134.415 elbow=-101.537 holding=- caller=no"
  })
}

test "an arm moves in real time, and says where it is on the way" with scenarios {
  with_both_arms(() => {
    replies = run_program("left", ["move 0 0", "wait 500", "wait", "line 0 250", "wait 400"])
    expect replies[0]
      == "ok arm=left state=moving at=-350,350 shoulder=134.415"
        + " elbow=-101.537 holding=- caller=yes to=0,0 bend=cw swept_mm2=149975 remaining_ms=1000"
    expect fields(replies[1], "at remaining_ms") == "at=-103,247 remaining_ms=500"
    expect fields(replies[2], "state at") == "state=idle at=0,0"
    expect fields(replies[3], "bend remaining_ms") == "bend=cw remaining_ms=1000"
    expect fields(replies[4], "at remaining_ms") == "at=0,100 remaining_ms=600"
    expect ask("left", each("home", "cancel")) == "refused busy -- the arm hasn't finished its move"
  })
}

test "only an arm's caller can move it" with scenarios {
  with_both_arms(() => {
    expect ask(
      "guest",
      each(
        "move 0 0",
        "line 0 0",
        "home",
        "reset",
        "cancel",
        "wait",
        "pick",
        "place",
        "add a 0 0",
        "remove a",
        "zone a shared 0 0 10 10",
        "unzone a",
      ),
    ) == "refused no_arm -- take an arm first, with: control left|right"
  })
}

test "a move that can't be made is refused with the reason" with scenarios {
  with_both_arms(() => {
    expect ask("left", "move 300 0")
      == "refused too_far near=300,0 -- the arm can't stretch that far"
    expect ask("left", "line -350 -350").starts_with("refused too_close near=-350,150 -- ")
    expect ask("left", "move -890 0").starts_with("refused shoulder_limit near=-890,0 -- ")
    expect ask("left", "line -700 100").starts_with("refused elbow_flip near=-700,100 -- ")
    expect state_of("left") == "state=idle at=-350,350"
    expect fields(ask("left", "move -700 100"), "state bend") == "state=moving bend=ccw"
  })
}

test "a blocked move says what it's waiting for, and starts by itself" with scenarios {
  with_both_arms(() => {
    accept("left", ["move 0 0"])
    reply = ask("right", "move 0 0")
    expect fields(reply, "state to blocked_by") == "state=waiting to=0,0 blocked_by=left"
    expect reply.ends_with("cause=path -- the left arm has reserved that space for its move to 0,0")
    wait(1s)
    expect ask("right", "status right")
      .ends_with("cause=arm -- the left arm is standing in the way")

    accept("left", ["home"])
    wait(2s)
    expect state_of("right") == "state=idle at=0,0"
  })
}

test "a waiting move is dropped if its caller cancels it or leaves" with scenarios {
  with_both_arms(() => {
    accept("left", ["move 0 0"])
    accept("right", ["move 0 0"])
    if each(true, false) { accept("right", ["cancel"]) } else { close("right") }
    wait(1s)
    accept("left", ["home"])
    wait(5s)
    expect state_of("right") == "state=idle at=350,-350"
  })
}

test "a move that has started is finished though its caller leaves" with scenarios {
  with_both_arms(() => {
    accept("left", ["move 0 0"])
    close("left")
    wait(1s)
    expect state_of("left") == "state=idle at=0,0"
    expect ask("right", "move 0 0").ends_with("in the way, and has no caller to move it")
  })
}

test "of arms that head for one place at once, one goes and one waits" with scenarios {
  with_both_arms(() => {
    replies = simulate(only: [], () => tasks.map(["left", "right"], side => ask(side, "move 0 0")))
    expect replies.map(reply => fields(reply, "state")).sorted()
      == ["state=moving", "state=waiting"]
  })
}

fn remaining_ms(reply: Str) -> Int {
  fields(reply, "remaining_ms").trim_prefix("remaining_ms=").to_int() else panic("it isn't moving")
}

test "wait replies at the moment that the move ends" with scenarios {
  with_both_arms(() => {
    accept("right", ["line 100 -350"])  // This longer move is the stopwatch.
    replies = run_program("left", ["status right", "wait", "line -350 320", "wait", "status right"])
    expect fields(replies[1], "state at") == "state=idle at=-350,350"
    expect fields(replies[3], "state at") == "state=idle at=-350,320"
    expect remaining_ms(replies[0]) - remaining_ms(replies[4]) == 120
  })
}

test "wait lasts through a blockage, unless it's given a limit" with scenarios {
  with_both_arms(() => {
    accept("left", ["move 0 0"])
    accept("right", ["move 0 0"])
    expect fields(ask("right", each("wait 0", "wait 900")), "state") == "state=waiting"

    expect ask("right", each("wait", "wait 9000000000000000000")) == ""
    wait(2m)
    accept("left", ["home"])
    expect send("right", "") == ""
    expect fields(send("right", ""), "state at") == "state=idle at=0,0"
  })
}

test "a wait notices at once that the other arm has made room" with scenarios {
  with_both_arms(() => {
    accept("left", ["move 0 0", "wait"])
    accept("right", ["move 65 0", "wait"])
    expect fields(send("right", "line 55 0\nwait\n"), "state") == "state=waiting"

    // Each line takes 40 ms, so both are over by the time that `ask` returns.
    accept("left", ["line -10 0"])
    reply = write_bytes("right", "", 1ms).bytes().utf8_lossy()
    expect fields(reply, "state at") == "state=idle at=55,0"
  })
}

test "a caller that hangs up in a wait frees its arm, and its move is dropped" with scenarios {
  with_both_arms(() => {
    accept("left", ["move 0 0"])
    expect fields(send("right", "move 0 0\nwait\nmove 300 -300\n"), "state") == "state=waiting"
    close("right")
    expect fields(ask("ann", "control right"), "state at") == "state=idle at=350,-350"
  })
}

test "a shutdown ends a wait" with scenarios {
  with_both_arms(() => {
    accept("left", ["move 0 0"])
    expect fields(send("right", "move 0 0\nwait\n"), "state") == "state=waiting"
    since = checkpoint()
    send_sigterm()
    expect since.exit_codes() == [0]
    expect checkpoint().at - since.at < 1000
    expect send("right", "") == "refused stopping -- the server is shutting down"
  })
}

test "one arm hands a part to the other across the table" with scenarios {
  with_both_arms(() => {
    expect ask("guest", "parts") == "ok"
    accept("left", ["add nut 500 0", "add bolt -200 200", "move -200 200", "wait"])
    expect fields(ask("left", "pick"), "holding") == "holding=bolt"
    expect ask("guest", "parts") == "ok bolt=left nut=500,0"

    accept("left", ["line 0 0", "wait"])
    expect fields(ask("right", "move 0 0"), "state") == "state=waiting"
    expect fields(run_program("left", ["place", "home"])[0], "holding") == "holding=-"
    expect ask("guest", "parts") == "ok bolt=0,0 nut=500,0"

    accept("right", ["wait", "pick", "move 200 -200", "wait", "place", "remove nut"])
    expect ask("guest", "parts") == "ok bolt=200,-200"
  })
}

test "a gripper doesn't open or close until its arm is idle" with scenarios {
  with_both_arms(() => {
    replies = run_program("left", ["add bolt -350 350", "move 0 0", "pick"])
    expect replies[2].starts_with("refused busy")
    replies_holding = run_program("left", ["wait", "home", "wait", "pick", "move 0 0", "place"])
    expect replies_holding[5].starts_with("refused busy")
    expect ask("guest", "parts") == "ok bolt=left"
  })
}

test "a part stays in the gripper for the arm's next caller" with scenarios {
  with_both_arms(() => {
    accept("left", ["add bolt -350 350", "pick"])
    close("left")
    expect ask("right", "remove bolt") == "refused part_held -- the left arm is holding that part"
    expect fields(ask("ann", "control left"), "holding") == "holding=bolt"
  })
}

test "a part that's picked and removed at once goes to one caller" with scenarios {
  with_both_arms(() => {
    accept("left", ["add bolt -350 350"])
    (pick, remove) = simulate(only: [], () => {
      tasks.all(() => ask("left", "pick"), () => ask("right", "remove bolt"))
    })

    expect pick.starts_with("ok") != remove.starts_with("ok")
    expect ask("guest", "parts") == if pick.starts_with("ok") { "ok bolt=left" } else { "ok" }
  })
}

test "a part that can't be handled is refused with the reason" with scenarios {
  with_both_arms(() => {
    accept("left", ["add bolt -350 350", "pick", "add nut 0 0"])
    (side, line, reason) = each(
      ("left", "pick", "gripper_full part=bolt -- the gripper already holds a part"),
      ("right", "pick", "nothing_to_pick -- no part is under the gripper"),
      ("right", "place", "gripper_empty -- the gripper holds no part"),
      ("right", "add bolt 100 100", "name_taken -- another part has that name"),
      ("right", "add cog 39 0", "occupied part=nut -- another part is in the way"),
      ("right", "add cog 0 381", "off_table -- the part wouldn't be wholly on the table"),
      ("right", "remove cog", "no_part -- there's no such part"),
    )

    expect ask(side, line) == "refused {reason}"
    expect ask("guest", "parts") == "ok bolt=left nut=0,0"
  })
}
