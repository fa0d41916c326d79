// Moves that start, wait or are refused, and a caller's `wait` for them.
import tasks
import server/scenarios { close, wait, write_bytes }
import ../main { with_server }
import ./helpers { accept, ask, fields, run_program, send, state_of, with_both_arms }

test "the arms start at home, and anyone may ask where they are" with scenarios {
  with_server(() => {
    expect ask("ann", "control left")
      == "ok arm=left state=idle at=-350,350 shoulder=134.415 elbow=-101.537 holding=- caller=yes"
    expect ask("guest", "status right")
      == "ok arm=right state=idle at=350,-350 shoulder=134.415 elbow=-101.537 holding=- caller=no"
  })
}

test "an arm moves in real time, and says where it is on the way" with scenarios {
  with_both_arms(() => {
    replies = run_program("left", ["move 0 0", "wait 500", "wait", "line 0 250", "wait 400"])
    expect replies[0]
      == "ok arm=left state=moving at=-350,350 shoulder=134.415"
        + " elbow=-101.537 holding=- caller=yes to=0,0 bend=cw swept_mm2=149975 remaining_ms=1000"
    expect fields(replies[1], "at remaining_ms") == "at=-103,247 remaining_ms=500"
    expect fields(replies[2], "state at") == "state=idle at=0,0"
    expect fields(replies[3], "bend remaining_ms") == "bend=cw remaining_ms=1000"
    expect fields(replies[4], "at remaining_ms") == "at=0,100 remaining_ms=600"
    expect ask("left", each("home", "cancel")) == "refused busy -- the arm hasn't finished its move"
  })
}

test "a move that can't be made is refused with the reason" with scenarios {
  with_both_arms(() => {
    expect ask("left", "move 300 0")
      == "refused too_far near=300,0 -- the arm can't stretch that far"
    expect ask("left", "line -350 -350").starts_with("refused too_close near=-350,150 -- ")
    expect ask("left", "move -890 0").starts_with("refused shoulder_limit near=-890,0 -- ")
    expect ask("left", "line -700 100").starts_with("refused elbow_flip near=-700,100 -- ")
    expect state_of("left") == "state=idle at=-350,350"
    expect fields(ask("left", "move -700 100"), "state bend") == "state=moving bend=ccw"
  })
}

test "a blocked move says what it's waiting for, and starts by itself" with scenarios {
  with_both_arms(() => {
    accept("left", ["move 0 0"])
    reply = ask("right", "move 0 0")
    expect fields(reply, "state to blocked_by") == "state=waiting to=0,0 blocked_by=left"
    expect reply.ends_with("cause=path -- the left arm has reserved that space for its move to 0,0")
    wait(1s)
    expect ask("right", "status right")
      .ends_with("cause=arm -- the left arm is standing in the way")

    accept("left", ["home"])
    wait(2s)
    expect state_of("right") == "state=idle at=0,0"
  })
}

test "a waiting move is dropped if its caller cancels it or leaves" with scenarios {
  with_both_arms(() => {
    accept("left", ["move 0 0"])
    accept("right", ["move 0 0"])
    if each(true, false) { accept("right", ["cancel"]) } else { close("right") }
    wait(1s)
    accept("left", ["home"])
    wait(5s)
    expect state_of("right") == "state=idle at=350,-350"
  })
}

test "a move that has started is finished though its caller leaves" with scenarios {
  with_both_arms(() => {
    accept("left", ["move 0 0"])
    close("left")
    wait(1s)
    expect state_of("left") == "state=idle at=0,0"
    expect ask("right", "move 0 0").ends_with("in the way, and has no caller to move it")
  })
}

test "of arms that head for one place at once, one goes and one waits" with scenarios {
  with_both_arms(() => {
    replies = simulate(only: [], () => tasks.map(["left", "right"], side => ask(side, "move 0 0")))
    expect replies.map(reply => fields(reply, "state")).sorted()
      == ["state=moving", "state=waiting"]
  })
}

fn remaining_ms(reply: Str) -> Int {
  fields(reply, "remaining_ms").trim_prefix("remaining_ms=").to_int() else panic("it isn't moving")
}

test "wait replies at the moment that the move ends" with scenarios {
  with_both_arms(() => {
    accept("right", ["line 100 -350"])  // This longer move is the stopwatch.
    replies = run_program("left", ["status right", "wait", "line -350 320", "wait", "status right"])
    expect fields(replies[1], "state at") == "state=idle at=-350,350"
    expect fields(replies[3], "state at") == "state=idle at=-350,320"
    expect remaining_ms(replies[0]) - remaining_ms(replies[4]) == 120
  })
}

test "wait lasts through a blockage, unless it's given a limit" with scenarios {
  with_both_arms(() => {
    accept("left", ["move 0 0"])
    accept("right", ["move 0 0"])
    expect fields(ask("right", each("wait 0", "wait 900")), "state") == "state=waiting"

    expect ask("right", each("wait", "wait 9000000000000000000")) == ""
    wait(2m)
    accept("left", ["home"])
    expect send("right", "") == ""
    expect fields(send("right", ""), "state at") == "state=idle at=0,0"
  })
}

test "a wait notices at once that the other arm has made room" with scenarios {
  with_both_arms(() => {
    accept("left", ["move 0 0", "wait"])
    accept("right", ["move 65 0", "wait"])
    expect fields(send("right", "line 55 0\nwait\n"), "state") == "state=waiting"

    // Each line takes 40 ms, so both are over by the time that `ask` returns.
    accept("left", ["line -10 0"])
    reply = write_bytes("right", "", 1ms).bytes().utf8_lossy()
    expect fields(reply, "state at") == "state=idle at=55,0"
  })
}
