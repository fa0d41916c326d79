// What a reset does, and when it's refused. deadlocks.tests has what it does to a deadlock.
import tasks
import server/scenarios
import ../main { with_server }
import ./helpers {
  accept, ask, back, fields, front, listen, refusal_of, run_briefly, run_program, state_of,
  with_both_arms,
}

test "a reset puts an arm at its home at once, and frees the place where it stood" with scenarios {
  with_both_arms(() => {
    at_home =
      "ok arm=left state=idle at=-350,350 shoulder=134.415 elbow=-101.537 holding=- caller=yes"
    expect run_program("left", ["move 0 0", "wait", "reset", "reset"])[2..] == [at_home, at_home]
    replies = run_program("right", ["move 0 0", "wait", "reset"])
    expect fields(replies[0], "state") == "state=moving"
    expect fields(replies[2], "state at") == "state=idle at=350,-350"
  })
}

test "a reset gets past a keep-out zone that shuts the way home" with scenarios {
  with_both_arms(() => {
    accept("left", ["move -100 -200", "wait", "zone clamp keep_out -200 270 -160 310"])
    expect ask("left", "home").starts_with("refused keep_out zone=clamp ")
    expect fields(ask("left", "reset"), "state at") == "state=idle at=-350,350"
    expect ask("left", "zones") == "ok clamp=keep_out,-200,270,-160,310,-"
    expect ask("left", "move -100 -200 cw").starts_with("refused keep_out zone=clamp ")
  })
}

test "a reset bends the elbow cw" with scenarios {
  with_both_arms(() => {
    (target, elbow) = each(("-300 300", "113.578"), ("-350 350", "101.537"))
    replies = run_program("left", ["move {target} ccw", "wait", "reset", "line -200 200"])
    expect fields(replies[1], "elbow") == "elbow={elbow}"
    expect fields(replies[2], "elbow") == "elbow=-101.537"
    expect fields(replies[3], "state bend") == "state=moving bend=cw"
  })
}

test "a part stays in the gripper through a reset" with scenarios {
  with_both_arms(() => {
    accept("left", ["add bolt -200 200", "move -200 200", "wait", "pick"])
    expect fields(ask("left", "reset"), "at holding") == "at=-350,350 holding=bolt"
    expect ask("left", "parts") == "ok bolt=left"
    accept("left", ["place"])
    expect ask("left", "parts") == "ok bolt=-350,350"
  })
}

test "only an idle arm is reset, and the move that waited for it starts at once" with scenarios {
  with_both_arms(() => {
    replies = run_briefly("left", ["move 0 0", "reset", "wait"])
    expect replies[1] == "refused busy" and fields(replies[2], "at") == "at=0,0"
    expect fields(ask("right", "move 0 0"), "state") == "state=waiting"
    expect refusal_of("right", "reset") == "refused busy"
    expect state_of("right") == "state=waiting at=350,-350"

    expect ask("right", "wait") == ""
    expect fields(run_program("left", ["reset", "status right"])[1], "state remaining_ms")
      == "state=moving remaining_ms=1000"
    expect fields(listen("right", 1s), "state at") == "state=idle at=0,0"
  })
}

test "a reset leaves the other arm's started move alone" with scenarios {
  with_both_arms(() => {
    accept("left", ["move -350 -350", "wait"])
    accept("right", ["move 0 0"])
    replies = run_program("left", ["status right", "reset", "status right"])
    expect fields(replies[1], "state at") == "state=idle at=-350,350"
    expect fields(replies[0], "state") == "state=moving" and replies[2] == replies[0]
  })
}

test "a reset needs an arm, takes no arguments and is refused in a halt" with scenarios {
  with_server(() => {
    accept("left", ["control left strict", "move 0 0", "wait"])
    accept("right", ["control right"])
    expect refusal_of("guest", "reset") == "refused no_arm"
    expect run_briefly("left", ["reset now", "reset"])
      == ["refused usage", "refused halted after=usage"]
    expect state_of("left") == "state=idle at=0,0"
    expect fields(run_program("left", ["resume", "reset"])[1], "at") == "at=-350,350"
  })
}

test "a reset is refused while a keep-out zone covers the home" with scenarios {
  with_server(() => {
    accept("left", ["control left strict", "move 0 0", "wait"])
    accept("left", ["zone post keep_out -560 170 -510 220", "zone vise keep_out -359 341 -341 359"])
    expect run_briefly("left", ["line 0 -50", "reset", "resume", "wait"])[1] == "refused busy"
    expect run_briefly("left", ["reset", "move 0 0", "zones"]) == [
      "refused keep_out zone=post near=-558,198",
      "refused halted after=keep_out",
      "ok post=keep_out,-560,170,-510,220,- vise=keep_out,-359,341,-341,359,-",
    ]

    expect state_of("left") == "state=idle at=0,-50"
    accept("left", ["resume", "unzone post", "unzone vise", "reset"])
  })
}

test "a reset is refused while the other arm is in a shared zone that covers the home"
    with scenarios {
  with_both_arms(() => {
    accept("left", ["move -350 -350", "wait"])
    accept("right", ["move 300 350", "wait", back, front])
    expect ask("left", "reset")
      == "refused zone_in_use blocked_by=right zone=back near=-358,353 -- this arm's home is in"
        + " that zone, so the right arm has to leave it first"
    expect fields(ask("right", "home"), "state cause") == "state=waiting cause=zone"
    expect ask("left", "reset")
      == "refused deadlock blocked_by=right zone=back near=-358,353 -- the right arm is in the way,"
        + " and is itself waiting for this arm so that it can go to 350,-350, so move out of its"
        + " way first"
    expect state_of("left") == "state=idle at=-350,-350"
    expect fields(ask("guest", "status right"), "state cause") == "state=waiting cause=deadlock"

    accept("left", ["line -350 -250", "wait"])
    accept("right", ["wait"])
    expect fields(ask("left", "reset"), "state at") == "state=idle at=-350,350"
  })
}

test "of a reset and a move into one shared zone that are sent at once, one gets it"
    with scenarios {
  with_both_arms(() => {
    accept("left", ["move -350 -350", "wait", back])
    (reset, move) = simulate(only: [], () => {
      tasks.all(() => ask("left", "reset"), () => ask("right", "move 300 350"))
    })

    if reset.starts_with("ok") {
      expect fields(move, "state zone") == "state=waiting zone=back"
    } else {
      expect reset.starts_with("refused zone_in_use ") and fields(move, "state") == "state=moving"
    }
  })
}
