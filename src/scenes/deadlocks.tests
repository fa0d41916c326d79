// Arms that block each other: how a deadlock begins, who hears of it, and what ends it.
import server/scenarios { close, wait, write_bytes }
import ./helpers {
  accept, ask, back, brief, fields, front, listen, mid, refusal_of, reply_after, run_briefly,
  run_program, send, state_of, with_both_arms,
}
import ./standoffs { face_to_face, left_at_home, left_shut_out, with_standoff }

test "arms that block each other get an explanation, and a way out" with scenarios {
  with_both_arms(() => {
    accept("left", ["move -100 0"])
    accept("right", ["move 100 0"])
    wait(2s)
    expect fields(ask("right", "move -100 0"), "state") == "state=waiting"
    expect ask("left", "move 100 0")
      == "refused deadlock blocked_by=right near=123,-3 -- the right"
        + " arm is in the way, and is itself waiting for this arm so that it can go to -100,0, so move"
        + " out of its way first"

    accept("left", ["home"])
    wait(5s)
    expect state_of("right") == "state=idle at=-100,0"
  })
}

test "a caller that's in a wait hears of a deadlock, and can give way" with scenarios {
  with_standoff(face_to_face, () => {
    expect write_bytes("left", "wait\ncancel\n", 3s).bytes().is_empty()
    expect ask("right", "move -60 100").starts_with("refused deadlock blocked_by=left ")
    status = ask("guest", "status left")

    replies = write_bytes("left", "", 2s).bytes().utf8_lossy().lines().map(line => "{line}")
    expect replies.size == 2
    expect replies[0].starts_with("refused deadlock blocked_by=right ")
    expect fields(replies[0], "wants") == "wants=-60,100"
    expect fields(replies[1], "state at") == "state=idle at=-60,100"
    expect fields(status, "state cause wants") == "state=waiting cause=deadlock wants=-60,100"

    accept("left", ["home", "wait"])
    expect fields(ask("right", "move -60 100"), "state") == "state=moving"
  })
}

test "both callers hear of a deadlock if a waiting arm keeps the other from a reset"
    with scenarios {
  with_both_arms(() => {
    left_shut_out.take_places()
    blockage = "blocked_by=right zone=top near=-328,338"
    expect refusal_of("left", "reset") == "refused zone_in_use {blockage}"
    left_shut_out.begin_waiting()
    expect refusal_of("left", "reset") == "refused deadlock {blockage}"
    expect state_of("left") == "state=idle at=-100,-200"
    expect fields(ask("guest", "status right"), "cause wants") == "cause=deadlock wants=-350,350"

    reply = reply_after(2s, "right", each("wait", "wait 5000"))
    expect reply.starts_with("refused deadlock blocked_by=left ")
    expect fields(reply, "wants") == "wants=-350,350"

    accept("right", ["cancel", "move 200 200", "wait"])
    expect fields(ask("left", "reset"), "state at") == "state=idle at=-350,350"
  })
}

test "a reset that's refused with keep_out or busy begins no deadlock" with scenarios {
  with_both_arms(() => {
    left_shut_out.take_places()
    accept("left", ["zone k keep_out -580 200 -540 230"])
    left_shut_out.begin_waiting()
    expect ask("left", "reset").starts_with("refused keep_out zone=k ")
    expect fields(ask("guest", "status right"), "cause") == "cause=arm"

    expect run_briefly("left", ["line -100 -201", "reset", "wait"])[1] == "refused busy"
    expect fields(ask("guest", "status right"), "cause") == "cause=arm"
  })
}

// Each arm stands in a shared zone of its own.
fn with_a_zone_each(strict: Str? = none, scenario: fn()) {
  with_both_arms(strict, () => {
    accept("left", ["zone b shared -100 -350 100 -150"])
    accept("left", ["zone a shared -100 150 100 350", "move 0 200", "wait"])
    accept("right", ["move 0 -200", "wait"])
    expect ask("guest", "zones")
      == "ok a=shared,-100,150,100,350,left b=shared,-100,-350,100,-150,right"
    expect refusal_of("left", mid) == "refused zone_in_use"
    scenario()
  })
}

test "arms that want each other's shared zones are told of the deadlock" with scenarios {
  with_a_zone_each(() => {
    expect fields(ask("left", "line -100 -150"), "state cause zone")
      == "state=waiting cause=zone zone=b"
    expect refusal_of("right", "line 100 150")
      == "refused deadlock blocked_by=left zone=a near=73,163"
    expect fields(ask("guest", "status left"), "cause wants zone")
      == "cause=deadlock wants=100,150 zone=b"
    expect brief(reply_after(2s, "left", "wait"))
      == "refused deadlock blocked_by=right zone=b near=-100,-158 wants=100,150"

    expect fields(ask("right", "home"), "state") == "state=moving"
    expect fields(run_program("left", ["wait"])[0], "state at") == "state=idle at=-100,-150"
  })
}

test "a keep-out zone halts a strict caller, and begins no deadlock" with scenarios {
  with_a_zone_each(strict: "right", () => {
    fixture = "zone k keep_out 90 120 130 160"
    accept("right", [fixture])
    expect fields(ask("left", "line -100 -150"), "state cause zone")
      == "state=waiting cause=zone zone=b"
    expect ask("right", "line 100 150").starts_with("refused keep_out zone=k ")
    expect fields(ask("guest", "status left"), "cause") == "cause=zone"
    for line in ["unzone k", fixture] {
      expect refusal_of("right", line) == "refused halted after=keep_out"
    }

    expect ask("right", "zones").ends_with(" k=keep_out,90,120,130,160,-")
  })
}

test "a deadlock halts a strict program in its wait, and its move goes on waiting" with scenarios {
  with_standoff(face_to_face, strict: "left", () => {
    expect send("left", "wait\nhome\nwait\n") == ""
    due = Clock.monotonic() + 2s
    expect ask("right", "move -60 100").starts_with("refused deadlock ")
    expect listen("left", due - 20ms - Clock.monotonic()) == ""
    expect listen("left", 40ms).lines().map(reply => brief(reply)) == [
      "refused deadlock blocked_by=right near=33,-98 wants=-60,100",
      "refused halted after=deadlock",
      "refused halted after=deadlock",
    ]

    expect state_of("left") == "state=waiting at=-60,100"
    expect fields(ask("left", "cancel"), "state") == "state=idle"
    expect brief(ask("left", "home")) == "refused halted after=deadlock"
    expect fields(run_program("left", ["resume", "home"])[1], "state") == "state=moving"
  })
}

test "a refused reset halts a strict caller, and its deadlock goes on after that caller quits"
    with scenarios {
  with_both_arms(strict: "left", () => {
    left_shut_out.take_places()
    blockage = "blocked_by=right zone=top near=-328,338"
    expect run_briefly("left", ["reset", "reset"])
      == ["refused zone_in_use {blockage}", "refused halted after=zone_in_use"]

    accept("left", ["resume"])
    left_shut_out.begin_waiting()
    expect run_briefly("left", ["reset", "reset", "quit"])
      == ["refused deadlock {blockage}", "refused halted after=deadlock", "ok"]
    expect brief(reply_after(2s, "right", "wait"))
      == "refused deadlock blocked_by=left near=-98,-28 wants=-350,350"
  })
}

test "a deadlock outlasts more refusals and that caller, and each wait gets two seconds"
    with scenarios {
  with_standoff(face_to_face, () => {
    expect ask("left", "wait") == ""
    due = Clock.monotonic() + 2s
    expect ask("right", "move -60 100").starts_with("refused deadlock ")
    wait(1400ms)
    replies = run_program("right", ["move -70 110", "quit"])
    expect replies[0].starts_with("refused deadlock ") and replies[1] == "ok"
    expect listen("left", due - 20ms - Clock.monotonic()) == ""
    expect listen("left", 40ms)
      == "refused deadlock blocked_by=right near=33,-98 wants=-70,110 -- the right arm is standing"
        + " in the way, and can't go to -70,110 until this arm makes room, so cancel and back off"

    expect reply_after(500ms, "left", "wait 500").ends_with(
      " blocked_by=right near=33,-98 cause=deadlock wants=-70,110 -- the right arm is standing in"
        + " the way, and can't go to -70,110 until this arm makes room"
    )
    expect reply_after(2s, "left", "wait").starts_with("refused deadlock ")
    expect reply_after(2s, "left", "wait 2000").starts_with("ok arm=left state=waiting ")
    expect reply_after(2s, "left", "wait 2001").starts_with("refused deadlock ")
  })
}

test "a reset that's refused doesn't end a deadlock" with scenarios {
  with_standoff(face_to_face, () => {
    accept("left", ["cancel", "zone post keep_out 510 -220 560 -170", "move 60 -100"])
    expect ask("right", "move -60 100").starts_with("refused deadlock ")
    expect ask("right", "reset").starts_with("refused keep_out zone=post ")
    expect fields(reply_after(2s, "left", "wait"), "wants") == "wants=-60,100"
  })
}

test "an arm that's already at home can't hide a deadlock with reset or home" with scenarios {
  with_standoff(left_at_home, () => {
    expect ask("right", "wait") == ""
    due = Clock.monotonic() + 2s
    expect ask("left", "move 100 -100").starts_with("refused deadlock ")
    wait(1s)
    accept("left", ["reset", "home", "wait"])
    expect fields(ask("guest", "status right"), "cause wants") == "cause=deadlock wants=100,-100"

    expect listen("right", due - 20ms - Clock.monotonic()) == ""
    reply = listen("right", 40ms)
    expect reply.starts_with("refused deadlock blocked_by=left zone=top ")
    expect fields(reply, "wants") == "wants=100,-100"
  })
}

test "a move to where the arm stands doesn't end a deadlock, but one of a millimeter does"
    with scenarios {
  with_standoff(face_to_face, () => {
    expect ask("right", "move -60 100").starts_with("refused deadlock ")
    for line in ["move 60 -100", "move 60 -100 cw", "line 60 -100"] {
      replies = run_program("right", [line, "status left", "wait", "status left"])
      expect fields(replies[0], "state to remaining_ms") == "state=moving to=60,-100 remaining_ms=0"
      expect fields(replies[1], "cause wants") == "cause=deadlock wants=-60,100"
      expect fields(replies[2], "state at") == "state=idle at=60,-100"
      expect replies[3] == replies[1]
    }

    accept("right", ["move 61 -100", "wait"])
    expect fields(ask("guest", "status left"), "state cause") == "state=waiting cause=arm"
  })
}

test "a wait isn't upset if the other arm steps aside in time" with scenarios {
  with_standoff(face_to_face, () => {
    expect ask("left", "wait") == ""
    replies = run_program("right", ["move -60 100", "home", "status left"])
    expect replies[0].starts_with("refused deadlock ")
    expect fields(replies[1], "state") == "state=moving"
    expect fields(replies[2], "state cause") == "state=waiting cause=path"
    expect fields(listen("left", 5s), "state at") == "state=idle at=60,-100"
  })
}

test "a deadlock ends when the waiting move is dropped" with scenarios {
  with_standoff(face_to_face, () => {
    expect ask("right", "move -60 100").starts_with("refused deadlock ")
    if each(true, false) {
      accept("left", ["cancel"])
    } else {
      close("left")
      accept("left", ["control left"])
    }

    expect fields(ask("left", "move 60 -100"), "state cause") == "state=waiting cause=arm"
    expect fields(reply_after(3s, "left", "wait 3000"), "state cause") == "state=waiting cause=arm"
  })
}

test "a reset is a way out of a deadlock" with scenarios {
  with_standoff(face_to_face, () => {
    expect ask("right", "move -60 100").starts_with("refused deadlock ")
    replies = run_program("right", ["reset", "status left"])
    expect replies[0].starts_with("ok arm=right ")
    expect fields(replies[1], "state") == "state=moving"
    expect fields(run_program("left", ["wait"])[0], "state at") == "state=idle at=60,-100"
  })
}

test "a reset of a millimeter ends a deadlock, though the other arm has to go on waiting"
    with scenarios {
  with_both_arms(() => {
    accept("left", ["move -350 349", "wait"])
    accept("right", [back, front, "move 300 350"])
    expect ask("left", "move -300 -350").starts_with("refused deadlock ")
    accept("left", ["reset"])
    expect fields(reply_after(3s, "right", "wait 3000"), "state to cause zone")
      == "state=waiting to=300,350 cause=zone zone=back"
  })
}

test "handling parts doesn't end a deadlock, but a move that only changes the bend does"
    with scenarios {
  with_standoff(face_to_face, () => {
    expect ask("right", "move -60 100").starts_with("refused deadlock ")
    for line in ["add a 60 -100", "pick", "place", "remove a", "resume"] {
      accept("right", [line])
      expect fields(ask("guest", "status left"), "cause wants") == "cause=deadlock wants=-60,100"
    }

    expect fields(ask("right", "move 60 -100 ccw"), "state to bend")
      == "state=moving to=60,-100 bend=ccw"
    expect fields(ask("guest", "status left"), "cause") == "cause=path"
    accept("right", ["wait"])
    expect fields(ask("guest", "status left"), "cause") == "cause=arm"
  })
}

test "a reset that only changes the bend ends a deadlock" with scenarios {
  with_both_arms(() => {
    accept("left", ["move -350 350 ccw", "wait"])
    left_at_home.set_up()
    expect fields(ask("guest", "status left"), "elbow") == "elbow=101.537"
    expect ask("left", "move 100 -100").starts_with("refused deadlock ")
    expect fields(ask("left", "reset"), "elbow") == "elbow=-101.537"
    expect fields(ask("guest", "status right"), "state cause") == "state=waiting cause=zone"
  })
}
