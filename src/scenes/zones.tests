// Setting up zones, and how keep-out and shared ones change a move.
import tasks
import server/scenarios { close }
import ../main { with_server }
import ./helpers {
  accept, ask, brief, fields, mid, refusal_of, run_briefly, run_program, state_of, with_both_arms,
}

test "a zone that's mistyped, clashes or is one too many is refused" with scenarios {
  with_both_arms(() => {
    expect ask("guest", "zones") == "ok"
    expect refusal_of("guest", mid) == "refused no_arm"
    for rest in ["shared 0 0 0 10", "shared 10 0 0 10", "wall 0 0 10 10", "shared 0 0 10 10000"] {
      expect refusal_of("left", "zone a {rest}") == "refused usage"
    }

    expect refusal_of("left", "unzone a") == "refused no_zone"
    expect refusal_of("left", "zone all shared -9999 -9999 9999 9999") == "refused zone_in_use"
    far = "2000 -9999 9999 9999"
    accept("left", ["zone far keep_out {far}"])
    expect ask("left", "zone far shared {far}")
      == "refused name_taken -- another zone has that name"
    for index in 0..31 { accept("left", ["zone far_{index} keep_out {far}"]) }
    expect ask("left", "zone last keep_out {far}") == "refused too_many_zones -- the limit is 32"
    accept("left", ["zone far keep_out {far}"])

    // Of the reasons that apply, the first is given.
    accept("left", ["move 0 0", "wait"])
    accept("right", ["move 0 0"])
    expect refusal_of("left", "zone far keep_out 0 0 9 9") == "refused name_taken"
    expect refusal_of("left", "zone last keep_out 0 0 9 9") == "refused too_many_zones"
    expect refusal_of("left", "unzone last") == "refused no_zone"
    accept("right", ["cancel", "unzone far", "move 0 0"])
    expect ask("left", "zone last keep_out 0 0 9 9")
      == "refused busy -- the zones can't change while the right arm is waiting"
  })
}

test "a shared zone that an arm's base would keep it in is refused" with scenarios {
  with_both_arms(() => {
    for x in [-330, -312] {
      expect ask("left", "zone mid shared {x} -480 240 480")
        == "refused covers_base arm=left -- the left arm might never be able to leave that zone, so"
          + " keep it more than 38 mm from -350,0"
    }

    expect ask("guest", "zones") == "ok"
    accept("left", ["zone mid shared -311 -480 240 480"])
    expect ask("guest", "zones") == "ok mid=shared,-311,-480,240,480,-"
    expect fields(ask("right", "move 0 0"), "state") == "state=moving"
  })
}

test "covers_base goes by a zone's nearest point, and comes after the other refusals"
    with scenarios {
  with_both_arms(() => {
    expect refusal_of("left", "zone a shared -325 25 0 200") == "refused covers_base arm=left"
    accept("left", ["zone b shared -320 30 0 200"])
    expect refusal_of("left", "zone b shared 0 -200 400 20") == "refused name_taken"
    expect refusal_of("left", "zone low shared 0 -200 400 20") == "refused covers_base arm=right"
    expect refusal_of("left", "zone all shared -600 -400 600 400") == "refused zone_in_use"
    expect refusal_of("left", "zone k keep_out -330 -20 -300 20") == "refused zone_in_use"

    expect refusal_of("right", "zone both shared -400 -50 400 -38")
      == "refused covers_base arm=left"
    accept("left", ["zone k keep_out -360 -50 -340 -38", "move 0 0", "wait"])
    accept("right", ["move 0 0"])
    expect refusal_of("left", "zone low shared 300 -200 400 20") == "refused busy"
  })
}

test "zones are listed by name, with the arm that's in each or will be" with scenarios {
  with_both_arms(() => {
    accept("left", [mid, "zone a keep_out 700 0 701 1", "zone Z shared 340 -360 360 -340"])
    expect ask("guest", "zones")
      == "ok Z=shared,340,-360,360,-340,right a=keep_out,700,0,701,1,-"
        + " mid=shared,-240,-480,240,480,-"

    accept("right", ["unzone a", "unzone Z"])
    expect run_program("left", ["move 0 200", "zones", "wait", "home", "zones", "wait", "zones"])
        .filter_map(reply => reply.strip_prefix("ok mid=shared,-240,-480,240,480,"))
      == ["left", "left", "-"]
  })
}

test "zones outlast their caller, and have nothing to do with parts" with scenarios {
  with_both_arms(() => {
    accept("left", ["add bolt 0 0", "zone bolt keep_out -50 -50 50 50", "add nut 40 0"])
    close("left")
    accept("right", ["remove bolt"])
    expect refusal_of("right", "unzone nut") == "refused no_zone"
    expect run_program("guest", ["zones", "parts"])
      == ["ok bolt=keep_out,-50,-50,50,50,-", "ok nut=40,0"]
  })
}

test "of different zones that are given one name at once, one is set up" with scenarios {
  with_both_arms(() => {
    (left, right) = simulate(only: [], () => {
      tasks.all(() => ask("left", mid), () => ask("right", "zone mid shared 0 0 9 9"))
    })

    (loser, corners) = if left.starts_with("ok") {
      (right, "-240,-480,240,480")
    } else {
      (left, "0,0,9,9")
    }

    expect brief(loser) == "refused name_taken"
    expect ask("guest", "zones") == "ok mid=shared,{corners},-"
  })
}

test "a move takes the bend that keeps out of a zone, or is refused" with scenarios {
  with_both_arms(() => {
    post = "zone post keep_out -560 170 -510 220"
    expect refusal_of("left", post) == "refused zone_in_use"  // At home, the elbow is there.
    accept("left", ["move 0 0", "wait", post])
    for line in ["line -300 300", "move -300 300 cw", "home"] {
      expect ask("left", line).starts_with("refused keep_out zone=post near=")
    }

    expect fields(ask("left", "move -300 300"), "state bend") == "state=moving bend=ccw"
  })
}

test "a keep-out zone can't be put across a move, and blocks one until it's removed"
    with scenarios {
  with_both_arms(() => {
    clamp = "zone clamp keep_out -200 270 -160 310"
    expect run_briefly("left", ["move -100 -200", clamp])[1] == "refused zone_in_use"
    accept("left", ["wait", clamp])
    expect ask("left", "home")
      == "refused keep_out zone=clamp near=-200,293 -- the arm would enter that zone"
    accept("left", ["add clamp -180 290", "unzone clamp"])
    expect fields(ask("left", "home"), "state") == "state=moving"
    expect ask("guest", "parts") == "ok clamp=-180,290"
  })
}

test "keep_out comes after busy and reach, and names the first zone of the first bend"
    with scenarios {
  with_both_arms(() => {
    // On the way to -300,300, the elbow passes `c` and `b` if it's bent cw, and `a` if it's ccw.
    accept("left", ["move 0 0", "wait", "zone c keep_out -420 280 -410 290"])
    accept("left", ["zone b keep_out -560 170 -510 220", "zone a keep_out 80 240 90 250"])
    expect ask("left", "move -300 300 ccw").starts_with("refused keep_out zone=a ")
    expect ask("left", "move -300 300").starts_with("refused keep_out zone=b ")

    // Only ccw reaches.
    expect ask("left", "move -700 100").starts_with("refused keep_out zone=a ")
    expect ask("left", "line 300 400").starts_with("refused too_far ")
    expect run_briefly("left", ["line 0 -50", "home"])[1] == "refused busy"
  })
}

test "a move waits for the other arm, though a bend through a keep-out zone is clear"
    with scenarios {
  with_both_arms(() => {
    accept("right", ["move 100 330 ccw", "wait"])
    accept("left", ["move 0 0", "wait", "zone post keep_out -560 170 -510 220"])
    expect fields(ask("left", "move -300 300"), "state bend cause")
      == "state=waiting bend=ccw cause=arm"
    accept("left", ["cancel", "unzone post"])
    expect fields(ask("left", "move -300 300"), "state bend") == "state=moving bend=cw"
  })
}

test "of a move and a keep-out zone across it that are sent at once, one is refused"
    with scenarios {
  with_both_arms(() => {
    (move, zone) = simulate(only: [], () => {
      tasks.all(
        () => ask("left", "line -350 300"),
        () => ask("right", "zone k keep_out -330 280 -320 290"),
      )
    })

    if move.starts_with("ok") {
      expect brief(zone) == "refused zone_in_use"
    } else {
      expect move.starts_with("refused keep_out zone=k ") and zone.starts_with("ok")
    }
  })
}

test "the arms take turns in a shared zone" with scenarios {
  with_both_arms(() => {
    for side in ["left", "right"] { accept(side, [mid]) }
    expect ask("guest", "zones") == "ok mid=shared,-240,-480,240,480,-"
    accept("left", ["move 0 200", "wait"])
    expect ask("guest", "zones").ends_with(",left")
    expect fields(run_program("right", ["move 300 -300", "wait"])[0], "state") == "state=moving"
    expect fields(ask("right", "move 0 -200"), "state blocked_by cause zone")
      == "state=waiting blocked_by=left cause=zone zone=mid"

    accept("left", ["move 0 250", "wait"])
    expect ask("guest", "status right")
      .ends_with("cause=zone -- the left arm is standing in that zone")

    replies =
      run_program("left", ["move -300 300", "status right", "wait", "status right", "move 0 200"])
    expect replies[1].ends_with(
      "cause=zone -- the left arm has reserved that zone for its move to -300,300"
    )
    expect fields(replies[3], "state at") == "state=moving at=300,-300"
    expect fields(replies[4], "state cause") == "state=waiting cause=zone"
    accept("right", ["wait", "home", "wait"])
    expect fields(run_program("left", ["wait"])[0], "state at") == "state=idle at=0,200"
  })
}

test "a move waits to swing through a shared zone, which can't change meanwhile" with scenarios {
  with_both_arms(() => {
    accept("left", [mid, "move 0 200", "wait"])
    expect fields(ask("right", "move 300 300"), "state cause") == "state=waiting cause=zone"
    expect ask("left", "quit") == "ok"
    expect ask("right", "status right").ends_with("in that zone, and has no caller to move it")
    expect run_briefly("right", ["unzone mid", "zone b shared 0 0 10 10"])
      == ["refused busy", "refused busy"]

    accept("right", [mid, "cancel", "unzone mid"])
    expect ask("right", "zones") == "ok"
    expect fields(ask("right", "move 0 -200"), "state") == "state=moving"
  })
}

test "the other bend is tried if a shared zone blocks the preferred one" with scenarios {
  with_both_arms(() => {
    // The right arm's gripper is in the zone, and so would the left one's elbow be, if bent ccw.
    accept("left", [
      "move -100 -100 ccw",
      "wait",
      "move -100 100",
      "wait",
      "zone low shared -400 -400 400 -280",
    ])
    expect fields(ask("left", "move -100 -100 ccw"), "state zone") == "state=waiting zone=low"
    accept("left", ["cancel"])
    expect fields(ask("left", "move -100 -100"), "state bend") == "state=moving bend=cw"
  })
}

test "of the shared zones that block a move, the first by name is given" with scenarios {
  with_both_arms(() => {
    // Zone `a` is on the right arm's way too, but the left arm isn't in it.
    accept("left", [mid, "zone b shared -20 -20 20 20", "zone c shared -9 -9 9 9"])
    accept("left", ["zone a shared 100 -250 110 -240", "move 0 0"])
    expect fields(ask("right", "move 0 0"), "cause zone near") == "cause=zone zone=b near=20,-3"
  })
}

// Returns the replies to two strict programs that work on one piece in the middle.
fn work_on_one_piece(setup: [Str]) -> List<List<Text>> {
  programs = [("left", "-60 100", "60 -100"), ("right", "60 -100", "-60 100")]
  tasks.map(programs, ((side, first, second)) => {
    moves = ["move {first}", "wait", "move {second}", "wait", "home", "wait"]
    lines = ["control {side} strict"] + setup.map(line => "{line}") + moves
    run_briefly(side, lines.map(line => line[..]))
  })
}

test "strict programs that share the middle both finish" with scenarios {
  with_server(() => {
    for replies in simulate(only: [], () => work_on_one_piece([mid])) {
      expect replies.size == 8 and replies.all(reply => reply.starts_with("ok arm="))
    }

    expect state_of("left") == "state=idle at=-350,350"
    expect state_of("right") == "state=idle at=350,-350"
  })
}

test "without the zone, those programs both halt" with scenarios {
  with_server(() => {
    for replies in work_on_one_piece([]) {
      expect replies.last() == "refused halted after=deadlock"
    }
  })
}
