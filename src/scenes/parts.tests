// Adding, carrying and removing parts.
import tasks
import server/scenarios { close }
import ./helpers { accept, ask, fields, refusal_of, run_program, with_both_arms }

test "one arm hands a part to the other across the table" with scenarios {
  with_both_arms(() => {
    expect ask("guest", "parts") == "ok"
    accept("left", ["add nut 500 0", "add bolt -200 200", "move -200 200", "wait"])
    expect fields(ask("left", "pick"), "holding") == "holding=bolt"
    expect ask("guest", "parts") == "ok bolt=left nut=500,0"

    accept("left", ["line 0 0", "wait"])
    expect fields(ask("right", "move 0 0"), "state") == "state=waiting"
    expect fields(run_program("left", ["place", "home"])[0], "holding") == "holding=-"
    expect ask("guest", "parts") == "ok bolt=0,0 nut=500,0"

    accept("right", ["wait", "pick", "move 200 -200", "wait", "place", "remove nut"])
    expect ask("guest", "parts") == "ok bolt=200,-200"
  })
}

test "a gripper doesn't open or close until its arm is idle" with scenarios {
  with_both_arms(() => {
    replies = run_program("left", ["add bolt -350 350", "move 0 0", "pick"])
    expect replies[2].starts_with("refused busy")
    replies_holding = run_program("left", ["wait", "home", "wait", "pick", "move 0 0", "place"])
    expect replies_holding[5].starts_with("refused busy")
    expect ask("guest", "parts") == "ok bolt=left"
  })
}

test "a part can be put down at the table's edge, but not a millimeter over it" with scenarios {
  with_both_arms(() => {
    accept("left", ["add bolt -350 350", "pick", "move -350 381", "wait"])
    expect refusal_of("left", "place") == "refused off_table"
    expect ask("left", "parts") == "ok bolt=left"
    accept("left", ["line -350 380", "wait", "place"])
    expect ask("left", "parts") == "ok bolt=-350,380"
  })
}

test "parts can be added during a move, and are listed in ASCII order" with scenarios {
  with_both_arms(() => {
    accept("left", ["move 0 0"])
    for part in ["a 0 0", "B 100 0", "_ 200 0", "9 300 0", "10 400 0"] {
      expect ask("left", "add {part}").starts_with("ok arm=left state=moving ")
    }

    expect refusal_of("left", "remove b") == "refused no_part"
    expect ask("left", "parts") == "ok 10=400,0 9=300,0 B=100,0 _=200,0 a=0,0"
  })
}

test "a part stays in the gripper for the arm's next caller" with scenarios {
  with_both_arms(() => {
    accept("left", ["add bolt -350 350", "pick"])
    close("left")
    expect ask("right", "remove bolt") == "refused part_held -- the left arm is holding that part"
    expect fields(ask("ann", "control left"), "holding") == "holding=bolt"
  })
}

test "a part that's picked and removed at once goes to one caller" with scenarios {
  with_both_arms(() => {
    accept("left", ["add bolt -350 350"])
    (pick, remove) = simulate(only: [], () => {
      tasks.all(() => ask("left", "pick"), () => ask("right", "remove bolt"))
    })

    expect pick.starts_with("ok") != remove.starts_with("ok")
    expect ask("guest", "parts") == if pick.starts_with("ok") { "ok bolt=left" } else { "ok" }
  })
}

test "a part that can't be handled is refused with the reason" with scenarios {
  with_both_arms(() => {
    accept("left", ["add bolt -350 350", "pick", "add nut 0 0"])
    (side, line, reason) = each(
      ("left", "pick", "gripper_full part=bolt -- the gripper already holds a part"),
      ("right", "pick", "nothing_to_pick -- no part is under the gripper"),
      ("right", "place", "gripper_empty -- the gripper holds no part"),
      ("right", "add bolt 100 100", "name_taken -- another part has that name"),
      ("right", "add cog 39 0", "occupied part=nut -- another part is in the way"),
      ("right", "add cog 0 381", "off_table -- the part wouldn't be wholly on the table"),
      ("right", "remove cog", "no_part -- there's no such part"),
    )

    expect ask(side, line) == "refused {reason}"
    expect ask("guest", "parts") == "ok bolt=left nut=0,0"
  })
}
