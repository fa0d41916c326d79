// These scenes cover connections: who has an arm, lines that can't be read, and shutdown. Those in
// scenes/ cover the rest, with a file for each subject.
import tasks
import server/scenarios { checkpoint, close, send_sigterm, wait, write_bytes }
import ./scenes/helpers { accept, ask, fields, send, with_both_arms }

// Runs the real main on a simulated network and clock, so a wait takes no time and a race can be
// repeated.
pub fn with_server(scenario: fn()) {
  scenarios.run(main, settings: ["--listen", "127.0.0.1:8090"], scenario)
}

test "an arm has one caller, and a caller has one arm" with scenarios {
  with_server(() => {
    accept("ann", ["control left"])
    expect ask("bob", "control left") == "refused arm_taken -- the left arm has another caller"
    expect ask("ann", "control right") == "refused has_arm -- you already command the left arm"
    accept("bob", ["control right"])
  })
}

test "only an arm's caller can move it" with scenarios {
  with_both_arms(() => {
    expect ask(
      "guest",
      each(
        "move 0 0",
        "line 0 0",
        "home",
        "reset",
        "cancel",
        "wait",
        "pick",
        "place",
        "add a 0 0",
        "remove a",
        "zone a shared 0 0 10 10",
        "unzone a",
      ),
    ) == "refused no_arm -- take an arm first, with: control left|right"
  })
}

test "of callers who ask for an arm at once, one gets it" with scenarios {
  with_server(() => {
    replies = simulate(only: [], () => tasks.map_index(3, i => ask("caller-{i}", "control left")))
    expect replies.count(reply => reply.starts_with("ok")) == 1
    expect replies.count(reply => reply.starts_with("refused arm_taken")) == 2
  })
}

test "an arm is free again once its caller leaves, but not while it's silent" with scenarios {
  with_server(() => {
    accept("ann", ["control left"])
    wait(5m)
    expect ask("bob", "control left").starts_with("refused arm_taken")
    close("ann")
    accept("bob", ["control left"])

    goodbye = write_bytes("bob", "quit\n", 1s)
    expect goodbye.bytes() == "ok\n" and goodbye.is_closed()
    accept("cy", ["control left"])
  })
}

test "a caller that hangs up in a wait frees its arm, and its move is dropped" with scenarios {
  with_both_arms(() => {
    accept("left", ["move 0 0"])
    expect fields(send("right", "move 0 0\nwait\nmove 300 -300\n"), "state") == "state=waiting"
    close("right")
    expect fields(ask("ann", "control right"), "state at") == "state=idle at=350,-350"
  })
}

test "a mistyped argument is explained, and anything else ends the connection" with scenarios {
  with_server(() => {
    expect send("ann", "\r\ncontrol middle\r\n")
      == "refused usage -- write: control left|right [strict]"

    unknown = write_bytes("ann", "dance\ncontrol left\n", 1s)
    expect unknown.bytes() == "refused unknown_command -- that isn't a command\n"
    expect unknown.is_closed()

    expect ask("bob", "x".repeat(300)) == "refused too_long -- the limit is 256 bytes"
  })
}

test "an argument that isn't UTF-8 is explained too, and the caller keeps its arm" with scenarios {
  with_server(() => {
    accept("ann", ["control left"])
    reply = write_bytes("ann", concat(["add ", [0xe9], "crou 0 0\n"]), 1s)  // écrou, in Latin-1
    expect reply.bytes().starts_with("refused usage -- write: add NAME X Y")
    expect fields(ask("ann", "status left"), "caller") == "caller=yes"
  })
}

test "a line may have 256 bytes, not counting its ending" with scenarios {
  with_server(() => {
    ending = each("\n", "\r\n")
    expect send("ann", "parts".pad_end(256) + ending) == "ok"

    last = write_bytes("ann", "parts".pad_end(257) + ending, 1s)
    expect last.bytes().starts_with("refused too_long ") and last.is_closed()
  })
}

test "a shutdown doesn't wait for an idle caller" with scenarios {
  with_server(() => {
    accept("ann", ["control left"])
    since = checkpoint()
    send_sigterm()
    expect since.exit_codes() == [0]
    expect checkpoint().at - since.at < 1000
  })
}

test "a shutdown ends a wait" with scenarios {
  with_both_arms(() => {
    accept("left", ["move 0 0"])
    expect fields(send("right", "move 0 0\nwait\n"), "state") == "state=waiting"
    since = checkpoint()
    send_sigterm()
    expect since.exit_codes() == [0]
    expect checkpoint().at - since.at < 1000
    expect send("right", "") == "refused stopping -- the server is shutting down"
  })
}
