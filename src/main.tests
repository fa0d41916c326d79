// These tests run the real main on a simulated network and clock, so a wait takes no time and a
// race can be repeated.
import tasks
import server/scenarios { checkpoint, close, send_sigterm, wait, write_bytes }

fn with_server(scenario: fn()) {
  scenarios.run(main, settings: ["--listen", "127.0.0.1:8090"], scenario)
}

// Sends text on the named connection, which stays open, and returns what arrives within a second,
// without the last newline. Each call that gets a reply takes 100 ms.
fn send(connection: Str, text: Str) -> Text {
  write_bytes(connection, text, 1s).bytes().utf8_lossy().trim_suffix("\n")
}

fn ask(connection: Str, line: Str) -> Text { send(connection, "{line}\n") }

test "an arm has one caller, and a caller has one arm" with scenarios {
  with_server(() => {
    expect ask("ann", "control left").starts_with("ok")
    expect ask("bob", "control left") == "refused arm_taken -- the left arm has another caller"
    expect ask("ann", "control right") == "refused has_arm -- you already command the left arm"
    expect ask("bob", "control right").starts_with("ok")
  })
}

test "an arm is free again once its caller leaves, but not while it's silent" with scenarios {
  with_server(() => {
    expect ask("ann", "control left").starts_with("ok")
    wait(5m)
    expect ask("bob", "control left").starts_with("refused arm_taken")
    close("ann")
    expect ask("bob", "control left").starts_with("ok")

    goodbye = write_bytes("bob", "quit\n", 1s)
    expect goodbye.bytes() == "ok\n" and goodbye.is_closed()
    expect ask("cy", "control left").starts_with("ok")
  })
}

test "of callers who ask for an arm at once, one gets it" with scenarios {
  with_server(() => {
    replies = simulate(only: [], () => tasks.map_index(3, i => ask("caller-{i}", "control left")))
    expect replies.count(reply => reply.starts_with("ok")) == 1
    expect replies.count(reply => reply.starts_with("refused arm_taken")) == 2
  })
}

test "a mistyped argument is explained, and anything else ends the connection" with scenarios {
  with_server(() => {
    expect send("ann", "\r\ncontrol middle\r\n") == "refused usage -- write: control left|right"

    unknown = write_bytes("ann", "dance\ncontrol left\n", 1s)
    expect unknown.bytes() == "refused unknown_command -- that isn't a command\n"
    expect unknown.is_closed()

    expect ask("bob", "x".repeat(300)) == "refused too_long -- the limit is 256 bytes"
  })
}

test "a shutdown doesn't wait for an idle caller" with scenarios {
  with_server(() => {
    expect ask("ann", "control left").starts_with("ok")
    since = checkpoint()
    send_sigterm()
    expect since.exit_codes() == [0]
    expect checkpoint().at - since.at < 1000
  })
}

test "the arms start at home, and anyone may ask where they are" with scenarios {
  with_server(() => {
    expect ask("ann", "control left")
      == "ok arm=left caller=yes at=-350,350 shoulder=134.415 elbow=-101.537"
    expect ask("guest", "status right")
      == "ok arm=right caller=no at=350,-350 shoulder=134.415 elbow=-101.537"
  })
}
