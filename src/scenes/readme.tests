// The first two examples in README.md. The third is among the scenes in zones.tests.
import server/scenarios
import ../main { with_server }
import ./helpers { run_program }

test "the examples get the replies that are shown" with scenarios {
  with_server(() => {
    carry = ["add bolt -200 200", "move -200 200", "wait", "pick", "line 0 0", "wait", "place"]
    expect run_program("left", ["control left strict"] + carry + ["parts", "quit"]) == [
      "ok arm=left state=idle at=-350,350 shoulder=134.415 elbow=-101.537 holding=- caller=yes",
      "ok arm=left state=idle at=-350,350 shoulder=134.415 elbow=-101.537 holding=- caller=yes",
      "ok arm=left state=moving at=-350,350 shoulder=134.415 elbow=-101.537 holding=-"
        + " caller=yes to=-200,200 bend=cw swept_mm2=79475 remaining_ms=313",
      "ok arm=left state=idle at=-200,200 shoulder=106.260 elbow=-126.870 holding=- caller=yes",
      "ok arm=left state=idle at=-200,200 shoulder=106.260 elbow=-126.870 holding=bolt caller=yes",
      "ok arm=left state=moving at=-200,200 shoulder=106.260 elbow=-126.870 holding=bolt"
        + " caller=yes to=0,0 bend=cw swept_mm2=99575 remaining_ms=1132",
      "ok arm=left state=idle at=0,0 shoulder=44.415 elbow=-101.537 holding=bolt caller=yes",
      "ok arm=left state=idle at=0,0 shoulder=44.415 elbow=-101.537 holding=- caller=yes",
      "ok bolt=0,0",
      "ok",
    ]

    expect run_program("right", ["control right", "move 0 0", "quit"]) == [
      "ok arm=right state=idle at=350,-350 shoulder=134.415 elbow=-101.537 holding=- caller=yes",
      "ok arm=right state=waiting at=350,-350 shoulder=134.415 elbow=-101.537 holding=-"
        + " caller=yes to=0,0 bend=cw swept_mm2=149975 blocked_by=left near=-28,3 cause=arm -- the"
        + " left arm is standing in the way, and has no caller to move it",
      "ok",
    ]
  })
}
