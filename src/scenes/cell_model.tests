// Random commands from three callers, compared with a model that shares no code with the server.
import random
import server/scenarios { close, wait }
import ../main { with_server }
import ./helpers { ask, fields, run_program }

// A plain model of the cell, in the protocol's own words. Its arms go only to their homes and to
// the middle, and each of its zones is around one of those places or out of reach. So it needs no
// geometry, and it's only compared once the arms have come to rest.
type Model {
  arms: List<ModelArm>,
  parts: Map<Text, Text> = Map(),
  zones: Map<Text, ModelZone> = Map(),
  strict_callers: Set<Text> = Set(),
  halts: Map<Text, Text> = Map(),  // why each caller that's halted is
}

type ModelArm { side: Text, home: Text, at: Text, is_waiting: Bool = false, caller: Text? = none }

type ModelZone { kind: Text, corners: Text }

const middle = "0,0"

// Whether an arm that stands at `place` is in the zone. No move passes through one on its way.
fn ModelZone.has(self, place: Str) -> Bool {
  match @corners {
    "-9,-9,9,9" => place == middle
    "-359,341,-341,359" => place == "-350,350"
    "-9999,-9999,9999,9999" => true
    "2000,0,2001,1" => false
    else => panic("the model has no such zone")
  }
}

fn Model.new() -> Model {
  homes = [("left", "-350,350"), ("right", "350,-350")]
  Model { arms: homes.map(((side, home)) => ModelArm { side, home, at: home }) }
}

fn Model.part_at(self, place: Str) -> Text? {
  @parts.keys().first_where(name => @parts.get(name) == place)
}

fn Model.arm_of(self, caller: Str) -> Int? { @arms.find_where(arm => arm.caller == caller) }

fn Model.is_fenced_off(self, place: Str) -> Bool {
  @zones.any((_, zone) => zone.kind == "keep_out" and zone.has(place))
}

fn Model.hang_up(edit self, caller: Str) {
  @strict_callers.swap_remove(caller)
  @halts.swap_remove(caller)
  index = @arm_of(caller) else return
  @arms[index].caller = none
  @arms[index].is_waiting = false
}

// Returns the reason if the line should be refused.
fn Model.answer(edit self, caller: Str, line: Str) -> Text? {
  words = line.words().list()
  if words is ["move", _] { return @refuse(caller, "usage") }
  if words[0] is "move" | "line" | "home" | "wait" | "pick" | "place" | "add" | "remove" | "zone"
        | "unzone" | "reset"
      and @halts.get(caller) is some(reason) {
    return "halted after={reason}"
  }

  @refuse(caller, try @carry_out(caller, words))
}

fn Model.refuse(edit self, caller: Str, reason: Str) -> Text {
  if @strict_callers.has(caller) and not @halts.has(caller) { @halts[caller] = reason }
  reason
}

fn Model.carry_out(edit self, caller: Str, words: [Str]) -> Text? {
  if words is ["control", side, ..] {
    if @arm_of(caller) is not none { return "has_arm" }
    edit wanted = @arms[if side == "left" { 0 } else { 1 }]
    if wanted.caller is not none { return "arm_taken" }
    wanted.caller = caller
    if words.has("strict") { @strict_callers.add(caller) }
    return none
  }

  index = @arm_of(caller) else return "no_arm"
  arm = copy @arms[index]
  match words {
    ["cancel"] => @arms[index].is_waiting = false
    ["resume"] => _ = @halts.swap_remove(caller)
    ["wait", "0"] => {}
    ["add", name, x, y] => {
      if @parts.has(name) { return "name_taken" }
      if @part_at("{x},{y}") is not none { return "occupied" }
      @parts[name] = "{x},{y}"
    }
    ["remove", name] => {
      place = @parts.get(name) else return "no_part"
      if not place.contains(",") { return "part_held" }
      @parts.swap_remove(name)
    }
    ["zone", name, kind, ..] => {
      zone = ModelZone { kind, corners: words[3..].join(",") }
      if @zones.get(name) is some(existing) {
        return if existing == zone { none } else { "name_taken" }
      }

      if @arms.any(each => each.is_waiting) { return "busy" }
      inside = @arms.count(each => zone.has(each.at))
      if inside == 2 or (inside == 1 and kind == "keep_out") { return "zone_in_use" }
      @zones[name] = zone
    }
    ["unzone", name] => {
      if not @zones.has(name) { return "no_zone" }
      if @arms.any(each => each.is_waiting) { return "busy" }
      @zones.swap_remove(name)
    }
    _ if arm.is_waiting => return "busy"
    ["line", "0", "9000"] => return "too_far"
    ["move", "0", "0", "cw"] if @is_fenced_off(middle) => return "keep_out"
    ["home"] | ["reset"] if @is_fenced_off(arm.home) => return "keep_out"
    ["move", "0", "0", "cw"] => @arms[index].is_waiting = true
    ["home"] | ["reset"] => @arms[index].at = arm.home
    ["pick"] => {
      if @part_at(arm.side) is not none { return "gripper_full" }
      name = @part_at(arm.at) else return "nothing_to_pick"
      @parts[name] = arm.side
    }
    ["place"] => {
      name = @part_at(arm.side) else return "gripper_empty"
      if @part_at(arm.at) is not none { return "occupied" }
      @parts[name] = arm.at
    }
    else => panic("the model has no such command")
  }

  for mover in 0..2 {
    if @arms[mover].is_waiting and @arms[1 - mover].at != middle {
      @arms[mover].is_waiting = false
      @arms[mover].at = middle
    }
  }

  none
}

fn expect_same_cell(model: Model) {
  replies = run_program("guest", ["status left", "status right", "parts", "zones"])
  for index, arm in model.arms {
    state = if arm.is_waiting { "waiting" } else { "idle" }
    caller = if arm.caller is none { "no" } else { "yes" }
    expect fields(replies[index], "state at holding caller")
      == "state={state} at={arm.at} holding={model.part_at(arm.side) else "-"} caller={caller}"

    // An arm only ever waits to go to the middle, where the other is.
    in_way =
      model.zones.filter_map((name, zone) => if zone.has(middle) { "zone={name}" } else { none })
    if arm.is_waiting and in_way.min() is some(first) {
      expect fields(replies[index], "cause zone") == "cause=zone {first}"
    } else {
      expect not replies[index].contains("zone")
    }
  }

  zones = model.zones.map((name, zone) => {
    occupant = model.arms.first_where(arm => zone.has(arm.at))?.side else "-"
    " {name}={zone.kind},{zone.corners},{occupant}"
  })

  expect replies[3] == "ok" + zones.sorted().join("")

  parts = model.parts.map((name, place) => " {name}={place}").sorted()
  expect replies[2] == "ok" + parts.join("")
}

// Each caller sends any of `controls` and `others`, and one without an arm is likelier to send one
// of `controls`. A line that's listed twice is sent twice as often.
fn compare_with_model(seed: Int, controls: List<Text>, others: List<Text>) {
  lines = controls + others
  with_server(() => {
    var rng = random.new(seed), model = Model.new()
    for _ in 0..80 {
      caller = "caller-{rng.below(3)}"
      is_eager = model.arm_of(caller) is none and rng.below(2) == 0
      line = if is_eager {
        controls[rng.below(controls.size)]
      } else {
        lines[rng.below(lines.size)]
      }

      match line {
        "quit" => expect ask(caller, line) == "ok"
        "hang up" => expect ask(caller, "parts").starts_with("ok")
        else => {
          reason = model.answer(caller, line)
          start = if reason is some(word) { "refused {word} " } else { "ok arm=" }
          expect ask(caller, line).starts_with(start)
        }
      }

      if line is "quit" | "hang up" { model.hang_up(caller) }
      if model.arm_of(caller) is none { close(caller) }  // Left silent, it would be timed out.
      wait(5s)
      expect_same_cell(model)
    }
  })
}

const plain_controls: List<Text> = ["control left", "control right"]
const strict_controls: List<Text> = ["control left strict", "control right strict"]
const mixed_controls: List<Text> = ["control left", "control right strict"]

// A connection that's closed comes back without an arm.
const basic_lines: List<Text> = [
  "quit", "hang up", "cancel", "move 0 0 cw", "move 0 0 cw", "home", "home", "pick", "pick",
  "place", "place", "add bolt 0 0", "add nut -350 350", "add cog 350 -350", "add nut 0 0",
  "remove bolt", "remove nut",
]

const halt_lines: List<Text> = [
  "resume", "resume", "resume", "resume", "resume", "wait 0", "move 5", "line 0 9000",
]

const zone_lines: List<Text> = [
  "resume",
  "resume",
  "cancel",
  "hang up",
  "move 0 0 cw",
  "move 0 0 cw",
  "move 0 0 cw",
  "home",
  "home",
  "add a 0 0",
  "zone a shared -9 -9 9 9",
  "zone a keep_out -9 -9 9 9",
  "zone b shared -9 -9 9 9",
  "zone b keep_out -359 341 -341 359",
  "zone c shared -9999 -9999 9999 9999",
  "zone c keep_out 2000 0 2001 1",
  "unzone a",
  "unzone b",
  "unzone c",
]

const reset_lines: List<Text> = ["reset", "reset", "reset", "pick", "place"]

test "whatever three callers send, the server agrees with a plain model" (seed: Int)
    with scenarios {
  compare_with_model(seed, plain_controls, basic_lines)
}

test "after any refusal, a strict caller changes nothing until it resumes" (seed: Int)
    with scenarios {
  compare_with_model(seed, strict_controls, halt_lines + plain_controls + basic_lines)
}

test "as zones come and go, the server agrees with the plain model" (seed: Int) with scenarios {
  compare_with_model(seed, mixed_controls, zone_lines)
}

test "with resets among zones and parts, the server agrees with the plain model" (seed: Int)
    with scenarios {
  compare_with_model(seed, mixed_controls, zone_lines + reset_lines)
}
