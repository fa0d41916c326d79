import ./samples { point }

test "each refusal has its reason, its fields and an explanation" {
  at = point(10, -20)
  by_arm = Blockage { near: at, zone: none }
  by_zone = Blockage { near: at, zone: "mid" }
  cases: List<(Refusal, Text)> = [
    (:arm_taken(:left), "arm_taken -- the left arm has another caller"),
    (:has_arm(:right), "has_arm -- you already command the right arm"),
    (:no_arm, "no_arm -- take an arm first, with: control left|right"),
    (
      :halted("busy"),
      "halted after=busy -- an earlier request was refused, so send resume to go on",
    ),
    (:too_far(at), "too_far near=10,-20 -- the arm can't stretch that far"),
    (:too_close(at), "too_close near=10,-20 -- the arm can't fold that close to its base"),
    (:shoulder_limit(at), "shoulder_limit near=10,-20 -- the shoulder can't turn that far"),
    (:elbow_flip(at), "elbow_flip near=10,-20 -- the elbow would have to flip, so use move"),
    (:busy, "busy -- the arm hasn't finished its move"),
    (:keep_out(by_zone), "keep_out zone=mid near=10,-20 -- the arm would enter that zone"),
    (
      :deadlock(:left, by_arm, point(3, 4)),
      "deadlock blocked_by=left near=10,-20 -- the left arm is in the way, and is itself waiting"
        + " for this arm so that it can go to 3,4, so move out of its way first",
    ),
    (
      :wait_deadlocked(:right, by_zone, point(3, 4)),
      "deadlock blocked_by=right zone=mid near=10,-20 wants=3,4 -- the right arm is standing in"
        + " the way, and can't go to 3,4 until this arm makes room, so cancel and back off",
    ),
    (
      :home_in_use(:left, by_zone),
      "zone_in_use blocked_by=left zone=mid near=10,-20 -- this arm's home is in that zone, so the"
        + " left arm has to leave it first",
    ),
    (:nothing_to_pick, "nothing_to_pick -- no part is under the gripper"),
    (:no_part, "no_part -- there's no such part"),
    (:name_taken, "name_taken -- another part has that name"),
    (:part_held(:left), "part_held -- the left arm is holding that part"),
    (:off_table, "off_table -- the part wouldn't be wholly on the table"),
    (:occupied("nut"), "occupied part=nut -- another part is in the way"),
    (:gripper_full("nut"), "gripper_full part=nut -- the gripper already holds a part"),
    (:gripper_empty, "gripper_empty -- the gripper holds no part"),
    (:zone_name_taken, "name_taken -- another zone has that name"),
    (:no_zone, "no_zone -- there's no such zone"),
    (:too_many_zones, "too_many_zones -- the limit is 32"),
    (:zones_busy(:right), "busy -- the zones can't change while the right arm is waiting"),
    (:zone_in_use, "zone_in_use -- a keep-out zone can't have an arm in it, or a shared zone both"),
    (
      :covers_base(:right),
      "covers_base arm=right -- the right arm might never be able to leave that zone, so keep it"
        + " more than 38 mm from 350,0",
    ),
  ]

  for (refusal, words) in cases { expect refused(refusal) == "refused {words}" }
}

test "a halt gives the same reason as the refusal that began it" (refusal: Refusal) {
  expect refused(refusal).starts_with("refused {refusal.reason()} ")
}
