import ./samples { point }

fn with_bolt() -> Parts {
  var parts = Parts.new()
  parts.add("bolt", point(0, 0))
  parts
}

test "a part has to lie wholly on the table, and may touch another but not overlap it" {
  var parts = with_bolt()
  expect parts.add("bolt", point(100, 100)) fails :name_taken
  expect parts.add("nut", each(point(581, 0), point(-581, 0), point(0, -381))) fails :off_table
  expect parts.add("nut", point(24, 31)) fails :occupied("bolt")
  parts.add("nut", point(24, 32))
  parts.add("cog", point(-580, 380))
}

test "a gripper takes a part that's within 10 mm, and puts it down where it stands" {
  var parts = with_bolt()
  expect parts.pick(:left, point(7, 8)) fails :nothing_to_pick
  parts.pick(:left, point(6, 8))
  expect parts.held_by(:left) == "bolt" and parts.held_by(:right) is none
  parts.place(:left, point(5, 5))
  expect parts.places.get("bolt") == :table(point(5, 5))
  expect parts.place(:left, point(100, 100)) fails :gripper_empty
}

test "a part that's held can't be taken or removed" {
  var parts = with_bolt()
  parts.pick(:left, point(0, 0))
  expect parts.pick(:right, point(0, 0)) fails :nothing_to_pick
  expect parts.remove("bolt") fails :part_held(:left)
  expect parts.add("bolt", point(0, 0)) fails :name_taken
}

test "a gripper holds one part, and keeps it if there's no room to put it down" {
  var parts = with_bolt()
  parts.add("nut", point(100, 0))
  parts.pick(:left, point(0, 0))
  expect parts.pick(:left, point(100, 0)) fails :gripper_full("bolt")
  expect parts.place(:left, point(70, 0)) fails :occupied("nut")
  expect parts.place(:left, point(0, 500)) fails :off_table
  expect parts.held_by(:left) == "bolt"
}

test "removing a part frees its name and its place" {
  var parts = with_bolt()
  parts.remove("bolt")
  expect parts.remove("bolt") fails :no_part
  parts.add("bolt", point(0, 0))
}
