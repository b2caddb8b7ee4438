test "a name has one spelling and a bounded size" {
  expect is_name(each("a", "lion-den_2", "a".repeat(64)))
  expect not is_name(each("", "Den", "den ", "a/b", "..", "é", "a".repeat(65)))
}

fn den_and_yard() -> Zoo {
  var zoo = Zoo.new()
  zoo.set_area("den", :den)
  zoo.set_area("yard", :yard)
  zoo.set_door("slide", "den", "yard")
  zoo
}

test "a door joins two different areas that exist" {
  var zoo = den_and_yard()
  expect zoo.set_door("hatch", "den", "den") fails :same_area
  expect zoo.set_door("hatch", "den", "moon") fails :no_such_area
  expect zoo.set_door("hatch", "moon", "den") fails :no_such_area
  expect zoo.doors.all().to_list()
    == [("slide", Door { from: "den", to: "yard", grants: Frozen.of([]) })]
}

test "an area can't be removed while a door leads to it" {
  var zoo = den_and_yard()
  area = each("den", "yard")
  expect zoo.remove_area(area) fails :area_in_use
  zoo.remove_door("slide")
  expect zoo.remove_door("slide") fails :no_such_door
  zoo.remove_area(area)
  expect zoo.remove_area(area) fails :no_such_area
}

test "a full layout can be edited, but can't grow" {
  var zoo = Zoo.new()
  for i in 0..10_000 { zoo.set_area("a{i}", :den) }
  for i in 0..10_000 { zoo.set_door("d{i}", "a0", "a1") }
  expect zoo.set_area("more", :den) fails :too_many
  expect zoo.set_door("more", "a0", "a1") fails :too_many
  zoo.set_area("a0", :yard)
  zoo.set_door("d0", "a1", "a2")
}

test "an area can't be removed with a person or an animal in it" {
  var zoo = den_and_yard()
  zoo.remove_door("slide")
  zoo.add_animal("leo", "den", is_dangerous: false)
  zoo.check_in("ann", "yard", 1)
  expect zoo.remove_area(each("den", "yard")) fails :area_in_use
}

test "a person stays in each area until they check out of it" {
  var zoo = den_and_yard()
  for area in ["den", "den", "yard"] { zoo.check_in("ann", area, 1) }
  zoo.check_in("bo", "den", 1)
  zoo.set_area("den", :corridor)
  expect zoo.areas.get("den")?.check_ins.keys() == ["ann", "bo"]

  zoo.check_out("ann", "den", 1)
  expect zoo.check_out("ann", "den", 1) fails :not_checked_in
  expect zoo.areas.get("den")?.check_ins.keys() == ["bo"]
    and zoo.areas.get("yard")?.check_ins.keys() == ["ann"]
  expect zoo.check_in("ann", "moon", 1) fails :no_such_area
}

test "an animal is always in an area that exists, and a move keeps its mark" {
  var zoo = den_and_yard()
  expect zoo.add_animal("leo", "moon", is_dangerous: true) fails :no_such_area
  zoo.add_animal("leo", "den", is_dangerous: true)
  expect zoo.add_animal("leo", "yard", is_dangerous: false) fails :name_taken
  expect zoo.move_animal("leo", "moon") fails :no_such_area
  expect zoo.move_animal("yeti", "den") fails :no_such_animal
  zoo.move_animal("leo", "yard")
  expect zoo.animals.get("leo") == Animal { area: "yard", is_dangerous: true }
}

test "the number of animals is limited" {
  var zoo = den_and_yard()
  for i in 0..10_000 { zoo.add_animal("a{i}", "den", is_dangerous: false) }
  expect zoo.add_animal("more", "den", is_dangerous: false) fails :too_many
}

test "an open door can't be moved or removed" {
  var zoo = den_and_yard()
  zoo.open_door("slide", 1, "ann", :keeper)
  expect zoo.set_door("slide", "den", "yard") fails Reason.door_is_open
  expect zoo.remove_door("slide") fails Reason.door_is_open
  zoo.close_door("slide", 1)
  zoo.remove_door("slide")
}
