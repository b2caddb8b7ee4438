test "a name has one spelling and a bounded size" {
  expect is_name(each("a", "lion-den_2", "a".repeat(64)))
  expect not is_name(each("", "Den", "den ", "a/b", "..", "é", "a".repeat(65)))
}

fn den_and_yard() -> Zoo {
  var zoo = Zoo.new()
  zoo.set_area("den", :den)
  zoo.set_area("yard", :yard)
  zoo.set_door("slide", "den", "yard")
  zoo
}

test "a door joins two different areas that exist" {
  var zoo = den_and_yard()
  expect zoo.set_door("hatch", "den", "den") fails :same_area
  expect zoo.set_door("hatch", "den", "moon") fails :no_such_area
  expect zoo.set_door("hatch", "moon", "den") fails :no_such_area
  expect zoo.doors.all().to_list() == [("slide", Door { from: "den", to: "yard", is_open: false })]
}

test "an area can't be removed while a door leads to it" {
  var zoo = den_and_yard()
  area = each("den", "yard")
  expect zoo.remove_area(area) fails :area_in_use
  zoo.remove_door("slide")
  expect zoo.remove_door("slide") fails :no_such_door
  zoo.remove_area(area)
  expect zoo.remove_area(area) fails :no_such_area
}

test "a full layout can be edited, but can't grow" {
  var zoo = Zoo.new()
  for i in 0..10_000 { zoo.set_area("a{i}", :den) }
  for i in 0..10_000 { zoo.set_door("d{i}", "a0", "a1") }
  expect zoo.set_area("more", :den) fails :too_many
  expect zoo.set_door("more", "a0", "a1") fails :too_many
  zoo.set_area("a0", :yard)
  zoo.set_door("d0", "a1", "a2")
}
