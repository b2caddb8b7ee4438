import ./zoo { Reason }

// Areas a0 to a{length} in a row, where door d{i} leads from a{i} to the next. Leo is in a0.
fn row_of_areas(length: Int) -> Zoo {
  var zoo = Zoo.new()
  for i in 0..=length { zoo.set_area("a{i}", :corridor) }
  for i in 0..length { zoo.set_door("d{i}", "a{i}", "a{i + 1}") }
  zoo.add_animal("leo", "a0", is_dangerous: true)
  zoo
}

test "the door that would complete a chain is refused, wherever it is in the chain" {
  var zoo = row_of_areas(5)
  zoo.check_in("ann", "a5", 1)
  last = each(0..5)
  for i in 0..5 {
    if i != last { zoo.open_door("d{i}", 1, "ann", :keeper) }
  }

  expect zoo.open_door("d{last}", 1, "ann", :keeper) fails Hazard(hazard)
    and hazard == Hazard { animal: "leo", animal_area: "a0", people: ["ann"], area: "a5" }

  expect zoo.doors.get("d{last}")?.is_open() == false
}

test "a door is as dangerous in one direction as in the other" {
  var zoo = row_of_areas(1)
  zoo.set_door("back", "a1", "a0")
  zoo.check_in("ann", "a1", 1)
  expect zoo.open_door(each("d0", "back"), 1, "ann", :keeper) fails Hazard { .. }
}

test "a harmless animal may be let in to a person" {
  var zoo = row_of_areas(1)
  zoo.check_in("ann", "a1", 1)
  zoo.mark_animal("leo", false)
  zoo.open_door("d0", 1, "ann", :keeper)
}

test "a closed door is no help if there's an open one beside it" {
  var zoo = row_of_areas(2)
  zoo.set_door("hatch", "a0", "a1")
  zoo.check_in("ann", "a2", 1)
  for door in ["d0", "hatch"] { zoo.open_door(door, 1, "ann", :keeper) }
  zoo.close_door("d0", 1)
  expect zoo.open_door("d1", 1, "ann", :keeper) fails Hazard { .. }
}

test "someone in danger may open a way out, but not towards another person" {
  var zoo = row_of_areas(3)
  zoo.check_in("ann", "a0", 1)
  zoo.check_in("bo", "a3", 1)
  zoo.open_door("d0", 1, "ann", :keeper)
  zoo.open_door("d1", 1, "ann", :keeper)
  expect zoo.open_door("d2", 1, "ann", :keeper) fails Hazard(hazard) and hazard.people == ["bo"]
}

test "asking again for an open door is decided afresh, and leaves it open" {
  var zoo = row_of_areas(1)
  for _ in 0..2 { zoo.open_door("d0", 1, "ann", :keeper) }
  zoo.check_in("ann", "a1", 1)
  expect zoo.open_door("d0", 1, "ann", :keeper) fails Hazard { .. }
  expect zoo.doors.get("d0")?.is_open() == true
}

test "each area in danger is listed once, with the nearest animal" {
  var zoo = row_of_areas(4)
  for i in 0..3 { zoo.open_door("d{i}", 1, "ann", :keeper) }
  zoo.add_animal("zara", "a3", is_dangerous: true)
  for (person, area) in [("ann", "a1"), ("bo", "a1"), ("cy", "a2"), ("di", "a4")] {
    zoo.check_in(person, area, 1)
  }

  expect hazards(zoo) == [
    Hazard { animal: "leo", animal_area: "a0", people: ["ann", "bo"], area: "a1" },
    Hazard { animal: "zara", animal_area: "a3", people: ["cy"], area: "a2" },
  ]
}
