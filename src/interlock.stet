// Finds where a dangerous animal can get to a person.
import json { Json }
import ./lemmas
import ./paths { reaches }
import ./terms {
  is_a_threat, is_dangerous, is_extra_start, is_occupied, is_real, is_surely_in,
  is_surely_threatened, is_surely_unsafe, is_threatened, is_through, is_unsafe, leads_to_person,
}
import ./walks
import ./whereabouts
import ./zoo { Door, Zoo }

// `animal` is dangerous, and has a path to the `people` in `area`. The path is from `animal_area`,
// where it was last recorded, or if it's `unconfirmed`, from somewhere else that it may be. It's
// always `unconfirmed` if the animal has left that area.
pub data Hazard {
  animal: Text,
  animal_area: Text,
  people: List<Text>,
  area: Text,
  unconfirmed: Bool = false,
}

pub Hazard is Json { omits_defaults = true }

// Returns what opening this door would allow, if a dangerous animal can get to one side of it and
// the other side leads to a person.
pub fn hazard_of_opening(zoo: Zoo, door: Door) -> Hazard? {
  claim (result is not none) == is_unsafe(zoo, door)
  claim if result is some(hazard) { is_through(zoo, door, hazard) }
  claim if result is some(hazard) { hazard.unconfirmed == not is_surely_unsafe(zoo, door) }

  survey = Survey.of(zoo)
  hazard = try (survey.confirmed(door.from, door.to)
    else survey.confirmed(door.to, door.from)
    else survey.unconfirmed(zoo, door.from, door.to)
    else survey.unconfirmed(zoo, door.to, door.from))

  // The survey walks from the people to the door, and the animal would go the other way.
  proof lemmas.reaches_back(zoo, hazard.area, door.from)

  // The people may be on either side.
  proof lemmas.reaches_back(zoo, hazard.area, door.to)
  hazard
}

// Returns a hazard if this area is open to both a dangerous animal and a person.
pub fn hazard_at(zoo: Zoo, area: Str) -> Hazard? {
  claim (result is not none) == (is_threatened(zoo, area) and leads_to_person(zoo, area))
  claim if result is some(hazard) { is_real(zoo, hazard) }
  claim if result is some(hazard) { hazard.unconfirmed == not is_surely_threatened(zoo, area) }

  // It names those who are in this very area, if there are any.
  claim if result is some(hazard) and is_occupied(zoo, area) { hazard.area == area }
  claim every name: Text {
    if result is some(hazard) and is_surely_in(zoo, name, area) { hazard.animal_area == area }
  }

  hazard = try Survey.of(zoo).hazard_at(zoo, area)
  proof lemmas.reaches_back(zoo, hazard.area, area)
  proof lemmas.stays_on_list(zoo, hazard.animal, area, hazard.area)
  if not hazard.unconfirmed {
    proof lemmas.reaches_by_way_of(zoo, hazard.animal_area, area, hazard.area)
  }

  hazard
}

// Returns a hazard if this animal is dangerous, and may be able to get to a person.
pub fn hazard_from(zoo: Zoo, name: Str) -> Hazard? {
  claim (result is not none) == is_a_threat(zoo, name)
  claim if result is some(hazard) {
    is_real(zoo, hazard) and zoo.animals.row(name)?.area == hazard.animal_area
  }

  // It's confirmed if the animal hasn't left its own area and that leads to someone, and otherwise
  // names that animal.
  claim if result is some(hazard) {
    hazard.unconfirmed
        == (terms.has_left(zoo, name) or not leads_to_person(zoo, hazard.animal_area))
      and (hazard.animal == name or not hazard.unconfirmed)
  }

  animal = zoo.animals.get(name) else panic("the animal was just recorded")
  if not animal.is_dangerous { return none }

  // The survey walks from the people to the animal, which would go the other way.
  prove every from: Text, to: Text {
    if reaches(zoo, from, to) { reaches(zoo, to, from) }
  } by {
    lemmas.reaches_back(zoo, from, to)
  }

  survey = Survey.of(zoo)
  if not animal.has_left and survey.confirmed(animal.area, animal.area) is some(hazard) {
    return hazard
  }

  starts = whereabouts.starts(zoo, name)
  start = try starts.first_where(area => survey.people_origins.has(area))
  survey.suspect(zoo, name, start)
}

// One for each occupied area that a dangerous animal can get to.
pub fn hazards(zoo: Zoo) -> List<Hazard> {
  claim every area: Text {
    result.any(hazard => hazard.area == area)
      == (is_occupied(zoo, area) and is_threatened(zoo, area))
  }

  claim every hazard in result { is_real(zoo, hazard) }
  claim every hazard in result {
    hazard.unconfirmed == not is_surely_threatened(zoo, hazard.area)
  }

  survey = Survey.of(zoo)
  survey.people.keys().filter_map(area => survey.hazard_at(zoo, area))
}

// Where the animals and the people are, and where open doors lead from there.
type Survey {
  animals: Map<Text, Text>,       // a dangerous animal in each area, unless all have left it
  extra_starts: Map<Text, Text>,  // a dangerous animal for each area that is an extra start
  people: Map<Text, List<Text>>,  // the people in each area that has any
  animal_origins: Map<Text, Text>,
  extra_origins: Map<Text, Text>,
  people_origins: Map<Text, Text>,
}

fn Survey.of(zoo: Zoo) -> Survey {
  claim every area: Text {
    result.animal_origins.has(area) == is_surely_threatened(zoo, area)
  }

  claim every area: Text {
    (result.animal_origins.has(area) or result.extra_origins.has(area)) == is_threatened(zoo, area)
  }

  claim every area: Text {
    result.people_origins.has(area) == leads_to_person(zoo, area)
  }

  claim every area: Text { result.people.has(area) == is_occupied(zoo, area) }
  claim every area, _ in result.people { result.people_origins.get(area) == area }
  claim every area, _ in result.animals { result.animal_origins.get(area) == area }
  claim every area, name in result.animals { is_surely_in(zoo, name, area) }
  claim every area, people in result.people { terms.are_all_in(zoo, people, area) }
  claim every name: Text {
    if zoo.animals.row(name) is some(animal) and animal.is_dangerous and not animal.has_left {
      result.animals.has(animal.area)
    }
  }

  claim every area, origin in result.animal_origins {
    result.animals.has(origin) and reaches(zoo, origin, area)
  }

  claim every area, origin in result.extra_origins {
    result.extra_starts.get(origin) is some(name)
      and is_dangerous(zoo, name)
      and terms.may_be_in(zoo, name, area)
  }

  claim every area, origin in result.people_origins {
    result.people.has(origin) and reaches(zoo, origin, area)
  }

  animals = dangerous_animals(zoo)
  extra_starts = dangerous_by_extra_start(zoo)
  people = people_by_area(zoo)
  animal_origins = walks.origins(zoo, animals.keys())
  extra_origins = walks.origins(zoo, extra_starts.keys())
  people_origins = walks.origins(zoo, people.keys())
  Survey { animals, extra_starts, people, animal_origins, extra_origins, people_origins }
}

fn Survey.hazard_at(self, zoo: Zoo, area: Str) -> Hazard? {
  @confirmed(area, area) else @unconfirmed(zoo, area, area)
}

// Names a dangerous animal that can get to `animal_side` from where it was last recorded, and
// people that `people_side` leads to.
fn Survey.confirmed(self, animal_side: Str, people_side: Str) -> Hazard? {
  animal_area = try @animal_origins.get(animal_side)
  area = try @people_origins.get(people_side)
  Hazard { animal: @animals[animal_area], animal_area, people: @people[area], area }
}

// The same, from one of its extra starts.
fn Survey.unconfirmed(self, zoo: Zoo, animal_side: Str, people_side: Str) -> Hazard? {
  start = try @extra_origins.get(animal_side)
  @suspect(zoo, @extra_starts[start], people_side)
}

// An unconfirmed hazard that names this animal, and people that `people_side` leads to.
fn Survey.suspect(self, zoo: Zoo, name: Str, people_side: Str) -> Hazard? {
  area = try @people_origins.get(people_side)
  animal = zoo.animals.get(name) else panic("the survey is of this zoo")
  Hazard { animal: name, animal_area: animal.area, people: @people[area], area, unconfirmed: true }
}

fn dangerous_animals(zoo: Zoo) -> Map<Text, Text> {
  claim every area, name in result { is_surely_in(zoo, name, area) }
  claim every name: Text {
    if zoo.animals.row(name) is some(animal) and animal.is_dangerous and not animal.has_left {
      result.has(animal.area)
    }
  }

  var found = Map<Text, Text>()
  for (name, animal) in zoo.animals.all().to_list() {
    if animal.is_dangerous and not animal.has_left { found[animal.area] = name }
  }

  found
}

fn dangerous_by_extra_start(zoo: Zoo) -> Map<Text, Text> {
  claim every area, name in result { is_dangerous(zoo, name) and is_extra_start(zoo, name, area) }
  claim every name: Text, area: Text {
    if is_dangerous(zoo, name) and is_extra_start(zoo, name, area) { result.has(area) }
  }

  var found = Map<Text, Text>()
  rows = zoo.extra_starts.all().to_list()
  for done, (name, areas) in rows {
    invariant every i in 0..done {
      if is_dangerous(zoo, rows[i].0) {
        every area in rows[i].1 { found.has(area) }
      }
    }

    if zoo.animals.get(name)?.is_dangerous != true { continue }
    spec earlier = found
    for at, area in areas {
      invariant every other, _ in earlier { found.has(other) }
      invariant every i in 0..at { found.has(areas[i]) }

      found[area] = name
    }
  }

  found
}

fn people_by_area(zoo: Zoo) -> Map<Text, List<Text>> {
  claim every name: Text { result.has(name) == is_occupied(zoo, name) }
  claim every name, people in result { terms.are_all_in(zoo, people, name) }

  var found = Map<Text, List<Text>>()
  for (name, area) in zoo.areas.all().to_list() {
    if not area.check_ins.is_empty() { found[name] = area.check_ins.keys() }
  }

  found
}
