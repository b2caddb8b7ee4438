// Finds where a dangerous animal can get to a person.
import json { Json }
import ./zoo { Door, Zoo }

// `animal` is dangerous, and has a path from `animal_area` to the `people` in `area`.
pub data Hazard is Json { animal: Text, animal_area: Text, people: List<Text>, area: Text }

// Returns what opening this door would allow, if a dangerous animal can get to one side of it and
// the other side leads to a person.
pub fn hazard_of_opening(zoo: Zoo, door: Door) -> Hazard? {
  survey = Survey.of(zoo)
  survey.hazard(door.from, door.to) else survey.hazard(door.to, door.from)
}

// Returns a hazard if this area is open to both a dangerous animal and a person.
pub fn hazard_at(zoo: Zoo, area: Str) -> Hazard? { Survey.of(zoo).hazard(area, area) }

// One for each occupied area that a dangerous animal can get to.
pub fn hazards(zoo: Zoo) -> List<Hazard> {
  survey = Survey.of(zoo)
  survey.people.keys().filter_map(area => survey.hazard(area, area))
}

// Where the animals and the people are, and where open doors lead from there.
type Survey {
  animals: Map<Text, Text>,       // a dangerous animal in each area that has any
  people: Map<Text, List<Text>>,  // the people in each area that has any
  animal_origins: Map<Text, Text>,
  people_origins: Map<Text, Text>,
}

fn Survey.of(zoo: Zoo) -> Survey {
  (animals, people) = (dangerous_animals(zoo), people_by_area(zoo))
  animal_origins = origins(zoo, animals.keys())
  people_origins = origins(zoo, people.keys())
  Survey { animals, people, animal_origins, people_origins }
}

// Names a dangerous animal that can get to `animal_side`, and people that `people_side` leads to.
fn Survey.hazard(self, animal_side: Str, people_side: Str) -> Hazard? {
  animal_area = try @animal_origins.get(animal_side)
  area = try @people_origins.get(people_side)
  Hazard { animal: @animals[animal_area], animal_area, people: @people[area], area }
}

fn dangerous_animals(zoo: Zoo) -> Map<Text, Text> {
  var found = Map<Text, Text>()
  for (name, animal) in zoo.animals.all().to_list() {
    if animal.is_dangerous { found[animal.area] = name }
  }

  found
}

fn people_by_area(zoo: Zoo) -> Map<Text, List<Text>> {
  var found = Map<Text, List<Text>>()
  for (name, area) in zoo.areas.all().to_list() {
    if not area.people.is_empty() { found[name] = area.people }
  }

  found
}

// Maps each area that open doors join to any of `starts` to the nearest of those.
fn origins(zoo: Zoo, starts: [Text]) -> Map<Text, Text> {
  var found = Map<Text, Text>(), queue = List<Text>()
  for start in starts {
    found[start] = start
    queue.push(start)
  }

  var done = 0
  while done < queue.size {
    area = queue[done]
    origin = found[area]
    for next in neighbors(zoo, area) {
      if found.has(next) { continue }
      found[next] = origin
      queue.push(next)
    }

    done += 1
  }

  found
}

// The areas that are one open door away.
fn neighbors(zoo: Zoo, area: Str) -> List<Text> {
  var found = List<Text>()
  for (_, door) in zoo.doors.all_with_key(it => it.area, area).to_list() {
    if door.is_open {
      found.push(if door.from == area { door.to } else { door.from })
    }
  }

  found
}
