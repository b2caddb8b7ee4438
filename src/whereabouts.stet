// Works out where each animal may be.
//
// An animal's *list* of areas isn't saved. It's all that open doors join to one of its *starts*:
// - The area where it was last recorded, unless it has *left* that, which means that a search has
//   ruled it out.
// - Its *extra starts*. A closing adds one when the animal may be shut in on a side of the door
//   that its other starts no longer lead to. A search removes one, and a move or a sighting removes
//   all.
//
// So a grant lengthens lists without writing to them, and a move or a mark is a small change
// however many doors are open, which can still be saved when the disk is full.
import ./lemmas
import ./paths { reaches }
import ./terms { is_cut_off, is_start, may_be_in }
import ./walks
import ./zoo { Door, Zoo }

pub fn starts(zoo: Zoo, name: Str) -> List<Text> {
  claim every area: Text { result.has(area) == is_start(zoo, name, area) }

  animal = zoo.animals.get(name) else return []
  extra = zoo.extra_starts.get(name) else []
  if animal.has_left { extra } else { extra + [animal.area] }
}

// Each animal that may be on just one side of this closed door, with the area on its other side.
pub fn cut_off_by(zoo: Zoo, door: Door) -> List<(Text, Text)> {
  claim every name: Text, area: Text {
    result.has((name, area)) == is_cut_off(zoo, door, name, area)
  }

  (at_from, at_to) = (animals_at(zoo, door.from), animals_at(zoo, door.to))
  var found = List<(Text, Text)>()
  names = zoo.animals.all().keys()
  for done, name in names {
    invariant every other: Text, area: Text {
      found.has((other, area)) == (names[..done].has(other) and is_cut_off(zoo, door, other, area))
    }

    if at_from.has(name) != at_to.has(name) {
      found.push((name, if at_from.has(name) { door.to } else { door.from }))
    }
  }

  found
}

// The animals that may be in this area.
fn animals_at(zoo: Zoo, area: Text) -> Set<Text> {
  claim every name: Text { result.has(name) == may_be_in(zoo, name, area) }

  joined = walks.origins(zoo, [area])
  prove every start: Text { joined.has(start) == reaches(zoo, start, area) } by {
    lemmas.reaches_back(zoo, start, area)
    lemmas.reaches_back(zoo, area, start)
  }

  var found = Set<Text>()
  names = zoo.animals.all().keys()
  for done, name in names {
    invariant every other: Text {
      found.has(other) == (names[..done].has(other) and may_be_in(zoo, other, area))
    }

    if starts(zoo, name).any(start => joined.has(start)) { found.add(name) }
  }

  found
}

// The animals that may have been in an area until it was found empty, in order of their names.
pub data Search {
  ruled_out: List<Text>,      // those whose lists have another area
  found_nowhere: List<Text>,  // those whose lists don't
}

pub fn search(zoo: Zoo, area: Str) -> Search {
  proved require paths.is_shut(zoo, area)
  claim every name: Text {
    result.ruled_out.has(name) == terms.is_ruled_out(zoo, name, area)
  }

  claim every name: Text {
    result.found_nowhere.has(name) == terms.is_only_in(zoo, name, area)
  }

  var ruled_out = List<Text>(), found_nowhere = List<Text>()
  names = zoo.animals.all().keys()
  for done, name in names {
    invariant every other: Text {
      ruled_out.has(other) == (names[..done].has(other) and terms.is_ruled_out(zoo, other, area))
    }

    invariant every other: Text {
      found_nowhere.has(other) == (names[..done].has(other) and terms.is_only_in(zoo, other, area))
    }

    proof lemmas.starts_decide_search(zoo, area)
    own_starts = starts(zoo, name)
    if not own_starts.has(area) { continue }
    if own_starts.any(start => start != area) {
      ruled_out.push(name)
    } else {
      found_nowhere.push(name)
    }
  }

  Search { ruled_out, found_nowhere }
}

// The dangerous animals that are missing, sorted by name.
pub fn dangerous_and_missing(zoo: Zoo) -> List<Text> {
  claim every name: Text {
    result.has(name) == (terms.is_dangerous(zoo, name) and terms.is_missing(zoo, name))
  }

  zoo.animals.all().to_list().filter_map(((name, animal)) => {
    if animal.is_dangerous and animal.is_missing { name } else { none }
  })
}

// The areas that open doors join to each area, kept so that many animals can share one search. Use
// it for just one zoo.
pub type Regions = Map<Text, Frozen<List<Text>>>

spec fn are_true(regions: Regions, zoo: Zoo) -> Bool {
  every start, areas in regions {
    every area: Text { areas.has(area) == reaches(zoo, start, area) }
  }
}

// Every area that this animal may be in, sorted by name.
pub fn list(zoo: Zoo, name: Str, edit regions: Regions) -> List<Text> {
  proved require are_true(regions, zoo)
  claim are_true(regions, zoo)
  claim every area: Text { result.has(area) == may_be_in(zoo, name, area) }

  var found = Set<Text>()
  own_starts = starts(zoo, name)
  for at, start in own_starts {
    invariant are_true(regions, zoo)
    invariant every area: Text {
      found.has(area) == any i in 0..at { reaches(zoo, own_starts[i], area) }
    }

    proof lemmas.shares_region(zoo)
    if not found.has(start) { found.extend(region(zoo, start, edit regions)) }
  }

  found.keys().sorted()
}

fn region(zoo: Zoo, start: Text, edit regions: Regions) -> Frozen<List<Text>> {
  proved require are_true(regions, zoo)
  claim are_true(regions, zoo)
  claim every area: Text { result.has(area) == reaches(zoo, start, area) }

  if regions.get(start) is some(known) { return known }
  areas = Frozen.of(walks.origins(zoo, [start]).keys())
  proof lemmas.shares_region(zoo)
  for area in areas {
    invariant are_true(regions, zoo)

    regions[area] = areas
  }

  areas
}
