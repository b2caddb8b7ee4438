// Works out where each animal may be.
//
// An animal's list isn't saved. It's all that open doors join to one of the animal's *starts*: the
// area where it was last recorded, and those where a closing may have left it since. So a grant
// lengthens lists without writing to them, and a move or a mark is a small change however many
// doors are open, which can still be saved when the disk is full.
import ./interlock
import ./zoo { Zoo }

pub fn starts(zoo: Zoo, name: Str) -> List<Text> {
  animal = zoo.animals.get(name) else return []
  (zoo.left_in.get(name) else []) + [animal.area]
}

// The areas that open doors join to each area, kept so that many animals can share one search. Use
// it for just one zoo.
pub type Regions = Map<Text, Frozen<List<Text>>>

// Every area that this animal may be in, sorted by name.
pub fn list(zoo: Zoo, name: Str, edit regions: Regions) -> List<Text> {
  var found = Set<Text>()
  for start in starts(zoo, name) {
    if not found.has(start) { found.extend(region(zoo, start, edit regions)) }
  }

  found.keys().sorted()
}

fn region(zoo: Zoo, start: Text, edit regions: Regions) -> Frozen<List<Text>> {
  if regions.get(start) is some(known) { return known }
  areas = Frozen.of(interlock.origins(zoo, [start]).keys())
  for area in areas { regions[area] = areas }
  areas
}
