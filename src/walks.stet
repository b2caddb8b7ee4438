// Walks through open doors.
import ./lemmas
import ./paths { joins, reaches }
import ./zoo { Zoo }

// Maps each area that open doors join to any of `starts` to the nearest of those.
pub fn origins(zoo: Zoo, starts: [Text]) -> Map<Text, Text> {
  claim every area, origin in result { starts.has(origin) and reaches(zoo, origin, area) }
  claim every start in starts { result.get(start) == start }
  claim every start in starts {
    every area: Text {
      if reaches(zoo, start, area) { result.has(area) }
    }
  }

  var found = Map<Text, Text>(), queue = List<Text>()
  for at, start in starts {
    invariant queue == starts[..at]
    invariant every area: Text { found.has(area) == queue.has(area) }
    invariant every area, origin in found { origin == area and reaches(zoo, origin, area) }

    proof lemmas.reaches_itself(zoo, start)
    found[start] = start
    queue.push(start)
  }

  var done = 0
  while done < queue.size {
    invariant 0 <= done <= queue.size
    invariant every area: Text { found.has(area) == queue.has(area) }
    invariant every area, origin in found { starts.has(origin) and reaches(zoo, origin, area) }

    invariant every start in starts { found.get(start) == start }
    invariant every i in 0..done {
      every b: Text {
        if joins(zoo, queue[i], b) { found.has(b) }
      }
    }

    area = copy queue[done]
    origin = copy found[area]
    beside = neighbors(zoo, area)
    for at, next in beside {
      invariant done < queue.size and queue[done] == area
      invariant every a: Text { found.has(a) == queue.has(a) }
      invariant every a, o in found { starts.has(o) and reaches(zoo, o, a) }
      invariant every start in starts { found.get(start) == start }
      invariant every i in 0..done {
        every b: Text {
          if joins(zoo, queue[i], b) { found.has(b) }
        }
      }

      invariant every i in 0..at { found.has(beside[i]) }

      if found.has(next) { continue }
      proof lemmas.reaches_next(zoo, origin, area, next)
      found[next] = origin
      queue.push(next)
    }

    done += 1
  }

  proof lemmas.stays_in(zoo, found)
  found
}

// The areas that are one open door away.
pub fn neighbors(zoo: Zoo, area: Str) -> List<Text> {
  claim every other in result { joins(zoo, area, other) }
  claim every other: Text {
    if joins(zoo, area, other) { result.has(other) }
  }

  doors = zoo.doors.all_with_key(it => it.area, area).to_list()

  prove every name: Text {
    if zoo.doors.row(name) is some(door) and (door.from == area or door.to == area) {
      doors.has((name, door))
    }
  }

  var found = List<Text>()
  for at, (_, door) in doors {
    invariant every i in 0..at {
      if doors[i].1.is_open() {
        found.has(if doors[i].1.from == area { doors[i].1.to } else { doors[i].1.from })
      }
    }

    if door.is_open() {
      found.push(if door.from == area { door.to } else { door.from })
    }
  }

  found
}
