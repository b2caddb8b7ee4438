// The zoo as clients see it.
import json { Json }
import ./whereabouts
import ./zoo { Grant, Kind, Zoo }

pub data ZooView is Json { areas: List<AreaView>, doors: List<DoorView>, animals: List<AnimalView> }
pub data AreaView { name: Text, kind: Kind, people: List<Text>, check_ins: List<CheckInView> }
pub data CheckInView { number: Int, by: Text }
pub data DoorView { name: Text, from: Text, to: Text, open: Bool, grants: List<Grant> }

pub data AnimalView {
  name: Text,
  area: Text,
  dangerous: Bool,
  may_be_in: List<Text>,
  missing: Bool,
}

pub fn of_zoo(zoo: Zoo) -> ZooView {
  var regions: whereabouts.Regions = Map()
  ZooView {
    areas: zoo.areas.all().to_list().map(((name, area)) => {
      people = area.check_ins.keys()
      check_ins = people.sorted().map(by => CheckInView { number: area.check_ins[by], by })
      AreaView { name, kind: area.kind, people, check_ins }
    }),
    doors: zoo.doors.all().to_list().map(((name, door)) => {
      DoorView { name, from: door.from, to: door.to, open: door.is_open(), grants: door.grants }
    }),
    animals: zoo.animals.all().to_list().map(((name, animal)) => {
      may_be_in = whereabouts.list(zoo, name, edit regions)
      AnimalView {
        name,
        area: animal.area,
        dangerous: animal.is_dangerous,
        may_be_in,
        missing: animal.is_missing,
      }
    }),
  }
}
