// Reports still count, or else grants stop, when the disk is full or the server is busy.
import json
import random
import tasks
import server/scenarios { main_host, set_disk_fault, wait }
import ../main { with_server }
import ./helpers { be_granted, build_zoo, outcome, sight, signed_in }

with scenarios

// Unlike `set_disk_fault(:full)`, this leaves the store the room that it had set aside.
fn set_free_bytes(count: Int) { main_host().edit_disk(disk => disk.free_bytes = count) }

test "a full disk doesn't let a supervisor open a door on someone who has just checked in" {
  with_server(() => {
    build_zoo()
    set_free_bytes(0)
    entered = signed_in("ann").post("/areas/yard/check-in", "")
    expect outcome(signed_in("sue").post("/doors/slide/open", "")) == "409 unsafe"
    expect outcome(entered) == "200 recorded"
  })
}

// Sends each kind of report that can reveal danger, in each role that may, and then asks for a safe
// door in each role. Returns the statuses of the reports, and of the openings.
fn report_and_open() -> (List<Int>, List<Int>) {
  (ann, sue) = (signed_in("ann"), signed_in("sue"))
  reports = [ann, sue].flat_map(person => [
    person.post("/areas/hall/check-in", "").status(),
    person.post("/animals/leo/move", `{"to":"den"}`).status(),
    sight(person, "den", ["leo"]).status(),
  ])

  mark = sue.post("/animals/leo/mark", `{"dangerous":true}`).status()
  (reports + [mark], [ann, sue].map(person => person.post("/doors/slide/open", "").status()))
}

test "however little room is left, no door is granted while reports are turned away" {
  set_time_limit(5m)
  with_server(() => {
    build_zoo()
    set_free_bytes(0)
    var rng = random.new(1)
    loop {
      (reports, openings) = report_and_open()
      expect reports.all(status => status == 200) or openings == [507, 507]
      if reports.all(status => status == 507) { break }

      // These use up the room sooner, since their paths are logged and can't be compressed.
      for _ in 0..10 {
        door = List.filled_by(100, _ => rng.below(1 << 32).hex(8)).join("")
        _ = signed_in("bo").post("/doors/{door}/close", "")
      }
    }

    set_free_bytes(1 << 30)
    wait(1m)
    expect report_and_open() == ([200, 200, 200, 200, 200, 200, 200], [200, 200])
  })
}

test "no door is granted while the largest sighting is turned away" {
  set_time_limit(5m)
  free_bytes = each(0, 4_000, 16_000, 70_000, 200_000, 1_000_000)
  with_server(() => {
    build_zoo()
    (ann, sue) = (signed_in("ann"), signed_in("sue"))
    var rng = random.new(1)
    herd = List.filled_by(100, _ => List.filled_by(8, _ => rng.below(1 << 32).hex(8)).join(""))
    for name in herd {
      body = json.object().put("name", name).put("area", "den").put("dangerous", true).finish()
      expect sue.post("/animals", body).status() == 200
    }

    set_free_bytes(free_bytes)
    var turned_away = 0
    while turned_away < 3 {
      sighting = sight(ann, "den", herd).status()
      opening = ann.post("/doors/gate/open", "").status()
      if sighting == 200 { continue }
      expect (sighting, opening) == (507, 507)
      wait(50s)
      expect ann.post("/doors/gate/open", "").status() == 507
      turned_away += 1
    }

    set_free_bytes(1 << 30)
    wait(1m)
    expect outcome(sight(ann, "den", herd)) == "200 recorded"
    _ = be_granted(ann, "gate")
  })
}

// There are more of them than the 512 that the server runs at once, so some have to queue.
test "a busy server still records reports whose senders have hung up" {
  with_server(() => {
    build_zoo()
    ann = signed_in("ann").with_timeout(1s)
    set_disk_fault(:slow(2s))
    _ = tasks.map_index(600, 600, _ => ann.post("/animals/leo/move", `{"to":"yard"}`))
    set_disk_fault(:ok)
    wait(1m)
    expect signed_in("sue").get("/log").int_at("last") == 6 + 600
  })
}
