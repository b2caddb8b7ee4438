// Checking in and out, and the numbers of check-ins.
import tasks
import server/scenarios { power_loss, start }
import ../main { with_server, with_tokens }
import ./helpers {
  AreaName, Person, area_named, be_granted, build_zoo, build_zoo_with_hatch, check_in, check_out,
  check_out_body, expect_malformed, outcome, row_named, signed_in, token_of,
}

with scenarios

test "people check themselves in and out, and a supervisor can check anyone out" {
  with_server(() => {
    build_zoo()
    (ann, bo, sue) = (signed_in("ann"), signed_in("bo"), signed_in("sue"))
    for person in [ann, bo, sue] {
      expect person.post("/areas/hall/check-in", "").status() == 200
    }

    expect area_named("hall").json_at("people") == `["ann","bo","sue"]`

    expect check_out(ann, "hall", 7).status() == 200
    expect outcome(check_out(ann, "hall", 7)) == "409 not_checked_in"
    expect outcome(ann.delete("/areas/hall/people/bo")) == "403 supervisors_only"
    expect sue.delete("/areas/hall/people/bo").status() == 200
    expect area_named("hall").json_at("people") == `["sue"]`
  })
}

test "a supervisor can check someone out, whatever their name is" {
  (name, in_path) = each(
    ("vet/ann", "vet%2Fann"),
    ("Ann Lee?", "Ann%20Lee%3F"),
    ("zoë%", "zo%C3%AB%25"),
    ("vet\\ann", "vet%5Cann"),
    ("a//b.", "a%2F%2Fb."),
    ("a.;b", "a.%3Bb"),
    ("%2E", "%252E"),
    ("/", "%2F"),
  )

  settings = ["KEEPER_TOKENS={name}:{token_of("ann")}", "SUPERVISOR_TOKENS=sue:{token_of("sue")}"]
  with_tokens(settings, () => {
    build_zoo()
    expect signed_in("ann").post("/areas/hall/check-in", "").text_at("by") == name
    in_query = in_path.replace("%20", "+")
    expect signed_in("ann").post("/areas/hall/check-in?person={in_query}", "").status() == 200
    expect signed_in("sue").delete("/areas/hall/people/{in_path}").status() == 200
    expect area_named("hall").json_at("people") == "[]"
  })
}

test "a late check-out doesn't cancel a newer check-in" {
  with_server(() => {
    build_zoo_with_hatch()
    (ann, bo) = (signed_in("ann"), signed_in("bo"))
    expect check_in(ann, "yard") == 8 and check_in(ann, "yard") == 9

    // A handset that hasn't been updated still checks out with no number, which could be as late.
    expect_malformed(ann.post("/areas/yard/check-out", ""))
    expect outcome(bo.post("/doors/slide/open", "")) == "409 unsafe"

    expect outcome(check_out(ann, "yard", 8)) == "409 no_such_check_in"
    start([])
    expect area_named("yard").body
      == `{"name":"yard","kind":"yard","people":["ann"],"check_ins":[{"number":9,"by":"ann"}]}`

    expect outcome(bo.post("/doors/slide/open", "")) == "409 unsafe"

    left = check_out(ann, "yard", 9)
    expect outcome(left) == "200 recorded"
    expect left.json_at("request") == `{"action":"check_out","area":"yard","check_in":9}`
    expect outcome(check_out(ann, "yard", 9)) == "409 not_checked_in"
    _ = be_granted(bo, "slide")
  })
}

test "if a check-out races a new check-in, its sender stays checked in" {
  with_server(() => {
    build_zoo()
    ann = signed_in("ann")
    first = check_in(ann, "yard")
    (_, second) = simulate(
      only: [],
      () => tasks.all(() => check_out(ann, "yard", first), () => check_in(ann, "yard")),
    )

    expect area_named("yard").int_at("check_ins.0.number") == second
  })
}

// A check-out names one of the latest check-ins' numbers, or none. So it may be of one that has
// been replaced or has ended, of another area's, or of someone else's.
type PresenceStep =
  | enter(Person, AreaName)
  | leave(Person, AreaName, back: Recent?)
  | be_removed(Person, AreaName)
  | lose_power

type Recent = Int where 0 <= it < 4

test "whatever arrives, I'm checked in until I name my latest check-in or a supervisor removes me" (
  rounds: [(Person, AreaName, Recent?, PresenceStep); 8],
) {
  // A drawn check-out is seldom from where its sender is, so each round has one that is.
  steps = rounds.flat_map(((person, area, back, step)) => {
    [PresenceStep.enter(person, area), :leave(person, area, back), step]
  })

  set_time_limit(120s)
  with_server(() => {
    build_zoo()
    var latest = Map<(AreaName, Person), Int>(), answered: List<Int> = [0]
    for step in steps {
      match step {
        :enter(person, area) => {
          number = check_in(signed_in(person.name), area.name)
          answered.push(number)
          latest[(area, person)] = number
        }
        :leave(person, area, back) => {
          named = back.map(count => answered.reversed()[count % answered.size])
          _ = signed_in(person.name)
            .post("/areas/{area}/check-out", named.map(n => check_out_body(n)) else "")
          latest.retain((key, number) => key != (area, person) or number != named)
        }
        :be_removed(person, area) => {
          _ = signed_in("sue").delete("/areas/{area}/people/{person}")
          latest.retain((key, _) => key != (area, person))
        }
        :lose_power => {
          power_loss()
          start([])
        }
      }

      zoo = signed_in("cat").get("/zoo")
      for area in AreaName.all {
        people = row_named(zoo, "areas", area.name).json_at("people")
        for person in Person.all {
          expect people.contains(person.name) == latest.has((area, person))
        }
      }
    }
  })
}

test "check-ins outlast an edit of their area, and a refused attempt to check someone out" {
  with_server(() => {
    build_zoo_with_hatch()
    (ann, bo, sue) = (signed_in("ann"), signed_in("bo"), signed_in("sue"))
    expect [bo, ann, bo].map(person => check_in(person, "hall")) == [8, 9, 10]
    expect outcome(sue.put("/areas/hall", `{"kind":"yard"}`)) == "200 recorded"
    hall = `{"name":"hall","kind":"yard","people":["bo","ann"],`
      + `"check_ins":[{"number":9,"by":"ann"},{"number":10,"by":"bo"}]}`

    expect area_named("hall").body == hall
    expect outcome(sue.delete("/areas/pond/people/bo")) == "404 no_such_area"
    expect outcome(sue.delete("/areas/yard/people/bo")) == "409 not_checked_in"
    expect outcome(ann.delete("/areas/hall/people/ann")) == "403 supervisors_only"
    expect area_named("hall").body == hall
  })
}
