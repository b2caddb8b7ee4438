// Adding, editing and listing areas, doors and animals.
import server/scenarios { anonymous }
import ../main { with_server }
import ./helpers {
  add_animal, animal_named, area_named, build_zoo, build_zoo_with_hatch, door_between, names_in,
  outcome, signed_in,
}

with scenarios

test "a supervisor edits the layout, and a keeper can only see it" {
  with_server(() => {
    build_zoo()
    (ann, sue) = (signed_in("ann"), signed_in("sue"))
    expect outcome(ann.put("/doors/gate", door_between("den", "hall"))) == "403 supervisors_only"
    expect outcome(ann.delete("/doors/gate")) == "403 supervisors_only"
    expect outcome(ann.delete("/areas/hall")) == "403 supervisors_only"
    expect outcome(sue.delete("/areas/hall")) == "409 area_in_use"
    expect sue.delete("/doors/gate").status() == 200
    expect sue.delete("/areas/hall").status() == 200

    zoo = ann.get("/zoo")
    expect zoo.int_at("areas.size") == 2 and area_named("yard").text_at("kind") == "yard"
    expect zoo.json_at("doors")
      == `[{"name":"slide","from":"den","to":"yard","open":false,"grants":[]}]`
    expect anonymous().get("/zoo").status() == 401
  })
}

test "keepers move animals, and supervisors add, mark and remove them" {
  with_server(() => {
    build_zoo()
    (ann, sue) = (signed_in("ann"), signed_in("sue"))
    (goat, harmless) = (`{"name":"goat","area":"yard","dangerous":false}`, `{"dangerous":false}`)
    expect outcome(ann.post("/animals", goat)) == "403 supervisors_only"
    expect outcome(ann.post("/animals/leo/mark", harmless)) == "403 supervisors_only"
    expect outcome(ann.delete("/animals/leo")) == "403 supervisors_only"
    expect sue.post("/animals", `{"name":"goat","area":"yard"}`).status() == 400

    expect ann.post("/animals/leo/move", `{"to":"yard"}`).status() == 200
    expect ann.get("/zoo").json_at("animals")
      == `[{"name":"leo","area":"yard","dangerous":true,"may_be_in":["yard"],"missing":false}]`
    expect sue.post("/animals/leo/mark", harmless).status() == 200
    expect animal_named("leo").json_at("dangerous") == "false"
    expect sue.delete("/animals/leo").status() == 200
    expect outcome(ann.post("/animals/leo/move", `{"to":"den"}`)) == "404 no_such_animal"
  })
}

test "GET /zoo lists the areas, the doors and the animals in order of their names" {
  with_server(() => {
    build_zoo_with_hatch()
    add_animal("nala", "den", dangerous: true)
    add_animal("dot", "yard", dangerous: false)
    zoo = signed_in(each("ann", "sue")).get("/zoo")
    expect names_in(zoo, "areas") == ["den", "hall", "yard"]
    expect names_in(zoo, "doors") == ["gate", "hatch", "slide"]
    expect names_in(zoo, "animals") == ["dot", "leo", "nala"]
  })
}
