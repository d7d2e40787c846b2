import keys
import server/scenarios
import ./school { hire, principal, with_server }

with scenarios
with Keys, keys.KeyChecks = school.test_keys()

test "the principal adds buildings and floors, and everyone can list them" {
  with_server(() => {
    (main, annex) = (school.add_building("Main"), school.add_building("Annex"))
    _ = school.add_floor(main, "Ground")
    _ = school.add_floor(annex, "Ground")

    ann = hire("ann")
    expect ann.get("/buildings").int_at("items.size") == 2
    expect ann.get("/buildings/{annex}/floors").json_at("items") == `[{"id":2,"name":"Ground"}]`
    expect ann.post("/buildings", `{"name":"Gym"}`).status() == 403
    expect ann.post("/buildings/{main}/floors", `{"name":"Roof"}`).status() == 403
  })
}

test "a name is used once, and a floor needs a building" {
  with_server(() => {
    _ = school.add_floor(school.add_building("Main"), "Ground")
    expect principal().post("/buildings", `{"name":"Main"}`).text_at("code") == "name_taken"
    expect principal().post("/buildings/1/floors", `{"name":"Ground"}`).status() == 409
    expect principal().post("/buildings/9/floors", `{"name":"Ground"}`).status() == 404
    expect principal().get("/buildings/9/floors").status() == 404
  })
}
