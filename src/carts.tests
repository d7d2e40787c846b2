import json
import keys
import server/scenarios
import ./autumn { with_school }
import ./school { add_building, add_floor, hire, locate, principal, with_server }

with scenarios
with Keys, keys.KeyChecks = school.test_keys()

fn whereabouts(date: Str) -> (Text, Int) {
  reply = principal().get("/carts?on={date}")
  (reply.json_at("items.0.floor_id"), reply.int_at("items.0.laptops"))
}

test "a location holds from its date until the next, in whatever order they're recorded" {
  with_server(() => {
    building = add_building("Main")
    (ground, first) = (add_floor(building, "Ground"), add_floor(building, "First"))
    cart = school.add_cart("Red", ground, 30)

    tom = hire("tom", "technician")
    expect tom.put("/carts/{cart}/locations/2027-03-02", `{"floor_id":null,"laptops":0}`).status()
      == 200
    expect locate(cart, "2027-02-01", first, 24).status() == 200

    expect whereabouts("2026-12-31") == ("null", 0)
    expect whereabouts("2027-01-31") == ("{ground}", 30)
    expect whereabouts("2027-02-01") == ("{first}", 24)
    expect whereabouts("2027-03-02") == ("null", 0)
    expect hire("ann").get("/carts").int_at("items.0.floor_id") == first
    expect tom.get("/carts/{cart}/locations").text_at("items.1.since") == "2027-02-01"

    // A mistake can be corrected, or taken back.
    expect locate(cart, "2027-02-01", first, 25).status() == 200
    expect whereabouts("2027-02-01") == ("{first}", 25)
    expect tom.delete("/carts/{cart}/locations/2027-02-01").status() == 204
    expect whereabouts("2027-02-01") == ("{ground}", 30)
  })
}

test "a location needs a technician, a cart, a floor and a real date" {
  with_server(() => {
    floor = add_floor(add_building("Main"), "Ground")
    cart = school.add_cart("Red", floor, 30)

    ann = hire("ann")
    expect ann.post("/carts", `{"name":"Blue"}`).status() == 403
    expect ann.put("/carts/1/locations/2027-02-01", `{"floor_id":1,"laptops":1}`).status() == 403
    expect ann.delete("/carts/1/locations/2027-01-01").status() == 403

    expect principal().post("/carts", `{"name":"Red"}`).status() == 409
    expect principal().put("/carts/1/locations/2027-02-01", `{"laptops":1}`).status() == 400
    expect locate(9, "2027-02-01", floor, 30).status() == 404
    expect locate(cart, "2027-02-01", 9, 30).text_at("field") == "floor_id"
    expect locate(cart, "2027-02-01", floor, -1).status() == 400
    expect locate(cart, "0000-02-01", floor, 30).status() == 404
  })
}

test "the carts are listed a page at a time" {
  with_school([], [(autumn.first, 30), (autumn.first, 20), (autumn.second, 10)], () => {
    page = principal().get("/carts?limit=2")
    expect page.int_at("items.size") == 2
    expect [0, 1].map(i => page.text_at("items.{i}.name")) == ["Red", "Blue"]

    last = principal().get("/carts?limit=2&after={page.text_at("next")}")
    expect last.int_at("items.size") == 1 and last.text_at("items.0.name") == "Green"
    expect json.parse(last.body).at("next").opt_text() is none
  })
}

test "a cart's name has at most 100 characters, however many bytes they take" {
  (size, status) = each((100, 201), (101, 400))
  body = json.object().put("name", "é".repeat(size)).finish()
  with_server(() => { expect principal().post("/carts", body).status() == status })
}
