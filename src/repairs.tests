import json
import keys
import tasks
import server/scenarios
import ./school { add_building, add_cart, add_floor, hire, locate, principal, repair, with_server }

with scenarios
with Keys, keys.KeyChecks = school.test_keys()

fn cart_of_ten() -> Int {
  add_cart("Red", add_floor(add_building("Main"), "Ground"), 10)
}

fn working_on(date: Str) -> Int {
  principal().get("/carts?on={date}").int_at("items.0.working")
}

test "laptops don't work from the day that they leave until the day that they're back" {
  with_server(() => {
    cart = cart_of_ten()
    expect repair(cart, 3, "2027-02-02", "2027-02-04").status() == 201
    open = repair(cart, 1, "2027-02-03").int_at("id")
    expect ["01", "02", "03", "04", "28"].map(day => working_on("2027-02-{day}"))
      == [10, 7, 6, 9, 9]

    tom = hire("tom", "technician")
    expect tom.get("/repairs?open=true&cart_id={cart}").int_at("items.0.id") == open
    expect tom.patch("/repairs/{open}", `{"back_on":"2027-02-28"}`).int_at("laptops") == 1
    expect working_on("2027-02-27") == 9 and working_on("2027-02-28") == 10
    expect tom.get("/repairs?open=true").int_at("items.size") == 0

    expect tom.delete("/repairs/{open}").status() == 204
    expect working_on("2027-02-27") == 10
  })
}

test "a cart never has more laptops in repair than it holds" {
  with_server(() => {
    cart = cart_of_ten()
    expect repair(cart, 6, "2027-02-10", "2027-02-20").status() == 201
    expect repair(cart, 5, "2027-02-01").status() == 409
    expect repair(cart, 1, "2026-12-31", "2027-01-02").status() == 409
    expect repair(cart, 10, "2027-02-01", "2027-02-10").status() == 201
    expect principal().patch("/repairs/1", `{"since":"2027-02-09"}`).status() == 409
    expect locate(cart, "2027-02-19", 1, 5).status() == 409
    expect locate(cart, "2027-02-20", 1, 5).status() == 200
    expect principal().delete("/carts/{cart}/locations/2027-01-01").status() == 409
  })
}

test "two technicians can't send away the same laptops at once" {
  with_server(() => {
    cart = cart_of_ten()
    statuses = tasks.map_index(2, _ => repair(cart, 6, "2027-02-01").status())
    expect statuses.sorted() == [201, 409] and working_on("2027-02-01") == 4
  })
}

test "a repair needs a technician, a cart, and dates in order" {
  with_server(() => {
    cart = cart_of_ten()
    expect hire("ann").post("/repairs", `{"cart_id":1,"laptops":1,"since":"2027-02-01"}`).status()
      == 403
    expect repair(9, 1, "2027-02-01").text_at("field") == "cart_id"
    expect repair(cart, 0, "2027-02-01").status() == 400
    expect repair(cart, 1, "2027-02-01", "2027-02-01").text_at("field") == "back_on"
    expect repair(cart, 1, "2027-02-01").status() == 201
    expect principal().patch("/repairs/1", `{"back_on":"2027-01-31"}`).status() == 400
  })
}

test "a cart can't shrink while its laptops are being sent away" {
  with_server(() => {
    cart = cart_of_ten()
    statuses = tasks.map_index(2, i => if i == 0 {
      repair(cart, 6, "2027-02-01").status()
    } else {
      locate(cart, "2027-02-01", 1, 5).status()
    })

    expect (statuses[0], statuses[1], working_on("2027-02-01")) is (201, 409, 4) | (409, 200, 5)
  })
}

test "a repair's note has at most 2,000 characters" {
  (size, status) = each((2000, 201), (2001, 400))
  with_server(() => {
    body = json.object().put("cart_id", cart_of_ten()).put("laptops", 1).put("since", "2027-02-01")
    expect principal().post("/repairs", body.put("note", "é".repeat(size)).finish()).status()
      == status
  })
}
