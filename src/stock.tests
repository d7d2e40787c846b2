// The proofs start from the working laptops that SQL counts, so this compares those with a model.
import json
import keys
import server/scenarios
import ./school { Entry, add_building, add_cart, add_floor, log, principal, with_server }

with scenarios
with Keys, keys.KeyChecks = school.test_keys()

// These are few, so that steps often meet. A day is one of February's, and floor 0 is storage.
type DayNumber = Int where 1 <= it <= 4
type CartId = Int where 1 <= it <= 2
type FloorId = Int where 0 <= it <= 2
type Few = Int where 1 <= it <= 4

data Place { cart: CartId, since: DayNumber, floor: FloorId, laptops: Few }
data Away { cart: CartId, since: DayNumber, days: Few?, laptops: Few }

type Step = locate(Place) | undo_location | repair(Away) | extend_repair(Few?) | undo_repair
type Steps = List<Step> where it.size <= 12

fn date(day: Int) -> Text { "2027-02-0{day}" }
fn Away.back_on(self) -> Text? { @days.map(days => date(@since + days)) }

// Each cart starts with three laptops, on the floor that has its number.
data Model { places: List<Place> = [], repairs: List<(Int, Away)> = [] }

fn Model.place(self, cart: CartId, day: Int) -> Place {
  earlier = @places.filter(place => place.cart == cart and place.since <= day)
  earlier.max_by(place => place.since) else Place { cart, since: 1, floor: cart, laptops: 3 }
}

fn Model.working(self, cart: CartId, day: Int) -> Int {
  var working: Int = @place(cart, day).laptops
  for (_, away) in @repairs {
    is_back = away.days is some(days) and away.since + days <= day
    if away.cart == cart and away.since <= day and not is_back { working -= away.laptops }
  }

  working
}

fn Model.is_possible(self) -> Bool {
  every cart in 1..=2 {
    every day in 1..=8 { @working(cart, day) >= 0 }
  }
}

// Takes the step in the model and on the server, and returns the server's status.
fn Model.try_step(edit self, step: Step) -> Int? {
  match step {
    :locate(place) => {
      @places.retain(other => (other.cart, other.since) != (place.cart, place.since))
      @places.push(place)
      floor = if place.floor == 0 { "null" } else { "{place.floor}" }
      body = "\{\"floor_id\":{floor},\"laptops\":{place.laptops}}"
      principal().put("/carts/{place.cart}/locations/{date(place.since)}", body).status()
    }
    :undo_location => {
      place = try @places.pop()
      principal().delete("/carts/{place.cart}/locations/{date(place.since)}").status()
    }
    :repair(away) => {
      reply = school.repair(away.cart, away.laptops, date(away.since), away.back_on())
      @repairs.push((if reply.status() == 201 { reply.int_at("id") } else { 0 }, away))
      reply.status()
    }
    :extend_repair(days) => {
      (id, before) = try @repairs.pop()
      away = Away { ..before, days }
      @repairs.push((id, away))
      back_on = if away.back_on() is some(day) { json.quote(day) } else { "null" }
      principal().patch("/repairs/{id}", "\{\"back_on\":{back_on}}").status()
    }
    :undo_repair => principal().delete("/repairs/{(try @repairs.pop()).0}").status()
  }
}

fn expect_same_laptops(model: Model, day: Int) {
  carts = principal().get("/carts?on={date(day)}")
  report = principal().get("/buildings/1/demand?from={date(day)}&to={date(day)}")
  for id in 1..=2 {
    expect carts.int_at("items.{id - 1}.working") == model.working(id, day)

    here = [CartId(1), 2].filter(cart => model.place(cart, day).floor == id)
    expect 100 - report.int_at("overall.floors.{id - 1}.worst_shortage")
      == here.sum(cart => model.working(cart, day))
  }
}

fn compare_with_model(steps: [Step]) {
  with_server(() => {
    // Each floor wants 100 on each date, so its shortage tells how many it had.
    building = add_building("Main")
    for name in ["Ground", "First"] {
      floor_id = add_floor(building, name)
      cart_id = add_cart(name, floor_id, 3)
      for day in 1..=5 {
        _ = log(principal(), Entry { floor_id, cart_id, date: date(day), wanted: 100 })
      }
    }

    var model = Model {}
    for step in steps {
      var changed = copy model
      status = changed.try_step(step) else continue
      if changed.is_possible() {
        expect status is 200..=204
        model = changed
      } else {
        expect status == 409
      }
    }

    for day in 1..=5 { expect_same_laptops(model, day) }

    // No lesson got any, so a cart can spare what it had on its worst date.
    use = principal().get("/carts/use?from={date(1)}&to={date(5)}")
    for cart in 1..=2 {
      fewest = [1, 2, 3, 4, 5].map(day => model.working(cart, day)).min()
      expect use.int_at("carts.{cart - 1}.spare") == fewest
    }
  })
}

test "a floor has just the laptops of its carts that aren't away for repair" (steps: Steps) {
  set_time_limit(120s)
  compare_with_model(steps)
}

// A quick run of the test above tries too few steps to be sure of a repair.
test "a cart's repairs follow it to another floor, and into storage" {
  compare_with_model([
    :repair(Away { cart: 1, since: 1, days: none, laptops: 1 }),
    :repair(Away { cart: 1, since: 2, days: 2, laptops: 2 }),
    :locate(Place { cart: 1, since: 3, floor: 2, laptops: 4 }),
    :locate(Place { cart: 2, since: 4, floor: 0, laptops: 3 }),
    :extend_repair(3),
    :locate(Place { cart: 1, since: 4, floor: 1, laptops: 2 }),
  ])
}
