// These tests find each route by themselves, including any that's added later.
import json
import keys
import server/access_test { Customer }
import server/request_search
import server/scenarios { TestClient }
import ./school { Entry, add_building, add_cart, add_floor, hire, log, principal, with_server }

with scenarios
with Keys, keys.KeyChecks = school.test_keys()

const principal_routes: List<Text> = [
  "/accounts/*",
  "POST /buildings/*",
  "/buildings/:id/demand",
  "/buildings/:id/moves",
  "/buildings/:id/rota",
  "/carts/use",
  "POST PUT DELETE /terms/*",
]

const technician_routes: List<Text> = ["POST PUT DELETE /carts/*", "/repairs/*"]

fn log_lessons(teacher: TestClient, floor_id: Int, cart_id: Int) {
  for date in ["2027-02-01", "2027-02-02"] {
    _ = log(teacher, Entry { floor_id, date, wanted: 3, got: 1, cart_id })
  }

  _ = teacher.get("/lessons?after={teacher.get("/lessons?limit=1").text_at("next")}")
}

fn with_a_cart(scene: fn()) {
  with_server(() => {
    _ = add_cart("Red", add_floor(add_building("Main"), "Ground"), 2)
    scene()
  })
}

fn set_up_teacher(name: Str) -> Customer {
  teacher = hire(name)
  log_lessons(teacher, floor_id: 1, cart_id: 1)
  Customer { people: [teacher] }
}

test "each route keeps teachers' logs apart" {
  set_time_limit(5m)
  access_test.run(with_a_cart, set_up_teacher, [
    :shared_input("POST /lessons", "floor_id"),
    :shared_input("POST /lessons", "cart_id"),

    // These are the whole school's, and the next test tries them.
    :untested("/accounts/*"),
    :untested("/buildings/*"),
    :untested("/carts/*"),
    :untested("/repairs/*"),
    :untested("/terms/*"),
  ])
}

fn set_up_roles(name: Str) -> Customer {
  (technician, teacher) = (hire("{name}'s technician", "technician"), hire("{name}'s teacher"))
  building = add_building(name)
  floor_id = add_floor(building, "Ground")
  cart_id = add_cart(name, floor_id, 2)
  _ = add_cart("{name}'s spare", add_floor(building, "First"), 2)
  repair = json.object().put("cart_id", cart_id).put("laptops", 1).put("since", "2027-02-02")
  _ = technician.post("/repairs", repair.put("note", name).finish())

  // The term moves, which leaves its first dates free for the request to be sent again.
  new_year = school.term("2027-01-01", "2027-01-02")
  term = principal().post("/terms", new_year).int_at("id")
  closed = `"holidays":["2027-01-01"],"cancelled":["2027-01-02"],"rotation"`
  _ = principal().put("/terms/{term}", new_year.replace(`"rotation"`, closed))
  _ = principal().put("/terms/{term}", school.term("2027-02-0{building}", "2027-02-0{building}"))

  log_lessons(teacher, floor_id, cart_id)
  reports = ["demand", "moves", "rota"].map(kind => "/buildings/{building}/{kind}")
  for report in reports + ["/carts/use"] {
    expect principal().get("{report}?from=2027-02-01&to=2027-02-28").status() == 200
  }

  Customer {
    people: [hire(name, "principal"), technician, teacher],
    refused: principal_routes.map(route => (technician, route))
      + (principal_routes + technician_routes).map(route => (teacher, route)),
  }
}

test "each route refuses the roles below its own" {
  set_time_limit(5m)
  access_test.run(with_server, set_up_roles, [:shared("/*")])
}

test "no request makes the server panic or answer 500" (seed: request_search.Seed) {
  set_time_limit(5m)
  request_search.run(with_server, seed, set_up_roles)
}
