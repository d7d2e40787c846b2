// Helpers for the tests that run the real server beside an empty database, on a simulated network
// and clock. The clock starts on Monday 2027-03-01.
import json { Json }
import keys { FakeKeys }
import server/db { Schema }
import server/scenarios { Reply, TestClient, as_user }
import server/test_db
import ./database
import ./main

const admin_token: Str = "the admin's token for tests"

// The test database accepts any client, so its password is empty.
pub fn test_keys() -> FakeKeys {
  FakeKeys.with_keys([("DATABASE_URL", "".bytes), ("ADMIN_TOKEN", admin_token.bytes)])
}

pub fn with_server(scene: fn()) { test_db.run(main.main, database.Migrations.steps, scene) }

pub fn with_token(name: Str, token: Str) -> TestClient {
  as_user(name).with_header("authorization", "Bearer {token}")
}

pub fn principal() -> TestClient { with_token("admin", admin_token) }

pub fn hire(name: Str, role: Str = "teacher") -> TestClient {
  body = json.object().put("name", name).put("role", role).finish()
  id = principal().post("/accounts", body).int_at("id")
  with_token(name, principal().post("/accounts/{id}/token", "").text_at("token"))
}

fn named(name: Str) -> Text { json.object().put("name", name).finish() }

pub fn add_building(name: Str) -> Int { principal().post("/buildings", named(name)).int_at("id") }

pub fn add_floor(building: Int, name: Str) -> Int {
  principal().post("/buildings/{building}/floors", named(name)).int_at("id")
}

pub fn locate(cart: Int, since: Str, floor: Int, laptops: Int) -> Reply {
  body = json.object().put("floor_id", floor).put("laptops", laptops).finish()
  principal().put("/carts/{cart}/locations/{since}", body)
}

pub fn add_cart(name: Str, floor: Int, laptops: Int, since: Str = "2027-01-01") -> Int {
  cart = principal().post("/carts", named(name)).int_at("id")
  expect locate(cart, since, floor, laptops).status() == 200
  cart
}

pub fn repair(cart: Int, laptops: Int, since: Str, back_on: Text? = none) -> Reply {
  body = json.object().put("cart_id", cart).put("laptops", laptops).put("since", since)
  principal().post("/repairs", body.put("back_on", back_on).finish())
}

// A lesson to log. By default it's turned away.
pub data Entry is Json {
  floor_id: Int,
  date: Text = "2027-02-01",
  starts: Text = "09:00",
  ends: Text = "10:00",
  wanted: Int,
  got: Int = 0,
  cart_id: Int? = none,
}

pub fn log(teacher: TestClient, entry: Entry) -> Reply {
  teacher.post("/lessons", json.encode(entry))
}

// A term with days A and B. Both have periods at 09:00 and 10:00, and B has another after lunch.
pub fn term(first_day: Str, last_day: Str) -> Text {
  morning =
    `{"name":"P1","starts":"09:00","ends":"10:00"},{"name":"P2","starts":"10:00","ends":"11:00"}`
  afternoon = `{"name":"P3","starts":"13:00","ends":"14:00"}`
  """
    \{"name":"Spring","first_day":"{first_day}","last_day":"{last_day}","timetable":\{"rotation":[
      \{"name":"A","periods":[{morning}]}, \{"name":"B","periods":[{morning},{afternoon}]}]}}
    """
}
