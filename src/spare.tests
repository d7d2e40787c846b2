// Laptops that were out on loan or in repair aren't spare.
import keys
import server/scenarios { Reply }
import ./school { Entry, add_building, add_cart, add_floor, log, principal, with_server }

with scenarios
with Keys, keys.KeyChecks = school.test_keys()

const monday: Str = "2026-09-07"
const tuesday: Str = "2026-09-08"
const both_days: Str = "from=2026-09-07&to=2026-09-08"
const ground = 1
const first = 2
const hall = 3
const red = 1

// Main has Ground and First, and the Annex has Hall. The only cart, Red, has 30 laptops on First.
fn set_up_school() {
  (main, annex) = (add_building("Main"), add_building("Annex"))
  expect [add_floor(main, "Ground"), add_floor(main, "First"), add_floor(annex, "Hall")]
    == [ground, first, hall]
  expect add_cart("Red", first, 30, since: "2026-09-01") == red

  term = `{"name":"Autumn","first_day":"2026-09-07","last_day":"2026-12-18","timetable":`
    + `{"rotation":[{"name":"A","periods":[{"name":"P1","starts":"09:00","ends":"10:00"},`
    + `{"name":"P2","starts":"10:00","ends":"11:00"}]}]}}`
  expect principal().post("/terms", term).status() == 201
}

fn hold(lesson: Entry) { expect log(principal(), lesson).status() == 201 }

// In that school, a Ground lesson in Monday's P1 wants 10 and gets none.
fn with_ground_short(scene: fn()) {
  with_server(() => {
    set_up_school()
    hold(Entry { floor_id: ground, date: monday, wanted: 10 })
    scene()
  })
}

// A lesson in P1 that gets all that it wants from Red.
fn served(floor_id: Int, date: Str, laptops: Int) -> Entry {
  Entry { floor_id, date, wanted: laptops, got: laptops, cart_id: red }
}

fn demand(query: Str = both_days) -> Reply { principal().get("/buildings/1/demand?{query}") }
fn moves(query: Str = both_days) -> Reply { principal().get("/buildings/1/moves?{query}") }

// Overall, in P1 and in P2.
fn spare_on_first(query: Str = both_days) -> List<Int> {
  report = demand(query)
  ["overall", "periods.0", "periods.1"].map(row => report.int_at("{row}.floors.1.spare"))
}

fn dates() -> (Int, Int) { (demand().int_at("overall.dates"), moves().int_at("dates")) }
fn prevented_by_sharing() -> Int { demand().int_at("overall.sharing.shortages_prevented") }

const ten_to_ground: Str = `[{"to":{"floor_id":1,"name":"Ground","laptops":10},`
  + `"from":[{"floor_id":2,"name":"First","laptops":10}],"shortages_prevented":1}]`

test "no move takes laptops that a class in another building was using" {
  with_ground_short(() => {
    hold(served(hall, monday, 30))
    expect moves().body == `{"dates":1,"shortages":1,"spare":0,"shortages_prevented":0,"moves":[]}`
    expect spare_on_first() == [0, 0, 30] and prevented_by_sharing() == 0
    expect spare_on_first("{both_days}&day=A") == [0, 0, 30]

    // The loan is the borrower's demand, and not the lender's.
    (main, annex) = (demand(), principal().get("/buildings/2/demand?{both_days}"))
    expect main.int_at("overall.peak_demand") == 10 and main.int_at("overall.shortages") == 1
    expect annex.int_at("overall.peak_demand") == 30 and annex.int_at("overall.shortages") == 1
    expect main.json_at("overall.floors.1")
      == `{"floor_id":2,"name":"First","peak_demand":0,"peak_use":0,"shortages":0,`
        + `"worst_shortage":0,"spare":0,"lessons":0,"lessons_turned_away":0,"laptops_turned_away":0}`
  })
}

test "a loan is what the lesson got, and not what it wanted" {
  with_ground_short(() => {
    hold(Entry { ..served(hall, monday, 30), got: 20 })
    expect spare_on_first() == [10, 10, 30] and prevented_by_sharing() == 1
    expect moves().json_at("moves") == ten_to_ground
  })
}

test "a loan adds to a floor's own lesson only if that runs past the bell" {
  runs_over = each(false, true)
  with_ground_short(() => {
    hold(Entry { ..served(first, monday, 12), ends: if runs_over { "10:01" } else { "10:00" } })
    hold(Entry { ..served(hall, monday, 15), starts: "10:00", ends: "11:00" })
    if runs_over {
      expect spare_on_first() == [3, 18, 3] and moves().json_at("moves") == "[]"
    } else {
      expect spare_on_first() == [15, 18, 15] and moves().json_at("moves") == ten_to_ground
    }
  })
}

test "a date with only a loan is one of the lender's dates" {
  with_ground_short(() => {
    hold(served(hall, tuesday, 25))
    expect dates() == (2, 2) and spare_on_first() == [5, 5, 30] and prevented_by_sharing() == 1
    expect moves().json_at("moves") == "[]"
  })
}

test "a lesson that got none is no loan" {
  with_ground_short(() => {
    hold(Entry { ..served(hall, tuesday, 25), got: 0 })
    expect dates() == (1, 1) and spare_on_first() == [30, 30, 30]
    expect moves().json_at("moves") == ten_to_ground
  })
}

test "a cart that has moved to the other building lends nothing from its old floor" {
  with_ground_short(() => {
    expect school.locate(red, tuesday, hall, 30).status() == 200
    hold(served(hall, tuesday, 25))
    expect dates() == (1, 1) and spare_on_first() == [30, 30, 30]
    expect moves().json_at("moves") == ten_to_ground
  })
}

test "borrowing inside a building is no loan" {
  with_server(() => {
    set_up_school()
    hold(served(ground, monday, 10))
    expect demand().int_at("overall.floors.0.shortages") == 1 and spare_on_first() == [30, 30, 30]
    expect moves().json_at("moves") == ten_to_ground
  })
}

// Ground is short on Tuesday too, so that the carts' report has both dates.
fn with_two_dates(scene: fn()) {
  with_ground_short(() => {
    hold(Entry { floor_id: ground, date: tuesday, wanted: 10 })
    scene()
  })
}

fn spare_and_idle(cart: Int) -> (Int, Int) {
  report = principal().get("/carts/use?{both_days}")
  (report.int_at("carts.{cart - 1}.spare"), report.int_at("carts.{cart - 1}.dates_idle"))
}

test "a cart has none spare if all of its laptops were once in repair" {
  with_two_dates(() => {
    expect school.repair(red, 29, tuesday).status() == 201
    expect spare_and_idle(red) == (1, 2)
    expect school.repair(red, 1, tuesday).status() == 201
    expect spare_and_idle(red) == (0, 1)
  })
}

test "a cart's spare leaves out dates before it came or after it was retired, unless it lent some" {
  with_two_dates(() => {
    blue = add_cart("Blue", first, 20, since: tuesday)
    retired = `{"floor_id":null,"laptops":0}`
    expect principal().put("/carts/{red}/locations/{tuesday}", retired).status() == 200
    expect spare_and_idle(red) == (30, 1) and spare_and_idle(blue) == (20, 1)

    hold(served(first, tuesday, 1))
    expect spare_and_idle(red) == (0, 1)
  })
}
