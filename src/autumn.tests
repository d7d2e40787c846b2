// The school that the reports' examples share, in the autumn of 2026, and ways to read its reports.
import server/scenarios { Reply }
import ./school { Entry, add_building, add_cart, add_floor, hire, log, principal, with_server }

// Main has the first three floors, and the Annex has Hall.
pub const ground = 1
pub const first = 2
pub const second = 3
pub const hall = 4

pub const red = 1
pub const blue = 2
pub const green = 3

// Monday and Wednesday are day A.
pub const monday: Str = "2026-09-07"
pub const tuesday: Str = "2026-09-08"
pub const wednesday: Str = "2026-09-09"
pub const four_days: Str = "from=2026-09-07&to=2026-09-10"

const periods: Str = `[{"name":"P1","starts":"09:00","ends":"10:00"},`
  + `{"name":"P2","starts":"10:00","ends":"11:00"},{"name":"P3","starts":"11:20","ends":"12:20"}]`

pub const usual_term: Str = """
  \{"name":"Autumn","first_day":"{monday}","last_day":"2026-12-18","timetable":\{"rotation":[
    \{"name":"A","periods":{periods}}, \{"name":"B","periods":{periods}}]}}
  """

// The floor and laptops of Red, Blue and Green, or of the first few.
pub type Carts = List<(Int, Int)>

const usual_carts: Carts = [(first, 30), (first, 20)]

pub fn on_first(sizes: [Int]) -> Carts { sizes.map(laptops => (first, laptops)) }

// Each lesson has a teacher of its own.
pub fn with_school(
  lessons: [Entry],
  carts: Carts = usual_carts,
  term: Str = usual_term,
  scene: fn(),
) {
  with_server(() => {
    main = add_building("Main")
    expect ["Ground", "First", "Second"].map(name => add_floor(main, name))
      == [ground, first, second]
    expect add_floor(add_building("Annex"), "Hall") == hall
    for i, (floor, laptops) in carts {
      expect add_cart(["Red", "Blue", "Green"][i], floor, laptops, since: "2026-09-01") == red + i
    }

    expect principal().post("/terms", term).status() == 201

    for i, lesson in lessons { expect log(hire("teacher{i}"), lesson).status() == 201 }

    scene()
  })
}

// Each of these lessons gets none, unless it's `served`.
pub fn in_p1(floor_id: Int, date: Str, wanted: Int) -> Entry { Entry { floor_id, date, wanted } }

pub fn in_p2(floor_id: Int, date: Str, wanted: Int) -> Entry {
  Entry { floor_id, date, wanted, starts: "10:00", ends: "11:00" }
}

pub fn in_break(floor_id: Int, date: Str, wanted: Int) -> Entry {
  Entry { floor_id, date, wanted, starts: "11:00", ends: "11:20" }
}

pub fn in_p3(floor_id: Int, date: Str, wanted: Int) -> Entry {
  Entry { floor_id, date, wanted, starts: "11:20", ends: "12:20" }
}

// The same lesson, but it gets all that it wants from the cart.
pub fn served(lesson: Entry, cart_id: Int = red) -> Entry {
  Entry { ..lesson, got: lesson.wanted, cart_id }
}

pub fn demand(query: Str = four_days) -> Reply { principal().get("/buildings/1/demand?{query}") }
pub fn moves(query: Str = four_days) -> Reply { principal().get("/buildings/1/moves?{query}") }
pub fn rota(query: Str = four_days) -> Reply { principal().get("/buildings/1/rota?{query}") }

// Each move, as in "30 from First and 10 from Second: 40 to Ground prevents 1".
pub fn moves_in_words() -> List<Text> {
  report = moves()
  List.filled_by(report.int_at("moves.size"), i => {
    move = "moves.{i}"
    sources = List.filled_by(report.int_at("{move}.from.size"), j => {
      "{report.int_at("{move}.from.{j}.laptops")} from {report.text_at("{move}.from.{j}.name")}"
    })

    to = "{report.int_at("{move}.to.laptops")} to {report.text_at("{move}.to.name")}"
    "{sources.join(" and ")}: {to} prevents {report.int_at("{move}.shortages_prevented")}"
  })
}

// The rota's dates, its shortages, those prevented and its trips.
pub fn totals(options: Str = "") -> List<Int> {
  report = rota("{four_days}{options}")
  ["dates", "shortages", "shortages_prevented", "trips"].map(name => report.int_at(name))
}

// Each row of the rota, as in "A P1, 2 offered: Red 30 to Ground and stays, Blue 20 to Ground".
pub fn rows(options: Str = "") -> List<Text> {
  report = rota("{four_days}{options}")
  List.filled_by(report.int_at("periods.size"), i => {
    row = "periods.{i}"
    carts = List.filled_by(report.int_at("{row}.carts.size"), j => {
      cart = "{row}.carts.{j}"
      (name, to) = (report.text_at("{cart}.name"), report.text_at("{cart}.to.name"))
      stays = if report.json_at("{cart}.stays") == "false" { "" } else { " and stays" }
      "{name} {report.int_at("{cart}.laptops")} to {to}{stays}"
    })

    (day, period) = (report.text_at("{row}.day"), report.text_at("{row}.period"))
    "{day} {period}, {report.int_at("{row}.carts_offered")} offered: {carts.join(", ")}"
  })
}
