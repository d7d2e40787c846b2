// The demand report, the moves and the carts' report, as a principal asks for them.
import keys
import server/scenarios { Reply }
import ./autumn {
  blue, demand, first, four_days, green, ground, hall, in_p1, in_p2, monday, moves, moves_in_words,
  in_p3, red, rows, second, served, totals, tuesday, wednesday, with_school,
}
import ./school { Entry, add_cart, hire, log, principal }

with scenarios
with Keys, keys.KeyChecks = school.test_keys()

// Ground has 30 laptops and First has 60, in two carts. Only day B has a P3, which is after lunch.
fn with_three_days(scene: fn()) {
  lessons: List<Entry> = [
    served(in_p1(ground, monday, 25)),
    in_p1(ground, monday, 20),
    served(in_p2(ground, monday, 30)),
    served(in_p1(first, tuesday, 28), blue),
    Entry { ..in_p1(ground, wednesday, 32), got: 30, cart_id: red },
  ]
  carts = [(ground, 30), (first, 30), (first, 30)]
  with_school(lessons, carts, school.term(monday, "2026-12-18"), scene)
}

fn period_peaks(report: Reply) -> Text {
  List
    .filled_by(report.int_at("periods.size"), i => {
      parts =
        ["day", "period", "starts", "peak_demand"].map(name => report.json_at("periods.{i}.{name}"))
      parts.join(" ").replace(`"`, "")
    })
    .join(", ")
}

test "the principal sees each floor's shortages and spare laptops, and what sharing would save" {
  with_three_days(() => {
    report = demand()
    expect report.json_at("overall.floors.0")
      == `{"floor_id":1,"name":"Ground","peak_demand":45,"peak_use":30,"shortages":2,`
        + `"worst_shortage":15,"spare":0,"lessons":4,"lessons_turned_away":2,"laptops_turned_away":22}`
    expect report.int_at("overall.floors.1.spare") == 32 and report.int_at("overall.dates") == 3
    expect report.int_at("overall.peak_demand") == 45 and report.int_at("overall.peak_use") == 30
    expect report.json_at("overall.sharing")
      == `{"sum_of_floor_peaks":73,"laptops_saved":28,"shortages_prevented":2}`
    expect period_peaks(report)
      == "A P1 09:00 45, A P2 10:00 30, B P1 09:00 28, B P2 10:00 0, B P3 13:00 0"
    expect report.int_at("periods.2.floors.0.spare") == 30
  })
}

// Ground's lessons in a period, how many of them were turned away, and by how many laptops.
fn turned_away(report: Reply, period: Int) -> List<Int> {
  ["lessons", "lessons_turned_away", "laptops_turned_away"].map(
    name => report.int_at("periods.{period}.floors.0.{name}")
  )
}

test "a lesson is in the next period only if it runs past the bell" {
  with_three_days(() => {
    expect turned_away(demand(), 0) == [3, 2, 22] and turned_away(demand(), 1) == [1, 0, 0]

    expect log(hire("cy"), Entry { ..in_p1(ground, monday, 4), ends: "10:01" }).status() == 201
    report = demand()
    expect turned_away(report, 0) == [4, 3, 26] and turned_away(report, 1) == [2, 1, 4]
    expect report.int_at("overall.floors.0.lessons") == 5
  })
}

test "a report follows repairs and moved carts, date by date" {
  with_three_days(() => {
    expect school.repair(red, 1, monday, tuesday).status() == 201
    expect school.locate(green, wednesday, ground, 30).status() == 200

    report = demand()
    expect report.int_at("periods.0.shortages") == 1 and report.int_at("periods.1.shortages") == 1
    expect report.int_at("overall.floors.0.worst_shortage") == 16
    expect report.int_at("overall.floors.1.spare") == 30
  })
}

test "a lesson outside the timetable counts, and one in another building doesn't" {
  with_three_days(() => {
    cy = hire("cy")
    _ = log(cy, Entry { ..in_p1(first, monday, 61), starts: "12:00", ends: "12:30" })
    _ = log(cy, in_p1(first, "2026-09-12", 70))
    _ = log(cy, in_p1(hall, monday, 500))

    // The 12th is a Saturday.
    report = demand("from={monday}&to=2026-09-13")
    expect report.int_at("overall.floors.1.shortages") == 2
    expect period_peaks(report)
      == "A P1 09:00 45, A P2 10:00 30, A null 11:00 61, "
        + "B P1 09:00 28, B P2 10:00 0, B P3 13:00 0, null null 00:00 70"
  })
}

test "a report covers the dates or the rotation day that's asked for" {
  with_three_days(() => {
    expect period_peaks(demand("{four_days}&day=A")) == "A P1 09:00 45, A P2 10:00 30"
    expect period_peaks(demand("from={wednesday}&to={wednesday}")) == "A P1 09:00 32, A P2 10:00 0"
    expect demand("from=9999-12-01&to=9999-12-31").int_at("overall.floors.1.spare") == 0

    for query in [
      "{four_days}&day=C",
      "from={tuesday}&to={monday}",
      "from=2025-08-07&to={monday}",
      "",
    ] {
      expect demand(query).status() == 400
    }

    expect principal().get("/buildings/9/demand?{four_days}").status() == 404
    expect hire("tom", "technician").get("/buildings/1/demand?{four_days}").status() == 403
  })
}

test "making the suggested move ends the shortages that it promised to" {
  with_three_days(() => {
    expect moves().body
      == `{"dates":3,"shortages":2,"spare":32,"shortages_prevented":2,"moves":[`
        + `{"to":{"floor_id":1,"name":"Ground","laptops":15},`
        + `"from":[{"floor_id":2,"name":"First","laptops":15}],"shortages_prevented":2}]}`
    expect hire("cy").get("/buildings/1/moves?{four_days}").status() == 403

    _ = school.locate(red, "2026-09-01", ground, 45)
    _ = school.locate(green, "2026-09-01", first, 15)
    expect demand().int_at("overall.shortages") == 0 and moves().int_at("moves.size") == 0
  })
}

test "a move draws first on the floor with the most spare, and on the lowest in a tie" {
  (on_second, sources) =
    each((30, "30 from First and 10 from Second"), (35, "35 from Second and 5 from First"))
  with_school([in_p1(ground, monday, 40)], [(first, 30), (second, on_second)], () => {
    expect moves_in_words() == ["{sources}: 40 to Ground prevents 1"]
  })
}

test "of two moves that help as much, the smaller is chosen, and then the one to the lowest floor" {
  (wanted, move) = each((10, "10 from First: 10 to Ground"), (9, "9 from First: 9 to Second"))
  with_school([in_p1(second, monday, wanted), in_p1(ground, monday, 10)], [(first, 10)], () => {
    expect moves_in_words() == ["{move} prevents 1"]
  })
}

test "once its term is deleted, a date has one row and at most one shortage for a floor" {
  with_school([in_p1(ground, monday, 25), in_p3(ground, monday, 25)], [(first, 30)], () => {
    expect demand().int_at("overall.floors.0.shortages") == 2
    expect principal().delete("/terms/1").status() == 204

    report = demand()
    expect period_peaks(report) == "null null 00:00 25"
    expect report.text_at("periods.0.ends") == "24:00" and report.int_at("periods.0.shortages") == 1
    expect moves_in_words() == ["25 from First: 25 to Ground prevents 1"]
    expect totals() == [1, 1, 0, 0] and rows().is_empty()
  })
}

// The report's dates, and Ground's shortages, worst shortage and spare laptops.
fn on_ground() -> List<Int> {
  report = demand()
  ["dates", "floors.0.shortages", "floors.0.worst_shortage", "floors.0.spare"].map(
    figure => report.int_at("overall.{figure}")
  )
}

test "a report follows a repair that's reopened, and a lesson that's corrected" {
  with_school([], [(ground, 30)], () => {
    ann = hire("ann")
    expect school.repair(red, 10, "2026-09-02", monday).status() == 201
    expect log(ann, in_p1(ground, monday, 25)).status() == 201
    expect on_ground() == [1, 0, 0, 5]

    expect principal().patch("/repairs/1", `{"back_on":null}`).status() == 200
    expect on_ground() == [1, 1, 5, 0]

    expect ann.delete("/lessons/1").status() == 204
    expect on_ground() == [0, 0, 0, 0]

    expect log(ann, in_p1(ground, monday, 18)).status() == 201
    expect on_ground() == [1, 0, 0, 2]
  })
}

// Its only period is in the afternoon, and it has a day A but no day B.
fn add_earlier_term() {
  term = `{"name":"Summer","first_day":"2026-08-10","last_day":"2026-08-21","timetable":`
    + `{"rotation":[{"name":"A","periods":[{"name":"Late","starts":"14:00","ends":"15:00"}]}]}}`
  expect principal().post("/terms", term).status() == 201
  for cart in [blue, green] {
    expect school.locate(cart, "2026-08-01", first, 30).status() == 200
  }

  // One lesson is on that term's last day, and one is in the holidays after it.
  cy = hire("cy")
  for (date, wanted) in [("2026-08-21", 50), ("2026-08-26", 55)] {
    entry = Entry { floor_id: first, date, starts: "14:00", ends: "15:00", wanted, cart_id: blue }
    expect log(cy, entry).status() == 201
  }
}

test "a report over two terms follows each one's timetable, and counts the holidays between" {
  with_three_days(() => {
    add_earlier_term()

    // These are the earlier term's last day and the later one's first.
    both = "from=2026-08-21&to={monday}"
    report = demand(both)
    expect period_peaks(report)
      == "A Late 14:00 50, A P1 09:00 45, A P2 10:00 30, null null 00:00 55"
    expect [0, 1, 3].map(i => report.json_at("periods.{i}.term_id")) == ["2", "1", "null"]
    expect report.int_at("overall.dates") == 3 and moves(both).int_at("spare") == 5

    expect period_peaks(demand("{both}&day=A")) == "A Late 14:00 50, A P1 09:00 45, A P2 10:00 30"
    expect moves("{both}&day=A").int_at("spare") == 10
    expect period_peaks(demand("from=2026-08-01&to=2026-09-30&day=B"))
      == "B P1 09:00 28, B P2 10:00 0, B P3 13:00 0"
  })
}

test "a floor that's busy on one day of the rotation can still lend on the other" {
  with_three_days(() => {
    _ = log(hire("cy"), in_p1(first, tuesday, 31))
    expect moves().int_at("moves.size") == 0
    expect moves("{four_days}&day=A").int_at("moves.0.to.laptops") == 15
  })
}

test "the principal sees each cart's peak, and which carts sat idle" {
  with_three_days(() => {
    expect school.repair(green, 30, wednesday).status() == 201

    // This borrows Blue from another floor, while it's also in use on its own.
    cy = hire("cy")
    _ = log(cy, Entry { ..in_p1(ground, tuesday, 10), got: 1, cart_id: blue })

    report = principal().get("/carts/use?{four_days}")
    expect report.int_at("carts.0.peak_use") == 30 and report.int_at("carts.0.spare") == 0
    expect report.json_at("carts.1")
      == `{"cart_id":2,"name":"Blue","peak_demand":38,"peak_use":29,`
        + `"lessons":2,"dates_used":1,"dates_idle":2,"spare":1}`
    expect report.json_at("carts.2")
      == `{"cart_id":3,"name":"Green","peak_demand":0,"peak_use":0,`
        + `"lessons":0,"dates_used":0,"dates_idle":2,"spare":0}`
    expect cy.get("/carts/use?{four_days}").status() == 403
  })
}

// Each cart's peak use, and on how many dates it was used and idle.
fn cart_use(query: Str) -> Text {
  report = principal().get("/carts/use?{query}")
  carts = List.filled_by(report.int_at("carts.size"), i => {
    ["peak_use", "dates_used", "dates_idle"].map(name => report.json_at("carts.{i}.{name}"))
  })

  carts.map(figures => figures.join(" ")).join(", ")
}

test "the carts' report covers the dates or the rotation day that's asked for" {
  with_three_days(() => {
    expect cart_use(four_days) == "30 2 1, 28 1 2, 0 0 3"
    expect cart_use("{four_days}&day=A") == "30 2 0, 0 0 2, 0 0 2"
    expect cart_use("{four_days}&day=B") == "0 0 1, 28 1 0, 0 0 1"
    expect cart_use("from={tuesday}&to={wednesday}") == "30 1 1, 28 1 1, 0 0 2"
    expect principal().get("/carts/use?{four_days}&day=C").text_at("field") == "day"
  })
}

// The only cart, Red, has 30 laptops. Nobody asks for it on either of the report's two dates.
fn with_two_dates(scene: fn()) {
  with_school([in_p1(ground, monday, 10), in_p1(ground, wednesday, 10)], [(first, 30)], scene)
}

fn spare_and_idle(cart: Int) -> (Int, Int) {
  report = principal().get("/carts/use?{four_days}")
  (report.int_at("carts.{cart - 1}.spare"), report.int_at("carts.{cart - 1}.dates_idle"))
}

test "a cart has none spare if all of its laptops were once in repair" {
  with_two_dates(() => {
    expect school.repair(red, 29, wednesday).status() == 201
    expect spare_and_idle(red) == (1, 2)
    expect school.repair(red, 1, wednesday).status() == 201
    expect spare_and_idle(red) == (0, 1)
  })
}

test "a cart's spare leaves out dates before it came or after it was retired, unless it lent some" {
  with_two_dates(() => {
    expect add_cart("Blue", first, 20, since: wednesday) == blue
    retired = `{"floor_id":null,"laptops":0}`
    expect principal().put("/carts/{red}/locations/{wednesday}", retired).status() == 200
    expect spare_and_idle(red) == (30, 1) and spare_and_idle(blue) == (20, 1)

    expect log(principal(), served(in_p1(first, wednesday, 1))).status() == 201
    expect spare_and_idle(red) == (0, 1)
  })
}
