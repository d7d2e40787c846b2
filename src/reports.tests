import keys
import server/scenarios { Reply }
import ./school { Entry, add_building, add_cart, add_floor, hire, log, principal, with_server }

with scenarios
with Keys, keys.KeyChecks = school.test_keys()

const february: Str = "from=2027-02-01&to=2027-02-28"
const ground = 1
const first = 2

// Ground has 30 laptops and First has 60, in two carts. February 1 and 3 are day A, and 2 is day B.
fn set_up_school() {
  main = add_building("Main")
  expect (add_floor(main, "Ground"), add_floor(main, "First")) == (ground, first)
  (red, blue) = (add_cart("Red", ground, 30), add_cart("Blue", first, 30))
  _ = add_cart("Green", first, 30)
  expect principal().post("/terms", school.term("2027-02-01", "2027-02-26")).status() == 201

  (ann, bo) = (hire("ann"), hire("bo"))
  for (teacher, entry) in [
    (ann, Entry { floor_id: ground, wanted: 25, got: 25, cart_id: red }),
    (bo, Entry { floor_id: ground, wanted: 20 }),
    (
      ann,
      Entry { floor_id: ground, starts: "10:00", ends: "11:00", wanted: 30, got: 30, cart_id: red },
    ),
    (ann, Entry { floor_id: first, date: "2027-02-02", wanted: 28, got: 28, cart_id: blue }),
    (bo, Entry { floor_id: ground, date: "2027-02-03", wanted: 32, got: 30, cart_id: red }),
  ] {
    expect log(teacher, entry).status() == 201
  }
}

fn demand(query: Str = february) -> Reply { principal().get("/buildings/1/demand?{query}") }

fn period_peaks(report: Reply) -> Text {
  List
    .filled_by(report.int_at("periods.size"), i => {
      parts =
        ["day", "period", "starts", "peak_demand"].map(name => report.json_at("periods.{i}.{name}"))
      parts.join(" ").replace(`"`, "")
    })
    .join(", ")
}

test "the principal sees each floor's shortages and spare laptops, and what sharing would save" {
  with_server(() => {
    set_up_school()
    report = demand()
    expect report.json_at("overall.floors.0")
      == `{"floor_id":1,"name":"Ground","peak_demand":45,"peak_use":30,"shortages":2,`
        + `"worst_shortage":15,"spare":0,"lessons":4,"lessons_turned_away":2,"laptops_turned_away":22}`
    expect report.int_at("overall.floors.1.spare") == 32 and report.int_at("overall.dates") == 3
    expect report.int_at("overall.peak_demand") == 45 and report.int_at("overall.peak_use") == 30
    expect report.json_at("overall.sharing")
      == `{"sum_of_floor_peaks":73,"laptops_saved":28,"shortages_prevented":2}`
    expect period_peaks(report)
      == "A P1 09:00 45, A P2 10:00 30, B P1 09:00 28, B P2 10:00 0, B P3 13:00 0"
    expect report.int_at("periods.2.floors.0.spare") == 30
  })
}

// Ground's lessons in a period, how many of them were turned away, and by how many laptops.
fn turned_away(report: Reply, period: Int) -> List<Int> {
  ["lessons", "lessons_turned_away", "laptops_turned_away"].map(
    name => report.int_at("periods.{period}.floors.0.{name}")
  )
}

test "a lesson is in the next period only if it runs past the bell" {
  with_server(() => {
    set_up_school()
    expect turned_away(demand(), 0) == [3, 2, 22] and turned_away(demand(), 1) == [1, 0, 0]

    expect log(hire("cy"), Entry { floor_id: ground, ends: "10:01", wanted: 4 }).status() == 201
    report = demand()
    expect turned_away(report, 0) == [4, 3, 26] and turned_away(report, 1) == [2, 1, 4]
    expect report.int_at("overall.floors.0.lessons") == 5
  })
}

test "a report follows repairs and moved carts, date by date" {
  with_server(() => {
    set_up_school()
    expect school.repair(1, 1, "2027-02-01", "2027-02-02").status() == 201
    expect school.locate(3, "2027-02-03", ground, 30).status() == 200

    report = demand()
    expect report.int_at("periods.0.shortages") == 1 and report.int_at("periods.1.shortages") == 1
    expect report.int_at("overall.floors.0.worst_shortage") == 16
    expect report.int_at("overall.floors.1.spare") == 30
  })
}

test "a lesson outside the timetable counts, and one in another building doesn't" {
  with_server(() => {
    set_up_school()
    (cy, annex) = (hire("cy"), add_floor(add_building("Annex"), "Ground"))
    _ = log(cy, Entry { floor_id: first, starts: "12:00", ends: "12:30", wanted: 61 })
    _ = log(cy, Entry { floor_id: first, date: "2027-02-06", wanted: 70 })
    _ = log(cy, Entry { floor_id: annex, wanted: 500 })

    expect demand().int_at("overall.floors.1.shortages") == 2
    expect period_peaks(demand())
      == "A P1 09:00 45, A P2 10:00 30, A null 11:00 61, "
        + "B P1 09:00 28, B P2 10:00 0, B P3 13:00 0, null null 00:00 70"
  })
}

test "a report covers the dates or the rotation day that's asked for" {
  with_server(() => {
    set_up_school()
    expect period_peaks(demand("{february}&day=A")) == "A P1 09:00 45, A P2 10:00 30"
    expect period_peaks(demand("from=2027-02-03&to=2027-02-03")) == "A P1 09:00 32, A P2 10:00 0"
    expect demand("from=9999-12-01&to=9999-12-31").int_at("overall.floors.1.spare") == 0

    for query in [
      "{february}&day=C",
      "from=2027-02-02&to=2027-02-01",
      "from=2026-01-01&to=2027-02-01",
      "",
    ] {
      expect demand(query).status() == 400
    }

    expect principal().get("/buildings/9/demand?{february}").status() == 404
    expect hire("tom", "technician").get("/buildings/1/demand?{february}").status() == 403
  })
}

fn moves(query: Str = february) -> Reply { principal().get("/buildings/1/moves?{query}") }

test "making the suggested move ends the shortages that it promised to" {
  with_server(() => {
    set_up_school()
    expect moves().body
      == `{"dates":3,"shortages":2,"spare":32,"shortages_prevented":2,"moves":[`
        + `{"to":{"floor_id":1,"name":"Ground","laptops":15},`
        + `"from":[{"floor_id":2,"name":"First","laptops":15}],"shortages_prevented":2}]}`
    expect hire("cy").get("/buildings/1/moves?{february}").status() == 403

    _ = school.locate(1, "2027-01-01", ground, 45)
    _ = school.locate(3, "2027-01-01", first, 15)
    expect demand().int_at("overall.shortages") == 0 and moves().int_at("moves.size") == 0
  })
}

// Its only period is in the afternoon, and it has a day A but no day B.
fn add_earlier_term() {
  term = `{"name":"Winter","first_day":"2027-01-04","last_day":"2027-01-15","timetable":`
    + `{"rotation":[{"name":"A","periods":[{"name":"Late","starts":"14:00","ends":"15:00"}]}]}}`
  expect principal().post("/terms", term).status() == 201

  // One lesson is on that term's last day, and one is in the holidays after it.
  cy = hire("cy")
  for (date, wanted) in [("2027-01-15", 50), ("2027-01-20", 55)] {
    entry = Entry { floor_id: first, date, starts: "14:00", ends: "15:00", wanted, cart_id: 2 }
    expect log(cy, entry).status() == 201
  }
}

test "a report over two terms follows each one's timetable, and counts the holidays between" {
  with_server(() => {
    set_up_school()
    add_earlier_term()

    // These are Winter's last day and Spring's first.
    both = "from=2027-01-15&to=2027-02-01"
    report = demand(both)
    expect period_peaks(report)
      == "A Late 14:00 50, A P1 09:00 45, A P2 10:00 30, null null 00:00 55"
    expect [0, 1, 3].map(i => report.json_at("periods.{i}.term_id")) == ["2", "1", "null"]
    expect report.int_at("overall.dates") == 3 and moves(both).int_at("spare") == 5

    expect period_peaks(demand("{both}&day=A")) == "A Late 14:00 50, A P1 09:00 45, A P2 10:00 30"
    expect moves("{both}&day=A").int_at("spare") == 10
    expect period_peaks(demand("from=2027-01-01&to=2027-02-28&day=B"))
      == "B P1 09:00 28, B P2 10:00 0, B P3 13:00 0"
  })
}

test "a floor that's busy on one day of the rotation can still lend on the other" {
  with_server(() => {
    set_up_school()
    _ = log(hire("cy"), Entry { floor_id: first, date: "2027-02-02", wanted: 31 })
    expect moves().int_at("moves.size") == 0
    expect moves("{february}&day=A").int_at("moves.0.to.laptops") == 15
  })
}

test "the principal sees each cart's peak, and which carts sat idle" {
  with_server(() => {
    set_up_school()
    expect school.repair(3, 30, "2027-02-03").status() == 201

    // This borrows Blue from another floor, while it's also in use on its own.
    cy = hire("cy")
    _ = log(cy, Entry { floor_id: ground, date: "2027-02-02", wanted: 10, got: 1, cart_id: 2 })

    report = principal().get("/carts/use?{february}")
    expect report.int_at("carts.0.peak_use") == 30 and report.int_at("carts.0.spare") == 0
    expect report.json_at("carts.1")
      == `{"cart_id":2,"name":"Blue","peak_demand":38,"peak_use":29,`
        + `"lessons":2,"dates_used":1,"dates_idle":2,"spare":1}`
    expect report.json_at("carts.2")
      == `{"cart_id":3,"name":"Green","peak_demand":0,"peak_use":0,`
        + `"lessons":0,"dates_used":0,"dates_idle":2,"spare":0}`
    expect cy.get("/carts/use?{february}").status() == 403
  })
}

// Each cart's peak use, and on how many dates it was used and idle.
fn cart_use(query: Str) -> Text {
  report = principal().get("/carts/use?{query}")
  carts = List.filled_by(report.int_at("carts.size"), i => {
    ["peak_use", "dates_used", "dates_idle"].map(name => report.json_at("carts.{i}.{name}"))
  })

  carts.map(figures => figures.join(" ")).join(", ")
}

test "the carts' report covers the dates or the rotation day that's asked for" {
  with_server(() => {
    set_up_school()
    expect cart_use(february) == "30 2 1, 28 1 2, 0 0 3"
    expect cart_use("{february}&day=A") == "30 2 0, 0 0 2, 0 0 2"
    expect cart_use("{february}&day=B") == "0 0 1, 28 1 0, 0 0 1"
    expect cart_use("from=2027-02-02&to=2027-02-03") == "30 1 1, 28 1 1, 0 0 2"
    expect principal().get("/carts/use?{february}&day=C").text_at("field") == "day"
  })
}
