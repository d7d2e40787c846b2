// What a loan to another building does to the reports: first examples, and then a model.
import keys
import server/scenarios
import ./autumn {
  demand, first, four_days, ground, hall, in_break, in_p1, in_p2, on_first, monday, moves,
  moves_in_words, red, rows, served, totals, wednesday, with_school,
}
import ./school { Entry, add_building, add_cart, add_floor, hire, log, principal, with_server }

with scenarios
with Keys, keys.KeyChecks = school.test_keys()

// A Ground lesson in Monday's P1 wants 10 and gets none. The only cart, Red, has 30 on First.
fn with_ground_short(others: [Entry], scene: fn()) {
  with_school([in_p1(ground, monday, 10)] + others, [(first, 30)], scene)
}

// Overall, and in day A's P1 and P2.
fn spare_on_first(query: Str = four_days) -> List<Int> {
  report = demand(query)
  ["overall", "periods.0", "periods.1"].map(row => report.int_at("{row}.floors.1.spare"))
}

fn dates() -> (Int, Int) { (demand().int_at("overall.dates"), moves().int_at("dates")) }
fn prevented_by_sharing() -> Int { demand().int_at("overall.sharing.shortages_prevented") }

const ten_to_ground: Str = `[{"to":{"floor_id":1,"name":"Ground","laptops":10},`
  + `"from":[{"floor_id":2,"name":"First","laptops":10}],"shortages_prevented":1}]`

test "no move takes laptops that a class in another building was using" {
  with_ground_short([served(in_p1(hall, monday, 30))], () => {
    expect moves().body == `{"dates":1,"shortages":1,"spare":0,"shortages_prevented":0,"moves":[]}`
    expect spare_on_first() == [0, 0, 30] and prevented_by_sharing() == 0
    expect spare_on_first("{four_days}&day=A") == [0, 0, 30]

    // The loan is the borrower's demand, and not the lender's.
    (main, annex) = (demand(), principal().get("/buildings/2/demand?{four_days}"))
    expect main.int_at("overall.peak_demand") == 10 and main.int_at("overall.shortages") == 1
    expect annex.int_at("overall.peak_demand") == 30 and annex.int_at("overall.shortages") == 1
    expect main.json_at("overall.floors.1")
      == `{"floor_id":2,"name":"First","peak_demand":0,"peak_use":0,"shortages":0,`
        + `"worst_shortage":0,"spare":0,"lessons":0,"lessons_turned_away":0,"laptops_turned_away":0}`
  })
}

test "a loan is what the lesson got, and not what it wanted" {
  with_ground_short([Entry { ..served(in_p1(hall, monday, 30)), got: 20 }], () => {
    expect spare_on_first() == [10, 10, 30] and prevented_by_sharing() == 1
    expect moves().json_at("moves") == ten_to_ground
  })
}

test "a loan adds to a floor's own lesson only if that runs past the bell" {
  runs_over = each(false, true)
  own = Entry {
    ..served(in_p1(first, monday, 12)),
    ends: if runs_over { "10:01" } else { "10:00" },
  }

  with_ground_short([own, served(in_p2(hall, monday, 15))], () => {
    if runs_over {
      expect spare_on_first() == [3, 18, 3] and moves().json_at("moves") == "[]"
    } else {
      expect spare_on_first() == [15, 18, 15] and moves().json_at("moves") == ten_to_ground
    }
  })
}

test "a date with only a loan is one of the lender's dates" {
  with_ground_short([served(in_p1(hall, wednesday, 25))], () => {
    expect dates() == (2, 2) and spare_on_first() == [5, 5, 30] and prevented_by_sharing() == 1
    expect moves().json_at("moves") == "[]"
  })
}

test "a lesson that got none is no loan" {
  with_ground_short([Entry { ..in_p1(hall, wednesday, 25), cart_id: red }], () => {
    expect dates() == (1, 1) and spare_on_first() == [30, 30, 30]
    expect moves().json_at("moves") == ten_to_ground
  })
}

test "a cart that has moved to the other building lends nothing from its old floor" {
  with_ground_short([served(in_p1(hall, wednesday, 25))], () => {
    expect school.locate(red, wednesday, hall, 30).status() == 200
    expect dates() == (1, 1) and spare_on_first() == [30, 30, 30]
    expect moves().json_at("moves") == ten_to_ground
  })
}

test "borrowing inside a building is no loan" {
  with_school([served(in_p1(ground, monday, 10))], [(first, 30)], () => {
    expect demand().int_at("overall.floors.0.shortages") == 1 and spare_on_first() == [30, 30, 30]
    expect moves().json_at("moves") == ten_to_ground
  })
}

// Ground's peak demand, shortages and worst shortage, and how many sharing prevents.
fn on_ground() -> List<Int> {
  report = demand()
  [
    "floors.0.peak_demand", "floors.0.shortages", "floors.0.worst_shortage",
    "sharing.shortages_prevented",
  ].map(figure => report.int_at("overall.{figure}"))
}

test "a class is short if its floor's cart is on loan then" {
  (class, carts) = (in_p1(ground, monday, 30), [(ground, 30), (first, 30)])
  with_school([class, served(in_p1(hall, monday, 30))], carts, () => {
    expect on_ground() == [30, 1, 30, 1]
      and moves_in_words() == ["30 from First: 30 to Ground prevents 1"]
    expect rows() == ["A P1, 1 offered: Blue 30 to Ground"] and totals() == [1, 1, 1, 1]
  })
}

test "a loan in another period leaves no class short" {
  (class, carts) = (in_p1(ground, monday, 30), [(ground, 30), (first, 30)])
  with_school([class, served(in_p2(hall, monday, 30))], carts, () => {
    expect on_ground() == [30, 0, 0, 0] and moves_in_words().is_empty() and totals() == [1, 0, 0, 0]
  })
}

test "a shortage is only prevented if the laptops on loan are made up too" {
  (wanted, lent) = each((40, 30), (30, 10))
  lessons = [in_p1(ground, monday, wanted), served(in_p1(hall, monday, lent))]
  with_school(lessons, [(ground, 30), (first, 10)], () => {
    if wanted == 40 {
      expect on_ground() == [40, 1, 40, 0] and moves_in_words().is_empty()
      expect rows() == ["A P1, 1 offered: "] and totals() == [1, 1, 0, 0]
    } else {
      expect on_ground() == [30, 1, 10, 1]
        and moves_in_words() == ["10 from First: 10 to Ground prevents 1"]
      expect rows() == ["A P1, 1 offered: Blue 10 to Ground"] and totals() == [1, 1, 1, 1]
    }
  })
}

test "a loan only adds to a shortage in the minutes of a lesson" {
  (starts, shortages, worst) = each(("09:30", 0, 0), ("09:29", 1, 25))
  loan = Entry { ..served(in_p1(hall, monday, 30)), ends: "09:30" }
  with_school([loan, Entry { ..in_p1(ground, monday, 20), starts }], [(ground, 30)], () => {
    expect school.repair(red, 5, monday, "2026-09-08").status() == 201
    expect on_ground() == [20, shortages, worst, 0] and totals() == [1, shortages, 0, 0]
  })
}

test "a loan in a break is only a shortage if one of the floor's own lessons starts then" {
  double = Entry { ..in_p2(ground, monday, 20), ends: "12:20" }
  with_school([double, served(in_break(hall, monday, 30))], [(ground, 30)], () => {
    expect on_ground() == [20, 0, 0, 0] and demand().int_at("overall.floors.0.spare") == 0

    expect log(hire("ann"), Entry { ..in_break(ground, monday, 1), starts: "11:10" }).status()
      == 201
    expect on_ground() == [21, 1, 21, 0] and totals() == [1, 1, 0, 0] and rows().is_empty()
  })
}

test "the rota pairs a loan with a cart by its size, whichever cart it came from" {
  (lent, sent, prevented) = each((5, "Blue 30 to Ground", 1), (11, "", 0))
  lessons = [in_p1(first, monday, 28), served(in_p1(hall, monday, lent)), in_p1(ground, monday, 25)]
  with_school(lessons, on_first([30, 30, 10]), () => {
    expect rows() == ["A P1, 1 offered: {sent}"] and totals() == [1, 1, prevented, prevented]
  })
}

// The proofs start from the loans that SQL finds, so the rest of this file follows every laptop in
// a model instead.

// These are few, so that lessons often meet. A day is one of February's.
type DayNumber = Int where 1 <= it <= 3
type Hour = Int where 9 <= it <= 11
type CartId = Int where 1 <= it <= 4
type FloorId = Int where 1 <= it <= 4
type Few = Int where 1 <= it <= 8

// A cart on no floor is in storage.
data Place { cart: CartId, since: DayNumber, floor: FloorId? }

data Class {
  floor: FloorId,
  cart: CartId,
  day: DayNumber,
  starts: Hour,
  is_double: Bool,
  wanted: Few,
  refused: Few?,
}

type Places = List<Place> where it.size <= 4
type Classes = List<Class> where it.size <= 8

fn date(day: Int) -> Text { "2027-02-0{day}" }

fn building_of(floor: Int) -> Int {
  if floor <= 2 { 1 } else { 2 }
}

fn Class.ends(self) -> Int {
  @starts + if @is_double { 2 } else { 1 }
}

fn Class.got(self) -> Int { max(@wanted - (@refused else 0), 0) }

// Each cart has six laptops, and starts on the floor that has its number.
const cart_size = 6

data Model { places: List<Place>, classes: List<Class> }

fn Model.floor_of(self, cart: CartId, day: Int) -> FloorId? {
  var floor: FloorId? = cart
  for place in @places.sorted_by(place => place.since) {
    if place.cart == cart and place.since <= day { floor = place.floor }
  }

  floor
}

// The laptops that a class needed this floor to have.
fn Model.share_of(self, class: Class, floor: FloorId) -> Int {
  if class.floor == floor { return class.wanted }
  is_elsewhere = building_of(class.floor) != building_of(floor)
  if is_elsewhere and @floor_of(class.cart, class.day) == floor { class.got() } else { 0 }
}

// The fewest laptops that the floor had left on that day, in the hours whose classes pass the test.
fn Model.left(self, floor: FloorId, day: Int, counts: fn([Class]) -> Bool) -> Int {
  working = cart_size * [CartId(1), 2, 3, 4].count(cart => @floor_of(cart, day) == floor)
  var fewest = working
  for hour in 9..=12 {
    now = @classes.filter(class => class.day == day and class.starts <= hour < class.ends())
    if counts(now) {
      fewest = min(fewest, working - now.sum(class => @share_of(class, floor)))
    }
  }

  fewest
}

fn Model.send(self) {
  for building in [add_building("Main"), add_building("Annex")] {
    for name in ["Ground", "First"] {
      _ = add_cart("{name} {building}", add_floor(building, name), cart_size)
    }
  }

  for place in @places {
    floor = if place.floor is some(id) { "{id}" } else { "null" }
    body = "\{\"floor_id\":{floor},\"laptops\":{cart_size}}"
    expect principal().put("/carts/{place.cart}/locations/{date(place.since)}", body).status()
      == 200
  }

  for i, class in @classes {
    entry = Entry {
      floor_id: class.floor,
      cart_id: class.cart,
      date: date(class.day),
      starts: "{class.starts.zero_pad(2)}:00",
      ends: "{class.ends()}:00",
      wanted: class.wanted,
      got: class.got(),
    }

    expect log(hire("teacher{i}"), entry).status() == 201
  }
}

fn Model.expect_same_figures(self, building: Int, floors: [FloorId]) {
  days = [1, 2, 3].filter(
    day => @classes.any(
      class => class.day == day and floors.any(floor => @share_of(class, floor) > 0)
    )
  )
  range = "from={date(1)}&to={date(3)}"
  report = principal().get("/buildings/{building}/demand?{range}")
  plan = principal().get("/buildings/{building}/moves?{range}")
  expect report.int_at("overall.dates") == days.size

  for position, floor in floors {
    spare = max(days.map(day => @left(floor, day, _ => true)).min() else 0, 0)
    expect report.int_at("overall.floors.{position}.spare") == spare

    // There's no term, so a floor has at most one shortage on a date.
    missing = days
      .map(day => -@left(floor, day, now => now.any(class => class.floor == floor)))
      .filter(laptops => laptops > 0)
    expect report.int_at("overall.floors.{position}.shortages") == missing.size
    expect report.int_at("overall.floors.{position}.worst_shortage") == (missing.max() else 0)

    // With two floors, there's at most one move and it has one source.
    if plan.int_at("moves.size") > 0 and plan.int_at("moves.0.from.0.floor_id") == floor {
      expect plan.int_at("moves.0.from.0.laptops") <= spare
    }
  }
}

fn compare_with_model(model: Model) {
  with_server(() => {
    model.send()
    model.expect_same_figures(1, [1, 2])
    model.expect_same_figures(2, [3, 4])
  })
}

test "what a floor spares and lacks follows from what the classes in any building needed from it" (
  places: Places,
  classes: Classes,
) {
  set_time_limit(120s)
  compare_with_model(Model { places, classes })
}

// A quick run of the test above tries too few cases to be sure of these.
test "a loan is from the floor where the cart stood on that date, and never from storage" {
  loan = Class { floor: 3, cart: 1, day: 1, starts: 9, is_double: true, wanted: 4, refused: 3 }
  compare_with_model(Model {
    places: [Place { cart: 1, since: 2, floor: 2 }, Place { cart: 1, since: 3, floor: none }],
    classes: [
      loan,
      Class { ..loan, day: 2, refused: none },
      Class { ..loan, day: 2, floor: 4, starts: 10, refused: none },
      Class { ..loan, day: 3, refused: none },
      Class { ..loan, floor: 1, cart: 4, wanted: 7, refused: 2 },
    ],
  })
}
