// The proofs start from the loans that SQL finds, so this follows every laptop in a model instead.
import keys
import server/scenarios
import ./school { Entry, add_building, add_cart, add_floor, hire, log, principal, with_server }

with scenarios
with Keys, keys.KeyChecks = school.test_keys()

// These are few, so that lessons often meet. A day is one of February's.
type DayNumber = Int where 1 <= it <= 3
type Hour = Int where 9 <= it <= 11
type CartId = Int where 1 <= it <= 4
type FloorId = Int where 1 <= it <= 4
type Few = Int where 1 <= it <= 8

// A cart on no floor is in storage.
data Place { cart: CartId, since: DayNumber, floor: FloorId? }

data Class {
  floor: FloorId,
  cart: CartId,
  day: DayNumber,
  starts: Hour,
  is_double: Bool,
  wanted: Few,
  refused: Few?,
}

type Places = List<Place> where it.size <= 4
type Classes = List<Class> where it.size <= 8

fn date(day: Int) -> Text { "2027-02-0{day}" }

fn building_of(floor: Int) -> Int {
  if floor <= 2 { 1 } else { 2 }
}

fn Class.ends(self) -> Int {
  @starts + if @is_double { 2 } else { 1 }
}

fn Class.got(self) -> Int { max(@wanted - (@refused else 0), 0) }

// Each cart has six laptops, and starts on the floor that has its number.
const cart_size = 6

data Model { places: List<Place>, classes: List<Class> }

fn Model.floor_of(self, cart: CartId, day: Int) -> FloorId? {
  var floor: FloorId? = cart
  for place in @places.sorted_by(place => place.since) {
    if place.cart == cart and place.since <= day { floor = place.floor }
  }

  floor
}

// The laptops that a class needed this floor to have.
fn Model.share_of(self, class: Class, floor: FloorId) -> Int {
  if class.floor == floor { return class.wanted }
  is_elsewhere = building_of(class.floor) != building_of(floor)
  if is_elsewhere and @floor_of(class.cart, class.day) == floor { class.got() } else { 0 }
}

// The fewest laptops that the floor had left on that day, in the hours whose classes pass the test.
fn Model.left(self, floor: FloorId, day: Int, counts: fn([Class]) -> Bool) -> Int {
  working = cart_size * [CartId(1), 2, 3, 4].count(cart => @floor_of(cart, day) == floor)
  var fewest = working
  for hour in 9..=12 {
    now = @classes.filter(class => class.day == day and class.starts <= hour < class.ends())
    if counts(now) {
      fewest = min(fewest, working - now.sum(class => @share_of(class, floor)))
    }
  }

  fewest
}

fn Model.send(self) {
  for building in [add_building("Main"), add_building("Annex")] {
    for name in ["Ground", "First"] {
      _ = add_cart("{name} {building}", add_floor(building, name), cart_size)
    }
  }

  for place in @places {
    floor = if place.floor is some(id) { "{id}" } else { "null" }
    body = "\{\"floor_id\":{floor},\"laptops\":{cart_size}}"
    expect principal().put("/carts/{place.cart}/locations/{date(place.since)}", body).status()
      == 200
  }

  for i, class in @classes {
    entry = Entry {
      floor_id: class.floor,
      cart_id: class.cart,
      date: date(class.day),
      starts: "{class.starts.zero_pad(2)}:00",
      ends: "{class.ends()}:00",
      wanted: class.wanted,
      got: class.got(),
    }

    expect log(hire("teacher{i}"), entry).status() == 201
  }
}

fn Model.expect_same_figures(self, building: Int, floors: [FloorId]) {
  days = [1, 2, 3].filter(
    day => @classes.any(
      class => class.day == day and floors.any(floor => @share_of(class, floor) > 0)
    )
  )
  range = "from={date(1)}&to={date(3)}"
  demand = principal().get("/buildings/{building}/demand?{range}")
  moves = principal().get("/buildings/{building}/moves?{range}")
  expect demand.int_at("overall.dates") == days.size

  for position, floor in floors {
    spare = max(days.map(day => @left(floor, day, _ => true)).min() else 0, 0)
    expect demand.int_at("overall.floors.{position}.spare") == spare

    // There's no term, so a floor has at most one shortage on a date.
    missing = days
      .map(day => -@left(floor, day, now => now.any(class => class.floor == floor)))
      .filter(laptops => laptops > 0)
    expect demand.int_at("overall.floors.{position}.shortages") == missing.size
    expect demand.int_at("overall.floors.{position}.worst_shortage") == (missing.max() else 0)

    // With two floors, there's at most one move and it has one source.
    if moves.int_at("moves.size") > 0 and moves.int_at("moves.0.from.0.floor_id") == floor {
      expect moves.int_at("moves.0.from.0.laptops") <= spare
    }
  }
}

fn compare_with_model(model: Model) {
  with_server(() => {
    model.send()
    model.expect_same_figures(1, [1, 2])
    model.expect_same_figures(2, [3, 4])
  })
}

test "what a floor spares and lacks follows from what the classes in any building needed from it" (
  places: Places,
  classes: Classes,
) {
  set_time_limit(120s)
  compare_with_model(Model { places, classes })
}

// A quick run of the test above tries too few cases to be sure of these.
test "a loan is from the floor where the cart stood on that date, and never from storage" {
  loan = Class { floor: 3, cart: 1, day: 1, starts: 9, is_double: true, wanted: 4, refused: 3 }
  compare_with_model(Model {
    places: [Place { cart: 1, since: 2, floor: 2 }, Place { cart: 1, since: 3, floor: none }],
    classes: [
      loan,
      Class { ..loan, day: 2, refused: none },
      Class { ..loan, day: 2, floor: 4, starts: 10, refused: none },
      Class { ..loan, day: 3, refused: none },
      Class { ..loan, floor: 1, cart: 4, wanted: 7, refused: 2 },
    ],
  })
}
