import ./history { Day, Lent, Lesson, Parked }
import ./peaks { Load }

const period = Span { starts: 540, ends: 600 }
const early = Span { starts: 540, ends: 570 }
const late = Span { starts: 570, ends: 600 }
const before = Span { starts: 480, ends: 540 }
const after = Span { starts: 600, ends: 660 }

// The carts' ids count from 1.
fn floor_of(working: [Size], wanted: [(Span, Laptops)] = []) -> FloorDay {
  FloorDay {
    working: working.sum(),
    carts: List.filled_by(working.size, i => Parked { cart_id: i + 1, working: working[i] }),
    lessons: wanted.map(((span, laptops)) => Lesson { span, wanted: laptops, got: 0 }),
  }
}

fn FloorDay.lending(self, cart_id: Int, span: Span, laptops: Laptops) -> FloorDay {
  FloorDay { ..self, loans: @loans + [Lent { cart_id, load: Load { span, laptops } }] }
}

// The id and laptops of each cart that a floor offers, given how it was on each date.
fn offered_by(dates: [FloorDay]) -> List<(Int, Int)> {
  days = dates.map(floor => Day { slots: [], floors: [floor] })
  offered(History { floor_count: 1, days }, period).map(cart => (cart.cart_id, cart.laptops))
}

test "carts are in order of their fewest working laptops, and then of id" {
  expect offered_by([floor_of([30, 20, 20, 9]), floor_of([18, 20, 25, 0])])
    == [(2, 20), (3, 20), (1, 18)]
  expect offered_by([]).is_empty()
}

test "a cart has to have stood on one floor on every date" {
  (both, one) = (floor_of([30, 20]), floor_of([30]))
  other = FloorDay { working: 20, lessons: [], carts: [Parked { cart_id: 2, working: 20 }] }
  days = [Day { slots: [], floors: [floor_of([]), both] }, Day { slots: [], floors: [other, one] }]
  expect offered(History { floor_count: 2, days }, period)
    == [Offer { cart_id: 1, floor: 1, laptops: 30 }]
  expect offered_by([one, both]) == [(1, 30)]
}

test "a cart that's passed over doesn't stop a later one" {
  expect offered_by([floor_of([30, 20, 10], [(period, 31)])]) == [(2, 20)]
  expect offered_by([floor_of([30, 20, 10], [(period, 30)])]) == [(1, 30)]
  expect offered_by([floor_of([30, 20, 10], [(period, 61)])]).is_empty()
}

test "what a floor kept is counted on each date as it was" {
  // The first cart takes 30 with it on the busy date, though it only counts as 10.
  expect offered_by([floor_of([10, 5]), floor_of([30, 5], [(period, 6)])]) == [(2, 5)]

  // A cart that came later is never offered, but it's one that the floor kept.
  expect offered_by([floor_of([30]), floor_of([30, 25], [(period, 25)])]) == [(1, 30)]
}

test "each class that's going on keeps a cart with a working laptop" {
  expect offered_by([floor_of([30, 20], [(period, 1), (late, 1)])]).is_empty()
  expect offered_by([floor_of([30, 20, 0], [(period, 1), (late, 1)])]).is_empty()
  expect offered_by([floor_of([30, 20], [(early, 1), (late, 1)])]) == [(1, 30)]
  expect offered_by([floor_of([30, 20], [(before, 99), (after, 99)])]) == [(1, 30), (2, 20)]
}

test "a loan in the period holds back its own cart, and needs laptops and a cart as a class does" {
  floor = floor_of([30, 20, 10])
  expect offered_by([floor, floor.lending(1, late, 1)]) == [(2, 20), (3, 10)]
  expect offered_by([floor.lending(3, late, 11)]) == [(1, 30)]
  expect offered_by([floor.lending(3, late, 1).lending(3, period, 1)]) == [(1, 30)]
  expect offered_by([floor.lending(1, before, 30).lending(2, after, 20)]).size == 3
}
