import random
import ./floor_carts { FloorCarts, Parked }
import ./history { Lesson, Loan }
import ./peaks { Need }

const period = Span { starts: 540, ends: 600 }
const early = Span { starts: 540, ends: 570 }
const late = Span { starts: 570, ends: 600 }
const before = Span { starts: 480, ends: 540 }
const after = Span { starts: 600, ends: 660 }

// The carts' ids count from 1.
fn floor_of(working: [Size], wanted: [(Span, Laptops)] = []) -> FloorCarts {
  FloorCarts {
    carts: List.filled_by(working.size, i => Parked { cart_id: i + 1, working: working[i] }),
    lessons: wanted.map(((span, laptops)) => Lesson { span, wanted: laptops, got: 0 }),
  }
}

fn FloorCarts.lending(self, cart_id: Int, span: Span, laptops: Laptops) -> FloorCarts {
  FloorCarts { ..self, loans: @loans + [Loan { cart_id, need: Need { span, laptops } }] }
}

fn all_offered(floors: [FloorDates], window: Span) -> List<Offer> {
  offered(considered(floors), floors, window)
}

// The id and laptops of each cart that a floor offers, given how it was on each date.
fn offered_by(dates: [FloorCarts]) -> List<(Int, Int)> {
  all_offered([dates], period).map(cart => (cart.cart_id, cart.laptops))
}

test "carts are in order of their fewest working laptops, and then of id" {
  expect offered_by([floor_of([30, 20, 20, 9]), floor_of([18, 20, 25, 0])])
    == [(2, 20), (3, 20), (1, 18)]
  expect offered_by([]).is_empty()
}

test "a cart has to have stood on one floor on every date" {
  (both, one) = (floor_of([30, 20]), floor_of([30]))
  other = FloorCarts { carts: [Parked { cart_id: 2, working: 20 }] }
  expect all_offered([[floor_of([]), other], [both, one]], period)
    == [Offer { cart_id: 1, floor: 1, laptops: 30 }]
  expect offered_by([one, both]) == [(1, 30)]
}

test "a cart that's passed over doesn't stop a later one" {
  expect offered_by([floor_of([30, 20, 10], [(period, 31)])]) == [(2, 20)]
  expect offered_by([floor_of([30, 20, 10], [(period, 30)])]) == [(2, 20), (3, 10)]
  expect offered_by([floor_of([30, 20, 10], [(period, 20), (period, 10)])]) == [(1, 30)]
  expect offered_by([floor_of([30, 20, 10], [(period, 61)])]).is_empty()
}

test "what a floor kept is counted on each date as it was" {
  // The first cart takes 30 with it on the busy date, though it only counts as 10.
  expect offered_by([floor_of([10, 5]), floor_of([30, 5], [(period, 6)])]) == [(2, 5)]

  // A cart that came later is never offered, but it's one that the floor kept.
  expect offered_by([floor_of([30]), floor_of([30, 25], [(period, 25)])]) == [(1, 30)]
}

test "each class that's going on keeps a cart with a working laptop" {
  expect offered_by([floor_of([30, 20], [(period, 1), (late, 1)])]).is_empty()
  expect offered_by([floor_of([30, 20, 0], [(period, 1), (late, 1)])]).is_empty()
  expect offered_by([floor_of([30, 20], [(early, 1), (late, 1)])]) == [(1, 30)]
  expect offered_by([floor_of([30, 20], [(before, 99), (after, 99)])]) == [(1, 30), (2, 20)]
}

test "a loan in the period holds back its own cart, and needs laptops and a cart as a class does" {
  floor = floor_of([30, 20, 10])
  expect offered_by([floor, floor.lending(1, late, 1)]) == [(2, 20), (3, 10)]
  expect offered_by([floor.lending(3, late, 11)]) == [(1, 30)]
  expect offered_by([floor.lending(3, late, 1).lending(3, period, 1)]) == [(1, 30)]
  expect offered_by([floor.lending(1, before, 30).lending(2, after, 20)]).size == 3
}

test "only the carts that are asked about use up what a floor can spare in another window" {
  floor = floor_of([30, 20, 10], [(after, 20)])
  floors: List<FloorDates> = [[floor]]
  carts = all_offered(floors, period)
  expect carts.size == 3 and offered(carts, floors, before) == carts
  expect offered(carts, floors, after) == [carts[0], carts[2]]
  expect offered(carts[1..], floors, after) == carts[1..]
}

// The proofs would allow offering nothing, so this model checks that no cart is held back. It tries
// every minute of a short period, and the numbers are small so that floors often have just enough.
const short_period = Span { starts: 2, ends: 5 }
const cart_count = 6

fn drawn_span(edit rng: random.Rng) -> Span {
  starts = rng.below(7)
  Span { starts, ends: starts + 1 + rng.below(3) }
}

// Both floors, on one date.
data Day { floors: List<FloorCarts> }

fn by_floor(days: [Day]) -> List<FloorDates> {
  List.filled_by(2, floor => days.map(day => day.floors[floor]))
}

// Odd carts mostly stand on one floor, and even carts on the other.
fn drawn_day(edit rng: random.Rng) -> Day {
  var floors = List.filled(2, floor_of([]))
  for cart_id in 0..cart_count {
    edit floor = floors[if rng.below(12) == 0 { 1 - cart_id % 2 } else { cart_id % 2 }]
    working = rng.below(7)
    floor.carts.push(Parked { cart_id, working })

    if rng.below(8) == 0 {
      floor = floor.lending(cart_id, drawn_span(edit rng), 1 + rng.below(3))
    }

    if rng.below(2) == 0 {
      floor.lessons.push(Lesson { span: drawn_span(edit rng), wanted: 1 + rng.below(4), got: 0 })
    }
  }

  Day { floors }
}

fn gets_by(floor: FloorCarts, gone: [Int], minute: Int) -> Bool {
  kept = floor.carts.filter(cart => cart.working > 0 and not gone.has(cart.cart_id))
  classes = floor.lessons.filter(lesson => lesson.span.has(minute)).map(lesson => lesson.wanted)
    + floor.loans.filter(loan => loan.need.span.has(minute)).map(loan => loan.need.laptops)
  if classes.size > kept.size or classes.sum() > kept.sum(cart => cart.working) { return false }

  // They're paired largest with largest.
  (now, as_it_was) = (largest_first(kept), largest_first(floor.carts))
  every i, class in classes.sorted().reversed() { now[i] >= class or now[i] >= as_it_was[i] }
}

fn largest_first(carts: [Parked]) -> List<Size> {
  carts.map(cart => cart.working).sorted().reversed()
}

fn plainly_offered(days: [Day], among: fn(Offer) -> Bool) -> List<Offer> {
  minutes = List.filled_by(short_period.ends - short_period.starts, i => short_period.starts + i)
  var carts = List<Offer>()
  for cart_id in 0..cart_count {
    for floor in 0..2 {
      dates = days.map(day => day.floors[floor])
      found = dates.flat_map(date => date.carts.filter(cart => cart.cart_id == cart_id))
      loans = dates.flat_map(date => date.loans.filter(loan => loan.cart_id == cart_id))
      laptops = found.map(cart => cart.working).min() else continue
      was_lent = loans.any(loan => minutes.any(minute => loan.need.span.has(minute)))
      if found.size == days.size and laptops >= 1 and not was_lent {
        carts.push(Offer { cart_id, floor, laptops })
      }
    }
  }

  var offers = List<Offer>()
  for cart in carts.filter(among).sorted_by(cart => -cart.laptops) {
    gone = offers.map(offer => offer.cart_id) + [cart.cart_id]
    if days.all(day => minutes.all(minute => gets_by(day.floors[cart.floor], gone, minute))) {
      offers.push(cart)
    }
  }

  offers
}

test "it offers just the carts that a plain model does" (seed: u64) {
  var rng = random.new(seed)
  days = List.filled_by(1 + rng.below(3), _ => drawn_day(edit rng))
  expect all_offered(by_floor(days), short_period) == plainly_offered(days, _ => true)
}

// Here the carts' sizes decide more often.
test "it offers what the model does from a floor with many classes and carts" (seed: u64) {
  var rng = random.new(seed)
  days = List.filled_by(1 + rng.below(2), _ => {
    var floor = floor_of(List.filled_by(cart_count - 1, _ => Size(rng.below(9))))
    for _ in 0..rng.below(5) {
      (span, laptops) = (drawn_span(edit rng), 1 + rng.below(9))
      if rng.below(4) == 0 {
        floor = floor.lending(1 + rng.below(cart_count - 1), span, laptops)
      } else {
        floor.lessons.push(Lesson { span, wanted: laptops, got: 0 })
      }
    }

    Day { floors: [floor, floor_of([])] }
  })

  expect all_offered(by_floor(days), short_period) == plainly_offered(days, _ => true)
}

test "it still offers just the carts that the plain model does" (seed: u64) {
  var rng = random.new(seed)
  days = List.filled_by(1 + rng.below(3), _ => drawn_day(edit rng))
  floors = by_floor(days)
  carts = all_offered(floors, Span { starts: 0, ends: 2 }).filter(_ => rng.below(4) > 0)
  expect offered(carts, floors, short_period) == plainly_offered(days, cart => carts.has(cart))
}
