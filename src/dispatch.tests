import random

fn Dispatch.pairs(self) -> List<(Int, Int)> { @trips.map(trip => (trip.cart, trip.to)) }

test "the largest cart doesn't always go to the floor that it would help most" {
  floors: List<Shortfalls> = [[5, 5], [], [25]]
  expect choose([30, 20], floors, 3).pairs() == [(0, 2), (1, 0)]
  expect choose([30, 20], floors, 1).pairs() == [(0, 0)]
}

test "carts add up on one floor, and none is sent that isn't needed" {
  expect choose([30, 20, 10], [[45, 15]], 3).pairs() == [(0, 0), (1, 0)]
  expect choose([30, 20, 10], [[30, 15]], 3).pairs() == [(0, 0)]
  expect choose([30, 20, 10], [[61]], 3) == Dispatch { trips: [], prevents: 0 }
  expect choose([], [[1]], 3) == Dispatch { trips: [], prevents: 0 }
}

test "six carts go to the lowest of a thousand floors that they would help as much" {
  chosen = choose(List.filled(9, Size(20)), List.filled(1000, Shortfalls.filled(1, 40)), 6)
  expect chosen.pairs() == [(0, 0), (1, 0), (2, 1), (3, 1), (4, 2), (5, 2)]
}

// Lists every way to send up to `limit` of the carts.
fn all_ways(cart_count: Size, floor_count: Size, limit: Limit) -> List<List<Trip>> {
  var ways: List<List<Trip>> = [[]]
  for cart in 0..cart_count {
    for way in ways.filter(way => way.size < limit) {
      for to in 0..floor_count { ways.push(way + [Trip { cart, to }]) }
    }
  }

  ways
}

fn prevented_by_way(way: [Trip], carts: [Size], floors: [Shortfalls]) -> Int {
  var count = 0
  for floor, shortfalls in floors {
    arrived = way.filter(trip => trip.to == floor).sum(trip => carts[trip.cart])
    count += shortfalls.count(missing => arrived >= missing)
  }

  count
}

// The numbers are small, so that many ways tie.
test "it chooses what trying every way does, ties and all" (seed: u64, limit: Limit) {
  var rng = random.new(seed)
  carts = List.filled_by(rng.below(8), _ => Size(1 + rng.below(5))).sorted().reversed()
  floors = List.filled_by(
    1 + rng.below(3),
    _ => Shortfalls.filled_by(rng.below(5), _ => 1 + rng.below(10)),
  )

  ways = all_ways(carts.size, floors.size, limit)
  best = ways.min_by(
    way => (
      -prevented_by_way(way, carts, floors),
      way.size,
      way.map(trip => trip.cart),
      way.map(trip => trip.to),
    )
  ) else panic("sending nothing is a way")
  expect choose(carts, floors, limit)
    == Dispatch { trips: best, prevents: prevented_by_way(best, carts, floors) }
}
