// Chooses which carts to send in one period, and where, so as to prevent the most shortages.
//
// No cart comes from a floor that's short, so any of them can go to any floor that is. That makes a
// larger cart always as good as a smaller, and only the first few need to be tried. Trying each of
// those on each floor would take too long in a tall building, so the floors are taken in one at a
// time, keeping the best plan for each set of carts.
part proofs/dispatch

import ./shortfalls { Missing, Shortfalls, prevented }

pub const most_carts = 6

pub type Limit = Int where 1 <= it <= most_carts

// A cart and a floor, each by its position.
pub data Trip { cart: Size, to: Size }

pub data Dispatch { trips: List<Trip>, prevents: Int }

// Whether the trips are of different carts, in their order, and within the limit.
pub spec fn is_way(trips: [Trip], cart_count: Int, limit: Int) -> Bool {
  trips.size <= limit
    and (every trip in trips { trip.cart < cart_count })
    and every i, trip in trips {
      every earlier in trips[..i] { earlier.cart < trip.cart }
    }
}

// The laptops that the trips bring to one floor.
pub spec fn arriving(trips: [Trip], carts: [Size], floor: Int) -> Int {
  trips.sum(trip => if trip.to == floor and trip.cart < carts.size { carts[trip.cart] } else { 0 })
}

pub spec fn prevented_by(trips: [Trip], carts: [Size], floors: [Shortfalls]) -> Int {
  range_list(0, floors.size).sum(floor => prevented(floors[floor], arriving(trips, carts, floor)))
}

pub spec fn is_most_first(carts: [Size]) -> Bool {
  every i in 0..carts.size {
    every j in i..carts.size { carts[i] >= carts[j] }
  }
}

// `carts` has each cart's laptops, the most first. A tie goes to fewer carts, then to the earliest,
// and then to the lowest floor for each cart in turn.
pub fn choose(carts: [Size], floors: [Shortfalls], limit: Limit) -> Dispatch {
  proved require is_most_first(carts)
  claim is_way(result.trips, carts.size, limit)
  claim every trip in result.trips { trip.to < floors.size and not floors[trip.to].is_empty() }
  claim result.prevents == prevented_by(result.trips, carts, floors)
  claim every trips: [Trip] {
    if is_way(trips, carts.size, limit) { prevented_by(trips, carts, floors) <= result.prevents }
  }

  largest = carts.first_items(limit)
  var plans = List.filled(1 << largest.size, Plan { to: [not_sent; most_carts], prevents: 0 })
  for floor, shortfalls in floors {
    // The plans are always the best for the floors so far.
    invariant are_best(plans, largest, floors[..floor])

    if not shortfalls.is_empty() { plans = with_floor(plans, largest, floors[..floor + 1]) }
  }

  best = with_fewest_carts(plans, largest.size)
  proof same_as_its_trips(best, best.trips(), carts, largest, floors)
  prove every trips: [Trip] {
    if is_way(trips, carts.size, limit) { prevented_by(trips, carts, floors) <= best.prevents }
  } by {
    largest_do_as_well(trips, carts, largest, floors, plans[first_carts(largest.size)])
  }

  Dispatch { trips: best.trips(), prevents: best.prevents }
}

// Of the plans that prevent the most, returns the one that's for the fewest of the first carts.
fn with_fewest_carts(plans: [Plan], cart_count: Size) -> Plan {
  proved require cart_count <= most_carts and plans.size == 1 << cart_count
  claim plans.has(result) and result.prevents >= plans[first_carts(cart_count)].prevents

  var best = plans[0]
  for count in 1..cart_count + 1 {
    plan = plans[first_carts(count)]
    if plan.prevents > best.prevents { best = plan }
  }

  best
}

// A set of the largest carts, with a bit for each.
type CartSet = Int where 0 <= it < most_sets

const most_sets = 1 << most_carts

fn first_carts(count: Int) -> CartSet { (1 << count) - 1 }
fn has(set: CartSet, cart: Int) -> Bool { ((set >> cart) & 1) == 1 }
fn is_part_of(some_carts: CartSet, set: CartSet) -> Bool { (some_carts & set) == some_carts }

fn laptops_of(set: CartSet, carts: [Size]) -> Int {
  proved require carts.size <= most_carts
  claim result == laptops_in(set, carts)

  var laptops = 0
  for cart, size in carts {
    if has(set, cart) { laptops += size }
  }

  laptops
}

const not_sent = -1

// `to` has the floor that each of the largest carts goes to, or else `not_sent`.
data Plan { to: [Int; most_carts], prevents: Int }

fn Plan.plus(self, sent: CartSet, floor: Size, prevents: Int) -> Plan {
  claim result.is_step_from(self, sent, floor, prevents)

  var to = @to
  for cart in 0..most_carts {
    if has(sent, cart) { to[cart] = floor }
  }

  Plan { to, prevents: @prevents + prevents }
}

fn Plan.beats(self, other: Plan) -> Bool {
  @prevents > other.prevents or (@prevents == other.prevents and @to < other.to)
}

fn Plan.trips(self) -> List<Trip> {
  claim are_trips_of(result, @to)

  var trips = List<Trip>()
  for cart, floor in @to {
    if floor != not_sent { trips.push(Trip { cart, to: floor }) }
  }

  trips
}

// plans[set] is the best plan that sends only carts of that set. This turns the plans for all but
// the last floor into those for all of them.
fn with_floor(plans: [Plan], carts: [Size], floors: [Shortfalls]) -> List<Plan> {
  proved require floors.size >= 1 and are_best(plans, carts, floors[..floors.size - 1])
  claim are_best(result, carts, floors)

  last = floors.size - 1
  gains = gains_on(floors[last], carts)
  List.filled_by(plans.size, set => {
    plan = best_plan(plans, gains, set, last)
    proof step_is_best(plans, carts, floors, gains, set, plan)
    plan
  })
}

// Returns how many of a floor's shortages each set of carts would prevent.
fn gains_on(shortfalls: [Missing], carts: [Size]) -> List<Int> {
  proved require carts.size <= most_carts
  claim are_gains(result, shortfalls, carts)

  List.filled_by(1 << carts.size, set => {
    laptops = laptops_of(set, carts)
    shortfalls.count(missing => missing <= laptops)
  })
}

// The new floor gets some of the set, or none, and leaves the rest to the others.
fn best_plan(plans: [Plan], gains: [Int], set: CartSet, floor: Size) -> Plan {
  proved require set < plans.size == gains.size
  claim result.is_a_step(plans, gains, set, floor)
  claim result.beats_steps(plans, gains, set, set + 1)

  var best = plans[set]
  for sent in 0..set + 1 {
    if not is_part_of(sent, set) or gains[sent] == 0 { continue }
    plan = plans[set - sent].plus(sent, floor, gains[sent])
    if plan.beats(best) { best = plan }
  }

  best
}
