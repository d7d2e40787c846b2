// The lemmas behind the claims of `choose`. In these, `to` has a floor for each of the largest
// carts.
part of dispatch

spec fn laptops_in(set: CartSet, carts: [Size]) -> Int {
  range_list(0, carts.size)
    .sum(cart => if cart < most_carts and has(set, cart) { carts[cart] } else { 0 })
}

spec fn brought(to: [Int], carts: [Size], floor: Int) -> Int {
  range_list(0, carts.size)
    .sum(cart => if cart < to.size and to[cart] == floor { carts[cart] } else { 0 })
}

spec fn score(to: [Int], carts: [Size], floors: [Shortfalls]) -> Int {
  if floors.size == 0 { return 0 }
  last = floors.size - 1
  score(to, carts, floors[..last]) + prevented(floors[last], brought(to, carts, last))
}

// Whether every cart that goes to one of the first `floor_count` floors is in the set.
spec fn sends_only(to: [Int], set: CartSet, floor_count: Int) -> Bool {
  to.size == most_carts and every cart in 0..most_carts {
    if 0 <= to[cart] < floor_count { has(set, cart) }
  }
}

spec fn Plan.is_true(self, set: CartSet, carts: [Size], floors: [Shortfalls]) -> Bool {
  @prevents == score(@to, carts, floors) and every cart in 0..most_carts {
    @to[cart] == not_sent
      or (has(set, cart) and 0 <= @to[cart] < floors.size and not floors[@to[cart]].is_empty())
  }
}

spec fn Plan.is_best(self, set: CartSet, carts: [Size], floors: [Shortfalls]) -> Bool {
  @is_true(set, carts, floors) and every to: [Int] {
    if sends_only(to, set, floors.size) { score(to, carts, floors) <= @prevents }
  }
}

spec fn are_best(plans: [Plan], carts: [Size], floors: [Shortfalls]) -> Bool {
  carts.size <= most_carts
    and plans.size == 1 << carts.size
    and plans.size <= most_sets
    and every set, plan in plans { plan.is_best(set, carts, floors) }
}

spec fn are_gains(gains: [Int], shortfalls: [Missing], carts: [Size]) -> Bool {
  carts.size <= most_carts
    and gains.size == 1 << carts.size
    and gains.size <= most_sets
    and every set, gain in gains { gain == prevented(shortfalls, laptops_in(set, carts)) }
}

spec fn Plan.is_step_from(self, rest: Plan, sent: CartSet, floor: Int, prevents: Int) -> Bool {
  @prevents == rest.prevents + prevents and every cart in 0..most_carts {
    @to[cart] == if has(sent, cart) { floor } else { rest.to[cart] }
  }
}

spec fn Plan.is_a_step(self, plans: [Plan], gains: [Int], set: CartSet, floor: Int) -> Bool {
  set < plans.size == gains.size
    and (self == plans[set] or any sent in 0..set + 1 {
      is_part_of(sent, set)
        and gains[sent] != 0
        and @is_step_from(plans[set - sent], sent, floor, gains[sent])
    })
}

spec fn Plan.beats_steps(self, plans: [Plan], gains: [Int], set: CartSet, tried: Int) -> Bool {
  tried <= set + 1
    and set < plans.size == gains.size
    and @prevents >= plans[set].prevents
    and every sent in 0..tried {
      if is_part_of(sent, set) and gains[sent] != 0 {
        @prevents >= plans[set - sent].prevents + gains[sent]
      }
    }
}

spec fn are_trips_of(trips: [Trip], to: [Int]) -> Bool {
  is_way(trips, to.size, trips.size)
    and (every trip in trips { to[trip.cart] == trip.to })
    and every cart, floor in to {
      floor == not_sent or any trip in trips { trip.cart == cart }
    }
}

// The carts that go to one floor. The sum has a term for each of the `most_carts` bits.
spec fn set_for(to: [Int], floor: Int) -> CartSet {
  require to.size == most_carts
  claim every cart in 0..most_carts { has(result, cart) == (to[cart] == floor) }

  Int(to[0] == floor)
    + 2 * Int(to[1] == floor)
    + 4 * Int(to[2] == floor)
    + 8 * Int(to[3] == floor)
    + 16 * Int(to[4] == floor)
    + 32 * Int(to[5] == floor)
}

proof fn parts(sent: CartSet, set: CartSet) {
  claim is_part_of(sent, set)
    == every cart in 0..most_carts { not has(sent, cart) or has(set, cart) }
  claim if is_part_of(sent, set) {
    sent <= set and every cart in 0..most_carts {
      has(set - sent, cart) == (has(set, cart) and not has(sent, cart))
    }
  }
}

proof fn same_score(a: [Int], b: [Int], carts: [Size], floors: [Shortfalls]) {
  require a.size == b.size and every cart in 0..a.size {
    a[cart] == b[cart] or not (0 <= a[cart] < floors.size or 0 <= b[cart] < floors.size)
  }

  claim score(a, carts, floors) == score(b, carts, floors)

  if floors.size > 0 { same_score(a, b, carts, floors[..floors.size - 1]) }
}

proof fn step_is_true(
  plan: Plan,
  rest: Plan,
  set: CartSet,
  sent: CartSet,
  carts: [Size],
  floors: [Shortfalls],
) {
  require floors.size >= 1 and carts.size <= most_carts and sent <= set and is_part_of(sent, set)
  require not floors[floors.size - 1].is_empty()
  require rest.is_true(set - sent, carts, floors[..floors.size - 1])
  require plan.is_step_from(
    rest,
    sent,
    floors.size - 1,
    prevented(floors[floors.size - 1], laptops_in(sent, carts)),
  )
  claim plan.is_true(set, carts, floors)

  last = floors.size - 1
  same_score(plan.to, rest.to, carts, floors[..last])
  prove every cart in 0..most_carts { (plan.to[cart] == last) == has(sent, cart) }
}

proof fn step_is_best(
  plans: [Plan],
  carts: [Size],
  floors: [Shortfalls],
  gains: [Int],
  set: CartSet,
  plan: Plan,
) {
  require floors.size >= 1 and are_best(plans, carts, floors[..floors.size - 1])
  require are_gains(gains, floors[floors.size - 1], carts)
  require plan.is_a_step(plans, gains, set, floors.size - 1)
    and plan.beats_steps(plans, gains, set, set + 1)
  claim plan.is_best(set, carts, floors)

  last = floors.size - 1
  prove plan.is_true(set, carts, floors) by {
    if plan != plans[set] {
      prove every sent in 0..set + 1 {
        if is_part_of(sent, set)
            and gains[sent] != 0
            and plan.is_step_from(plans[set - sent], sent, last, gains[sent]) {
          plan.is_true(set, carts, floors)
        }
      } by {
        step_is_true(plan, plans[set - sent], set, sent, carts, floors)
      }
    }
  }

  // Any other way gives the last floor some of the set, and does no better with the rest.
  prove every to: [Int] {
    if sends_only(to, set, floors.size) { score(to, carts, floors) <= plan.prevents }
  } by {
    sent = set_for(to, last)
    parts(sent, set)
    prove brought(to, carts, last) == laptops_in(sent, carts)
    prove sends_only(to, set, last) and sends_only(to, set - sent, last)
  }
}

proof fn scores_compare(
  to: [Int],
  largest: [Size],
  trips: [Trip],
  carts: [Size],
  floors: [Shortfalls],
) {
  require every floor in 0..floors.size {
    arriving(trips, carts, floor) <= brought(to, largest, floor)
  }

  claim prevented_by(trips, carts, floors) <= score(to, largest, floors)
  claim if every floor in 0..floors.size {
    arriving(trips, carts, floor) == brought(to, largest, floor)
  } {
    prevented_by(trips, carts, floors) == score(to, largest, floors)
  }

  if floors.size > 0 {
    last = floors.size - 1
    scores_compare(to, largest, trips, carts, floors[..last])
  }
}

proof fn positions_rise(trips: [Trip], cart_count: Int, limit: Int) {
  require is_way(trips, cart_count, limit) and cart_count >= 0
  claim (every i, trip in trips { i <= trip.cart }) and trips.size <= cart_count

  if trips.size > 0 {
    positions_rise(trips[..trips.size - 1], trips[trips.size - 1].cart, limit)
  }
}

proof fn bring_the_same(trips: [Trip], to: [Int], carts: [Size], count: Int, floor: Int) {
  require 0 <= count <= carts.size
    and count <= to.size
    and floor >= 0
    and are_trips_of(trips, to[..count])
  claim arriving(trips, carts, floor) == brought(to, carts[..count], floor)
  decreases count

  if count > 0 {
    prove brought(to, carts[..count], floor)
      == brought(to, carts[..count - 1], floor)
        + if to[count - 1] == floor { carts[count - 1] } else { 0 }
    if trips.size > 0 and trips[trips.size - 1].cart == count - 1 {
      bring_the_same(trips[..trips.size - 1], to, carts, count - 1, floor)
    } else {
      bring_the_same(trips, to, carts, count - 1, floor)
    }
  }
}

proof fn same_as_its_trips(
  plan: Plan,
  trips: [Trip],
  carts: [Size],
  largest: [Size],
  floors: [Shortfalls],
) {
  require largest.size <= most_carts
    and largest.size <= carts.size
    and largest == carts[..largest.size]
    and are_trips_of(trips, plan.to)
  require any set in 0..most_sets {
    set < 1 << largest.size and plan.is_true(set, largest, floors)
  }

  claim is_way(trips, largest.size, largest.size)
  claim every trip in trips { trip.to < floors.size and not floors[trip.to].is_empty() }
  claim plan.prevents == prevented_by(trips, carts, floors)

  prove every cart in largest.size..most_carts { plan.to[cart] == not_sent }

  positions_rise(trips, largest.size, most_carts)
  prove every floor in 0..floors.size {
    arriving(trips, carts, floor) == brought(plan.to, largest, floor)
  } by {
    bring_the_same(trips, plan.to, carts, largest.size, floor)
  }

  scores_compare(plan.to, largest, trips, carts, floors)
}

proof fn bring_no_less(trips: [Trip], to: [Int], carts: [Size], count: Int, floor: Int) {
  require trips.size <= count <= carts.size and count <= to.size and is_most_first(carts)
  require every i, trip in trips { i <= trip.cart < carts.size and to[i] == trip.to }
  claim arriving(trips, carts, floor) <= brought(to, carts[..count], floor)
  decreases count

  if count > 0 {
    prove brought(to, carts[..count], floor)
      == brought(to, carts[..count - 1], floor)
        + if to[count - 1] == floor { carts[count - 1] } else { 0 }
    bring_no_less(trips[..min(trips.size, count - 1)], to, carts, count - 1, floor)
  }
}

// A way does no worse if its first trip takes the largest cart, its second the next, and so on.
proof fn largest_do_as_well(
  trips: [Trip],
  carts: [Size],
  largest: [Size],
  floors: [Shortfalls],
  plan: Plan,
) {
  require largest.size <= most_carts
    and largest.size <= carts.size
    and largest == carts[..largest.size]
    and is_most_first(carts)
  require is_way(trips, carts.size, most_carts)
    and (trips.size <= largest.size or largest.size == carts.size)
  require plan.is_best(first_carts(largest.size), largest, floors)
  claim prevented_by(trips, carts, floors) <= plan.prevents

  positions_rise(trips, carts.size, most_carts)
  to = range_list(0, most_carts).map(i => if i < trips.size { Int(trips[i].to) } else { not_sent })
  prove every floor in 0..floors.size {
    arriving(trips, carts, floor) <= brought(to, largest, floor)
  } by {
    bring_no_less(trips, to, carts, largest.size, floor)
  }

  scores_compare(to, largest, trips, carts, floors)
}
