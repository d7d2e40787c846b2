// The terms and the lemmas behind the claims of `for_day`.
part of rota_plan

// How many shortages wouldn't have happened with those trips made.
pub spec fn prevented_with(trips: [Trip], offered: [Offer], history: History, period: Span) -> Int {
  range_list(0, history.floor_count).sum(
    floor => prevented_on(
      history,
      floor,
      arriving(trips, offered.map(cart => Size(cart.laptops)), floor),
      period,
    )
  )
}

// Whether no way to send the offered carts within the limit prevents more than `count` shortages.
pub spec fn cant_be_beaten(
  count: Int,
  offered: [Offer],
  history: History,
  period: Span,
  limit: Int,
) -> Bool {
  every trips: [Trip] {
    if is_way(trips, offered.size, limit) {
      prevented_with(trips, offered, history, period) <= count
    }
  }
}

// Whether the plan sends carts that can be away, each to another floor, in the best way.
pub spec fn PeriodPlan.is_sound(self, history: History, floors: [FloorDates], limit: Int) -> Bool {
  @slot.period is not none
    and are_in_order(@offered)
    and can_be_away(@offered, floors, @slot.span)
    and is_way(@chosen.trips, @offered.size, limit)
    and (every trip in @chosen.trips {
      trip.to < history.floor_count and trip.to != @offered[trip.cart].floor
    })
    and @chosen.prevents == prevented_with(@chosen.trips, @offered, history, @slot.span)
    and cant_be_beaten(@chosen.prevents, @offered, history, @slot.span, limit)
}

pub spec fn PeriodPlan.has_trip(self, cart_id: Int, to: Int) -> Bool {
  any trip in @chosen.trips {
    trip.cart < @offered.size and @offered[trip.cart].cart_id == cart_id and trip.to == to
  }
}

// Whether only carts that the next plan wants there stay. With no time in between they all do, and
// otherwise they can be away for that time.
pub spec fn PeriodPlan.can_leave(
  self,
  staying: [Offer],
  next: PeriodPlan,
  floors: [FloorDates],
) -> Bool {
  (ends, starts) = (@slot.span.ends, next.slot.span.starts)
  (every trip in @chosen.trips {
    trip.cart < @offered.size
      and if next.has_trip(@offered[trip.cart].cart_id, trip.to) {
        staying.has(@offered[trip.cart]) or ends < starts
      } else {
        not staying.has(@offered[trip.cart])
      }
  })
    and if ends < starts {
      can_be_away(staying, floors, Span { starts: ends, ends: starts })
    }
}

pub spec fn are_planned(
  plans: [PeriodPlan],
  history: History,
  floors: [FloorDates],
  slots: [Slot],
  limit: Int,
) -> Bool {
  (every plan in plans {
    slots.has(plan.slot) and plan.is_sound(history, floors, limit)
  })
    and (every i in 0..plans.size {
      every j in i + 1..plans.size { plans[i].slot.span.ends <= plans[j].slot.span.starts }
    })
    and (every i in 1..plans.size {
      plans[i - 1].can_leave(plans[i - 1].staying, plans[i], floors)
    })
    and if plans.last() is some(last) { last.staying.is_empty() }
}

// A floor that offers a cart wasn't short in the period, and only one that was receives any.
proof fn goes_elsewhere(
  trips: [Trip],
  offered: [Offer],
  shortfalls: [Shortfalls],
  history: History,
  floors: [FloorDates],
  slot: Slot,
) {
  require every day in history.days { are_apart(day.slots) and day.slots.has(slot) }
  require are_shortfalls(shortfalls, history, slot.span) and can_be_away(offered, floors, slot.span)
  require are_the_same_days(history, floors)
  require every trip in trips {
    trip.cart < offered.size and trip.to < shortfalls.size and not shortfalls[trip.to].is_empty()
  }

  claim every trip in trips { offered[trip.cart].floor != trip.to } by {
    period = slot.span
    prove prevented(shortfalls[trip.to], shortfalls[trip.to][0]) >= 1
    if offered[trip.cart].floor == trip.to {
      prove every floor in floors[trip.to] {
        floor.laptops_kept(ids_from(offered, trip.to)) <= floor.carts.sum(cart => cart.working)
      }

      prove every day in history.days { times_short_that_day(day, trip.to, 0, period) == 0 } by {
        floor_day = day.floors[trip.to]
        prove every minute in period.starts..period.ends { not lacks(floor_day, minute, 0) }
      }
    }
  }
}

// `are_shortfalls` only speaks of numbers that fit in a Size. What arrives does, since a cart has
// at most 1,000 laptops.
proof fn little_arrives(trips: [Trip], carts: [Size], floor: Int) {
  require every laptops in carts { laptops <= 1000 }
  claim 0 <= arriving(trips, carts, floor) <= 1000 * trips.size
}

proof fn prevents_the_same(
  trips: [Trip],
  carts: [Size],
  shortfalls: [Shortfalls],
  history: History,
  period: Span,
) {
  require are_shortfalls(shortfalls, history, period)
    and trips.size <= most_carts
    and every laptops in carts { laptops <= 1000 }
  claim prevented_by(trips, carts, shortfalls) == range_list(0, shortfalls.size)
    .sum(floor => prevented_on(history, floor, arriving(trips, carts, floor), period))

  prove every floor in 0..shortfalls.size {
    prevented(shortfalls[floor], arriving(trips, carts, floor))
      == prevented_on(history, floor, arriving(trips, carts, floor), period)
  } by {
    little_arrives(trips, carts, floor)
  }
}

// What `choose` claims of the shortfalls holds of the lessons too.
proof fn best_for_the_lessons(
  chosen: Dispatch,
  offered: [Offer],
  shortfalls: [Shortfalls],
  history: History,
  period: Span,
  limit: Limit,
) {
  require are_shortfalls(shortfalls, history, period) and is_way(chosen.trips, offered.size, limit)
  require chosen.prevents
    == prevented_by(chosen.trips, offered.map(cart => Size(cart.laptops)), shortfalls)
  require every other: [Trip] {
    if is_way(other, offered.size, limit) {
      prevented_by(other, offered.map(cart => Size(cart.laptops)), shortfalls) <= chosen.prevents
    }
  }

  claim chosen.prevents == prevented_with(chosen.trips, offered, history, period)
  claim cant_be_beaten(chosen.prevents, offered, history, period, limit)

  carts = offered.map(cart => Size(cart.laptops))
  prevents_the_same(chosen.trips, carts, shortfalls, history, period)

  // The two counts agree for every other way too, so the best by one is the best by the other.
  prove every other: [Trip] {
    if is_way(other, offered.size, limit) {
      prevented_with(other, offered, history, period) <= chosen.prevents
    }
  } by {
    prevents_the_same(other, carts, shortfalls, history, period)
  }
}
