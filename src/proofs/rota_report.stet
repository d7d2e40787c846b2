// The lemmas behind the rota's claims.
part of rota_report

spec fn SentCart.is_of(self, trip: Trip, offered: [Offer], floors: [Floor]) -> Bool {
  trip.cart < offered.size
    and trip.to < floors.size
    and offered[trip.cart].floor < floors.size
    and @cart_id == offered[trip.cart].cart_id
    and @laptops == offered[trip.cart].laptops
    and @from.is_of(floors[offered[trip.cart].floor])
    and @to.is_of(floors[trip.to])
}

spec fn are_sent(carts: [SentCart], trips: [Trip], offered: [Offer], floors: [Floor]) -> Bool {
  carts.size == trips.size and every i, cart in carts { cart.is_of(trips[i], offered, floors) }
}

spec fn SentCart.is_from(self, offer: Offer, floors: [Floor]) -> Bool {
  offer.floor < floors.size
    and @cart_id == offer.cart_id
    and @laptops == offer.laptops
    and @from.is_of(floors[offer.floor])
}

// Whether the carts are some of the offered ones, and none is there twice.
spec fn are_among(carts: [SentCart], offered: [Offer], floors: [Floor]) -> Bool {
  (every i in 0..carts.size {
    every j in i + 1..carts.size { carts[i].cart_id != carts[j].cart_id }
  })
    and every cart in carts {
      any offer in offered { cart.is_from(offer, floors) }
    }
}

spec fn can_be_away(carts: [Offer], history: History, window: Span) -> Bool {
  can_all_leave(carts, history, window)
    and leave_large_enough(carts, history, window)
    and every cart in carts { cart.was_free(history, window) }
}

// A floor that offers a cart wasn't short in the period, and only one that was receives any.
proof fn goes_elsewhere(
  trips: [Trip],
  offered: [Offer],
  shortfalls: [Shortfalls],
  history: History,
  slots: [Slot],
  at: Int,
) {
  require 0 <= at < slots.size
    and are_apart(slots)
    and every day in history.days { day.slots == slots }
  require are_shortfalls(shortfalls, history, slots[at].span)
    and can_all_leave(offered, history, slots[at].span)
  require every trip in trips {
    trip.cart < offered.size and trip.to < shortfalls.size and not shortfalls[trip.to].is_empty()
  }

  claim every trip in trips { offered[trip.cart].floor != trip.to } by {
    period = slots[at].span
    prove prevented(shortfalls[trip.to], shortfalls[trip.to][0]) >= 1
    if offered[trip.cart].floor == trip.to {
      prove carts_leaving(offered, trip.to) >= 1
      prove every day in history.days { times_short_that_day(day, trip.to, 0, period) == 0 } by {
        floor_day = day.floors[trip.to]
        prove every minute in period.starts..period.ends { not lacks(floor_day, minute, 0) }
      }
    }
  }
}

// The carts that are sent take no more from a floor than all of the offered ones would.
proof fn takes_no_more(
  carts: [SentCart],
  offered: [Offer],
  floors: [Floor],
  position: Int,
  day: FloorDay,
) {
  require are_among(carts, offered, floors)
  require have_own_ids(floors) and 0 <= position < floors.size
  claim carts.count(cart => cart.from.floor_id == floors[position].id.value)
    <= carts_leaving(offered, position)
  claim carts.sum(cart => if cart.from.floor_id == floors[position].id.value {
    day.working_in(cart.cart_id)
  } else {
    0
  }) <= laptops_leaving(offered, position, day)

  claim every size: Int {
    carts.count(
      cart => cart.from.floor_id == floors[position].id.value
        and day.working_in(cart.cart_id) >= size
    ) <= large_carts_leaving(offered, position, day, size)
  }

  decreases carts.size

  last = carts.size - 1
  if last >= 0 and offered.find_where(offer => carts[last].is_from(offer, floors)) is some(at) {
    takes_no_more(carts[..last], offered[..at] + offered[at + 1..], floors, position, day)
  }
}

proof fn date_is_safe(
  row: RotaRow,
  offered: [Offer],
  records: BuildingRecords,
  history: History,
  period: Span,
  day: Day,
  date: Date,
) {
  require are_among(row.carts, offered, records.floors) and can_be_away(offered, history, period)
  require history.floor_count == records.floors.size
    and history.days.has(day)
    and records.is_day(day, date)
  claim row.sends_free_carts(records, date, period) and row.leaves_enough(records, date, period)

  prove every cart in row.carts {
    every offer in offered {
      if cart.is_from(offer, records.floors) {
        records.working_in_cart(cart.cart_id, cart.from.floor_id, date) >= cart.laptops >= 1
          and not records.was_on_loan(cart.cart_id, cart.from.floor_id, date, period)
      }
    }
  } by {
    has_the_same_carts(records, day, date, offer.floor, cart.cart_id, period)
  }

  prove every position, floor in records.floors {
    row.carts_from(floor.id.value) == 0
      or records.could_send(
        floor.id.value,
        date,
        row.laptops_from(floor.id.value, records, date),
        row.carts_from(floor.id.value),
        period,
      )
  } by {
    (floor_day, floor_id) = (day.floors[position], floor.id.value)
    (laptops, carts) = (row.laptops_from(floor_id, records, date), row.carts_from(floor_id))
    takes_no_more(row.carts, offered, records.floors, position, floor_day)
    prove every cart in row.carts {
      floor_day.working_in(cart.cart_id) == records.working_in_cart(cart.cart_id, floor_id, date)
    } by {
      has_the_same_carts(records, day, date, position, cart.cart_id, period)
    }

    could_send_the_same(records, day, date, position, laptops, carts, period)
  }
}

proof fn date_has_large_enough(
  row: RotaRow,
  offered: [Offer],
  records: BuildingRecords,
  history: History,
  period: Span,
  day: Day,
  date: Date,
) {
  require are_among(row.carts, offered, records.floors)
    and leave_large_enough(offered, history, period)
  require history.floor_count == records.floors.size
    and history.days.has(day)
    and records.is_day(day, date)
  claim row.leaves_large_enough(records, date, period)

  prove every position, floor in records.floors {
    every size: Size {
      size == 0
        or row.large_carts_from(floor.id.value, size, records, date) == 0
        or records.could_send_large(
          floor.id.value,
          date,
          size,
          row.large_carts_from(floor.id.value, size, records, date),
          period,
        )
    }
  } by {
    (floor_day, floor_id) = (day.floors[position], floor.id.value)
    carts = row.large_carts_from(floor_id, size, records, date)
    takes_no_more(row.carts, offered, records.floors, position, floor_day)
    prove every cart in row.carts {
      floor_day.working_in(cart.cart_id) == records.working_in_cart(cart.cart_id, floor_id, date)
    } by {
      has_the_same_carts(records, day, date, position, cart.cart_id, period)
    }

    prove carts <= large_carts_leaving(offered, position, floor_day, size)
    could_send_as_large(records, day, date, position, size, carts, period)
  }
}

// Whether the history has a day for each of the group's dates that counts.
spec fn is_history_of(history: History, records: BuildingRecords, group: DayGroup) -> Bool {
  history.floor_count == records.floors.size and every date in group.dates {
    not records.has_date(date) or any day in history.days { records.is_day(day, date) }
  }
}

proof fn row_is_safe(
  row: RotaRow,
  offered: [Offer],
  records: BuildingRecords,
  group: DayGroup,
  history: History,
  period: Span,
) {
  require row.sends_each_once(records.floors) and are_among(row.carts, offered, records.floors)
  require can_be_away(offered, history, period) and is_history_of(history, records, group)
  claim row.is_safe(records, group, period)

  prove every date in group.dates {
    every day in history.days {
      if records.is_day(day, date) {
        row.sends_free_carts(records, date, period)
          and row.leaves_enough(records, date, period)
          and row.leaves_large_enough(records, date, period)
      }
    }
  } by {
    date_is_safe(row, offered, records, history, period, day, date)
    date_has_large_enough(row, offered, records, history, period, day, date)
  }
}

proof fn is_sent_once(row: RotaRow, trips: [Trip], offered: [Offer], floors: [Floor]) {
  require is_way(trips, offered.size, trips.size) and are_sent(row.carts, trips, offered, floors)
  require are_in_order(offered) and every trip in trips { offered[trip.cart].floor != trip.to }
  require have_own_ids(floors)
  claim row.sends_each_once(floors) and are_among(row.carts, offered, floors)
}

proof fn row_waits_safely(
  row: RotaRow,
  next: RotaRow,
  trips: [Trip],
  offered: [Offer],
  staying: [Offer],
  records: BuildingRecords,
  group: DayGroup,
  history: History,
) {
  require row.sends_each_once(records.floors)
    and are_sent(row.carts, trips, offered, records.floors)
  require every i, cart in row.carts { cart.stays == staying.has(offered[trips[i].cart]) }
  require is_history_of(history, records, group)
  require if row.ends.minute < next.starts.minute {
    can_be_away(staying, history, Span { starts: row.ends.minute, ends: next.starts.minute })
  }

  claim row.waits_safely(next, records, group)

  if row.ends.minute < next.starts.minute {
    wait = Span { starts: row.ends.minute, ends: next.starts.minute }
    row_is_safe(row.waiting(), staying, records, group, history, wait)
  }
}

// `are_shortfalls` only speaks of numbers that fit in a Size. What arrives does, since a cart has
// at most 1,000 laptops.
proof fn little_arrives(trips: [Trip], carts: [Size], floor: Int) {
  require every laptops in carts { laptops <= 1000 }
  claim 0 <= arriving(trips, carts, floor) <= 1000 * trips.size
}

proof fn prevents_the_same(
  trips: [Trip],
  carts: [Size],
  shortfalls: [Shortfalls],
  history: History,
  period: Span,
) {
  require are_shortfalls(shortfalls, history, period)
    and trips.size <= dispatch.most_carts
    and every laptops in carts { laptops <= 1000 }
  claim prevented_by(trips, carts, shortfalls) == range_list(0, shortfalls.size)
    .sum(floor => prevented_on(history, floor, arriving(trips, carts, floor), period))

  prove every floor in 0..shortfalls.size {
    prevented(shortfalls[floor], arriving(trips, carts, floor))
      == prevented_on(history, floor, arriving(trips, carts, floor), period)
  } by {
    little_arrives(trips, carts, floor)
  }
}

proof fn arrive_the_same(
  carts: [SentCart],
  trips: [Trip],
  offered: [Offer],
  floors: [Floor],
  floor: Int,
) {
  require are_sent(carts, trips, offered, floors)
    and have_own_ids(floors)
    and 0 <= floor < floors.size
  claim carts.sum(cart => if cart.to.floor_id == floors[floor].id.value { cart.laptops } else { 0 })
    == arriving(trips, offered.map(cart => Size(cart.laptops)), floor)

  last = trips.size - 1
  if last >= 0 {
    arrive_the_same(carts[..last], trips[..last], offered, floors, floor)
  }
}

proof fn row_is_best(
  row: RotaRow,
  trips: [Trip],
  offered: [Offer],
  shortfalls: [Shortfalls],
  floors: [Floor],
  history: History,
  period: Span,
  limit: Limit,
) {
  require are_shortfalls(shortfalls, history, period)
    and floors.size == history.floor_count
    and have_own_ids(floors)
  require is_way(trips, offered.size, limit) and are_sent(row.carts, trips, offered, floors)
  require row.carts_offered == offered.size
  require row.shortages_prevented
    == prevented_by(trips, offered.map(cart => Size(cart.laptops)), shortfalls)
  require every other: [Trip] {
    if is_way(other, offered.size, limit) {
      prevented_by(other, offered.map(cart => Size(cart.laptops)), shortfalls)
        <= row.shortages_prevented
    }
  }

  claim row.is_best(offered, floors, history, period, limit)

  carts = offered.map(cart => Size(cart.laptops))
  prevents_the_same(trips, carts, shortfalls, history, period)
  prove every floor in 0..floors.size {
    row.laptops_to(floors[floor].id.value) == arriving(trips, carts, floor)
  } by {
    arrive_the_same(row.carts, trips, offered, floors, floor)
  }

  prove every other: [Trip] {
    if is_way(other, offered.size, limit) {
      range_list(0, floors.size)
          .sum(floor => prevented_on(history, floor, arriving(other, carts, floor), period))
        <= row.shortages_prevented
    }
  } by {
    prevents_the_same(other, carts, shortfalls, history, period)
  }
}
