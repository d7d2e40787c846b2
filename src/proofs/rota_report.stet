// The lemmas behind the rota's claims.
part of rota_report

spec fn SentCart.is_of(self, trip: Trip, offered: [Offer], floors: [Floor]) -> Bool {
  trip.cart < offered.size
    and trip.to < floors.size
    and offered[trip.cart].floor < floors.size
    and @cart_id == offered[trip.cart].cart_id
    and @laptops == offered[trip.cart].laptops
    and @from.is_of(floors[offered[trip.cart].floor])
    and @to.is_of(floors[trip.to])
}

spec fn are_sent(carts: [SentCart], trips: [Trip], offered: [Offer], floors: [Floor]) -> Bool {
  carts.size == trips.size and every i, cart in carts { cart.is_of(trips[i], offered, floors) }
}

// Whether the row is the plan, with the group's and the floors' names.
spec fn RotaRow.shows(self, plan: PeriodPlan, group: DayGroup, floors: [Floor]) -> Bool {
  @is_about(group, plan.slot)
    and @shortages_prevented == plan.chosen.prevents
    and @carts_offered == plan.offered.size
    and are_sent(@carts, plan.chosen.trips, plan.offered, floors)
    and every i, cart in @carts {
      cart.stays == plan.staying.has(plan.offered[plan.chosen.trips[i].cart])
    }
}

spec fn SentCart.is_from(self, offer: Offer, floors: [Floor]) -> Bool {
  offer.floor < floors.size
    and @cart_id == offer.cart_id
    and @laptops == offer.laptops
    and @from.is_of(floors[offer.floor])
}

// Whether the carts are some of the offered ones, and none is there twice.
spec fn are_among(carts: [SentCart], offered: [Offer], floors: [Floor]) -> Bool {
  (every i in 0..carts.size {
    every j in i + 1..carts.size { carts[i].cart_id != carts[j].cart_id }
  })
    and every cart in carts {
      any offer in offered { cart.is_from(offer, floors) }
    }
}

// The carts that are sent take no more from a floor than all of the offered ones would.
proof fn takes_no_more(
  carts: [SentCart],
  offered: [Offer],
  floors: [Floor],
  position: Int,
  day: FloorDay,
) {
  require are_among(carts, offered, floors)
  require have_own_ids(floors) and 0 <= position < floors.size
  claim carts.count(cart => cart.from.floor_id == floors[position].id.value)
    <= carts_leaving(offered, position)
  claim carts.sum(cart => if cart.from.floor_id == floors[position].id.value {
    day.working_in(cart.cart_id)
  } else {
    0
  }) <= laptops_leaving(offered, position, day)

  claim every size: Int {
    carts.count(
      cart => cart.from.floor_id == floors[position].id.value
        and day.working_in(cart.cart_id) >= size
    ) <= large_carts_leaving(offered, position, day, size)
  }

  decreases carts.size

  last = carts.size - 1
  if last >= 0 and offered.find_where(offer => carts[last].is_from(offer, floors)) is some(at) {
    takes_no_more(carts[..last], offered[..at] + offered[at + 1..], floors, position, day)
  }
}

proof fn date_is_safe(
  row: RotaRow,
  offered: [Offer],
  records: BuildingRecords,
  history: History,
  period: Span,
  day: Day,
  date: Date,
) {
  require are_among(row.carts, offered, records.floors) and can_be_away(offered, history, period)
  require history.floor_count == records.floors.size
    and history.days.has(day)
    and records.is_day(day, date)
  claim row.sends_free_carts(records, date, period) and row.leaves_enough(records, date, period)

  prove every cart in row.carts {
    every offer in offered {
      if cart.is_from(offer, records.floors) {
        records.working_in_cart(cart.cart_id, cart.from.floor_id, date) >= cart.laptops >= 1
          and not records.was_on_loan(cart.cart_id, cart.from.floor_id, date, period)
      }
    }
  } by {
    has_the_same_carts(records, day, date, offer.floor, cart.cart_id, period)
  }

  prove every position, floor in records.floors {
    row.carts_from(floor.id.value) == 0
      or records.could_send(
        floor.id.value,
        date,
        row.laptops_from(floor.id.value, records, date),
        row.carts_from(floor.id.value),
        period,
      )
  } by {
    (floor_day, floor_id) = (day.floors[position], floor.id.value)
    (laptops, carts) = (row.laptops_from(floor_id, records, date), row.carts_from(floor_id))
    takes_no_more(row.carts, offered, records.floors, position, floor_day)
    prove every cart in row.carts {
      floor_day.working_in(cart.cart_id) == records.working_in_cart(cart.cart_id, floor_id, date)
    } by {
      has_the_same_carts(records, day, date, position, cart.cart_id, period)
    }

    could_send_the_same(records, day, date, position, laptops, carts, period)
  }
}

proof fn date_has_large_enough(
  row: RotaRow,
  offered: [Offer],
  records: BuildingRecords,
  history: History,
  period: Span,
  day: Day,
  date: Date,
) {
  require are_among(row.carts, offered, records.floors)
    and leave_large_enough(offered, history, period)
  require history.floor_count == records.floors.size
    and history.days.has(day)
    and records.is_day(day, date)
  claim row.leaves_large_enough(records, date, period)

  prove every position, floor in records.floors {
    every size: Size {
      size == 0
        or row.large_carts_from(floor.id.value, size, records, date) == 0
        or records.could_send_large(
          floor.id.value,
          date,
          size,
          row.large_carts_from(floor.id.value, size, records, date),
          period,
        )
    }
  } by {
    (floor_day, floor_id) = (day.floors[position], floor.id.value)
    carts = row.large_carts_from(floor_id, size, records, date)
    takes_no_more(row.carts, offered, records.floors, position, floor_day)
    prove every cart in row.carts {
      floor_day.working_in(cart.cart_id) == records.working_in_cart(cart.cart_id, floor_id, date)
    } by {
      has_the_same_carts(records, day, date, position, cart.cart_id, period)
    }

    prove carts <= large_carts_leaving(offered, position, floor_day, size)
    could_send_as_large(records, day, date, position, size, carts, period)
  }
}

// Whether the history has a day for each of the group's dates that counts.
spec fn is_history_of(history: History, records: BuildingRecords, group: DayGroup) -> Bool {
  history.floor_count == records.floors.size and every date in group.dates {
    not records.has_date(date) or any day in history.days { records.is_day(day, date) }
  }
}

proof fn row_is_safe(
  row: RotaRow,
  offered: [Offer],
  records: BuildingRecords,
  group: DayGroup,
  history: History,
  period: Span,
) {
  require row.sends_each_once(records.floors) and are_among(row.carts, offered, records.floors)
  require can_be_away(offered, history, period) and is_history_of(history, records, group)
  claim row.is_safe(records, group, period)

  prove every date in group.dates {
    every day in history.days {
      if records.is_day(day, date) {
        row.sends_free_carts(records, date, period)
          and row.leaves_enough(records, date, period)
          and row.leaves_large_enough(records, date, period)
      }
    }
  } by {
    date_is_safe(row, offered, records, history, period, day, date)
    date_has_large_enough(row, offered, records, history, period, day, date)
  }
}

proof fn arrive_the_same(
  carts: [SentCart],
  trips: [Trip],
  offered: [Offer],
  floors: [Floor],
  floor: Int,
) {
  require are_sent(carts, trips, offered, floors)
    and have_own_ids(floors)
    and 0 <= floor < floors.size
  claim carts.sum(cart => if cart.to.floor_id == floors[floor].id.value { cart.laptops } else { 0 })
    == arriving(trips, offered.map(cart => Size(cart.laptops)), floor)

  last = trips.size - 1
  if last >= 0 {
    arrive_the_same(carts[..last], trips[..last], offered, floors, floor)
  }
}

proof fn row_keeps_its_rules(
  row: RotaRow,
  plan: PeriodPlan,
  records: BuildingRecords,
  group: DayGroup,
  history: History,
  limit: Int,
) {
  require row.shows(plan, group, records.floors) and plan.is_sound(history, limit)
  require is_history_of(history, records, group)
  claim row.sends_each_once(records.floors) and row.is_safe(records, group, plan.slot.span)
  claim row.is_best(plan.offered, records.floors, history, plan.slot.span, limit)

  (trips, offered, floors) = (plan.chosen.trips, plan.offered, records.floors)
  prove row.sends_each_once(floors) and are_among(row.carts, offered, floors)
  row_is_safe(row, offered, records, group, history, plan.slot.span)

  prove every floor in 0..floors.size {
    row.laptops_to(floors[floor].id.value)
      == arriving(trips, offered.map(cart => Size(cart.laptops)), floor)
  } by {
    arrive_the_same(row.carts, trips, offered, floors, floor)
  }
}

proof fn row_leaves_safely(
  row: RotaRow,
  next: RotaRow,
  plan: PeriodPlan,
  next_plan: PeriodPlan,
  records: BuildingRecords,
  group: DayGroup,
  history: History,
) {
  require row.shows(plan, group, records.floors) and next.shows(next_plan, group, records.floors)
  require plan.can_leave(plan.staying, next_plan, history)
  require row.sends_each_once(records.floors) and is_history_of(history, records, group)
  claim row.leaves_for(next) and row.waits_safely(next, records, group)

  prove every i, cart in row.carts {
    next.has_there(cart) == next_plan.has_trip(cart.cart_id, plan.chosen.trips[i].to)
  }

  if row.ends.minute < next.starts.minute {
    wait = Span { starts: row.ends.minute, ends: next.starts.minute }
    row_is_safe(row.waiting(), plan.staying, records, group, history, wait)
  }
}

proof fn rows_keep_their_rules(
  rows: [RotaRow],
  plans: [PeriodPlan],
  records: BuildingRecords,
  group: DayGroup,
  history: History,
  slots: [Slot],
  limit: Int,
) {
  require are_planned(plans, history, slots, limit) and is_history_of(history, records, group)
  require rows.size == plans.size
    and every i, row in rows { row.shows(plans[i], group, records.floors) }
  claim every i, row in rows {
    row.is_safe(records, group, plans[i].slot.span)
      and row.is_best(plans[i].offered, records.floors, history, plans[i].slot.span, limit)
  } by {
    row_keeps_its_rules(row, plans[i], records, group, history, limit)
  }

  claim every i in 1..rows.size {
    rows[i - 1].leaves_for(rows[i]) and rows[i - 1].waits_safely(rows[i], records, group)
  } by {
    row_keeps_its_rules(rows[i - 1], plans[i - 1], records, group, history, limit)
    row_leaves_safely(rows[i - 1], rows[i], plans[i - 1], plans[i], records, group, history)
  }
}
