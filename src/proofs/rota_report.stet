// The lemmas behind the rota's claims.
part of rota_report

spec fn SentCart.is_of(self, trip: Trip, offered: [Offer], floors: [Floor]) -> Bool {
  trip.cart < offered.size
    and trip.to < floors.size
    and offered[trip.cart].floor < floors.size
    and @cart_id == offered[trip.cart].cart_id
    and @laptops == offered[trip.cart].laptops
    and @from.is_of(floors[offered[trip.cart].floor])
    and @to.is_of(floors[trip.to])
}

spec fn are_sent(carts: [SentCart], trips: [Trip], offered: [Offer], floors: [Floor]) -> Bool {
  carts.size == trips.size and every i, cart in carts { cart.is_of(trips[i], offered, floors) }
}

// Whether the row is the plan, with the group's and the floors' names.
spec fn RotaRow.shows(self, plan: PeriodPlan, group: DayGroup, floors: [Floor]) -> Bool {
  @is_about(group, plan.slot)
    and @shortages_prevented == plan.chosen.prevents
    and @carts_offered == plan.offered.size
    and are_sent(@carts, plan.chosen.trips, plan.offered, floors)
    and every i, cart in @carts {
      cart.stays == plan.staying.has(plan.offered[plan.chosen.trips[i].cart])
    }
}

spec fn SentCart.is_from(self, offer: Offer, floors: [Floor]) -> Bool {
  offer.floor < floors.size
    and @cart_id == offer.cart_id
    and @laptops == offer.laptops
    and @from.is_of(floors[offer.floor])
}

spec fn are_among(carts: [SentCart], offered: [Offer], floors: [Floor]) -> Bool {
  every cart in carts {
    any offer in offered { cart.is_from(offer, floors) }
  }
}

proof fn takes_no_others(row: RotaRow, offered: [Offer], floors: [Floor], position: Int) {
  require are_among(row.carts, offered, floors)
    and have_own_ids(floors)
    and 0 <= position < floors.size
  claim every id in row.ids_from(floors[position].id.value) { ids_from(offered, position).has(id) }
}

// The carts that are sent are some of the offered ones, so they can be away too.
proof fn row_is_safe(
  row: RotaRow,
  offered: [Offer],
  rota: RotaRecords,
  group: DayGroup,
  floors: [FloorDates],
  period: Span,
) {
  require row.sends_each_once(rota.building.floors)
    and are_among(row.carts, offered, rota.building.floors)
  require can_be_away(offered, floors, period) and rota.has_floors(floors, group)
  claim row.is_safe(rota, group, period)

  prove every cart in row.carts {
    every offer in offered {
      every floor in floors[offer.floor] {
        if cart.is_from(offer, rota.building.floors) {
          floor.can_do_without(row.ids_from(cart.from.floor_id), period)
        }
      }
    }
  } by {
    takes_no_others(row, offered, rota.building.floors, offer.floor)
    gone = ids_from(offered, offer.floor)
    can_do_without_fewer(floor, row.ids_from(cart.from.floor_id), gone, period)
  }
}

proof fn arrive_the_same(
  carts: [SentCart],
  trips: [Trip],
  offered: [Offer],
  floors: [Floor],
  floor: Int,
) {
  require are_sent(carts, trips, offered, floors)
    and have_own_ids(floors)
    and 0 <= floor < floors.size
  claim carts.sum(cart => if cart.to.floor_id == floors[floor].id.value { cart.laptops } else { 0 })
    == arriving(trips, offered.map(cart => Size(cart.laptops)), floor)

  last = trips.size - 1
  if last >= 0 {
    arrive_the_same(carts[..last], trips[..last], offered, floors, floor)
  }
}

proof fn row_keeps_its_rules(
  row: RotaRow,
  plan: PeriodPlan,
  rota: RotaRecords,
  group: DayGroup,
  history: History,
  floors: [FloorDates],
  limit: Int,
) {
  require row.shows(plan, group, rota.building.floors) and plan.is_sound(history, floors, limit)
  require history.floor_count == floors.size and rota.has_floors(floors, group)
  claim row.sends_each_once(rota.building.floors) and row.is_safe(rota, group, plan.slot.span)
  claim row.is_best(plan.offered, rota.building.floors, history, plan.slot.span, limit)

  (trips, offered, named_floors) = (plan.chosen.trips, plan.offered, rota.building.floors)
  prove row.sends_each_once(named_floors) and are_among(row.carts, offered, named_floors)
  row_is_safe(row, offered, rota, group, floors, plan.slot.span)

  prove every floor in 0..named_floors.size {
    row.laptops_to(named_floors[floor].id.value)
      == arriving(trips, offered.map(cart => Size(cart.laptops)), floor)
  } by {
    arrive_the_same(row.carts, trips, offered, named_floors, floor)
  }
}

proof fn row_leaves_safely(
  row: RotaRow,
  next: RotaRow,
  plan: PeriodPlan,
  next_plan: PeriodPlan,
  rota: RotaRecords,
  group: DayGroup,
  floors: [FloorDates],
) {
  require row.shows(plan, group, rota.building.floors)
    and next.shows(next_plan, group, rota.building.floors)
  require plan.can_leave(plan.staying, next_plan, floors)
  require row.sends_each_once(rota.building.floors) and rota.has_floors(floors, group)
  claim row.leaves_for(next) and row.waits_safely(next, rota, group)

  prove every i, cart in row.carts {
    next.has_there(cart) == next_plan.has_trip(cart.cart_id, plan.chosen.trips[i].to)
  }

  if row.ends.minute < next.starts.minute {
    wait = Span { starts: row.ends.minute, ends: next.starts.minute }
    row_is_safe(row.waiting(), plan.staying, rota, group, floors, wait)
  }
}

proof fn rows_keep_their_rules(
  rows: [RotaRow],
  plans: [PeriodPlan],
  rota: RotaRecords,
  group: DayGroup,
  history: History,
  floors: [FloorDates],
  slots: [Slot],
  limit: Int,
) {
  require are_planned(plans, history, floors, slots, limit)
  require history.floor_count == floors.size and rota.has_floors(floors, group)
  require rows.size == plans.size
    and every i, row in rows { row.shows(plans[i], group, rota.building.floors) }
  claim every i, row in rows {
    row.is_safe(rota, group, plans[i].slot.span)
      and row.is_best(plans[i].offered, rota.building.floors, history, plans[i].slot.span, limit)
  } by {
    row_keeps_its_rules(row, plans[i], rota, group, history, floors, limit)
  }

  claim every i in 1..rows.size {
    rows[i - 1].leaves_for(rows[i]) and rows[i - 1].waits_safely(rows[i], rota, group)
  } by {
    row_leaves_safely(rows[i - 1], rows[i], plans[i - 1], plans[i], rota, group, floors)
  }
}
