// The whole carts to send in each period that had a shortage, with the carts' and floors' names.
part proofs/rota_report

import json { Json }
import time { Date }
import ./building { DayGroup, have_own_ids }
import ./clock { ClockTime, Span, whole_day }
import ./dispatch { Limit, Trip, arriving }
import ./floor_carts { FloorDates, can_do_without_fewer }
import ./history { History }
import ./offers { Offer, can_be_away, ids_from }
import ./places { Floor }
import ./rota_plan { PeriodPlan, are_planned, cant_be_beaten }
import ./rota_records { RotaRecords }
import ./shortages { shortages_in, times_any_floor_was_short }
import ./shortfalls { prevented_on }
import ./timetable { Slot }

pub data RotaReport is Json {
  dates: Int,
  shortages: Int,
  shortages_prevented: Int,
  trips: Int,
  periods: List<RotaRow>,
}

pub data RotaRow is Json {
  term_id: Int?,
  day: Text?,
  period: Text?,
  starts: ClockTime,
  ends: ClockTime,
  dates: Int,
  shortages: Int,
  shortages_prevented: Int,
  carts_offered: Int,
  carts: List<SentCart>,
}

pub data SentCart is Json {
  cart_id: Int,
  name: Text,
  laptops: Int,
  from: NamedFloor,
  to: NamedFloor,

  // Whether it waits there for the day's next row, and isn't brought back.
  stays: Bool,
}

pub data NamedFloor is Json { floor_id: Int, name: Text }

spec fn NamedFloor.is_of(self, floor: Floor) -> Bool {
  @floor_id == floor.id.value and @name == floor.name
}

spec fn RotaRow.is_about(self, group: DayGroup, slot: Slot) -> Bool {
  @term_id == group.term_id
    and @day == group.name
    and @period == slot.period
    and @period is not none
    and @starts.minute == slot.span.starts
    and @ends.minute == slot.span.ends
}

// Whether each cart is listed once, and goes from one of the floors to another.
spec fn RotaRow.sends_each_once(self, floors: [Floor]) -> Bool {
  (every i in 0..@carts.size {
    every j in i + 1..@carts.size { @carts[i].cart_id != @carts[j].cart_id }
  })
    and every cart in @carts {
      cart.from.floor_id != cart.to.floor_id
        and (any floor in floors { cart.from.is_of(floor) })
        and any floor in floors { cart.to.is_of(floor) }
    }
}

spec fn RotaRow.ids_from(self, floor_id: Int) -> [Int] {
  @carts.filter(cart => cart.from.floor_id == floor_id).map(cart => cart.cart_id)
}

// Whether each cart was where the row takes it from, with those laptops working, and wasn't on
// loan, and its floor could have done without all that the row takes from it.
spec fn RotaRow.is_safe_on(self, date: Date, rota: RotaRecords, period: Span) -> Bool {
  every cart in @carts {
    floor = rota.floor_on(cart.from.floor_id, date)
    floor.working_in(cart.cart_id) >= cart.laptops >= 1
      and not floor.had_on_loan(cart.cart_id, period)
      and floor.can_do_without(@ids_from(cart.from.floor_id), period)
  }
}

spec fn RotaRow.is_safe(self, rota: RotaRecords, group: DayGroup, period: Span) -> Bool {
  opaque

  @sends_each_once(rota.building.floors) and every date in group.dates {
    not rota.building.has_date(date) or @is_safe_on(date, rota, period)
  }
}

spec fn RotaRow.has_there(self, cart: SentCart) -> Bool {
  any own in @carts {
    own.cart_id == cart.cart_id and own.to.floor_id == cart.to.floor_id
  }
}

// Whether a cart only stays if the next row has it there, and always does if that row starts at
// once.
spec fn RotaRow.leaves_for(self, next: RotaRow) -> Bool {
  every cart in @carts {
    if @ends.minute == next.starts.minute {
      cart.stays == next.has_there(cart)
    } else {
      not cart.stays or next.has_there(cart)
    }
  }
}

spec fn RotaRow.waiting(self) -> RotaRow {
  RotaRow { ..self, carts: @carts.filter(cart => cart.stays) }
}

// Whether the carts that stay would be safe to send for all of the time until the next row.
spec fn RotaRow.waits_safely(self, next: RotaRow, rota: RotaRecords, group: DayGroup) -> Bool {
  opaque

  @ends.minute >= next.starts.minute
    or @waiting().is_safe(rota, group, Span { starts: @ends.minute, ends: next.starts.minute })
}

spec fn RotaRow.laptops_to(self, floor_id: Int) -> Int {
  @carts.sum(cart => if cart.to.floor_id == floor_id { cart.laptops } else { 0 })
}

// Whether the row sends offered carts within the limit and prevents what it says, and no other way
// to send them prevents more.
spec fn RotaRow.is_best(
  self,
  offered: [Offer],
  floors: [Floor],
  history: History,
  period: Span,
  limit: Int,
) -> Bool {
  opaque

  @carts.size <= limit
    and @carts_offered == offered.size
    and (every cart in @carts {
      any offer in offered {
        cart.cart_id == offer.cart_id and cart.laptops == offer.laptops
      }
    })
    and @shortages_prevented == range_list(0, floors.size)
      .sum(floor => prevented_on(history, floor, @laptops_to(floors[floor].id.value), period))
    and cant_be_beaten(@shortages_prevented, offered, history, period, limit)
}

pub fn report(rota: RotaRecords, limit: Limit) -> RotaReport {
  claim result.periods == rota.building.groups.flat_map(group => rows_of(rota, group, limit))
  claim result.shortages_prevented == result.periods.sum(row => row.shortages_prevented)
  claim result.shortages == times_any_floor_was_short(rota.building.whole_history(), whole_day)

  var periods = List<RotaRow>()
  for group in rota.building.groups { periods.append(rows_of(rota, group, limit)) }

  history = rota.building.whole_history()
  RotaReport {
    dates: history.days.size,
    shortages: shortages_in(history, whole_day).size,
    shortages_prevented: periods.sum(row => row.shortages_prevented),
    trips: periods.sum(row => row.carts.count(cart => not cart.stays) * row.dates),
    periods,
  }
}

// Returns the rows for one day of one term's rotation.
fn rows_of(rota: RotaRecords, group: DayGroup, limit: Limit) -> List<RotaRow> {
  claim every row in result {
    any slot in timetable.slots(group.periods) {
      row.is_about(group, slot)
        and row.is_safe(rota, group, slot.span)
        and row.is_best(
          offers.offered(
            offers.considered(rota.floors_in(group)),
            rota.floors_in(group),
            slot.span,
          ),
          rota.building.floors,
          rota.building.history([group]),
          slot.span,
          limit,
        )
    }
  }

  // No two rows share a minute, so they can't send a cart to two places, or take twice from a
  // floor.
  claim every i in 0..result.size {
    every j in i + 1..result.size { result[i].ends.minute <= result[j].starts.minute }
  }

  // A cart is only left where the next row has it, and its own floor doesn't miss it meanwhile.
  claim every i in 1..result.size {
    result[i - 1].leaves_for(result[i]) and result[i - 1].waits_safely(result[i], rota, group)
  }

  claim if result.last() is some(last) {
    every cart in last.carts { not cart.stays }
  }

  (history, floors) = (rota.building.history([group]), rota.floors_in(group))
  slots = timetable.slots(group.periods)
  plans = rota_plan.for_day(history, floors, slots, limit)
  rows =
    plans.map(plan => row_of(plan, group, history.days.size, rota.building.floors, rota.cart_names))
  proof rows_keep_their_rules(rows, plans, rota, group, history, floors, slots, limit)
  rows
}

fn row_of(
  plan: PeriodPlan,
  group: DayGroup,
  dates: Int,
  floors: [Floor],
  cart_names: Map<Int, Text>,
) -> RotaRow {
  proved require plan.slot.period is not none
  claim result.shows(plan, group, floors)

  carts = plan.chosen.trips.map(trip => {
    cart = plan.offered[trip.cart]
    SentCart {
      cart_id: cart.cart_id,
      name: cart_names[cart.cart_id],
      laptops: cart.laptops,
      from: named(floors[cart.floor]),
      to: named(floors[trip.to]),
      stays: plan.staying.has(cart),
    }
  })

  RotaRow {
    term_id: group.term_id,
    day: group.name,
    period: plan.slot.period,
    starts: ClockTime { minute: plan.slot.span.starts },
    ends: ClockTime { minute: plan.slot.span.ends },
    dates,
    shortages: plan.shortages,
    shortages_prevented: plan.chosen.prevents,
    carts_offered: plan.offered.size,
    carts,
  }
}

fn named(floor: Floor) -> NamedFloor { NamedFloor { floor_id: floor.id.value, name: floor.name } }
