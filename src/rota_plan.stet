// Plans one day of the rota: which carts to send in each period that had a shortage, and which of
// them stay for the next. A floor goes by its position, and rota_report.stet adds the names.
part proofs/rota_plan

import ./clock { Span }
import ./dispatch { Dispatch, Limit, Trip, arriving, is_way, most_carts, prevented_by }
import ./floor_carts { FloorDates, are_the_same_days }
import ./history { History }
import ./offers { Offer, are_in_order, can_be_away, ids_from }
import ./shortages { lacks, times_short_that_day }
import ./shortfalls { Shortfalls, are_shortfalls, prevented, prevented_on, shortfalls_in }
import ./timetable { Slot, are_apart }

// A trip's cart is a position in `offered`. The carts in `staying` aren't brought back afterwards.
pub data PeriodPlan {
  slot: Slot,
  shortages: Int,
  offered: List<Offer>,
  chosen: Dispatch,
  staying: List<Offer> = [],
}

// Returns a plan for each of the day's periods that had a shortage, in order.
pub fn for_day(
  history: History,
  floors: [FloorDates],
  slots: [Slot],
  limit: Limit,
) -> List<PeriodPlan> {
  proved require are_apart(slots) and every day in history.days { day.slots == slots }
  proved require are_the_same_days(history, floors)
  claim are_planned(result, history, floors, slots, limit)
  claim every plan in result {
    plan.offered == offers.offered(offers.considered(floors), floors, plan.slot.span)
  }

  carts = offers.considered(floors)
  var plans = List<PeriodPlan>()
  for slot in slots {
    plan = for_period(carts, history, floors, slot, limit) else continue
    if edit plans.last() is some(earlier) { earlier.staying = carts_staying(earlier, plan, floors) }

    plans.push(plan)
  }

  plans
}

// `carts` has those that are considered. Returns none if the slot isn't a period, or had no
// shortage.
fn for_period(
  carts: [Offer],
  history: History,
  floors: [FloorDates],
  slot: Slot,
  limit: Limit,
) -> PeriodPlan? {
  proved require every day in history.days { are_apart(day.slots) and day.slots.has(slot) }
  proved require are_the_same_days(history, floors)
  proved require are_in_order(carts) and every cart in carts { cart.stood_there(floors) }
  claim if result is some(plan) {
    plan.slot == slot
      and plan.is_sound(history, floors, limit)
      and plan.offered == offers.offered(carts, floors, slot.span)
      and plan.staying.is_empty()
  }

  if slot.period is none { return none }
  shortfalls = shortfalls_in(history, slot.span)
  shortages = shortfalls.sum(missing => missing.size)
  if shortages == 0 { return none }

  offered = offers.offered(carts, floors, slot.span)
  chosen = dispatch.choose(offered.map(cart => Size(cart.laptops)), shortfalls, limit)
  proof goes_elsewhere(chosen.trips, offered, shortfalls, history, floors, slot)
  proof best_for_the_lessons(chosen, offered, shortfalls, history, slot.span, limit)
  PeriodPlan { slot, shortages, offered, chosen }
}

// Returns the carts that the next plan sends to the same floor, and that can wait there. One that
// waits is away from its own floor, which may need it before the next period starts.
fn carts_staying(plan: PeriodPlan, next: PeriodPlan, floors: [FloorDates]) -> List<Offer> {
  proved require is_way(plan.chosen.trips, plan.offered.size, plan.chosen.trips.size)
  proved require are_in_order(plan.offered)
    and every cart in plan.offered { cart.stood_there(floors) }
  proved require plan.slot.span.ends <= next.slot.span.starts
  claim plan.can_leave(result, next, floors)

  wanted_next = plan.chosen.trips
    .filter(trip => next.sends(plan.offered[trip.cart].cart_id, trip.to))
    .map(trip => plan.offered[trip.cart])
  (ends, starts) = (plan.slot.span.ends, next.slot.span.starts)
  if wanted_next.is_empty() or ends == starts { return wanted_next }

  offers.offered(wanted_next, floors, Span { starts: ends, ends: starts })
}

fn PeriodPlan.sends(self, cart_id: Int, to: Size) -> Bool {
  claim result == @has_trip(cart_id, to)

  @chosen.trips.any(trip => @offered[trip.cart].cart_id == cart_id and trip.to == to)
}
