// The whole carts to send in each period that had a shortage, with the carts' and floors' names.
import json { Json }
import ./building { BuildingRecords, DayGroup }
import ./clock { ClockTime, whole_day }
import ./dispatch { Limit }
import ./moves
import ./offers { Offer }
import ./places { Floor }
import ./timetable

pub data RotaReport is Json {
  dates: Int,
  shortages: Int,
  shortages_prevented: Int,
  trips: Int,
  periods: List<RotaRow>,
}

pub data RotaRow is Json {
  term_id: Int?,
  day: Text?,
  period: Text?,
  starts: ClockTime,
  ends: ClockTime,
  dates: Int,
  shortages: Int,
  shortages_prevented: Int,
  carts_offered: Int,
  carts: List<SentCart>,
}

pub data SentCart is Json {
  cart_id: Int,
  name: Text,
  laptops: Int,
  from: NamedFloor,
  to: NamedFloor,
}

pub data NamedFloor is Json { floor_id: Int, name: Text }

pub fn report(records: BuildingRecords, cart_names: Map<Int, Text>, limit: Limit) -> RotaReport {
  periods = records.groups.flat_map(group => rows_of(records, group, cart_names, limit))
  history = records.whole_history()
  RotaReport {
    dates: history.days.size,
    shortages: history.shortages(whole_day).size,
    shortages_prevented: periods.sum(row => row.shortages_prevented),
    trips: periods.sum(row => row.carts.size * row.dates),
    periods,
  }
}

// Returns the rows for one day of one term's rotation.
fn rows_of(
  records: BuildingRecords,
  group: DayGroup,
  cart_names: Map<Int, Text>,
  limit: Limit,
) -> List<RotaRow> {
  history = records.history([group])
  var rows = List<RotaRow>()
  for slot in timetable.slots(group.periods) {
    if slot.period is none { continue }
    shortfalls = moves.shortfalls(history, slot.span)
    shortages = shortfalls.sum(missing => missing.size)
    if shortages == 0 { continue }

    offered = offers.offered(history, slot.span)
    chosen = dispatch.choose(offered.map(cart => cart.laptops), shortfalls, limit)
    rows.push(RotaRow {
      term_id: group.term_id,
      day: group.name,
      period: slot.period,
      starts: ClockTime { minute: slot.span.starts },
      ends: ClockTime { minute: slot.span.ends },
      dates: history.days.size,
      shortages,
      shortages_prevented: chosen.prevents,
      carts_offered: offered.size,
      carts: chosen.trips.map(
        trip => sent(offered[trip.cart], trip.to, records.floors, cart_names)
      ),
    })
  }

  rows
}

fn sent(cart: Offer, to: Size, floors: [Floor], cart_names: Map<Int, Text>) -> SentCart {
  SentCart {
    cart_id: cart.cart_id,
    name: cart_names[cart.cart_id],
    laptops: cart.laptops,
    from: named(floors[cart.floor]),
    to: named(floors[to]),
  }
}

fn named(floor: Floor) -> NamedFloor { NamedFloor { floor_id: floor.id.value, name: floor.name } }
