// A building's records, with the carts that stood on each floor. That takes much more memory than
// each floor's total, so only the rota reads them.
part proofs/rota_records

import time { Date }
import ./building { BuildingRecords, DayGroup }
import ./clock { Span }
import ./floor_carts { FloorCarts, FloorDates, Parked, are_the_same_days, each_class_keeps_a_cart }
import ./rows {
  FloorStock, ParkedRow, carts_in, lent_in, lessons_in, loans_in, wanted_in, working_in,
}

// The carts that stood on each floor, by the date and the floor's id.
type Parking = Map<(Date, Int), List<Parked>>

spec fn is_arranged(parking: Parking, carts: [ParkedRow]) -> Bool {
  every date: Date {
    every floor_id: Int {
      (parking.get((date, floor_id)) else []) == carts_in(carts, date, floor_id)
    }
  }
}

// Whether each floor's total is that of its carts.
spec fn adds_up(stock: [FloorStock], parking: Parking) -> Bool {
  every date: Date {
    every floor_id: Int {
      working_in(stock, date, floor_id)
        == (parking.get((date, floor_id)) else []).sum(cart => cart.working)
    }
  }
}

pub type RotaRecords {
  pub readonly building: BuildingRecords,
  pub readonly cart_names: Map<Int, Text>,
  pub readonly carts: ProofOnly<List<ParkedRow>>,
  parking: Parking,
}
  claim is_arranged(@parking, @carts) and adds_up(@building.stock, @parking)

  // The rows came in lists, so a floor's share of them fits in one, as `floor_on` needs.
  claim @carts.size <= Size.max_items()

// The building has no working laptops yet, and gets those of the carts.
pub fn RotaRecords.new(
  take building: BuildingRecords,
  carts: [ParkedRow],
  take cart_names: Map<Int, Text>,
) -> RotaRecords {
  proved require building.stock.is_empty()
  claim result.carts == carts and result.building.has_lessons_of(old building)

  parking = arranged(carts)
  building.add_stock(totals(parking))
  RotaRecords { building, cart_names, carts: proof_only(carts), parking }
}

fn arranged(carts: [ParkedRow]) -> Parking {
  claim is_arranged(result, carts)

  var parking = Parking()
  for done, row in carts {
    invariant is_arranged(parking, carts[..done])

    parking.get_or_insert((row.date, row.floor_id), []).push(row.parked())
  }

  parking
}

fn totals(parking: Parking) -> List<FloorStock> {
  claim adds_up(result, parking)

  var stock = List<FloorStock>()
  for (date, floor_id), carts in parking {
    invariant every day: Date {
      every id: Int {
        working_in(stock, day, id)
          == if _rest.has((day, id)) {
            0
          } else {
            (parking.get((day, id)) else []).sum(cart => cart.working)
          }
      }
    }

    stock.push(FloorStock { date, floor_id, working: carts.sum(cart => cart.working) })
  }

  stock
}

// What the rows say about one floor on one date.
pub spec fn RotaRecords.floor_on(self, floor_id: Int, date: Date) -> FloorCarts {
  FloorCarts {
    carts: carts_in(@carts, date, floor_id),
    lessons: lessons_in(@building.lessons, date, floor_id),
    loans: loans_in(@building.loans, date, floor_id),
  }
}

// Whether `floors` has each floor on each of the group's dates with a lesson or a loan, and on no
// others.
pub spec fn RotaRecords.has_floors(self, floors: [FloorDates], group: DayGroup) -> Bool {
  floors.size == @building.floors.size and every position, floor in @building.floors {
    @has_dates(floors[position], floor.id.value, group.dates)
  }
}

pub spec fn RotaRecords.has_dates(self, found: [FloorCarts], floor_id: Int, dates: [Date]) -> Bool {
  (every date in dates {
    not @building.has_date(date) or found.has(@floor_on(floor_id, date))
  })
    and every floor in found {
      any date in dates {
        @building.has_date(date) and floor == @floor_on(floor_id, date)
      }
    }
}

pub fn RotaRecords.floors_in(self, group: DayGroup) -> List<FloorDates> {
  claim @has_floors(result, group)
  claim are_the_same_days(@building.history([group]), result)

  List.filled_by(@building.floors.size, position => @floor_in(group, position))
}

fn RotaRecords.floor_in(self, group: DayGroup, position: Size) -> FloorDates {
  proved require position < @building.floors.size
  claim @has_dates(result, @building.floors[position].id.value, group.dates)

  floor_id = @building.floors[position].id.value
  var found = FloorDates()
  for done, date in group.dates {
    invariant @has_dates(found, floor_id, group.dates[..done])

    day = @building.floors_on(date) else continue
    carts = if @parking.get((date, floor_id)) is some(parked) {
      copy parked
    } else {
      List<Parked>()
    }

    found.push(FloorCarts { carts, lessons: day[position].lessons, loans: day[position].loans })
  }

  found
}
