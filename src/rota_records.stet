// A building's records as the rota needs them, with each floor's carts listed.
import time { Date }
import ./building { BuildingRecords, DayGroup }
import ./floor_carts { FloorCarts, FloorDates }
import ./rows { carts_in, lessons_in, loans_in }

pub data RotaRecords { building: BuildingRecords, cart_names: Map<Int, Text> }

// What the rows say about one floor on one date.
pub spec fn RotaRecords.floor_on(self, floor_id: Int, date: Date) -> FloorCarts {
  FloorCarts {
    carts: carts_in(@building.stock, date, floor_id),
    lessons: lessons_in(@building.lessons, date, floor_id),
    loans: loans_in(@building.loans, date, floor_id),
  }
}

// Whether `floors` has each floor on each of the group's dates that counts.
pub spec fn RotaRecords.has_floors(self, floors: [FloorDates], group: DayGroup) -> Bool {
  floors.size == @building.floors.size and every position, floor in @building.floors {
    every date in group.dates {
      not @building.has_date(date) or floors[position].has(@floor_on(floor.id.value, date))
    }
  }
}

// Returns each floor, on each of the group's dates with a lesson or a loan.
pub fn RotaRecords.floors_in(self, group: DayGroup) -> List<FloorDates> {
  claim @has_floors(result, group)

  days = @building.history([group]).days
  List.filled_by(@building.floors.size, position => days.map(day => {
    floor = day.floors[position]
    FloorCarts { carts: floor.carts, lessons: floor.lessons, loans: floor.loans }
  }))
}
