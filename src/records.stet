// Reads what a report needs from the database, and arranges it by date and floor.
import sql { Row }
import time { Date }
import server/db { Tx }
import server/http
import ./access { Principal }
import ./cart_report { CartDay, CartRecords }
import ./carts { Cart }
import ./clock { ClockTime, Span }
import ./fields { Name, SchoolDate }
import ./history { Day, FloorDay, History, Lesson }
import ./peaks { Laptops }
import ./places { Floor }
import ./terms { Term }
import ./timetable { Periods }

// The dates that a report is about. Both ends are included, and `day` keeps only the dates that
// are that day of the rotation.
pub data Range is http.Query { from: SchoolDate, to: SchoolDate, day: Name? = none }

// One day of one term's rotation, and its dates in the range. The dates that aren't school days
// make a group too, which has no term, name or periods.
pub data DayGroup { term_id: Int?, name: Text?, periods: Periods, dates: List<Date> }

fn day_groups(edit tx: Tx, range: Range) -> List<DayGroup> {
  if not fields.is_at_most_a_year(range.from, range.to) {
    fail fields.invalid("to", "a report has to cover 1 to 366 days")
  }

  terms = tx.all<Term>("""
    select * from {access.terms()} where first_day <= {range.to} and {range.from} <= last_day
    order by first_day
    """)
  var groups = terms.flat_map(term => groups_of(term, range))

  if range.day is some(name) {
    groups.retain(group => group.name == name)
    if groups.is_empty() {
      fail fields.invalid("day", "no term in those dates has such a day")
    }

    return groups
  }

  school_days = Set.of(groups.flat_map(group => group.dates))
  dates = range.from.through(range.to).filter(date => not school_days.has(date))
  groups.push(DayGroup { term_id: none, name: none, periods: [], dates })
  groups
}

fn groups_of(term: Term, range: Range) -> List<DayGroup> {
  timetable = term.timetable.value
  var groups = timetable.rotation.map(day => DayGroup {
    term_id: term.id.value,
    name: day.name,
    periods: day.periods,
    dates: [],
  })

  for (date, position) in timetable.calendar(term.first_day, term.last_day) {
    if range.from <= date <= range.to { groups[position].dates.push(date) }
  }

  groups
}

data Logged is Row {
  date: Date,
  floor_id: Int,
  cart_id: Int?,
  starts: ClockTime,
  ends: ClockTime,
  wanted: Laptops,
  got: Laptops,
}

fn Logged.lesson(self) -> Lesson {
  Lesson { span: Span { starts: @starts.minute, ends: @ends.minute }, wanted: @wanted, got: @got }
}

data FloorStock is Row { date: Date, floor_id: Int, working: Size }

pub type BuildingRecords {
  pub readonly floors: List<Floor>,
  pub readonly groups: List<DayGroup>,

  // Has only the dates on which a lesson in the building was logged. The others say nothing about
  // demand, and may be from before the carts were recorded.
  by_date: Map<Date, List<FloorDay>>,
}

pub fn of_building(
  edit tx: Tx,
  principal: Principal,
  building_id: Int,
  range: Range,
) -> BuildingRecords {
  floors = places.floors_of(edit tx, building_id)
  floor_ids = floors.map(floor => floor.id.value)
  positions = Map.of_pairs(List.filled_by(floors.size, position => (floor_ids[position], position)))
  groups = day_groups(edit tx, range)
  dates = groups.flat_map(group => group.dates)

  var by_date = Map<Date, List<FloorDay>>()
  lessons = tx.all<Logged>("""
    select * from {access.all_lessons(principal)}
    where date = any({dates}::date[]) and floor_id = any({floor_ids})
    """)
  for logged in lessons {
    edit day = by_date.get_or_insert_by(logged.date, () => floors.map(_ => FloorDay {
      working: 0,
      lessons: [],
    }))

    day[positions[logged.floor_id]].lessons.push(logged.lesson())
  }

  stock = tx.all<FloorStock>("""
    select date, floor_id, sum(working)::bigint as working from {carts.stock(by_date.keys())}
    where floor_id = any({floor_ids}) group by date, floor_id
    """)
  for held in stock {
    by_date[held.date][positions[held.floor_id]].working = held.working
  }

  BuildingRecords { floors, groups, by_date }
}

pub fn BuildingRecords.history(self, groups: [DayGroup]) -> History {
  var days = List<Day>()
  for group in groups {
    slots = timetable.slots(group.periods)
    for date in group.dates {
      if @by_date.get(date) is some(floors) { days.push(Day { slots, floors }) }
    }
  }

  History { floor_count: @floors.size, days }
}

data CartStock is Row { id: Int, date: Date, working: Size }

// Returns every cart, with the dates on which a lesson anywhere in the school was logged.
pub fn of_carts(edit tx: Tx, principal: Principal, range: Range) -> List<CartRecords> {
  dates = day_groups(edit tx, range).flat_map(group => group.dates)
  lessons = tx.all<Logged>(
    "select * from {access.all_lessons(principal)} where date = any({dates}::date[])"
  )

  var logged_dates = Set<Date>(), asked = Map<(Int, Date), List<Lesson>>()
  for logged in lessons {
    logged_dates.add(logged.date)
    if logged.cart_id is some(id) {
      asked.get_or_insert((id, logged.date), []).push(logged.lesson())
    }
  }

  all = tx.all<Cart>("select * from {access.carts()} order by id")
  var by_id = Map.of(
    all,
    cart => (cart.id.value, CartRecords { id: cart.id.value, name: cart.name, days: [] }),
  )
  for held in tx.all<CartStock>(
    "select id, date, working from {carts.stock(logged_dates.keys())}"
  ) {
    day = CartDay {
      working: held.working,
      lessons: asked.swap_remove((held.id, held.date)) else [],
    }

    by_id[held.id].days.push(day)
  }

  by_id.values()
}
