// Reads what a report needs from the database.
import sql { Row }
import time { Date }
import server/db { Tx }
import server/http
import ./access { Principal }
import ./building { BuildingRecords, DayGroup }
import ./cart_report { CartDay, CartRecords }
import ./carts { Cart }
import ./fields { Name, SchoolDate }
import ./history { Lesson }
import ./places
import ./rota_records { RotaRecords }
import ./rows { FloorStock, LessonRow, LoanRow, ParkedRow }
import ./terms { Term }

// The dates that a report is about. Both ends are included, and `day` keeps only the dates that
// are that day of the rotation.
pub data Range is http.Query { from: SchoolDate, to: SchoolDate, day: Name? = none }

// Unless one day of the rotation is asked for, no date is left out, whether or not it's in a term.
pub spec fn covers(groups: [DayGroup], range: Range) -> Bool {
  range.day is not none or every date: Date {
    if range.from <= date <= range.to {
      any group in groups { group.dates.has(date) }
    }
  }
}

fn day_groups(edit tx: Tx, range: Range) -> List<DayGroup> {
  claim if succeeds { covers(result, range) }

  if not fields.is_at_most_a_year(range.from, range.to) {
    fail fields.invalid("to", "a report has to cover 1 to 366 days")
  }

  terms = tx.all<Term>("""
    select * from {access.terms()} where first_day <= {range.to} and {range.from} <= last_day
    order by first_day
    """)
  var groups = terms.flat_map(term => groups_of(term, range))

  if range.day is some(name) {
    groups.retain(group => group.name == name)
    if groups.is_empty() {
      fail fields.invalid("day", "no term in those dates has such a day")
    }

    return groups
  }

  with_other_dates(groups, range)
}

fn with_other_dates(groups: [DayGroup], range: Range) -> List<DayGroup> {
  claim covers(result, range)

  school_days = Set.of(groups.flat_map(group => group.dates))
  dates = range.from.through(range.to).filter(date => not school_days.has(date))
  prove every date: Date {
    if school_days.has(date) {
      any group in groups { group.dates.has(date) }
    }
  }

  groups + [DayGroup { term_id: none, name: none, periods: [], dates }]
}

fn groups_of(term: Term, range: Range) -> List<DayGroup> {
  timetable = term.timetable.value
  var groups = timetable.rotation.map(day => DayGroup {
    term_id: term.id.value,
    name: day.name,
    periods: day.periods,
    dates: [],
  })

  for (date, position) in timetable.calendar(term.first_day, term.last_day) {
    if range.from <= date <= range.to { groups[position].dates.push(date) }
  }

  groups
}

// Returns the building's lessons and loans. It has no working laptops yet.
fn lessons_and_loans(
  edit tx: Tx,
  principal: Principal,
  building_id: Int,
  range: Range,
) -> BuildingRecords {
  claim if succeeds { covers(result.groups, range) and result.stock.is_empty() }

  // The records are made of just the rows that the database returned.
  claim if succeeds {
    any Tx.all<LessonRow>(_, _) returned rows { rows == result.lessons }
  }

  claim if succeeds {
    any Tx.all<LoanRow>(_, _) returned rows { rows == result.loans }
  }

  floors = places.floors_of(edit tx, building_id)
  floor_ids = floors.map(floor => floor.id.value)
  groups = day_groups(edit tx, range)
  dates = groups.flat_map(group => group.dates)

  lessons = tx.all<LessonRow>("""
    select * from {access.all_lessons(principal)}
    where date = any({dates}::date[]) and floor_id = any({floor_ids})
    """)
  var records = BuildingRecords(floors, groups, lessons)
  records.add_loans(tx.all<LoanRow>("""
    select lesson.date, lender.floor_id, lender.id as cart_id, starts, ends, got
    from {access.all_lessons(principal)}
    join {carts.stock(dates)} lender on lender.id = lesson.cart_id and lender.date = lesson.date
    where got > 0 and lender.floor_id = any({floor_ids}) and lesson.floor_id <> all({floor_ids})
    """))
  records
}

// Has each cart that stood in the building, on each of its dates with a lesson or a loan.
fn parked_in(records: BuildingRecords) -> sql.Rows<ParkedRow> {
  floor_ids = records.floors.map(floor => floor.id.value)
  """
    select date, floor_id, id as cart_id, working from {carts.stock(records.logged_dates())}
    where floor_id = any({floor_ids})
    """
}

pub fn of_building(
  edit tx: Tx,
  principal: Principal,
  building_id: Int,
  range: Range,
) -> BuildingRecords {
  claim if succeeds { covers(result.groups, range) }
  claim if succeeds {
    any lessons_and_loans(_, _, id, dates) returned found {
      id == building_id and dates == range and result.has_lessons_of(found)
    }
  }

  claim if succeeds {
    any Tx.all<FloorStock>(_, _) returned rows { rows == result.stock }
  }

  var records = lessons_and_loans(edit tx, principal, building_id, range)
  records.add_stock(tx.all<FloorStock>("""
    select date, floor_id, sum(working)::bigint as working from {parked_in(records)}
    group by date, floor_id
    """))
  records
}

pub fn of_rota(edit tx: Tx, principal: Principal, building_id: Int, range: Range) -> RotaRecords {
  claim if succeeds { covers(result.building.groups, range) }
  claim if succeeds {
    any lessons_and_loans(_, _, id, dates) returned found {
      id == building_id and dates == range and result.building.has_lessons_of(found)
    }
  }

  claim if succeeds {
    any Tx.all<ParkedRow>(_, _) returned rows { rows == result.carts }
  }

  building = lessons_and_loans(edit tx, principal, building_id, range)
  parked = tx.all<ParkedRow>("select * from {parked_in(building)}")
  all = tx.all<Cart>("select * from {access.carts()}")
  RotaRecords(building, parked, Map.of(all, cart => (cart.id.value, cart.name)))
}

data CartStock is Row { id: Int, date: Date, laptops: Size, working: Size }

// Returns every cart, with the dates on which a lesson anywhere in the school was logged.
pub fn of_carts(edit tx: Tx, principal: Principal, range: Range) -> List<CartRecords> {
  dates = day_groups(edit tx, range).flat_map(group => group.dates)
  lessons = tx.all<LessonRow>(
    "select * from {access.all_lessons(principal)} where date = any({dates}::date[])"
  )

  var logged_dates = Set<Date>(), asked = Map<(Int, Date), List<Lesson>>()
  for logged in lessons {
    logged_dates.add(logged.date)
    if logged.cart_id is some(id) {
      asked.get_or_insert((id, logged.date), []).push(logged.lesson())
    }
  }

  all = tx.all<Cart>("select * from {access.carts()} order by id")
  var by_id = Map.of(
    all,
    cart => (cart.id.value, CartRecords { id: cart.id.value, name: cart.name, days: [] }),
  )
  for stock in tx.all<CartStock>(
    "select id, date, laptops, working from {carts.stock(logged_dates.keys())}"
  ) {
    day = CartDay {
      held: stock.laptops,
      working: stock.working,
      lessons: asked.swap_remove((stock.id, stock.date)) else [],
    }

    by_id[stock.id].days.push(day)
  }

  by_id.values()
}
