// Reads what a report needs from the database, and arranges it by date and floor.
import sql { Row }
import time { Date }
import server/db { Tx }
import server/http
import ./access { Principal }
import ./carts
import ./clock { ClockTime, Span }
import ./fields { Name, SchoolDate }
import ./history { Day, FloorDay, History, Lesson }
import ./peaks { Laptops }
import ./places { Floor }
import ./terms { Term }
import ./timetable { Periods }

// The dates that a report is about. Both ends are included, and `day` keeps only the dates that
// are that day of the rotation.
pub data Range is http.Query { from: SchoolDate, to: SchoolDate, day: Name? = none }

// One day of one term's rotation, and its dates in the range. The dates that aren't school days
// make a group too, which has no term, name or periods.
pub data DayGroup { term_id: Int?, name: Text?, periods: Periods, dates: List<Date> }

fn day_groups(edit tx: Tx, range: Range) -> List<DayGroup> {
  if not fields.is_at_most_a_year(range.from, range.to) {
    fail fields.invalid("to", "a report has to cover 1 to 366 days")
  }

  terms = tx.all<Term>("""
    select * from {access.terms()} where first_day <= {range.to} and {range.from} <= last_day
    order by first_day
    """)
  var groups = terms.flat_map(term => groups_of(term, range))

  if range.day is some(name) {
    groups.retain(group => group.name == name)
    if groups.is_empty() {
      fail fields.invalid("day", "no term in those dates has such a day")
    }

    return groups
  }

  school_days = Set.of(groups.flat_map(group => group.dates))
  dates = range.from.through(range.to).filter(date => not school_days.has(date))
  groups.push(DayGroup { term_id: none, name: none, periods: [], dates })
  groups
}

fn groups_of(term: Term, range: Range) -> List<DayGroup> {
  timetable = term.timetable.value
  var groups = timetable.rotation.map(day => DayGroup {
    term_id: term.id.value,
    name: day.name,
    periods: day.periods,
    dates: [],
  })

  for (date, position) in timetable.calendar(term.first_day, term.last_day) {
    if range.from <= date <= range.to { groups[position].dates.push(date) }
  }

  groups
}

data Logged is Row {
  date: Date,
  floor_id: Int,
  starts: ClockTime,
  ends: ClockTime,
  wanted: Laptops,
  got: Laptops,
}

fn Logged.span(self) -> Span { Span { starts: @starts.minute, ends: @ends.minute } }

data FloorStock is Row { date: Date, floor_id: Int, working: Size }

pub type BuildingRecords {
  pub readonly floors: List<Floor>,
  pub readonly groups: List<DayGroup>,

  // Has only the dates on which a lesson in the building was logged. The others say nothing about
  // demand, and may be from before the carts were recorded.
  by_date: Map<Date, List<FloorDay>>,
}

pub fn of_building(
  edit tx: Tx,
  principal: Principal,
  building_id: Int,
  range: Range,
) -> BuildingRecords {
  floors = places.floors_of(edit tx, building_id)
  floor_ids = floors.map(floor => floor.id.value)
  positions = Map.of_pairs(List.filled_by(floors.size, position => (floor_ids[position], position)))
  groups = day_groups(edit tx, range)
  dates = groups.flat_map(group => group.dates)

  var by_date = Map<Date, List<FloorDay>>()
  lessons = tx.all<Logged>("""
    select date, floor_id, starts, ends, wanted, got from {access.all_lessons(principal)}
    where date = any({dates}::date[]) and floor_id = any({floor_ids})
    """)
  for logged in lessons {
    edit day = by_date.get_or_insert_by(logged.date, () => floors.map(_ => FloorDay {
      working: 0,
      lessons: [],
    }))

    lesson = Lesson { span: logged.span(), wanted: logged.wanted, got: logged.got }
    day[positions[logged.floor_id]].lessons.push(lesson)
  }

  stock = tx.all<FloorStock>("""
    select date, floor_id, sum(working)::bigint as working from {carts.stock(by_date.keys())}
    where floor_id = any({floor_ids}) group by date, floor_id
    """)
  for held in stock {
    by_date[held.date][positions[held.floor_id]].working = held.working
  }

  BuildingRecords { floors, groups, by_date }
}

pub fn BuildingRecords.history(self, groups: [DayGroup]) -> History {
  var days = List<Day>()
  for group in groups {
    slots = timetable.slots(group.periods)
    for date in group.dates {
      if @by_date.get(date) is some(floors) { days.push(Day { slots, floors }) }
    }
  }

  History { floor_count: @floors.size, days }
}
