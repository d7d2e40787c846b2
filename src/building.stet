// One building's rows from the database, arranged by date and floor. The claims tie that
// arrangement to the rows, so that a report's claims can be about the lessons as they were logged.
part proofs/building

import time { Date }
import ./clock { minutes_per_day, whole_day }
import ./history { Day, FloorDay, History }
import ./places { Floor }
import ./rows {
  FloorStock, LessonRow, LoanRow, has_row_on, lent_in, lessons_in, loans_in, wanted_in, working_in,
}
import ./spare
import ./timetable { Periods, cover_the_day }

// One day of one term's rotation, and its dates in the range. The dates that aren't school days
// make a group too, which has no term, name or periods.
pub data DayGroup { term_id: Int?, name: Text?, periods: Periods, dates: List<Date> }

pub spec fn have_own_ids(floors: [Floor]) -> Bool {
  every i, a in floors {
    every j, b in floors { i == j or a.id.value != b.id.value }
  }
}

// Whether `day` has just what the rows say about each floor on that date.
pub spec fn is_arranged(
  day: [FloorDay],
  date: Date,
  floors: [Floor],
  lessons: [LessonRow],
  loans: [LoanRow],
  stock: [FloorStock],
) -> Bool {
  day.size == floors.size and every position, floor_day in day {
    floor_day.working == working_in(stock, date, floors[position].id.value)
      and floor_day.lessons == lessons_in(lessons, date, floors[position].id.value)
      and floor_day.loans == loans_in(loans, date, floors[position].id.value)
  }
}

pub type BuildingRecords {
  pub readonly floors: List<Floor>,
  pub readonly groups: List<DayGroup>,
  pub readonly lessons: ProofOnly<List<LessonRow>>,
  pub readonly loans: ProofOnly<List<LoanRow>>,
  pub readonly stock: ProofOnly<List<FloorStock>>,

  // Has only the dates with a lesson in the building or a loan from it. The others say nothing
  // about what was needed, and may be from before the carts were recorded.
  by_date: Map<Date, List<FloorDay>>,
}
  claim have_own_ids(@floors)
  claim every row in @lessons { @by_date.has(row.date) }
  claim every row in @loans { @by_date.has(row.date) }
  claim every date, _ in @by_date { has_row_on(@lessons, @loans, date) }
  claim every date, day in @by_date { is_arranged(day, date, @floors, @lessons, @loans, @stock) }

  // The rows came in lists, so a floor's share of them fits in one, as the rota's claims need.
  claim @lessons.size <= Size.max_items() and @loans.size <= Size.max_items()

// Maps each floor's id to its position.
fn positions_of(floors: [Floor]) -> Map<Int, Int> {
  claim have_own_ids(floors)
  claim every id, position in result {
    0 <= position < floors.size and floors[position].id.value == id
  }

  var positions = Map<Int, Int>()
  for position, floor in floors {
    if positions.put(floor.id.value, position) is not none { panic("two floors have the same id") }
  }

  positions
}

fn empty_day(floors: [Floor]) -> List<FloorDay> {
  floors.map(_ => FloorDay { working: 0, lessons: [] })
}

// It has no loans until `add_loans` is called, and no working laptops until `add_stock` is.
pub fn BuildingRecords.new(
  take floors: List<Floor>,
  take groups: List<DayGroup>,
  lessons: [LessonRow],
) -> BuildingRecords {
  claim result.floors == old floors and result.groups == old groups
  claim result.lessons == lessons and result.loans.is_empty() and result.stock.is_empty()

  positions = positions_of(floors)
  var by_date = Map<Date, List<FloorDay>>()
  for done, logged in lessons {
    invariant every row in lessons[..done] { by_date.has(row.date) }
    invariant every date, _ in by_date {
      any row in lessons[..done] { row.date == date }
    }

    invariant every date, day in by_date { is_arranged(day, date, floors, lessons[..done], [], []) }

    edit day = by_date.get_or_insert_by(logged.date, () => empty_day(floors))
    position = positions[logged.floor_id]
    proof one_more_lesson(lessons, done)
    prove every other, floor in floors {
      (floor.id.value == logged.floor_id) == (other == position)
    }

    day[position].lessons.push(logged.lesson())
  }

  BuildingRecords {
    floors,
    groups,
    lessons: proof_only(lessons),
    loans: proof_only([]),
    stock: proof_only([]),
    by_date,
  }
}

// A loan can add a date, so this comes before the stock for the dates is read.
pub fn BuildingRecords.add_loans(edit self, loans: [LoanRow]) {
  proved require @loans.is_empty() and @stock.is_empty()
  claim @loans == loans and @stock.is_empty()
  claim @floors == old @floors and @groups == old @groups and @lessons == old @lessons

  positions = positions_of(@floors)
  for done, loan in loans {
    invariant every row in @lessons { @by_date.has(row.date) }
    invariant every row in loans[..done] { @by_date.has(row.date) }
    invariant every date, _ in @by_date { has_row_on(@lessons, loans[..done], date) }
    invariant every date, day in @by_date {
      is_arranged(day, date, @floors, @lessons, loans[..done], [])
    }

    proof nothing_without_a_row(@lessons, loans[..done], loan.date)
    edit day = @by_date.get_or_insert_by(loan.date, () => empty_day(@floors))
    position = positions[loan.floor_id]
    proof one_more_loan(loans, done)
    prove every other, floor in @floors { (floor.id.value == loan.floor_id) == (other == position) }
    prove is_arranged(day, loan.date, @floors, @lessons, loans[..done], [])
    day[position].loans.push(loan.loan())
    prove is_arranged(day, loan.date, @floors, @lessons, loans[..done + 1], [])
  }

  @loans = proof_only(loans)
}

pub fn BuildingRecords.logged_dates(self) -> List<Date> { @by_date.keys() }

pub fn BuildingRecords.add_stock(edit self, stock: [FloorStock]) {
  claim @stock == old @stock + stock and @loans == old @loans
  claim @floors == old @floors and @groups == old @groups and @lessons == old @lessons

  positions = positions_of(@floors)
  for done, held in stock {
    invariant every date: Date { @by_date.has(date) == (old @by_date).has(date) }
    invariant every date, day in @by_date {
      is_arranged(day, date, @floors, @lessons, @loans, @stock + stock[..done])
    }

    position = positions[held.floor_id]
    proof one_more_row(@stock, stock, done)
    prove every other, floor in @floors { (floor.id.value == held.floor_id) == (other == position) }
    edit day = @by_date[held.date]
    prove is_arranged(day, held.date, @floors, @lessons, @loans, @stock + stock[..done])
    day[position].working += held.working
    prove is_arranged(day, held.date, @floors, @lessons, @loans, @stock + stock[..done + 1])
  }

  @stock = proof_only(@stock + stock)
}

pub spec fn BuildingRecords.has_date(self, date: Date) -> Bool {
  has_row_on(@lessons, @loans, date)
}

// Whether the two differ only in their working laptops.
pub spec fn BuildingRecords.has_lessons_of(self, other: BuildingRecords) -> Bool {
  @floors == other.floors
    and @groups == other.groups
    and @lessons == other.lessons
    and @loans == other.loans
}

// Whether the floor would have had enough for its lessons and its loans, in every minute of the
// date, with `fewer` laptops.
pub spec fn BuildingRecords.could_do_without_on(
  self,
  floor_id: Int,
  date: Date,
  fewer: Int,
) -> Bool {
  every minute in 0..minutes_per_day {
    wanted_in(@lessons, date, floor_id, minute) + lent_in(@loans, date, floor_id, minute)
      <= working_in(@stock, date, floor_id) - fewer
  }
}

// The same, on each of the report's dates. One with no lessons or loans can't be short of laptops.
pub spec fn BuildingRecords.could_do_without(self, floor_id: Int, fewer: Int) -> Bool {
  every group in @groups {
    every date in group.dates {
      not @has_date(date) or @could_do_without_on(floor_id, date, fewer)
    }
  }
}

pub spec fn BuildingRecords.is_day(self, day: Day, date: Date) -> Bool {
  is_arranged(day.floors, date, @floors, @lessons, @loans, @stock)
}

// Returns none if the date has no lesson or loan.
pub fn BuildingRecords.floors_on(self, date: Date) -> read List<FloorDay>? {
  claim (result is not none) == @has_date(date)
  claim if result is some(day) { is_arranged(day, date, @floors, @lessons, @loans, @stock) }

  @by_date.get(date)
}

pub fn BuildingRecords.history(self, groups: [DayGroup]) -> History {
  claim result.floor_count == @floors.size

  // It has a day for each of the groups' dates with a lesson or a loan, and no others.
  claim result.days.size == groups.sum(group => group.dates.count(date => @has_date(date)))
  claim every group in groups {
    every date in group.dates {
      if @has_date(date) {
        any day in result.days {
          @is_day(day, date) and day.slots == timetable.slots(group.periods)
        }
      }
    }
  }

  claim every day in result.days {
    any group in groups {
      day.slots == timetable.slots(group.periods)
        and any date in group.dates { @has_date(date) and @is_day(day, date) }
    }
  }

  claim every day in result.days { cover_the_day(day.slots) }

  var days = List<Day>()
  for group in groups {
    slots = timetable.slots(group.periods)
    for date in group.dates {
      if @by_date.get(date) is some(floors) { days.push(Day { slots, floors }) }
    }
  }

  History { floor_count: @floors.size, days }
}

// Returns the history of all of the report's dates.
pub fn BuildingRecords.whole_history(self) -> History {
  claim result == @history(@groups)

  // A floor has the same laptops to spare there as it has by the rows.
  claim every position, floor in @floors {
    every fewer: Int {
      spare.could_do_without(result, position, fewer, whole_day)
        == @could_do_without(floor.id.value, fewer)
    }
  }

  history = @history(@groups)
  prove every position, floor in @floors {
    every fewer: Int {
      spare.could_do_without(history, position, fewer, whole_day)
        == @could_do_without(floor.id.value, fewer)
    }
  } by {
    prove every group in @groups {
      every date in group.dates {
        every day in history.days {
          if @is_day(day, date) {
            (every minute in 0..minutes_per_day {
              day.floors[position].needed_at(minute) <= day.floors[position].working - fewer
            }) == @could_do_without_on(floor.id.value, date, fewer)
          }
        }
      }
    } by {
      wants_the_same(day.floors[position], @lessons, date, floor.id.value)
      lends_the_same(day.floors[position], @loans, date, floor.id.value)
    }
  }

  history
}
