import ./clock { ClockTime, whole_day }
import ./history_peaks { peak_demand, peak_use }
import ./shortages { Shortage, shortages_in }
import ./spare { spare_on }
import ./timetable { Period }

const first = Span { starts: 540, ends: 600 }
const second = Span { starts: 605, ends: 665 }

fn day_of(floors: List<FloorDay>) -> Day {
  periods = [first, second].map(span => Period {
    name: "P",
    starts: ClockTime { minute: span.starts },
    ends: ClockTime { minute: span.ends },
  })

  Day { slots: timetable.slots(periods), floors }
}

fn floor_of(working: Size, wanted: [(Span, Laptops)]) -> FloorDay {
  FloorDay {
    working,
    lessons: wanted.map(((span, laptops)) => Lesson { span, wanted: laptops, got: 0 }),
  }
}

test "a request that was turned away is demand, and isn't use" {
  lessons: List<Lesson> = [
    Lesson { span: first, wanted: 30, got: 20 },
    Lesson { span: first, wanted: 15, got: 0 },
  ]
  history = History { floor_count: 1, days: [day_of([FloorDay { working: 20, lessons }])] }
  expect peak_demand(history, first).floors == [45] and peak_use(history, first).floors == [20]
  expect shortages_in(history, first)
    == [Shortage { floor: 0, missing: 25, building_had_enough: false }]
  expect shortages_in(history, second).is_empty() and history.lessons(0, second).is_empty()
}

test "spare laptops are those that weren't needed on the tightest date" {
  days = [floor_of(30, [(first, 20)]), floor_of(12, [(second, 5)])].map(floor => day_of([floor]))
  history = History { floor_count: 1, days }
  expect spare_on(history, 0, whole_day) == 7 and spare_on(history, 0, first) == 10
  expect spare_on(History { floor_count: 1, days: [] }, 0, whole_day) == 0
}

test "sharing helps a shortage only if the building had enough at that time" {
  day = day_of([floor_of(10, [(first, 20), (second, 20)]), floor_of(10, [(second, 1)])])
  shortages = shortages_in(History { floor_count: 2, days: [day] }, whole_day)
  expect shortages.map(shortage => shortage.building_had_enough) == [true, false]
}

test "a double lesson isn't short again in its break, and a club after school can be short" {
  (double, club) = (Span { starts: 540, ends: 665 }, Span { starts: 900, ends: 960 })
  day = day_of([floor_of(10, [(double, 11), (club, 15)])])
  shortages = shortages_in(History { floor_count: 1, days: [day] }, whole_day)
  expect shortages.map(shortage => shortage.missing) == [1, 1, 5]
}

test "a loan makes no time outside the periods count, but adds to a shortage in one that does" {
  (double, in_break) = (Span { starts: 540, ends: 665 }, Span { starts: 600, ends: 605 })
  loans: List<Loan> = [Loan { cart_id: 1, need: Need { span: in_break, laptops: 8 } }]
  missing = [floor_of(10, [(double, 5)]), floor_of(10, [(double, 5), (in_break, 1)])].map(floor => {
    history = History { floor_count: 1, days: [day_of([FloorDay { ..floor, loans }])] }
    shortages_in(history, whole_day).map(shortage => shortage.missing)
  })

  expect missing == [[], [4]]
}
