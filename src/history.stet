// What happened in one building on some dates, and how many laptops that took in each minute. A
// floor goes by its position in the building's list.
import ./clock { Span }
import ./peaks { Laptops, Need, needed_at }
import ./timetable { Slot }

pub data Lesson { span: Span, wanted: Laptops, got: Laptops }

// What a lesson in another building got from one of a floor's carts.
pub data Loan { cart_id: Int, need: Need }

// `working` counts the laptops of all of the floor's carts.
pub data FloorDay { working: Size, lessons: List<Lesson>, loans: List<Loan> = [] }

pub data Day { slots: List<Slot>, floors: List<FloorDay> }

pub data History { floor_count: Size, days: List<Day> }
  where every day in days { day.floors.size == floor_count }

// Demand is what the teachers wanted, whatever they got.
pub spec fn wanted_at(lessons: [Lesson], minute: Int) -> Int {
  lessons.sum(lesson => if lesson.span.starts <= minute < lesson.span.ends {
    lesson.wanted
  } else {
    0
  })
}

pub spec fn FloorDay.wanted_at(self, minute: Int) -> Int { wanted_at(@lessons, minute) }

pub spec fn Day.wanted_at(self, minute: Int) -> Int {
  @floors.sum(floor => floor.wanted_at(minute))
}

pub spec fn FloorDay.lent_at(self, minute: Int) -> Int {
  needed_at(@loans.map(loan => loan.need), minute)
}

// A loan isn't the floor's demand, but the floor needs those laptops all the same.
pub spec fn FloorDay.needed_at(self, minute: Int) -> Int { @wanted_at(minute) + @lent_at(minute) }

pub spec fn Day.needed_at(self, minute: Int) -> Int {
  @floors.sum(floor => floor.needed_at(minute))
}

// Use is what the teachers got.
pub spec fn used_at(lessons: [Lesson], minute: Int) -> Int {
  lessons.sum(lesson => if lesson.span.starts <= minute < lesson.span.ends {
    lesson.got
  } else {
    0
  })
}

pub fn demand(lessons: [Lesson]) -> List<Need> {
  claim every minute: Int { needed_at(result, minute) == wanted_at(lessons, minute) }

  lessons.map(lesson => Need { span: lesson.span, laptops: lesson.wanted })
}

pub fn use(lessons: [Lesson]) -> List<Need> {
  claim every minute: Int { needed_at(result, minute) == used_at(lessons, minute) }

  lessons.map(lesson => Need { span: lesson.span, laptops: lesson.got })
}

pub fn FloorDay.demand(self) -> List<Need> {
  claim every minute: Int { needed_at(result, minute) == @wanted_at(minute) }

  demand(@lessons)
}

pub fn FloorDay.needs(self) -> List<Need> {
  claim every minute: Int { needed_at(result, minute) == @needed_at(minute) }

  @demand() + @loans.map(loan => loan.need)
}

pub fn Day.needs(self) -> List<Need> {
  claim every minute: Int { needed_at(result, minute) == @needed_at(minute) }

  var all = List<Need>()
  for done, floor in @floors {
    invariant every minute: Int {
      needed_at(all, minute) == @floors[..done].sum(each => each.needed_at(minute))
    }

    all.append(floor.needs())
  }

  all
}

// Returns the floor's lessons that overlap the window.
pub fn History.lessons(self, floor: Size, window: Span) -> List<Lesson> {
  require floor < @floor_count
  claim every lesson: Lesson {
    result.has(lesson)
      == ((any day in @days { day.floors[floor].lessons.has(lesson) })
        and any minute in window.starts..window.ends {
          lesson.span.starts <= minute < lesson.span.ends
        })
  }

  @days.flat_map(day => day.floors[floor].lessons.filter(lesson => lesson.span.overlaps(window)))
}
