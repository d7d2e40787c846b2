// What happened in one building on some dates, and how many laptops that took in each minute. A
// floor goes by its position in the building's list.
import ./clock { Span }
import ./peaks { Laptops, Need, needed_at }
import ./timetable { Slot }

pub data Lesson { span: Span, wanted: Laptops, got: Laptops }

// What a lesson in another building got from one of a floor's carts.
pub data Loan { cart_id: Int, need: Need }

// A cart that stood on a floor, and its working laptops.
pub data Parked { cart_id: Int, working: Size }

// `working` counts the laptops of all of the floor's carts, which are only listed for the rota.
pub data FloorDay {
  working: Size,
  lessons: List<Lesson>,
  loans: List<Loan> = [],
  carts: List<Parked> = [],
}

pub data Day { slots: List<Slot>, floors: List<FloorDay> }

pub data History { floor_count: Size, days: List<Day> }
  where every day in days { day.floors.size == floor_count }

// Demand is what the teachers wanted, whatever they got.
pub spec fn wanted_at(lessons: [Lesson], minute: Int) -> Int {
  lessons.sum(lesson => if lesson.span.starts <= minute < lesson.span.ends {
    lesson.wanted
  } else {
    0
  })
}

pub spec fn FloorDay.wanted_at(self, minute: Int) -> Int { wanted_at(@lessons, minute) }

pub spec fn Day.wanted_at(self, minute: Int) -> Int {
  @floors.sum(floor => floor.wanted_at(minute))
}

pub spec fn FloorDay.lent_at(self, minute: Int) -> Int {
  needed_at(@loans.map(loan => loan.need), minute)
}

// A loan isn't the floor's demand, but the floor needs those laptops all the same.
pub spec fn FloorDay.needed_at(self, minute: Int) -> Int { @wanted_at(minute) + @lent_at(minute) }

pub spec fn Day.needed_at(self, minute: Int) -> Int {
  @floors.sum(floor => floor.needed_at(minute))
}

// A class takes a whole cart, whether it's one of the floor's lessons or one of its loans.
pub spec fn FloorDay.classes_at(self, minute: Int) -> Int {
  @lessons.count(lesson => lesson.span.starts <= minute < lesson.span.ends)
    + @loans.count(loan => loan.need.span.starts <= minute < loan.need.span.ends)
}

// This is 0 for a cart that stood elsewhere.
pub spec fn FloorDay.working_in(self, cart_id: Int) -> Int {
  @carts.sum(cart => if cart.cart_id == cart_id { cart.working } else { 0 })
}

pub spec fn FloorDay.had_on_loan(self, cart_id: Int, window: Span) -> Bool {
  any loan in @loans {
    loan.cart_id == cart_id
      and loan.need.span.starts < window.ends
      and window.starts < loan.need.span.ends
  }
}

// Whether the floor would have had enough laptops, and a cart for each class, all through the
// window, with that many laptops gone in that many working carts.
pub spec fn FloorDay.could_send(self, laptops: Int, carts: Int, window: Span) -> Bool {
  every minute in window.starts..window.ends {
    @needed_at(minute) <= @working - laptops
      and @classes_at(minute) <= @carts.count(cart => cart.working >= 1) - carts
  }
}

// How many of the classes that are going on need at least `size` laptops.
pub spec fn FloorDay.large_classes_at(self, size: Int, minute: Int) -> Int {
  @lessons.count(
    lesson => lesson.wanted >= size and lesson.span.starts <= minute < lesson.span.ends
  )
    + @loans.count(
      loan => loan.need.laptops >= size and loan.need.span.starts <= minute < loan.need.span.ends
    )
}

// Whether each class of at least `size` would have had a cart that large all through the window,
// with that many such carts gone.
pub spec fn FloorDay.could_send_large(self, size: Int, carts: Int, window: Span) -> Bool {
  every minute in window.starts..window.ends {
    @large_classes_at(size, minute) <= max(@carts.count(cart => cart.working >= size) - carts, 0)
  }
}

// Use is what the teachers got.
pub spec fn used_at(lessons: [Lesson], minute: Int) -> Int {
  lessons.sum(lesson => if lesson.span.starts <= minute < lesson.span.ends {
    lesson.got
  } else {
    0
  })
}

pub fn demand(lessons: [Lesson]) -> List<Need> {
  claim every minute: Int { needed_at(result, minute) == wanted_at(lessons, minute) }

  lessons.map(lesson => Need { span: lesson.span, laptops: lesson.wanted })
}

pub fn use(lessons: [Lesson]) -> List<Need> {
  claim every minute: Int { needed_at(result, minute) == used_at(lessons, minute) }

  lessons.map(lesson => Need { span: lesson.span, laptops: lesson.got })
}

pub fn FloorDay.demand(self) -> List<Need> {
  claim every minute: Int { needed_at(result, minute) == @wanted_at(minute) }

  demand(@lessons)
}

pub fn FloorDay.needs(self) -> List<Need> {
  claim every minute: Int { needed_at(result, minute) == @needed_at(minute) }

  @demand() + @loans.map(loan => loan.need)
}

// Returns a need of 1 for each class.
pub fn FloorDay.classes(self) -> List<Need> {
  claim every minute: Int { needed_at(result, minute) == @classes_at(minute) }

  @lessons.map(lesson => Need { span: lesson.span, laptops: 1 })
    + @loans.map(loan => Need { ..loan.need, laptops: 1 })
}

// Returns the lessons and loans that overlap the window.
pub fn FloorDay.needs_in(self, window: Span) -> List<Need> {
  claim every size: Int {
    every minute in window.starts..window.ends {
      result.count(need => need.laptops >= size and need.span.starts <= minute < need.span.ends)
        == @large_classes_at(size, minute)
    }
  }

  @lessons
      .filter(lesson => lesson.span.overlaps(window))
      .map(lesson => Need { span: lesson.span, laptops: lesson.wanted })
    + @loans.map(loan => loan.need).filter(need => need.span.overlaps(window))
}

pub fn Day.needs(self) -> List<Need> {
  claim every minute: Int { needed_at(result, minute) == @needed_at(minute) }

  var all = List<Need>()
  for done, floor in @floors {
    invariant every minute: Int {
      needed_at(all, minute) == @floors[..done].sum(each => each.needed_at(minute))
    }

    all.append(floor.needs())
  }

  all
}

// Returns the floor's lessons that overlap the window.
pub fn History.lessons(self, floor: Size, window: Span) -> List<Lesson> {
  require floor < @floor_count
  claim every lesson: Lesson {
    result.has(lesson)
      == ((any day in @days { day.floors[floor].lessons.has(lesson) })
        and any minute in window.starts..window.ends {
          lesson.span.starts <= minute < lesson.span.ends
        })
  }

  @days.flat_map(day => day.floors[floor].lessons.filter(lesson => lesson.span.overlaps(window)))
}
