// What happened in one building on some dates, and the peaks, shortages and spare laptops that
// follow from it. A floor goes by its position in the building's list.
import ./clock { Span, whole_day }
import ./peaks { Laptops, Need, Peaks, by_minute, needed_at, peak }
import ./timetable { Slot, cover_the_day }

pub data Lesson { span: Span, wanted: Laptops, got: Laptops }

// What a lesson in another building got from one of a floor's carts.
pub data Loan { cart_id: Int, need: Need }

// A cart that stood on a floor, and its working laptops.
pub data Parked { cart_id: Int, working: Size }

// `working` counts the laptops of all of the floor's carts, which are only listed for the rota.
pub data FloorDay {
  working: Size,
  lessons: List<Lesson>,
  loans: List<Loan> = [],
  carts: List<Parked> = [],
}

pub data Day { slots: List<Slot>, floors: List<FloorDay> }

pub data History { floor_count: Size, days: List<Day> }
  where every day in days { day.floors.size == floor_count }

// Demand is what the teachers wanted, whatever they got.
pub spec fn wanted_at(lessons: [Lesson], minute: Int) -> Int {
  lessons.sum(lesson => if lesson.span.starts <= minute < lesson.span.ends {
    lesson.wanted
  } else {
    0
  })
}

pub spec fn FloorDay.wanted_at(self, minute: Int) -> Int { wanted_at(@lessons, minute) }

pub spec fn Day.wanted_at(self, minute: Int) -> Int {
  @floors.sum(floor => floor.wanted_at(minute))
}

pub spec fn FloorDay.lent_at(self, minute: Int) -> Int {
  needed_at(@loans.map(loan => loan.need), minute)
}

// A loan isn't the floor's demand, but the floor needs those laptops all the same.
pub spec fn FloorDay.needed_at(self, minute: Int) -> Int { @wanted_at(minute) + @lent_at(minute) }

pub spec fn Day.needed_at(self, minute: Int) -> Int {
  @floors.sum(floor => floor.needed_at(minute))
}

// A class takes a whole cart, whether it's one of the floor's lessons or one of its loans.
pub spec fn FloorDay.classes_at(self, minute: Int) -> Int {
  @lessons.count(lesson => lesson.span.starts <= minute < lesson.span.ends)
    + @loans.count(loan => loan.need.span.starts <= minute < loan.need.span.ends)
}

// This is 0 for a cart that stood elsewhere.
pub spec fn FloorDay.working_in(self, cart_id: Int) -> Int {
  @carts.sum(cart => if cart.cart_id == cart_id { cart.working } else { 0 })
}

pub spec fn FloorDay.had_on_loan(self, cart_id: Int, window: Span) -> Bool {
  any loan in @loans {
    loan.cart_id == cart_id
      and loan.need.span.starts < window.ends
      and window.starts < loan.need.span.ends
  }
}

// Whether the floor would have had enough laptops, and a cart for each class, all through the
// window, with that many laptops gone in that many working carts.
pub spec fn FloorDay.could_send(self, laptops: Int, carts: Int, window: Span) -> Bool {
  every minute in window.starts..window.ends {
    @needed_at(minute) <= @working - laptops
      and @classes_at(minute) <= @carts.count(cart => cart.working >= 1) - carts
  }
}

// How many of the classes that are going on need at least `size` laptops.
pub spec fn FloorDay.large_classes_at(self, size: Int, minute: Int) -> Int {
  @lessons.count(
    lesson => lesson.wanted >= size and lesson.span.starts <= minute < lesson.span.ends
  )
    + @loans.count(
      loan => loan.need.laptops >= size and loan.need.span.starts <= minute < loan.need.span.ends
    )
}

// Whether each class of at least `size` would have had a cart that large all through the window,
// with that many such carts gone.
pub spec fn FloorDay.could_send_large(self, size: Int, carts: Int, window: Span) -> Bool {
  every minute in window.starts..window.ends {
    @large_classes_at(size, minute) <= max(@carts.count(cart => cart.working >= size) - carts, 0)
  }
}

// Use is what the teachers got.
pub spec fn used_at(lessons: [Lesson], minute: Int) -> Int {
  lessons.sum(lesson => if lesson.span.starts <= minute < lesson.span.ends {
    lesson.got
  } else {
    0
  })
}

pub fn demand(lessons: [Lesson]) -> List<Need> {
  claim every minute: Int { needed_at(result, minute) == wanted_at(lessons, minute) }

  lessons.map(lesson => Need { span: lesson.span, laptops: lesson.wanted })
}

pub fn use(lessons: [Lesson]) -> List<Need> {
  claim every minute: Int { needed_at(result, minute) == used_at(lessons, minute) }

  lessons.map(lesson => Need { span: lesson.span, laptops: lesson.got })
}

fn FloorDay.demand(self) -> List<Need> {
  claim every minute: Int { needed_at(result, minute) == @wanted_at(minute) }

  demand(@lessons)
}

pub fn FloorDay.needs(self) -> List<Need> {
  claim every minute: Int { needed_at(result, minute) == @needed_at(minute) }

  @demand() + @loans.map(loan => loan.need)
}

// Returns a need of 1 for each class.
pub fn FloorDay.classes(self) -> List<Need> {
  claim every minute: Int { needed_at(result, minute) == @classes_at(minute) }

  @lessons.map(lesson => Need { span: lesson.span, laptops: 1 })
    + @loans.map(loan => Need { ..loan.need, laptops: 1 })
}

// Returns the lessons and loans that overlap the window.
pub fn FloorDay.needs_in(self, window: Span) -> List<Need> {
  claim every size: Int {
    every minute in window.starts..window.ends {
      result.count(need => need.laptops >= size and need.span.starts <= minute < need.span.ends)
        == @large_classes_at(size, minute)
    }
  }

  @lessons
      .filter(lesson => lesson.span.overlaps(window))
      .map(lesson => Need { span: lesson.span, laptops: lesson.wanted })
    + @loans.map(loan => loan.need).filter(need => need.span.overlaps(window))
}

fn Day.needs(self) -> List<Need> {
  claim every minute: Int { needed_at(result, minute) == @needed_at(minute) }

  var all = List<Need>()
  for done, floor in @floors {
    invariant every minute: Int {
      needed_at(all, minute) == @floors[..done].sum(each => each.needed_at(minute))
    }

    all.append(floor.needs())
  }

  all
}

fn Day.peak_demand(self, window: Span) -> Peaks {
  claim result.floors.size == @floors.size
  claim every floor, floor_day in @floors {
    every minute in window.starts..window.ends {
      floor_day.wanted_at(minute) <= result.floors[floor]
    }
  }

  claim every floor, floor_day in @floors {
    any minute in window.starts..window.ends { floor_day.wanted_at(minute) == result.floors[floor] }
  }

  claim every minute in window.starts..window.ends { @wanted_at(minute) <= result.building }
  claim any minute in window.starts..window.ends { @wanted_at(minute) == result.building }

  Peaks.of(@floors.map(floor => floor.demand()), window)
}

// Returns the most that was wanted at once in the window, on any of the dates.
pub fn History.peak_demand(self, window: Span) -> Peaks {
  claim result.floors.size == @floor_count
  claim every day in @days {
    every minute in window.starts..window.ends {
      day.wanted_at(minute) <= result.building and every floor in 0..@floor_count {
        day.floors[floor].wanted_at(minute) <= result.floors[floor]
      }
    }
  }

  claim result.building == 0 or any day in @days {
    any minute in window.starts..window.ends { day.wanted_at(minute) == result.building }
  }

  claim every floor in 0..@floor_count {
    result.floors[floor] == 0 or any day in @days {
      any minute in window.starts..window.ends {
        day.floors[floor].wanted_at(minute) == result.floors[floor]
      }
    }
  }

  var most = Peaks.zero(@floor_count)
  for day in @days { most.include(day.peak_demand(window)) }

  most
}

fn Day.peak_use(self, window: Span) -> Peaks {
  claim result.floors.size == @floors.size
  claim every floor, floor_day in @floors {
    every minute in window.starts..window.ends {
      used_at(floor_day.lessons, minute) <= result.floors[floor]
    }
  }

  claim every floor, floor_day in @floors {
    any minute in window.starts..window.ends {
      used_at(floor_day.lessons, minute) == result.floors[floor]
    }
  }

  Peaks.of(@floors.map(floor => use(floor.lessons)), window)
}

// Returns the most that was in use at once in the window, on any of the dates.
pub fn History.peak_use(self, window: Span) -> Peaks {
  claim result.floors.size == @floor_count
  claim every day in @days {
    every minute in window.starts..window.ends {
      every floor in 0..@floor_count {
        used_at(day.floors[floor].lessons, minute) <= result.floors[floor]
      }
    }
  }

  claim every floor in 0..@floor_count {
    result.floors[floor] == 0 or any day in @days {
      any minute in window.starts..window.ends {
        used_at(day.floors[floor].lessons, minute) == result.floors[floor]
      }
    }
  }

  var most = Peaks.zero(@floor_count)
  for day in @days { most.include(day.peak_use(window)) }

  most
}

// Whether the floor would have had enough for its lessons and its loans, in the window on every
// date, with `fewer` laptops.
pub spec fn History.could_do_without(self, floor: Int, fewer: Int, window: Span) -> Bool {
  0 <= floor < @floor_count and every day in @days {
    every minute in window.starts..window.ends {
      day.floors[floor].needed_at(minute) <= day.floors[floor].working - fewer
    }
  }
}

// Returns the most laptops that the floor could have done without. With no dates there's no
// evidence that any were spare.
pub fn History.spare(self, floor: Size, window: Span) -> Size {
  require floor < @floor_count
  claim result == 0 or @could_do_without(floor, result, window)
  claim if @days.is_empty() {
    result == 0
  } else {
    not @could_do_without(floor, result + 1, window)
  }

  margins = @days.map(day => day.floors[floor].working - peak(day.floors[floor].needs(), window))
  max(margins.min() else 0, 0)
}

// Whether the floor's own lessons would have lacked laptops in that minute, even with `extra` more.
// Those on loan weren't there for them. Every logged lesson wants at least one, so this is false
// when there's only a loan.
pub spec fn FloorDay.lacks(self, minute: Int, extra: Int) -> Bool {
  @wanted_at(minute) > 0 and @wanted_at(minute) + @lent_at(minute) > @working + extra
}

// Whether the floor would have run short in the slot, even with `extra` more laptops. This is what
// all claims mean by a shortage.
pub spec fn FloorDay.is_short(self, slot: Slot, extra: Int) -> Bool {
  (slot.period is not none
      or any lesson in @lessons { slot.span.starts <= lesson.span.starts < slot.span.ends })
    and any minute in slot.span.starts..slot.span.ends { @lacks(minute, extra) }
}

// Whether the floors would have had enough for their lessons and their loans all through the slot,
// if they'd pooled their laptops.
pub spec fn Day.had_enough_pooled(self, slot: Slot) -> Bool {
  every minute in slot.span.starts..slot.span.ends {
    @needed_at(minute) <= @floors.sum(floor => floor.working)
  }
}

pub spec fn Day.is_short(self, floor: Int, slot: Slot, extra: Int) -> Bool {
  0 <= floor < @floors.size and @floors[floor].is_short(slot, extra)
}

// How many shortages the floor would have had with `extra` more laptops, in the slots that start in
// the window.
pub spec fn Day.times_short(self, floor: Int, extra: Int, window: Span) -> Int {
  @slots.count(
    slot => window.starts <= slot.span.starts < window.ends and @is_short(floor, slot, extra)
  )
}

pub spec fn History.times_short(self, floor: Int, extra: Int, window: Span) -> Int {
  @days.sum(day => day.times_short(floor, extra, window))
}

pub spec fn History.times_any_floor_was_short(self, window: Span) -> Int {
  range_list(0, @floor_count).sum(floor => @times_short(floor, 0, window))
}

// How many of the floor's shortages came when the building had enough.
pub spec fn Day.times_sharing_helps(self, floor: Int, window: Span) -> Int {
  @slots.count(
    slot => window.starts <= slot.span.starts < window.ends
      and @is_short(floor, slot, 0)
      and @had_enough_pooled(slot)
  )
}

pub spec fn History.times_sharing_helps(self, floor: Int, window: Span) -> Int {
  @days.sum(day => day.times_sharing_helps(floor, window))
}

// Outside the periods, a slot only counts if a lesson starts in it. Otherwise a double lesson that
// ran short would count once more for the break in its middle.
pub fn FloorDay.counts(self, slot: Slot) -> Bool {
  slot.period is not none or @lessons.any(lesson => slot.span.has(lesson.span.starts))
}

// Returns the most laptops that the floor's own lessons lacked at once in the window.
fn FloorDay.most_missing(self, window: Span) -> Size {
  claim every extra: Size {
    (result > extra) == any minute in window.starts..window.ends { @lacks(minute, extra) }
  }

  wanted = by_minute(@demand(), window)
  lent = by_minute(@loans.map(loan => loan.need), window)
  var most = 0
  for at, laptops in wanted {
    invariant most >= 0 and every extra: Size {
      (most > extra) == any minute in window.starts..window.starts + at { @lacks(minute, extra) }
    }

    if laptops > 0 { most = max(most, laptops + lent[at] - @working) }
  }

  most
}

// One floor's lessons wanted more laptops at once than were working there and not on loan, in one
// slot of one date.
pub data Shortage { floor: Size, missing: Int, building_had_enough: Bool }

pub spec fn missing_more(shortages: [Shortage], floor: Int, extra: Int) -> Int {
  shortages.count(shortage => shortage.floor == floor and shortage.missing > extra)
}

pub spec fn helped_by_sharing(shortages: [Shortage], floor: Int) -> Int {
  shortages.count(shortage => shortage.floor == floor and shortage.building_had_enough)
}

// Returns how many laptops were missing in each of one floor's shortages.
pub fn missing_on(shortages: [Shortage], floor: Size) -> List<Int> {
  claim every extra: Int {
    result.count(missing => missing > extra) == missing_more(shortages, floor, extra)
  }

  claim result.size == shortages.count(shortage => shortage.floor == floor)

  shortages.filter(shortage => shortage.floor == floor).map(shortage => shortage.missing)
}

// Returns the shortages of the slots that start in the window.
pub fn History.shortages(self, window: Span) -> List<Shortage> {
  claim every shortage in result { shortage.floor < @floor_count and shortage.missing >= 1 }
  claim result.size == @times_any_floor_was_short(window)

  // As this holds for any number of extra laptops, it also settles how deep each shortage is.
  claim every floor: Int {
    every extra: Size {
      missing_more(result, floor, extra) == @times_short(floor, extra, window)
    }
  }

  claim every floor: Int {
    helped_by_sharing(result, floor) == @times_sharing_helps(floor, window)
  }

  var found = List<Shortage>()
  for done, day in @days {
    invariant every floor: Int {
      every extra: Size {
        missing_more(found, floor, extra)
          == @days[..done].sum(each => each.times_short(floor, extra, window))
      }
    }

    found.append(day.shortages(window))
  }

  proof floors_add_up(self, window, found, @floor_count)
  found
}

proof fn floors_add_up(history: History, window: Span, shortages: [Shortage], floor_count: Int) {
  require floor_count >= 0 and every shortage in shortages { shortage.missing >= 1 }
  require every floor in 0..floor_count {
    missing_more(shortages, floor, 0) == history.times_short(floor, 0, window)
  }

  claim shortages.count(shortage => shortage.floor < floor_count)
    == range_list(0, floor_count).sum(floor => history.times_short(floor, 0, window))

  if floor_count > 0 { floors_add_up(history, window, shortages, floor_count - 1) }
}

fn Day.shortages(self, window: Span) -> List<Shortage> {
  claim every shortage in result { shortage.floor < @floors.size and shortage.missing >= 1 }
  claim every floor: Int {
    every extra: Size {
      missing_more(result, floor, extra) == @times_short(floor, extra, window)
    }
  }

  claim every floor: Int {
    helped_by_sharing(result, floor) == @times_sharing_helps(floor, window)
  }

  var found = List<Shortage>()
  for done, slot in @slots {
    invariant every floor: Int {
      every extra: Size {
        missing_more(found, floor, extra) == @slots[..done].count(
          each => window.starts <= each.span.starts < window.ends and @is_short(floor, each, extra)
        )
      }
    }

    if window.has(slot.span.starts) { found.append(@shortages_in(slot)) }
  }

  found
}

fn Day.shortages_in(self, slot: Slot) -> List<Shortage> {
  claim every shortage in result { shortage.floor < @floors.size and shortage.missing >= 1 }
  claim every floor: Int {
    every extra: Size {
      missing_more(result, floor, extra) == Int(@is_short(floor, slot, extra))
    }
  }

  claim every floor: Int {
    helped_by_sharing(result, floor) == Int(@is_short(floor, slot, 0) and @had_enough_pooled(slot))
  }

  building_had_enough = peak(@needs(), slot.span) <= @floors.sum(floor => floor.working)
  var found = List<Shortage>()
  for floor, floor_day in @floors {
    invariant every other: Int {
      every extra: Size {
        missing_more(found, other, extra) == Int(other < floor and @is_short(other, slot, extra))
      }
    }

    invariant every other: Int {
      helped_by_sharing(found, other)
        == Int(other < floor and @is_short(other, slot, 0) and building_had_enough)
    }

    missing = floor_day.most_missing(slot.span)

    if missing > 0 and floor_day.counts(slot) {
      found.push(Shortage { floor, missing, building_had_enough })
    }
  }

  found
}

// A floor whose lessons wanted more than were working there in any minute, even outside the
// periods, has a shortage on that date, and one that's at least as deep.
pub proof fn no_short_minute_is_missed(day: Day, floor: Int, minute: Int, extra: Int) {
  require cover_the_day(day.slots) and 0 <= floor < day.floors.size and extra >= 0
  require day.floors[floor].wanted_at(minute) > day.floors[floor].working + extra
  claim day.times_short(floor, extra, whole_day) >= 1
  decreases minute

  lessons = day.floors[floor].lessons
  prove any lesson in lessons { lesson.span.starts <= minute < lesson.span.ends }

  // Demand only rises when a lesson starts, and a slot in which one starts always counts.
  if every lesson in lessons { lesson.span.starts != minute } {
    prove day.floors[floor].wanted_at(minute) <= day.floors[floor].wanted_at(minute - 1)
    no_short_minute_is_missed(day, floor, minute - 1, extra)
  } else {
    prove day.floors[floor].lacks(minute, extra)
  }
}

pub proof fn enough_if_never_short(history: History, floor: Int, extra: Int) {
  require 0 <= floor < history.floor_count and extra >= 0
  require every day in history.days { cover_the_day(day.slots) }
  require history.times_short(floor, extra, whole_day) == 0
  claim every day in history.days {
    every minute in whole_day.starts..whole_day.ends {
      day.floors[floor].wanted_at(minute) <= day.floors[floor].working + extra
    }
  } by {
    if day.floors[floor].wanted_at(minute) > day.floors[floor].working + extra {
      no_short_minute_is_missed(day, floor, minute, extra)
    }
  }
}

// Returns the floor's lessons that overlap the window.
pub fn History.lessons(self, floor: Size, window: Span) -> List<Lesson> {
  require floor < @floor_count
  claim every lesson: Lesson {
    result.has(lesson)
      == ((any day in @days { day.floors[floor].lessons.has(lesson) })
        and any minute in window.starts..window.ends {
          lesson.span.starts <= minute < lesson.span.ends
        })
  }

  @days.flat_map(day => day.floors[floor].lessons.filter(lesson => lesson.span.overlaps(window)))
}
