// What happened in one building on some dates, and the peaks, shortages and spare laptops that
// follow from it. A floor goes by its position in the building's list.
import ./clock { Span }
import ./peaks { Laptops, Load, Peaks, needed_at, peak }
import ./timetable { Slot }

pub data Lesson { span: Span, wanted: Laptops, got: Laptops }
pub data FloorDay { working: Size, lessons: List<Lesson> }
pub data Day { slots: List<Slot>, floors: List<FloorDay> }

pub data History { floor_count: Size, days: List<Day> }
  where every day in days { day.floors.size == floor_count }

// Demand is what the teachers wanted, whatever they got.
pub spec fn FloorDay.wanted_at(self, minute: Int) -> Int {
  @lessons.sum(lesson => if lesson.span.starts <= minute < lesson.span.ends {
    lesson.wanted
  } else {
    0
  })
}

pub spec fn Day.wanted_at(self, minute: Int) -> Int {
  @floors.sum(floor => floor.wanted_at(minute))
}

pub fn demand(lessons: [Lesson]) -> List<Load> {
  lessons.map(lesson => Load { span: lesson.span, laptops: lesson.wanted })
}

pub fn use(lessons: [Lesson]) -> List<Load> {
  lessons.map(lesson => Load { span: lesson.span, laptops: lesson.got })
}

fn FloorDay.demand(self) -> List<Load> {
  claim every minute: Int { needed_at(result, minute) == @wanted_at(minute) }

  demand(@lessons)
}

fn Day.peak_demand(self, window: Span) -> Peaks {
  claim result.floors.size == @floors.size
  claim every floor, floor_day in @floors {
    every minute in window.starts..window.ends {
      floor_day.wanted_at(minute) <= result.floors[floor]
    }
  }

  claim every floor, floor_day in @floors {
    any minute in window.starts..window.ends { floor_day.wanted_at(minute) == result.floors[floor] }
  }

  claim every minute in window.starts..window.ends { @wanted_at(minute) <= result.building }
  claim any minute in window.starts..window.ends { @wanted_at(minute) == result.building }

  Peaks.of(@floors.map(floor => floor.demand()), window)
}

// Returns the most that was wanted at once in the window, on any of the dates.
pub fn History.peak_demand(self, window: Span) -> Peaks {
  claim result.floors.size == @floor_count
  claim every day in @days {
    every minute in window.starts..window.ends {
      day.wanted_at(minute) <= result.building and every floor in 0..@floor_count {
        day.floors[floor].wanted_at(minute) <= result.floors[floor]
      }
    }
  }

  claim result.building == 0 or any day in @days {
    any minute in window.starts..window.ends { day.wanted_at(minute) == result.building }
  }

  claim every floor in 0..@floor_count {
    result.floors[floor] == 0 or any day in @days {
      any minute in window.starts..window.ends {
        day.floors[floor].wanted_at(minute) == result.floors[floor]
      }
    }
  }

  var most = Peaks.zero(@floor_count)
  for day in @days { most.include(day.peak_demand(window)) }

  most
}

// Returns the most that was in use at once in the window, on any of the dates.
pub fn History.peak_use(self, window: Span) -> Peaks {
  claim result.floors.size == @floor_count

  var most = Peaks.zero(@floor_count)
  for day in @days {
    most.include(Peaks.of(day.floors.map(floor => use(floor.lessons)), window))
  }

  most
}

// Whether the floor would have had enough in the window on every date, with `fewer` laptops.
pub spec fn History.could_do_without(self, floor: Int, fewer: Int, window: Span) -> Bool {
  0 <= floor < @floor_count and every day in @days {
    every minute in window.starts..window.ends {
      day.floors[floor].wanted_at(minute) <= day.floors[floor].working - fewer
    }
  }
}

// Returns the most laptops that the floor could have done without. With no dates there's no
// evidence that any were spare.
pub fn History.spare(self, floor: Size, window: Span) -> Size {
  require floor < @floor_count
  claim result == 0 or @could_do_without(floor, result, window)
  claim if @days.is_empty() {
    result == 0
  } else {
    not @could_do_without(floor, result + 1, window)
  }

  margins = @days.map(day => day.floors[floor].working - peak(day.floors[floor].demand(), window))
  max(margins.min() else 0, 0)
}

// Outside the periods, a slot only counts if a lesson starts in it. Otherwise a double lesson that
// ran short would count once more for the break in its middle.
pub fn FloorDay.counts(self, slot: Slot) -> Bool {
  slot.period is not none or @lessons.any(lesson => slot.span.has(lesson.span.starts))
}

// One floor wanted more laptops at once than were working there, in one slot of one date.
pub data Shortage { floor: Size, missing: Int, building_had_enough: Bool }

// Returns the shortages of the slots that start in the window.
pub fn History.shortages(self, window: Span) -> List<Shortage> {
  var found = List<Shortage>()
  for day in @days {
    working = day.floors.sum(floor => floor.working)
    for slot in day.slots {
      if not window.has(slot.span.starts) { continue }

      wanted = day.peak_demand(slot.span)
      for floor, floor_day in day.floors {
        missing = wanted.floors[floor] - floor_day.working
        if missing > 0 and floor_day.counts(slot) {
          found.push(Shortage { floor, missing, building_had_enough: wanted.building <= working })
        }
      }
    }
  }

  found
}

// Returns the floor's lessons that overlap the window.
pub fn History.lessons(self, floor: Size, window: Span) -> List<Lesson> {
  require floor < @floor_count

  @days.flat_map(day => day.floors[floor].lessons.filter(lesson => lesson.span.overlaps(window)))
}
