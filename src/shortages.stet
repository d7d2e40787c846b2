// Finds when a floor's lessons wanted more laptops than it had for them.
part proofs/shortages

import ./clock { Span, whole_day }
import ./history { Day, FloorDay, History }
import ./peaks { by_minute, peak }
import ./timetable { Slot, cover_the_day }

// Whether the floor's own lessons would have lacked laptops in that minute, even with `extra` more.
// Those on loan weren't there for them. Every logged lesson wants at least one, so this is false
// when there's only a loan.
pub spec fn lacks(floor_day: FloorDay, minute: Int, extra: Int) -> Bool {
  floor_day.wanted_at(minute) > 0
    and floor_day.wanted_at(minute) + floor_day.lent_at(minute) > floor_day.working + extra
}

// Whether the floor would have run short in the slot, even with `extra` more laptops. This is what
// all claims mean by a shortage.
pub spec fn is_short(floor_day: FloorDay, slot: Slot, extra: Int) -> Bool {
  (slot.period is not none or any lesson in floor_day.lessons {
    slot.span.starts <= lesson.span.starts < slot.span.ends
  }) and any minute in slot.span.starts..slot.span.ends { lacks(floor_day, minute, extra) }
}

// Whether the floors would have had enough for their lessons and their loans all through the slot,
// if they'd pooled their laptops.
pub spec fn had_enough_pooled(day: Day, slot: Slot) -> Bool {
  every minute in slot.span.starts..slot.span.ends {
    day.needed_at(minute) <= day.floors.sum(floor => floor.working)
  }
}

pub spec fn is_short_that_day(day: Day, floor: Int, slot: Slot, extra: Int) -> Bool {
  0 <= floor < day.floors.size and is_short(day.floors[floor], slot, extra)
}

// How many shortages the floor would have had with `extra` more laptops, in the slots that start in
// the window.
pub spec fn times_short_that_day(day: Day, floor: Int, extra: Int, window: Span) -> Int {
  day.slots.count(
    slot => window.starts <= slot.span.starts < window.ends
      and is_short_that_day(day, floor, slot, extra)
  )
}

pub spec fn times_short(history: History, floor: Int, extra: Int, window: Span) -> Int {
  history.days.sum(day => times_short_that_day(day, floor, extra, window))
}

pub spec fn times_any_floor_was_short(history: History, window: Span) -> Int {
  range_list(0, history.floor_count).sum(floor => times_short(history, floor, 0, window))
}

// How many of the floor's shortages came when the building had enough.
pub spec fn times_sharing_helps_that_day(day: Day, floor: Int, window: Span) -> Int {
  day.slots.count(
    slot => window.starts <= slot.span.starts < window.ends
      and is_short_that_day(day, floor, slot, 0)
      and had_enough_pooled(day, slot)
  )
}

pub spec fn times_sharing_helps(history: History, floor: Int, window: Span) -> Int {
  history.days.sum(day => times_sharing_helps_that_day(day, floor, window))
}

// Outside the periods, a slot only counts if a lesson starts in it. Otherwise a double lesson that
// ran short would count once more for the break in its middle.
pub fn counts_for(floor_day: FloorDay, slot: Slot) -> Bool {
  slot.period is not none or floor_day.lessons.any(lesson => slot.span.has(lesson.span.starts))
}

// Returns the most laptops that the floor's own lessons lacked at once in the window.
fn most_missing(floor_day: FloorDay, window: Span) -> Size {
  claim every extra: Size {
    (result > extra) == any minute in window.starts..window.ends { lacks(floor_day, minute, extra) }
  }

  wanted = by_minute(floor_day.demand(), window)
  lent = by_minute(floor_day.loans.map(loan => loan.need), window)
  var most = 0
  for at, laptops in wanted {
    invariant most >= 0 and every extra: Size {
      (most > extra)
        == any minute in window.starts..window.starts + at { lacks(floor_day, minute, extra) }
    }

    if laptops > 0 { most = max(most, laptops + lent[at] - floor_day.working) }
  }

  most
}

// One floor's lessons wanted more laptops at once than were working there and not on loan, in one
// slot of one date.
pub data Shortage { floor: Size, missing: Int, building_had_enough: Bool }

pub spec fn missing_more(shortages: [Shortage], floor: Int, extra: Int) -> Int {
  shortages.count(shortage => shortage.floor == floor and shortage.missing > extra)
}

pub spec fn helped_by_sharing(shortages: [Shortage], floor: Int) -> Int {
  shortages.count(shortage => shortage.floor == floor and shortage.building_had_enough)
}

// Returns how many laptops were missing in each of one floor's shortages.
pub fn missing_on(shortages: [Shortage], floor: Size) -> List<Int> {
  claim every extra: Int {
    result.count(missing => missing > extra) == missing_more(shortages, floor, extra)
  }

  claim result.size == shortages.count(shortage => shortage.floor == floor)

  shortages.filter(shortage => shortage.floor == floor).map(shortage => shortage.missing)
}

// Returns the shortages of the slots that start in the window.
pub fn shortages_in(history: History, window: Span) -> List<Shortage> {
  claim every shortage in result {
    shortage.floor < history.floor_count and shortage.missing >= 1
  }

  claim result.size == times_any_floor_was_short(history, window)

  // As this holds for any number of extra laptops, it also settles how deep each shortage is.
  claim every floor: Int {
    every extra: Size {
      missing_more(result, floor, extra) == times_short(history, floor, extra, window)
    }
  }

  claim every floor: Int {
    helped_by_sharing(result, floor) == times_sharing_helps(history, floor, window)
  }

  var found = List<Shortage>()
  for done, day in history.days {
    invariant every floor: Int {
      every extra: Size {
        missing_more(found, floor, extra)
          == history.days[..done].sum(each => times_short_that_day(each, floor, extra, window))
      }
    }

    found.append(shortages_that_day(day, window))
  }

  proof floors_add_up(history, window, found, history.floor_count)
  found
}

fn shortages_that_day(day: Day, window: Span) -> List<Shortage> {
  claim every shortage in result { shortage.floor < day.floors.size and shortage.missing >= 1 }
  claim every floor: Int {
    every extra: Size {
      missing_more(result, floor, extra) == times_short_that_day(day, floor, extra, window)
    }
  }

  claim every floor: Int {
    helped_by_sharing(result, floor) == times_sharing_helps_that_day(day, floor, window)
  }

  var found = List<Shortage>()
  for done, slot in day.slots {
    invariant every floor: Int {
      every extra: Size {
        missing_more(found, floor, extra) == day.slots[..done].count(
          each => window.starts <= each.span.starts < window.ends
            and is_short_that_day(day, floor, each, extra)
        )
      }
    }

    if window.has(slot.span.starts) { found.append(shortages_of_slot(day, slot)) }
  }

  found
}

fn shortages_of_slot(day: Day, slot: Slot) -> List<Shortage> {
  claim every shortage in result { shortage.floor < day.floors.size and shortage.missing >= 1 }
  claim every floor: Int {
    every extra: Size {
      missing_more(result, floor, extra) == Int(is_short_that_day(day, floor, slot, extra))
    }
  }

  claim every floor: Int {
    helped_by_sharing(result, floor)
      == Int(is_short_that_day(day, floor, slot, 0) and had_enough_pooled(day, slot))
  }

  building_had_enough = peak(day.needs(), slot.span) <= day.floors.sum(floor => floor.working)
  var found = List<Shortage>()
  for floor, floor_day in day.floors {
    invariant every other: Int {
      every extra: Size {
        missing_more(found, other, extra)
          == Int(other < floor and is_short_that_day(day, other, slot, extra))
      }
    }

    invariant every other: Int {
      helped_by_sharing(found, other)
        == Int(other < floor and is_short_that_day(day, other, slot, 0) and building_had_enough)
    }

    missing = most_missing(floor_day, slot.span)

    if missing > 0 and counts_for(floor_day, slot) {
      found.push(Shortage { floor, missing, building_had_enough })
    }
  }

  found
}
