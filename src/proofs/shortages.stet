// The lemmas behind the claims about shortages.
part of shortages

proof fn floors_add_up(history: History, window: Span, shortages: [Shortage], floor_count: Int) {
  require floor_count >= 0 and every shortage in shortages { shortage.missing >= 1 }
  require every floor in 0..floor_count {
    missing_more(shortages, floor, 0) == times_short(history, floor, 0, window)
  }

  claim shortages.count(shortage => shortage.floor < floor_count)
    == range_list(0, floor_count).sum(floor => times_short(history, floor, 0, window))

  if floor_count > 0 { floors_add_up(history, window, shortages, floor_count - 1) }
}

// A floor whose lessons wanted more than were working there in any minute, even outside the
// periods, has a shortage on that date, and one that's at least as deep.
pub proof fn no_short_minute_is_missed(day: Day, floor: Int, minute: Int, extra: Int) {
  require cover_the_day(day.slots) and 0 <= floor < day.floors.size and extra >= 0
  require day.floors[floor].wanted_at(minute) > day.floors[floor].working + extra
  claim times_short_that_day(day, floor, extra, whole_day) >= 1
  decreases minute

  lessons = day.floors[floor].lessons
  prove any lesson in lessons { lesson.span.starts <= minute < lesson.span.ends }

  // Demand only rises when a lesson starts, and a slot in which one starts always counts.
  if every lesson in lessons { lesson.span.starts != minute } {
    prove day.floors[floor].wanted_at(minute) <= day.floors[floor].wanted_at(minute - 1)
    no_short_minute_is_missed(day, floor, minute - 1, extra)
  } else {
    prove lacks(day.floors[floor], minute, extra)
  }
}

pub proof fn enough_if_never_short(history: History, floor: Int, extra: Int) {
  require 0 <= floor < history.floor_count and extra >= 0
  require every day in history.days { cover_the_day(day.slots) }
  require times_short(history, floor, extra, whole_day) == 0
  claim every day in history.days {
    every minute in whole_day.starts..whole_day.ends {
      day.floors[floor].wanted_at(minute) <= day.floors[floor].working + extra
    }
  } by {
    if day.floors[floor].wanted_at(minute) > day.floors[floor].working + extra {
      no_short_minute_is_missed(day, floor, minute, extra)
    }
  }
}
