// A rotating timetable: which day of the rotation each date is, and how that day is divided.
import json { Json }
import time { Date }
import ./clock { ClockTime, Span, minutes_per_day }
import ./fields { Name }

pub data Period { name: Name, starts: ClockTime, ends: ClockTime }
  where starts.minute < ends.minute, "a period has to end after it starts"

pub type Periods = List<Period>
  where it.size <= 48 and every i in 1..it.size { it[i - 1].ends.minute <= it[i].starts.minute },
    "must have at most 48 periods, in order and not overlapping"

pub data RotationDay { name: Name, periods: Periods }

pub type Rotation = List<RotationDay>
  where it.size >= 1 and Set.of(it.map(day => day.name)).size == it.size,
    "must have at least one day, each with a name of its own"

// From 1 for Monday to 7 for Sunday.
pub type Weekday = Int where 1 <= it <= 7

pub data Timetable {
  rotation: Rotation,
  weekdays: List<Weekday> = [1, 2, 3, 4, 5],

  // The school is closed on both. The rotation waits over a holiday, and loses a cancelled day.
  holidays: List<Date> = [],
  cancelled: List<Date> = [],
}

pub Timetable is Json { is_saved = true }

// Returns each school day of a term, in order, with its position in the rotation.
pub fn Timetable.calendar(self, first_day: Date, last_day: Date) -> List<(Date, Int)> {
  var school_days = List<(Date, Int)>(), position = 0
  for date in first_day.through(last_day) {
    if not @weekdays.has(date.weekday()) or @holidays.has(date) { continue }
    if not @cancelled.has(date) { school_days.push((date, position)) }
    position = (position + 1) % @rotation.size
  }

  school_days
}

// A period, or else the time before, between or after the periods.
pub data Slot { span: Span, period: Text? }

spec fn Slot.is_of(self, period: Period) -> Bool {
  @period is some(name)
    and name == period.name
    and @span.starts == period.starts.minute
    and @span.ends == period.ends.minute
}

pub spec fn cover_the_day(slots: [Slot]) -> Bool {
  every minute in 0..minutes_per_day {
    any slot in slots { slot.span.starts <= minute < slot.span.ends }
  }
}

pub spec fn are_apart(slots: [Slot]) -> Bool {
  every i in 0..slots.size {
    every j in i + 1..slots.size { slots[i].span.ends <= slots[j].span.starts }
  }
}

// Divides the whole day, so that a lesson outside the periods isn't lost from the reports.
pub fn slots(periods: Periods) -> List<Slot> {
  claim result.size >= 1
  claim result[0].span.starts == 0 and result[result.size - 1].span.ends == minutes_per_day
  claim every i in 1..result.size { result[i - 1].span.ends == result[i].span.starts }
  claim cover_the_day(result) and are_apart(result)

  // Each period has a slot with its own name and times, and no other slot has a name.
  claim every period in periods {
    any slot in result { slot.is_of(period) }
  }

  claim every slot in result {
    slot.period is none or any period in periods { slot.is_of(period) }
  }

  var divided = List<Slot>(), reached = 0
  for period in periods {
    (starts, ends) = (period.starts.minute, period.ends.minute)
    if reached < starts {
      divided.push(Slot { span: Span { starts: reached, ends: starts }, period: none })
    }

    divided.push(Slot { span: Span { starts, ends }, period: period.name })
    reached = ends
  }

  if reached < minutes_per_day {
    divided.push(Slot { span: Span { starts: reached, ends: minutes_per_day }, period: none })
  }

  divided
}
