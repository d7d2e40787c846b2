// A building's peaks, shortages and spare laptops, overall and in each period of the rotation.
part proofs/demand_report

import format
import json { Json }
import ./clock { ClockTime, Span, minutes_per_day, whole_day }
import ./history { History }
import ./history_peaks { peak_demand, peak_use }
import ./places { Floor }
import ./building { BuildingRecords, DayGroup, lends_the_same, wants_the_same }
import ./rows { lent_in, wanted_in, working_in }
import ./shortages {
  Shortage, counts_for, enough_if_never_short, helped_by_sharing, is_short_that_day, missing_more,
  missing_on, shortages_in, times_sharing_helps, times_short, times_short_that_day,
}
import ./spare { spare_on }
import ./timetable { Slot }

pub data DemandReport is Json { overall: Summary, periods: List<PeriodSummary> }

pub data PeriodSummary {
  term_id: Int?,
  day: Text?,
  period: Text?,
  starts: ClockTime,
  ends: ClockTime,
  summary: format.Flat<Summary>,
}

pub PeriodSummary is Json { writes_null = true }

pub data Summary is Json {
  dates: Int,
  peak_demand: Int,
  peak_use: Int,
  shortages: Int,
  sharing: Sharing,
  floors: List<FloorSummary>,
}

// What it would save if any floor could use any of the building's laptops at any time.
pub data Sharing is Json { sum_of_floor_peaks: Int, laptops_saved: Int, shortages_prevented: Int }

pub data FloorSummary is Json {
  floor_id: Int,
  name: Text,
  peak_demand: Int,
  peak_use: Int,
  shortages: Int,
  worst_shortage: Int,
  spare: Int,
  lessons: Int,
  lessons_turned_away: Int,
  laptops_turned_away: Int,
}

pub fn report(records: BuildingRecords) -> DemandReport {
  claim result.overall == summarize(records.floors, records.whole_history(), whole_day)

  // Each period has the figures of its own dates and times.
  claim every row in result.periods {
    any group in records.groups {
      any slot in timetable.slots(group.periods) {
        row.is_about(group, slot)
          and row.summary.value == summarize(records.floors, records.history([group]), slot.span)
      }
    }
  }

  // Whenever a lesson was held, no floor wanted more than its peak, or lacked more than its worst
  // shortage. In a period, that counts its laptops on loan as gone.
  claim every position, floor in result.overall.floors {
    floor.floor_id == records.floors[position].id.value and floor.hides_nothing(records)
  }

  var periods = List<PeriodSummary>()
  for group in records.groups {
    history = records.history([group])
    for slot in timetable.slots(group.periods) {
      if not history.days.any(day => day.floors.any(floor => counts_for(floor, slot))) { continue }

      periods.push(PeriodSummary {
        term_id: group.term_id,
        day: group.name,
        period: slot.period,
        starts: ClockTime { minute: slot.span.starts },
        ends: ClockTime { minute: slot.span.ends },
        summary: format.Flat(summarize(records.floors, history, slot.span)),
      })
    }
  }

  DemandReport { overall: overall(records), periods }
}

spec fn PeriodSummary.is_about(self, group: DayGroup, slot: Slot) -> Bool {
  @term_id == group.term_id
    and @day == group.name
    and @period == slot.period
    and @starts.minute == slot.span.starts
    and @ends.minute == slot.span.ends
}

// Whether the floor's lessons never wanted more than `peak`, or lacked more than `extra`.
spec fn stayed_within(records: BuildingRecords, floor_id: Int, peak: Int, extra: Int) -> Bool {
  every group in records.groups {
    every date in group.dates {
      every minute in 0..minutes_per_day {
        not records.has_date(date)
          or wanted_in(records.lessons, date, floor_id, minute)
            <= min(peak, working_in(records.stock, date, floor_id) + extra)
      }
    }
  }
}

// Whether, in each minute of each period, `extra` more laptops would have served the floor's
// lessons without those that it had on loan.
spec fn made_up_for_loans(records: BuildingRecords, floor_id: Int, extra: Int) -> Bool {
  every group in records.groups {
    every date in group.dates {
      every period in group.periods {
        every minute in period.starts.minute..period.ends.minute {
          not records.has_date(date)
            or wanted_in(records.lessons, date, floor_id, minute) <= max(
              working_in(records.stock, date, floor_id)
                + extra
                - lent_in(records.loans, date, floor_id, minute),
              0,
            )
        }
      }
    }
  }
}

spec fn FloorSummary.hides_nothing(self, records: BuildingRecords) -> Bool {
  (@shortages > 0 or @worst_shortage == 0)
    and stayed_within(records, @floor_id, @peak_demand, @worst_shortage)
    and made_up_for_loans(records, @floor_id, @worst_shortage)
}

fn overall(records: BuildingRecords) -> Summary {
  claim result == summarize(records.floors, records.whole_history(), whole_day)
  claim every position, floor in result.floors {
    floor.floor_id == records.floors[position].id.value and floor.hides_nothing(records)
  }

  history = records.whole_history()
  summary = summarize(records.floors, history, whole_day)
  prove every position, floor in summary.floors { floor.hides_nothing(records) } by {
    // With as many more laptops as its worst shortage, the floor has no shortage left.
    prove 0 <= floor.worst_shortage
      and times_short(history, position, floor.worst_shortage, whole_day) == 0
    enough_if_never_short(history, position, floor.worst_shortage)

    // So a floor with no shortage has no worst one either.
    prove floor.shortages > 0 or floor.worst_shortage == 0 by {
      prove times_short(history, position, 0, whole_day) >= 0
    }

    // What holds for each minute of the history holds for each minute of the rows.
    prove floor.peak_demand == peak_demand(history, whole_day).floors[position]
      and floor.floor_id == records.floors[position].id.value
    prove stayed_within(records, floor.floor_id, floor.peak_demand, floor.worst_shortage) by {
      rows_want_no_more(records, history, position, floor.peak_demand, floor.worst_shortage)
    }

    loans_hide_nothing(records, history, position, floor.worst_shortage)
  }

  summary
}

// Whether these are the floor's shortages, and the fewest laptops that would have prevented them
// all.
spec fn FloorSummary.has_shortages_of(self, history: History, floor: Int, window: Span) -> Bool {
  @shortages == times_short(history, floor, 0, window) and every extra: Size {
    (times_short(history, floor, extra, window) == 0) == (extra >= @worst_shortage)
  }
}

fn summarize(floors: [Floor], history: History, window: Span) -> Summary {
  require floors.size == history.floor_count
  claim result.peak_demand == peak_demand(history, window).building
  claim result.floors.map(floor => floor.peak_demand) == peak_demand(history, window).floors
  claim result.floors.map(floor => floor.peak_use) == peak_use(history, window).floors
  claim result.peak_demand <= result.floors.sum(floor => floor.peak_demand)
  claim result.peak_use <= result.floors.sum(floor => floor.peak_use)
  claim result.sharing.sum_of_floor_peaks == result.floors.sum(floor => floor.peak_demand)
  claim result.sharing.laptops_saved == result.sharing.sum_of_floor_peaks - result.peak_demand
  claim result.floors.size == floors.size
  claim every position, floor in result.floors {
    floor.floor_id == floors[position].id.value
      and floor.has_shortages_of(history, position, window)
      and floor.spare == spare_on(history, position, window)
  }

  claim result.shortages == result.floors.sum(floor => floor.shortages)
  claim result.sharing.shortages_prevented
    == range_list(0, floors.size).sum(floor => times_sharing_helps(history, floor, window))

  (demand, use) = (peak_demand(history, window), peak_use(history, window))
  shortages = shortages_in(history, window)
  var summaries = List<FloorSummary>()
  for position, floor in floors {
    invariant summaries.sum(each => each.peak_use) == use.floors[..position].sum()
    invariant summaries.sum(each => each.peak_demand) == demand.floors[..position].sum()

    invariant every i, each in summaries { each.floor_id == floors[i].id.value }
    invariant every i, each in summaries { each.has_shortages_of(history, i, window) }
    invariant every i, each in summaries { each.spare == spare_on(history, i, window) }
    invariant summaries.sum(each => each.shortages)
      == shortages.count(shortage => shortage.floor < position)

    (count, worst) = count_and_worst(shortages, position)
    lessons = history.lessons(position, window)
    summary = FloorSummary {
      floor_id: floor.id.value,
      name: floor.name,
      peak_demand: demand.floors[position],
      peak_use: use.floors[position],
      shortages: count,
      worst_shortage: worst,
      spare: spare_on(history, position, window),
      lessons: lessons.size,
      lessons_turned_away: lessons.count(lesson => lesson.got < lesson.wanted),
      laptops_turned_away: lessons.sum(lesson => lesson.wanted - lesson.got),
    }

    prove summary.has_shortages_of(history, position, window)
    proof one_more_floor(shortages, position)
    summaries.push(summary)
  }

  proof sharing_adds_up(history, window, shortages, floors.size)
  sum_of_floor_peaks = demand.floors.sum()
  Summary {
    dates: history.days.size,
    peak_demand: demand.building,
    peak_use: use.building,
    shortages: shortages.size,
    sharing: Sharing {
      sum_of_floor_peaks,
      laptops_saved: sum_of_floor_peaks - demand.building,
      shortages_prevented: shortages.count(shortage => shortage.building_had_enough),
    },
    floors: summaries,
  }
}

fn count_and_worst(shortages: [Shortage], floor: Size) -> (Int, Size) {
  proved require every shortage in shortages { shortage.missing >= 1 }
  claim result.0 == missing_more(shortages, floor, 0)
  claim every extra: Size {
    (missing_more(shortages, floor, extra) == 0) == (extra >= result.1)
  }

  missing = missing_on(shortages, floor)
  (missing.size, missing.max() else 0)
}
