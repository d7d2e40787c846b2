// The lemmas behind the demand report's claims.
part of demand_report

proof fn one_more_floor(shortages: [Shortage], floor: Int) {
  require every shortage in shortages { shortage.missing >= 1 }
  claim shortages.count(shortage => shortage.floor < floor + 1)
    == shortages.count(shortage => shortage.floor < floor) + missing_more(shortages, floor, 0)
}

proof fn sharing_adds_up(history: History, window: Span, shortages: [Shortage], floor_count: Int) {
  require floor_count >= 0
  require every floor in 0..floor_count {
    helped_by_sharing(shortages, floor) == times_sharing_helps(history, floor, window)
  }

  claim shortages.count(shortage => shortage.floor < floor_count and shortage.building_had_enough)
    == range_list(0, floor_count).sum(floor => times_sharing_helps(history, floor, window))

  if floor_count > 0 { sharing_adds_up(history, window, shortages, floor_count - 1) }
}

proof fn rows_want_no_more(
  records: BuildingRecords,
  history: History,
  position: Int,
  peak: Int,
  extra: Int,
) {
  require 0 <= position < records.floors.size == history.floor_count
  require every group in records.groups {
    every date in group.dates {
      not records.has_date(date) or any day in history.days { records.is_day(day, date) }
    }
  }

  require every day in history.days {
    every minute in 0..minutes_per_day {
      day.floors[position].wanted_at(minute) <= min(peak, day.floors[position].working + extra)
    }
  }

  claim stayed_within(records, records.floors[position].id.value, peak, extra)
}

proof fn loans_hide_nothing(records: BuildingRecords, history: History, position: Int, extra: Int) {
  require 0 <= position < records.floors.size == history.floor_count
  require every group in records.groups {
    every date in group.dates {
      not records.has_date(date) or any day in history.days {
        records.is_day(day, date) and day.slots == timetable.slots(group.periods)
      }
    }
  }

  require times_short(history, position, extra, whole_day) == 0
  claim made_up_for_loans(records, records.floors[position].id.value, extra)

  floor_id = records.floors[position].id.value
  prove every group in records.groups {
    every date in group.dates {
      every day in history.days {
        if records.is_day(day, date) and day.slots == timetable.slots(group.periods) {
          every period in group.periods {
            every minute in period.starts.minute..period.ends.minute {
              wanted_in(records.lessons, date, floor_id, minute) <= max(
                working_in(records.stock, date, floor_id)
                  + extra
                  - lent_in(records.loans, date, floor_id, minute),
                0,
              )
            }
          }
        }
      }
    }
  } by {
    prove times_short_that_day(day, position, extra, whole_day) == 0
    prove every slot in day.slots { not is_short_that_day(day, position, slot, extra) }
    wants_the_same(day.floors[position], records.lessons, date, floor_id)
    lends_the_same(day.floors[position], records.loans, date, floor_id)
  }
}
