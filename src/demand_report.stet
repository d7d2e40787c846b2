// A building's peaks, shortages and spare laptops, overall and in each period of the rotation.
import format
import json { Json }
import ./clock { ClockTime, Span, whole_day }
import ./history { History }
import ./places { Floor }
import ./records { BuildingRecords }
import ./timetable

pub data DemandReport is Json { overall: Summary, periods: List<PeriodSummary> }

pub data PeriodSummary {
  term_id: Int?,
  day: Text?,
  period: Text?,
  starts: ClockTime,
  ends: ClockTime,
  summary: format.Flat<Summary>,
}

pub PeriodSummary is Json { writes_null = true }

pub data Summary is Json {
  dates: Int,
  peak_demand: Int,
  peak_use: Int,
  shortages: Int,
  sharing: Sharing,
  floors: List<FloorSummary>,
}

// What it would save if any floor could use any of the building's laptops at any time.
pub data Sharing is Json { sum_of_floor_peaks: Int, laptops_saved: Int, shortages_prevented: Int }

pub data FloorSummary is Json {
  floor_id: Int,
  name: Text,
  peak_demand: Int,
  peak_use: Int,
  shortages: Int,
  worst_shortage: Int,
  spare: Int,
  lessons: Int,
  lessons_turned_away: Int,
  laptops_turned_away: Int,
}

pub fn report(records: BuildingRecords) -> DemandReport {
  var periods = List<PeriodSummary>()
  for group in records.groups {
    history = records.history([group])
    for slot in timetable.slots(group.periods) {
      if not history.days.any(day => day.floors.any(floor => floor.counts(slot))) { continue }

      periods.push(PeriodSummary {
        term_id: group.term_id,
        day: group.name,
        period: slot.period,
        starts: ClockTime { minute: slot.span.starts },
        ends: ClockTime { minute: slot.span.ends },
        summary: format.Flat(summarize(records.floors, history, slot.span)),
      })
    }
  }

  DemandReport {
    overall: summarize(records.floors, records.history(records.groups), whole_day),
    periods,
  }
}

fn summarize(floors: [Floor], history: History, window: Span) -> Summary {
  require floors.size == history.floor_count
  claim result.peak_demand == history.peak_demand(window).building
  claim result.floors.map(floor => floor.peak_demand) == history.peak_demand(window).floors
  claim result.peak_demand <= result.floors.sum(floor => floor.peak_demand)
  claim result.peak_use <= result.floors.sum(floor => floor.peak_use)
  claim result.sharing.sum_of_floor_peaks == result.floors.sum(floor => floor.peak_demand)
  claim result.sharing.laptops_saved == result.sharing.sum_of_floor_peaks - result.peak_demand

  (demand, use) = (history.peak_demand(window), history.peak_use(window))
  shortages = history.shortages(window)
  var summaries = List<FloorSummary>()
  for position, floor in floors {
    invariant summaries.sum(each => each.peak_use) == use.floors[..position].sum()
    invariant summaries.sum(each => each.peak_demand) == demand.floors[..position].sum()

    missing =
      shortages.filter(shortage => shortage.floor == position).map(shortage => shortage.missing)
    lessons = history.lessons(position, window)
    summaries.push(FloorSummary {
      floor_id: floor.id.value,
      name: floor.name,
      peak_demand: demand.floors[position],
      peak_use: use.floors[position],
      shortages: missing.size,
      worst_shortage: missing.max() else 0,
      spare: history.spare(position, window),
      lessons: lessons.size,
      lessons_turned_away: lessons.count(lesson => lesson.got < lesson.wanted),
      laptops_turned_away: lessons.sum(lesson => lesson.wanted - lesson.got),
    })
  }

  sum_of_floor_peaks = demand.floors.sum()
  Summary {
    dates: history.days.size,
    peak_demand: demand.building,
    peak_use: use.building,
    shortages: shortages.size,
    sharing: Sharing {
      sum_of_floor_peaks,
      laptops_saved: sum_of_floor_peaks - demand.building,
      shortages_prevented: shortages.count(shortage => shortage.building_had_enough),
    },
    floors: summaries,
  }
}
