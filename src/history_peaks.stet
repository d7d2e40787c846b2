// The most laptops that a building and its floors wanted, or got, at once on any of some dates.
import ./clock { Span }
import ./history { Day, History, use, used_at }
import ./peaks { Peaks }

fn peak_demand_that_day(day: Day, window: Span) -> Peaks {
  claim result.floors.size == day.floors.size
  claim every floor, floor_day in day.floors {
    every minute in window.starts..window.ends {
      floor_day.wanted_at(minute) <= result.floors[floor]
    }
  }

  claim every floor, floor_day in day.floors {
    any minute in window.starts..window.ends { floor_day.wanted_at(minute) == result.floors[floor] }
  }

  claim every minute in window.starts..window.ends { day.wanted_at(minute) <= result.building }
  claim any minute in window.starts..window.ends { day.wanted_at(minute) == result.building }

  Peaks.of(day.floors.map(floor => floor.demand()), window)
}

// Returns the most that was wanted at once in the window, on any of the dates.
pub fn peak_demand(history: History, window: Span) -> Peaks {
  claim result.floors.size == history.floor_count
  claim every day in history.days {
    every minute in window.starts..window.ends {
      day.wanted_at(minute) <= result.building and every floor in 0..history.floor_count {
        day.floors[floor].wanted_at(minute) <= result.floors[floor]
      }
    }
  }

  claim result.building == 0 or any day in history.days {
    any minute in window.starts..window.ends { day.wanted_at(minute) == result.building }
  }

  claim every floor in 0..history.floor_count {
    result.floors[floor] == 0 or any day in history.days {
      any minute in window.starts..window.ends {
        day.floors[floor].wanted_at(minute) == result.floors[floor]
      }
    }
  }

  var most = Peaks.zero(history.floor_count)
  for day in history.days { most.include(peak_demand_that_day(day, window)) }

  most
}

fn peak_use_that_day(day: Day, window: Span) -> Peaks {
  claim result.floors.size == day.floors.size
  claim every floor, floor_day in day.floors {
    every minute in window.starts..window.ends {
      used_at(floor_day.lessons, minute) <= result.floors[floor]
    }
  }

  claim every floor, floor_day in day.floors {
    any minute in window.starts..window.ends {
      used_at(floor_day.lessons, minute) == result.floors[floor]
    }
  }

  Peaks.of(day.floors.map(floor => use(floor.lessons)), window)
}

// Returns the most that was in use at once in the window, on any of the dates.
pub fn peak_use(history: History, window: Span) -> Peaks {
  claim result.floors.size == history.floor_count
  claim every day in history.days {
    every minute in window.starts..window.ends {
      every floor in 0..history.floor_count {
        used_at(day.floors[floor].lessons, minute) <= result.floors[floor]
      }
    }
  }

  claim every floor in 0..history.floor_count {
    result.floors[floor] == 0 or any day in history.days {
      any minute in window.starts..window.ends {
        used_at(day.floors[floor].lessons, minute) == result.floors[floor]
      }
    }
  }

  var most = Peaks.zero(history.floor_count)
  for day in history.days { most.include(peak_use_that_day(day, window)) }

  most
}
