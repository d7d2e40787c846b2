// How many laptops a floor could have done without, on every one of some dates.
import ./clock { Span }
import ./history { History }
import ./peaks { peak }

// Whether the floor would have had enough for its lessons and its loans, in the window on every
// date, with `fewer` laptops.
pub spec fn could_do_without(history: History, floor: Int, fewer: Int, window: Span) -> Bool {
  0 <= floor < history.floor_count and every day in history.days {
    every minute in window.starts..window.ends {
      day.floors[floor].needed_at(minute) <= day.floors[floor].working - fewer
    }
  }
}

// Returns the most laptops that the floor could have done without. With no dates there's no
// evidence that any were spare.
pub fn spare_on(history: History, floor: Size, window: Span) -> Size {
  require floor < history.floor_count
  claim result == 0 or could_do_without(history, floor, result, window)
  claim if history.days.is_empty() {
    result == 0
  } else {
    not could_do_without(history, floor, result + 1, window)
  }

  margins =
    history.days.map(day => day.floors[floor].working - peak(day.floors[floor].needs(), window))
  max(margins.min() else 0, 0)
}
