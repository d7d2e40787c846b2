// Adds up overlapping lessons into the most laptops that they needed at once.
import ./clock { Span }

pub type Laptops = Int where 0 <= it <= 1000

// Some laptops for a span of one day: what a lesson wanted, what it got, or what was lent.
pub data Need { span: Span, laptops: Laptops }

// The laptops that the needs need during one minute. All claims about demand rest on this.
pub spec fn needed_at(needs: [Need], minute: Int) -> Int {
  needs.sum(need => if need.span.starts <= minute < need.span.ends { need.laptops } else { 0 })
}

// Returns the laptops that the needs need in each minute of the window.
pub fn by_minute(needs: [Need], window: Span) -> List<Int> {
  claim result.size == window.ends - window.starts
  claim every minute in window.starts..window.ends {
    result[minute - window.starts] == needed_at(needs, minute)
  }

  var needed = List.filled(window.ends - window.starts, 0)
  for done, need in needs {
    invariant every minute in window.starts..window.ends {
      needed[minute - window.starts] == needed_at(needs[..done], minute)
    }

    for minute in max(need.span.starts, window.starts)..min(need.span.ends, window.ends) {
      needed[minute - window.starts] += need.laptops
    }
  }

  needed
}

// Returns the most laptops that the needs need at once, inside the window.
pub fn peak(needs: [Need], window: Span) -> Int {
  claim result >= 0
  claim every minute in window.starts..window.ends { needed_at(needs, minute) <= result }
  claim any minute in window.starts..window.ends { needed_at(needs, minute) == result }

  by_minute(needs, window).max() else panic("a span has at least one minute")
}

// Lessons that follow one another can use the same laptops, however many lessons there are.
pub proof fn back_to_back_never_overlap(earlier: [Need], later: [Need], bell: Int) {
  require every need in earlier { need.span.ends <= bell }
  require every need in later { need.span.starts >= bell }
  claim every minute: Int {
    needed_at(earlier + later, minute)
      == needed_at(if minute < bell { earlier } else { later }, minute)
  }
}

// The peaks of a building and of each of its floors, in the same window on the same dates.
pub type Peaks { pub readonly floors: List<Int>, pub readonly building: Int }
  claim @building <= @floors.sum()
  claim @building >= 0 and every floor_peak in @floors { 0 <= floor_peak <= @building }

pub fn Peaks.zero(floor_count: Size) -> Peaks {
  claim result.building == 0 and result.floors == List.filled(floor_count, 0)

  Peaks { floors: List.filled(floor_count, 0), building: 0 }
}

pub spec fn needed_in_building(floors: [List<Need>], minute: Int) -> Int {
  floors.sum(needs => needed_at(needs, minute))
}

// `floors` has each floor's needs on one date.
pub fn Peaks.of(floors: [List<Need>], window: Span) -> Peaks {
  claim result.floors.size == floors.size
  claim every floor, needs in floors { result.floors[floor] == peak(needs, window) }
  claim every minute in window.starts..window.ends {
    needed_in_building(floors, minute) <= result.building
  }

  claim any minute in window.starts..window.ends {
    needed_in_building(floors, minute) == result.building
  }

  var all = List<Need>(), floor_peaks = List<Int>()
  for done, needs in floors {
    invariant every minute: Int {
      needed_at(all, minute) == needed_in_building(floors[..done], minute)
    }

    all.extend(needs)
    floor_peaks.push(peak(needs, window))
  }

  Peaks { floors: floor_peaks, building: peak(all, window) }
}

// Takes in another date, or another window.
pub fn Peaks.include(edit self, other: Peaks) {
  require other.floors.size == @floors.size
  claim @building == max(old @building, other.building)
  claim @floors.size == other.floors.size
  claim every floor, floor_peak in @floors {
    floor_peak == max((old @floors)[floor], other.floors[floor])
  }

  @floors = List.filled_by(@floors.size, floor => max(@floors[floor], other.floors[floor]))
  @building = max(@building, other.building)
}
