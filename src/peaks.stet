// Adds up overlapping lessons into the most laptops that they needed at once.
import ./clock { Span }

pub type Laptops = Int where 0 <= it <= 1000

// Some laptops, wanted or used for a span of one day.
pub data Load { span: Span, laptops: Laptops }

// The laptops that the loads need during one minute. All claims about demand rest on this.
pub spec fn needed_at(loads: [Load], minute: Int) -> Int {
  loads.sum(load => if load.span.starts <= minute < load.span.ends { load.laptops } else { 0 })
}

// Returns the laptops that the loads need in each minute of the window.
pub fn by_minute(loads: [Load], window: Span) -> List<Int> {
  claim result.size == window.ends - window.starts
  claim every minute in window.starts..window.ends {
    result[minute - window.starts] == needed_at(loads, minute)
  }

  var needed = List.filled(window.ends - window.starts, 0)
  for done, load in loads {
    invariant every minute in window.starts..window.ends {
      needed[minute - window.starts] == needed_at(loads[..done], minute)
    }

    for minute in max(load.span.starts, window.starts)..min(load.span.ends, window.ends) {
      needed[minute - window.starts] += load.laptops
    }
  }

  needed
}

// Returns the most laptops that the loads need at once, inside the window.
pub fn peak(loads: [Load], window: Span) -> Int {
  claim result >= 0
  claim every minute in window.starts..window.ends { needed_at(loads, minute) <= result }
  claim any minute in window.starts..window.ends { needed_at(loads, minute) == result }

  by_minute(loads, window).max() else panic("a span has at least one minute")
}

// Lessons that follow one another can use the same laptops, however many lessons there are.
pub proof fn back_to_back_never_overlap(earlier: [Load], later: [Load], bell: Int) {
  require every load in earlier { load.span.ends <= bell }
  require every load in later { load.span.starts >= bell }
  claim every minute: Int {
    needed_at(earlier + later, minute)
      == needed_at(if minute < bell { earlier } else { later }, minute)
  }
}

// The peaks of a building and of each of its floors, in the same window on the same dates.
pub type Peaks { pub readonly floors: List<Int>, pub readonly building: Int }
  claim @building <= @floors.sum()
  claim @building >= 0 and every floor_peak in @floors { 0 <= floor_peak <= @building }

pub fn Peaks.zero(floor_count: Size) -> Peaks {
  claim result.building == 0 and result.floors == List.filled(floor_count, 0)

  Peaks { floors: List.filled(floor_count, 0), building: 0 }
}

pub spec fn needed_in_building(floors: [List<Load>], minute: Int) -> Int {
  floors.sum(loads => needed_at(loads, minute))
}

// `floors` has each floor's loads on one date.
pub fn Peaks.of(floors: [List<Load>], window: Span) -> Peaks {
  claim result.floors.size == floors.size
  claim every floor, loads in floors { result.floors[floor] == peak(loads, window) }
  claim every minute in window.starts..window.ends {
    needed_in_building(floors, minute) <= result.building
  }

  claim any minute in window.starts..window.ends {
    needed_in_building(floors, minute) == result.building
  }

  var all = List<Load>(), floor_peaks = List<Int>()
  for done, loads in floors {
    invariant every minute: Int {
      needed_at(all, minute) == needed_in_building(floors[..done], minute)
    }

    all.extend(loads)
    floor_peaks.push(peak(loads, window))
  }

  Peaks { floors: floor_peaks, building: peak(all, window) }
}

// Takes in another date, or another window.
pub fn Peaks.include(edit self, other: Peaks) {
  require other.floors.size == @floors.size
  claim @building == max(old @building, other.building)
  claim @floors.size == other.floors.size
  claim every floor, floor_peak in @floors {
    floor_peak == max((old @floors)[floor], other.floors[floor])
  }

  @floors = List.filled_by(@floors.size, floor => max(@floors[floor], other.floors[floor]))
  @building = max(@building, other.building)
}
