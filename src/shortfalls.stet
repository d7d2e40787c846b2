// How deep each floor's shortages were, and so how many of them more laptops would have prevented.
// The moves and the rota both choose by this.
import ./clock { Span }
import ./history { History }
import ./shortages { missing_more, shortages_in, times_short }

// How many laptops were missing in each of one floor's shortages.
pub type Missing = Size where it >= 1
pub type Shortfalls = List<Missing>

pub spec fn prevented(shortfalls: [Missing], extra: Int) -> Int {
  shortfalls.count(missing => missing <= extra)
}

// How many of the floor's shortages in the window wouldn't have happened with `extra` more laptops.
pub spec fn prevented_on(history: History, floor: Int, extra: Int, window: Span) -> Int {
  times_short(history, floor, 0, window) - times_short(history, floor, extra, window)
}

pub spec fn are_shortfalls(floors: [Shortfalls], history: History, window: Span) -> Bool {
  floors.size == history.floor_count and every floor, missing in floors {
    every extra: Size {
      prevented(missing, extra) == prevented_on(history, floor, extra, window)
    }
  }
}

// Returns each floor's shortfalls, in the slots that start in the window.
pub fn shortfalls_in(history: History, window: Span) -> List<Shortfalls> {
  claim are_shortfalls(result, history, window)

  shortages = shortages_in(history, window)
  var floors = List.filled(history.floor_count, Shortfalls())
  for done, shortage in shortages {
    invariant every floor, missing in floors {
      every extra: Size {
        prevented(missing, extra)
          == missing_more(shortages[..done], floor, 0)
            - missing_more(shortages[..done], floor, extra)
      }
    }

    floors[shortage.floor].push(shortage.missing)
  }

  floors
}
