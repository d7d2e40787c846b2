// Suggests moves of laptops between a building's floors.
part proofs/moves

import ./allocation { Share, is_within, none_prevents_more, prevented_in_all }
import ./clock { whole_day }
import ./history { History }
import ./shortfalls { Shortfalls, are_shortfalls, prevented, prevented_on, shortfalls_in }
import ./spare { could_do_without, spare_on }

pub const most_moves = 5

pub data Source { floor: Size, laptops: Int } where laptops >= 1

// A move may draw on several floors, since none of them alone may have enough to help.
pub data Move { to: Share, from: List<Source> }

pub spec fn taken_from(sources: [Source], floor: Int) -> Int {
  sources.sum(source => if source.floor == floor { source.laptops } else { 0 })
}

pub spec fn given_up(moves: [Move], floor: Int) -> Int {
  moves.sum(move => taken_from(move.from, floor))
}

// `changes` has the laptops that each floor gains, which is negative if it gives some up.
spec fn is_short_and_safe(changes: [Int], history: History) -> Bool {
  changes.size == history.floor_count
    and changes.sum() == 0
    and changes.count(change => change > 0) <= 5
    and every floor, change in changes {
      change >= 0 or could_do_without(history, floor, -change, whole_day)
    }
}

// Whether no short list of safe moves would have prevented more than `count` shortages.
pub spec fn cant_be_beaten(history: History, count: Int) -> Bool {
  every changes: [Int] {
    if is_short_and_safe(changes, history) {
      range_list(0, changes.size)
          .sum(floor => prevented_on(history, floor, max(changes[floor], 0), whole_day))
        <= count
    }
  }
}

// Returns the moves that together would have prevented the most shortages, the most helpful first.
pub fn suggest(history: History) -> List<Move> {
  // With every move made, a floor that gave up laptops has enough at each minute of each date.
  claim every floor in 0..history.floor_count {
    given_up(result, floor) == 0
      or could_do_without(history, floor, given_up(result, floor), whole_day)
  }

  claim every floor in 0..history.floor_count {
    0 <= given_up(result, floor) <= spare_on(history, floor, whole_day)
  }

  // Every laptop that a floor gets comes from a floor of this building.
  claim every move in result {
    move.from.sum(source => source.laptops) == move.to.laptops
      and move.from.all(source => source.floor < history.floor_count)
  }

  // No floor's shortages are counted twice, and no other short list would have prevented more.
  claim result.size <= 5
  claim every floor: Int { result.count(move => move.to.floor == floor) <= 1 }
  claim every move in result {
    move.to.floor < history.floor_count
      and move.to.prevents == prevented_on(history, move.to.floor, move.to.laptops, whole_day)
  }

  claim cant_be_beaten(history, result.sum(move => move.to.prevents))

  (spare, floors) = (spares(history), shortfalls_in(history, whole_day))
  all_spare: Size = spare.sum()
  shares = allocation.allocate(floors, most_moves, all_spare)
  proof best_for_the_lessons(history, floors, spare, all_spare, shares.sum(share => share.prevents))
  moves = find_sources(shares, spare)
  prove every floor: Int { moves.count(move => move.to.floor == floor) <= 1 } by {
    one_move_each(moves, floor)
  }

  moves.sorted_by(move => -move.to.prevents)
}

spec fn are_spares(spare: [Size], history: History) -> Bool {
  spare.size == history.floor_count and every floor, laptops in spare {
    history.days.is_empty() or not could_do_without(history, floor, laptops + 1, whole_day)
  }
}

pub fn spares(history: History) -> List<Size> {
  claim are_spares(result, history)
  claim every floor, laptops in result { laptops == spare_on(history, floor, whole_day) }

  List.filled_by(history.floor_count, floor => spare_on(history, floor, whole_day))
}

fn find_sources(shares: [Share], spare: [Size]) -> List<Move> {
  claim result.map(move => move.to) == shares
  claim every floor in 0..spare.size { 0 <= given_up(result, floor) <= spare[floor] }
  claim every move in result {
    move.from.sum(source => source.laptops) == move.to.laptops
      and move.from.all(source => source.floor < spare.size)
  }

  var moves = List<Move>(), left = copy spare
  for share in shares {
    invariant every floor in 0..spare.size {
      given_up(moves, floor) >= 0 and left[floor] + given_up(moves, floor) == spare[floor]
    }

    moves.push(Move { to: share, from: take_spare(edit left, share.laptops) })
  }

  moves
}

// Takes from the floor that has the most left, so that a move has few sources.
fn take_spare(edit left: List<Size>, wanted: Size) -> List<Source> {
  require wanted <= left.sum()
  claim left.size == (old left).size
  claim every floor in 0..left.size { left[floor] + taken_from(result, floor) == (old left)[floor] }
  claim result.sum(source => source.laptops) == wanted
  claim result.all(source => source.floor < left.size)

  var sources = List<Source>(), needed = wanted
  while needed > 0 {
    floor = left.find_max_by(laptops => laptops) else panic("some floor has laptops left")
    laptops = min(needed, left[floor])
    sources.push(Source { floor, laptops })
    left[floor] -= laptops
    needed -= laptops
  }

  sources
}
