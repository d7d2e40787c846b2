// Suggests moves of laptops between a building's floors.
import ./allocation { Share, Shortfalls, are_true, none_prevents_more }
import ./clock { whole_day }
import ./history { History }

pub const most_moves = 5

pub data Source { floor: Size, laptops: Int } where laptops >= 1

// A move may draw on several floors, since none of them alone may have enough to help.
pub data Move { to: Share, from: List<Source> }

spec fn taken_from(sources: [Source], floor: Int) -> Int {
  sources.sum(source => if source.floor == floor { source.laptops } else { 0 })
}

spec fn given_up(moves: [Move], floor: Int) -> Int {
  moves.sum(move => taken_from(move.from, floor))
}

// Returns the moves that together would have prevented the most shortages, the most helpful first.
pub fn suggest(history: History) -> List<Move> {
  // With every move made, a floor that gave up laptops has enough at each minute of each date.
  claim every floor in 0..history.floor_count {
    given_up(result, floor) == 0
      or history.could_do_without(floor, given_up(result, floor), whole_day)
  }

  // Every laptop that a floor gets comes from a floor of this building.
  claim every move in result {
    move.from.sum(source => source.laptops) == move.to.laptops
      and move.from.all(source => source.floor < history.floor_count)
  }

  // No floor's shortages are counted twice, and no other short list would have prevented more.
  claim result.size <= most_moves
  claim every floor: Int { result.count(move => move.to.floor == floor) <= 1 }
  claim every move in result { are_true([move.to], shortfalls(history)) }
  claim none_prevents_more(
    shortfalls(history),
    most_moves,
    spares(history).sum(),
    result.sum(move => move.to.prevents),
  )

  spare = spares(history)
  shares = allocation.allocate(shortfalls(history), most_moves, spare.sum())
  moves = find_sources(shares, spare)
  prove every floor: Int { moves.count(move => move.to.floor == floor) <= 1 } by {
    one_move_each(moves, floor)
  }

  moves.sorted_by(move => -move.to.prevents)
}

proof fn one_move_each(moves: [Move], floor: Int) {
  require every i in 1..moves.size { moves[i - 1].to.floor < moves[i].to.floor }
  claim moves.count(move => move.to.floor == floor) <= 1
  claim if moves.last() is some(last) and last.to.floor < floor {
    moves.count(move => move.to.floor == floor) == 0
  }

  if moves.size > 0 { one_move_each(moves[..moves.size - 1], floor) }
}

pub fn spares(history: History) -> List<Size> {
  List.filled_by(history.floor_count, floor => history.spare(floor, whole_day))
}

fn shortfalls(history: History) -> List<Shortfalls> {
  var floors = List.filled(history.floor_count, Shortfalls())
  for shortage in history.shortages(whole_day) { floors[shortage.floor].push(shortage.missing) }

  floors
}

fn find_sources(shares: [Share], spare: [Size]) -> List<Move> {
  claim result.map(move => move.to) == shares
  claim every floor in 0..spare.size { 0 <= given_up(result, floor) <= spare[floor] }
  claim every move in result {
    move.from.sum(source => source.laptops) == move.to.laptops
      and move.from.all(source => source.floor < spare.size)
  }

  var moves = List<Move>(), left = copy spare
  for share in shares {
    invariant every floor in 0..spare.size {
      given_up(moves, floor) >= 0 and left[floor] + given_up(moves, floor) == spare[floor]
    }

    moves.push(Move { to: share, from: take_spare(edit left, share.laptops) })
  }

  moves
}

// Takes from the floor that has the most left, so that a move has few sources.
fn take_spare(edit left: List<Size>, wanted: Size) -> List<Source> {
  require wanted <= left.sum()
  claim left.size == (old left).size
  claim every floor in 0..left.size { left[floor] + taken_from(result, floor) == (old left)[floor] }
  claim result.sum(source => source.laptops) == wanted
  claim result.all(source => source.floor < left.size)

  var sources = List<Source>(), needed = wanted
  while needed > 0 {
    floor = left.find_max_by(laptops => laptops) else panic("some floor has laptops left")
    laptops = min(needed, left[floor])
    sources.push(Source { floor, laptops })
    left[floor] -= laptops
    needed -= laptops
  }

  sources
}
