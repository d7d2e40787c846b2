// The suggested moves, with the floors' names.
import json { Json }
import ./clock { whole_day }
import ./moves { Move, cant_be_beaten, given_up, taken_from }
import ./places { Floor }
import ./shortages { shortages_in, times_any_floor_was_short }
import ./shortfalls { prevented_on }
import ./building { BuildingRecords, have_own_ids }

pub data MovesReport is Json {
  dates: Int,
  shortages: Int,
  spare: Int,
  shortages_prevented: Int,
  moves: List<SuggestedMove>,
}

pub data SuggestedMove is Json {
  to: FloorLaptops,
  from: List<FloorLaptops>,
  shortages_prevented: Int,
}

pub data FloorLaptops is Json { floor_id: Int, name: Text, laptops: Int }

spec fn SuggestedMove.takes_from(self, floor_id: Int) -> Int {
  @from.sum(source => if source.floor_id == floor_id { source.laptops } else { 0 })
}

spec fn MovesReport.takes_from(self, floor_id: Int) -> Int {
  @moves.sum(move => move.takes_from(floor_id))
}

// With every move made, a floor that gave up laptops has enough for its lessons and its loans.
pub spec fn MovesReport.is_safe(self, records: BuildingRecords) -> Bool {
  opaque

  every floor in records.floors {
    @takes_from(floor.id.value) == 0
      or records.could_do_without(floor.id.value, @takes_from(floor.id.value))
  }
}

spec fn FloorLaptops.is_on(self, floor: Floor) -> Bool {
  @floor_id == floor.id.value and @name == floor.name and @laptops >= 1
}

// Whether each laptop that arrives comes from one of the floors.
spec fn SuggestedMove.adds_up(self, floors: [Floor]) -> Bool {
  @from.sum(source => source.laptops) == @to.laptops and every source in @from {
    any floor in floors { source.is_on(floor) }
  }
}

pub fn report(records: BuildingRecords) -> MovesReport {
  claim result.is_safe(records)
  claim every move in result.moves { move.adds_up(records.floors) }

  // Each move prevents what it says, on a floor that no other move is for.
  claim every move in result.moves {
    any position, floor in records.floors {
      move.to.is_on(floor)
        and move.shortages_prevented
          == prevented_on(records.whole_history(), position, move.to.laptops, whole_day)
    }
  }

  claim every floor in records.floors {
    result.moves.count(move => move.to.floor_id == floor.id.value) <= 1
  }

  claim result.moves.size <= 5
  claim result.shortages_prevented == result.moves.sum(move => move.shortages_prevented)
  claim cant_be_beaten(records.whole_history(), result.shortages_prevented)

  claim result.shortages == times_any_floor_was_short(records.whole_history(), whole_day)
  claim result.spare == moves.spares(records.whole_history()).sum()

  history = records.whole_history()
  suggested = moves.suggest(history)
  MovesReport {
    dates: history.days.size,
    shortages: shortages_in(history, whole_day).size,
    spare: moves.spares(history).sum(),
    shortages_prevented: suggested.sum(move => move.to.prevents),
    moves: all_named(suggested, records.floors),
  }
}

fn all_named(suggested: [Move], floors: [Floor]) -> List<SuggestedMove> {
  proved require have_own_ids(floors)
  proved require every move in suggested {
    move.to.floor < floors.size and move.from.all(source => source.floor < floors.size)
  }

  claim result.size == suggested.size
    and every i, move in result { move.is_named(suggested[i], floors) }
  claim every position, floor in floors {
    result.sum(move => move.takes_from(floor.id.value)) == given_up(suggested, position)
  }

  claim every position, floor in floors {
    result.count(move => move.to.floor_id == floor.id.value)
      == suggested.count(move => move.to.floor == position)
  }

  claim result.sum(move => move.shortages_prevented) == suggested.sum(move => move.to.prevents)

  suggested.map(move => named(move, floors))
}

spec fn SuggestedMove.is_named(self, move: Move, floors: [Floor]) -> Bool {
  move.to.floor < floors.size
    and @to.is_on(floors[move.to.floor])
    and @to.laptops == move.to.laptops
    and @shortages_prevented == move.to.prevents
    and @from.sum(source => source.laptops) == move.from.sum(source => source.laptops)
    and (every source in @from {
      any floor in floors { source.is_on(floor) }
    })
    and every position, floor in floors {
      @takes_from(floor.id.value) == taken_from(move.from, position)
    }
}

fn named(move: Move, floors: [Floor]) -> SuggestedMove {
  proved require have_own_ids(floors)
  claim result.is_named(move, floors)

  SuggestedMove {
    to: on_floor(floors[move.to.floor], move.to.laptops),
    from: move.from.map(source => on_floor(floors[source.floor], source.laptops)),
    shortages_prevented: move.to.prevents,
  }
}

fn on_floor(floor: Floor, laptops: Int) -> FloorLaptops {
  FloorLaptops { floor_id: floor.id.value, name: floor.name, laptops }
}
