// The suggested moves, with the floors' names.
import json { Json }
import ./clock { whole_day }
import ./moves
import ./places { Floor }
import ./building { BuildingRecords }

pub data MovesReport is Json {
  dates: Int,
  shortages: Int,
  spare: Int,
  shortages_prevented: Int,
  moves: List<SuggestedMove>,
}

pub data SuggestedMove is Json {
  to: FloorLaptops,
  from: List<FloorLaptops>,
  shortages_prevented: Int,
}

pub data FloorLaptops is Json { floor_id: Int, name: Text, laptops: Int }

fn on_floor(floor: Floor, laptops: Int) -> FloorLaptops {
  FloorLaptops { floor_id: floor.id.value, name: floor.name, laptops }
}

pub fn report(records: BuildingRecords) -> MovesReport {
  history = records.history(records.groups)
  suggested = moves.suggest(history)
  MovesReport {
    dates: history.days.size,
    shortages: history.shortages(whole_day).size,
    spare: moves.spares(history).sum(),
    shortages_prevented: suggested.sum(move => move.to.prevents),
    moves: suggested.map(move => SuggestedMove {
      to: on_floor(records.floors[move.to.floor], move.to.laptops),
      from: move.from.map(source => on_floor(records.floors[source.floor], source.laptops)),
      shortages_prevented: move.to.prevents,
    }),
  }
}
