// The principal's reports. Each reads one snapshot of the database, and gives its connection back
// before it starts to compute.
import server/db
import server/http
import server/verbs { Verbs }
import ./access { Principal, User }
import ./cart_report { CartReport }
import ./demand_report { DemandReport }
import ./dispatch { Limit }
import ./moves_report { MovesReport }
import ./records { Range }
import ./rota_report { RotaReport }

pub fn add_routes(edit router: http.Router<User>) {
  // A very large school's year takes more than the usual limit to read and arrange.
  router.with(http.Options { cpu: 5s }, group => {
    group.read("GET /buildings/:id/demand", show_demand)
    group.read("GET /buildings/:id/moves", show_moves)
    group.read("GET /buildings/:id/rota", show_rota)
    group.read("GET /carts/use", show_cart_use)
  })
}

fn show_demand(principal: Principal, request: http.Request, id: Int, range: Range) -> DemandReport {
  claim if succeeds {
    any records.of_building(_, _, building_id, dates) returned found {
      building_id == id and dates == range and result == demand_report.report(found)
    }
  }

  building = db.snapshot(tx => records.of_building(edit tx, principal, id, range))
  reply = request.compute(() => demand_report.report(building))
  prove reply == demand_report.report(building)
  reply
}

fn show_moves(principal: Principal, request: http.Request, id: Int, range: Range) -> MovesReport {
  // The reply is safe for the building and the dates that were asked for. An empty list would be
  // safe too, so it also has to be their whole report.
  claim if succeeds {
    any records.of_building(_, _, building_id, dates) returned found {
      building_id == id
        and dates == range
        and result.is_safe(found)
        and result == moves_report.report(found)
    }
  }

  building = db.snapshot(tx => records.of_building(edit tx, principal, id, range))
  reply = request.compute(() => moves_report.report(building))
  prove reply.is_safe(building)
  reply
}

// The most carts that may be sent in one period.
data RotaOptions is http.Query { carts: Limit = 3 }

fn show_rota(
  principal: Principal,
  request: http.Request,
  id: Int,
  range: Range,
  options: RotaOptions,
) -> RotaReport {
  claim if succeeds {
    any records.of_rota(_, _, building_id, dates) returned found {
      building_id == id and dates == range and result == rota_report.report(found, options.carts)
    }
  }

  rota = db.snapshot(tx => records.of_rota(edit tx, principal, id, range))
  reply = request.compute(() => rota_report.report(rota, options.carts))

  // The prover only finds that they're equal if it's shown a field at a time.
  spec whole = rota_report.report(rota, options.carts)
  prove reply.dates == whole.dates
  prove reply.trips == whole.trips
  prove reply.periods.size == whole.periods.size
  prove reply.periods == whole.periods
  prove reply == whole
  reply
}

fn show_cart_use(principal: Principal, request: http.Request, range: Range) -> CartReport {
  claim if succeeds {
    any records.of_carts(_, _, dates) returned found {
      dates == range and result == cart_report.report(found)
    }
  }

  carts = db.snapshot(tx => records.of_carts(edit tx, principal, range))
  reply = request.compute(() => cart_report.report(carts))
  prove reply == cart_report.report(carts)
  reply
}
