// The principal's reports. Each reads one snapshot of the database, and gives its connection back
// before it starts to compute.
import server/db
import server/http
import server/verbs { Verbs }
import ./access { Principal }
import ./demand_report { DemandReport }
import ./records { Range }

pub fn add_routes(edit router: http.Router<Text>) {
  router.read("GET /buildings/:id/demand", show_demand)
}

fn show_demand(principal: Principal, request: http.Request, id: Int, range: Range) -> DemandReport {
  building = db.snapshot(tx => records.of_building(edit tx, principal, id, range))
  request.compute(() => demand_report.report(building))
}
