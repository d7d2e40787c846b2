// The school's buildings, and their floors.
import error
import json { Json }
import sql { Row }
import server/db { Page, Tx }
import server/http { Created }
import server/row_ids { Id }
import server/verbs { Verbs }
import ./access { Buildings, Floors, Principal, Teacher, User }
import ./fields { Name, Paging }

pub fn add_routes(edit router: http.Router<User>) {
  router.read("GET /buildings", list_buildings)
  router.change("POST /buildings", add_building)
  router.query("GET /buildings/:id/floors", list_floors)
  router.change("POST /buildings/:id/floors", add_floor)
}

data Building is Json, Row { id: Id<Buildings>, name: Text }
pub data Floor is Json, Row { id: Id<Floors>, name: Text }
data Named is Json { name: Name }

fn list_buildings(_: Teacher, paging: Paging) -> Page<Building> {
  db.page<Building>(access.buildings(), "id", paging.page())
}

fn add_building(principal: Principal, edit tx: Tx, new: Named) -> Created<Building> {
  added = tx.execute_one<Building>("""
    insert into {access.buildings_to_edit(principal)} (name) values ({new.name})
    on conflict (name) do nothing returning *
    """)
  Created(added else fail fields.name_taken())
}

fn list_floors(_: Teacher, edit tx: Tx, id: Int, paging: Paging) -> Page<Floor> {
  _ = error.found(tx.find<Building>(access.buildings(), id))
  tx.page<Floor>(access.floors().where("building_id = {id}"), "id", paging.page())
}

fn add_floor(principal: Principal, edit tx: Tx, id: Int, new: Named) -> Created<Floor> {
  _ = error.found(tx.find<Building>(access.buildings(), id))
  added = tx.execute_one<Floor>("""
    insert into {access.floors_to_edit(principal)} (building_id, name) values ({id}, {new.name})
    on conflict (building_id, name) do nothing returning *
    """)
  Created(added else fail fields.name_taken())
}

// For a request that has a `floor_id`.
pub fn check_floor(edit tx: Tx, floor_id: Int) {
  if tx.find<Floor>(access.floors(), floor_id) is none { fail fields.unknown_id("floor_id") }
}

// Fails with 404 if there's no such building.
pub fn floors_of(edit tx: Tx, building_id: Int) -> List<Floor> {
  _ = error.found(tx.find<Building>(access.buildings(), building_id))
  tx.all<Floor>("select * from {access.floors()} where building_id = {building_id} order by id")
}
