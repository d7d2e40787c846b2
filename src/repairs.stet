// Technicians record which laptops were away for repair, and when.
import error
import json { Json }
import sql { Row }
import time { Date }
import server/db { Page, Tx }
import server/http { Created }
import server/row
import server/row_ids { Id }
import server/verbs { Verbs }
import ./access { Repairs, Technician, User }
import ./carts
import ./fields { Paging, SchoolDate }
import ./peaks { Laptops }

pub fn add_routes(edit router: http.Router<User>) {
  router.read("GET /repairs", list_repairs)
  router.change("POST /repairs", add_repair)
  router.change("PATCH /repairs/:id", change_repair)
  router.change("DELETE /repairs/:id", remove_repair)
}

type Broken = Laptops where it >= 1
type Note = Text where it.char_count() <= 2000

// The laptops are away on `since`, and working again on `back_on`.
data Repair is Row {
  id: Id<Repairs>,
  cart_id: Int,
  laptops: Broken,
  since: SchoolDate,
  back_on: SchoolDate?,
  note: Note,
}

Repair is Json { writes_null = true }

data Filter is http.Query { cart_id: Int? = none, open: Bool? = none }

fn list_repairs(_: Technician, filter: Filter, paging: Paging) -> Page<Repair> {
  var rows = access.repairs()
  if filter.cart_id is some(cart_id) { rows = rows.where("cart_id = {cart_id}") }
  if filter.open is some(open) { rows = rows.where("(back_on is null) = {open}") }
  db.page<Repair>(rows, "id", paging.page())
}

data NewRepair is Json {
  cart_id: Int,
  laptops: Broken,
  since: SchoolDate,
  back_on: SchoolDate? = none,
  note: Note = "",
}

fn check_dates(since: Date, back_on: Date?) {
  if back_on is some(back) and back <= since {
    fail fields.invalid("back_on", "back_on has to be later than since")
  }
}

fn add_repair(technician: Technician, edit tx: Tx, new: NewRepair) -> Created<Repair> {
  check_dates(new.since, new.back_on)
  carts.check_cart(edit tx, new.cart_id)
  Created(row.required(tx.execute_one<Repair>("""
    insert into {access.repairs_to_edit(technician)} (cart_id, laptops, since, back_on, note)
    values ({new.cart_id}, {new.laptops}, {new.since}, {new.back_on}, {new.note})
    returning *
    """)))
}

data Details is Json, Row { laptops: Broken, since: SchoolDate, back_on: SchoolDate?, note: Note }

fn change_repair(
  technician: Technician,
  edit tx: Tx,
  id: Int,
  patch: http.Patch<Details>,
) -> Repair {
  current = error.found(tx.one<Details>("select * from {access.repairs()} where id = {id}"))
  new = patch.applied_to(current)
  check_dates(new.since, new.back_on)
  row.required(tx.execute_one<Repair>("""
    update {access.repairs_to_edit(technician)}
    set laptops = {new.laptops}, since = {new.since}, back_on = {new.back_on}, note = {new.note}
    where id = {id} returning *
    """))
}

fn remove_repair(technician: Technician, edit tx: Tx, id: Int) {
  tx.must_change("delete from {access.repairs_to_edit(technician)} where id = {id}")
}
