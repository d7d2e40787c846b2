// Technicians record the carts, where each one stands, and how many laptops it holds.
import error
import json { Json }
import sql { Row }
import time { Date }
import server/db { Page, Tx }
import server/http { Created }
import server/row
import server/row_ids { Id }
import server/verbs { Verbs }
import ./access { Carts, Teacher, Technician, User }
import ./fields { Name, Paging, SchoolDate }
import ./peaks { Laptops }
import ./places

pub fn add_routes(edit router: http.Router<User>) {
  router.read("GET /carts", list_carts)
  router.change("POST /carts", add_cart)
  router.query("GET /carts/:id/locations", list_locations)
  router.change("PUT /carts/:id/locations/:since", set_location)
  router.change("DELETE /carts/:id/locations/:since", remove_location)
}

pub data Cart is Json, Row { id: Id<Carts>, name: Text }
data NewCart is Json { name: Name }

fn add_cart(technician: Technician, edit tx: Tx, new: NewCart) -> Created<Cart> {
  added = tx.execute_one<Cart>("""
    insert into {access.carts_to_edit(technician)} (name) values ({new.name})
    on conflict (name) do nothing returning *
    """)
  Created(added else fail fields.name_taken())
}

// For a request that has a `cart_id`.
pub fn check_cart(edit tx: Tx, cart_id: Int) {
  if tx.find<Cart>(access.carts(), cart_id) is none { fail fields.unknown_id("cart_id") }
}

// A cart as it was on one date. It's empty, and on no floor, until its first location. A rule of
// the database keeps `working` from going below zero.
pub data Stock is Row {
  id: Int,
  name: Text,
  date: Date,
  floor_id: Int?,
  laptops: Int,
  working: Int,
}

Stock is Json { writes_null = true }

// Has a row for each cart on each of the dates.
pub fn stock(dates: [Date]) -> sql.Rows<Stock> {
  """
    select cart.id, cart.name, asked.date, latest.floor_id, coalesce(latest.laptops, 0) as laptops,
      coalesce(latest.laptops, 0) - (
        select coalesce(sum(repair.laptops), 0) from {access.repairs()}
        where repair.cart_id = cart.id and repair.since <= asked.date
          and (repair.back_on is null or asked.date < repair.back_on)
      ) as working
    from {access.carts()}
    cross join (select date from unnest({dates}::date[]) date where date is not null) asked
    left join lateral (
      select floor_id, laptops from {access.locations()}
      where location.cart_id = cart.id and location.since <= asked.date
      order by location.since desc limit 1
    ) latest on true
    """
}

data OnDate is http.Query { on: SchoolDate? = none }

fn list_carts(_: Teacher, asked: OnDate, paging: Paging) -> Page<Stock> {
  db.page<Stock>(stock([asked.on else time.date(Clock.now())]), "id", paging.page())
}

// It holds until the cart's next location. A cart with no floor is in storage.
data Location is Row { since: Date, floor_id: Int?, laptops: Int }
Location is Json { writes_null = true }

fn list_locations(_: Teacher, edit tx: Tx, id: Int, paging: Paging) -> Page<Location> {
  _ = error.found(tx.find<Cart>(access.carts(), id))
  tx.page<Location>(access.locations().where("cart_id = {id}"), "since", paging.page())
}

// The floor may be null but not left out, so that no cart goes into storage by accident.
data NewLocation is Json { floor_id: Int??, laptops: Laptops }

fn set_location(
  technician: Technician,
  edit tx: Tx,
  id: Int,
  since: SchoolDate,
  new: NewLocation,
) -> Location {
  _ = error.found(tx.find<Cart>(access.carts(), id))
  floor_id = error.check_field("floor_id", new.floor_id, "is needed, and is null for storage")
  if floor_id is some(floor) { places.check_floor(edit tx, floor) }

  row.required(tx.execute_one<Location>("""
    insert into {access.locations_to_edit(technician)} (cart_id, since, floor_id, laptops)
    values ({id}, {since}, {floor_id}, {new.laptops})
    on conflict (cart_id, since) do update set floor_id = excluded.floor_id, laptops = excluded.laptops
    returning *
    """))
}

fn remove_location(technician: Technician, edit tx: Tx, id: Int, since: SchoolDate) {
  tx.must_change(
    "delete from {access.locations_to_edit(technician)} where cart_id = {id} and since = {since}"
  )
}
