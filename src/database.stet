// The tables.
import server/db
import server/idempotency_sql

pub type Migrations {}

// At startup the server runs any of these that it hasn't run before. To change a table, add a step
// at the end, and never edit one that has run.
pub Migrations is db.Schema {
  steps = [
    // Another app has another id, so neither starts on the other's database.
    db.app_id("385bbcd995a4e37c"),
    idempotency_sql.create_table,
    db.step(
      "create_account",
      """
        create table account (
          id bigserial primary key,
          name text not null,
          role text not null,
          token_hash bytea unique);
        insert into account (name, role) values ('admin', 'principal')
        """,
    ),
    db.step(
      "create_building_and_floor",
      """
        create table building (id bigserial primary key, name text not null unique);
        create table floor (
          id bigserial primary key,
          building_id bigint not null references building,
          name text not null,
          unique (building_id, name))
        """,
    ),
    db.step(
      "create_cart",
      """
        create table cart (id bigserial primary key, name text not null unique);
        create table location (
          cart_id bigint not null references cart,
          since date not null,
          floor_id bigint references floor,
          laptops integer not null check (laptops between 0 and 1000),
          primary key (cart_id, since))
        """,
    ),
  ]
}
