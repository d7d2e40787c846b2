// The tables.
import server/db
import server/db_rules
import server/idempotency_sql

pub type Migrations {}

// At startup the server runs any of these that it hasn't run before. To change a table, add a step
// at the end, and never edit one that has run.
pub Migrations is db.Schema {
  steps = [
    // Another app has another id, so neither starts on the other's database.
    db.app_id("385bbcd995a4e37c"),
    idempotency_sql.create_table,
    db.step(
      "create_account",
      """
        create table account (
          id bigserial primary key,
          name text not null,
          role text not null,
          token_hash bytea unique);
        insert into account (name, role) values ('admin', 'principal')
        """,
    ),
    db.step(
      "create_building_and_floor",
      """
        create table building (id bigserial primary key, name text not null unique);
        create table floor (
          id bigserial primary key,
          building_id bigint not null references building,
          name text not null,
          unique (building_id, name))
        """,
    ),
    db.step(
      "create_cart",
      """
        create table cart (id bigserial primary key, name text not null unique);
        create table location (
          cart_id bigint not null references cart,
          since date not null,
          floor_id bigint references floor,
          laptops integer not null check (laptops between 0 and 1000),
          primary key (cart_id, since))
        """,
    ),
    db.step(
      "create_repair",
      """
        create table repair (
          id bigserial primary key,
          cart_id bigint not null references cart,
          laptops integer not null check (laptops between 1 and 1000),
          since date not null,
          back_on date check (back_on > since),
          note text not null);
        create index repair_by_cart on repair (cart_id, since)
        """,
    ),

    // A cart's working laptops can only fall on a date when a repair or a location begins.
    db_rules.always(
      "repairs_fit_their_cart",
      "cart",
      """
        not exists (
          select 1 from (
            select since from repair where repair.cart_id = cart.id
            union select since from location where location.cart_id = cart.id
          ) change
          where (
            select sum(away.laptops) from repair away
            where away.cart_id = cart.id and away.since <= change.since
              and (away.back_on is null or change.since < away.back_on)
          ) > coalesce((
            select held.laptops from location held
            where held.cart_id = cart.id and held.since <= change.since
            order by held.since desc limit 1
          ), 0))
        """,
      message: "the cart would have more laptops in repair than it holds",
    ),
    db.step(
      "create_lesson",
      """
        create table lesson (
          id bigserial primary key,
          teacher_id bigint not null references account,
          floor_id bigint not null references floor,
          cart_id bigint references cart,
          date date not null,
          starts time not null,
          ends time not null check (ends > starts),
          wanted integer not null check (wanted between 1 and 1000),
          got integer not null check (got between 0 and wanted),
          check (got = 0 or cart_id is not null));
        create unique index logged_once on lesson (teacher_id, date, starts, coalesce(cart_id, 0));
        create index lesson_by_teacher on lesson (teacher_id, id);
        create index lesson_by_date on lesson (date)
        """,
    ),
    db.step(
      "create_term",
      """
        create table term (
          id bigserial primary key,
          name text not null,
          first_day date not null,
          last_day date not null check (last_day >= first_day),
          timetable jsonb not null,
          constraint terms_apart exclude using gist (daterange(first_day, last_day, '[]') with &&))
        """,
    ),

    // The admin signs in with ADMIN_TOKEN alone, and no route could withdraw a second token.
    db.step(
      "admin_has_no_stored_token",
      """
        update account set token_hash = null where id = 1;
        alter table account add constraint admin_has_no_stored_token check (id <> 1 or token_hash is null)
        """,
    ).ignorable(),
  ]
}
