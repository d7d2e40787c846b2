// The handlers refuse most of these writes first, so no request shows that the database does too.
import keys
import sql
import server/scenarios
import server/test_db
import ./main
import ./school { Entry, add_building, add_cart, add_floor, log, principal, with_server }

with scenarios
with Keys, keys.KeyChecks = school.test_keys()

fn is_saved(statement: sql.Statement) -> Bool {
  with db.Pool = db.new_pool(), db.Db = test_db.of_scene() {
    (db.execute(statement) catch _ { 0 }) == 1
  }
}

test "the database refuses a row that a report couldn't trust, whoever writes it" {
  with_server(() => {
    floor_id = add_floor(add_building("Main"), "Ground")
    cart_id = add_cart("Red", floor_id, 10)
    for starts in ["08:00", "09:00"] {
      _ = log(principal(), Entry { floor_id, cart_id, starts, wanted: 5, got: 1 })
    }

    _ = principal().post("/terms", school.term("2027-01-01", "2027-01-10"))
    _ = principal().post("/terms", school.term("2027-02-01", "2027-02-10"))
    _ = school.repair(cart_id, 1, "2027-02-01")

    // Each pair is the last value that's allowed, and the first that isn't.
    expect is_saved("update lesson set starts = '08:01' where id = 2")
    expect not is_saved("update lesson set starts = '08:00' where id = 2")

    expect is_saved("update lesson set ends = '08:01' where id = 1")
    expect not is_saved("update lesson set ends = '08:00' where id = 1")

    expect is_saved("update lesson set got = 5 where id = 1")
    expect not is_saved("update lesson set got = 6 where id = 1")

    expect is_saved("update term set first_day = '2027-01-11' where id = 2")
    expect not is_saved("update term set first_day = '2027-01-10' where id = 2")

    expect is_saved("update repair set laptops = 10")
    expect not is_saved("update repair set laptops = 11")
  })
}

test "a token that was stored for the admin ends at the upgrade, and others' are kept" {
  stored: List<Sql> = [
    "insert into account (name, role) values ('ann', 'teacher')",
    "update account set token_hash = sha256(convert_to(name || '-0123456789abcdef', 'UTF8'))",
  ]
  test_db.run(main.main, Migrations.steps[..9], inserts: stored, () => {
    expect school.with_token("old", "admin-0123456789abcdef").get("/buildings").status() == 401
    expect school.with_token("ann", "ann-0123456789abcdef").get("/buildings").status() == 200
    expect principal().get("/buildings").status() == 200
    expect not is_saved("update account set token_hash = 'another' where id = 1")
  })
}
