// A cart's laptops aren't spare if they were ever in repair or in use.
import keys
import server/scenarios
import ./autumn { first, four_days, ground, in_p1, monday, red, served, wednesday, with_school }
import ./school { add_cart, log, principal }

with scenarios
with Keys, keys.KeyChecks = school.test_keys()

// The only cart, Red, has 30 laptops. Nobody asks for it on either of the report's two dates.
fn with_two_dates(scene: fn()) {
  with_school([in_p1(ground, monday, 10), in_p1(ground, wednesday, 10)], [(first, 30)], scene)
}

fn spare_and_idle(cart: Int) -> (Int, Int) {
  report = principal().get("/carts/use?{four_days}")
  (report.int_at("carts.{cart - 1}.spare"), report.int_at("carts.{cart - 1}.dates_idle"))
}

test "a cart has none spare if all of its laptops were once in repair" {
  with_two_dates(() => {
    expect school.repair(red, 29, wednesday).status() == 201
    expect spare_and_idle(red) == (1, 2)
    expect school.repair(red, 1, wednesday).status() == 201
    expect spare_and_idle(red) == (0, 1)
  })
}

test "a cart's spare leaves out dates before it came or after it was retired, unless it lent some" {
  with_two_dates(() => {
    blue = add_cart("Blue", first, 20, since: wednesday)
    retired = `{"floor_id":null,"laptops":0}`
    expect principal().put("/carts/{red}/locations/{wednesday}", retired).status() == 200
    expect spare_and_idle(red) == (30, 1) and spare_and_idle(blue) == (20, 1)

    expect log(principal(), served(in_p1(first, wednesday, 1))).status() == 201
    expect spare_and_idle(red) == (0, 1)
  })
}
