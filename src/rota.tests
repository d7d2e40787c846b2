// The rota, as a principal asks for it.
import keys
import server/scenarios
import ./autumn {
  first, four_days, green, ground, hall, in_break, in_p1, in_p2, in_p3, monday, moves,
  moves_in_words, on_first, red, rota, rows, second, served, totals, tuesday, wednesday,
  with_school,
}
import ./school { Entry, add_cart, hire, log, principal }

with scenarios
with Keys, keys.KeyChecks = school.test_keys()

test "a floor that's busy in one period sends a cart in another" {
  with_school([in_p1(ground, monday, 25), in_p2(first, monday, 50)], () => {
    expect moves().json_at("moves") == "[]"
    expect rota().body
      == `{"dates":1,"shortages":1,"shortages_prevented":1,"trips":1,"periods":[{"term_id":1,`
        + `"day":"A","period":"P1","starts":"09:00","ends":"10:00","dates":1,"shortages":1,`
        + `"shortages_prevented":1,"carts_offered":2,"carts":[{"cart_id":1,"name":"Red",`
        + `"laptops":30,"from":{"floor_id":2,"name":"First"},"to":{"floor_id":1,"name":"Ground"},`
        + `"stays":false}]}]}`
  })
}

test "a lesson in the period's last minute keeps its carts, and the row is still shown" {
  with_school(
    [in_p1(ground, monday, 25), Entry { ..in_p2(first, monday, 50), starts: "09:59" }],
    () => {
      expect rows() == ["A P1, 0 offered: "] and totals() == [1, 1, 0, 0]
    },
  )
}

test "two carts go to one floor, if the limit allows" {
  with_school([in_p1(ground, monday, 45), in_p1(ground, wednesday, 15)], () => {
    expect rows() == ["A P1, 2 offered: Red 30 to Ground, Blue 20 to Ground"]
    expect totals() == [2, 2, 2, 4]
    expect rows("&carts=1") == ["A P1, 2 offered: Red 30 to Ground"]
    expect totals("&carts=1") == [2, 2, 1, 2]
  })
}

test "a cart that isn't needed isn't sent" {
  with_school([in_p1(ground, monday, 30), in_p1(ground, wednesday, 15)], () => {
    expect rows() == ["A P1, 2 offered: Red 30 to Ground"] and totals() == [2, 2, 2, 2]
  })
}

test "each cart goes where it's enough, and a tie goes to the lowest floor" {
  with_school([in_p1(ground, monday, 15), in_p1(second, monday, 25)], () => {
    expect rows() == ["A P1, 2 offered: Red 30 to Second, Blue 20 to Ground"]
    expect totals() == [1, 2, 2, 2]
    expect rows("&carts=1") == ["A P1, 2 offered: Red 30 to Ground"]
  })
}

test "a floor keeps enough laptops for its lessons on every date" {
  with_school([in_p1(ground, monday, 15), in_p1(first, wednesday, 25)], () => {
    expect rows() == ["A P1, 1 offered: Blue 20 to Ground"] and totals() == [2, 1, 1, 2]
  })
}

test "a floor keeps a cart for each of its lessons that are on at once" {
  (short, small) = (in_p1(ground, monday, 15), in_p1(first, wednesday, 5))
  with_school([short, small, small], () => { expect rows() == ["A P1, 0 offered: "] })
}

test "lessons that are back to back keep one cart between them" {
  (short, small) = (in_p1(ground, monday, 15), in_p1(first, wednesday, 5))
  with_school([short, Entry { ..small, ends: "09:30" }, Entry { ..small, starts: "09:30" }], () => {
    expect rows() == ["A P1, 1 offered: Red 30 to Ground"]
  })
}

test "a cart counts as the fewest laptops that it had working" {
  with_school([in_p1(ground, monday, 25), in_p2(first, wednesday, 5)], () => {
    expect school.repair(red, 12, wednesday).status() == 201
    expect rows() == ["A P1, 2 offered: Blue 20 to Ground, Red 18 to Ground"]
    expect totals() == [2, 1, 1, 4]
  })
}

test "a cart that changed floors isn't offered" {
  with_school([in_p1(ground, monday, 25), in_p2(first, wednesday, 5)], () => {
    expect school.locate(red, wednesday, second, 30).status() == 200
    expect rows() == ["A P1, 1 offered: "] and totals() == [2, 1, 0, 0]
  })
}

test "a cart that was on loan in the period isn't offered" {
  with_school([in_p1(ground, monday, 15), served(in_p1(hall, wednesday, 5))], () => {
    expect rows() == ["A P1, 1 offered: Blue 20 to Ground"]
    expect rota().int_at("periods.0.dates") == 2
  })
}

test "a loan in another period holds no cart back, and nor does borrowing inside the building" {
  other = each(in_p2(hall, wednesday, 5), in_p1(ground, wednesday, 5))
  with_school([in_p1(ground, monday, 15), served(other)], () => {
    expect rows() == ["A P1, 2 offered: Red 30 to Ground"]
  })
}

test "each day has its own rows, and time outside the periods has none" {
  at_lunch = Entry { ..in_p1(ground, monday, 10), starts: "12:20", ends: "13:00" }
  with_school([in_p1(ground, monday, 25), at_lunch, in_p1(second, tuesday, 25)], () => {
    (on_a, on_b) = ("A P1, 2 offered: Red 30 to Ground", "B P1, 2 offered: Red 30 to Second")
    expect rows() == [on_a, on_b] and totals() == [2, 3, 2, 2]
    expect rows("&day=B") == [on_b] and totals("&day=B") == [1, 1, 1, 1]
  })
}

test "three carts are sent by default, and six at most" {
  with_school(
    [in_p1(ground, monday, 70), in_p1(second, monday, 60), in_p2(ground, monday, 71)],
    () => {
      for i in 0..5 { _ = add_cart("Cart {i}", first, 20, since: "2026-09-01") }

      expect totals() == [1, 3, 1, 3]

      // Three of P1's carts stay on Ground for P2.
      expect totals("&carts=4") == [1, 3, 2, 4] and totals("&carts=6") == [1, 3, 3, 7]
      for (limit, sent) in [(4, 3), (6, 6)] {
        report = rota("{four_days}&carts={limit}")
        expect report.int_at("periods.0.carts.size") == sent
        expect report.int_at("periods.1.carts.size") == 4
      }
    },
  )
}

test "with no lessons the rota is empty, and a bad request is refused" {
  with_school([], () => {
    expect rota().body == `{"dates":0,"shortages":0,"shortages_prevented":0,"trips":0,"periods":[]}`
    for carts in ["0", "7", "x", "", "-1", "2.5"] {
      expect rota("{four_days}&carts={carts}").status() == 400
    }

    expect rota("{four_days}&day=C").text_at("field") == "day"
    expect rota("from={tuesday}&to={monday}").text_at("field") == "to"
    expect principal().get("/buildings/1/rota").status() == 400
    expect hire("tom", "technician").get("/buildings/1/rota?{four_days}").status() == 403
    expect principal().get("/buildings/3/rota?{four_days}").status() == 404
  })
}

const red_stays: Str = "2 offered: Red 30 to Ground and stays"
const red_returns: Str = "2 offered: Red 30 to Ground"

test "a cart stays where the next row wants it, even several times running" {
  with_school([in_p1(ground, monday, 25), in_p2(ground, monday, 25)], () => {
    expect rows() == ["A P1, {red_stays}", "A P2, {red_returns}"] and totals() == [1, 2, 2, 1]
    expect rota().json_at("periods.0.carts.0.stays") == "true"

    expect log(hire("tia"), in_p3(ground, monday, 25)).status() == 201
    expect rows() == ["A P1, {red_stays}", "A P2, {red_stays}", "A P3, {red_returns}"]
    expect totals() == [1, 3, 3, 1]
    for row in 0..3 {
      expect rota().text_at("periods.{row}.carts.0.from.name") == "First"
    }
  })
}

test "a cart that's wanted on another floor next goes back" {
  with_school([in_p1(ground, monday, 25), in_p2(second, monday, 25)], () => {
    expect rows() == ["A P1, {red_returns}", "A P2, 2 offered: Red 30 to Second"]
    expect totals() == [1, 2, 2, 2]
  })
}

test "a cart waits through a period with no row, and saves a trip on each date" {
  with_school([in_p1(ground, monday, 25), in_p3(ground, wednesday, 25)], () => {
    expect rows() == ["A P1, {red_stays}", "A P3, {red_returns}"] and totals() == [2, 2, 2, 2]
    for row in 0..2 { expect rota().int_at("periods.{row}.dates") == 2 }
  })
}

test "only the very next row counts, even one that sends no carts" {
  with_school(
    [in_p1(ground, monday, 25), in_p2(second, monday, 60), in_p3(ground, monday, 25)],
    () => {
      expect rows() == ["A P1, {red_returns}", "A P2, 2 offered: ", "A P3, {red_returns}"]
      expect totals() == [1, 3, 2, 2]
    },
  )
}

test "of two carts, only the one that's wanted next stays" {
  with_school([in_p1(ground, monday, 45), in_p2(ground, monday, 25)], () => {
    expect rows() == ["A P1, {red_stays}, Blue 20 to Ground", "A P2, {red_returns}"]
    expect totals() == [1, 2, 2, 2]
  })
}

test "nothing stays after a day's last row" {
  with_school([in_p3(ground, monday, 25), in_p1(ground, tuesday, 25)], () => {
    expect rows() == ["A P3, {red_returns}", "B P1, {red_returns}"] and totals() == [2, 2, 2, 2]
  })
}

test "a cart that waits through a break prevents no shortage in it" {
  with_school(
    [in_p2(ground, monday, 25), in_break(ground, monday, 10), in_p3(ground, monday, 25)],
    () => {
      expect rows() == ["A P2, {red_stays}", "A P3, {red_returns}"] and totals() == [1, 3, 2, 1]
    },
  )
}

// Ground wants that many on Monday in P1 and P3, and the other lessons come in between.
fn around(wanted: Int, between: [Entry]) -> List<Entry> {
  [in_p1(ground, monday, wanted), in_p3(ground, monday, wanted)] + between
}

test "a cart goes back if its own floor needs it in between, on any date" {
  small = in_p2(first, wednesday, 5)
  between: List<Entry> = each(
    [in_p2(first, wednesday, 21)],
    [Entry { ..in_break(first, wednesday, 21), starts: "11:19" }],
    [small, small],
    [served(in_break(hall, wednesday, 1))],
  )
  with_school(around(25, between), () => {
    expect rows() == ["A P1, {red_returns}", "A P3, {red_returns}"] and totals() == [2, 2, 2, 4]
  })
}

test "a cart goes back to a floor that was short in the break anyway" {
  with_school(around(25, [in_break(first, monday, 60)]), () => {
    expect rows() == ["A P1, {red_returns}", "A P3, {red_returns}"] and totals() == [1, 3, 2, 2]
  })
}

test "a cart stays if its floor had just enough without it, or it was borrowed in the building" {
  between = each(in_p2(first, monday, 20), served(in_p2(first, monday, 5)))
  with_school(around(25, [between]), () => {
    expect rows() == ["A P1, {red_stays}", "A P3, {red_returns}"] and totals() == [1, 2, 2, 1]
  })
}

test "a floor that needs one of its two carts in between gets back just one" {
  (wanted, carts) = each(
    (20, "Red 30 to Ground and stays, Blue 20 to Ground"),
    (21, "Red 30 to Ground, Blue 20 to Ground and stays"),
  )
  with_school(around(45, [in_p2(first, monday, wanted)]), () => {
    expect rows() == ["A P1, 2 offered: {carts}", "A P3, {red_returns}, Blue 20 to Ground"]
    expect totals() == [1, 2, 2, 3]
  })
}

test "a floor keeps a cart that's large enough for each class, though the moves needn't" {
  class = in_p1(first, monday, 16)
  with_school([class, class, in_p1(ground, monday, 25)], on_first([30, 30, 2]), () => {
    expect rows() == ["A P1, 1 offered: "] and totals() == [1, 1, 0, 0]
    expect moves_in_words() == ["25 from First: 25 to Ground prevents 1"]

    expect school.locate(green, "2026-09-01", first, 16).status() == 200
    expect rows() == ["A P1, 1 offered: Red 30 to Ground"] and totals() == [1, 1, 1, 1]

    expect school.repair(green, 1, monday).status() == 201
    expect rows() == ["A P1, 1 offered: "] and totals() == [1, 1, 0, 0]
  })
}

test "a class that no cart is large enough for keeps the largest" {
  with_school([in_p1(first, monday, 30), in_p1(ground, monday, 25)], on_first([29, 28, 28]), () => {
    expect rows() == ["A P1, 1 offered: Blue 28 to Ground"] and totals() == [1, 1, 1, 1]
  })
}

test "a cart goes back if a class in between would be left with one that's too small" {
  class = in_p2(first, monday, 16)
  with_school(around(25, [class, class]), on_first([30, 30, 2]), () => {
    sent = "3 offered: Red 30 to Ground"
    expect rows() == ["A P1, {sent}", "A P3, {sent}"] and totals() == [1, 2, 2, 2]

    expect school.locate(green, "2026-09-01", first, 16).status() == 200
    expect rows() == ["A P1, {sent} and stays", "A P3, {sent}"] and totals() == [1, 2, 2, 1]
  })
}
