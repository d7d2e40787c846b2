import keys
import server/scenarios
import server/two_worlds
import ./school { Entry, add_building, add_cart, add_floor, hire, log, with_server }

with scenarios
with Keys, keys.KeyChecks = school.test_keys()

test "no reply to another teacher or a technician depends on my log" {
  set_time_limit(5m)
  two_worlds.run(with_server, worlds => {
    (ann, bo, tom) = (hire("ann"), hire("bo"), hire("tom", "technician"))
    floor_id = add_floor(add_building("Main"), "Ground")
    lesson = Entry { floor_id, wanted: 28, got: 20, cart_id: add_cart("Red", floor_id, 20) }
    expect log(bo, lesson).status() == 201

    // Ids are in sequence, so they do show that someone logged something. That's why Ann uses one
    // up in both worlds, though she has a lesson in only the first.
    _ = worlds.secretly_either(
      owner: ann,
      outsiders: [bo, tom],
      () => log(ann, lesson),
      () => { ann.delete("/lessons/{log(ann, lesson).int_at("id")}") },
    )

    expect bo.delete("/lessons/2").status() == 404
    expect log(tom, lesson).status() == 201
    worlds.also_get(["/lessons?limit=1", "/lessons?date=2027-02-01", "/carts?on=2027-02-01"])
  })
}
