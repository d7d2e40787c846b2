import keys
import tasks
import server/scenarios { kill, start }
import ./school { Entry, add_building, add_cart, add_floor, hire, log, principal, with_server }

with scenarios
with Keys, keys.KeyChecks = school.test_keys()

fn a_lesson() -> Entry {
  floor_id = add_floor(add_building("Main"), "Ground")
  Entry { floor_id, wanted: 28, got: 20, cart_id: add_cart("Red", floor_id, 20) }
}

test "a teacher's log outlasts a restart, and only they and the principal reach it" {
  with_server(() => {
    (ann, bo, tom, lesson) = (hire("ann"), hire("bo"), hire("tom", "technician"), a_lesson())
    expect log(ann, lesson).status() == 201
    expect log(ann, Entry { ..lesson, starts: "23:00", ends: "24:00" }).status() == 201

    kill()
    start([])
    expect ann.get("/lessons").json_at("items.0")
      == `{"id":1,"teacher_id":2,"floor_id":1,"cart_id":1,"date":"2027-02-01",`
        + `"starts":"09:00","ends":"10:00","wanted":28,"got":20}`
    expect principal().get("/lessons?date=2027-02-01&floor_id=1").text_at("items.1.ends") == "24:00"
    expect principal().get("/lessons?date=2027-02-02").int_at("items.size") == 0

    for other in [bo, tom] {
      expect other.get("/lessons").int_at("items.size") == 0
      expect other.delete("/lessons/1").status() == 404
    }

    expect ann.delete("/lessons/1").status() == 204
      and principal().delete("/lessons/2").status() == 204
    expect ann.get("/lessons").int_at("items.size") == 0
  })
}

test "a lesson that can't have happened is refused, with the field at fault" {
  with_server(() => {
    (ann, lesson) = (hire("ann"), a_lesson())
    expect log(ann, Entry { ..lesson, ends: "09:00" }).text_at("field") == "ends"
    expect log(ann, Entry { ..lesson, starts: "9am" }).text_at("field") == "starts"
    expect log(ann, Entry { ..lesson, got: 29 }).text_at("field") == "got"
    expect log(ann, Entry { ..lesson, wanted: 0, got: 0 }).text_at("field") == "wanted"
    expect log(ann, Entry { ..lesson, cart_id: none }).text_at("field") == "cart_id"
    expect log(ann, Entry { ..lesson, cart_id: 9 }).text_at("field") == "cart_id"
    expect log(ann, Entry { ..lesson, floor_id: 9 }).text_at("field") == "floor_id"
    expect log(ann, Entry { ..lesson, date: "2027-03-03" }).text_at("field") == "date"
    expect log(ann, Entry { ..lesson, date: "2027-03-02" }).status() == 201
  })
}

test "a lesson that's sent twice at once counts once, and others at that time still count" {
  with_server(() => {
    (ann, bo, lesson) = (hire("ann"), hire("bo"), a_lesson())
    turned_away = Entry { ..lesson, got: 0, cart_id: none }
    sent = [(ann, lesson), (ann, lesson), (bo, turned_away), (bo, turned_away)]
    statuses = tasks.map_index(4, i => log(sent[i].0, sent[i].1).status())
    expect statuses[..2].sorted() == [201, 409] and statuses[2..].sorted() == [201, 409]

    expect log(ann, Entry { ..lesson, cart_id: add_cart("Blue", lesson.floor_id, 20) }).status()
      == 201
    expect principal().get("/lessons").int_at("items.size") == 3
  })
}

test "a retry with the same key succeeds once, even if a reply is lost" {
  with_server(() => {
    (ann, lesson) = (hire("ann").with_header("idempotency-key", "k"), a_lesson())
    _ = simulate(only: [:lost_reply], () => log(ann, lesson))
    expect log(ann, lesson).status() == 201
    expect ann.get("/lessons").int_at("items.size") == 1
  })
}
