import keys
import tasks
import server/scenarios
import ./school { hire, principal, term, with_server }

with scenarios
with Keys, keys.KeyChecks = school.test_keys()

test "the principal sets a term's timetable, and everyone sees its calendar" {
  with_server(() => {
    (ann, spring) = (hire("ann"), term("2027-02-04", "2027-02-08"))
    expect ann.post("/terms", spring).status() == 403
    expect principal().post("/terms", spring).status() == 201
    expect ann.get("/terms").text_at("items.0.timetable.rotation.1.periods.2.starts") == "13:00"
    expect ann.get("/terms/1/calendar").json_at("days.2") == `{"date":"2027-02-08","day":"A"}`

    with_holiday = spring.replace(`"rotation"`, `"holidays":["2027-02-05"],"rotation"`)
    expect principal().put("/terms/1", with_holiday).status() == 200
    expect ann.get("/terms/1/calendar").json_at("days.1") == `{"date":"2027-02-08","day":"B"}`

    expect principal().delete("/terms/1").status() == 204
    expect ann.get("/terms/1/calendar").status() == 404
    expect principal().put("/terms/1", spring).status() == 404
  })
}

test "terms never share a date, even if they're added at once" {
  with_server(() => {
    sent = [term("2027-01-01", "2027-02-01"), term("2027-02-01", "2027-02-10")]
    expect tasks.map_index(2, i => principal().post("/terms", sent[i]).status()).sorted()
      == [201, 409]

    later = principal().post("/terms", term("2027-02-11", "2027-03-01")).int_at("id")
    expect principal().put("/terms/{later}", term("2027-02-01", "2027-03-01")).text_at("code")
      == "terms_overlap"
  })
}

test "a timetable that doesn't make sense is refused" {
  with_server(() => {
    good = term("2027-01-01", "2028-01-01")
    for (part, mistake) in [
      ("2028-01-01", "2028-01-02"),
      ("2028-01-01", "2026-12-31"),
      (`"starts":"10:00"`, `"starts":"09:59"`),
      (`"ends":"14:00"`, `"ends":"13:00"`),
      (`"name":"B"`, `"name":"A"`),
      (`"rotation"`, `"weekdays":[0],"rotation"`),
    ] {
      expect principal().post("/terms", good.replace(part, mistake)).status() == 400
    }

    expect principal().post("/terms", good).status() == 201
  })
}
