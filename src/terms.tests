import keys
import random
import tasks
import server/scenarios
import server/test_db
import ./autumn { usual_term, with_school }
import ./clock { ClockTime }
import ./database
import ./main
import ./school { Entry, add_building, add_floor, hire, log, principal, term, with_server }
import ./timetable { Period, RotationDay, Weekday }

with scenarios
with Keys, keys.KeyChecks = school.test_keys()

test "the principal sets a term's timetable, and everyone sees its calendar" {
  with_server(() => {
    (ann, spring) = (hire("ann"), term("2027-02-04", "2027-02-08"))
    expect ann.post("/terms", spring).status() == 403
    expect principal().post("/terms", spring).status() == 201
    expect ann.get("/terms").text_at("items.0.timetable.rotation.1.periods.2.starts") == "13:00"
    expect ann.get("/terms/1/calendar").json_at("days.2") == `{"date":"2027-02-08","day":"A"}`

    with_holiday = spring.replace(`"rotation"`, `"holidays":["2027-02-05"],"rotation"`)
    expect principal().put("/terms/1", with_holiday).status() == 200
    expect ann.get("/terms/1/calendar").json_at("days.1") == `{"date":"2027-02-08","day":"B"}`

    expect principal().delete("/terms/1").status() == 204
    expect ann.get("/terms/1/calendar").status() == 404
    expect principal().put("/terms/1", spring).status() == 404
  })
}

test "terms never share a date, even if they're added at once" {
  with_server(() => {
    sent = [term("2027-01-01", "2027-02-01"), term("2027-02-01", "2027-02-10")]
    expect tasks.map_index(2, i => principal().post("/terms", sent[i]).status()).sorted()
      == [201, 409]

    later = principal().post("/terms", term("2027-02-11", "2027-03-01")).int_at("id")
    expect principal().put("/terms/{later}", term("2027-02-01", "2027-03-01")).text_at("code")
      == "terms_overlap"
  })
}

test "a timetable that doesn't make sense is refused" {
  with_server(() => {
    good = term("2027-01-01", "2028-01-01")
    for (part, mistake) in [
      ("2028-01-01", "2028-01-02"),
      ("2028-01-01", "2026-12-31"),
      (`"starts":"10:00"`, `"starts":"09:59"`),
      (`"ends":"14:00"`, `"ends":"13:00"`),
      (`"name":"B"`, `"name":"A"`),
      (`"rotation"`, `"weekdays":[0],"rotation"`),
    ] {
      expect principal().post("/terms", good.replace(part, mistake)).status() == 400
    }

    expect principal().post("/terms", good).status() == 201
  })
}

// Puts another field in the term's timetable.
fn with_field(term: Str, field: Str) -> Text { term.replace(`"rotation"`, "{field},\"rotation\"") }

test "a mistyped timetable is refused, with what's wrong, and changes nothing" {
  with_server(() => {
    autumn = term("2026-09-07", "2026-12-18")
    expect principal().post("/terms", autumn).status() == 201
    calendar = principal().get("/terms/1/calendar").body

    for (mistyped, field, what) in [
      (
        with_field(autumn, `"holidays":["2025-09-08"]`),
        "timetable.holidays[0]",
        "outside the term",
      ),
      (
        with_field(autumn, `"cancelled":["2026-12-19"]`),
        "timetable.cancelled[0]",
        "outside the term",
      ),
      (with_field(autumn, `"weekdays":[]`), "timetable.weekdays", "at least one"),
      (autumn.replace(`"P2"`, `"P1"`), "timetable.rotation[0].periods", "same name"),
      (autumn.replace(`"P3"`, `"P1"`), "timetable.rotation[1].periods", "same name"),
    ] {
      reply = principal().put("/terms/1", mistyped)
      expect reply.status() == 400 and reply.text_at("field") == field and reply.contains(what)
      expect principal().get("/terms/1/calendar").body == calendar
    }

    spring = with_field(term("2027-01-04", "2027-03-26"), `"holidays":["2027-01-03"]`)
    expect principal().post("/terms", spring).status() == 400
    expect principal().get("/terms").int_at("items.size") == 1

    // The 12th is a Saturday.
    at_the_ends = with_field(autumn, `"holidays":["2026-09-07","2026-09-12","2026-12-18"]`)
    expect principal().put("/terms/1", at_the_ends).status() == 200
    expect principal().get("/terms/1/calendar").json_at("days.0")
      == `{"date":"2026-09-08","day":"A"}`
  })
}

test "a date that's both a holiday and cancelled is a holiday" {
  (holidays, day) = each((`["2026-09-08"]`, "B"), ("[]", "A"))
  closed = with_field(usual_term, "\"holidays\":{holidays},\"cancelled\":[\"2026-09-08\"]")
  with_school([], () => {
    expect principal().put("/terms/1", closed).status() == 200
    calendar = principal().get("/terms/1/calendar")
    expect calendar.text_at("days.1.date") == "2026-09-09" and calendar.text_at("days.1.day") == day
  })
}

test "periods' names differ if their capitals do" {
  with_school([], () => {
    expect principal().put("/terms/1", usual_term.replace(`"P2"`, `"p1"`)).status() == 200
  })
}

test "a day has at most 48 periods" {
  (count, status) = each((48, 200), (49, 400))
  periods = List.filled_by(count, i => {
    (starts, ends) = (ClockTime { minute: 10 * i }, ClockTime { minute: 10 * i + 10 })
    json.object().put("name", "P{i}").put("starts", "{starts}").put("ends", "{ends}").finish()
  })

  body = """
    \{"name":"Autumn","first_day":"2026-09-07","last_day":"2026-12-18",
      "timetable":\{"rotation":[\{"name":"A","periods":[{periods.join(",")}]}]}}
    """
  with_school([], () => { expect principal().put("/terms/1", body).status() == status })
}

test "terms that were stored with such mistakes are still listed and reported on" {
  rotation = `"rotation":[{"name":"A","periods":[{"name":"P1","starts":"09:00","ends":"10:00"},`
    + `{"name":"P1","starts":"10:00","ends":"11:00"}]}]`
  autumn = "\{{rotation},\"holidays\":[\"2025-09-08\"],\"cancelled\":[\"2026-12-19\"]}"
  spring = "\{{rotation},\"weekdays\":[]}"
  stored: List<Sql> = [
    """
      insert into term (name, first_day, last_day, timetable)
      values ('Autumn', '2026-09-07', '2026-12-18', {autumn}::text::jsonb),
        ('Spring', '2027-01-04', '2027-03-26', {spring}::text::jsonb)
      """,
  ]
  test_db.run(main.main, database.Migrations.steps, inserts: stored, () => {
    expect principal().get("/terms").text_at("items.0.timetable.holidays.0") == "2025-09-08"
    expect principal().get("/terms/1/calendar").int_at("days.size") == 75
    expect principal().get("/terms/2/calendar").json_at("days") == "[]"

    floor_id = add_floor(add_building("Main"), "Ground")
    lesson = Entry { floor_id, date: "2026-09-08", ends: "11:00", wanted: 5 }
    expect log(principal(), lesson).status() == 201
    for report in ["demand", "rota"] {
      reply = principal().get("/buildings/1/{report}?from=2026-09-07&to=2027-03-26")
      expect [0, 1].map(row => reply.text_at("periods.{row}.period")) == ["P1", "P1"]
    }
  })
}

// The term is from 10 to 20 September. Any day of the month may be drawn, but most are in it.
fn drawn_dates(edit rng: random.Rng) -> List<Date> {
  List.filled_by(rng.below(3), _ => {
    day = if rng.below(4) == 0 { 1 + rng.below(30) } else { 9 + rng.below(13) }
    Date { year: if rng.below(20) == 0 { 2025 + rng.below(3) } else { 2026 }, month: 9, day }
  })
}

fn drawn_timetable(edit rng: random.Rng) -> Timetable {
  Timetable {
    rotation: ["A", "B"].map(name => RotationDay {
      name,
      periods: List.filled_by(rng.below(4), hour => Period {
        name: "P{rng.below(6)}",
        starts: ClockTime { minute: 60 * hour },
        ends: ClockTime { minute: 60 * hour + 50 },
      }),
    }),
    weekdays: List.filled_by(rng.below(8), _ => Weekday(1 + rng.below(7))),
    holidays: drawn_dates(edit rng),
    cancelled: drawn_dates(edit rng),
  }
}

test "a term is saved just if its dates, weekdays and periods' names are right" (seed: u64) {
  var rng = random.new(seed)
  (first_day, last_day) =
    (Date { year: 2026, month: 9, day: 10 }, Date { year: 2026, month: 9, day: 20 })
  with_server(() => {
    var saved: Int? = none
    for _ in 0..12 {
      timetable = drawn_timetable(edit rng)
      is_right = timetable.weekdays.size >= 1
        and Set.of(first_day.through(last_day))
          .has_all(Set.of(timetable.holidays + timetable.cancelled))
        and timetable.rotation.all(
          day => day.periods.all(
            period => day.periods.count(other => other.name == period.name) == 1
          )
        )

      before = principal().get("/terms").body
      body = json.encode(NewTerm { name: "Autumn", first_day, last_day, timetable })
      reply = if saved is some(id) {
        principal().put("/terms/{id}", body)
      } else {
        principal().post("/terms", body)
      }

      if is_right {
        expect reply.status() == if saved is none { 201 } else { 200 }
        saved = reply.int_at("id")
      } else {
        expect reply.status() == 400 and principal().get("/terms").body == before
      }
    }
  })
}
