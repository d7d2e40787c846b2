// Teachers log how many laptops they wanted and got for each lesson.
import error
import json { Json }
import sql { Row }
import time { Date }
import server/db { Page, Tx }
import server/http { Created }
import server/verbs { Verbs }
import ./access { Teacher, User }
import ./carts
import ./clock { ClockTime }
import ./fields { Paging, SchoolDate }
import ./peaks { Laptops }
import ./places

pub fn add_routes(edit router: http.Router<User>) {
  router.read("GET /lessons", list_lessons)
  router.change("POST /lessons", log_lesson)
  router.change("DELETE /lessons/:id", remove_lesson)
}

data Lesson is Row {
  id: Int,
  teacher_id: Int,
  floor_id: Int,
  cart_id: Int?,
  date: Date,
  starts: ClockTime,
  ends: ClockTime,
  wanted: Int,
  got: Int,
}

Lesson is Json { writes_null = true }

data Filter is http.Query { date: SchoolDate? = none, floor_id: Int? = none }

fn list_lessons(teacher: Teacher, filter: Filter, paging: Paging) -> Page<Lesson> {
  var rows = access.visible_lessons(teacher)
  if filter.date is some(date) { rows = rows.where("date = {date}") }
  if filter.floor_id is some(floor_id) { rows = rows.where("floor_id = {floor_id}") }
  db.page<Lesson>(rows, "id", paging.page())
}

type Wanted = Laptops where it >= 1

// The floor is where the lesson was. The cart is the one that was asked, wherever it stood.
data NewLesson is Json {
  floor_id: Int,
  cart_id: Int? = none,
  date: SchoolDate,
  starts: ClockTime,
  ends: ClockTime,
  wanted: Wanted,
  got: Laptops,
}

// `got` isn't compared with the cart's records, since those may be the ones that are behind.
fn NewLesson.check(self, now: Moment) {
  if @ends.minute <= @starts.minute {
    fail fields.invalid("ends", "a lesson has to end after it starts")
  }

  if @got > @wanted { fail fields.invalid("got", "got can't be more than wanted") }
  if @got > 0 and @cart_id is none {
    fail fields.invalid("cart_id", "say which cart the laptops came from")
  }

  // The school's date may be a day ahead of UTC's.
  if @date > time.date(now + 24h) {
    fail fields.invalid("date", "that lesson hasn't happened yet")
  }
}

fn log_lesson(teacher: Teacher, edit tx: Tx, new: NewLesson) -> Created<Lesson> {
  new.check(Clock.now())
  places.check_floor(edit tx, new.floor_id)
  if new.cart_id is some(cart_id) { carts.check_cart(edit tx, cart_id) }

  added = tx.execute_one<Lesson>("""
    insert into {access.own_lessons(teacher)} (floor_id, cart_id, date, starts, ends, wanted, got)
    values ({new.floor_id}, {new.cart_id}, {new.date}, {new.starts}, {new.ends}, {new.wanted}, {new.got})
    on conflict (date, starts, coalesce(cart_id, 0)) do nothing returning *
    """)
  Created(
    added else fail error.conflict("you've already logged that lesson", code: "already_logged")
  )
}

// Another teacher's lesson gets 404, as if it didn't exist.
fn remove_lesson(teacher: Teacher, edit tx: Tx, id: Int) {
  if teacher.as_principal() is some(principal) {
    tx.must_change("delete from {access.all_lessons(principal)} where id = {id}")
  } else {
    tx.must_change("delete from {access.own_lessons(teacher)} where id = {id}")
  }
}
