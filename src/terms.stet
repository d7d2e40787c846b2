// The principal sets each term's timetable. Terms never overlap, so a date has one timetable, and a
// new one doesn't rewrite the reports of earlier terms.
import error
import json { Json }
import sql { Row }
import time { Date }
import server/db { Page, Tx }
import server/http { Created }
import server/row
import server/row_ids { Id }
import server/verbs { Verbs }
import ./access { Principal, Teacher, Terms, User }
import ./fields { Name, Paging, SchoolDate }
import ./timetable { Timetable }

pub fn add_routes(edit router: http.Router<User>) {
  router.read("GET /terms", list_terms)
  router.read("GET /terms/:id/calendar", show_calendar)
  router.change("POST /terms", add_term)
  router.change("PUT /terms/:id", replace_term)
  router.change("DELETE /terms/:id", remove_term)
}

pub data Term is Json, Row {
  id: Id<Terms>,
  name: Text,
  first_day: Date,
  last_day: Date,
  timetable: json.AsText<Timetable>,
}

// The timetable's text is part of the term's own row.
Term is row_ids.Searchable { skip timetable }

fn list_terms(_: Teacher, paging: Paging) -> Page<Term> {
  db.page<Term>(access.terms(), "first_day, id", paging.page())
}

data SchoolDay is Json { date: Date, day: Text }
data Calendar is Json { days: List<SchoolDay> }

fn show_calendar(_: Teacher, id: Int) -> Calendar {
  term = error.found(db.find<Term>(access.terms(), id))
  timetable = term.timetable.value
  Calendar {
    days: timetable.calendar(term.first_day, term.last_day)
      .map(((date, position)) => SchoolDay { date, day: timetable.rotation[position].name }),
  }
}

data NewTerm is Json {
  name: Name,
  first_day: SchoolDate,
  last_day: SchoolDate,
  timetable: Timetable,
}

// These aren't rules of Timetable's type, since a stored term that breaks them still has to be
// read.
fn check_timetable(new: NewTerm) {
  timetable = new.timetable
  for (field, dates) in [("holidays", timetable.holidays), ("cancelled", timetable.cancelled)] {
    if dates.find_where(date => date < new.first_day or new.last_day < date) is some(i) {
      fail fields.invalid("timetable.{field}[{i}]", "is outside the term's dates")
    }
  }

  if timetable.weekdays.is_empty() {
    fail fields.invalid("timetable.weekdays", "must have at least one weekday")
  }

  for i, day in timetable.rotation {
    if Set.of(day.periods.map(period => period.name)).size < day.periods.size {
      fail fields.invalid("timetable.rotation[{i}].periods", "two periods have the same name")
    }
  }
}

// `replaced` is the term that the new one stands in for.
fn check_term(edit tx: Tx, new: NewTerm, replaced: Int?) {
  if not fields.is_at_most_a_year(new.first_day, new.last_day) {
    fail fields.invalid("last_day", "a term has to have 1 to 366 days")
  }

  check_timetable(new)

  overlapping = tx.all<Int>("""
    select id from {access.terms()} where first_day <= {new.last_day} and {new.first_day} <= last_day
    """)
  if overlapping.any(id => replaced != id) {
    fail error.conflict("another term has some of those dates", code: "terms_overlap")
  }
}

fn add_term(principal: Principal, edit tx: Tx, new: NewTerm) -> Created<Term> {
  check_term(edit tx, new, replaced: none)
  Created(row.required(tx.execute_one<Term>("""
    insert into {access.terms_to_edit(principal)} (name, first_day, last_day, timetable)
    values ({new.name}, {new.first_day}, {new.last_day}, {json.AsText(new.timetable)})
    returning *
    """)))
}

fn replace_term(principal: Principal, edit tx: Tx, id: Int, new: NewTerm) -> Term {
  _ = error.found(tx.find<Term>(access.terms(), id))
  check_term(edit tx, new, replaced: id)
  row.required(tx.execute_one<Term>("""
    update {access.terms_to_edit(principal)}
    set name = {new.name}, first_day = {new.first_day}, last_day = {new.last_day},
      timetable = {json.AsText(new.timetable)}
    where id = {id} returning *
    """))
}

fn remove_term(principal: Principal, edit tx: Tx, id: Int) {
  tx.must_change("delete from {access.terms_to_edit(principal)} where id = {id}")
}
