// The types of the inputs that several routes read.
import error
import time { Date }
import server/owned

pub type Name = Text
  where 1 <= it.char_count() <= 100 and not it.is_blank(), "must have 1 to 100 characters"

// Postgres has no year 0.
pub type SchoolDate = Date where it.year >= 1, "can't be in the year 0"

// Both dates are included.
pub fn is_at_most_a_year(first: Date, last: Date) -> Bool {
  0 <= time.days_between(first, last) < 366
}

// A list's `after` and `limit`, from the query string.
pub type Paging = owned.Wanted<200>

pub fn name_taken() -> error.Error { error.conflict("that name is taken", code: "name_taken") }

// Refuses a body whose field has the id of a row that doesn't exist.
pub fn unknown_id(field: Str) -> error.Error {
  error.with_field(error.bad_request("there's nothing with that id", code: "unknown_id"), field)
}

// Refuses a field that doesn't agree with another.
pub fn invalid(field: Str, take reason: error.Sentence) -> error.Error {
  error.with_field(error.bad_request(reason), field)
}
