// The types of the inputs that several routes read.
import error
import server/owned

pub type Name = Text
  where 1 <= it.char_count() <= 100 and not it.is_blank(), "must have 1 to 100 characters"

// A list's `after` and `limit`, from the query string.
pub type Paging = owned.Wanted<200>

pub fn name_taken() -> error.Error { error.conflict("that name is taken", code: "name_taken") }
