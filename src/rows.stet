// The rows that SQL returns for a building's reports, and what they say about one floor on one
// date.
import sql { Row }
import time { Date }
import ./clock { ClockTime, Span }
import ./floor_carts { Parked }
import ./history { Lesson, Loan }
import ./peaks { Laptops, Need }

pub data LessonRow is Row {
  date: Date,
  floor_id: Int,
  cart_id: Int?,
  starts: ClockTime,
  ends: ClockTime,
  wanted: Laptops,
  got: Laptops,
} where starts.minute < ends.minute and wanted >= 1

pub fn LessonRow.lesson(self) -> Lesson {
  claim result.span.starts == @starts.minute and result.span.ends == @ends.minute
  claim result.wanted == @wanted and result.got == @got

  Lesson { span: Span { starts: @starts.minute, ends: @ends.minute }, wanted: @wanted, got: @got }
}

// What a lesson in another building got from a cart. The floor is the one where the cart stood.
pub data LoanRow is Row {
  date: Date,
  floor_id: Int,
  cart_id: Int,
  starts: ClockTime,
  ends: ClockTime,
  got: Laptops,
} where starts.minute < ends.minute and got >= 1

pub fn LoanRow.loan(self) -> Loan {
  claim result.need.span.starts == @starts.minute and result.need.span.ends == @ends.minute
  claim result.cart_id == @cart_id and result.need.laptops == @got

  span = Span { starts: @starts.minute, ends: @ends.minute }
  Loan { cart_id: @cart_id, need: Need { span, laptops: @got } }
}

// All of the working laptops on a floor on one date.
pub data FloorStock is Row { date: Date, floor_id: Int, working: Size }

// One cart on one date, with the floor where it stood and its working laptops.
pub data ParkedRow is Row { date: Date, floor_id: Int, cart_id: Int, working: Size }

pub fn ParkedRow.parked(self) -> Parked {
  claim result.cart_id == @cart_id and result.working == @working

  Parked { cart_id: @cart_id, working: @working }
}

// What the lessons on one floor wanted in one minute of one date.
pub spec fn wanted_in(lessons: [LessonRow], date: Date, floor_id: Int, minute: Int) -> Int {
  lessons.sum(
    row => if row.date == date
        and row.floor_id == floor_id
        and row.starts.minute <= minute < row.ends.minute {
      row.wanted
    } else {
      0
    }
  )
}

// What one floor had out on loan in one minute of one date.
pub spec fn lent_in(loans: [LoanRow], date: Date, floor_id: Int, minute: Int) -> Int {
  loans.sum(
    row => if row.date == date
        and row.floor_id == floor_id
        and row.starts.minute <= minute < row.ends.minute {
      row.got
    } else {
      0
    }
  )
}

pub spec fn working_in(stock: [FloorStock], date: Date, floor_id: Int) -> Int {
  stock.sum(row => if row.date == date and row.floor_id == floor_id { row.working } else { 0 })
}

pub spec fn lessons_in(lessons: [LessonRow], date: Date, floor_id: Int) -> [Lesson] {
  claim result.size <= lessons.size

  lessons.filter(row => row.date == date and row.floor_id == floor_id).map(row => row.lesson())
}

pub spec fn loans_in(loans: [LoanRow], date: Date, floor_id: Int) -> [Loan] {
  claim result.size <= loans.size

  loans.filter(row => row.date == date and row.floor_id == floor_id).map(row => row.loan())
}

pub spec fn carts_in(carts: [ParkedRow], date: Date, floor_id: Int) -> [Parked] {
  claim result.size <= carts.size

  carts.filter(row => row.date == date and row.floor_id == floor_id).map(row => row.parked())
}

pub spec fn has_row_on(lessons: [LessonRow], loans: [LoanRow], date: Date) -> Bool {
  (any row in lessons { row.date == date }) or any row in loans { row.date == date }
}
