// The lemmas that tie a building's history to its rows.
part of building

// What a floor's day says about its carts is what the rows say.
pub proof fn has_the_same_carts(
  records: BuildingRecords,
  day: Day,
  date: Date,
  position: Int,
  cart_id: Int,
  window: Span,
) {
  require records.is_day(day, date) and 0 <= position < records.floors.size
  claim day.floors[position].working_in(cart_id)
    == records.working_in_cart(cart_id, records.floors[position].id.value, date)
  claim day.floors[position].had_on_loan(cart_id, window)
    == records.was_on_loan(cart_id, records.floors[position].id.value, date, window)

  lists_the_carts(records.stock, date, records.floors[position].id.value)
}

pub proof fn could_send_the_same(
  records: BuildingRecords,
  day: Day,
  date: Date,
  position: Int,
  laptops: Int,
  carts: Int,
  window: Span,
) {
  require records.is_day(day, date) and 0 <= position < records.floors.size
  claim day.floors[position].could_send(laptops, carts, window)
    == records.could_send(records.floors[position].id.value, date, laptops, carts, window)

  (floor_day, floor_id) = (day.floors[position], records.floors[position].id.value)
  wants_the_same(floor_day, records.lessons, date, floor_id)
  lends_the_same(floor_day, records.loans, date, floor_id)
  prove every minute: Int {
    floor_day.classes_at(minute) == records.classes_in(floor_id, date, minute)
  }

  lists_the_carts(records.stock, date, floor_id)
}

pub proof fn could_send_as_large(
  records: BuildingRecords,
  day: Day,
  date: Date,
  position: Int,
  size: Int,
  carts: Int,
  window: Span,
) {
  require records.is_day(day, date) and 0 <= position < records.floors.size
  claim day.floors[position].could_send_large(size, carts, window)
    == records.could_send_large(records.floors[position].id.value, date, size, carts, window)

  (floor_day, floor_id) = (day.floors[position], records.floors[position].id.value)
  prove every minute: Int {
    floor_day.large_classes_at(size, minute)
      == records.large_classes_in(floor_id, date, size, minute)
  }

  lists_the_large_carts(records.stock, date, floor_id, size)
}

proof fn lists_the_large_carts(stock: [FloorStock], date: Date, floor_id: Int, size: Int) {
  claim carts_in(stock, date, floor_id).count(cart => cart.working >= size)
    == large_carts_in(stock, date, floor_id, size)

  last = stock.size - 1
  if last >= 0 { lists_the_large_carts(stock[..last], date, floor_id, size) }
}

proof fn lists_the_carts(stock: [FloorStock], date: Date, floor_id: Int) {
  claim carts_in(stock, date, floor_id).count(cart => cart.working >= 1) == stock.count(
    row => row.date == date
      and row.floor_id == floor_id
      and row.cart_id is not none
      and row.working >= 1
  )
  claim every id: Int {
    carts_in(stock, date, floor_id).sum(cart => if cart.cart_id == id { cart.working } else { 0 })
      == stock.sum(row => if row.date == date and row.floor_id == floor_id and row.cart_id == id {
        row.working
      } else {
        0
      })
  }

  last = stock.size - 1
  if last >= 0 {
    lists_the_carts(stock[..last], date, floor_id)
    one_more_row([], stock, last)
  }
}

pub proof fn wants_the_same(floor_day: FloorDay, lessons: [LessonRow], date: Date, floor_id: Int) {
  require floor_day.lessons == lessons_in(lessons, date, floor_id)
  claim every minute: Int {
    floor_day.wanted_at(minute) == wanted_in(lessons, date, floor_id, minute)
  }
}

pub proof fn lends_the_same(floor_day: FloorDay, loans: [LoanRow], date: Date, floor_id: Int) {
  require floor_day.loans == loans_in(loans, date, floor_id)
  claim every minute: Int {
    floor_day.lent_at(minute) == lent_in(loans, date, floor_id, minute)
  }
}

proof fn nothing_without_a_row(lessons: [LessonRow], loans: [LoanRow], date: Date) {
  claim has_row_on(lessons, loans, date) or every floor_id: Int {
    lessons_in(lessons, date, floor_id) == [] and loans_in(loans, date, floor_id) == []
  }
}

proof fn one_more_lesson(lessons: [LessonRow], done: Int) {
  require 0 <= done < lessons.size
  claim every date: Date {
    every floor_id: Int {
      lessons_in(lessons[..done + 1], date, floor_id)
        == if lessons[done].date == date and lessons[done].floor_id == floor_id {
          lessons_in(lessons[..done], date, floor_id) + [lessons[done].lesson()]
        } else {
          lessons_in(lessons[..done], date, floor_id)
        }
    }
  }
}

proof fn one_more_loan(loans: [LoanRow], done: Int) {
  require 0 <= done < loans.size
  claim every date: Date {
    every floor_id: Int {
      loans_in(loans[..done + 1], date, floor_id)
        == if loans[done].date == date and loans[done].floor_id == floor_id {
          loans_in(loans[..done], date, floor_id) + [loans[done].loan()]
        } else {
          loans_in(loans[..done], date, floor_id)
        }
    }
  }
}

proof fn one_more_row(earlier: [FloorStock], stock: [FloorStock], done: Int) {
  require 0 <= done < stock.size
  claim every date: Date {
    every floor_id: Int {
      working_in(earlier + stock[..done + 1], date, floor_id)
        == working_in(earlier + stock[..done], date, floor_id)
          + if stock[done].date == date and stock[done].floor_id == floor_id {
            stock[done].working
          } else {
            0
          }
    }
  }

  claim every date: Date {
    every floor_id: Int {
      carts_in(earlier + stock[..done + 1], date, floor_id)
        == if stock[done].date == date
            and stock[done].floor_id == floor_id
            and stock[done].parked() is some(cart) {
              carts_in(earlier + stock[..done], date, floor_id) + [cart]
            } else {
              carts_in(earlier + stock[..done], date, floor_id)
            }
    }
  }
}
