// The lemmas that tie a building's history to its rows.
part of building

pub proof fn wants_the_same(floor_day: FloorDay, lessons: [LessonRow], date: Date, floor_id: Int) {
  require floor_day.lessons == lessons_in(lessons, date, floor_id)
  claim every minute: Int {
    floor_day.wanted_at(minute) == wanted_in(lessons, date, floor_id, minute)
  }
}

pub proof fn lends_the_same(floor_day: FloorDay, loans: [LoanRow], date: Date, floor_id: Int) {
  require floor_day.loans == loans_in(loans, date, floor_id)
  claim every minute: Int {
    floor_day.lent_at(minute) == lent_in(loans, date, floor_id, minute)
  }
}

proof fn nothing_without_a_row(lessons: [LessonRow], loans: [LoanRow], date: Date) {
  claim has_row_on(lessons, loans, date) or every floor_id: Int {
    lessons_in(lessons, date, floor_id) == [] and loans_in(loans, date, floor_id) == []
  }
}

proof fn one_more_lesson(lessons: [LessonRow], done: Int) {
  require 0 <= done < lessons.size
  claim every date: Date {
    every floor_id: Int {
      lessons_in(lessons[..done + 1], date, floor_id)
        == if lessons[done].date == date and lessons[done].floor_id == floor_id {
          lessons_in(lessons[..done], date, floor_id) + [lessons[done].lesson()]
        } else {
          lessons_in(lessons[..done], date, floor_id)
        }
    }
  }
}

proof fn one_more_loan(loans: [LoanRow], done: Int) {
  require 0 <= done < loans.size
  claim every date: Date {
    every floor_id: Int {
      loans_in(loans[..done + 1], date, floor_id)
        == if loans[done].date == date and loans[done].floor_id == floor_id {
          loans_in(loans[..done], date, floor_id) + [loans[done].loan()]
        } else {
          loans_in(loans[..done], date, floor_id)
        }
    }
  }
}

proof fn one_more_row(earlier: [FloorStock], stock: [FloorStock], done: Int) {
  require 0 <= done < stock.size
  claim every date: Date {
    every floor_id: Int {
      working_in(earlier + stock[..done + 1], date, floor_id)
        == working_in(earlier + stock[..done], date, floor_id)
          + if stock[done].date == date and stock[done].floor_id == floor_id {
            stock[done].working
          } else {
            0
          }
    }
  }
}
