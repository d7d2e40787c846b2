// One floor's carts on one date, and the rule for which of them it could have done without.
part proofs/floor_carts

import ./clock { Span }
import ./dispatch { is_most_first }
import ./history { History, Lesson, Loan, wanted_at }
import ./peaks { Need, needed_at }

// A cart that stood on a floor, and its working laptops.
pub data Parked { cart_id: Int, working: Size }

// Each of the lessons and loans is a class, and takes a whole cart.
pub data FloorCarts { carts: List<Parked>, lessons: List<Lesson> = [], loans: List<Loan> = [] }

// One floor, on each of the dates that a row of the rota is about.
pub type FloorDates = List<FloorCarts>

// Whether the floor would have got by all through the window, with the carts of those ids gone.
// This is what all claims mean by leaving a floor enough.
//
// That each class keeps a cart is the test of sizes at size 1, as `each_class_keeps_a_cart` shows.
// `pairs_fit` shows what the other sizes mean for the classes.
pub spec fn FloorCarts.can_do_without(self, gone: [Int], window: Span) -> Bool {
  (every minute in window.starts..window.ends { @needed_at(minute) <= @laptops_kept(gone) })
    and every size: Size { size == 0 or @keeps_enough_of(size, gone, window) }
}

// Whether the floor keeps all of its carts of at least `size`, or one for each class that large.
pub spec fn FloorCarts.keeps_enough_of(self, size: Int, gone: [Int], window: Span) -> Bool {
  @carts_kept(size, gone) == @carts_kept(size, []) or every minute in window.starts..window.ends {
    @classes_at(size, minute) <= @carts_kept(size, gone)
  }
}

pub spec fn FloorCarts.laptops_kept(self, gone: [Int]) -> Int {
  @carts.sum(cart => if gone.has(cart.cart_id) { 0 } else { cart.working })
}

// How many of the carts that aren't gone have at least `size` laptops working.
pub spec fn FloorCarts.carts_kept(self, size: Int, gone: [Int]) -> Int {
  @carts.count(cart => cart.working >= size and not gone.has(cart.cart_id))
}

pub spec fn FloorCarts.needed_at(self, minute: Int) -> Int {
  wanted_at(@lessons, minute) + needed_at(@loans.map(loan => loan.need), minute)
}

// How many of the classes that are going on need at least `size` laptops.
pub spec fn FloorCarts.classes_at(self, size: Int, minute: Int) -> Int {
  @lessons.count(
    lesson => lesson.wanted >= size and lesson.span.starts <= minute < lesson.span.ends
  )
    + @loans.count(
      loan => loan.need.laptops >= size and loan.need.span.starts <= minute < loan.need.span.ends
    )
}

// This is 0 for a cart that stood elsewhere.
pub spec fn FloorCarts.working_in(self, cart_id: Int) -> Int {
  @carts.sum(cart => if cart.cart_id == cart_id { cart.working } else { 0 })
}

pub spec fn FloorCarts.had_on_loan(self, cart_id: Int, window: Span) -> Bool {
  any loan in @loans {
    loan.cart_id == cart_id
      and loan.need.span.starts < window.ends
      and window.starts < loan.need.span.ends
  }
}

pub spec fn FloorCarts.lists_each_once(self) -> Bool {
  every id: Int { @carts.count(cart => cart.cart_id == id) <= 1 }
}

// Whether each floor had the same classes and laptops in `floors` as on each day of the history.
pub spec fn are_the_same_days(history: History, floors: [FloorDates]) -> Bool {
  floors.size == history.floor_count and every day in history.days {
    every position, floor_day in day.floors {
      any floor in floors[position] {
        floor.lessons == floor_day.lessons
          and floor.loans == floor_day.loans
          and floor.carts.sum(cart => cart.working) == floor_day.working
      }
    }
  }
}

// Returns the lessons and loans that overlap the window.
pub fn FloorCarts.classes_in(self, window: Span) -> List<Need> {
  claim every minute in window.starts..window.ends {
    needed_at(result, minute) == @needed_at(minute)
  }

  claim every size: Int {
    every minute in window.starts..window.ends {
      result.count(need => need.laptops >= size and need.span.starts <= minute < need.span.ends)
        == @classes_at(size, minute)
    }
  }

  @lessons
      .filter(lesson => lesson.span.overlaps(window))
      .map(lesson => Need { span: lesson.span, laptops: lesson.wanted })
    + @loans.map(loan => loan.need).filter(need => need.span.overlaps(window))
}

// Maps each cart's id to its working laptops.
pub fn FloorCarts.working_by_id(self) -> Map<Int, Size> {
  claim @lists_each_once() and every id: Int { (result.get(id) else 0) == @working_in(id) }

  var working = Map<Int, Size>()
  for done, cart in @carts {
    invariant every id: Int {
      (working.get(id) else 0)
        == @carts[..done].sum(each => if each.cart_id == id { each.working } else { 0 })
    }

    invariant every id: Int {
      @carts[..done].count(each => each.cart_id == id) == Int(working.has(id))
    }

    if working.put(cart.cart_id, cart.working) is not none { panic("a floor lists a cart twice") }
  }

  working
}
