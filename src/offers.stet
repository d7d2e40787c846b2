// Finds the whole carts that their floors could have done without in one period.
part proofs/offers

import ./clock { Span }
import ./dispatch { is_most_first }
import ./history { FloorDay, History, Parked }
import ./large_carts { LargeCarts, is_one_fewer, settle_all, settles }
import ./peaks { Laptops, peak }

// `laptops` is the fewest that the cart had working on any of the dates.
pub data Offer { cart_id: Int, floor: Size, laptops: Laptops }

// Whether the cart stood on its floor on every date, with those laptops working.
pub spec fn Offer.stood_there(self, history: History) -> Bool {
  @floor < history.floor_count
    and @laptops >= 1
    and (any day in history.days { day.floors[@floor].working_in(@cart_id) == @laptops })
    and every day in history.days { day.floors[@floor].working_in(@cart_id) >= @laptops }
}

// The same, and with no loan of its own in the period.
pub spec fn Offer.was_free(self, history: History, period: Span) -> Bool {
  @stood_there(history)
    and every day in history.days { not day.floors[@floor].had_on_loan(@cart_id, period) }
}

// The laptops that leave a floor with the carts, which are all that they had working on that date.
pub spec fn laptops_leaving(carts: [Offer], floor: Int, day: FloorDay) -> Int {
  carts.sum(cart => if cart.floor == floor { day.working_in(cart.cart_id) } else { 0 })
}

pub spec fn carts_leaving(carts: [Offer], floor: Int) -> Int {
  carts.count(cart => cart.floor == floor)
}

// Whether each floor that the carts are from could have done without all of them, on every date.
pub spec fn can_all_leave(carts: [Offer], history: History, period: Span) -> Bool {
  every floor in 0..history.floor_count {
    carts_leaving(carts, floor) == 0 or every day in history.days {
      day.floors[floor].could_send(
        laptops_leaving(carts, floor, day.floors[floor]),
        carts_leaving(carts, floor),
        period,
      )
    }
  }
}

pub spec fn large_carts_leaving(carts: [Offer], floor: Int, day: FloorDay, size: Int) -> Int {
  carts.count(cart => cart.floor == floor and day.working_in(cart.cart_id) >= size)
}

// Whether a floor that loses a cart of some size or more keeps one for each class of that size or
// more, whatever the size. `pairs_fit` shows what that means for the classes.
pub spec fn leave_large_enough(carts: [Offer], history: History, period: Span) -> Bool {
  every floor in 0..history.floor_count {
    every day in history.days {
      every size: Size {
        size == 0
          or large_carts_leaving(carts, floor, day.floors[floor], size) == 0
          or day.floors[floor].could_send_large(
            size,
            large_carts_leaving(carts, floor, day.floors[floor], size),
            period,
          )
      }
    }
  }
}

pub spec fn can_be_away(carts: [Offer], history: History, window: Span) -> Bool {
  can_all_leave(carts, history, window)
    and leave_large_enough(carts, history, window)
    and every cart in carts { cart.was_free(history, window) }
}

spec fn at_least(sizes: [Size], size: Int) -> Int { sizes.count(each => each >= size) }

// Counting by size is enough. When one minute's classes are paired with the carts that are kept,
// largest with largest, each cart is large enough, or as large as with nothing sent.
pub proof fn pairs_fit(classes: [Size], all: [Size], kept: [Size]) {
  require is_most_first(classes) and is_most_first(all) and is_most_first(kept)
  require every size: Size {
    size == 0
      or at_least(kept, size) == at_least(all, size)
      or at_least(classes, size) <= at_least(kept, size)
  }

  claim every i, class in classes { (kept.get(i) else 0) >= min(class, all.get(i) else 0) } by {
    size = min(class, all.get(i) else 0)
    if size >= 1 {
      largest_are_first(classes, i, size)
      largest_are_first(all, i, size)
      largest_are_first(kept, i, size)
    }
  }
}

// Most laptops first, and then lowest id. No cart is listed twice.
pub spec fn are_in_order(carts: [Offer]) -> Bool {
  every i in 0..carts.size {
    every j in i + 1..carts.size {
      carts[i].cart_id != carts[j].cart_id
        and (carts[i].laptops > carts[j].laptops
          or (carts[i].laptops == carts[j].laptops and carts[i].cart_id < carts[j].cart_id))
    }
  }
}

// Returns the carts that could all have left together.
pub fn offered(history: History, period: Span) -> List<Offer> {
  claim are_in_order(result) and every cart in result { cart.was_free(history, period) }
  claim can_all_leave(result, history, period) and leave_large_enough(result, history, period)

  floors = List.filled_by(history.floor_count, floor => slack_on(floor, history, period))
  carts = considered(history, floors, proof_only(period))
  spared(carts, floors, proof_only(history), proof_only(period))
}

// Returns those of a period's offered carts that could all have been away in another window too.
pub fn still_offered(carts: [Offer], history: History, window: Span) -> List<Offer> {
  proved require are_in_order(carts)
  proved require every cart in carts { cart.stood_there(history) }
  claim every cart in result { carts.has(cart) and cart.was_free(history, window) }
  claim can_all_leave(result, history, window) and leave_large_enough(result, history, window)

  // Working out the other floors too would take as long as another period does.
  floors = List.filled_by(history.floor_count, floor => {
    if carts.any(cart => cart.floor == floor) { slack_on(floor, history, window) } else { [] }
  })

  free = carts.filter(cart => floors[cart.floor].all(slack => slack.free_in(cart.cart_id) >= 1))
  spared(free, floors, proof_only(history), proof_only(window))
}

// Returns the floor's slack on each date.
fn slack_on(floor: Int, history: History, period: Span) -> List<Slack> {
  history.days.map(day => Slack.of(day.floors[floor], period))
}

// Takes the carts in order, and keeps each that its floor could spare as well as the earlier ones.
fn spared(
  carts: [Offer],
  take floors: List<List<Slack>>,
  history: ProofOnly<History>,
  period: ProofOnly<Span>,
) -> List<Offer> {
  proved require are_left_after(floors, [], history, period)
  proved require are_large_left_after(floors, [], history, period)
  proved require are_in_order(carts) and every cart in carts {
    cart.was_free(history, period) and floors[cart.floor].size == history.days.size
  }

  claim are_in_order(result) and every cart in result { carts.has(cart) }
  claim can_all_leave(result, history, period) and leave_large_enough(result, history, period)

  var offers = List<Offer>()
  for done, cart in carts {
    invariant are_in_order(offers) and every offer in offers { carts[..done].has(offer) }
    invariant are_left_after(floors, offers, history, period)
    invariant every each in carts { floors[each.floor].size == history.days.size }
    invariant every offer in offers { floors[offer.floor].size == history.days.size }
    invariant every floor, dates in floors {
      carts_leaving(offers, floor) == 0
        or every slack in dates { slack.laptops >= 0 and slack.carts >= 0 }
    }

    invariant are_large_left_after(floors, offers, history, period)

    if floors[cart.floor].all(slack => slack.can_spare(cart.cart_id)) {
      give_up(edit floors[cart.floor], cart.cart_id)
      offers.push(cart)
    }
  }

  proof some_sizes_settle_all(floors, offers, history, period)
  offers
}

// `floors` has each floor's slack on each date.
fn considered(history: History, floors: [List<Slack>], period: ProofOnly<Span>) -> List<Offer> {
  proved require are_left_after(floors, [], history, period)
  proved require every dates in floors { dates.size == history.days.size }
  claim are_in_order(result) and every cart in result { cart.was_free(history, period) }

  first_day = history.days.first() else return []
  var homes = Map<Int, Size>()
  for floor, floor_day in first_day.floors {
    for cart in floor_day.carts { homes[cart.cart_id] = floor }
  }

  var carts = List<Offer>()
  for cart_id, floor in homes {
    invariant every cart in carts {
      cart.was_free(history, period) and not _rest.has(cart.cart_id)
    }

    invariant every i in 0..carts.size {
      every j in i + 1..carts.size { carts[i].cart_id != carts[j].cart_id }
    }

    if floors[floor].map(slack => slack.free_in(cart_id)).min() is some(laptops) and laptops >= 1 {
      carts.push(Offer { cart_id, floor, laptops })
    }
  }

  carts.sorted_by(cart => (-cart.laptops, cart.cart_id))
}

// What one floor had on one date, beyond what it needed in the period. `free` has the working
// laptops of each of its carts that wasn't on loan then.
data Slack { laptops: Int, carts: Int, large: List<LargeCarts>, free: Map<Int, Size> }

spec fn are_free(free: Map<Int, Size>, day: FloorDay, period: Span) -> Bool {
  every cart_id: Int {
    (free.get(cart_id) else 0)
      == if day.had_on_loan(cart_id, period) { 0 } else { day.working_in(cart_id) }
  }
}

// Whether the floor could still send this much, after those laptops and carts.
spec fn Slack.is_left_after(self, laptops: Int, carts: Int, day: FloorDay, period: Span) -> Bool {
  are_free(@free, day, period) and day.could_send(laptops + @laptops, carts + @carts, period)
}

spec fn are_left_after(
  floors: [List<Slack>],
  carts: [Offer],
  history: History,
  period: Span,
) -> Bool {
  floors.size == history.floor_count and every floor, dates in floors {
    dates.size <= history.days.size and every date, slack in dates {
      slack.is_left_after(
        laptops_leaving(carts, floor, history.days[date].floors[floor]),
        carts_leaving(carts, floor),
        history.days[date].floors[floor],
        period,
      )
    }
  }
}

spec fn are_listed_once(carts: [Parked]) -> Bool {
  every id: Int { carts.count(cart => cart.cart_id == id) <= 1 }
}

spec fn are_large_left_after(
  floors: [List<Slack>],
  carts: [Offer],
  history: History,
  period: Span,
) -> Bool {
  floors.size == history.floor_count and every floor, dates in floors {
    dates.size <= history.days.size and every date, slack in dates {
      are_listed_once(history.days[date].floors[floor].carts)
        and settle_all(slack.large, history.days[date].floors[floor], period)
        and every large in slack.large {
          large.is_left_after(
            large_carts_leaving(carts, floor, history.days[date].floors[floor], large.size),
            history.days[date].floors[floor],
            period,
          )
        }
    }
  }
}

fn Slack.of(day: FloorDay, period: Span) -> Slack {
  claim result.is_left_after(0, 0, day, period)
  claim are_listed_once(day.carts) and settle_all(result.large, day, period)
  claim every large in result.large { large.is_left_after(0, day, period) }

  Slack {
    laptops: day.working - peak(day.needs(), period),
    carts: day.carts.count(cart => cart.working >= 1) - peak(day.classes(), period),
    large: large_carts.spare_in(day, period),
    free: free_carts(day, period),
  }
}

fn free_carts(day: FloorDay, period: Span) -> Map<Int, Size> {
  claim are_free(result, day, period) and are_listed_once(day.carts)

  var free = Map<Int, Size>()
  for done, cart in day.carts {
    invariant every id: Int {
      (free.get(id) else 0)
        == day.carts[..done].sum(each => if each.cart_id == id { each.working } else { 0 })
    }

    invariant every id: Int {
      day.carts[..done].count(each => each.cart_id == id) == Int(free.has(id))
    }

    if free.put(cart.cart_id, cart.working) is not none { panic("a floor lists a cart twice") }
  }

  for done, loan in day.loans {
    invariant are_free(free, FloorDay { ..day, loans: day.loans[..done] }, period)

    if loan.need.span.overlaps(period) { _ = free.swap_remove(loan.cart_id) }
  }

  free
}

// A cart that stood elsewhere, or was on loan, has no laptops to offer from here.
fn Slack.free_in(self, cart_id: Int) -> Size { @free.get(cart_id) else 0 }

fn Slack.can_spare(self, cart_id: Int) -> Bool {
  laptops = @free_in(cart_id)
  @carts >= 1
    and @laptops >= laptops
    and @large.all(large => laptops < large.size or large.spare >= 1)
}

fn give_up(edit dates: List<Slack>, cart_id: Int) {
  claim dates.size == (old dates).size and every date, slack in dates {
    identical(slack.free, (old dates)[date].free)
      and slack.laptops == (old dates)[date].laptops - slack.free_in(cart_id)
      and slack.carts == (old dates)[date].carts - 1
      and is_one_fewer(slack.large, (old dates)[date].large, slack.free_in(cart_id))
  }

  for edit slack in dates {
    laptops = slack.free_in(cart_id)
    slack.laptops -= laptops
    slack.carts -= 1
    large_carts.take_one(edit slack.large, laptops)
  }
}
