// Finds the whole carts that their floors could have done without in one period.
import ./clock { Span }
import ./history { FloorDay, History }
import ./peaks { Load, peak }

// `laptops` is the fewest that the cart had working on any of the dates.
pub data Offer { cart_id: Int, floor: Size, laptops: Size }

// Most laptops first, and then lowest id.
pub spec fn are_in_order(carts: [Offer]) -> Bool {
  every i in 0..carts.size {
    every j in i..carts.size {
      carts[i].laptops > carts[j].laptops
        or (carts[i].laptops == carts[j].laptops and carts[i].cart_id <= carts[j].cart_id)
    }
  }
}

// Returns the carts that could all have left together.
pub fn offered(history: History, period: Span) -> List<Offer> {
  claim are_in_order(result)

  var floors = List.filled_by(
    history.floor_count,
    floor => history.days.map(day => Slack.of(day.floors[floor], period)),
  )

  carts = considered(history, floors)
  var offers = List<Offer>()
  for done, cart in carts {
    invariant are_in_order(offers) and every offer in offers { carts[..done].has(offer) }

    if floors[cart.floor].all(slack => slack.can_spare(cart.cart_id)) {
      for edit slack in floors[cart.floor] { slack.give_up(cart.cart_id) }

      offers.push(cart)
    }
  }

  offers
}

// `floors` has each floor's slack on each date.
fn considered(history: History, floors: [List<Slack>]) -> List<Offer> {
  claim are_in_order(result)

  first_day = history.days.first() else return []
  var homes = Map<Int, Size>()
  for floor, floor_day in first_day.floors {
    for cart in floor_day.carts { homes[cart.cart_id] = floor }
  }

  var carts = List<Offer>()
  for cart_id, floor in homes {
    if floors[floor].map(slack => slack.free_in(cart_id)).min() is some(laptops) and laptops >= 1 {
      carts.push(Offer { cart_id, floor, laptops })
    }
  }

  carts.sorted_by(cart => (-cart.laptops, cart.cart_id))
}

// What one floor had on one date, beyond what it needed in the period. `free` has the working
// laptops of each of its carts that wasn't on loan then.
data Slack { laptops: Int, carts: Int, free: Map<Int, Size> }

fn Slack.of(day: FloorDay, period: Span) -> Slack {
  needs = day.needs()

  // A class takes a whole cart, however few laptops it needs.
  classes = needs.map(load => Load { ..load, laptops: 1 })
  Slack {
    laptops: day.working - peak(needs, period),
    carts: day.carts.count(cart => cart.working >= 1) - peak(classes, period),
    free: free_carts(day, period),
  }
}

fn free_carts(day: FloorDay, period: Span) -> Map<Int, Size> {
  var free = Map<Int, Size>()
  for cart in day.carts { free.get_or_insert(cart.cart_id, 0) += cart.working }

  for loan in day.loans {
    if loan.load.span.overlaps(period) { _ = free.swap_remove(loan.cart_id) }
  }

  free
}

// A cart that stood elsewhere, or was on loan, has no laptops to offer from here.
fn Slack.free_in(self, cart_id: Int) -> Size { @free.get(cart_id) else 0 }

fn Slack.can_spare(self, cart_id: Int) -> Bool { @carts >= 1 and @laptops >= @free_in(cart_id) }

fn Slack.give_up(edit self, cart_id: Int) {
  @laptops -= @free_in(cart_id)
  @carts -= 1
}
