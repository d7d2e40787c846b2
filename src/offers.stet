// Finds the whole carts that their floors could have done without in one period. A floor goes by
// its position in `floors`.
import ./clock { Span }
import ./floor_carts { FloorDates, can_do_without_fewer }
import ./peaks { Laptops }
import ./slack

// `laptops` is the fewest that the cart had working on any of the dates.
pub data Offer { cart_id: Int, floor: Size, laptops: Laptops }

// Whether the cart stood on its floor on every date, with those laptops working.
pub spec fn Offer.stood_there(self, floors: [FloorDates]) -> Bool {
  @floor < floors.size
    and @laptops >= 1
    and (any on_date in floors[@floor] { on_date.working_in(@cart_id) == @laptops })
    and every on_date in floors[@floor] { on_date.working_in(@cart_id) >= @laptops }
}

pub spec fn ids_from(carts: [Offer], floor: Int) -> [Int] {
  carts.filter(cart => cart.floor == floor).map(cart => cart.cart_id)
}

// Whether the carts could all have been away together in the window, on every date. Each was there
// and not on loan, and its floor could have done without all of them.
pub spec fn can_be_away(carts: [Offer], floors: [FloorDates], window: Span) -> Bool {
  every cart in carts {
    cart.stood_there(floors) and every on_date in floors[cart.floor] {
      not on_date.had_on_loan(cart.cart_id, window)
        and on_date.can_do_without(ids_from(carts, cart.floor), window)
    }
  }
}

// Most laptops first, and then lowest id. No cart is listed twice.
pub spec fn are_in_order(carts: [Offer]) -> Bool {
  every i in 0..carts.size {
    every j in i + 1..carts.size {
      carts[i].cart_id != carts[j].cart_id
        and (carts[i].laptops > carts[j].laptops
          or (carts[i].laptops == carts[j].laptops and carts[i].cart_id < carts[j].cart_id))
    }
  }
}

// Returns the carts that stood on one floor on every date, with a working laptop.
pub fn considered(floors: [FloorDates]) -> List<Offer> {
  claim are_in_order(result) and every cart in result { cart.stood_there(floors) }

  var by_id = Map<Int, Offer>()
  for floor, dates in floors {
    invariant every id, cart in by_id { cart.cart_id == id and cart.stood_there(floors) }

    working = dates.map(date => date.working_by_id())
    for parked in (dates.first() else continue).carts {
      invariant every id, cart in by_id { cart.cart_id == id and cart.stood_there(floors) }

      cart_id = parked.cart_id
      if working.map(on_date => on_date.get(cart_id) else 0).min() is some(laptops)
          and laptops >= 1 {
        by_id[cart_id] = Offer { cart_id, floor, laptops }
      }
    }
  }

  by_id.values().sorted_by(cart => (-cart.laptops, cart.cart_id))
}

// Takes the carts in order, and returns each that could have been away with the earlier ones.
pub fn offered(carts: [Offer], floors: [FloorDates], window: Span) -> List<Offer> {
  proved require are_in_order(carts) and every cart in carts { cart.stood_there(floors) }
  claim are_in_order(result) and every cart in result { carts.has(cart) }
  claim can_be_away(result, floors, window)

  var asked = List.filled(floors.size, List<Int>())
  for cart in carts { asked[cart.floor].push(cart.cart_id) }

  spared = List.filled_by(floors.size, floor => slack.spared(asked[floor], floors[floor], window))
  spared_sets = spared.map(ids => Set.of(ids))
  offers = carts.filter(cart => spared_sets[cart.floor].has(cart.cart_id))
  prove every cart in offers {
    every on_date in floors[cart.floor] {
      on_date.can_do_without(ids_from(offers, cart.floor), window)
    }
  } by {
    can_do_without_fewer(on_date, ids_from(offers, cart.floor), spared[cart.floor], window)
  }

  offers
}
