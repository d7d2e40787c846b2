// The lemmas behind the claims about the carts' sizes.
part of offers

proof fn largest_are_first(sizes: [Size], at: Int, size: Int) {
  require is_most_first(sizes) and at >= 0
  claim (at_least(sizes, size) > at) == (at < sizes.size and sizes[at] >= size)
}

proof fn some_sizes_settle_all(
  floors: [List<Slack>],
  carts: [Offer],
  history: History,
  period: Span,
) {
  require are_large_left_after(floors, carts, history, period) and are_in_order(carts)
  require every cart in carts {
    cart.floor < floors.size and floors[cart.floor].size == history.days.size
  }

  claim leave_large_enough(carts, history, period)

  prove every floor in 0..history.floor_count {
    every date, day in history.days {
      every size: Size {
        if size >= 1 and large_carts_leaving(carts, floor, day.floors[floor], size) >= 1 {
          day.floors[floor].could_send_large(
            size,
            large_carts_leaving(carts, floor, day.floors[floor], size),
            period,
          )
        }
      }
    }
  } by {
    floor_day = day.floors[floor]
    counts = floors[floor][date].large
    if counts.first_where(large => settles(large.size, size, floor_day, period)) is some(large) {
      larger = large_carts_leaving(carts, floor, floor_day, large.size)
      all = large_carts_leaving(carts, floor, floor_day, size)
      no_more_leave_than_stood(carts, floor_day.carts, size, large.size)
      large_carts.holds_for_smaller(large, larger, size, all, floor_day, period)
    }
  }
}

spec fn laptops_in(parked: [Parked], cart_id: Int) -> Int {
  parked.sum(cart => if cart.cart_id == cart_id { cart.working } else { 0 })
}

proof fn no_more_leave_than_stood(carts: [Offer], parked: [Parked], low: Int, high: Int) {
  require are_in_order(carts) and are_listed_once(parked) and low >= 1
  claim carts.count(cart => low <= laptops_in(parked, cart.cart_id) < high)
    <= parked.count(cart => low <= cart.working < high)
  decreases parked.size

  if parked.last() is some(last) {
    rest = parked[..parked.size - 1]
    prove rest.count(cart => cart.cart_id == last.cart_id) == 0
    prove laptops_in(rest, last.cart_id) == 0

    no_more_leave_than_stood(carts, rest, low, high)
    prove carts.count(cart => low <= laptops_in(parked, cart.cart_id) < high)
      <= carts.count(cart => low <= laptops_in(rest, cart.cart_id) < high)
        + carts.count(cart => cart.cart_id == last.cart_id and low <= last.working < high)
  }
}
