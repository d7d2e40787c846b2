// Keeps count of what a floor can still do without, as its carts are taken one at a time.
import ./clock { Span }
import ./floor_carts { FloorCarts, one_more_gone }
import ./large_carts { LargeCarts, is_one_fewer, settle_all, some_sizes_settle_all }
import ./peaks { peak }

// Takes the carts in order, and returns each that the floor could have done without as well as the
// earlier ones, in the window on every date.
pub fn spared(cart_ids: [Int], dates: [FloorCarts], window: Span) -> List<Int> {
  claim every floor in dates {
    result.is_empty()
      or (floor.can_do_without(result, window)
        and every id in result { not floor.had_on_loan(id, window) })
  }

  if cart_ids.is_empty() { return [] }

  var slacks = dates.map(floor => Slack.of(floor, window)), gone = List<Int>()
  for cart_id in cart_ids {
    invariant are_left_after(slacks, gone, dates, window)

    if not slacks.all(slack => slack.can_spare(cart_id)) { continue }
    give_up(edit slacks, cart_id)
    prove every date, slack in slacks {
      slack.is_left_after(gone + [cart_id], dates[date], window)
    } by {
      one_more_gone(dates[date], gone, cart_id)
    }

    gone.push(cart_id)
  }

  prove every date, floor in dates { gone.is_empty() or floor.can_do_without(gone, window) } by {
    some_sizes_settle_all(slacks[date].large, gone, floor, window)
  }

  gone
}

// What one floor had on one date, beyond what it needed in the window. `free` has the working
// laptops of each cart that's still there, and wasn't on loan then.
data Slack { laptops: Int, large: List<LargeCarts>, free: Map<Int, Size> }

spec fn are_free(free: Map<Int, Size>, gone: [Int], floor: FloorCarts, window: Span) -> Bool {
  every id: Int {
    (free.get(id) else 0)
      == if gone.has(id) or floor.had_on_loan(id, window) { 0 } else { floor.working_in(id) }
  }
}

// Whether the floor could do without those carts, and still had this much to spare.
spec fn Slack.is_left_after(self, gone: [Int], floor: FloorCarts, window: Span) -> Bool {
  floor.lists_each_once()
    and are_free(@free, gone, floor, window)
    and (every id in gone { not floor.had_on_loan(id, window) })
    and (gone.is_empty() or @laptops >= 0)
    and (every minute in window.starts..window.ends {
      floor.needed_at(minute) + @laptops <= floor.laptops_kept(gone)
    })
    and settle_all(@large, floor, window)
    and every large in @large { large.is_left_after(gone, floor, window) }
}

spec fn are_left_after(slacks: [Slack], gone: [Int], dates: [FloorCarts], window: Span) -> Bool {
  slacks.size == dates.size
    and every date, slack in slacks { slack.is_left_after(gone, dates[date], window) }
}

fn Slack.of(floor: FloorCarts, window: Span) -> Slack {
  claim result.is_left_after([], floor, window)

  Slack {
    laptops: floor.carts.sum(cart => cart.working) - peak(floor.classes_in(window), window),
    large: large_carts.spare_in(floor, window),
    free: free_carts(floor, window),
  }
}

fn free_carts(floor: FloorCarts, window: Span) -> Map<Int, Size> {
  claim are_free(result, [], floor, window) and floor.lists_each_once()

  var free = floor.working_by_id()
  for done, loan in floor.loans {
    invariant are_free(free, [], FloorCarts { ..floor, loans: floor.loans[..done] }, window)

    if loan.need.span.overlaps(window) { _ = free.swap_remove(loan.cart_id) }
  }

  free
}

// A cart that isn't there, or was on loan, has no laptops to offer.
fn Slack.free_in(self, cart_id: Int) -> Size { @free.get(cart_id) else 0 }

fn Slack.can_spare(self, cart_id: Int) -> Bool {
  laptops = @free_in(cart_id)
  1 <= laptops <= @laptops and @large.all(large => laptops < large.size or large.spare >= 1)
}

fn give_up(edit slacks: List<Slack>, cart_id: Int) {
  claim slacks.size == (old slacks).size
    and every date, slack in slacks { slack.is_without(cart_id, (old slacks)[date]) }

  for edit slack in slacks {
    laptops = slack.free.swap_remove(cart_id) else 0
    slack.laptops -= laptops
    large_carts.take_one(edit slack.large, laptops)
  }
}

spec fn Slack.is_without(self, cart_id: Int, before: Slack) -> Bool {
  (every id: Int {
    @free_in(id) == if id == cart_id { 0 } else { before.free_in(id) }
  })
    and @laptops == before.laptops - before.free_in(cart_id)
    and is_one_fewer(@large, before.large, before.free_in(cart_id))
}
