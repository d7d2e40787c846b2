// How much of each cart was ever in use at once, and how often it sat idle.
import json { Json }
import ./clock { minutes_per_day, whole_day }
import ./history { Lesson, used_at, wanted_at }
import ./peaks { peak }

// A cart on one date, with the lessons that asked for it, whichever floors they were on. The
// laptops that it held include any in repair.
pub data CartDay { held: Size, working: Size, lessons: List<Lesson> }
pub data CartRecords { id: Int, name: Text, days: List<CartDay> }

pub data CartReport is Json { carts: List<CartSummary> }

pub data CartSummary is Json {
  cart_id: Int,
  name: Text,
  peak_demand: Int,
  peak_use: Int,
  lessons: Int,
  dates_used: Int,
  dates_idle: Int,
  spare: Int,
}

// Whether no minute of any date had more than these peaks, and some minute had as much.
spec fn CartSummary.has_peaks_of(self, days: [CartDay]) -> Bool {
  (every day in days {
    every minute in 0..minutes_per_day {
      wanted_at(day.lessons, minute) <= @peak_demand and used_at(day.lessons, minute) <= @peak_use
    }
  })
    and (@peak_demand == 0 or any day in days {
      any minute in 0..minutes_per_day { wanted_at(day.lessons, minute) == @peak_demand }
    })
    and (@peak_use == 0 or any day in days {
      any minute in 0..minutes_per_day { used_at(day.lessons, minute) == @peak_use }
    })
}

// A cart that holds nothing and lends nothing hasn't come yet, or has been retired.
spec fn CartDay.is_in_service(self) -> Bool {
  @held > 0 or any minute in 0..minutes_per_day { used_at(@lessons, minute) > 0 }
}

// Whether the cart had that many working laptops left in every minute that it was in service.
spec fn always_had_left(days: [CartDay], laptops: Int) -> Bool {
  every day in days {
    not day.is_in_service() or every minute in 0..minutes_per_day {
      used_at(day.lessons, minute) + laptops <= day.working
    }
  }
}

spec fn CartSummary.has_spare_of(self, days: [CartDay]) -> Bool {
  if not days.any(day => day.is_in_service()) { return @spare == 0 }
  (@spare == 0 or (@spare > 0 and always_had_left(days, @spare)))
    and not always_had_left(days, @spare + 1)
}

pub fn report(carts: [CartRecords]) -> CartReport {
  claim result.carts.size == carts.size
  claim every i, summary in result.carts {
    summary.cart_id == carts[i].id
      and summary.has_peaks_of(carts[i].days)
      and summary.has_spare_of(carts[i].days)
  }

  CartReport { carts: carts.map(cart => summarize(cart)) }
}

fn summarize(cart: CartRecords) -> CartSummary {
  claim result.cart_id == cart.id and result.has_peaks_of(cart.days)
  claim result.has_spare_of(cart.days)

  var peak_demand = 0, peak_use = 0, dates_used = 0, dates_idle = 0, unused = List<Int>()
  for done, day in cart.days {
    invariant unused.is_empty() == not cart.days[..done].any(each => each.is_in_service())
    invariant every laptops: Int {
      always_had_left(cart.days[..done], laptops) == every left in unused { laptops <= left }
    }

    wanted = peak(history.demand(day.lessons), whole_day)
    used = peak(history.use(day.lessons), whole_day)
    (peak_demand, peak_use) = (max(peak_demand, wanted), max(peak_use, used))

    // A cart that has nothing to lend isn't idle.
    if used > 0 { dates_used += 1 } else if day.working > 0 { dates_idle += 1 }
    if used > 0 or day.held > 0 { unused.push(day.working - used) }
  }

  CartSummary {
    cart_id: cart.id,
    name: cart.name,
    peak_demand,
    peak_use,
    lessons: cart.days.sum(day => day.lessons.size),
    dates_used,
    dates_idle,
    spare: max(unused.min() else 0, 0),
  }
}

// Whether `repaired` is the same cart on the same dates, with no more laptops working on any.
spec fn has_more_in_repair(repaired: [CartDay], days: [CartDay]) -> Bool {
  repaired.size == days.size and every i, day in days {
    repaired[i].working <= day.working
      and repaired[i] == CartDay { ..day, working: repaired[i].working }
  }
}

pub proof fn repairs_never_raise_spare(cart: CartRecords, repaired: CartRecords) {
  require has_more_in_repair(repaired.days, cart.days)
  claim summarize(repaired).spare <= summarize(cart).spare
}
