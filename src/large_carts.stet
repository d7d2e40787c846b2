// Counts how many carts of each size a floor could have done without, and still had one that was
// large enough for each class.
import ./clock { Span }
import ./history { FloorDay }
import ./peaks { Load, peak }

// How many carts with at least `size` working laptops a floor had, beyond its classes that large.
pub data LargeCarts { size: Size, spare: Int }

// Whether the floor could still send the spare ones, after that many carts of this size or more.
pub spec fn LargeCarts.is_left_after(self, carts: Int, day: FloorDay, period: Span) -> Bool {
  day.could_send_large(@size, carts + @spare, period) and (carts == 0 or @spare >= 0)
}

// A size needs no count of its own if just the same carts reach a smaller one that's counted.
pub spec fn LargeCarts.settles(self, size: Int, day: FloorDay) -> Bool {
  @size <= size and every cart in day.carts { not (@size <= cart.working < size) }
}

// Whether each size that some class needs is settled.
pub spec fn settle_all(counts: [LargeCarts], day: FloorDay, period: Span) -> Bool {
  every size: Size {
    size == 0
      or (every minute in period.starts..period.ends { day.large_classes_at(size, minute) == 0 })
      or any large in counts { large.settles(size, day) }
  }
}

pub fn spare_in(day: FloorDay, period: Span) -> List<LargeCarts> {
  claim settle_all(result, day, period)
  claim every large in result { large.is_left_after(0, day, period) }

  classes = day.needs_in(period)
  largest = classes.map(class => class.laptops).max() else return []
  var sizes: List<Size> = [1]
  for done, cart in day.carts {
    invariant sizes.has(1)
      and every each in day.carts[..done] { each.working >= largest or sizes.has(each.working + 1) }

    if cart.working < largest { sizes.push_unique(cart.working + 1) }
  }

  counts = sizes.map(size => LargeCarts {
    size,
    spare: day.carts.count(cart => cart.working >= size) - most_at_once(classes, size, period),
  })

  // A size is settled by the one that's just above the largest cart that falls short of it.
  prove every size in 1..largest + 1 {
    any large in counts { large.settles(size, day) }
  } by {
    below = day.carts.filter(cart => cart.working < size).map(cart => cart.working).max() else 0
    prove sizes.has(below + 1)
    prove any large in counts { large.size == below + 1 }
    prove every cart in day.carts { cart.working <= below or cart.working >= size }
  }

  counts
}

// Returns the most classes of at least `size` that were going on at once.
fn most_at_once(classes: [Load], size: Size, period: Span) -> Int {
  claim every minute in period.starts..period.ends {
    classes.count(load => load.laptops >= size and load.span.starts <= minute < load.span.ends)
      <= result
  }

  large = classes.filter(class => class.laptops >= size)
  peak(large.map(class => Load { ..class, laptops: 1 }), period)
}

pub spec fn is_one_fewer(now: [LargeCarts], before: [LargeCarts], laptops: Int) -> Bool {
  now.size == before.size and every i, large in now {
    large.size == before[i].size and large.spare == before[i].spare - Int(laptops >= large.size)
  }
}

// Takes away a cart that has that many working laptops.
pub fn take_one(edit counts: List<LargeCarts>, laptops: Size) {
  claim is_one_fewer(counts, old counts, laptops)

  for edit large in counts {
    if laptops >= large.size { large.spare -= 1 }
  }
}

// A larger size has no more classes, and no more carts that left.
pub proof fn holds_for_larger(
  large: LargeCarts,
  carts: Int,
  size: Int,
  fewer: Int,
  day: FloorDay,
  period: Span,
) {
  require large.settles(size, day) and large.is_left_after(carts, day, period)
  require 1 <= fewer <= carts
  claim day.could_send_large(size, fewer, period)

  prove day.carts.count(cart => cart.working >= size)
    == day.carts.count(cart => cart.working >= large.size)
  prove every minute: Int {
    day.large_classes_at(size, minute) <= day.large_classes_at(large.size, minute)
  }
}
