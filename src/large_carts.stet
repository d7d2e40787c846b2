// Counts how many carts of each size a floor could have done without, and still had one that was
// large enough for each class.
import ./clock { Span }
import ./history { FloorDay }
import ./peaks { Need, peak }

// How many carts with at least `size` working laptops a floor had, beyond its classes that large.
pub data LargeCarts { size: Size, spare: Int }

// Whether the floor could still send the spare ones, after that many carts of this size or more.
pub spec fn LargeCarts.is_left_after(self, carts: Int, day: FloorDay, period: Span) -> Bool {
  day.could_send_large(@size, carts + @spare, period) and (carts == 0 or @spare >= 0)
}

spec fn carts_between(day: FloorDay, low: Int, high: Int) -> Int {
  day.carts.count(cart => low <= cart.working < high)
}

// A size needs no count of its own if a larger one that's counted has the same classes, and either
// the same carts or enough for all of them.
pub spec fn settles(counted: Int, size: Int, day: FloorDay, period: Span) -> Bool {
  size <= counted
    and (every minute in period.starts..period.ends {
      day.large_classes_at(size, minute) == day.large_classes_at(counted, minute)
    })
    and (carts_between(day, size, counted) == 0 or day.could_send_large(counted, 0, period))
}

// Whether each size that some class needs is settled.
pub spec fn settle_all(counts: [LargeCarts], day: FloorDay, period: Span) -> Bool {
  every size: Size {
    size == 0
      or (every minute in period.starts..period.ends { day.large_classes_at(size, minute) == 0 })
      or any large in counts { settles(large.size, size, day, period) }
  }
}

// Only the classes' own sizes need counting, and those of the largest carts, one for each class.
pub fn spare_in(day: FloorDay, period: Span) -> List<LargeCarts> {
  claim settle_all(result, day, period)
  claim every large in result { large.is_left_after(0, day, period) }

  classes = day.needs_in(period)
  if classes.is_empty() { return [] }

  carts = day.carts.map(cart => cart.working).sorted()
  sizes = Set.of(classes.map(class => Size(class.laptops)) + carts.last_items(classes.size)).keys()
  counts = sizes.map(size => LargeCarts {
    size,
    spare: day.carts.count(cart => cart.working >= size) - most_at_once(classes, size, period),
  })

  prove every size: Size {
    if size >= 1 and any class in classes { class.laptops >= size } {
      any large in counts { settles(large.size, size, day, period) }
    }
  } by {
    if sizes.filter(each => each >= size).min() is some(next) {
      next_size_settles(next, size, classes, carts, day, period)
      prove any large in counts { large.size == next }
    }
  }

  counts
}

// Returns the most classes of at least `size` that were going on at once.
fn most_at_once(classes: [Need], size: Size, period: Span) -> Int {
  claim every minute in period.starts..period.ends {
    classes.count(need => need.laptops >= size and need.span.starts <= minute < need.span.ends)
      <= result
  }

  large = classes.filter(class => class.laptops >= size)
  peak(large.map(class => Need { ..class, laptops: 1 }), period)
}

pub spec fn is_one_fewer(now: [LargeCarts], before: [LargeCarts], laptops: Int) -> Bool {
  now.size == before.size and every i, large in now {
    large.size == before[i].size and large.spare == before[i].spare - Int(laptops >= large.size)
  }
}

// Takes away a cart that has that many working laptops.
pub fn take_one(edit counts: List<LargeCarts>, laptops: Size) {
  claim is_one_fewer(counts, old counts, laptops)

  for edit large in counts {
    if laptops >= large.size { large.spare -= 1 }
  }
}

// `next` is the first size from `size` up that's counted.
proof fn next_size_settles(
  next: Size,
  size: Size,
  classes: [Need],
  carts: [Size],
  day: FloorDay,
  period: Span,
) {
  require every each: Int {
    every minute in period.starts..period.ends {
      classes.count(need => need.laptops >= each and need.span.starts <= minute < need.span.ends)
        == day.large_classes_at(each, minute)
    }
  }

  require 1 <= size <= next
  require carts.is_sorted() and is_permutation(carts, day.carts.map(cart => cart.working))
  require every class in classes { not (size <= class.laptops < next) }
  require every at in max(carts.size - classes.size, 0)..carts.size {
    not (size <= carts[at] < next)
  }

  claim settles(next, size, day, period)

  prove every minute in period.starts..period.ends {
    day.large_classes_at(size, minute) == day.large_classes_at(next, minute)
      and day.large_classes_at(next, minute) <= classes.size
  }

  prove carts_between(day, size, next) == carts.count(laptops => size <= laptops < next)

  if carts.find_where(laptops => size <= laptops < next) is some(at) {
    first = carts.size - classes.size
    prove at < first and every laptops in carts[first..] { laptops >= next }
    prove carts.count(laptops => laptops >= next) >= classes.size
  }
}

// `carts` of at least the counted size have left, and `more` of at least `size`.
pub proof fn holds_for_smaller(
  large: LargeCarts,
  carts: Int,
  size: Int,
  more: Int,
  day: FloorDay,
  period: Span,
) {
  require settles(large.size, size, day, period) and large.is_left_after(carts, day, period)
  require carts >= 0
    and 1 <= more <= carts + day.carts.count(cart => size <= cart.working < large.size)
  claim day.could_send_large(size, more, period)
}
