// Counts how many carts of each size a floor could have done without, and still had one that was
// large enough for each class.
part proofs/large_carts

import ./clock { Span }
import ./floor_carts { FloorCarts }
import ./peaks { Need, peak }

// How many carts with at least `size` working laptops a floor had, beyond its classes that large.
pub data LargeCarts { size: Size, spare: Int }

// Whether the floor kept enough carts of this size or more with those gone, and this many besides.
pub spec fn LargeCarts.is_left_after(self, gone: [Int], floor: FloorCarts, window: Span) -> Bool {
  (every minute in window.starts..window.ends {
    floor.classes_at(@size, minute) + @spare <= floor.carts_kept(@size, gone)
  }) and (@spare >= 0 or floor.carts_kept(@size, gone) == floor.carts_kept(@size, []))
}

spec fn carts_between(floor: FloorCarts, low: Int, high: Int) -> Int {
  floor.carts.count(cart => low <= cart.working < high)
}

// A size needs no count of its own if a larger one that's counted has the same classes, and either
// the same carts or enough for all of them.
pub spec fn settles(counted: Int, size: Int, floor: FloorCarts, window: Span) -> Bool {
  size <= counted
    and (every minute in window.starts..window.ends {
      floor.classes_at(size, minute) == floor.classes_at(counted, minute)
    })
    and (carts_between(floor, size, counted) == 0 or every minute in window.starts..window.ends {
      floor.classes_at(counted, minute) <= floor.carts_kept(counted, [])
    })
}

// Whether each size that some class needs is settled.
pub spec fn settle_all(counts: [LargeCarts], floor: FloorCarts, window: Span) -> Bool {
  every size: Size {
    size == 0
      or (every minute in window.starts..window.ends { floor.classes_at(size, minute) == 0 })
      or any large in counts { settles(large.size, size, floor, window) }
  }
}

// Counting every size would be slow. The classes' own sizes are counted, and so are the largest
// carts', since a class that no cart is large enough for has to keep the best that it could have
// had. With a class of 30 and carts of 29, 28 and 28, only the count at 29 holds back the first
// cart. No class is paired with a cart beyond the largest few, one for each class, so the rest need
// no count.
pub fn spare_in(floor: FloorCarts, window: Span) -> List<LargeCarts> {
  claim settle_all(result, floor, window)
  claim every large in result { large.is_left_after([], floor, window) }

  classes = floor.classes_in(window)
  if classes.is_empty() { return [] }

  carts = floor.carts.map(cart => cart.working).sorted()
  sizes = Set.of(classes.map(class => Size(class.laptops)) + carts.last_items(classes.size)).keys()
  counts = sizes.map(size => LargeCarts {
    size,
    spare: floor.carts.count(cart => cart.working >= size) - most_at_once(classes, size, window),
  })

  prove every size: Size {
    if size >= 1 and any class in classes { class.laptops >= size } {
      any large in counts { settles(large.size, size, floor, window) }
    }
  } by {
    if sizes.filter(each => each >= size).min() is some(next) {
      next_size_settles(next, size, classes, carts, floor, window)
      prove any large in counts { large.size == next }
    }
  }

  counts
}

// Returns the most classes of at least `size` that were going on at once.
fn most_at_once(classes: [Need], size: Size, window: Span) -> Int {
  claim every minute in window.starts..window.ends {
    classes.count(need => need.laptops >= size and need.span.starts <= minute < need.span.ends)
      <= result
  }

  large = classes.filter(class => class.laptops >= size)
  peak(large.map(class => Need { ..class, laptops: 1 }), window)
}

pub spec fn is_one_fewer(now: [LargeCarts], before: [LargeCarts], laptops: Int) -> Bool {
  now.size == before.size and every i, large in now {
    large.size == before[i].size and large.spare == before[i].spare - Int(laptops >= large.size)
  }
}

// Takes away a cart that has that many working laptops.
pub fn take_one(edit counts: List<LargeCarts>, laptops: Size) {
  claim is_one_fewer(counts, old counts, laptops)

  for edit large in counts {
    if laptops >= large.size { large.spare -= 1 }
  }
}
