// Why only some of the carts' sizes have to be counted.
part of large_carts

// `next` is the first size from `size` up that's counted.
proof fn next_size_settles(
  next: Size,
  size: Size,
  classes: [Need],
  carts: [Size],
  floor: FloorCarts,
  window: Span,
) {
  require every each: Int {
    every minute in window.starts..window.ends {
      classes.count(need => need.laptops >= each and need.span.starts <= minute < need.span.ends)
        == floor.classes_at(each, minute)
    }
  }

  require 1 <= size <= next
  require carts.is_sorted() and is_permutation(carts, floor.carts.map(cart => cart.working))
  require every class in classes { not (size <= class.laptops < next) }
  require every at in max(carts.size - classes.size, 0)..carts.size {
    not (size <= carts[at] < next)
  }

  claim settles(next, size, floor, window)

  prove every minute in window.starts..window.ends {
    floor.classes_at(size, minute) == floor.classes_at(next, minute)
      and floor.classes_at(next, minute) <= classes.size
  }

  prove carts_between(floor, size, next) == carts.count(laptops => size <= laptops < next)

  if carts.find_where(laptops => size <= laptops < next) is some(at) {
    first = carts.size - classes.size
    prove at < first and every laptops in carts[first..] { laptops >= next }
    prove carts.count(laptops => laptops >= next) >= classes.size
  }
}

// The sizes that are counted settle the test for every size.
pub proof fn some_sizes_settle_all(
  counts: [LargeCarts],
  gone: [Int],
  floor: FloorCarts,
  window: Span,
) {
  require settle_all(counts, floor, window)
  require every large in counts { large.is_left_after(gone, floor, window) }
  claim every size: Size { size == 0 or floor.keeps_enough_of(size, gone, window) } by {
    if counts.first_where(large => settles(large.size, size, floor, window)) is some(large) {
      prove floor.carts_kept(size, [])
        == floor.carts_kept(large.size, []) + carts_between(floor, size, large.size)
      prove floor.carts_kept(large.size, gone)
        <= floor.carts_kept(size, gone)
        <= floor.carts_kept(size, [])
    }
  }
}
