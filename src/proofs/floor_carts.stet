// What follows from `can_do_without`, and the lemmas that its users need.
part of floor_carts

// A floor that loses a working cart keeps one for each of its classes.
pub proof fn each_class_keeps_a_cart(floor: FloorCarts, gone: [Int], window: Span) {
  require floor.can_do_without(gone, window) and any id in gone { floor.working_in(id) >= 1 }
  claim every minute in window.starts..window.ends {
    floor.classes_at(1, minute) <= floor.carts_kept(1, gone)
  }

  // It didn't keep all of its carts of size 1 or more, so the test at that size has to find one for
  // each class.
  prove floor.carts_kept(1, gone) < floor.carts_kept(1, [])
}

spec fn at_least(sizes: [Size], size: Int) -> Int { sizes.count(each => each >= size) }

// Counting by size is enough. When one minute's classes are paired with the carts that are kept,
// largest with largest, each cart is large enough, or as large as with nothing sent.
pub proof fn pairs_fit(classes: [Size], all: [Size], kept: [Size]) {
  require is_most_first(classes) and is_most_first(all) and is_most_first(kept)
  require every size: Size {
    size == 0
      or at_least(kept, size) == at_least(all, size)
      or at_least(classes, size) <= at_least(kept, size)
  }

  claim every i, class in classes { (kept.get(i) else 0) >= min(class, all.get(i) else 0) } by {
    size = min(class, all.get(i) else 0)
    if size >= 1 {
      largest_are_first(classes, i, size)
      largest_are_first(all, i, size)
      largest_are_first(kept, i, size)
    }
  }
}

proof fn largest_are_first(sizes: [Size], at: Int, size: Int) {
  require is_most_first(sizes) and at >= 0
  claim (at_least(sizes, size) > at) == (at < sizes.size and sizes[at] >= size)
}

pub proof fn can_do_without_fewer(floor: FloorCarts, fewer: [Int], gone: [Int], window: Span) {
  require floor.can_do_without(gone, window) and every id in fewer { gone.has(id) }
  claim floor.can_do_without(fewer, window)
}

pub proof fn one_more_gone(floor: FloorCarts, gone: [Int], cart_id: Int) {
  require floor.lists_each_once() and not gone.has(cart_id) and floor.working_in(cart_id) >= 1
  claim floor.laptops_kept(gone + [cart_id]) == floor.laptops_kept(gone) - floor.working_in(cart_id)
  claim every size: Int {
    floor.carts_kept(size, gone + [cart_id])
      == floor.carts_kept(size, gone) - Int(floor.working_in(cart_id) >= size)
  } by {
    prove floor.carts_kept(size, gone + [cart_id])
      == floor.carts_kept(size, gone)
        - floor.carts.count(cart => cart.cart_id == cart_id and cart.working >= size)
    is_one_cart(floor.carts, cart_id, size)
  }
}

proof fn is_one_cart(carts: [Parked], cart_id: Int, size: Int) {
  require carts.count(cart => cart.cart_id == cart_id) <= 1
  claim carts.count(cart => cart.cart_id == cart_id and cart.working >= size) == Int(
    carts.count(cart => cart.cart_id == cart_id) == 1
      and carts.sum(cart => if cart.cart_id == cart_id { cart.working } else { 0 }) >= size
  )

  if carts.size > 0 { is_one_cart(carts[..carts.size - 1], cart_id, size) }
}
