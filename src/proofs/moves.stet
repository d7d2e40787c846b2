// The lemmas behind the claims of `suggest`.
part of moves

proof fn one_move_each(moves: [Move], floor: Int) {
  require every i in 1..moves.size { moves[i - 1].to.floor < moves[i].to.floor }
  claim moves.count(move => move.to.floor == floor) <= 1
  claim if moves.last() is some(last) and last.to.floor < floor {
    moves.count(move => move.to.floor == floor) == 0
  }

  if moves.size > 0 { one_move_each(moves[..moves.size - 1], floor) }
}

// A safe list takes no more from a floor than it has spare, so it's one of the ways that `allocate`
// has weighed.
proof fn best_for_the_lessons(
  history: History,
  floors: [Shortfalls],
  spare: [Size],
  all_spare: Size,
  count: Int,
) {
  require are_shortfalls(floors, history, whole_day) and are_spares(spare, history)
  require all_spare == spare.sum()
    and none_prevents_more(floors, 5, all_spare, count)
    and count >= 0
  claim cant_be_beaten(history, count)

  prove every changes: [Int] {
    if is_short_and_safe(changes, history) {
      range_list(0, changes.size)
          .sum(floor => prevented_on(history, floor, max(changes[floor], 0), whole_day))
        <= count
    }
  } by {
    // With no dates nothing counts as spare, but there are no shortages to prevent either.
    if not history.days.is_empty() {
      extras = changes.map(change => max(change, 0))
      sums_add(extras, changes, spare)
      prove is_within(extras, 5, all_spare)
      prove every extra in extras { 0 <= extra <= all_spare }
      prevented_adds_up(history, floors, extras, floors.size)
    }
  }
}

proof fn sums_add(extras: [Int], changes: [Int], spare: [Size]) {
  require extras.size == changes.size == spare.size
  require every floor, change in changes { extras[floor] <= change + spare[floor] }
  claim extras.sum() <= changes.sum() + spare.sum()

  last = extras.size - 1
  if last >= 0 { sums_add(extras[..last], changes[..last], spare[..last]) }
}

proof fn prevented_adds_up(history: History, floors: [Shortfalls], extras: [Int], done: Int) {
  require 0 <= done <= floors.size == extras.size
  require every floor, extra in extras {
    prevented(floors[floor], extra) == prevented_on(history, floor, extra, whole_day)
  }

  claim prevented_in_all(floors[..done], extras[..done])
    == range_list(0, done).sum(floor => prevented_on(history, floor, extras[floor], whole_day))

  if done > 0 { prevented_adds_up(history, floors, extras, done - 1) }
}
