fn given(shares: [Share]) -> List<(Int, Int)> { shares.map(share => (share.floor, share.laptops)) }

test "two small moves are chosen over the best single one, unless only one is allowed" {
  floors: List<Shortfalls> = [[10, 10, 10], [5, 5], [4, 5]]
  expect given(allocate(floors, most_floors: 5, spare: 10)) == [(1, 5), (2, 5)]
  expect given(allocate(floors, most_floors: 1, spare: 10)) == [(0, 10)]
  expect allocate(floors, most_floors: 5, spare: 3).is_empty()
}

type Few = Int where 1 <= it <= 6
type Limit = Int where 0 <= it <= 3
type Spare = Int where 0 <= it <= 15

test "it prevents as many as trying every way does, with as few laptops" (
  a: List<Few>,
  b: List<Few>,
  c: List<Few>,
  most_floors: Limit,
  spare: Spare,
) {
  var best = (0, 0)
  for x in 0..=6 {
    for y in 0..=6 {
      for z in 0..=6 {
        if x + y + z > spare or [x, y, z].count(extra => extra > 0) > most_floors { continue }
        count = a.count(n => n <= x) + b.count(n => n <= y) + c.count(n => n <= z)
        if (count, -(x + y + z)) > best { best = (count, -(x + y + z)) }
      }
    }
  }

  floors: List<Shortfalls> = [
    a.map(n => Missing(n)),
    b.map(n => Missing(n)),
    c.map(n => Missing(n)),
  ]
  shares = allocate(floors, most_floors, spare)
  expect (shares.sum(share => share.prevents), -shares.sum(share => share.laptops)) == best
}

const largest_size = 1 << 56

// The work mustn't grow with the number of laptops, whether they're spare or missing.
test "it gives the same shares at any scale, and however many laptops are idle" (
  floors: List<List<Few>>,
  most_floors: Limit,
  spare: Spare,
  unit: u32,
) {
  small = floors.map(floor => floor.map(n => Missing(n)))
  times = Int(unit) + 1
  large = floors.map(floor => floor.map(n => Missing(n * times)))
  for (few, many) in [(spare, spare * times), (6 * most_floors, largest_size)] {
    expect allocate(large, most_floors, many)
      == allocate(small, most_floors, few)
        .map(share => Share { ..share, laptops: share.laptops * times })
  }
}
