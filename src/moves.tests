import ./history { Day, FloorDay, Lesson }
import ./peaks { Laptops }
import ./timetable

// Each row is a date, and has what each floor wanted then. Every floor has 30 laptops.
fn suggested(wanted: [List<Laptops>]) -> Text {
  days = wanted.map(row => Day {
    slots: timetable.slots([]),
    floors: row.map(laptops => FloorDay {
      working: 30,
      lessons: [Lesson { span: whole_day, wanted: laptops, got: 0 }],
    }),
  })

  moves = suggest(History { floor_count: wanted[0].size, days })
  moves
    .map(move => "{move.from.map(source => (source.floor, source.laptops))} to {move.to.floor}")
    .join("; ")
}

test "a floor gives up only what it didn't need on its busiest date" {
  expect suggested([[40, 0], [30, 20]]) == "[(1, 10)] to 0"
  expect suggested([[40, 0], [30, 21]]) == ""
  expect suggested([[40, 0], [40, 0], [0, 31]]) == ""
}

test "two floors can give together what neither has alone" {
  expect suggested([[50, 22, 15]]) == "[(2, 15), (1, 5)] to 0"
}

test "the same spare laptops aren't offered twice, and the most helpful move is first" {
  expect suggested([[40, 40, 15], [30, 40, 0]]) == "[(2, 10)] to 1"
  expect suggested([[40, 40, 10], [30, 40, 0]]) == "[(2, 10)] to 1; [(2, 10)] to 0"
}

test "the list stays short" {
  expect suggested([[31, 31, 31, 31, 31, 31, 31, 0]]).count(" to ") == 5
}
