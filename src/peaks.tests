import ./clock { whole_day }

fn need(starts: Int, ends: Int, laptops: Int) -> Need {
  Need { span: Span { starts, ends }, laptops }
}

test "lessons add up only while they overlap" {
  expect peak([], whole_day) == 0
  expect peak([need(540, 600, 20), need(600, 660, 25)], whole_day) == 25
  expect peak([need(540, 601, 20), need(600, 660, 25)], whole_day) == 45

  // The long lesson overlaps both of the others, but they don't overlap each other.
  expect peak([need(600, 660, 25), need(540, 660, 5), need(540, 600, 20)], whole_day) == 30
}

test "a window counts a lesson that runs into it, and none that only touches it" {
  needs = [need(480, 540, 30), need(500, 550, 7), need(600, 660, 30)]
  expect peak(needs, Span { starts: 540, ends: 600 }) == 7
}

test "a building's peak is lower than its floors' if they're busy at different times" {
  var peaks = Peaks.of([[need(540, 600, 30)], [need(600, 660, 20)]], whole_day)
  expect peaks.floors == [30, 20] and peaks.building == 30

  peaks.include(Peaks.of([[need(540, 600, 10)], [need(540, 600, 25)]], whole_day))
  expect peaks.floors == [30, 25] and peaks.building == 35
}
