test "every minute reads back from its text" {
  for minute in 0..=minutes_per_day {
    expect ClockTime.read("{ClockTime { minute }}") == ClockTime { minute }
  }

  expect "{ClockTime { minute: 545 }}" == "09:05"
  expect ClockTime.read("09:05:00") == ClockTime { minute: 545 }
}

test "anything else is refused" {
  expect ClockTime.read(
    each("", "09", "9:05", "09:5", "09:60", "24:01", "-1:00", "09:05:30", "é:é")
  ) is none
}

test "spans overlap only if they share a minute" {
  period = Span { starts: 540, ends: 600 }
  expect not period.overlaps(each(Span { starts: 480, ends: 540 }, Span { starts: 600, ends: 660 }))
  expect period.overlaps(each(Span { starts: 480, ends: 541 }, Span { starts: 599, ends: 660 }))
}
