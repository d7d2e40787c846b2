fn february(day: Int) -> Date { Date { year: 2027, month: 2, day } }

fn three_days() -> Timetable {
  Timetable { rotation: ["A", "B", "C"].map(name => RotationDay { name, periods: [] }) }
}

// From Thursday the 4th to Wednesday the 10th.
fn days_of(timetable: Timetable) -> Text {
  calendar = timetable.calendar(february(4), february(10))
  calendar.map(((date, position)) => "{date.day}{timetable.rotation[position].name}").join(" ")
}

test "the rotation waits over weekends and holidays, and loses a cancelled day" {
  expect days_of(three_days()) == "4A 5B 8C 9A 10B"
  expect days_of(Timetable { ..three_days(), holidays: [february(5)] }) == "4A 8B 9C 10A"
  expect days_of(Timetable { ..three_days(), cancelled: [february(5), february(6)] })
    == "4A 8C 9A 10B"
  expect days_of(Timetable { ..three_days(), weekdays: [7, 1, 2, 3, 4] }) == "4A 7B 8C 9A 10B"
}

fn period(name: Str, starts: Int, ends: Int) -> Period {
  Period { name, starts: ClockTime { minute: starts }, ends: ClockTime { minute: ends } }
}

fn described(periods: Periods) -> Text {
  slots(periods).map(slot => "{slot.period else "-"}@{slot.span.starts}").join(" ")
}

test "the time outside the periods has slots of its own" {
  expect described([]) == "-@0"
  expect described([period("all", 0, 1440)]) == "all@0"
  expect described([period("1", 540, 600), period("2", 600, 660), period("3", 680, 740)])
    == "-@0 1@540 2@600 -@660 3@680 -@740"
}
