// Times of day, as the school's own clocks show them.

pub const minutes_per_day = 1440

// Minutes since midnight. The last is 24:00, at which a span can only end.
pub type Minute = Int where 0 <= it <= minutes_per_day

// A span has the minute at which it starts, and not the one at which it ends.
pub data Span { starts: Minute, ends: Minute } where starts < ends

pub const whole_day = Span { starts: 0, ends: minutes_per_day }

pub fn Span.has(self, minute: Int) -> Bool { @starts <= minute < @ends }

pub fn Span.overlaps(self, other: Span) -> Bool {
  // They have to share a minute, so a span that ends as the other starts doesn't overlap it.
  claim result == any minute in @starts..@ends { other.starts <= minute < other.ends }

  @starts < other.ends and other.starts < @ends
}

// A minute as it's sent and stored, such as "09:05".
pub data ClockTime { minute: Minute }

pub ClockTime is Shown {
  fn text(self) -> Text { "{(@minute / 60).zero_pad(2)}:{(@minute % 60).zero_pad(2)}" }
}

pub ClockTime is FromText {
  misfit = "must be a time such as 09:05"

  // Postgres adds the seconds.
  fn read(text: Str) -> ClockTime? {
    [hours, minutes, ..] = text.split(':').list() else return none
    if hours.size != 2 or minutes.size != 2 or text[5..] is not ("" | ":00") { return none }
    (hour, minute) = (Int(try hours.parse_digits(10)), Int(try minutes.parse_digits(10)))
    if minute >= 60 { return none }
    ClockTime { minute: try Minute.of(hour * 60 + minute) }
  }
}
