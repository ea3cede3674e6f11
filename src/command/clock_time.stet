// A time of day, which is HH:MM both when it's typed and when it's printed.
pub module

import rules/span { Minute }

pub data ClockTime { minute: Minute }

pub ClockTime is Shown {
  fn text(self) -> Text { "{(@minute / 60).zero_pad(2)}:{(@minute % 60).zero_pad(2)}" }
}

// The hour needs both digits, so that 2:00 can't book the night for someone who meant 14:00.
pub ClockTime is FromText {
  misfit = "has to be HH:MM, from 00:00 to 24:00"

  fn read(text: Str) -> ClockTime? {
    (hour_digits, some(minute_digits)) = text.cut(':') else return none
    if hour_digits.size != 2 or minute_digits.size != 2 { return none }
    hour = try hour_digits.parse_digits(10)
    minute = try minute_digits.parse_digits(10)
    if hour > 24 or minute > 59 { return none }
    ClockTime { minute: try Minute.of(hour * 60 + minute) }
  }
}

test "every time of day reads back" {
  for minute in 0..=1440 {
    expect ClockTime.read("{ClockTime { minute }}")?.minute == minute
  }
}

test "other times are refused" {
  expect ClockTime.read(each("", "9:00", "0900", "09:60", "24:01", "+9:00", "09:00:00")) is none
}
