// Times of day, to the minute. There are no time zones: every time is local.
import time

pub const minutes_per_day = 24 * 60

// A time, counted from the midnight that begins some day. It runs on past 24:00, so that a trip
// which crosses midnight still belongs to one day: 25:30 is half past one on the next morning.
pub data ClockTime { minutes: Size }

pub ClockTime is Shown {
  fn text(self) -> Text {
    "{(@minutes / 60).zero_pad(2)}:{(@minutes % 60).zero_pad(2)}"
  }
}

pub ClockTime is FromText {
  misfit = "must be a time such as 06:30"

  fn read(text: Str) -> ClockTime? {
    if text.size > "99:59".size { none } else { parse_time(text) }
  }
}

// A time in a printed draft. A long walk or stay takes it past the 99:59 that the input allows.
pub data PrintedTime { time: ClockTime }

pub PrintedTime is Shown {
  fn text(self) -> Text { "{@time}" }
}

pub PrintedTime is FromText {
  misfit = "must be a time such as 06:30"

  fn read(text: Str) -> PrintedTime? { PrintedTime { time: try parse_time(text) } }
}

fn parse_time(text: Str) -> ClockTime? {
  (hour_digits, rest) = text.cut(':')
  minute_digits = try rest
  if minute_digits.size != 2 { return none }
  hours = try Size.of(try hour_digits.parse_digits(10))
  minutes = try minute_digits.parse_digits(10)
  if minutes >= 60 { return none }
  ClockTime { minutes: try Size.of(hours * 60 + Int(minutes)) }
}

// The minute at which a day begins, on one timeline that all days share.
pub fn midnight(day: time.Date) -> Int {
  // The claims on limits call this too, so they wouldn't notice a slip in it.
  claim result == time.epoch_day(day) * 1440

  day.day_number() * minutes_per_day
}

expect ClockTime.read("06:30") == ClockTime { minutes: 390 }
expect ClockTime.read("6:30") == ClockTime { minutes: 390 }
expect "{ClockTime { minutes: 1530 }}" == "25:30"

test "every time up to 99:59 reads back as it's printed" {
  for minutes in 0..100 * 60 {
    expect ClockTime.read("{ClockTime { minutes }}") == ClockTime { minutes }
  }
}

test "what isn't a time is refused" {
  expect ClockTime.read(each("", "6", ":30", "6:3", "06:60", "-1:00", "100:00", "06:30:00")) is none
}

test "a printed time reads back, however late it is" (late: ClockTime) {
  expect PrintedTime.read("{late}")?.time == late
}

expect PrintedTime.read(each("72057594037927936:00", "18446744073709551615:00")) is none
