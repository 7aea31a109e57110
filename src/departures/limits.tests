import time
import ./samples { may, restriction }

fn limits_from_six(take restrictions: List<Restriction>, day: time.Date = may(16)) -> List<Amount> {
  segment = Segment { name: "Bridge", meters: 500, limit: 100, restrictions }
  first = (midnight(day) + 6 * 60) / 10
  List.filled_by(4, i => Limits(segment, 10).at(first + i))
}

expect intervals_between(0, 10, 10) == (0, 0)
expect intervals_between(9, 11, 10) == (0, 1)
expect Span.of(each(0, 1), 10).meets(9, 11) and not Span.of(each(0, 2), 10).meets(10, 20)

test "a restriction covers each interval that it touches, on any date" {
  day = time.Date.of(each(1900, 2027, 9999), 12, 31) else panic("that's a date")
  expect limits_from_six([restriction("06:19", "06:30", 40, day)], day) == [100, 40, 40, 100]
}

test "the lowest limit wins, and a restriction never raises one" {
  restrictions = [
    restriction("06:10", "06:20", 0),
    restriction("06:00", "06:30", 70),
    restriction("06:00", "07:00", 500),
  ]
  expect limits_from_six(restrictions) == [70, 0, 70, 100]
}

test "a restriction applies on its own day, and can run into the next" {
  expect limits_from_six([restriction("06:00", "07:00", 0, may(15))]) == [100, 100, 100, 100]
  expect limits_from_six([restriction("23:00", "30:10", 0, may(15))]) == [0, 100, 100, 100]
}
