import ./course { ways_by_ends }
import ./pilgrimage { Amount, PositiveAmount }
import ./samples { at, group, may, over_the_bridge, parties_of, request }

// Sixty people cross the bridge, which takes ten minutes each way.
fn trip(departure: Str, stay_minutes: Amount = 120) -> Trip {
  p = over_the_bridge([group("Amal")], [request("Amal", from: "03:00", to: "23:00")])
  course = ways_by_ends(p)[("North", "Shrine")][0].follow(50, 0, stay_minutes)
  Trip { party: parties_of(p)[0], course, departure: at(departure) }
}

fn booked(take first: Trip) -> Bookings {
  var bookings = Bookings.new(over_the_bridge([], []).segments, 10)
  if bookings.allows_trip(first) {
    bookings.book(first)
  } else {
    panic("the first trip is allowed")
  }

  bookings
}

// Whether another group of this size could cross.
fn Bookings.takes(self, people: PositiveAmount, departure: Str, day: Int = 16) -> Bool {
  party = parties_of(over_the_bridge([group("Badr", people)], [request("Badr")]))[0]
  @has_room(party, trip(departure).course.passes, midnight(may(day)) + at(departure).minutes)
}

test "a segment can be filled to its limit, and no further" {
  bookings = booked(trip("06:00"))
  expect bookings.takes(40, "06:00") and not bookings.takes(41, "06:00")
  expect bookings.takes(100, "06:10") and not bookings.takes(101, "06:10")
}

test "one minute in an interval counts" {
  bookings = booked(trip("06:00"))
  expect bookings.takes(60, "05:50") and not bookings.takes(60, "05:51")
  expect not bookings.takes(60, "06:09")
}

test "the way back takes room, and needs it" {
  bookings = booked(trip("06:00"))
  expect not bookings.takes(60, "08:10")
  expect not bookings.takes(60, "03:50")
}

test "a trip that comes back after midnight takes the next day's room" {
  expect not booked(trip("23:00")).takes(60, "01:10", day: 17)
}

test "people who go out and back in one interval are counted once" {
  // They cross from 06:05 to 06:15, and back from 06:15 to 06:25.
  slot = Slot { segment: 0, interval: (midnight(may(16)) + at("06:10").minutes) / 10 }
  expect booked(trip("06:05", stay_minutes: 0)).room(slot) == 40
}

fn Bookings.allows_trip(self, trip: Trip) -> Bool {
  @allows(trip.party, trip.course, trip.departure)
}

test "a trip is refused outside its window, up steps, or without a companion" {
  bookings = Bookings.new(over_the_bridge([], []).segments, 10)
  var changed = trip("03:00")
  expect bookings.allows_trip(changed)
  match each(0..3) {
    0 => changed.departure = at("02:59")
    1 => changed.party.members[0].group.needs_step_free = true
    else => changed.party.absent = ["Badr"]
  }

  expect not bookings.allows_trip(changed)
}

test "a group has to be back before it leaves again" {
  bookings = booked(trip("06:00"))  // It's back at 08:20.
  expect not bookings.allows_trip(trip("07:00")) and not bookings.allows_trip(trip("05:00"))
  expect bookings.allows_trip(trip("08:20")) and bookings.allows_trip(trip("03:40"))
}
