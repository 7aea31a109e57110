// Says why a request didn't get its preferred time. It looks at the bookings as they are when the
// party's turn comes, before its own trip is booked.
import json { Json }
import ./bookings { Bookings, Slot }
import ./clock { ClockTime, midnight }
import ./course { Course, Leg, Pass }
import ./party { Party }
import ./pilgrimage { Name }

pub type Bottleneck =
  | crowded(Crowding)
  | steps(Steps)
  | another_trip(OtherTrip)
  | no_route
  | no_shared_window
  | companion_absent(Companion)
  | companion_window(Companion)      // The preferred time is in none of this companion's windows.
  | companion_preference(Companion)  // The time was free, but it was this companion's turn.

pub Bottleneck is Json { tag = :member("type") }

// If the party left at `departure`, its `people` would join the `planned` ones on a segment in the
// interval that begins at `from`, and that's more than `limit`. Times are of the request's day.
pub data Crowding {
  route: Name,
  departure: ClockTime,
  segment: Name,
  leg: Leg,
  from: ClockTime,
  until: ClockTime,
  limit: Size,
  planned: Size,
  people: Size,
}

pub data Steps { route: Name, segment: Name }
pub data OtherTrip { route: Name, departure: ClockTime }
pub data Companion { group: Name }

// What rules out one course at one time. Many are compared, so it holds no names.
type Obstacle = steps(segment: Size) | another_trip | crowded(pass: Pass, interval: Int)

fn Obstacle.segment(self) -> Size? {
  match self {
    :steps(segment) => segment
    :another_trip => none
    :crowded(pass, _) => pass.segment
  }
}

// The slot with the least room for the party. One that couldn't take the party even if it were
// empty comes first, since moving other groups wouldn't help there.
fn tightest_slot(bookings: Bookings, people: Size, course: Course, start: Int) -> Obstacle? {
  var tightest: Obstacle? = none, least = (true, people)
  for pass in course.passes {
    (first, last) = bookings.intervals(pass, start)
    for interval in first..=last {
      slot = Slot { segment: pass.segment, interval }
      room = bookings.room(slot)
      if room >= people { continue }
      rank = (bookings.limit(slot) >= people, room)
      if rank < least { (tightest, least) = (:crowded(pass, interval), rank) }
    }
  }

  tightest
}

fn obstacle(bookings: Bookings, party: Party, course: Course, departure: ClockTime) -> Obstacle {
  if party.needs_step_free() and bookings.first_steps(course) is some(segment) {
    return :steps(segment)
  }

  start = party.start(departure)
  if party.members.any(member => bookings.is_away(member.group.name, course, start)) {
    return :another_trip
  }

  tightest_slot(bookings, party.people(), course, start)
    else panic("only a trip that was refused is explained")
}

// The obstacle that rules out the most of these times, shown at the first of them that it does.
fn main_bottleneck(
  bookings: Bookings,
  party: Party,
  course: Course,
  times: [ClockTime],
) -> Bottleneck {
  by_segment = times.group_by(departure => obstacle(bookings, party, course, departure).segment())
  departure = by_segment.values().max_by(ruled_out => ruled_out.size)?.first()
    else panic("there's a time to explain")
  route = course.route
  match obstacle(bookings, party, course, departure) {
    :steps(segment) => :steps(Steps { route, segment: bookings.segments[segment].name })
    :another_trip => :another_trip(OtherTrip { route, departure })
    :crowded(pass, interval) => {
      slot = Slot { segment: pass.segment, interval }
      from = interval * bookings.interval_minutes - midnight(party.day())
      :crowded(Crowding {
        route,
        departure,
        segment: bookings.segments[pass.segment].name,
        leg: pass.leg,
        from: ClockTime { minutes: from },
        until: ClockTime { minutes: from + bookings.interval_minutes },
        limit: bookings.limit(slot),
        planned: bookings.limit(slot) - bookings.room(slot),
        people: party.people(),
      })
    }
  }
}

// Why a party that's placed isn't leaving at a time that one of its members prefers.
pub fn why_moved(
  bookings: Bookings,
  party: Party,
  courses: [Course],
  preferred: ClockTime,
) -> List<Bottleneck> {
  if party.members.first_where(other => not other.request.accepts(preferred.minutes))
      is some(other) {
    return [:companion_window(Companion { group: other.group.name })]
  }

  if courses.any(course => bookings.allows(party, course, preferred)) {
    return [:companion_preference(Companion { group: party.lead().group.name })]
  }

  courses.map(course => main_bottleneck(bookings, party, course, [preferred]))
}

pub fn why_unplaced(bookings: Bookings, party: Party, courses: [Course]) -> List<Bottleneck> {
  if courses.is_empty() { return [:no_route] }
  if not party.absent.is_empty() {
    return party.absent.map(group => Bottleneck.companion_absent(Companion { group }))
  }

  times = party.times_by_preference()
  if times.is_empty() { return [:no_shared_window] }
  courses.map(course => main_bottleneck(bookings, party, course, times))
}
