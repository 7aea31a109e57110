// Says why a request didn't get its preferred time. It looks at the bookings as they are when the
// party's turn comes, before its own trip is booked.
import json { Json }
import ./bookings { Bookings, Slot, Trip }
import ./clock { ClockTime, midnight }
import ./course { Course, Leg, Pass }
import ./left_over { LeftOver }
import ./party { Party }
import ./pilgrimage { Name, Request, RoundMinutes, Wish }

pub type Bottleneck =
  | crowded(Crowding)
  | steps(Steps)
  | another_trip(OtherTrip)
  | no_route
  | no_shared_window
  | companion_absent(Companion)
  | companion_window(Companion)      // The time is in none of this companion's windows.
  | companion_preference(Companion)  // The time was free, but it was this companion's turn.
  | announced                        // A redraft kept its trip, though another time may be free.
  | round_time(RoundTime)            // It got its nearest round time, or the party accepts none.

pub Bottleneck is Json { tag = :member("type") }

// If the party left at `departure`, its `people` would join the `planned` ones on a segment in the
// interval that begins at `from`, and that's more than `limit`. Times are of the request's day.
pub data Crowding {
  route: Name,
  departure: ClockTime,
  segment: Name,
  leg: Leg,
  from: ClockTime,
  until: ClockTime,
  limit: Size,
  planned: Size,
  people: Size,
}

pub data Steps { route: Name, segment: Name }
pub data OtherTrip { route: Name, departure: ClockTime }
pub data Companion { group: Name }
pub data RoundTime { minutes: RoundMinutes }

// What stopped each of some requests.
pub type Reasons = Map<Wish, List<Bottleneck>>

// The slot with the least room sorts first. But one that couldn't take this many people even if it
// were empty comes before any other, since moving other groups wouldn't help there.
fn tightness(bookings: Bookings, people: Size, slot: Slot) -> (Bool, Size) {
  (bookings.limit(slot) >= people, bookings.room(slot))
}

// The pass and the interval that are tightest, of those that have too little room for the party.
fn tightest(bookings: Bookings, party: Party, passes: [Pass], start: Int) -> (Pass, Int)? {
  people = party.people()
  var found: (Pass, Int)? = none, to_beat: (Bool, Size)? = none
  for pass in passes {
    (first, last) = bookings.intervals(pass, start)
    for interval in first..=last {
      slot = Slot { segment: pass.segment, interval }

      // Comparing comes first, since `fits` is slow for a large party in a crowded slot.
      if to_beat is some(least) and tightness(bookings, people, slot) >= least { continue }
      if not bookings.fits(party, people, slot) {
        (found, to_beat) = ((pass, interval), tightness(bookings, people, slot))
      }
    }
  }

  found
}

// Where a party that left at `departure` would be most short of room, on these passes of its route.
fn crowding(
  bookings: Bookings,
  party: Party,
  route: Name,
  passes: [Pass],
  departure: ClockTime,
) -> Crowding? {
  (pass, interval) = try tightest(bookings, party, passes, party.start(departure))
  slot = Slot { segment: pass.segment, interval }
  from = interval * bookings.interval_minutes - midnight(party.day())
  Crowding {
    route,
    departure,
    segment: bookings.segments[pass.segment].name,
    leg: pass.leg,
    from: ClockTime { minutes: from },
    until: ClockTime { minutes: from + bookings.interval_minutes },
    limit: bookings.limit(slot),
    planned: bookings.limit(slot) - bookings.room(slot),
    people: party.people(),
  }
}

// The obstacle that rules out the most of these times, shown at the first of them that it does. A
// time counts against everything that rules it out, so that one obstacle can't hide another.
fn main_bottleneck(
  bookings: Bookings,
  party: Party,
  course: Course,
  times: [ClockTime],
) -> Bottleneck {
  route = course.route
  if party.needs_step_free() and bookings.first_steps(course) is some(segment) {
    return :steps(Steps { route, segment: bookings.segments[segment].name })
  }

  starts = times.map(departure => party.start(departure))
  lost_to_trips = starts.count(start => bookings.is_busy(party, course, start))

  // No segment can rule out more than all of them, so there's no need to count.
  if lost_to_trips == times.size {
    return :another_trip(OtherTrip { route, departure: times[0] })
  }

  var lost_to_segment = Map<Size, Int>(), most = lost_to_trips
  for segment, passes in course.passes.group_by(pass => pass.segment) {
    lost = starts.count(start => not bookings.has_room(party, passes, start))
    lost_to_segment[segment] = lost
    most = max(most, lost)
  }

  worst_passes = course.passes.filter(pass => lost_to_segment[pass.segment] == most)
  for departure in times {
    if lost_to_trips == most and bookings.is_busy(party, course, party.start(departure)) {
      return :another_trip(OtherTrip { route, departure })
    }

    if crowding(bookings, party, route, worst_passes, departure) is some(found) {
      return :crowded(found)
    }
  }

  panic("only a trip that was refused is explained")
}

// Why a party leaves at `departure`, and not at the time that one of its requests prefers. The
// round time that's nearest to that stands in for it.
pub fn why_moved(
  bookings: Bookings,
  party: Party,
  courses: [Course],
  request: Request,
  departure: ClockTime,
  round_to: RoundMinutes,
) -> List<Bottleneck> {
  nearest = request.nearest_round_time(round_to) else panic("it accepts its trip's round time")
  if departure == nearest { return [:round_time(RoundTime { minutes: round_to })] }
  if party.members.first_where(other => not other.request.accepts(nearest.minutes)) is some(other) {
    return [:companion_window(Companion { group: other.group.name })]
  }

  if courses.any(course => bookings.allows(party, course, nearest)) {
    return [:companion_preference(Companion { group: party.lead().group.name })]
  }

  courses.map(course => main_bottleneck(bookings, party, course, [nearest]))
}

fn same_for_all(party: Party, bottlenecks: List<Bottleneck>) -> Reasons {
  Map.of(party.members, member => (member.request.wish(), bottlenecks))
}

pub fn why_unplaced(
  bookings: Bookings,
  left_over: LeftOver,
  party: Party,
  courses: [Course],
  round_to: RoundMinutes,
) -> Reasons {
  if courses.is_empty() { return same_for_all(party, [:no_route]) }
  if left_over.has(party) { return left_over.reasons(party) }
  times = party.times_by_preference(round_to)
  if times.is_empty() {
    return same_for_all(party, [:round_time(RoundTime { minutes: round_to })])
  }

  same_for_all(party, courses.map(course => main_bottleneck(bookings, party, course, times)))
}

// Why an announced trip, whose departure its members all accept, can't be kept.
pub fn why_given_up(bookings: Bookings, left_over: LeftOver, trip: Trip) -> Reasons {
  if left_over.has(trip.party) { return left_over.reasons(trip.party) }
  same_for_all(trip.party, [main_bottleneck(bookings, trip.party, trip.course, [trip.departure])])
}
