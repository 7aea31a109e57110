// Drafts a timetable. Parties take turns, and each gets the best time that's still free. A trip
// that has been granted is never moved.
import ./bookings { Bookings, Trip, has_no_clash, keeps_to_limits, suits }
import ./bottlenecks { Bottleneck, why_moved, why_unplaced }
import ./clock { ClockTime }
import ./course { Course, Way, has_ways_of, is_along, is_way_of, routes_between, ways_by_ends }
import ./fairness { Inconvenience, Tally }
import ./mistakes { Mistake, is_sound, refuse_mistakes }
import ./party { Party, form_parties, is_accounted_for, is_as_supplied }
import ./pilgrimage { Amount, Name, Pilgrimage, PositiveAmount, Request, Route, Segment }

pub data Timetable {
  trips: List<Trip>,  // In the order in which they were granted.
  setbacks: List<Setback>,  // One for each request that didn't get its preferred time.
  inconvenience: Map<Name, Inconvenience>,  // Each group's total, after the last day.
}

pub data Setback {
  request: Request,
  departure: ClockTime?,     // It's none if the request is unplaced.
  bottlenecks: Bottlenecks,  // If the routes were at fault, there's one for each.
}

pub type Bottlenecks = List<Bottleneck> where it.size > 0

// The supplied routes from the party's camp to its destination, in the planners' order.
spec fn routes_for(party: Party, pilgrimage: Pilgrimage) -> [Route] {
  lead = party.members[0]
  routes_between(pilgrimage.routes, lead.group.camp, lead.request.destination)
}

// The course is the party's walk along the whole of a route, out and back.
spec fn is_course_of(course: Course, party: Party, route: Route, segments: [Segment]) -> Bool {
  opaque
  any way: Way {
    any speed: PositiveAmount {
      any stay: Amount {
        is_way_of(way, route, segments)
          and party.has_speed(speed)
          and party.has_stay(stay)
          and is_along(course, way, speed, stay)
      }
    }
  }
}

spec fn are_courses_of(courses: [Course], party: Party, pilgrimage: Pilgrimage) -> Bool {
  routes = routes_for(party, pilgrimage)
  courses.size == routes.size
    and every i, course in courses { is_course_of(course, party, routes[i], pilgrimage.segments) }
}

spec fn takes_approved_route(trip: Trip, pilgrimage: Pilgrimage) -> Bool {
  any route in routes_for(trip.party, pilgrimage) {
    is_course_of(trip.course, trip.party, route, pilgrimage.segments)
  }
}

fn courses_for(party: Party, ways: Map<(Name, Name), List<Way>>) -> List<Course> {
  claim every pilgrimage: Pilgrimage {
    if has_ways_of(ways, pilgrimage.routes, pilgrimage.segments) {
      are_courses_of(result, party, pilgrimage)
    }
  }

  approved = ways.get((party.camp(), party.destination())) else return []
  approved.map(way => way.follow(party.speed(), party.stay_minutes()))
}

// The time matters more than the route, so every route is tried before the party is moved.
fn best_trip(bookings: Bookings, party: Party, courses: [Course]) -> Trip? {
  claim if result is some(trip) {
    identical(trip.party, party)
      and courses.has(trip.course)
      and bookings.allows(party, trip.course, trip.departure)
  }

  // If any trip is allowed, the party gets one, and it's at least as near to the preferred time.
  claim every departure: ClockTime {
    every course in courses {
      if bookings.allows(party, course, departure) {
        result is some(trip) and party.distance(trip.departure) <= party.distance(departure)
      }
    }
  }

  times = party.times_by_preference()
  for at, departure in times {
    invariant every i in 0..at {
      every course in courses { not bookings.allows(party, course, times[i]) }
    }

    for course in courses {
      if bookings.allows(party, course, departure) { return Trip { party, course, departure } }
    }
  }

  none
}

fn setbacks_of(
  bookings: Bookings,
  party: Party,
  courses: [Course],
  departure: ClockTime?,
) -> List<Setback> {
  requests = party.members.map(member => member.request)
  if departure is none {
    bottlenecks = why_unplaced(bookings, party, courses)
    return requests.map(request => Setback { request, departure, bottlenecks })
  }

  requests.filter(request => request.preferred != departure).map(request => {
    Setback {
      request,
      departure,
      bottlenecks: why_moved(bookings, party, courses, request.preferred),
    }
  })
}

pub fn Timetable.draft(pilgrimage: Pilgrimage) -> Timetable fails Mistake {
  // Only a mistake stops the draft, and every mistake does.
  claim succeeds == is_sound(pilgrimage)

  claim if succeeds {
    keeps_to_limits(result.trips, pilgrimage.segments, pilgrimage.interval_minutes)
  }

  claim if succeeds {
    every trip in result.trips {
      suits(trip.party, trip.course, trip.departure.minutes, pilgrimage.segments)
    }
  }

  claim if succeeds { has_no_clash(result.trips) }

  // The parties that those rules judge are made of the supplied groups and requests.
  claim if succeeds {
    every trip in result.trips { is_as_supplied(trip.party, pilgrimage) }
  }

  // The courses that those rules judge are the supplied routes, walked from end to end.
  claim if succeeds {
    every trip in result.trips { takes_approved_route(trip, pilgrimage) }
  }

  // Companions go together or not at all.
  claim if succeeds {
    every trip in result.trips {
      trip.party.absent.is_empty() and is_accounted_for(trip.party, pilgrimage.groups)
    }
  }

  refuse_mistakes(pilgrimage)
  ways = ways_by_ends(pilgrimage)
  var bookings = Bookings.new(pilgrimage.segments, pilgrimage.interval_minutes)
  var tally = Tally.new(pilgrimage.groups), setbacks = List<Setback>()
  parties_by_day = form_parties(pilgrimage).group_by(party => party.day())
  for day in parties_by_day.keys().sorted() {
    invariant every trip in bookings.trips {
      is_accounted_for(trip.party, pilgrimage.groups)
        and is_as_supplied(trip.party, pilgrimage)
        and takes_approved_route(trip, pilgrimage)
    }

    // The order is settled before the day begins, so only earlier days count toward it.
    turns = tally.turn_order(parties_by_day[day])
    prove every party in parties_by_day[day] {
      is_accounted_for(party, pilgrimage.groups) and is_as_supplied(party, pilgrimage)
    }

    prove every party in turns {
      is_accounted_for(party, pilgrimage.groups) and is_as_supplied(party, pilgrimage)
    }

    for party in turns {
      invariant every trip in bookings.trips {
        is_accounted_for(trip.party, pilgrimage.groups)
          and is_as_supplied(trip.party, pilgrimage)
          and takes_approved_route(trip, pilgrimage)
      }

      courses = courses_for(party, ways)
      best = best_trip(bookings, party, courses)
      setbacks.append(setbacks_of(bookings, party, courses, best?.departure))
      for member in party.members { tally.record(member.request, best?.departure) }
      if best is some(trip) { bookings.book(trip) }
    }
  }

  Timetable { trips: bookings.trips, setbacks, inconvenience: tally.by_group }
}
