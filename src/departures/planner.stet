// Drafts a timetable. Parties take turns, and each gets the best time that's still free. A trip
// that has been granted is never moved.
import ./bookings { Bookings, Trip, has_no_clash, keeps_to_limits, suits }
import ./clock { ClockTime }
import ./course { Course, Way, ways_by_ends }
import ./mistakes { Mistake, refuse_mistakes }
import ./party { Party, form_parties }
import ./pilgrimage { Name, Pilgrimage }

pub data Timetable {
  trips: List<Trip>,  // In the order in which they were granted.
}

fn courses_for(party: Party, ways: Map<(Name, Name), List<Way>>) -> List<Course> {
  approved = ways.get((party.camp(), party.destination())) else return []
  approved.map(way => way.follow(party.speed(), party.stay_minutes()))
}

// The time matters more than the route, so every route is tried before the party is moved.
fn best_trip(bookings: Bookings, party: Party, courses: [Course]) -> Trip? {
  claim if result is some(trip) {
    identical(trip.party, party) and bookings.allows(party, trip.course, trip.departure)
  }

  for departure in party.times_by_preference() {
    for course in courses {
      if bookings.allows(party, course, departure) { return Trip { party, course, departure } }
    }
  }

  none
}

pub fn Timetable.draft(pilgrimage: Pilgrimage) -> Timetable fails Mistake {
  claim if succeeds {
    keeps_to_limits(result.trips, pilgrimage.segments, pilgrimage.interval_minutes)
  }

  claim if succeeds {
    every trip in result.trips {
      suits(trip.party, trip.course, trip.departure.minutes, pilgrimage.segments)
    }
  }

  claim if succeeds { has_no_clash(result.trips) }

  refuse_mistakes(pilgrimage)
  ways = ways_by_ends(pilgrimage)
  var bookings = Bookings.new(pilgrimage.segments, pilgrimage.interval_minutes)
  for party in form_parties(pilgrimage).sorted_by(party => party.day()) {
    if best_trip(bookings, party, courses_for(party, ways)) is some(trip) { bookings.book(trip) }
  }

  Timetable { trips: bookings.trips }
}
