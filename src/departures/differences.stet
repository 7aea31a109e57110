// Finds whom to tell after a redraft.
import ./announced { Announced }
import ./bookings { Trip }
import ./bottlenecks { Bottleneck }
import ./clock { ClockTime }
import ./pilgrimage { Name, Wish }

// What a group is told of its trip.
pub data Placement { departure: ClockTime, route: Name }

// A request whose departure or route isn't as announced. A side that has no trip is none.
pub data Difference {
  wish: Wish,
  was: Placement?,
  now: Placement?,
  bottlenecks: List<Bottleneck>,  // What stopped its announced trip, if that was tried.
}

fn announced_placement(announced: Announced, wish: Wish) -> Placement? {
  trip = try announced.trip_of(wish)
  Placement { departure: trip.departure, route: trip.route }
}

fn placements(trips: [Trip]) -> Map<Wish, Placement> {
  var placed = Map<Wish, Placement>()
  for trip in trips {
    for member in trip.party.members {
      placed[member.request.wish()] = Placement {
        departure: trip.departure,
        route: trip.course.route,
      }
    }
  }

  placed
}

pub fn find_differences(
  announced: Announced,
  trips: [Trip],
  stopped: Map<Wish, List<Bottleneck>>,
) -> List<Difference> {
  placed = placements(trips)
  var differences = List<Difference>()
  for wish in Set.of(announced.wishes() + placed.keys()) {
    (was, now) = (announced_placement(announced, wish), placed.get(wish))
    if was != now {
      differences.push(Difference { wish, was, now, bottlenecks: stopped.get(wish) else [] })
    }
  }

  differences.sort_by(difference => {
    wish = difference.wish
    (wish.day, wish.group[..], wish.preferred.minutes, wish.destination[..])
  })

  differences
}
