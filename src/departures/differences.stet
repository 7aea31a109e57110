// Finds whom to tell after a redraft.
import ./announced { Announced }
import ./bookings { Trip }
import ./bottlenecks { Bottleneck, Reasons }
import ./clock { ClockTime }
import ./pilgrimage { Name, Wish }

// What a group is told of its trip.
pub data Placement { departure: ClockTime, route: Name, start_back: ClockTime }

// A request whose placement isn't as announced. A side that has no trip is none.
pub data Difference {
  wish: Wish,
  was: Placement?,
  now: Placement?,
  bottlenecks: List<Bottleneck>,  // What stopped its announced trip, if that was tried.
}

// One of the trips places the request so, or else it's on none of them and has no placement.
spec fn is_placed_as(placement: Placement?, wish: Wish, trips: [Trip]) -> Bool {
  if placement is some(told) {
    any trip in trips {
      trip.party.has_wish(wish)
        and trip.departure == told.departure
        and trip.course.route == told.route
        and trip.departure.minutes + trip.course.start_back == told.start_back.minutes
    }
  } else {
    every trip in trips { not trip.party.has_wish(wish) }
  }
}

spec fn is_true_difference(difference: Difference, announced: Announced, trips: [Trip]) -> Bool {
  difference.was == announced_placement(announced, difference.wish)
    and is_placed_as(difference.now, difference.wish, trips)
    and difference.was != difference.now
}

// Every difference is a real one, and whoever isn't listed can go by what was announced.
pub spec fn tells_who_differs(
  differences: [Difference],
  announced: Announced,
  trips: [Trip],
) -> Bool {
  opaque
  (every difference in differences { is_true_difference(difference, announced, trips) })
    and every wish: Wish {
      (any difference in differences { difference.wish == wish })
        or is_placed_as(announced_placement(announced, wish), wish, trips)
    }
}

// A group that hears nothing does as it was told. That has to be what's planned, or it would walk
// where no room is held for it.
pub spec fn unlisted_go_as_announced(
  differences: [Difference],
  announced: Announced,
  trips: [Trip],
) -> Bool {
  opaque
  every was in announced.trips {
    every wish in was.wishes {
      (any difference in differences { difference.wish == wish }) or any trip in trips {
        trip.party.has_wish(wish)
          and trip.departure == was.departure
          and trip.course.route == was.route
          and trip.departure.minutes + trip.course.start_back == was.start_back.minutes
      }
    }
  }
}

fn announced_placement(announced: Announced, wish: Wish) -> Placement? {
  // The claims on differences call this too, so they wouldn't notice a slip in it.
  claim (result is none) == every was in announced.trips { not was.wishes.has(wish) }
  claim every was in announced.trips {
    if was.wishes.has(wish) {
      result == Placement { departure: was.departure, route: was.route, start_back: was.start_back }
    }
  }

  trip = try announced.trip_of(wish)
  Placement { departure: trip.departure, route: trip.route, start_back: trip.start_back }
}

fn placements(trips: [Trip]) -> Map<Wish, Placement> {
  claim every wish: Wish { is_placed_as(result.get(wish), wish, trips) }

  var placed = Map<Wish, Placement>()
  for at, trip in trips {
    invariant every wish: Wish { is_placed_as(placed.get(wish), wish, trips[..at]) }

    (_, start_back, _) = trip.times()
    placement = Placement { departure: trip.departure, route: trip.course.route, start_back }
    spec before = placed
    for done, member in trip.party.members {
      invariant every wish: Wish {
        if any other in trip.party.members[..done] { other.request.wish() == wish } {
          placed.get(wish) == placement
        } else {
          placed.get(wish) == before.get(wish)
        }
      }

      placed[member.request.wish()] = placement
    }
  }

  placed
}

pub fn find_differences(announced: Announced, trips: [Trip], stopped: Reasons) -> List<Difference> {
  claim tells_who_differs(result, announced, trips)
  claim unlisted_go_as_announced(result, announced, trips)

  placed = placements(trips)
  var differences = List<Difference>()
  wishes = Set.of(announced.wishes() + placed.keys())
  for wish in wishes {
    invariant every difference in differences { is_true_difference(difference, announced, trips) }
    invariant every other: Wish {
      _rest.has(other)
        or announced_placement(announced, other) == placed.get(other)
        or any difference in differences { difference.wish == other }
    }

    (was, now) = (announced_placement(announced, wish), placed.get(wish))
    if was != now {
      differences.push(Difference { wish, was, now, bottlenecks: stopped.get(wish) else [] })
    }
  }

  differences.sort_by(difference => {
    wish = difference.wish
    (wish.day, wish.group[..], wish.preferred.minutes, wish.destination[..])
  })

  differences
}
