// Reads back a draft that was printed as JSON, and works out which requests its trips answered.
import json
import time
import ./clock { ClockTime }
import ./fairness { Inconvenience }
import ./pilgrimage { Name, Wish }
import ./rows { Report, TripRow }

// The earlier bottlenecks and differences play no part in a redraft, so they're left unread.
type PrintedDraft = Report<json.RawJson, json.RawJson>

// Why a file that has the fields of a draft can't be redrafted from.
pub type Flaw = two_trips(Wish) | moved_without_trip(Wish) | no_totals(group: Name)

pub Flaw is Shown {
  fn text(self) -> Text {
    match self {
      :two_trips(wish) => "{describe(wish)} has two trips"
      :moved_without_trip(wish) => "{describe(wish)} is moved to a time at which it has no trip"
      :no_totals(group) => "group \"{group}\" has a trip, but its inconvenience isn't given"
    }
  }
}

fn describe(wish: Wish) -> Text {
  "the request of group \"{wish.group}\" for \"{wish.destination}\" at {wish.preferred} on {wish.day}"
}

pub data AnnouncedTrip {
  wishes: Set<Wish>,  // The requests that it answered.
  people: Size,
  route: Name,
  departure: ClockTime,
  arrival: ClockTime,
  start_back: ClockTime,
  back_in_camp: ClockTime,
}

// A draft whose times have been given out.
pub type Announced {
  internal readonly trips: List<AnnouncedTrip> = [],
  internal readonly totals: Map<Name, Inconvenience>,
  positions: Map<Wish, Size> = Map(),  // Where each request's trip is in `trips`.
}
  // No request has two trips.
  claim every at, trip in @trips {
    every wish in trip.wishes { @positions.get(wish) == at }
  }
  claim every wish, at in @positions { at < @trips.size and @trips[at].wishes.has(wish) }

// The requests that have a trip.
internal fn Announced.wishes(self) -> List<Wish> { @positions.keys() }

internal fn Announced.position_of(self, wish: Wish) -> Size? {
  claim if result is some(at) { at < @trips.size and @trips[at].wishes.has(wish) }
  claim every at, trip in @trips {
    if trip.wishes.has(wish) { result == at }
  }

  @positions.get(wish)
}

internal fn Announced.trip_of(self, wish: Wish) -> read AnnouncedTrip? {
  claim if result is some(trip) { @trips.has(trip) and trip.wishes.has(wish) }
  claim every trip in @trips {
    if trip.wishes.has(wish) { result is some(found) and identical(found, trip) }
  }

  @trips[try @position_of(wish)]
}

// A group's place on the trip that leaves at `departure`.
data Seat { day: time.Date, group: Name, destination: Name, departure: ClockTime }

fn Seat.of(wish: Wish, departure: ClockTime) -> Seat {
  Seat { day: wish.day, group: wish.group, destination: wish.destination, departure }
}

// The request that would have this seat if it hadn't been moved.
fn Seat.on_time(self) -> Wish {
  Wish { day: @day, group: @group, destination: @destination, preferred: @departure }
}

// `moved` has the request that was moved to each seat. It comes before a request that preferred
// that time, which may itself have been moved away.
fn Announced.add(edit self, row: TripRow, moved: Map<Seat, Wish>) fails Flaw {
  var wishes = Set<Wish>()
  for group in row.groups {
    invariant every wish in wishes { not @positions.has(wish) }

    seat = Seat { day: row.day, group, destination: row.destination, departure: row.departure.time }
    wish = moved.get(seat) else seat.on_time()
    if @positions.has(wish) or wishes.has(wish) { fail :two_trips(wish) }
    if not @totals.has(group) { fail :no_totals(group) }
    wishes.add(wish)
  }

  for wish in wishes {
    invariant every other: Wish {
      @positions.get(other)
        == if wishes.has(other) and not _rest.has(other) {
          some(@trips.size)
        } else {
          (old @positions).get(other)
        }
    }

    @positions[wish] = @trips.size
  }

  @trips.push(AnnouncedTrip {
    wishes,
    people: row.people,
    route: row.route,
    departure: row.departure.time,
    arrival: row.arrival.time,
    start_back: row.start_back.time,
    back_in_camp: row.back_in_camp.time,
  })
}

// Reads what `as_json` wrote, for a draft or for a redraft.
pub fn Announced.from_json(source: [u8]) -> Announced fails json.Error | Flaw {
  printed = json.decode_strict<PrintedDraft>(source)
  moves = printed.setbacks.filter_map(row => (row.wish(), try row.moved_to()))
  moved = Map.of(moves, ((wish, departure)) => (Seat.of(wish, departure), wish))

  var announced = Announced { totals: printed.inconvenience }
  for row in printed.trips { announced.add(row, moved) }
  for (wish, departure) in moves {
    if announced.trip_of(wish)?.departure != departure { fail Flaw.moved_without_trip(wish) }
  }

  announced
}
