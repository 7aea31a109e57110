// Chooses which of their visits to a place companions make together, and which requests are left
// over. left_over.stet says what becomes of those.
import time
import ./pilgrimage { Group, Name, Pilgrimage, Request }

// The visits of one named party to one place on one day.
pub data Outing { party: Name, day: time.Date, destination: Name }

pub fn Outing.of(party: Name, request: Request) -> Outing {
  Outing { party, day: request.day, destination: request.destination }
}

// Some of an outing's requests, with a list for each companion in the order of their party's names.
pub type ByCompanion = List<List<Request>>

// One request from each companion, with a time that suits them all. `minutes_moved` is the least
// that they could be moved in total.
data Meeting { requests: List<Request>, minutes_moved: Int }

// A group's visits to one place on one day all prefer different times, so this never ties.
fn visit_order(request: Request) -> Int { request.preferred.minutes }

fn distance(request: Request, minute: Int) -> Int { (request.preferred.minutes - minute).abs() }

// Of one group's requests that accept a time, the one whose preferred time is nearest to it.
fn nearest(own: [Request], minute: Int) -> read Request? {
  at = try own.find_min_by(ask => (not ask.accepts(minute), distance(ask, minute)))
  if own[at].accepts(minute) { own[at] } else { none }
}

fn minutes_moved_to(minute: Int, asks: [List<Request>]) -> Int? {
  var total = 0
  for own in asks { total += distance(try nearest(own, minute), minute) }
  total
}

// The meeting that moves the companions least, or the earliest of several. `asks` has a list of
// requests for each companion.
fn closest_meeting(asks: [List<Request>]) -> Meeting? {
  // A total of distances is least at a preferred time, unless a window's end cuts it short.
  var minutes = List<Int>()
  for own in asks {
    for ask in own {
      minutes.push(ask.preferred.minutes)
      for window in ask.windows { minutes.extend([window.from.minutes, window.to.minutes]) }
    }
  }

  offers = Set.of(minutes).filter_map(minute => (try minutes_moved_to(minute, asks), minute))
  (minutes_moved, minute) = try offers.min()
  Meeting { requests: asks.filter_map(own => nearest(own, minute)), minutes_moved }
}

// Pairs first with first, second with second and so on, wherever those share a time.
fn meetings_in_order(asks: [List<Request>]) -> List<Meeting> {
  fewest = asks.map(own => own.size).min() else return []
  var meetings = List<Meeting>()
  for number in 0..fewest {
    if closest_meeting(asks.map(own => copy own[number..=number])) is some(meeting) {
      meetings.push(meeting)
    }
  }

  meetings
}

// One way to pair an outing's requests.
data Arrangement { meetings: List<Meeting>, left_over: ByCompanion }

// Adds the closest meeting of the requests that are left, until they have no time in common.
fn completed(take meetings: List<Meeting>, take asks: ByCompanion) -> Arrangement {
  var done = 0
  loop {
    if done == meetings.size { meetings.push(closest_meeting(asks) else break) }
    for at, request in meetings[done].requests {
      asks[at].remove(asks[at].find(request) else panic("a request is only paired once"))
    }

    done += 1
  }

  Arrangement { meetings, left_over: asks }
}

fn Arrangement.rank(self) -> (Int, Int) {
  (-@meetings.size, @meetings.sum(meeting => meeting.minutes_moved))
}

// Pairing in order goes astray if a companion skips a visit, and pairing the closest first can use
// up a request that another visit needs. So this tries both.
fn best_arrangement(take asks: ByCompanion) -> Arrangement {
  closest_first = completed([], asks)
  if closest_first.meetings.is_empty() { return closest_first }  // No time suits them all.
  in_order = completed(meetings_in_order(asks), asks)
  if closest_first.rank() < in_order.rank() { closest_first } else { in_order }
}

fn names_by_party(groups: [Group]) -> Map<Name, List<Name>> {
  var names = Map<Name, List<Name>>()
  for group in groups {
    names.get_or_insert(group.party else continue, []).push(group.name)
  }

  names
}

fn by_outing(requests: [Request], names: Map<Name, List<Name>>) -> Map<Outing, ByCompanion> {
  var places = Map<Name, (Name, Size)>()  // Each group's party, and its position there.
  for party, companions in names {
    for at, group in companions { places[group] = (party, at) }
  }

  var outings = Map<Outing, ByCompanion>()
  for request in requests {
    (party, at) = places.get(request.group) else continue
    outing = Outing.of(party, request)
    outings.get_or_insert_by(outing, () => List.filled(names[party].size, []))[at].push(request)
  }

  outings
}

// Each request of a group that has companions is either shared or left over.
pub type Pairing {
  pub readonly names: Map<Name, List<Name>>,  // Each party's groups, in the order of the input.
  shared: Map<Name, List<Request>> = Map(),  // Each group's, in the order of their meetings.
  pub readonly left_over: List<(Outing, ByCompanion)> = [],  // Only the outings that have any.
}

pub fn Pairing.new(pilgrimage: Pilgrimage) -> Pairing {
  var pairing = Pairing { names: names_by_party(pilgrimage.groups) }
  for outing, asks in by_outing(pilgrimage.requests, pairing.names) {
    Arrangement { meetings, left_over } =
      best_arrangement(asks.map(own => own.sorted_by(visit_order)))
    for meeting in take meetings {
      for request in take meeting.requests {
        pairing.shared.get_or_insert(request.group, []).push(request)
      }
    }

    if left_over.any(own => not own.is_empty()) { pairing.left_over.push((outing, left_over)) }
  }

  pairing
}

// Lines up a group's requests for one place on one day, so that each is at the same position as the
// companions' that it goes with. The shared visits come first, and then the rest in order of time.
pub fn Pairing.line_up(self, group: Name, repeats: [Request]) -> List<Request> {
  claim is_permutation(result, repeats)

  var first = List<Request>(), rest = repeats.sorted_by(visit_order)
  for request in @shared.get(group) else [] {
    invariant is_permutation(first + rest, repeats)

    if rest.find(request) is some(at) { first.push(rest.remove(at)) }
  }

  first + rest
}
