// Chooses which of their visits companions make together, if they ask for one place more than once
// in a day.
import ./pilgrimage { Group, Name, Request }

// One request from each companion, with a time that suits them all. `minutes_moved` is the least
// that they could be moved in total.
data Meeting { requests: List<Request>, minutes_moved: Int }

// A group's visits to one place on one day all prefer different times, so this never ties.
fn visit_order(request: Request) -> Int { request.preferred.minutes }

fn distance(request: Request, minute: Int) -> Int { (request.preferred.minutes - minute).abs() }

// Of one group's requests that accept a time, the one whose preferred time is nearest to it.
fn nearest(own: [Request], minute: Int) -> read Request? {
  at = try own.find_min_by(ask => (not ask.accepts(minute), distance(ask, minute)))
  if own[at].accepts(minute) { own[at] } else { none }
}

fn minutes_moved_to(minute: Int, asks: [List<Request>]) -> Int? {
  var total = 0
  for own in asks { total += distance(try nearest(own, minute), minute) }
  total
}

// The meeting that moves the companions least, or the earliest of several. `asks` has a list of
// requests for each companion.
fn closest_meeting(asks: [List<Request>]) -> Meeting? {
  // A total of distances is least at a preferred time, unless a window's end cuts it short.
  var minutes = List<Int>()
  for own in asks {
    for ask in own {
      minutes.push(ask.preferred.minutes)
      for window in ask.windows { minutes.extend([window.from.minutes, window.to.minutes]) }
    }
  }

  offers = Set.of(minutes).filter_map(minute => (try minutes_moved_to(minute, asks), minute))
  (minutes_moved, minute) = try offers.min()
  Meeting { requests: asks.filter_map(own => nearest(own, minute)), minutes_moved }
}

// Pairs first with first, second with second and so on, wherever those share a time.
fn meetings_in_order(asks: [List<Request>]) -> List<Meeting> {
  fewest = asks.map(own => own.size).min() else return []
  var meetings = List<Meeting>()
  for number in 0..fewest {
    if closest_meeting(asks.map(own => copy own[number..=number])) is some(meeting) {
      meetings.push(meeting)
    }
  }

  meetings
}

// Adds the closest meeting of the requests that are left, until they have no time in common.
fn completed(take meetings: List<Meeting>, take asks: List<List<Request>>) -> List<Meeting> {
  var done = 0
  loop {
    if done == meetings.size { meetings.push(closest_meeting(asks) else return meetings) }
    for at, request in meetings[done].requests {
      asks[at].remove(asks[at].find(request) else panic("a request is only paired once"))
    }

    done += 1
  }
}

fn rank(meetings: [Meeting]) -> (Int, Int) {
  (-meetings.size, meetings.sum(meeting => meeting.minutes_moved))
}

// Pairing in order goes astray if a companion skips a visit, and pairing the closest first can use
// up a request that another visit needs. So this tries both.
fn best_meetings(asks: [List<Request>]) -> List<Meeting> {
  in_order = completed(meetings_in_order(asks), asks)
  closest_first = completed([], asks)
  if rank(closest_first) < rank(in_order) { closest_first } else { in_order }
}

// For each group of one company, the requests that have met with all of its companions'.
pub type Pairing { shared: Map<Name, List<Request>> }

pub fn Pairing.new(company: [Group], requests_by_group: Map<Name, List<Request>>) -> Pairing {
  var shared = Map<Name, List<Request>>()
  if company.size < 2 { return Pairing { shared } }
  by_place = company.map(group => {
    requests = requests_by_group.get(group.name) else []
    requests.sorted_by(visit_order).group_by(ask => (ask.day, ask.destination))
  })

  for place, _ in by_place[0] {
    for meeting in best_meetings(by_place.map(own => own.get(place) else [])) {
      for request in meeting.requests { shared.get_or_insert(request.group, []).push(request) }
    }
  }

  Pairing { shared }
}

// Lines up a group's requests for one place on one day, so that each is at the same position as the
// companions' that it goes with. The shared visits come first, and then the rest in order of time.
pub fn Pairing.line_up(self, group: Name, repeats: [Request]) -> List<Request> {
  claim is_permutation(result, repeats)

  var first = List<Request>(), rest = repeats.sorted_by(visit_order)
  for request in @shared.get(group) else [] {
    invariant is_permutation(first + rest, repeats)

    if rest.find(request) is some(at) { first.push(rest.remove(at)) }
  }

  first + rest
}
