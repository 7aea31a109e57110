// Compares whole timetables with a slow, plain model, which calls none of the library's logic.
import ./announced { Announced }
import ./bookings { Trip }
import ./bottlenecks { Bottleneck, Companion, Crowding, OtherTrip, RoundTime, Steps }
import ./clock { ClockTime }
import ./course { Leg }
import ./differences { Difference, Placement }
import ./pilgrimage { Group, Pilgrimage, Request, Route, Segment, Wish }
import ./planner { Timetable }
import ./random_samples { random_pilgrimage, with_changes, with_leavers }
import ./report { as_json }
import ./samples { may }

fn clock(minutes: Int) -> ClockTime { ClockTime { minutes } }

data Footfall { segment: Text, interval: Int, leg: Leg }

// Times are minutes since the end of April. The footfalls follow the route, and then the clock.
data Walk {
  groups: List<Text>,
  people: Int,
  from: Int,
  arrival: Int,
  start_back: Int,
  until: Int,
  footfalls: List<Footfall>,
}

// `setbacks` counts those of the timetable that have been accounted for.
data Model {
  p: Pilgrimage,
  walks: List<Walk> = [],
  setbacks: Int = 0,
  totals: Map<Text, (Int, Int)>,
  kept: Map<Request, Int> = Map(),  // The minute at which each request's kept trip leaves.
  stopped: Map<Wish, List<Bottleneck>> = Map(),
}

fn Model.new(p: Pilgrimage) -> Model {
  Model {
    p,
    totals: Map.of(
      p.groups,
      g => (g.name, (Int(g.earlier_missed_trips), Int(g.earlier_minutes_moved))),
    ),
  }
}

fn Model.group(self, name: Str) -> Group {
  @p.groups.first_where(group => group.name == name) else panic("the group exists")
}

fn Model.segment(self, name: Str) -> Segment {
  @p.segments.first_where(segment => segment.name == name) else panic("the segment exists")
}

fn Model.companions(self, name: Str) -> List<Group> {
  party = @group(name).party
  @p.groups.filter(other => other.name == name or (party is not none and other.party == party))
}

// A group's requests for one place on one day, from its first visit to its last.
fn Model.visits(self, name: Str, day: Int, destination: Str) -> List<Request> {
  visits = @p.requests.filter(request => {
    request.group == name and request.day == may(day) and request.destination == destination
  })

  visits.sorted_by(request => request.preferred.minutes)
}

// The least that these requests could be moved in total, and the earliest time that does it.
fn compromise(requests: [Request]) -> (Int, Int)? {
  acceptable_minutes(requests)
    .map(minute => (requests.sum(request => (request.preferred.minutes - minute).abs()), minute))
    .min()
}

// Every way to take one request from each list.
fn combinations(lists: [List<Request>]) -> List<List<Request>> {
  var found: List<List<Request>> = [[]]
  for list in lists {
    found = found.flat_map(before => list.map(request => before + [request]))
  }

  found
}

// The companions' requests that go together, and those of each companion that are left.
data Matches { shared: List<List<Request>> = [], left: List<List<Request>> }

fn Matches.join(edit self, requests: List<Request>) {
  for at, request in requests {
    @left[at].remove(@left[at].find(request) else panic("it's still left"))
  }

  @shared.push(requests)
}

fn Matches.join_closest(edit self) {
  loop {
    possible = combinations(@left).filter(requests => compromise(requests) is not none)
    @join(possible.min_by(requests => compromise(requests) else (0, 0)) else return)
  }
}

fn Matches.score(self) -> (Int, Int) {
  (@shared.size, -@shared.sum(requests => compromise(requests)?.0 else panic("they share a time")))
}

// The requests of a group and its companions for one place on one day, visit by visit.
fn Model.outings(self, name: Str, day: Int, destination: Str) -> List<List<Request>> {
  asked = @companions(name).map(other => @visits(other.name, day, destination))
  most = asked.map(own => own.size).max() else panic("it's among its companions")
  var in_order = Matches { left: asked }, closest = Matches { left: asked }
  for number in 0..most {
    requests = asked.filter_map(own => own.get(number))
    if requests.size == asked.size and compromise(requests) is not none { in_order.join(requests) }
  }

  in_order.join_closest()
  closest.join_closest()
  best = if closest.score() > in_order.score() { closest } else { in_order }
  left = List.filled_by(most - best.shared.size, i => best.left.filter_map(own => own.get(i)))
  best.shared + left
}

fn Model.rank(self, name: Text) -> (Int, Int) { (-@totals[name].0, -@totals[name].1) }

// The day's parties, in the order in which they choose. Each is the requests that go together, and
// begins with the one whose preferred time it aims for.
fn Model.queue(self, day: Int) -> List<List<Request>> {
  var parties = List<List<Request>>()
  for group in @p.groups {
    for destination in ["Shrine", "Well"] {
      for outing in @outings(group.name, day, destination) {
        requests = outing.sorted_by(request => (@rank(request.group), request.group[..]))
        if requests[0].group == group.name { parties.push(requests) }
      }
    }
  }

  parties.sorted_by(requests => {
    lead = requests[0]
    choices = @round_times(requests).size
    (@rank(lead.group), choices, lead.group[..], lead.preferred.minutes, lead.destination[..])
  })
}

fn is_acceptable(requests: [Request], minute: Int) -> Bool {
  requests.all(request => request.windows.any(w => w.from.minutes <= minute <= w.to.minutes))
}

// From the best to the worst.
fn acceptable_minutes(requests: [Request]) -> List<Int> {
  var minutes = List<Int>()
  for distance in 0..100 {
    for minute in [
      requests[0].preferred.minutes - distance,
      requests[0].preferred.minutes + distance,
    ] {
      if is_acceptable(requests, minute) { minutes.push_unique(minute) }
    }
  }

  minutes
}

// From the best to the worst.
fn Model.round_times(self, requests: [Request]) -> List<Int> {
  acceptable_minutes(requests).filter(minute => minute % @p.round_to_minutes == 0)
}

fn Model.rounding(self) -> Bottleneck { :round_time(RoundTime { minutes: @p.round_to_minutes }) }

// Moves the party a minute at a time, and notes each segment that any of its column sets foot on.
fn Model.walk(self, requests: [Request], route: Route, minute: Int) -> Walk {
  groups = requests.map(request => @group(request.group))
  speed = groups.map(group => group.meters_per_minute).min() else panic("there's a group")
  stay = requests.map(request => request.stay_minutes).max() else panic("there's a request")
  column = groups.sum(group => group.column_meters)
  from = requests[0].day.day * 1440 + minute
  var now = from, arrival = from, footfalls = List<Footfall>()
  for leg in Leg.all {
    if leg == :back { (arrival, now) = (now, now + stay) }
    names = if leg == :out { route.out } else { route.back else route.out.reversed() }
    lengths = names.map(name => Int(@segment(name).meters))
    var head = 0, trodden = names.map(_ => List<Int>())
    while head - column < lengths.sum() {
      for at, length in lengths {
        entrance = lengths[..at].sum()
        if entrance < head + speed and head - column < entrance + length {
          trodden[at].push(now / @p.interval_minutes)
        }
      }

      head += speed
      now += 1
    }

    for at, segment in names {
      for interval in trodden[at] { footfalls.push_unique(Footfall { segment, interval, leg }) }
    }
  }

  people = groups.sum(group => group.people)
  Walk {
    groups: groups.map(group => group.name),
    people,
    from,
    arrival,
    start_back: arrival + stay,
    until: now,
    footfalls,
  }
}

// The people who'd be on a segment in an interval, if these groups joined those who are planned.
fn Model.headcount(self, at: Footfall, joining: [Text] = []) -> Int {
  there = @walks.filter(walk => {
    walk.footfalls.any(f => f.segment == at.segment and f.interval == at.interval)
  })

  @p.groups
    .filter(group => joining.has(group.name) or there.any(walk => walk.groups.has(group.name)))
    .sum(group => group.people)
}

fn Model.limit(self, at: Footfall) -> Int {
  segment = @segment(at.segment)
  var limit = Int(segment.limit)
  for now in at.interval * @p.interval_minutes..(at.interval + 1) * @p.interval_minutes {
    for rule in segment.restrictions {
      if rule.from.minutes <= now - rule.day.day * 1440 < rule.until.minutes {
        limit = min(limit, rule.limit)
      }
    }
  }

  limit
}

// All that stops a party from leaving by a route at some minute. The one to name comes first.
fn Model.obstacles(self, requests: [Request], route: Route, minute: Int) -> List<Bottleneck> {
  walk = @walk(requests, route, minute)
  if walk.groups.any(name => @group(name).needs_step_free)
      and walk.footfalls.first_where(at => not @segment(at.segment).step_free) is some(at) {
    return [:steps(Steps { route: route.name, segment: at.segment })]
  }

  var found = List<Bottleneck>()
  is_away = @walks.any(other => {
    other.groups.has(walk.groups[0]) and other.from < walk.until and walk.from < other.until
  })

  if is_away {
    found.push(:another_trip(OtherTrip { route: route.name, departure: clock(minute) }))
  }

  overfilled = walk.footfalls.filter(at => @headcount(at, walk.groups) > @limit(at))
  for at in overfilled.sorted_by(at => (walk.people <= @limit(at), @limit(at) - @headcount(at))) {
    from = at.interval * @p.interval_minutes - requests[0].day.day * 1440
    found.push(:crowded(Crowding {
      route: route.name,
      departure: clock(minute),
      segment: at.segment,
      leg: at.leg,
      from: clock(from),
      until: clock(from + @p.interval_minutes),
      limit: @limit(at),
      planned: @headcount(at),
      people: walk.people,
    }))
  }

  found
}

fn Model.routes(self, request: Request) -> List<Route> {
  camp = @group(request.group).camp
  @p.routes.filter(route => route.camp == camp and route.destination == request.destination)
}

fn Model.best(self, requests: [Request]) -> (Int, Route)? {
  if requests.size < @companions(requests[0].group).size { return none }
  for minute in @round_times(requests) {
    for route in @routes(requests[0]) {
      if @obstacles(requests, route, minute).is_empty() { return (minute, route) }
    }
  }

  none
}

fn Model.why_moved(self, requests: [Request], request: Request, granted: Int) -> List<Bottleneck> {
  nearest = @round_times([request])[0]
  if granted == nearest { return [@rounding()] }
  for other in requests {
    if not is_acceptable([other], nearest) {
      return [:companion_window(Companion { group: other.group })]
    }
  }

  routes = @routes(requests[0])
  obstacles = routes.filter_map(route => @obstacles(requests, route, nearest).first())
  if obstacles.size == routes.size { return obstacles }
  [:companion_preference(Companion { group: requests[0].group })]
}

fn segment_in(bottleneck: Bottleneck) -> Text {
  match bottleneck {
    :crowded(found) => found.segment
    :steps(found) => found.segment
    else => ""
  }
}

fn Model.is_left_over(self, requests: [Request]) -> Bool {
  requests.size < @companions(requests[0].group).size or acceptable_minutes(requests).is_empty()
}

// Whether its group's companions asked for different numbers of such visits.
fn Model.is_uneven(self, ask: Request) -> Bool {
  visits = @companions(ask.group).map(group => @visits(group.name, ask.day.day, ask.destination))
  visits.any(own => own.size != visits[0].size)
}

fn Model.why_left_over(self, ask: Request) -> List<Bottleneck> {
  names = @companions(ask.group).map(group => group.name)
  left = @outings(ask.group, ask.day.day, ask.destination)
    .filter(requests => @is_left_over(requests))
    .flat_map(requests => requests)
  missing = names.filter(name => {
    not left.any(other => other.group == name and not acceptable_minutes([ask, other]).is_empty())
  })

  if not @is_uneven(ask) or missing.is_empty() { return [:no_shared_window] }
  missing.map(group => Bottleneck.companion_absent(Companion { group }))
}

fn Model.why_unplaced(self, requests: [Request], request: Request) -> List<Bottleneck> {
  routes = @routes(requests[0])
  if routes.is_empty() { return [:no_route] }
  if @is_left_over(requests) { return @why_left_over(request) }
  minutes = @round_times(requests)
  if minutes.is_empty() { return [@rounding()] }
  routes.map(route => {
    by_minute = minutes.map(minute => @obstacles(requests, route, minute))
    var ruled_out = Map<Text, Int>()
    for obstacles in by_minute {
      for segment in Set.of(obstacles.map(segment_in)) { ruled_out.increment(segment) }
    }

    by_minute.flat_map(obstacles => obstacles).max_by(found => ruled_out[segment_in(found)])
      else panic("there's a minute")
  })
}

// The timetable lists its trips and its setbacks turn by turn, so this turn's are the next ones.
fn Model.take_turn(edit self, requests: [Request], timetable: Timetable) {
  best = @best(requests)
  departure = best.map(((minute, _)) => clock(minute))
  for request in requests {
    why_unplaced: List<Bottleneck> = if best is none {
      @why_unplaced(requests, request)
    } else {
      []
    }

    if departure != request.preferred {
      setback = timetable.setbacks[@setbacks]
      @setbacks += 1
      expect setback.request == request and setback.departure == departure
      expect setback.bottlenecks
        == if best is some((minute, _)) {
          @why_moved(requests, request, minute)
        } else {
          why_unplaced
        }
    }

    edit total = @totals[request.group]
    if departure is some(granted) {
      total.1 += (granted.minutes - request.preferred.minutes).abs()
    } else if why_unplaced[0] is :crowded(_) | :steps(_) | :another_trip(_) {
      total.0 += 1
    }
  }

  if best is some((minute, route)) {
    walk = @walk(requests, route, minute)
    trip = timetable.trips[@walks.size]
    expect trip.party.members.map(member => member.request) == requests
    expect trip.departure.minutes == minute and trip.course.route == route.name
    expect trip.course.finish == walk.until - walk.from
    @walks.push(walk)
  }
}

fn Model.take_turns(edit self, timetable: Timetable) {
  for day in 1..=3 {
    queue = @queue(day)
    for requests in queue {
      if not @kept.has(requests[0]) {
        @take_turn(requests, timetable)
        continue
      }

      for request in requests {
        @totals[request.group].1 += (@kept[request] - request.preferred.minutes).abs()
      }
    }
  }

  expect timetable.trips.size == @walks.size and timetable.setbacks.size == @setbacks
  expect timetable.inconvenience.size == @p.groups.size
  for name, total in timetable.inconvenience {
    expect (total.missed_trips, total.minutes_moved) == @totals[name]
  }
}

test "every request gets the model's answer" (seed: u64) {
  set_time_limit(120s)
  p = random_pilgrimage(seed)
  var model = Model.new(p)
  model.take_turns(Timetable.draft(p))
}

fn wish_of(ask: Request) -> Wish {
  Wish { day: ask.day, group: ask.group, destination: ask.destination, preferred: ask.preferred }
}

fn wishes_on(trip: Trip) -> Set<Wish> {
  Set.of(trip.party.members.map(member => wish_of(member.request)))
}

// A party's requests, with the announced trip that it may keep.
data Offer { requests: List<Request>, route: Route, was: Trip }

// The model is given the earlier timetable itself, so it knows which requests each trip answered
// without working that out from what was printed.
fn Model.offer(self, requests: [Request], earlier: Timetable) -> Offer? {
  was = try earlier.trips.first_where(
    trip => requests.all(ask => wishes_on(trip).has(wish_of(ask)))
  )
  route = try @routes(requests[0]).first_where(route => route.name == was.course.route)
  if is_acceptable(requests, was.departure.minutes) { Offer { requests, route, was } } else { none }
}

// The left-over requests that one trip answered, if it also had a companion who isn't among them.
fn Model.remnants(self, left: [Request], trip: Trip) -> List<List<Request>> {
  on_trip = left.filter(ask => wishes_on(trip).has(wish_of(ask)) and @is_uneven(ask))
  on_trip.group_by(ask => @group(ask.group).party).values().filter(requests => {
    @companions(requests[0].group).any(group => {
      wishes_on(trip).any(wish => wish.group == group.name)
        and requests.all(ask => ask.group != group.name)
    })
  })
}

// In the order in which they're tried.
fn Model.offers(self, earlier: Timetable) -> List<Offer> {
  parties = [1, 2, 3].flat_map(day => @queue(day))
  left = parties
    .filter(requests => @is_left_over(requests) and @offer(requests, earlier) is none)
    .flat_map(requests => requests)
  remnants = earlier.trips.flat_map(trip => @remnants(left, trip))
  offers = (parties + remnants).filter_map(requests => @offer(requests, earlier))
  offers.sorted_by(offer => {
    (minute, course) = (offer.was.departure.minutes, offer.was.course)
    walk = @walk(offer.requests, offer.route, minute)
    parts = offers.filter(other => other.was == offer.was).flat_map(other => other.requests)
    people = parts.sum(request => @group(request.group).people)
    has_changed = people > offer.was.party.members.sum(member => member.group.people)
      or walk.arrival != walk.from + course.arrive
      or walk.start_back != walk.from + course.start_back
      or walk.until != walk.from + course.finish
    totals = walk.groups.map(name => earlier.inconvenience[name])
    (missed, moved) = totals.map(total => (total.missed_trips, total.minutes_moved)).max()
      else panic("there's a group")
    (has_changed, -missed, -moved, offer.requests[0].day, minute, walk.groups.sorted()[0])
  })
}

fn Model.try_to_keep(edit self, offer: Offer, timetable: Timetable) {
  (requests, departure) = (offer.requests, offer.was.departure)
  if @is_left_over(requests) {
    for request in requests { @stopped[wish_of(request)] = @why_left_over(request) }
    return
  }

  if @obstacles(requests, offer.route, departure.minutes).first() is some(obstacle) {
    for request in requests { @stopped[wish_of(request)] = [obstacle] }
    return
  }

  trip = timetable.trips[@walks.size]
  expect Set.of(trip.party.members.map(member => member.request)) == Set.of(requests)
  expect trip.departure == departure and trip.course.route == offer.route.name
  @walks.push(@walk(requests, offer.route, departure.minutes))
  for member in trip.party.members {
    @kept[member.request] = departure.minutes
    if member.request.preferred != departure {
      setback = timetable.setbacks[@setbacks]
      @setbacks += 1
      expect setback.request == member.request and setback.departure == departure
      expect setback.bottlenecks == [:announced]
    }
  }
}

fn placement_in(timetable: Timetable, wish: Wish) -> Placement? {
  trip = try timetable.trips.first_where(trip => wishes_on(trip).has(wish))
  start_back = clock(trip.departure.minutes + trip.course.start_back)
  Placement { departure: trip.departure, route: trip.course.route, start_back }
}

fn Model.differences(self, earlier: Timetable, timetable: Timetable) -> List<Difference> {
  wishes = Set.of((earlier.trips + timetable.trips).flat_map(trip => wishes_on(trip).keys())).keys()
  wishes
    .sorted_by(wish => (wish.day, wish.group[..], wish.preferred.minutes, wish.destination[..]))
    .map(wish => Difference {
      wish,
      was: placement_in(earlier, wish),
      now: placement_in(timetable, wish),
      bottlenecks: @stopped.get(wish) else [],
    })
    .filter(difference => difference.was != difference.now)
}

fn checked_redraft(p: Pilgrimage, earlier: Timetable) -> Timetable {
  timetable = Timetable.redraft(p, Announced.from_json(as_json(earlier)))
  var model = Model.new(p)
  offers = model.offers(earlier)
  for offer in offers { model.try_to_keep(offer, timetable) }
  model.take_turns(timetable)
  expect timetable.differences == model.differences(earlier, timetable)
  timetable
}

test "a redraft gets the model's answer, and so does changing the plans back" (seed: u64) {
  set_time_limit(120s)
  p = random_pilgrimage(seed)
  _ = checked_redraft(p, checked_redraft(with_changes(p, seed), Timetable.draft(p)))
}

test "a redraft gets the model's answer after parties have shrunk or split" (seed: u64) {
  set_time_limit(120s)
  p = random_pilgrimage(seed)
  _ = checked_redraft(with_changes(with_leavers(p, seed), seed), Timetable.draft(p))
}
