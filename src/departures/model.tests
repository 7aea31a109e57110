// Compares whole timetables with a slow, plain model, which calls none of the library's logic.
import random
import ./bottlenecks { Bottleneck }
import ./clock { ClockTime }
import ./pilgrimage { Group, Pilgrimage, Request, Restriction, Route, Segment, Window }
import ./planner { Timetable }
import ./samples { may }

fn clock(minutes: Int) -> ClockTime { ClockTime { minutes } }

// Some days' trips leave around midnight, so that they meet the next day's.
fn random_request(edit rng: random.Rng, group: Str, day: Int, destination: Str) -> Request {
  preferred = (if day == 1 { 1420 } else { 20 }) + rng.below(15)
  var windows: List<Window> = [
    Window { from: clock(preferred - rng.below(20)), to: clock(preferred + rng.below(20)) },
  ]
  if rng.below(3) == 0 {
    windows.push(Window { from: clock(preferred + 40), to: clock(preferred + 45) })
  }

  Request {
    group,
    day: may(day),
    destination,
    preferred: clock(preferred),
    windows,
    stay_minutes: rng.below(25),
  }
}

// A small, busy pilgrimage.
fn random_pilgrimage(seed: u64) -> Pilgrimage {
  var rng = random.new(seed)
  var p = Pilgrimage {
    interval_minutes: [1, 5, 10, 15][rng.below(4)],
    camps: ["North", "South"],
    segments: [],
    routes: [],
    groups: [],
    requests: [],
  }

  for i in 0..4 {
    from = rng.below(80)
    restriction = Restriction {
      day: may(2 + rng.below(2)),
      from: clock(from),
      until: clock(from + 1 + rng.below(20)),
      limit: rng.below(60),
    }

    p.segments.push(Segment {
      name: "s{i}",
      meters: 1 + rng.below(300),
      limit: 50 + rng.below(80),
      step_free: rng.below(4) > 0,
      restrictions: [restriction],
    })
  }

  for i in 0..6 {
    p.routes.push(Route {
      name: "r{i}",
      camp: p.camps[i % 2],
      destination: if i < 4 { "Shrine" } else if i == 4 { "Well" } else { "Hill" },
      out: List.filled_by(1 + rng.below(3), _ => "s{rng.below(4)}"),
      back: if rng.below(3) == 0 { some(["s{rng.below(4)}"]) } else { none },
    })
  }

  for i in 0..7 {
    camp = p.camps[rng.below(2)]
    p.groups.push(Group {
      name: "g{i}",
      camp,
      people: 10 + rng.below(50),
      meters_per_minute: 30 + rng.below(50),
      needs_step_free: rng.below(5) == 0,
      party: if rng.below(3) == 0 { some(camp) } else { none },
      earlier_missed_trips: Int(rng.below(8) == 0),
      earlier_minutes_moved: rng.below(2) * 10,
    })

    for day in 1..=3 {
      if rng.below(12) > 0 {
        p.requests.push(random_request(edit rng, "g{i}", day, "Shrine"))
      }

      if rng.below(8) == 0 {
        p.requests.push(random_request(edit rng, "g{i}", day, "Well"))
      }
    }
  }

  rng.shuffle(edit p.groups)
  rng.shuffle(edit p.requests)
  p
}

// Times are minutes since the end of April.
data Walk { groups: List<Text>, people: Int, from: Int, until: Int, uses: Set<(Text, Int)> }

data Model { p: Pilgrimage, walks: List<Walk> = [], totals: Map<Text, (Int, Int)> }

fn Model.group(self, name: Str) -> Group {
  @p.groups.first_where(group => group.name == name) else panic("the group exists")
}

fn Model.segment(self, name: Str) -> Segment {
  @p.segments.first_where(segment => segment.name == name) else panic("the segment exists")
}

fn Model.companions(self, name: Str) -> List<Group> {
  party = @group(name).party
  @p.groups.filter(other => other.name == name or (party is not none and other.party == party))
}

// The requests that go with this one, including itself.
fn Model.together(self, request: Request) -> List<Request> {
  companions = @companions(request.group)
  @p.requests.filter(other => {
    other.day == request.day
      and other.destination == request.destination
      and companions.any(group => group.name == other.group)
  })
}

fn is_acceptable(requests: [Request], minute: Int) -> Bool {
  requests.all(request => request.windows.any(w => w.from.minutes <= minute <= w.to.minutes))
}

// Moves the party a minute at a time, and notes each segment that it sets foot on.
fn Model.walk(self, requests: [Request], route: Route, minute: Int) -> Walk {
  groups = requests.map(request => @group(request.group))
  speed = groups.map(group => group.meters_per_minute).min() else panic("there's a group")
  stay = requests.map(request => request.stay_minutes).max() else panic("there's a request")
  from = requests[0].day.day * 1440 + minute
  var now = from, used = Set<(Text, Int)>()
  for leg, names in [route.out, route.back else route.out.reversed()] {
    if leg == 1 { now += stay }
    var ahead = names.map(name => (name, Int(@segment(name).meters)))
    while not ahead.is_empty() {
      var stride = Int(speed)
      while stride > 0 and not ahead.is_empty() {
        used.add((ahead[0].0, now / @p.interval_minutes))
        step = min(stride, ahead[0].1)
        stride -= step
        ahead[0].1 -= step
        if ahead[0].1 == 0 { _ = ahead.remove(0) }
      }

      now += 1
    }
  }

  people = groups.sum(group => group.people)
  Walk { groups: groups.map(group => group.name), people, from, until: now, uses: used }
}

fn Model.planned(self, name: Text, interval: Int) -> Int {
  @walks.filter(walk => walk.uses.has((name, interval))).sum(walk => walk.people)
}

fn Model.limit(self, name: Str, interval: Int) -> Int {
  segment = @segment(name)
  var limit = Int(segment.limit)
  for now in interval * @p.interval_minutes..(interval + 1) * @p.interval_minutes {
    for rule in segment.restrictions {
      if rule.from.minutes <= now - rule.day.day * 1440 < rule.until.minutes {
        limit = min(limit, rule.limit)
      }
    }
  }

  limit
}

fn Model.fits(self, walk: Walk) -> Bool {
  needs_step_free = walk.groups.any(name => @group(name).needs_step_free)
  is_away = @walks.any(other => {
    other.groups.has(walk.groups[0]) and other.from < walk.until and walk.from < other.until
  })

  not is_away and walk.uses.all(((name, interval)) => {
    (@segment(name).step_free or not needs_step_free)
      and @planned(name, interval) + walk.people <= @limit(name, interval)
  })
}

fn Model.best(self, lead: Request) -> (Int, Route)? {
  requests = @together(lead)
  if requests.size < @companions(lead.group).size { return none }
  camp = @group(lead.group).camp
  for distance in 0..100 {
    for minute in [lead.preferred.minutes - distance, lead.preferred.minutes + distance] {
      if not is_acceptable(requests, minute) { continue }
      for route in @p.routes {
        if route.camp != camp or route.destination != lead.destination { continue }
        if @fits(@walk(requests, route, minute)) { return (minute, route) }
      }
    }
  }

  none
}

// The most inconvenienced come first. A party's turn is that of its first request.
fn Model.queue(self, day: Int) -> List<Request> {
  @p.requests.filter(request => request.day == may(day)).sorted_by(request => {
    (missed, moved) = @totals[request.group]
    requests = @together(request)
    near = request.preferred.minutes
    choices =
      List.filled_by(200, i => near - 100 + i).count(minute => is_acceptable(requests, minute))
    (-missed, -moved, choices, request.group[..], near, request.destination[..])
  })
}

// A crowded segment has to be one that the party would really overfill, with the true numbers.
fn Model.expect_true(self, requests: [Request], bottleneck: Bottleneck) {
  :crowded(found) = bottleneck else return
  route = @p.routes.first_where(route => route.name == found.route) else panic("the route exists")
  walk = @walk(requests, route, found.departure.minutes)
  interval = (requests[0].day.day * 1440 + found.from.minutes) / @p.interval_minutes
  expect is_acceptable(requests, found.departure.minutes)
    and walk.uses.has((found.segment, interval))
  expect found.planned == @planned(found.segment, interval) and found.people == walk.people
  expect found.limit == @limit(found.segment, interval)
    and found.planned + found.people > found.limit
}

fn Model.take_turn(edit self, lead: Request, timetable: Timetable) {
  requests = @together(lead)
  best = @best(lead)
  departure = best.map(((minute, _)) => clock(minute))
  for request in requests {
    trips = timetable.trips.filter(trip => trip.party.members.any(m => m.request == request))
    expect trips.map(trip => (trip.departure.minutes, trip.course.route, trip.party.members.size))
      == if best is some((minute, route)) { [(minute, route.name, requests.size)] } else { [] }

    setbacks = timetable.setbacks.filter(setback => setback.request == request)
    expect setbacks.size == Int(departure != request.preferred)
    for setback in setbacks {
      expect setback.departure == departure
      for bottleneck in setback.bottlenecks { @expect_true(requests, bottleneck) }
    }

    edit total = @totals[request.group]
    if departure is some(granted) {
      total.1 += (granted.minutes - request.preferred.minutes).abs()
    } else {
      total.0 += 1
    }
  }

  if best is some((minute, route)) { @walks.push(@walk(requests, route, minute)) }
}

test "every request gets the model's answer" (seed: u64) {
  set_time_limit(120s)
  p = random_pilgrimage(seed)
  timetable = Timetable.draft(p)
  var model = Model {
    p,
    totals: Map.of(
      p.groups,
      g => (g.name, (Int(g.earlier_missed_trips), Int(g.earlier_minutes_moved))),
    ),
  }

  var answered = List<Request>()
  for day in 1..=3 {
    queue = model.queue(day)
    for lead in queue {
      if answered.has(lead) { continue }
      model.take_turn(lead, timetable)
      answered.append(model.together(lead))
    }
  }

  expect timetable.trips.size == model.walks.size
  for name, total in timetable.inconvenience {
    expect (total.missed_trips, total.minutes_moved) == model.totals[name]
  }
}

// Without this, the model could agree on pilgrimages in which nothing competes.
test "the random pilgrimages meet every kind of bottleneck, and place most requests" {
  var kinds = Set<Int>(), asked = 0, unplaced = 0
  for seed in 0..100 {
    p = random_pilgrimage(u64(seed))
    asked += p.requests.size
    for setback in Timetable.draft(p).setbacks {
      unplaced += Int(setback.departure is none)
      for bottleneck in setback.bottlenecks {
        kinds.add(match bottleneck {
          :crowded(found) => Int(found.leg)
          :steps(_) => 2
          :another_trip(_) => 3
          :no_route => 4
          :no_shared_window => 5
          :companion_absent(_) => 6
          :companion_window(_) => 7
          :companion_preference(_) => 8
        })
      }
    }
  }

  expect kinds.size == 9 and unplaced < asked / 2
}
