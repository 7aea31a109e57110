// The terms in which `Timetable.draft` and `Timetable.redraft` state their claims. None of this
// runs.
part of planner

// What every draft and every redraft guarantees. They each have their own claims on round times and
// on the order of turns, since kept trips are an exception to those.
spec fn keeps_shared_rules(trips: [Trip], setbacks: [Setback], pilgrimage: Pilgrimage) -> Bool {
  length = pilgrimage.interval_minutes

  // No segment is over its limit in any interval.
  keeps_to_limits(trips, pilgrimage.segments, length)
    // The headcount that's held to those limits has everyone who's there, and nobody twice.
    and (every slot: Slot {
      headcount(trips, slot, length) == crowd(pilgrimage.groups, trips, slot, length)
    })
    // No group is on two trips at once.
    and has_no_clash(trips)
    and (every trip in trips {
      // Everyone leaves in one of their own windows, and those who need it meet no step.
      suits(trip.party, trip.course, trip.departure.minutes, pilgrimage.segments)
        // The parties that these rules judge are made of the supplied groups and requests.
        and is_as_supplied(trip.party, pilgrimage)
        // The courses that these rules judge are the supplied routes, walked from end to end.
        and takes_approved_route(trip, pilgrimage)
        // Nobody is sent from another group's camp, or to a place or on a day that they didn't ask
        // for.
        and goes_where_asked(trip, pilgrimage)
        // Companions go together or not at all.
        and trip.party.absent.is_empty()
        and is_accounted_for(trip.party, pilgrimage.groups)
        // A group that names a party is never sent alone.
        and if trip.party.members is [only] { only.group.party is none }
    })
    // Every request is answered once, and nothing else is.
    and (every request: Request {
      times_answered(trips, setbacks, request) == times_in(pilgrimage.requests, request)
    })
    // A group's wish for one place at one time never gets a second trip, or a second refusal.
    and answers_no_wish_twice(trips, setbacks)
    // A request that was moved is told its new time, and no other is told of a change.
    and tells_every_change(trips, setbacks)
}

// The supplied routes from the party's camp to its destination, in the planners' order.
spec fn routes_for(party: Party, pilgrimage: Pilgrimage) -> [Route] {
  lead = party.members[0]
  routes_between(pilgrimage.routes, lead.group.camp, lead.request.destination)
}

// Companions walk one behind another.
spec fn column_of(party: Party) -> Int { party.members.sum(member => member.group.column_meters) }

// The course is the party's walk along the whole of a route, out and back.
spec fn is_course_of(course: Course, party: Party, route: Route, segments: [Segment]) -> Bool {
  opaque
  any way: Way {
    any speed: PositiveAmount {
      any stay: Amount {
        is_way_of(way, route, segments)
          and party.has_speed(speed)
          and party.has_stay(stay)
          and is_along(course, way, speed, column_of(party), stay)
      }
    }
  }
}

spec fn are_courses_of(courses: [Course], party: Party, pilgrimage: Pilgrimage) -> Bool {
  routes = routes_for(party, pilgrimage)
  courses.size == routes.size
    and every i, course in courses { is_course_of(course, party, routes[i], pilgrimage.segments) }
}

spec fn takes_approved_route(trip: Trip, pilgrimage: Pilgrimage) -> Bool {
  any route in routes_for(trip.party, pilgrimage) {
    is_course_of(trip.course, trip.party, route, pilgrimage.segments)
  }
}

spec fn goes_where_asked(trip: Trip, pilgrimage: Pilgrimage) -> Bool {
  opaque
  any route in pilgrimage.routes {
    route.name == trip.course.route and every member in trip.party.members {
      member.group.camp == route.camp
        and member.request.destination == route.destination
        and member.request.day == day_of(trip.party)
    }
  }
}

// The people of those groups that any of the trips takes through a slot.
spec fn crowd(groups: [Group], trips: [Trip], slot: Slot, length: Int) -> Int {
  groups.sum(group => if is_counted(group.name, trips, slot, length) { group.people } else { 0 })
}

// How many of the setbacks give a request this answer.
spec fn times_told(setbacks: [Setback], request: Request, departure: ClockTime?) -> Int {
  setbacks.count(setback => setback.request == request and setback.departure == departure)
}

// A request is answered by a place on a trip, or by a setback that says it's unplaced.
spec fn times_answered(trips: [Trip], setbacks: [Setback], request: Request) -> Int {
  trips.sum(trip => times_among(trip.party.members, request)) + times_told(setbacks, request, none)
}

spec fn answers_no_wish_twice(trips: [Trip], setbacks: [Setback]) -> Bool {
  opaque
  every one: Request {
    times_answered(trips, setbacks, one) <= 1 and every other: Request {
      if other != one and is_same_wish(one, other) {
        times_answered(trips, setbacks, one) + times_answered(trips, setbacks, other) <= 1
      }
    }
  }
}

// The setbacks that give a new time are just those of the requests that were moved to it.
spec fn tells_every_change(trips: [Trip], setbacks: [Setback]) -> Bool {
  every request: Request {
    every departure: ClockTime {
      times_told(setbacks, request, departure) == trips.sum(trip => {
        is_moved = trip.departure == departure and departure != request.preferred
        if is_moved { times_among(trip.party.members, request) } else { 0 }
      })
    }
  }
}

spec fn is_true_party(party: Party, pilgrimage: Pilgrimage) -> Bool {
  opaque
  is_accounted_for(party, pilgrimage.groups) and is_as_supplied(party, pilgrimage)
}

// What a party got when its turn came.
spec data Turn { party: Party, trip: Trip?, is_missed: Bool }

// The announced trips that were kept, and then the turns of the other parties.
spec data History { kept: List<Trip>, turns: List<Turn> }

spec fn trips_of(turns: [Turn]) -> [Trip] { turns.filter_map(turn => turn.trip) }

// The party's trip is at a round time. If any such trip by an approved route could join the earlier
// ones, it gets one that's as near to its preferred time.
spec fn gets_the_nearest(turn: Turn, earlier: [Trip], pilgrimage: Pilgrimage) -> Bool {
  opaque
  round_to = pilgrimage.round_to_minutes
  (if turn.trip is some(trip) {
    trip.party == turn.party and is_round(trip.departure, round_to)
  })
    and every other: Trip {
      if other.party == turn.party
          and is_round(other.departure, round_to)
          and takes_approved_route(other, pilgrimage)
          and could_add(other, earlier, pilgrimage.segments, pilgrimage.interval_minutes) {
        turn.trip is some(trip)
          and turn.party.distance(trip.departure) <= turn.party.distance(other.departure)
      }
    }
}

spec fn each_gets_the_nearest(kept: [Trip], turns: [Turn], pilgrimage: Pilgrimage) -> Bool {
  every at, turn in turns {
    is_true_party(turn.party, pilgrimage)
      and gets_the_nearest(turn, kept + trips_of(turns[..at]), pilgrimage)
  }
}

spec fn times_in_trips(trips: [Trip], request: Request) -> Int {
  trips.sum(trip => times_among(trip.party.members, request))
}

spec fn times_in_turns(turns: [Turn], request: Request) -> Int {
  turns.sum(turn => times_among(turn.party.members, request))
}

// The party has a route, all of its companions, and a round time that every one of them accepts.
spec fn could_ever_go(party: Party, pilgrimage: Pilgrimage) -> Bool {
  opaque
  routes_for(party, pilgrimage).size > 0 and party.absent.is_empty() and any departure: ClockTime {
    is_round(departure, pilgrimage.round_to_minutes) and every member in party.members {
      any window in member.request.windows {
        window.from.minutes <= departure.minutes <= window.to.minutes
      }
    }
  }
}

// An unplaced party has missed a trip, unless what it asked for could never be granted.
spec fn marks_the_missed(turns: [Turn], pilgrimage: Pilgrimage) -> Bool {
  every turn in turns {
    turn.is_missed == (turn.trip is none and could_ever_go(turn.party, pilgrimage))
  }
}

spec fn trips_missed_in(members: [Member], is_missed: Bool, group: Name) -> Int {
  if is_missed { members.count(member => member.request.group == group) } else { 0 }
}

spec fn minutes_moved_in(members: [Member], trip: Trip?, group: Name) -> Int {
  granted = trip else return 0
  members.sum(member => {
    minutes = (granted.departure.minutes - member.request.preferred.minutes).abs()
    if member.request.group == group { minutes } else { 0 }
  })
}

spec fn minutes_moved_on(trips: [Trip], group: Name) -> Int {
  trips.sum(trip => minutes_moved_in(trip.party.members, trip, group))
}

spec fn trips_before(trips: [Trip], day: time.Date) -> [Trip] {
  trips.filter(trip => day_of(trip.party) < day)
}

spec fn trips_on(trips: [Trip], days: [time.Date]) -> [Trip] {
  trips.filter(trip => days.has(day_of(trip.party)))
}

// A group's inconvenience is what it came with, and what these kept trips and turns have added.
spec fn trips_missed(group: Group, turns: [Turn]) -> Int {
  group.earlier_missed_trips
    + turns.sum(turn => trips_missed_in(turn.party.members, turn.is_missed, group.name))
}

spec fn minutes_moved(group: Group, kept: [Trip], turns: [Turn]) -> Int {
  group.earlier_minutes_moved
    + minutes_moved_on(kept, group.name)
    + turns.sum(turn => minutes_moved_in(turn.party.members, turn.trip, group.name))
}

spec fn are_totals(
  totals: Map<Name, Inconvenience>,
  groups: [Group],
  kept: [Trip],
  turns: [Turn],
) -> Bool {
  every group in groups {
    totals.get(group.name) is some(total)
      and total.missed_trips == trips_missed(group, turns)
      and total.minutes_moved == minutes_moved(group, kept, turns)
  }
}

spec fn day_of(party: Party) -> time.Date { party.members[0].request.day }

// Nobody in the party has been inconvenienced more by these kept trips and turns than the lead has.
spec fn is_no_worse_off(party: Party, lead: Group, kept: [Trip], turns: [Turn]) -> Bool {
  opaque
  every member in party.members {
    (missed, missed_by_lead) = (trips_missed(member.group, turns), trips_missed(lead, turns))
    missed < missed_by_lead
      or (missed == missed_by_lead
        and minutes_moved(member.group, kept, turns) <= minutes_moved(lead, kept, turns))
  }
}

// Days are planned in order. Going by the earlier days alone, nobody in the party is worse off than
// its own lead, or than the lead of a party that has already chosen today.
spec fn may_go_next(party: Party, kept: [Trip], earlier: [Turn]) -> Bool {
  opaque
  kept_earlier = trips_before(kept, day_of(party))
  earlier_days = earlier.filter(turn => day_of(turn.party) < day_of(party))
  is_no_worse_off(party, party.members[0].group, kept_earlier, earlier_days)
    and every turn in earlier {
      day_of(turn.party) < day_of(party)
        or (day_of(turn.party) == day_of(party)
          and is_no_worse_off(party, turn.party.members[0].group, kept_earlier, earlier_days))
    }
}

spec fn worst_off_go_first(kept: [Trip], turns: [Turn]) -> Bool {
  every at, turn in turns { may_go_next(turn.party, kept, turns[..at]) }
}

// Every request has a kept trip or had one turn, and the timetable's trips and totals are those
// that they gave.
spec fn comes_from(timetable: Timetable, history: History, pilgrimage: Pilgrimage) -> Bool {
  timetable.trips == history.kept + trips_of(history.turns)
    and (every request: Request {
      times_in_trips(history.kept, request) + times_in_turns(history.turns, request)
        == times_in(pilgrimage.requests, request)
    })
    and marks_the_missed(history.turns, pilgrimage)
    and are_totals(timetable.inconvenience, pilgrimage.groups, history.kept, history.turns)
    and worst_off_go_first(history.kept, history.turns)
    and each_gets_the_nearest(history.kept, history.turns, pilgrimage)
}

// The trip has the departure and route of an announced one that answered all of its requests.
spec fn is_announced(trip: Trip, announced: Announced) -> Bool {
  opaque
  any was in announced.trips {
    was.departure == trip.departure and was.route == trip.course.route and every wish: Wish {
      if trip.party.has_wish(wish) { was.wishes.has(wish) }
    }
  }
}

// An announced trip that a party may keep is given up only if it would break a rule beside those
// that are kept. A new request has no kept trip, so it's never the cause. That holds for a party
// that has shrunk or split, too.
spec fn keeps_what_it_can(
  kept: [Trip],
  parties: [Party],
  announced: Announced,
  pilgrimage: Pilgrimage,
) -> Bool {
  opaque
  (every trip in kept { is_announced(trip, announced) }) and every party in parties {
    every trip: Trip {
      if trip.party == party
          and is_announced(trip, announced)
          and takes_approved_route(trip, pilgrimage) {
        is_settled(trip, kept, pilgrimage)
      }
    }
  }
}

spec fn is_settled(trip: Trip, kept: [Trip], pilgrimage: Pilgrimage) -> Bool {
  kept.has(trip) or not could_add(trip, kept, pilgrimage.segments, pilgrimage.interval_minutes)
}
