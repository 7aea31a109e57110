// Lemmas for the proofs in planner.stet and redraft.stet.
part of planner

proof fn same_course(a: Course, b: Course, party: Party, route: Route, segments: [Segment]) {
  require segments.all_distinct(segment => segment.name)
  require is_course_of(a, party, route, segments) and is_course_of(b, party, route, segments)
  claim a == b

  prove every way_a: Way {
    every way_b: Way {
      every speed: PositiveAmount {
        every stay: Amount {
          if is_way_of(way_a, route, segments)
              and is_along(a, way_a, speed, column_of(party), stay)
              and is_way_of(way_b, route, segments)
              and is_along(b, way_b, speed, column_of(party), stay) {
            a == b
          }
        }
      }
    }
  } by {
    course_is_unique(a, b, way_a, way_b, route, segments, speed, column_of(party), stay)
  }
}

proof fn has_every_course(courses: [Course], party: Party, pilgrimage: Pilgrimage) {
  require pilgrimage.segments.all_distinct(segment => segment.name)
  require are_courses_of(courses, party, pilgrimage)
  claim every trip: Trip {
    if trip.party == party and takes_approved_route(trip, pilgrimage) { courses.has(trip.course) }
  }

  prove every course: Course {
    every i, route in routes_for(party, pilgrimage) {
      if is_course_of(course, party, route, pilgrimage.segments) { course == courses[i] }
    }
  } by {
    same_course(course, courses[i], party, route, pilgrimage.segments)
  }
}

// The tally ranks the members of true parties as the turns do.
proof fn tally_agrees(
  tally: Tally,
  party: Party,
  first: Party,
  kept: [Trip],
  turns: [Turn],
  pilgrimage: Pilgrimage,
) {
  require are_totals(tally.by_group, pilgrimage.groups, kept, turns)
  require is_true_party(party, pilgrimage) and is_true_party(first, pilgrimage)
  require every member in party.members { not tally.has_fared_worse(member, first.members[0]) }
  claim is_no_worse_off(party, first.members[0].group, kept, turns)
}

proof fn next_in_queue(
  queue: [Party],
  at: Int,
  day: time.Date,
  kept: [Trip],
  earlier_days: [Turn],
  today: [Turn],
) {
  require 0 <= at < queue.size and today.size == at
  require every turn in earlier_days { day_of(turn.party) < day }
  require every party in queue { day_of(party) == day }
  require every i, turn in today { turn.party == queue[i] }
  require every i in 0..=at {
    is_no_worse_off(queue[at], queue[i].members[0].group, trips_before(kept, day), earlier_days)
  }

  claim may_go_next(queue[at], kept, earlier_days + today)

  prove earlier_days.filter(turn => day_of(turn.party) < day) == earlier_days
  prove today.filter(turn => day_of(turn.party) < day).size == 0
  prove (earlier_days + today).filter(turn => day_of(turn.party) < day_of(queue[at]))
    == earlier_days
}

proof fn true_trip_goes_where_asked(trip: Trip, pilgrimage: Pilgrimage) {
  require pilgrimage.groups.all_distinct(group => group.name)
    and companions_share_camps(pilgrimage.groups)
  require is_true_party(trip.party, pilgrimage) and takes_approved_route(trip, pilgrimage)
  claim goes_where_asked(trip, pilgrimage)

  lead = trip.party.members[0]
  prove every member in trip.party.members { member.group.camp == lead.group.camp }
  prove every member in trip.party.members {
    member.request.destination == lead.request.destination
      and member.request.day == lead.request.day
  }

  prove any route in routes_for(trip.party, pilgrimage) { route.name == trip.course.route }
}

proof fn wish_is_asked_once(requests: [Request], one: Request, other: Request) {
  require has_no_repeated_request(requests)
  claim times_in(requests, one) <= 1
  claim if other != one and is_same_wish(one, other) {
    times_in(requests, one) + times_in(requests, other) <= 1
  }

  if requests.size > 0 {
    wish_is_asked_once(requests[..requests.size - 1], one, other)
  }
}

proof fn wishes_are_answered_once(trips: [Trip], setbacks: [Setback], requests: [Request]) {
  require has_no_repeated_request(requests)
  require every ask: Request {
    times_answered(trips, setbacks, ask) == times_in(requests, ask)
  }

  claim answers_no_wish_twice(trips, setbacks)

  prove every one: Request { times_in(requests, one) <= 1 } by {
    wish_is_asked_once(requests, one, one)
  }

  prove every one: Request {
    every other: Request {
      if other != one and is_same_wish(one, other) {
        times_in(requests, one) + times_in(requests, other) <= 1
      }
    }
  } by {
    wish_is_asked_once(requests, one, other)
  }
}

// The people of those groups that have one of these names.
spec fn people_named(groups: [Group], members: [Member]) -> Int {
  groups.sum(group => {
    if members.any(member => member.group.name == group.name) { group.people } else { 0 }
  })
}

proof fn one_group_is_named(groups: [Group], members: [Member], added: Member) {
  require groups.all_distinct(group => group.name)
  require every member in members { member.group.name != added.group.name }
  require every group in groups {
    if group.name == added.group.name { group == added.group }
  }

  claim people_named(groups, members + [added])
    == people_named(groups, members) + if groups.has(added.group) { added.group.people } else { 0 }

  if groups.size > 0 {
    one_group_is_named(groups[..groups.size - 1], members, added)
  }
}

proof fn members_are_named(groups: [Group], members: [Member]) {
  require groups.all_distinct(group => group.name)
  require members.all_distinct(member => member.group.name)
  require every member in members { groups.has(member.group) }
  claim people_named(groups, members) == members.sum(member => member.group.people)

  if members.last() is some(last) {
    members_are_named(groups, members[..members.size - 1])
    one_group_is_named(groups, members[..members.size - 1], last)
    prove members[..members.size - 1] + [last] == members
  }
}

proof fn headcount_is_the_crowd(trips: [Trip], slot: Slot, pilgrimage: Pilgrimage) {
  require pilgrimage.groups.all_distinct(group => group.name)
  require every trip in trips { is_true_party(trip.party, pilgrimage) }
  claim headcount(trips, slot, pilgrimage.interval_minutes)
    == crowd(pilgrimage.groups, trips, slot, pilgrimage.interval_minutes)

  if trips.last() is some(last) {
    (earlier, groups, length) =
      (trips[..trips.size - 1], pilgrimage.groups, pilgrimage.interval_minutes)
    headcount_is_the_crowd(earlier, slot, pilgrimage)
    if is_there(last, slot, length) {
      added = last.party.members.filter(
        member => not is_counted(member.group.name, earlier, slot, length)
      )
      members_are_named(groups, added)
      prove added.sum(member => member.group.people)
        == people_added(last.party, earlier, slot, length)
      prove every group in groups {
        is_counted(group.name, trips, slot, length)
          == (is_counted(group.name, earlier, slot, length)
            or added.any(member => member.group.name == group.name))
      }

      prove crowd(groups, trips, slot, length)
        == crowd(groups, earlier, slot, length) + people_named(groups, added)
    } else {
      prove every group in groups {
        is_counted(group.name, trips, slot, length) == is_counted(group.name, earlier, slot, length)
      }
    }
  }
}

proof fn trips_of_one_more_day(trips: [Trip], days: [time.Date], day: time.Date, group: Name) {
  require not days.has(day)
  claim minutes_moved_on(trips_on(trips, days + [day]), group)
    == minutes_moved_on(trips_on(trips, days), group)
      + minutes_moved_on(trips.filter(trip => day_of(trip.party) == day), group)

  if trips.size > 0 {
    trips_of_one_more_day(trips[..trips.size - 1], days, day, group)
  }
}

proof fn parties_of_one_more_day(
  parties: [Party],
  days: [time.Date],
  day: time.Date,
  ask: Request,
) {
  require not days.has(day)
  claim times_in_parties(parties_on(parties, days + [day]), ask)
    == times_in_parties(parties_on(parties, days), ask)
      + times_in_parties(parties.filter(party => day_of(party) == day), ask)

  if parties.size > 0 {
    parties_of_one_more_day(parties[..parties.size - 1], days, day, ask)
  }
}

spec fn parties_on(parties: [Party], days: [time.Date]) -> [Party] {
  parties.filter(party => days.has(day_of(party)))
}

spec fn is_in_order(days: [time.Date]) -> Bool {
  every j, later in days {
    every i in 0..j { days[i] < later }
  }
}

proof fn days_so_far(trips: [Trip], days: [time.Date], at: Int) {
  require is_in_order(days) and 0 <= at < days.size
  require every trip in trips { days.has(day_of(trip.party)) }
  claim trips_on(trips, days[..at]) == trips_before(trips, days[at])
  claim not days[..at].has(days[at])

  prove every day in days { days[..at].has(day) == (day < days[at]) }
  prove every trip in trips {
    days[..at].has(day_of(trip.party)) == (day_of(trip.party) < days[at])
  }
}

proof fn turns_give_round_times(kept: [Trip], turns: [Turn], pilgrimage: Pilgrimage) {
  require each_gets_the_nearest(kept, turns, pilgrimage)
  claim every trip in trips_of(turns) { is_round(trip.departure, pilgrimage.round_to_minutes) }
}

proof fn nobody_goes_alone(party: Party, pilgrimage: Pilgrimage) {
  require is_sound(pilgrimage) and is_true_party(party, pilgrimage) and party.absent.is_empty()
  claim if party.members is [only] { only.group.party is none }
}

proof fn rules_are_kept(bookings: Bookings, setbacks: [Setback], pilgrimage: Pilgrimage) {
  require is_sound(pilgrimage)
  require bookings.segments == pilgrimage.segments
    and bookings.interval_minutes == pilgrimage.interval_minutes
  require every trip in bookings.trips {
    is_true_party(trip.party, pilgrimage) and takes_approved_route(trip, pilgrimage)
  }

  require every ask: Request {
    times_answered(bookings.trips, setbacks, ask) == times_in(pilgrimage.requests, ask)
  }

  require tells_every_change(bookings.trips, setbacks)
  claim keeps_shared_rules(bookings.trips, setbacks, pilgrimage)

  prove every trip in bookings.trips { goes_where_asked(trip, pilgrimage) } by {
    true_trip_goes_where_asked(trip, pilgrimage)
  }

  prove every trip in bookings.trips {
    if trip.party.members is [only] { only.group.party is none }
  } by {
    nobody_goes_alone(trip.party, pilgrimage)
  }

  prove every slot: Slot {
    headcount(bookings.trips, slot, pilgrimage.interval_minutes)
      == crowd(pilgrimage.groups, bookings.trips, slot, pilgrimage.interval_minutes)
  } by {
    headcount_is_the_crowd(bookings.trips, slot, pilgrimage)
  }

  wishes_are_answered_once(bookings.trips, setbacks, pilgrimage.requests)
}

// Keeping one more trip never makes room for another.
proof fn stays_settled(trip: Trip, kept: [Trip], added: Trip, pilgrimage: Pilgrimage) {
  require pilgrimage.groups.all_distinct(group => group.name)
  require every other in kept { is_true_party(other.party, pilgrimage) }
  require is_true_party(trip.party, pilgrimage) and is_true_party(added.party, pilgrimage)
  require is_settled(trip, kept, pilgrimage)
  claim is_settled(trip, kept + [added], pilgrimage)

  (fewer, more, length) = (kept + [trip], kept + [added] + [trip], pilgrimage.interval_minutes)
  prove every slot: Slot {
    headcount(fewer, slot, length) <= headcount(more, slot, length)
  } by {
    headcount_is_the_crowd(fewer, slot, pilgrimage)
    headcount_is_the_crowd(more, slot, pilgrimage)
    prove every group in pilgrimage.groups {
      if is_counted(group.name, fewer, slot, length) { is_counted(group.name, more, slot, length) }
    }

    prove crowd(pilgrimage.groups, fewer, slot, length)
      <= crowd(pilgrimage.groups, more, slot, length)
  }

  prove if keeps_to_limits(more, pilgrimage.segments, length) {
    keeps_to_limits(fewer, pilgrimage.segments, length)
  }

  prove if has_no_clash(more) { has_no_clash(fewer) }
}

// A party has one course for each route's name.
proof fn courses_differ_in_name(courses: [Course], party: Party, pilgrimage: Pilgrimage) {
  require pilgrimage.routes.all_distinct(route => route.name)
  require are_courses_of(courses, party, pilgrimage)
  claim courses.all_distinct(course => course.route)

  prove routes_for(party, pilgrimage).all_distinct(route => route.name)
  prove every i, course in courses { course.route == routes_for(party, pilgrimage)[i].name }
}

spec fn is_candidate(trip: Trip, announced: Announced, pilgrimage: Pilgrimage) -> Bool {
  is_true_party(trip.party, pilgrimage)
    and takes_approved_route(trip, pilgrimage)
    and is_announced(trip, announced)
}

spec fn has_its_candidate(
  party: Party,
  candidates: [Candidate],
  announced: Announced,
  pilgrimage: Pilgrimage,
) -> Bool {
  every trip: Trip {
    if trip.party == party
        and is_candidate(trip, announced, pilgrimage)
        and party.accepts(trip.departure.minutes) {
      any candidate in candidates { candidate.trip == trip }
    }
  }
}

spec fn times_in_candidates(candidates: [Candidate], request: Request) -> Int {
  candidates.sum(candidate => times_among(candidate.trip.party.members, request))
}
