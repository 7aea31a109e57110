// Drafts a timetable. Parties take turns, and each gets the best time that's still free. A trip
// that has been granted is never moved.
import time
import ./announced { Announced, AnnouncedTrip }
import ./bookings {
  Bookings, Slot, Trip, could_add, has_no_clash, headcount, is_counted, is_there, keeps_to_limits,
  people_added, suits,
}
import ./bottlenecks { Bottleneck, Reasons, why_given_up, why_moved, why_unplaced }
import ./clock { ClockTime }
import ./course {
  Course, Way, course_is_unique, has_ways_of, is_along, is_way_of, routes_between, ways_by_ends,
}
import ./differences { Difference, find_differences, tells_who_differs, unlisted_go_as_announced }
import ./fairness { Inconvenience, Tally }
import ./left_over { LeftOver, Remnant }
import ./mistakes {
  Mistake, companions_share_camps, has_no_repeated_request, is_same_wish, is_sound, refuse_mistakes,
}
import ./pairing { Pairing }
import ./party {
  Member, Party, form_parties, is_accounted_for, is_as_supplied, times_among, times_in,
  times_in_parties,
}
import ./pilgrimage {
  Amount, Group, Name, Pilgrimage, PositiveAmount, Request, RoundMinutes, Route, Segment, Wish,
  is_round,
}

part redraft, planner_rules, planner_lemmas

pub data Timetable {
  trips: List<Trip>,  // In the order in which they were granted, with any kept ones first.
  setbacks: List<Setback>,  // One for each request that didn't get its preferred time.
  inconvenience: Map<Name, Inconvenience>,  // Each group's total, after the last day.
  differences: List<Difference>? = none,  // Whom to tell. It's none unless this is a redraft.
}

pub data Setback {
  request: Request,
  departure: ClockTime?,     // It's none if the request is unplaced.
  bottlenecks: Bottlenecks,  // If the routes were at fault, there's one for each.
}

pub type Bottlenecks = List<Bottleneck> where it.size > 0

fn courses_for(party: Party, ways: Map<(Name, Name), List<Way>>) -> List<Course> {
  claim every pilgrimage: Pilgrimage {
    if has_ways_of(ways, pilgrimage.routes, pilgrimage.segments) {
      are_courses_of(result, party, pilgrimage)
    }
  }

  approved = ways.get((party.camp(), party.destination())) else return []
  approved.map(way => way.follow(party.speed(), party.column_meters(), party.stay_minutes()))
}

// The time matters more than the route, so every route is tried before the party is moved.
fn best_trip(bookings: Bookings, party: Party, courses: [Course], round_to: RoundMinutes) -> Trip? {
  claim if result is some(trip) {
    identical(trip.party, party)
      and courses.has(trip.course)
      and is_round(trip.departure, round_to)
      and bookings.allows(party, trip.course, trip.departure)
  }

  // If any trip at a round time would keep the rules, the party gets one that's as near to the
  // preferred time.
  claim every departure: ClockTime {
    every course in courses {
      if is_round(departure, round_to) and bookings.could_book(Trip { party, course, departure }) {
        result is some(trip) and party.distance(trip.departure) <= party.distance(departure)
      }
    }
  }

  times = party.times_by_preference(round_to)
  for at, departure in times {
    invariant every i in 0..at {
      every course in courses {
        not bookings.could_book(Trip { party, course, departure: times[i] })
      }
    }

    for course in courses {
      if bookings.allows(party, course, departure) { return Trip { party, course, departure } }
    }
  }

  none
}

// One for each of the party's requests that prefers another time. `departure` is none if the party
// is unplaced.
fn setbacks_of(
  party: Party,
  departure: ClockTime?,
  why: fn(Request) -> List<Bottleneck>,
) -> List<Setback> {
  claim every request: Request {
    every answer: ClockTime? {
      is_owed = answer == departure and departure != request.preferred
      times_told(result, request, answer)
        == if is_owed { times_among(party.members, request) } else { 0 }
    }
  }

  var setbacks = List<Setback>()
  for at, member in party.members {
    invariant every request: Request {
      every answer: ClockTime? {
        is_owed = answer == departure and departure != request.preferred
        times_told(setbacks, request, answer)
          == if is_owed { times_among(party.members[..at], request) } else { 0 }
      }
    }

    ask = member.request
    if ask.preferred != departure {
      setbacks.push(Setback { request: ask, departure, bottlenecks: why(ask) })
    }
  }

  setbacks
}

// Whether there's any trip to try for a party, however much room it would find.
fn is_grantable(party: Party, courses: [Course], round_to: RoundMinutes) -> Bool {
  claim every pilgrimage: Pilgrimage {
    if are_courses_of(courses, party, pilgrimage) and round_to == pilgrimage.round_to_minutes {
      result == could_ever_go(party, pilgrimage)
    }
  }

  if courses.is_empty() or not party.absent.is_empty() { return false }
  times = party.acceptable_times(round_to)
  prove if times.size > 0 { party.may_leave(times[0], round_to) }
  not times.is_empty()
}

// Adds the minutes that a trip moves its members, or a missed trip if `trip` is none.
fn add_inconvenience(edit tally: Tally, party: Party, trip: Trip?) {
  claim every group, before in old tally.by_group {
    tally.by_group.get(group) is some(total)
      and total.missed_trips
        == before.missed_trips + trips_missed_in(party.members, trip is none, group)
      and total.minutes_moved == before.minutes_moved + minutes_moved_in(party.members, trip, group)
  }

  for at, member in party.members {
    invariant every group, before in old tally.by_group {
      tally.by_group.get(group) is some(total)
        and total.missed_trips
          == before.missed_trips + trips_missed_in(party.members[..at], trip is none, group)
        and total.minutes_moved
          == before.minutes_moved + minutes_moved_in(party.members[..at], trip, group)
    }

    tally.record(member.request, trip?.departure)
  }
}

// A timetable in the making.
type Planner {
  pilgrimage: ProofOnly<Pilgrimage>,
  ways: Map<(Name, Name), List<Way>>,
  round_to: RoundMinutes,
  left_over: LeftOver,
  bookings: Bookings,
  tally: Tally,
  setbacks: List<Setback> = [],
  history: ProofOnly<History> = proof_only(History { kept: [], turns: [] }),
  days_counted: ProofOnly<List<time.Date>> = proof_only([]),  // The tally has their kept trips.
}
  claim @pilgrimage.segments.all_distinct(segment => segment.name)
  claim @bookings.trips == @history.kept + trips_of(@history.turns)
  claim marks_the_missed(@history.turns, @pilgrimage)
  claim are_totals(
    @tally.by_group,
    @pilgrimage.groups,
    trips_on(@history.kept, @days_counted),
    @history.turns,
  )
  claim worst_off_go_first(@history.kept, @history.turns)
  claim each_gets_the_nearest(@history.kept, @history.turns, @pilgrimage)
  claim every ask: Request {
    times_in_trips(@history.kept, ask) + times_in_turns(@history.turns, ask)
      == times_answered(@bookings.trips, @setbacks, ask)
  }
  claim has_ways_of(@ways, @pilgrimage.routes, @pilgrimage.segments)
  claim @round_to == @pilgrimage.round_to_minutes
  claim @bookings.segments == @pilgrimage.segments
    and @bookings.interval_minutes == @pilgrimage.interval_minutes
  claim every trip in @bookings.trips {
    is_true_party(trip.party, @pilgrimage) and takes_approved_route(trip, @pilgrimage)
  }
  claim tells_every_change(@bookings.trips, @setbacks)
  claim every method { @pilgrimage == old @pilgrimage }

spec fn Planner.answers(self, request: Request) -> Int {
  times_answered(@bookings.trips, @setbacks, request)
}

// No day has been planned yet.
spec fn Planner.has_only_kept(self) -> Bool { @history.turns.size == 0 and @days_counted.size == 0 }

fn Planner.new(pilgrimage: Pilgrimage, pairing: Pairing) -> Planner {
  proved require is_sound(pilgrimage)

  Planner {
    pilgrimage: proof_only(pilgrimage),
    ways: ways_by_ends(pilgrimage),
    round_to: pilgrimage.round_to_minutes,
    left_over: LeftOver.new(pairing),
    bookings: Bookings.new(pilgrimage.segments, pilgrimage.interval_minutes),
    tally: Tally.new(pilgrimage.groups),
  }
}

fn Planner.take_turn(edit self, party: Party) {
  proved require is_true_party(party, @pilgrimage)
    and may_go_next(party, @history.kept, @history.turns)
  claim @history.kept == old @history.kept and @days_counted == old @days_counted
  claim @history.turns.size == old @history.turns.size + 1
  claim @history.turns[..old @history.turns.size] == old @history.turns
  claim @history.turns[old @history.turns.size].party == party
  claim every ask: Request {
    @answers(ask) == (old self).answers(ask) + times_among(party.members, ask)
  }

  courses = courses_for(party, @ways)
  best = best_trip(@bookings, party, courses, @round_to)
  spec turn = Turn {
    party,
    trip: best,
    is_missed: best is none and could_ever_go(party, @pilgrimage),
  }

  prove gets_the_nearest(turn, @bookings.trips, @pilgrimage) by {
    has_every_course(courses, party, @pilgrimage)
  }

  setbacks = if best is some(trip) {
    setbacks_of(party, trip.departure, request => {
      why_moved(@bookings, party, courses, request, trip.departure, @round_to)
    })
  } else {
    reasons = why_unplaced(@bookings, @left_over, party, courses, @round_to)
    setbacks_of(party, none, request => reasons[request.wish()])
  }

  @history = proof_only(History { ..@history, turns: @history.turns + [turn] })
  @setbacks.append(setbacks)
  if best is not none or is_grantable(party, courses, @round_to) {
    add_inconvenience(edit @tally, party, best)
  }

  if best is some(trip) { @bookings.book(trip) }
}

fn Planner.plan_day(edit self, parties: [Party], day: ProofOnly<time.Date>) {
  proved require every party in parties {
    is_true_party(party, @pilgrimage) and day_of(party) == day
  }

  proved require every turn in @history.turns { day_of(turn.party) < day }
  proved require trips_on(@history.kept, @days_counted) == trips_before(@history.kept, day)
  claim @history.kept == old @history.kept and @days_counted == old @days_counted
  claim every turn in @history.turns { day_of(turn.party) <= day }
  claim every ask: Request {
    @answers(ask) == (old self).answers(ask) + times_in_parties(parties, ask)
  }

  // The order is settled before the day begins, so only earlier days count toward it.
  queue = @tally.turn_order(parties, @round_to)
  prove every party in queue { is_true_party(party, @pilgrimage) }
  prove every party in queue { day_of(party) == day }
  spec earlier_days = @history.turns
  spec kept_earlier = trips_before(@history.kept, day)
  prove every j, later in queue {
    every i in 0..=j {
      is_no_worse_off(later, queue[i].members[0].group, kept_earlier, earlier_days)
    }
  } by {
    tally_agrees(@tally, later, queue[i], kept_earlier, earlier_days, @pilgrimage)
  }

  for at, party in queue {
    invariant @history.turns.size == earlier_days.size + at
    invariant @history.turns[..earlier_days.size] == earlier_days
    invariant every i, turn in @history.turns[earlier_days.size..] { turn.party == queue[i] }
    invariant @pilgrimage == old @pilgrimage
    invariant @history.kept == old @history.kept and @days_counted == old @days_counted
    invariant every ask: Request {
      @answers(ask) == (old self).answers(ask) + times_in_parties(queue[..at], ask)
    }

    proof next_in_queue(
      queue,
      at,
      day,
      @history.kept,
      earlier_days,
      @history.turns[earlier_days.size..],
    )
    prove earlier_days + @history.turns[earlier_days.size..] == @history.turns
    @take_turn(party)
  }
}

// A kept trip counts as though it were granted on its own day, so it only changes who chooses first
// on later ones.
fn Planner.count_kept(edit self, trips: [Trip], day: ProofOnly<time.Date>) {
  proved require not @days_counted.has(day)
  proved require trips == @history.kept.filter(trip => day_of(trip.party) == day)
  claim @history == old @history and @days_counted == old @days_counted + [day]

  for at, trip in trips {
    invariant every group, before in old @tally.by_group {
      @tally.by_group.get(group) is some(total)
        and total.missed_trips == before.missed_trips
        and total.minutes_moved == before.minutes_moved + minutes_moved_on(trips[..at], group)
    }

    add_inconvenience(edit @tally, trip.party, trip)
  }

  prove every group: Name {
    minutes_moved_on(trips_on(@history.kept, @days_counted + [day]), group)
      == minutes_moved_on(trips_on(@history.kept, @days_counted), group)
        + minutes_moved_on(trips, group)
  } by {
    trips_of_one_more_day(@history.kept, @days_counted, day, group)
  }

  @days_counted = proof_only(@days_counted + [day])
}

fn trips_by_day(trips: [Trip]) -> Map<time.Date, List<Trip>> {
  claim every trip in trips { result.has(day_of(trip.party)) }
  claim every day: time.Date {
    (result.get(day) else []) == trips.filter(trip => day_of(trip.party) == day)
  }

  trips.group_by(trip => trip.party.day())
}

// `group_by` would copy every party.
fn split_by_day(take parties: List<Party>) -> Map<time.Date, List<Party>> {
  claim every party in old parties { result.has(party.day()) }
  claim every day: time.Date {
    (result.get(day) else []) == (old parties).filter(party => party.day() == day)
  }

  var by_day = Map<time.Date, List<Party>>()
  for at, party in take parties {
    invariant every done in (old parties)[..at] { by_day.has(done.day()) }
    invariant every day: time.Date {
      (by_day.get(day) else []) == (old parties)[..at].filter(done => done.day() == day)
    }

    by_day.get_or_insert(party.day(), []).push(party)
  }

  by_day
}

// In order, and each once.
fn days_of_either(some_days: [time.Date], others: [time.Date]) -> List<time.Date> {
  claim every day: time.Date { result.has(day) == (some_days.has(day) or others.has(day)) }
  claim is_in_order(result)

  Set.of(some_days + others).keys().sorted()
}

// Gives these parties their turns, day by day, in the room that any kept trips have left.
fn finish(take planner: Planner, take parties: List<Party>) -> Timetable {
  proved require is_sound(planner.pilgrimage) and planner.has_only_kept()
  proved require every party in parties { is_true_party(party, planner.pilgrimage) }
  proved require every ask: Request {
    planner.answers(ask) + times_in_parties(parties, ask)
      == times_in(planner.pilgrimage.requests, ask)
  }

  claim keeps_shared_rules(result.trips, result.setbacks, old planner.pilgrimage)
  claim every trip in result.trips {
    is_round(trip.departure, old planner.pilgrimage.round_to_minutes)
      or (old planner.history.kept).has(trip)
  }

  claim any history: History {
    history.kept == old planner.history.kept and comes_from(result, history, old planner.pilgrimage)
  }

  spec pilgrimage = planner.pilgrimage
  spec kept = planner.history.kept
  spec waiting = parties
  prove planner.bookings.trips == kept
  kept_by_day = trips_by_day(planner.bookings.trips)
  parties_by_day = split_by_day(parties)
  days = days_of_either(parties_by_day.keys(), kept_by_day.keys())
  prove every party in waiting { days.has(day_of(party)) } by {
    prove parties_by_day.has(party.day())
  }

  prove every trip in kept { days.has(day_of(trip.party)) } by {
    prove kept_by_day.has(trip.party.day())
  }

  for at, day in days {
    invariant planner.pilgrimage == pilgrimage
    invariant planner.history.kept == kept and planner.days_counted == days[..at]
    invariant if at < days.size {
      every turn in planner.history.turns { day_of(turn.party) < days[at] }
    }

    invariant every ask: Request {
      planner.answers(ask)
        == times_in_trips(kept, ask) + times_in_parties(parties_on(waiting, days[..at]), ask)
    }

    proof days_so_far(kept, days, at)
    prove (parties_by_day.get(day) else []) == waiting.filter(party => party.day() == day)
    prove waiting.filter(party => party.day() == day)
      == waiting.filter(party => day_of(party) == day)
    prove every ask: Request {
      times_in_parties(parties_on(waiting, days[..at + 1]), ask)
        == times_in_parties(parties_on(waiting, days[..at]), ask)
          + times_in_parties(parties_by_day.get(day) else [], ask)
    } by {
      parties_of_one_more_day(waiting, days[..at], day, ask)
      prove days[..at + 1] == days[..at] + [day]
    }

    planner.plan_day(parties_by_day.get(day) else [], proof_only(day))
    planner.count_kept(kept_by_day.get(day) else [], proof_only(day))
  }

  prove planner.days_counted == days
  prove trips_on(kept, days) == kept
  prove parties_on(waiting, days) == waiting
  proof rules_are_kept(planner.bookings, planner.setbacks, pilgrimage)
  proof turns_give_round_times(kept, planner.history.turns, pilgrimage)
  spec history = planner.history
  timetable = Timetable {
    trips: planner.bookings.trips,
    setbacks: planner.setbacks,
    inconvenience: planner.tally.by_group,
  }

  prove comes_from(timetable, history, pilgrimage)
  timetable
}

pub fn Timetable.draft(pilgrimage: Pilgrimage) -> Timetable fails Mistake {
  // Only a mistake stops the draft, and every mistake does.
  claim succeeds == is_sound(pilgrimage)

  // The trips are safe and as asked, and everyone is answered. planner_rules.stet has the list.
  claim if succeeds {
    keeps_shared_rules(result.trips, result.setbacks, pilgrimage)
  }

  // Every trip leaves at a round time.
  claim if succeeds {
    every trip in result.trips { trip.departure.minutes % pilgrimage.round_to_minutes == 0 }
  }

  // The timetable is what comes of taking turns. The worst off go first, and each gets the nearest
  // round time that's left.
  claim if succeeds {
    any history: History {
      history.kept.size == 0 and comes_from(result, history, pilgrimage)
    }
  }

  refuse_mistakes(pilgrimage)
  pairing = Pairing.new(pilgrimage)
  parties = form_parties(pilgrimage, pairing)
  finish(Planner.new(pilgrimage, pairing), parties)
}
