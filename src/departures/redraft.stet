// Drafts a timetable again after its times were given out. The announced trips are tried first,
// and the other parties then take their turns as in any draft.
part of planner

// An announced trip that its party may keep, as it would be walked now.
data Candidate {
  trip: Trip,
  position: Size,  // Where it is among the announced trips. The parts of a split party share one.
}

// How a party would walk an announced trip now. It's none if that route no longer goes there from
// its camp, or if a member no longer accepts the time.
fn announced_course(party: Party, courses: [Course], was: AnnouncedTrip) -> read Course? {
  if not party.accepts(was.departure.minutes) { return none }
  courses.first_where(course => course.route == was.route)
}

fn candidate_for(party: Party, courses: [Course], announced: Announced) -> Candidate? {
  claim if result is some(found) {
    identical(found.trip.party, party)
      and courses.has(found.trip.course)
      and is_announced(found.trip, announced)
  }

  // No announced trip that the party could take is overlooked.
  claim every trip: Trip {
    if trip.party == party
        and courses.all_distinct(course => course.route)
        and courses.has(trip.course)
        and is_announced(trip, announced)
        and party.accepts(trip.departure.minutes) {
      result is some(found) and found.trip == trip
    }
  }

  position = try announced.position_of(party.lead().request.wish())
  was = announced.trips[position]
  if not party.members.all(member => was.wishes.has(member.request.wish())) { return none }
  course = try announced_course(party, courses, was)
  Candidate { trip: Trip { party, course, departure: was.departure }, position }
}

// How many people still ask for each announced trip, in all the parts of its party.
fn people_by_position(candidates: [Candidate], remnants: [Remnant]) -> Map<Size, Size> {
  var people = Map<Size, Size>()
  for candidate in candidates {
    people.get_or_insert(candidate.position, 0) += candidate.trip.party.people()
  }

  for remnant in remnants {
    people.get_or_insert(remnant.position, 0) += remnant.party.people()
  }

  people
}

// The order in which trips are tried. Destinations only decide if the announced draft has a group
// leave on two trips at once.
fn Candidate.precedence(
  self,
  announced: Announced,
  people: Map<Size, Size>,
) -> (Bool, (Int, Int), time.Date, Int, Name, Name) {
  (party, was) = (@trip.party, announced.trips[@position])
  has_changed = people[@position] > was.people
    or @trip.times() != (was.arrival, was.start_back, was.back_in_camp)
  names = party.members.map(member => member.group.name).sorted()
  worst = names.map(name => announced.totals[name].rank()).min() else panic("a party has members")
  (has_changed, worst, party.day(), @trip.departure.minutes, names[0], party.destination())
}

fn Planner.keep(edit self, trip: Trip) {
  proved require @has_only_kept() and @bookings.allows(trip.party, trip.course, trip.departure)
  proved require is_true_party(trip.party, @pilgrimage) and takes_approved_route(trip, @pilgrimage)
  claim @has_only_kept() and @history.kept == old @history.kept + [trip]
  claim every ask: Request {
    @answers(ask) == (old self).answers(ask) + times_among(trip.party.members, ask)
  }

  @history = proof_only(History { ..@history, kept: @history.kept + [trip] })
  @setbacks.append(setbacks_of(trip.party, trip.departure, _ => [:announced]))
  @bookings.book(trip)
}

// Each party either has a candidate or is unmatched.
data Matching {
  candidates: List<Candidate>,  // In the order in which they're tried.
  unmatched: List<Party>,
  remnants: List<Remnant>,  // The unmatched requests that lose a trip for want of a companion.
}

fn Planner.match_announced(self, parties: [Party], announced: Announced) -> Matching {
  proved require @pilgrimage.routes.all_distinct(route => route.name)
  proved require every party in parties { is_true_party(party, @pilgrimage) }
  claim every candidate in result.candidates {
    is_candidate(candidate.trip, announced, @pilgrimage)
  }

  claim every party in result.unmatched { is_true_party(party, @pilgrimage) }
  claim every party in parties {
    has_its_candidate(party, result.candidates, announced, @pilgrimage)
  }

  claim every ask: Request {
    times_in_candidates(result.candidates, ask) + times_in_parties(result.unmatched, ask)
      == times_in_parties(parties, ask)
  }

  var candidates = List<Candidate>(), unmatched = List<Party>()
  for at, party in parties {
    invariant every candidate in candidates { is_candidate(candidate.trip, announced, @pilgrimage) }
    invariant every other in unmatched { is_true_party(other, @pilgrimage) }
    invariant every done in parties[..at] {
      has_its_candidate(done, candidates, announced, @pilgrimage)
    }

    invariant every ask: Request {
      times_in_candidates(candidates, ask) + times_in_parties(unmatched, ask)
        == times_in_parties(parties[..at], ask)
    }

    courses = courses_for(party, @ways)
    proof has_every_course(courses, party, @pilgrimage)
    proof courses_differ_in_name(courses, party, @pilgrimage)
    if candidate_for(party, courses, announced) is some(candidate) {
      candidates.push(candidate)
    } else {
      unmatched.push(party)
    }
  }

  // A trip that has lost its route or its time isn't tried, so no companion is blamed for it.
  var remnants = @left_over.remnants(unmatched, announced)
  remnants.retain(remnant => {
    (party, was) = (remnant.party, announced.trips[remnant.position])
    announced_course(party, courses_for(party, @ways), was) is not none
  })

  people = people_by_position(candidates, remnants)
  candidates.sort_by(candidate => candidate.precedence(announced, people))
  Matching { candidates, unmatched, remnants }
}

// The parties that keep no trip, and what stopped those of their trips that were tried.
data Unkept { parties: List<Party>, stopped: Reasons = Map() }

fn Unkept.explain(edit self, take reasons: Reasons) {
  for wish, bottlenecks in take reasons { @stopped[wish] = bottlenecks }
}

// Keeps each announced trip that breaks no rule beside those that were kept before it.
fn Planner.keep_announced(edit self, parties: [Party], announced: Announced) -> Unkept {
  proved require is_sound(@pilgrimage) and @has_only_kept() and @history.kept.size == 0
  proved require every party in parties { is_true_party(party, @pilgrimage) }
  claim @has_only_kept() and keeps_what_it_can(@history.kept, parties, announced, @pilgrimage)
  claim every party in result.parties { is_true_party(party, @pilgrimage) }
  claim every ask: Request {
    @answers(ask) + times_in_parties(result.parties, ask) == times_in_parties(parties, ask)
  }

  Matching { candidates, unmatched, remnants } = @match_announced(parties, announced)
  spec untried = unmatched
  var unkept = Unkept { parties: unmatched }
  for remnant in remnants { unkept.explain(@left_over.reasons(remnant.party)) }
  for at, candidate in candidates {
    invariant @pilgrimage == old @pilgrimage and @has_only_kept()
    invariant every kept in @history.kept { is_announced(kept, announced) }
    invariant every tried in candidates[..at] { is_settled(tried.trip, @history.kept, @pilgrimage) }
    invariant every party in unkept.parties { is_true_party(party, @pilgrimage) }
    invariant every ask: Request {
      @answers(ask) + times_in_parties(unkept.parties, ask)
        == times_in_candidates(candidates[..at], ask) + times_in_parties(untried, ask)
    }

    trip = candidate.trip
    if @bookings.allows(trip.party, trip.course, trip.departure) {
      prove every tried in candidates[..at] {
        is_settled(tried.trip, @history.kept + [trip], @pilgrimage)
      } by {
        stays_settled(tried.trip, @history.kept, trip, @pilgrimage)
      }

      @keep(trip)
    } else {
      unkept.explain(why_given_up(@bookings, @left_over, trip))
      unkept.parties.push(trip.party)
    }
  }

  unkept
}

pub fn Timetable.redraft(pilgrimage: Pilgrimage, announced: Announced) -> Timetable fails Mistake {
  claim succeeds == is_sound(pilgrimage)

  // It's as safe and as complete as any draft, whatever was announced.
  claim if succeeds {
    keeps_shared_rules(result.trips, result.setbacks, pilgrimage)
  }

  // Nobody is given a time that isn't round, unless they've already been told it.
  claim if succeeds {
    every trip in result.trips {
      trip.departure.minutes % pilgrimage.round_to_minutes == 0 or is_announced(trip, announced)
    }
  }

  // The announced trips are kept where they can be, and everyone else then takes turns.
  claim if succeeds {
    parties = form_parties(pilgrimage, Pairing.new(pilgrimage))
    any history: History {
      keeps_what_it_can(history.kept, parties, announced, pilgrimage)
        and comes_from(result, history, pilgrimage)
    }
  }

  claim if succeeds {
    result.differences is some(differences)
      and tells_who_differs(differences, announced, result.trips)
      and unlisted_go_as_announced(differences, announced, result.trips)
  }

  refuse_mistakes(pilgrimage)
  pairing = Pairing.new(pilgrimage)
  parties = form_parties(pilgrimage, pairing)
  var planner = Planner.new(pilgrimage, pairing)
  unkept = planner.keep_announced(parties, announced)
  timetable = finish(planner, unkept.parties)
  differences = find_differences(announced, timetable.trips, unkept.stopped)
  Timetable { ..timetable, differences }
}
