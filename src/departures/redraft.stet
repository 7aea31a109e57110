// Drafts a timetable again after its times were given out. The announced trips are tried first,
// and the other parties then take their turns as in any draft.
part of planner

// An announced trip that its party may keep, as it would be walked now.
data Candidate {
  trip: Trip,
  is_unchanged: Bool,  // It has no more people than announced, and the same times.
}

fn candidate_for(party: Party, courses: [Course], announced: Announced) -> Candidate? {
  was = try announced.trip_of(party.lead().request.wish())
  if was.wishes != Set.of(party.members.map(member => member.request.wish())) { return none }
  if not party.accepts(was.departure.minutes) { return none }
  course = try courses.first_where(course => course.route == was.route)
  trip = Trip { party, course, departure: was.departure }
  is_unchanged =
    party.people() <= was.people and trip.times() == (was.arrival, was.start_back, was.back_in_camp)
  Candidate { trip, is_unchanged }
}

// The order in which trips are tried. Destinations only decide if the announced draft has a group
// leave on two trips at once.
fn Candidate.precedence(
  self,
  announced: Announced,
) -> (Bool, (Int, Int), time.Date, Int, Name, Name) {
  party = @trip.party
  names = party.members.map(member => member.group.name).sorted()
  worst = names.map(name => announced.totals[name].rank()).min() else panic("a party has members")
  (not @is_unchanged, worst, party.day(), @trip.departure.minutes, names[0], party.destination())
}

fn Planner.keep(edit self, trip: Trip) {
  requests = trip.party.members.map(member => member.request)
  moved = requests.filter(request => request.preferred != trip.departure)
  @setbacks.append(moved.map(request => Setback {
    request,
    departure: trip.departure,
    bottlenecks: [:announced],
  }))

  @bookings.book(trip)
}

// The parties that keep no trip, and what stopped those of their trips that were tried.
data Unkept { parties: List<Party> = [], stopped: Map<Wish, List<Bottleneck>> = Map() }

// Keeps each announced trip that breaks no rule beside those that were kept before it.
fn Planner.keep_announced(edit self, parties: [Party], announced: Announced) -> Unkept {
  var candidates = List<Candidate>(), unkept = Unkept {}
  for party in parties {
    if candidate_for(party, courses_for(party, @ways), announced) is some(candidate) {
      candidates.push(candidate)
    } else {
      unkept.parties.push(party)
    }
  }

  candidates.sort_by(candidate => candidate.precedence(announced))
  for candidate in candidates {
    trip = candidate.trip
    if @bookings.allows(trip.party, trip.course, trip.departure) {
      @keep(trip)
    } else {
      bottlenecks = why_given_up(@bookings, trip)
      for member in trip.party.members { unkept.stopped[member.request.wish()] = bottlenecks }
      unkept.parties.push(trip.party)
    }
  }

  unkept
}

pub fn Timetable.redraft(pilgrimage: Pilgrimage, announced: Announced) -> Timetable fails Mistake {
  refuse_mistakes(pilgrimage)
  var planner = Planner.new(pilgrimage)
  unkept = planner.keep_announced(form_parties(pilgrimage), announced)
  timetable = finish(planner, unkept.parties)
  differences = find_differences(announced, timetable.trips, unkept.stopped)
  Timetable { ..timetable, differences }
}
