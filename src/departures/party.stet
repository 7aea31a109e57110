// Joins the requests of companions into parties. A party is placed whole or not at all, and a group
// with no companions is a party of one.
import time
import ./clock { ClockTime, midnight }
import ./pilgrimage { Amount, Group, Name, Pilgrimage, PositiveAmount, Request }

pub data Member { group: Group, request: Request }
pub type Members = List<Member> where it.size > 0

// The members ask for the same destination on the same day, and share a camp.
pub data Party {
  members: Members,
  absent: List<Name>,  // The companions who didn't ask for this trip.
}

pub fn Party.day(self) -> time.Date { @members[0].request.day }

// A time of the party's day, on the timeline that all days share.
pub fn Party.start(self, departure: ClockTime) -> Int { midnight(@day()) + departure.minutes }

pub fn Party.camp(self) -> Name { @members[0].group.camp }

pub fn Party.destination(self) -> Name { @members[0].request.destination }

pub fn Party.people(self) -> Size { @members.sum(member => member.group.people) }

pub fn Party.needs_step_free(self) -> Bool { @members.any(member => member.group.needs_step_free) }

pub fn Party.accepts(self, departure: Int) -> Bool {
  @members.all(member => member.request.accepts(departure))
}

// The member whose preferred time the party aims for.
pub fn Party.lead(self) -> read Member { @members[0] }

// The times that every member accepts, in order.
pub fn Party.acceptable_times(self) -> List<ClockTime> {
  claim every departure: ClockTime { result.has(departure) == @accepts(departure.minutes) }

  windows = @lead().request.windows
  first = windows.map(window => window.from.minutes).min() else return []
  last = windows.map(window => window.to.minutes).max() else return []
  var times = List<ClockTime>()
  for minutes in first..last + 1 {
    invariant every departure: ClockTime {
      times.has(departure) == (departure.minutes < minutes and @accepts(departure.minutes))
    }

    if @accepts(minutes) { times.push(ClockTime { minutes }) }
  }

  times
}

pub spec fn Party.distance(self, departure: ClockTime) -> Int {
  (departure.minutes - @members[0].request.preferred.minutes).abs()
}

// The nearest to the lead's preferred time comes first. Of two that are as near, the earlier does.
pub fn Party.times_by_preference(self) -> List<ClockTime> {
  claim every departure: ClockTime { result.has(departure) == @accepts(departure.minutes) }
  claim every j, later in result {
    every i in 0..j { @distance(result[i]) <= @distance(later) }
  }

  @acceptable_times().sorted_by(departure => @lead().request.minutes_moved(departure))
}

// Companions walk at the pace of the slowest.
pub spec fn Party.has_speed(self, speed: Int) -> Bool {
  (any member in @members { member.group.meters_per_minute == speed })
    and every member in @members { speed <= member.group.meters_per_minute }
}

pub fn Party.speed(self) -> PositiveAmount {
  claim @has_speed(result)

  @members.map(member => member.group.meters_per_minute).min() else panic("a party has members")
}

// Companions all wait for the one that stays longest.
pub spec fn Party.has_stay(self, minutes: Int) -> Bool {
  (any member in @members { member.request.stay_minutes == minutes })
    and every member in @members { member.request.stay_minutes <= minutes }
}

pub fn Party.stay_minutes(self) -> Amount {
  claim @has_stay(result)

  @members.map(member => member.request.stay_minutes).max() else panic("a party has members")
}

// Every companion of every member is in the party too, unless it's listed as absent.
pub spec fn is_accounted_for(party: Party, groups: [Group]) -> Bool {
  every member in party.members {
    every group in groups {
      if group.party is not none and group.party == member.group.party {
        party.absent.has(group.name) or party.members.any(other => other.group.name == group.name)
      }
    }
  }
}

// Groups are companions if they're in the same company.
type Company = alone(Name) | together(Name)

fn company_of(group: Group) -> Company {
  if group.party is some(party) { :together(party) } else { :alone(group.name) }
}

// Companions who visit a place more than once in a day make their first visits together, then their
// second visits, and so on.
data Visit { day: time.Date, destination: Name, number: Int }

// The key has all that two such requests can differ in, so that the input's order never decides.
fn visit_order(request: Request) -> (Int, List<(Int, Int)>, Int) {
  windows: List<(Int, Int)> =
    request.windows.map(window => (window.from.minutes, window.to.minutes))
  (request.preferred.minutes, windows, request.stay_minutes)
}

fn parties_in(company: [Group], requests_by_group: Map<Name, List<Request>>) -> List<Party> {
  claim every party in result {
    every member in party.members { company.has(member.group) }
  }

  claim every party in result {
    every group in company {
      party.absent.has(group.name) or party.members.any(other => other.group.name == group.name)
    }
  }

  var visits = Map<Visit, List<Member>>()
  for group in company {
    invariant every _, members in visits {
      every member in members { company.has(member.group) }
    }

    requests = requests_by_group.get(group.name) else continue
    for (day, destination), repeats in requests.group_by(ask => (ask.day, ask.destination)) {
      invariant every _, members in visits {
        every member in members { company.has(member.group) }
      }

      for number, request in repeats.sorted_by(visit_order) {
        invariant every _, members in visits {
          every member in members { company.has(member.group) }
        }

        visits.get_or_insert(Visit { day, destination, number }, []).push(Member { group, request })
      }
    }
  }

  visits.map((_, members) => {
    absent = company.filter(group => not members.any(member => member.group.name == group.name))
    Party { members, absent: absent.map(group => group.name) }
  })
}

pub fn form_parties(pilgrimage: Pilgrimage) -> List<Party> {
  claim every party in result { is_accounted_for(party, pilgrimage.groups) }

  requests_by_group = pilgrimage.requests.group_by(request => request.group)
  var parties = List<Party>()
  for _, company in pilgrimage.groups.group_by(company_of) {
    invariant every party in parties { is_accounted_for(party, pilgrimage.groups) }

    parties.append(parties_in(company, requests_by_group))
  }

  parties
}
