// Joins the requests of companions into parties. A party is placed whole or not at all, and a group
// with no companions is a party of one.
import time
import ./clock { ClockTime, midnight }
import ./mistakes { is_sound }
import ./pairing { Pairing }
import ./pilgrimage {
  Amount, Group, Name, Pilgrimage, PositiveAmount, Request, RoundMinutes, Wish, is_round,
}

part party_lemmas

pub data Member { group: Group, request: Request }
pub type Members = List<Member> where it.size > 0

// The members ask for the same destination on the same day, and share a camp.
pub data Party {
  members: Members,
  absent: List<Name>,  // The companions who have no request in it.
}

pub fn Party.day(self) -> time.Date { @members[0].request.day }

// A time of the party's day, on the timeline that all days share.
pub fn Party.start(self, departure: ClockTime) -> Int { midnight(@day()) + departure.minutes }

pub fn Party.camp(self) -> Name { @members[0].group.camp }

pub fn Party.destination(self) -> Name { @members[0].request.destination }

pub fn Party.people(self) -> Size { @members.sum(member => member.group.people) }

// Companions walk one behind another.
pub fn Party.column_meters(self) -> Size { @members.sum(member => member.group.column_meters) }

pub fn Party.needs_step_free(self) -> Bool { @members.any(member => member.group.needs_step_free) }

pub fn Party.accepts(self, departure: Int) -> Bool {
  @members.all(member => member.request.accepts(departure))
}

pub spec fn Party.has_wish(self, wish: Wish) -> Bool {
  any member in @members {
    ask = member.request
    (wish.day, wish.group, wish.destination, wish.preferred)
      == (ask.day, ask.group, ask.destination, ask.preferred)
  }
}

// The member whose preferred time the party aims for.
pub fn Party.lead(self) -> read Member { @members[0] }

pub spec fn Party.may_leave(self, departure: ClockTime, round_to: RoundMinutes) -> Bool {
  is_round(departure, round_to) and @accepts(departure.minutes)
}

// The round times that every member accepts, in order.
pub fn Party.acceptable_times(self, round_to: RoundMinutes = 1) -> List<ClockTime> {
  claim every departure: ClockTime { result.has(departure) == @may_leave(departure, round_to) }

  windows = @lead().request.windows
  first = windows.map(window => window.from.minutes).min() else return []
  last = windows.map(window => window.to.minutes).max() else return []
  var times = List<ClockTime>()
  for minutes in first.round_up(round_to)..last + 1 by round_to {
    invariant minutes % round_to == 0
    invariant every departure: ClockTime {
      times.has(departure) == (departure.minutes < minutes and @may_leave(departure, round_to))
    }

    proof next_round_time(minutes, round_to)
    if @accepts(minutes) { times.push(ClockTime { minutes }) }
  }

  times
}

// Whether it lacks a companion, or its members share no minute, round or not. This is for the
// library's callers, who have only the party. The planner goes by what pairing decided.
pub fn Party.is_left_over(self) -> Bool {
  not @absent.is_empty() or @acceptable_times(round_to: 1).is_empty()
}

pub spec fn Party.distance(self, departure: ClockTime) -> Int {
  (departure.minutes - @members[0].request.preferred.minutes).abs()
}

// The nearest to the lead's preferred time comes first. Of two that are as near, the earlier does.
pub fn Party.times_by_preference(self, round_to: RoundMinutes = 1) -> List<ClockTime> {
  claim every departure: ClockTime { result.has(departure) == @may_leave(departure, round_to) }
  claim every j, later in result {
    every i in 0..j { @distance(result[i]) <= @distance(later) }
  }

  @acceptable_times(round_to).sorted_by(departure => @lead().request.minutes_moved(departure))
}

// Companions walk at the pace of the slowest.
pub spec fn Party.has_speed(self, speed: Int) -> Bool {
  (any member in @members { member.group.meters_per_minute == speed })
    and every member in @members { speed <= member.group.meters_per_minute }
}

pub fn Party.speed(self) -> PositiveAmount {
  claim @has_speed(result)

  @members.map(member => member.group.meters_per_minute).min() else panic("a party has members")
}

// Companions all wait for the one that stays longest.
pub spec fn Party.has_stay(self, minutes: Int) -> Bool {
  (any member in @members { member.request.stay_minutes == minutes })
    and every member in @members { member.request.stay_minutes <= minutes }
}

pub fn Party.stay_minutes(self) -> Amount {
  claim @has_stay(result)

  @members.map(member => member.request.stay_minutes).max() else panic("a party has members")
}

// Every companion of every member is in the party too, unless it's listed as absent.
pub spec fn is_accounted_for(party: Party, groups: [Group]) -> Bool {
  every member in party.members {
    every group in groups {
      if group.party is not none and group.party == member.group.party {
        party.absent.has(group.name) or party.members.any(other => other.group.name == group.name)
      }
    }
  }
}

spec fn are_companions(a: Group, b: Group) -> Bool { a.party is not none and a.party == b.party }

// How many requests a group has made for one place on one day.
spec fn visits_asked(requests: [Request], group: Name, day: time.Date, destination: Name) -> Int {
  requests.count(ask => ask.group == group and ask.day == day and ask.destination == destination)
}

// An absent group is a real companion, which asked for fewer of these visits than the member did.
spec fn is_absent(name: Name, member: Member, pilgrimage: Pilgrimage) -> Bool {
  ask = member.request
  (any group in pilgrimage.groups { group.name == name and are_companions(group, member.group) })
    and visits_asked(pilgrimage.requests, name, ask.day, ask.destination)
      < visits_asked(pilgrimage.requests, ask.group, ask.day, ask.destination)
}

spec fn belong_together(a: Member, b: Member) -> Bool {
  (a.group.name == b.group.name or are_companions(a.group, b.group))
    and a.request.day == b.request.day
    and a.request.destination == b.request.destination
}

// The members are supplied groups, each with a request of its own. They're different companions,
// who ask for the same place on the same day.
pub spec fn is_as_supplied(party: Party, pilgrimage: Pilgrimage) -> Bool {
  (every member in party.members {
    pilgrimage.groups.has(member.group)
      and pilgrimage.requests.has(member.request)
      and member.request.group == member.group.name
      and every name in party.absent { is_absent(name, member, pilgrimage) }
  })
    and party.members.all_distinct(member => member.group.name)
    and every one in party.members {
      every other in party.members { belong_together(one, other) }
    }
}

// How many times a request is in a list.
pub spec fn times_in(requests: [Request], request: Request) -> Int {
  requests.count(other => other == request)
}

pub spec fn times_among(members: [Member], request: Request) -> Int {
  members.count(member => member.request == request)
}

pub spec fn times_in_parties(parties: [Party], request: Request) -> Int {
  parties.sum(party => times_among(party.members, request))
}

// Groups are companions if they're in the same company.
type Company = alone(Name) | together(Name)

fn company_of(group: Group) -> Company {
  if group.party is some(party) { :together(party) } else { :alone(group.name) }
}

// Companions may visit a place more than once in a day. Their requests with the same number go
// together.
data Visit { day: time.Date, destination: Name, number: Int }

spec fn is_for(request: Request, visit: Visit) -> Bool {
  request.day == visit.day and request.destination == visit.destination
}

// Whether a group that has made these requests asks for a visit.
spec fn asks_for(requests: [Request], visit: Visit) -> Bool {
  0 <= visit.number < requests.count(request => is_for(request, visit))
}

// Each of one group's requests, with the visit that it's for.
fn number_visits(group: Name, requests: [Request], pairing: Pairing) -> Map<Visit, Request> {
  claim every visit: Visit { result.has(visit) == asks_for(requests, visit) }
  claim every visit, request in result { requests.has(request) and is_for(request, visit) }
  claim every ask: Request { times_in(result.values(), ask) == times_in(requests, ask) }

  var numbered = Map<Visit, Request>()
  by_place = requests.group_by(ask => (ask.day, ask.destination))
  for (day, destination), repeats in by_place {
    invariant every visit: Visit {
      numbered.has(visit)
        == (asks_for(requests, visit) and not _rest.has((visit.day, visit.destination)))
    }

    invariant every visit, request in numbered { requests.has(request) and is_for(request, visit) }

    invariant every ask: Request {
      times_in(numbered.values(), ask)
        == if _rest.has((ask.day, ask.destination)) { 0 } else { times_in(requests, ask) }
    }

    spec before = numbered
    prove repeats.size == requests.count(ask => (ask.day, ask.destination) == (day, destination))
    prove every visit: Visit {
      if visit.day == day and visit.destination == destination {
        requests.count(ask => is_for(ask, visit)) == repeats.size
      }
    } by {
      count_same(
        requests,
        ask => is_for(ask, visit),
        ask => (ask.day, ask.destination) == (day, destination),
      )
    }

    in_order = pairing.line_up(group, repeats)
    prove every ask: Request {
      times_in(in_order, ask)
        == if (ask.day, ask.destination) == (day, destination) {
          times_in(requests, ask)
        } else {
          0
        }
    }

    for number, request in in_order {
      invariant every ask: Request {
        times_in(numbered.values(), ask)
          == times_in(before.values(), ask) + times_in(in_order[..number], ask)
      }

      invariant every visit: Visit {
        numbered.has(visit)
          == (before.has(visit)
            or (visit.day == day
              and visit.destination == destination
              and 0 <= visit.number < number))
      }

      invariant every visit, ask in numbered { requests.has(ask) and is_for(ask, visit) }

      numbered[Visit { day, destination, number }] = request
    }
  }

  numbered
}

spec fn requests_of(group: Group, requests_by_group: Map<Name, List<Request>>) -> [Request] {
  requests_by_group.get(group.name) else []
}

// The members are just those of the company who ask for the visit, each with its request.
spec fn are_visitors(
  members: [Member],
  visit: Visit,
  company: [Group],
  requests_by_group: Map<Name, List<Request>>,
) -> Bool {
  (every member in members {
    requests = requests_of(member.group, requests_by_group)
    company.has(member.group)
      and requests.has(member.request)
      and is_for(member.request, visit)
      and asks_for(requests, visit)
  })
    and members.all_distinct(member => member.group.name)
    and every group in company {
      if asks_for(requests_of(group, requests_by_group), visit) {
        any member in members { member.group.name == group.name }
      }
    }
}

spec fn times_in_visits(visits: Map<Visit, List<Member>>, request: Request) -> Int {
  visits.entry_list().sum(entry => times_among(entry.value, request))
}

spec fn times_asked(
  company: [Group],
  requests_by_group: Map<Name, List<Request>>,
  request: Request,
) -> Int {
  company.sum(group => times_in(requests_of(group, requests_by_group), request))
}

fn visits_by(
  company: [Group],
  requests_by_group: Map<Name, List<Request>>,
  pairing: Pairing,
) -> Map<Visit, List<Member>> {
  proved require company.all_distinct(group => group.name)
  claim every visit: Visit {
    are_visitors(result.get(visit) else [], visit, company, requests_by_group)
  }

  claim every ask: Request {
    times_in_visits(result, ask) == times_asked(company, requests_by_group, ask)
  }

  var visits = Map<Visit, List<Member>>()
  for at, group in company {
    invariant every ask: Request {
      times_in_visits(visits, ask) == times_asked(company[..at], requests_by_group, ask)
    }

    invariant every visit: Visit {
      are_visitors(visits.get(visit) else [], visit, company[..at], requests_by_group)
    }

    requests = requests_by_group.get(group.name) else continue
    spec before = visits
    numbered = number_visits(group.name, requests, pairing)
    for visit, request in numbered {
      invariant every ask: Request {
        times_in_visits(visits, ask) + _rest.entry_list().count(entry => entry.value == ask)
          == times_in_visits(before, ask) + times_in(requests, ask)
      }

      invariant every other: Visit {
        if numbered.get(other) is some(ask) and not _rest.has(other) {
          (visits.get(other) else [])
            == (before.get(other) else []) + [Member { group, request: ask }]
        } else {
          visits.get(other) == before.get(other)
        }
      }

      visits.get_or_insert(visit, []).push(Member { group, request })
    }
  }

  visits
}

// The absent are just those of the company who aren't members.
spec fn names_the_rest(party: Party, company: [Group]) -> Bool {
  every name: Name {
    party.absent.has(name)
      == ((any group in company { group.name == name })
        and every member in party.members { member.group.name != name })
  }
}

fn Party.of(members: Members, company: [Group]) -> Party {
  claim result.members == members and names_the_rest(result, company)

  absent = company.filter(group => not members.any(member => member.group.name == group.name))
  Party { members, absent: absent.map(group => group.name) }
}

pub fn form_parties(pilgrimage: Pilgrimage, pairing: Pairing) -> List<Party> {
  proved require is_sound(pilgrimage)
  claim every party in result {
    is_accounted_for(party, pilgrimage.groups) and is_as_supplied(party, pilgrimage)
  }

  claim every ask: Request {
    times_in_parties(result, ask) == times_in(pilgrimage.requests, ask)
  }

  requests_by_group = pilgrimage.requests.group_by(request => request.group)
  companies = pilgrimage.groups.group_by(company_of)
  prove every ask: Request {
    companies.entry_list().sum(entry => times_asked(entry.value, requests_by_group, ask))
      == times_in(pilgrimage.requests, ask)
  } by {
    sum_by_groups(
      pilgrimage.groups,
      company_of,
      companies,
      group => times_in(requests_of(group, requests_by_group), ask),
    )
    one_group_asks(pilgrimage.groups, requests_by_group, pilgrimage.requests, ask)
  }

  var parties = List<Party>()
  for key, company in companies {
    invariant every party in parties {
      is_accounted_for(party, pilgrimage.groups) and is_as_supplied(party, pilgrimage)
    }

    invariant every ask: Request {
      times_in_parties(parties, ask)
          + _rest.entry_list().sum(entry => times_asked(entry.value, requests_by_group, ask))
        == times_in(pilgrimage.requests, ask)
    }

    spec before = parties
    visits = visits_by(company, requests_by_group, pairing)
    for visit, members in visits {
      invariant every party in parties {
        is_accounted_for(party, pilgrimage.groups) and is_as_supplied(party, pilgrimage)
      }

      invariant every ask: Request {
        times_in_parties(parties, ask)
            + _rest.entry_list().sum(entry => times_among(entry.value, ask))
          == times_in_parties(before, ask) + times_in_visits(visits, ask)
      }

      party = Party.of(members, company)
      proof visitors_are_as_supplied(party, visit, key, company, requests_by_group, pilgrimage)
      parties.push(party)
    }
  }

  parties
}
