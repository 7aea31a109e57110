// Lemmas for the proofs in party.stet.
part of party

proof fn visitors_are_as_supplied(
  party: Party,
  visit: Visit,
  key: Company,
  company: [Group],
  requests_by_group: Map<Name, List<Request>>,
  pilgrimage: Pilgrimage,
) {
  require every name: Name {
    (requests_by_group.get(name) else [])
      == pilgrimage.requests.filter(request => request.group == name)
  }

  require every group in company { pilgrimage.groups.has(group) and company_of(group) == key }
  require every group in pilgrimage.groups {
    if company_of(group) == key { company.has(group) }
  }

  require are_visitors(party.members, visit, company, requests_by_group)
    and names_the_rest(party, company)
  claim is_accounted_for(party, pilgrimage.groups)
  claim is_as_supplied(party, pilgrimage)

  prove every group in company {
    requests_of(group, requests_by_group).count(request => is_for(request, visit))
      == visits_asked(pilgrimage.requests, group.name, visit.day, visit.destination)
  }
}

proof fn one_group_asks(
  groups: [Group],
  requests_by_group: Map<Name, List<Request>>,
  requests: [Request],
  ask: Request,
) {
  require groups.all_distinct(group => group.name)
  require every name: Name {
    (requests_by_group.get(name) else []) == requests.filter(request => request.group == name)
  }

  claim times_asked(groups, requests_by_group, ask)
    == if any group in groups { group.name == ask.group } { times_in(requests, ask) } else { 0 }

  if groups.last() is some(last) {
    one_group_asks(groups[..groups.size - 1], requests_by_group, requests, ask)
    prove times_in(requests_of(last, requests_by_group), ask)
      == if last.name == ask.group { times_in(requests, ask) } else { 0 }
  }
}

// Stepping from one round time lands on the next, and skips none.
proof fn next_round_time(minutes: Int, round_to: RoundMinutes) {
  require minutes >= 0 and minutes % round_to == 0
  claim (minutes + round_to) % round_to == 0
  claim every departure: ClockTime {
    if minutes < departure.minutes < minutes + round_to { not is_round(departure, round_to) }
  }
}
