// Finds the mistakes in a pilgrimage that no single value shows, such as a misspelled name. A
// timetable that was drafted around one would look right and be wrong, so none is drafted.
import time
import ./clock { ClockTime }
import ./pilgrimage { Group, Name, Pilgrimage, Request, Route, Wish }

pub type Kind = camp | segment | route | group

pub type Mistake =
  | repeated_name(kind: Kind, name: Name)
  | unknown_name(kind: Kind, name: Name)
  | companions_in_different_camps(party: Name)
  | preferred_outside_windows(group: Name, day: time.Date)
  | lone_party(party: Name, group: Name)
  | repeated_request(group: Name, day: time.Date, destination: Name, preferred: ClockTime)

pub Mistake is Shown {
  fn text(self) -> Text {
    match self {
      :repeated_name(kind, name) => "more than one {kind.name} is named \"{name}\""
      :unknown_name(kind, name) => "no {kind.name} is named \"{name}\""
      :companions_in_different_camps(party) =>
        "the companions in party \"{party}\" can't leave together, as their camps differ"
      :preferred_outside_windows(group, day) =>
        "group \"{group}\" prefers a time on {day} that's in none of its windows"
      :lone_party(party, group) => "party \"{party}\" is named only by group \"{group}\""
      :repeated_request(group, day, destination, preferred) =>
        "group \"{group}\" asks more than once for \"{destination}\" at {preferred} on {day}"
    }
  }
}

pub spec fn has_unique_names(pilgrimage: Pilgrimage) -> Bool {
  pilgrimage.camps.all_distinct(camp => camp)
    and pilgrimage.segments.all_distinct(segment => segment.name)
    and pilgrimage.groups.all_distinct(group => group.name)
    and pilgrimage.routes.all_distinct(route => route.name)
}

spec fn are_segments(names: [Name], pilgrimage: Pilgrimage) -> Bool {
  every name in names {
    any segment in pilgrimage.segments { segment.name == name }
  }
}

spec fn is_sound_route(route: Route, pilgrimage: Pilgrimage) -> Bool {
  pilgrimage.camps.has(route.camp)
    and are_segments(route.out, pilgrimage)
    and if route.back is some(back) { are_segments(back, pilgrimage) }
}

pub spec fn companions_share_camps(groups: [Group]) -> Bool {
  every one in groups {
    every other in groups {
      if one.party is not none and one.party == other.party { one.camp == other.camp }
    }
  }
}

// A party that only one group names is likely a misspelling of another's.
spec fn has_no_lone_party(groups: [Group]) -> Bool {
  every group in groups {
    if group.party is not none {
      any other in groups { other.party == group.party and other.name != group.name }
    }
  }
}

spec fn is_sound_request(request: Request, pilgrimage: Pilgrimage) -> Bool {
  (any group in pilgrimage.groups { group.name == request.group })
    and any window in request.windows {
      window.from.minutes <= request.preferred.minutes <= window.to.minutes
    }
}

// They're one request entered twice, whatever their windows and stays.
pub spec fn is_same_wish(a: Request, b: Request) -> Bool {
  a.group == b.group
    and a.day == b.day
    and a.destination == b.destination
    and a.preferred == b.preferred
}

pub spec fn has_no_repeated_request(requests: [Request]) -> Bool {
  every j, later in requests {
    every i in 0..j { not is_same_wish(requests[i], later) }
  }
}

// Whether a pilgrimage has none of the mistakes.
pub spec fn is_sound(pilgrimage: Pilgrimage) -> Bool {
  has_unique_names(pilgrimage)
    and (every route in pilgrimage.routes { is_sound_route(route, pilgrimage) })
    and (every group in pilgrimage.groups { pilgrimage.camps.has(group.camp) })
    and companions_share_camps(pilgrimage.groups)
    and has_no_lone_party(pilgrimage.groups)
    and has_no_repeated_request(pilgrimage.requests)
    and every request in pilgrimage.requests { is_sound_request(request, pilgrimage) }
}

type Names { kind: Kind, known: Set<Name> }

fn Names.new(kind: Kind, names: [Name]) -> Names fails Mistake {
  claim succeeds == names.all_distinct(name => name)
  claim if succeeds {
    every name: Name { result.known.has(name) == names.has(name) }
  }

  var known = Set<Name>()
  for at, name in names {
    invariant every other: Name { known.has(other) == names[..at].has(other) }
    invariant names[..at].all_distinct(other => other)

    if known.has(name) { fail :repeated_name(kind, name) }
    known.add(name)
  }

  Names { kind, known }
}

fn Names.look_up(self, name: Name) fails Mistake {
  if not @known.has(name) { fail :unknown_name(@kind, name) }
}

fn refuse_lone_parties(groups: [Group]) fails Mistake {
  claim succeeds == has_no_lone_party(groups)

  by_party = groups.group_by(group => group.party)
  for group in groups {
    party = group.party else continue
    if by_party[group.party].all(other => other.name == group.name) {
      fail :lone_party(party, group.name)
    }
  }
}

fn refuse_repeated_requests(requests: [Request]) fails Mistake {
  claim succeeds == has_no_repeated_request(requests)

  var wishes = Set<Wish>()
  for at, ask in requests {
    invariant has_no_repeated_request(requests[..at])
    invariant every wish: Wish {
      wishes.has(wish) == any done in requests[..at] { wish == done.wish() }
    }

    wish = ask.wish()
    if wishes.has(wish) {
      fail :repeated_request(ask.group, ask.day, ask.destination, ask.preferred)
    }

    wishes.add(wish)
  }
}

// Fails with the first mistake that it finds.
pub fn refuse_mistakes(pilgrimage: Pilgrimage) fails Mistake {
  claim succeeds == is_sound(pilgrimage)

  camps = Names.new(:camp, pilgrimage.camps)
  segments = Names.new(:segment, pilgrimage.segments.map(segment => segment.name))
  groups = Names.new(:group, pilgrimage.groups.map(group => group.name))
  _ = Names.new(:route, pilgrimage.routes.map(route => route.name))

  for at, route in pilgrimage.routes {
    invariant every done in pilgrimage.routes[..at] { is_sound_route(done, pilgrimage) }

    camps.look_up(route.camp)
    for name in route.out + route.way_back() { segments.look_up(name) }
  }

  var party_camps = Map<Name, Name>()
  for at, group in pilgrimage.groups {
    invariant every done in pilgrimage.groups[..at] {
      pilgrimage.camps.has(done.camp)
        and if done.party is some(name) { party_camps.get(name) == done.camp }
    }

    invariant every name, camp in party_camps {
      any done in pilgrimage.groups { done.party == name and done.camp == camp }
    }

    camps.look_up(group.camp)
    party = group.party else continue
    if party_camps.get_or_insert(party, group.camp) != group.camp {
      fail :companions_in_different_camps(party)
    }
  }

  for at, request in pilgrimage.requests {
    invariant every done in pilgrimage.requests[..at] { is_sound_request(done, pilgrimage) }

    groups.look_up(request.group)
    if not request.accepts(request.preferred.minutes) {
      fail :preferred_outside_windows(request.group, request.day)
    }
  }

  refuse_lone_parties(pilgrimage.groups)
  refuse_repeated_requests(pilgrimage.requests)
}
