// Finds the mistakes in a pilgrimage that no single value shows, such as a misspelled name. A
// timetable that was drafted around one would look right and be wrong, so none is drafted.
import time
import ./pilgrimage { Name, Pilgrimage }

pub type Kind = camp | segment | route | group

pub type Mistake =
  | repeated_name(kind: Kind, name: Name)
  | unknown_name(kind: Kind, name: Name)
  | companions_in_different_camps(party: Name)
  | preferred_outside_windows(group: Name, day: time.Date)

pub Mistake is Shown {
  fn text(self) -> Text {
    match self {
      :repeated_name(kind, name) => "more than one {kind.name} is named \"{name}\""
      :unknown_name(kind, name) => "no {kind.name} is named \"{name}\""
      :companions_in_different_camps(party) =>
        "the companions in party \"{party}\" can't leave together, as their camps differ"
      :preferred_outside_windows(group, day) =>
        "group \"{group}\" prefers a time on {day} that's in none of its windows"
    }
  }
}

type Names { kind: Kind, known: Set<Name> }

fn Names.new(kind: Kind, names: [Name]) -> Names fails Mistake {
  var known = Set<Name>()
  for name in names {
    if known.has(name) { fail :repeated_name(kind, name) }
    known.add(name)
  }

  Names { kind, known }
}

fn Names.look_up(self, name: Name) fails Mistake {
  if not @known.has(name) { fail :unknown_name(@kind, name) }
}

// Fails with the first mistake that it finds.
pub fn refuse_mistakes(pilgrimage: Pilgrimage) fails Mistake {
  camps = Names.new(:camp, pilgrimage.camps)
  segments = Names.new(:segment, pilgrimage.segments.map(segment => segment.name))
  groups = Names.new(:group, pilgrimage.groups.map(group => group.name))
  _ = Names.new(:route, pilgrimage.routes.map(route => route.name))

  for route in pilgrimage.routes {
    camps.look_up(route.camp)
    for name in route.out + route.way_back() { segments.look_up(name) }
  }

  var party_camps = Map<Name, Name>()
  for group in pilgrimage.groups {
    camps.look_up(group.camp)
    party = group.party else continue
    if party_camps.get_or_insert(party, group.camp) != group.camp {
      fail :companions_in_different_camps(party)
    }
  }

  for request in pilgrimage.requests {
    groups.look_up(request.group)
    if not request.accepts(request.preferred.minutes) {
      fail :preferred_outside_windows(request.group, request.day)
    }
  }
}
