// The requests that pairing left over. They're put into parties in order of time, whatever their
// windows, so such a party doesn't show who is missing for each, or which went together before.
import time
import ./announced { Announced }
import ./party { Member, Party }
import ./pilgrimage { Group, Name, Request, Window }

// The visits of one named party to one place on one day.
data Outing { party: Name, day: time.Date, destination: Name }

fn Outing.of(member: Member) -> Outing? {
  ask = member.request
  Outing { party: try member.group.party, day: ask.day, destination: ask.destination }
}

// Wherever companions asked for different numbers of visits, it has each of them, with the windows
// of its left-over requests.
pub type LeftOver { windows: Map<Outing, Map<Name, List<Window>>> }

pub fn LeftOver.new(groups: [Group], parties: [Party]) -> LeftOver {
  companies = groups.group_by(group => group.party)
  var windows = Map<Outing, Map<Name, List<Window>>>()
  for party in parties {
    if party.absent.is_empty() { continue }
    outing = Outing.of(party.lead()) else panic("it has companions")
    if not windows.has(outing) {
      windows[outing] = Map.of(companies[outing.party], group => (group.name, List<Window>()))
    }
  }

  for party in parties {
    edit by_group = windows.get(Outing.of(party.lead()) else continue) else continue
    if not party.is_left_over() { continue }
    for member in party.members { by_group[member.group.name].extend(member.request.windows) }
  }

  LeftOver { windows }
}

fn shares_a_minute(request: Request, windows: [Window]) -> Bool {
  windows.any(other => request.windows.any(own => {
    own.from.minutes <= other.to.minutes and other.from.minutes <= own.to.minutes
  }))
}

// The companions who have no left-over request that shares a minute with the member's. There are
// none if they all asked for as many visits.
pub fn LeftOver.missing_for(self, member: Member) -> List<Name> {
  by_group = @windows.get(Outing.of(member) else return []) else return []
  by_group.filter_map((name, windows) => {
    if shares_a_minute(member.request, windows) { none } else { name }
  })
}

// What's left of each announced trip that lacks one of its companions, among these parties'
// left-over requests.
pub fn LeftOver.remnants(self, parties: [Party], announced: Announced) -> List<Party> {
  var by_trip = Map<(Outing, Size), List<Member>>()
  for party in parties {
    outing = Outing.of(party.lead()) else continue
    if not (@windows.has(outing) and party.is_left_over()) { continue }
    for member in party.members {
      position = announced.position_of(member.request.wish()) else continue
      by_trip.get_or_insert((outing, position), []).push(member)
    }
  }

  by_trip.filter_map(((outing, position), members) => {
    present = Set.of(members.map(member => member.group.name))
    names = announced.trips[position].wishes.map(wish => wish.group)
    absent = names.filter(name => @windows[outing].has(name) and not present.has(name))
    if absent.is_empty() { none } else { Party { members, absent } }
  })
}
