// The requests that pairing left over, which can never go. They're put into parties in order of
// time, whatever their windows, so such a party doesn't show who is missing for each request, or
// which of them were announced together. This works out both.
import ./announced { Announced }
import ./bottlenecks { Bottleneck, Companion, Reasons }
import ./pairing { Outing, Pairing }
import ./party { Member, Party }
import ./pilgrimage { Name, Request, Window, Wish }

pub type LeftOver {
  wishes: Set<Wish> = Set(),

  // The outings for which companions asked for different numbers of visits. Each has every
  // companion, with the windows of its left-over requests.
  uneven: Map<Outing, Map<Name, List<Window>>> = Map(),
}

pub fn LeftOver.new(pairing: Pairing) -> LeftOver {
  var left_over = LeftOver {}
  for (outing, by_companion) in pairing.left_over {
    for own in by_companion {
      for request in own { left_over.wishes.add(request.wish()) }
    }

    // A shared visit takes one request from each, so what's left is as uneven as what was asked.
    if by_companion.all(own => own.size == by_companion[0].size) { continue }
    edit windows = left_over.uneven.get_or_insert(outing, Map())
    for at, name in pairing.names[outing.party] {
      windows[name] = by_companion[at].flat_map(request => request.windows)
    }
  }

  left_over
}

// A party's requests are either all shared or all left over.
pub fn LeftOver.has(self, party: Party) -> Bool { @wishes.has(party.lead().request.wish()) }

fn outing_of(member: Member) -> Outing {
  Outing.of(member.group.party else panic("only companions are left over"), member.request)
}

fn shares_a_minute(request: Request, windows: [Window]) -> Bool {
  windows.any(other => request.windows.any(own => {
    own.from.minutes <= other.to.minutes and other.from.minutes <= own.to.minutes
  }))
}

// The companions who have no left-over request that shares a minute with the member's. There are
// none if they all asked for as many visits.
fn LeftOver.missing_for(self, member: Member) -> List<Name> {
  by_group = @uneven.get(outing_of(member)) else return []
  by_group.filter_map((name, windows) => {
    if shares_a_minute(member.request, windows) { none } else { name }
  })
}

// Why a left-over party can't go. Each of its requests may be missing different companions.
pub fn LeftOver.reasons(self, party: Party) -> Reasons {
  Map.of(party.members, member => {
    missing = @missing_for(member).map(group => Bottleneck.companion_absent(Companion { group }))
    (member.request.wish(), if missing.is_empty() { [:no_shared_window] } else { missing })
  })
}

// The left-over requests that one announced trip answered. A companion who was on that trip isn't
// among them, so it can't be kept. `position` is where it is among the announced trips.
pub data Remnant { party: Party, position: Size }

// The remnants among these parties' requests. There are none where all asked for as many visits.
pub fn LeftOver.remnants(self, parties: [Party], announced: Announced) -> List<Remnant> {
  var by_trip = Map<(Outing, Size), List<Member>>()
  for party in parties {
    if not @has(party) { continue }
    outing = outing_of(party.lead())
    if not @uneven.has(outing) { continue }
    for member in party.members {
      position = announced.position_of(member.request.wish()) else continue
      by_trip.get_or_insert((outing, position), []).push(member)
    }
  }

  by_trip.filter_map(((outing, position), members) => {
    present = Set.of(members.map(member => member.group.name))
    names = announced.trips[position].wishes.map(wish => wish.group)
    absent = names.filter(name => @uneven[outing].has(name) and not present.has(name))
    if absent.is_empty() { none } else { Remnant { party: Party { members, absent }, position } }
  })
}
