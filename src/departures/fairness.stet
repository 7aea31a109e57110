// Keeps count of each group's inconvenience, and turns that into the order in which parties choose.
import json { Json }
import ./clock { ClockTime }
import ./party { Member, Party, times_among, times_in_parties }
import ./pilgrimage { Group, Name, Request, RoundMinutes }

pub data Inconvenience { missed_trips: Size, minutes_moved: Size }

pub Inconvenience is Json

// It sorts the most inconvenienced first. One missed trip outweighs any number of minutes.
internal fn Inconvenience.rank(self) -> (Int, Int) { (-@missed_trips, -@minutes_moved) }

pub type Tally { pub readonly by_group: Map<Name, Inconvenience> }

pub fn Tally.new(groups: [Group]) -> Tally {
  Tally {
    by_group: Map.of(
      groups,
      group => (
        group.name,
        Inconvenience {
          missed_trips: group.earlier_missed_trips,
          minutes_moved: group.earlier_minutes_moved,
        },
      ),
    ),
  }
}

// `departure` is none for a missed trip.
pub fn Tally.record(edit self, request: Request, departure: ClockTime?) {
  edit total = @by_group[request.group]
  if departure is some(granted) {
    total.minutes_moved += request.minutes_moved(granted)
  } else {
    total.missed_trips += 1
  }
}

fn Tally.rank(self, member: Member) -> (Int, Int) { @by_group[member.group.name].rank() }

pub spec fn Tally.has_fared_worse(self, a: Member, b: Member) -> Bool {
  @by_group.get(a.group.name) is some(one)
    and @by_group.get(b.group.name) is some(other)
    and (one.missed_trips > other.missed_trips
      or (one.missed_trips == other.missed_trips and one.minutes_moved > other.minutes_moved))
}

fn Tally.choose_lead(self, party: Party) -> Party {
  require party.members.all(member => @by_group.has(member.group.name))
  claim @by_group.has(result.members[0].group.name)
  claim result.absent == party.absent and is_permutation(result.members, party.members)
  claim every member in result.members { not @has_fared_worse(member, result.members[0]) }

  Party {
    ..party,
    members: party.members.sorted_by(member => (@rank(member), member.group.name[..])),
  }
}

// A party that's waiting for its turn. `choices` is how many round times it accepts.
data Waiting { party: Party, choices: Size }

// Puts one day's parties in the order in which they choose. Each is led by its most inconvenienced
// member. Among equals, the party with the fewest acceptable round times goes first, as it's the
// likeliest to be left out. Names settle the rest, so that it doesn't pay to hand in a request
// early.
pub fn Tally.turn_order(self, parties: [Party], round_to: RoundMinutes) -> List<Party> {
  claim result.size == parties.size
  claim every ask: Request {
    times_in_parties(result, ask) == times_in_parties(parties, ask)
  }

  claim every led in result {
    any party in parties {
      led.absent == party.absent and is_permutation(led.members, party.members)
    }
  }

  // Nobody has fared worse than the lead of their own party, or of one that chooses before it.
  claim every j, later in result {
    every i in 0..=j {
      every member in later.members { not @has_fared_worse(member, result[i].members[0]) }
    }
  }

  var queue = parties.map(party => Waiting {
    party: @choose_lead(party),  // allow(slow-guard): it costs less than sorting the members
    choices: party.acceptable_times(round_to).size,
  })

  prove every ask: Request {
    queue.sum(waiting => times_among(waiting.party.members, ask)) == times_in_parties(parties, ask)
  } by {
    prove every i, waiting in queue {
      times_among(waiting.party.members, ask) == times_among(parties[i].members, ask)
    }
  }

  queue.sort_by(waiting => {
    lead = waiting.party.lead()
    wish = (lead.request.preferred.minutes, lead.request.destination[..])
    (@rank(lead), waiting.choices, lead.group.name[..], wish)
  })

  // A lead has fared worst in its party, so it's enough to compare the leads.
  prove every waiting in queue {
    every member in waiting.party.members { not @has_fared_worse(member, waiting.party.members[0]) }
  }

  prove every j, later in queue {
    @by_group.has(later.party.members[0].group.name) and every i in 0..j {
      not @has_fared_worse(later.party.members[0], queue[i].party.members[0])
    }
  }

  queue.map(waiting => waiting.party)
}
