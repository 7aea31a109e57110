// Companions who visit one place several times in a day. These tests judge the parties that are
// formed, and know nothing of how the visits are paired.
import random
import ./bottlenecks { Bottleneck, Companion }
import ./clock { ClockTime }
import ./left_over { LeftOver }
import ./party { Party }
import ./pilgrimage { Name, Request, Window }
import ./planner { Timetable }
import ./samples { companion, over_the_bridge, parties_of, request, rounded_to }

fn span(from: Int, to: Int) -> Window {
  Window { from: ClockTime { minutes: from }, to: ClockTime { minutes: to } }
}

fn visit(name: Name, preferred: Int, take windows: List<Window>) -> Request {
  Request { ..request(name), preferred: ClockTime { minutes: preferred }, windows }
}

fn random_names(edit rng: random.Rng) -> List<Name> {
  List.filled_by(2 + rng.below(3), i => "g{i}")
}

fn formed(edit rng: random.Rng, names: [Name], take requests: List<Request>) -> List<Party> {
  rng.shuffle(edit requests)
  parties_of(over_the_bridge(names.map(name => companion(name)), requests))
}

fn can_go(party: Party) -> Bool {
  party.absent.is_empty() and party.acceptable_times().size > 0
}

test "companions are joined for each occasion that all of them ask for" (seed: u64) {
  var rng = random.new(seed), requests = List<Request>(), attended_by_all = List<Int>()
  names = random_names(edit rng)
  reach = [0, 30, 100, 300][rng.below(4)]  // The wider windows take in other occasions too.
  for occasion in [300, 400, 500, 600, 700] {
    attending = names.filter(_ => rng.below(5) > 0)
    if attending.size == names.size { attended_by_all.push(occasion) }
    for name in attending {
      requests.push(visit(name, occasion, [span(occasion - reach, occasion + reach)]))
    }
  }

  parties = formed(edit rng, names, requests).filter(can_go)
  agreed = attended_by_all.count(occasion => parties.any(party => {
    party.members.all(member => member.request.preferred.minutes == occasion)
  }))

  // An occasion may only be broken up if that lets them make more trips.
  expect agreed == attended_by_all.size or parties.size > attended_by_all.size
}

// Each companion's requests, in order of time. Their windows overlap in all sorts of ways.
fn random_asks(edit rng: random.Rng, names: [Name]) -> List<List<Request>> {
  names.map(name => {
    var own = List<Request>(), preferred = 60
    for _ in 0..1 + rng.below(4) {
      preferred += 1 + rng.below(30)
      var windows: List<Window> = [span(preferred - rng.below(25), preferred + rng.below(25))]
      other = 60 + rng.below(100)
      if rng.below(4) == 0 { windows.push(span(other, other + 10)) }
      own.push(visit(name, preferred, windows))
    }

    own
  })
}

test "the requests that are left over never have a time that suits every companion" (seed: u64) {
  var rng = random.new(seed)
  names = random_names(edit rng)
  parties = formed(edit rng, names, random_asks(edit rng, names).flat_map(own => own))
  left_over = parties.filter(party => not can_go(party)).flat_map(party => party.members)
  for minute in 0..220 {
    expect not names.all(name => {
      left_over.any(member => member.group.name == name and member.request.accepts(minute))
    })
  }
}

test "the planner and the library's callers find the same parties left over" (seed: u64) {
  var rng = random.new(seed)
  names = random_names(edit rng)
  requests = random_asks(edit rng, names).flat_map(own => own)
  p = over_the_bridge(names.map(name => companion(name)), requests)
  left_over = LeftOver.new(Pairing.new(p))
  for party in parties_of(p) {
    expect left_over.has(party) == not can_go(party) and party.is_left_over() == not can_go(party)
  }
}

test "a left-over request names just the companions who couldn't come with it" (seed: u64) {
  var rng = random.new(seed)
  names = random_names(edit rng)
  asks = random_asks(edit rng, names)
  p = over_the_bridge(names.map(name => companion(name)), asks.flat_map(own => own))
  parties = formed(edit rng, names, p.requests).filter(party => not can_go(party))
  left_over = parties.flat_map(party => party.members.map(member => member.request))
  setbacks = Timetable.draft(rounded_to(each(1, 15), p)).setbacks
  for ask in left_over {
    missing = names.filter(name => every minute in 0..220 {
      not (ask.accepts(minute) and left_over.any(own => own.group == name and own.accepts(minute)))
    })

    told = setbacks.first_where(setback => setback.request == ask)?.bottlenecks else []
    if missing.is_empty() or asks.all(own => own.size == asks[0].size) {
      expect told == [:no_shared_window]
    } else {
      expect told == missing.map(group => Bottleneck.companion_absent(Companion { group }))
    }
  }
}

test "at least as many visits can be made as by pairing first with first" (seed: u64) {
  var rng = random.new(seed)
  names = random_names(edit rng)
  asks = random_asks(edit rng, names)
  var in_order = 0
  for number in 0..4 {
    in_order += Int(any minute in 0..220 {
      asks.all(own => own.get(number) is some(ask) and ask.accepts(minute))
    })
  }

  expect formed(edit rng, names, asks.flat_map(own => own)).count(can_go) >= in_order
}
