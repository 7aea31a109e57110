// Small, busy pilgrimages that are drawn from a seed. They cover the first three days of May.
import random
import ./clock { ClockTime }
import ./pilgrimage {
  Group, Pilgrimage, Request, Restriction, RoundMinutes, Route, Segment, Window,
}
import ./planner { Timetable }
import ./samples { may, redrafted }

fn clock(minutes: Int) -> ClockTime { ClockTime { minutes } }

// Its windows come in any order, and may touch or overlap. None is over an hour from `preferred`.
fn random_request(edit rng: random.Rng, group: Str, day: Int, preferred: Int) -> Request {
  var windows: List<Window> = [
    Window { from: clock(max(preferred - rng.below(20), 0)), to: clock(preferred + rng.below(20)) },
  ]
  for _ in 0..2 {
    if rng.below(3) > 0 { continue }
    from = max(preferred - 45 + rng.below(90), 0)
    windows.push(Window { from: clock(from), to: clock(from + rng.below(10)) })
  }

  rng.shuffle(edit windows)
  Request {
    group,
    day: may(day),
    destination: "Shrine",
    preferred: clock(preferred),
    windows,
    stay_minutes: rng.below(25),
  }
}

// A group's requests for a day on which most want to leave soon after the minute `rush`. On a
// feast, most go twice, so that companions have second visits to share.
fn random_requests(
  edit rng: random.Rng,
  group: Str,
  day: Int,
  rush: Int,
  is_feast: Bool,
) -> List<Request> {
  var requests = List<Request>()
  preferred = rush + rng.below(15)
  if rng.below(12) > 0 {
    requests.push(random_request(edit rng, group, day, preferred))
  }

  // A second visit may be only a minute after the first, and even have the same windows and stay.
  match rng.below(if is_feast { 9 } else { 50 }) {
    0 if requests is [first] and first.accepts(preferred + 1) =>
      requests.push(Request { ..first, preferred: clock(preferred + 1) })
    0 | 1 => requests.push(random_request(edit rng, group, day, preferred + 1))
    2..=7 => requests.push(random_request(edit rng, group, day, preferred + 50))
    else => {}
  }

  if rng.below(8) == 0 {
    request = random_request(edit rng, group, day, rush + rng.below(15))
    requests.push(Request { ..request, destination: "Well" })
  }

  requests
}

// Its restrictions are near the rush, so they often overlap. Some are above its usual limit.
fn random_segment(edit rng: random.Rng, name: Str, rushes: [Int]) -> Segment {
  var restrictions = List<Restriction>()
  for _ in 0..rng.below(5) {
    day = rng.below(3)
    from = rushes[day] + rng.below(50)
    restrictions.push(Restriction {
      day: may(day + 1),
      from: clock(from),
      until: clock(from + 1 + rng.below(30)),
      limit: rng.below(120),
    })
  }

  Segment {
    name,
    meters: 1 + rng.below(300),
    limit: 50 + rng.below(100),
    step_free: rng.below(4) > 0,
    restrictions,
  }
}

// A party of one group would be refused.
fn end_lone_parties(edit groups: List<Group>) {
  named = groups.map(group => group.party)
  for edit group in groups {
    if named.count(party => party == group.party) == 1 { group.party = none }
  }
}

// Half of the time, every minute is round.
fn random_rounding(edit rng: random.Rng) -> RoundMinutes {
  if rng.below(2) == 0 { 1 } else { [2, 3, 5, 5, 10, 15, 20, 60][rng.below(8)] }
}

// If the days meet, the first day's trips leave around midnight, among the second day's.
pub fn random_pilgrimage(seed: u64, days_meet: Bool = true) -> Pilgrimage {
  rushes = [if days_meet { 1420 } else { 360 }, 20, 50]
  var rng = random.new(seed)
  var p = Pilgrimage {
    interval_minutes: [1, 5, 10, 15][rng.below(4)],
    camps: ["North", "South"],
    segments: [],
    routes: [],
    groups: [],
    requests: [],
  }

  for i in 0..4 { p.segments.push(random_segment(edit rng, "s{i}", rushes)) }
  for i in 0..6 {
    p.routes.push(Route {
      name: "r{i}",
      camp: p.camps[i % 2],
      destination: if i < 4 { "Shrine" } else if i == 4 { "Well" } else { "Hill" },
      out: List.filled_by(1 + rng.below(3), _ => "s{rng.below(4)}"),
      back: if rng.below(3) == 0 { some(["s{rng.below(4)}"]) } else { none },
    })
  }

  feast = rng.below(3)
  for i in 0..7 {
    camp = p.camps[rng.below(2)]
    p.groups.push(Group {
      name: "g{i}",
      camp,
      people: 10 + rng.below(50),
      meters_per_minute: 30 + rng.below(50),
      column_meters: if rng.below(3) == 0 { 0 } else { rng.below(120) },
      needs_step_free: rng.below(5) == 0,
      party: if rng.below(3) == 0 { some(camp) } else { none },
      earlier_missed_trips: Int(rng.below(8) == 0),
      earlier_minutes_moved: rng.below(2) * 10,
    })

    for day, rush in rushes {
      p.requests.append(random_requests(edit rng, "g{i}", day + 1, rush, day == feast))
    }
  }

  end_lone_parties(edit p.groups)
  rng.shuffle(edit p.routes)
  rng.shuffle(edit p.groups)
  rng.shuffle(edit p.requests)
  p.round_to_minutes = random_rounding(edit rng)
  p
}

fn change_group(edit rng: random.Rng, edit group: Group) {
  match rng.below(20) {
    0 | 1 => group.people = 10 + rng.below(70)
    2 => group.meters_per_minute = 30 + rng.below(50)
    3 => group.column_meters = rng.below(120)
    4 => group.needs_step_free = true
    5 => group.party = if group.party is none { some(group.camp) } else { none }
    6 => (group.camp, group.party) = ("North", none)
    7 => group.earlier_missed_trips = 2
    else => {}
  }
}

// Returns what stands in a request's place, which is nothing if it's withdrawn.
fn changed_request(edit rng: random.Rng, ask: Request) -> Request? {
  match rng.below(20) {
    0 => none
    1 => Request { ..ask, stay_minutes: rng.below(60) }
    2 => Request { ..ask, windows: [Window { from: ask.preferred, to: ask.preferred }] }
    else => ask
  }
}

// The same pilgrimage after a few of its plans have changed, in any of the ways that they can.
pub fn with_changes(take p: Pilgrimage, seed: u64) -> Pilgrimage {
  var rng = random.new(~seed)
  if rng.below(8) == 0 { p.interval_minutes = 10 }
  if rng.below(4) == 0 { p.routes.remove(0) }
  if rng.below(4) == 0 { p.routes[0].destination = "Well" }
  for edit segment in p.segments {
    if rng.below(4) == 0 { segment.limit = 40 + rng.below(60) }
  }

  var requests = List<Request>()
  if rng.below(3) == 0 { p.groups.remove(0) }
  for ask in p.requests {
    if p.groups.any(group => group.name == ask.group)
        and changed_request(edit rng, ask) is some(now) {
      requests.push(now)
    }
  }

  p.groups.push(Group { ..p.groups[0], name: "late", party: none, earlier_missed_trips: 1 })
  for day, rush in [1420, 20, 50] {
    requests.append(random_requests(edit rng, "late", day + 1, rush, false))
  }

  for edit group in p.groups { change_group(edit rng, edit group) }
  end_lone_parties(edit p.groups)
  if rng.below(3) == 0 { p.round_to_minutes = random_rounding(edit rng) }
  Pilgrimage { ..p, requests }
}

// Some groups go home, and others leave their parties. Each that goes is replaced by a late group,
// which is the worst off and makes the same requests.
pub fn with_leavers(p: Pilgrimage, seed: u64) -> Pilgrimage {
  var after = copy p, rng = random.new(~seed)
  for edit leaver in after.groups {
    match rng.below(4) {
      0 => leaver.party = none
      1 => {
        name = "late {leaver.name}"
        for edit ask in after.requests {
          if ask.group == leaver.name { ask.group = name }
        }

        leaver = Group { ..leaver, name, party: none, earlier_missed_trips: 9 }
      }
      else => {}
    }
  }

  end_lone_parties(edit after.groups)
  after
}

fn is_same_visit(a: Request, b: Request) -> Bool {
  (a.group, a.day, a.destination) == (b.group, b.day, b.destination)
}

// Without this, the model could agree on pilgrimages in which nothing competes.
test "the random pilgrimages meet every kind of bottleneck, and place most requests" {
  var kinds = Set<Int>(), asked = 0, unplaced = 0
  for seed in 0..100 {
    p = random_pilgrimage(u64(seed))
    asked += p.requests.size
    for setback in Timetable.draft(p).setbacks {
      unplaced += Int(setback.departure is none)
      for bottleneck in setback.bottlenecks {
        kinds.add(match bottleneck {
          :crowded(found) => Int(found.leg)
          :steps(_) => 2
          :another_trip(_) => 3
          :no_route => 4
          :no_shared_window => 5
          :companion_absent(_) => 6
          :companion_window(_) => 7
          :companion_preference(_) => 8
          :announced => panic("only a redraft keeps a trip")
          :round_time(_) => 9 + Int(setback.departure is none)
        })
      }
    }
  }

  expect kinds.size == 11 and unplaced < asked / 2
}

test "companions make second visits, trips go to earlier windows, and restrictions overlap" {
  var second_visits = 0, earlier_windows = 0, overlaps = 0
  for seed in 0..100 {
    p = random_pilgrimage(u64(seed))
    trips = Timetable.draft(p).trips
    for at, trip in trips {
      request = trip.party.lead().request
      second_visits += Int(
        trip.party.members.size > 1
          and trips[..at].any(other => is_same_visit(other.party.lead().request, request))
      )
      earlier_windows += Int(any minute in trip.departure.minutes..request.preferred.minutes {
        not request.accepts(minute)
      })
    }

    for segment in p.segments {
      overlaps += segment.restrictions.count(a => segment.restrictions.any(b => {
        a.day == b.day and a.from.minutes < b.from.minutes < a.until.minutes
      }))
    }
  }

  expect second_visits >= 5 and earlier_windows >= 5 and overlaps >= 5
}

test "the changes keep most trips, and give others up for every reason" {
  var kinds = Set<Int>(), announced = 0, changed = 0
  for seed in 0..100 {
    before = random_pilgrimage(u64(seed))
    announced += Timetable.draft(before).trips.sum(trip => trip.party.members.size)
    timetable = redrafted(before, with_changes(before, u64(seed)))
    for difference in timetable.differences else [] {
      if difference.was is none { continue }
      changed += 1
      kinds.add(match difference.bottlenecks.first() {
        some(:crowded(_)) => 0
        some(:steps(_)) => 1
        some(:another_trip(_)) => 2
        some(:companion_absent(_)) => 3
        else => 4
      })
    }
  }

  expect kinds.size == 5 and changed < announced / 2
}
