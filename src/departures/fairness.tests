import random
import ./bookings { Trip }
import ./pilgrimage { Pilgrimage }
import ./planner { Timetable }
import ./random_samples { random_pilgrimage }
import ./report { as_json }
import ./samples { companion, group, may, over_the_bridge, request }

// The leads of the trips that leave at 06:00, day by day.
fn on_time(take groups: List<Group>, take requests: List<Request>) -> List<Text> {
  trips = Timetable.draft(over_the_bridge(groups, requests)).trips
  trips.filter(trip => "{trip.departure}" == "06:00").map(trip => trip.party.lead().group.name)
}

fn every_day(groups: [Group], days: Size, from: Str = "05:00", to: Str = "07:00") -> List<Request> {
  groups.flat_map(
    asker => List.filled_by(days, i => request(asker.name, "06:00", from, to, 16 + i))
  )
}

test "the preferred time goes round, whatever the order of the input" {
  var groups: List<Group> = [group("Amal"), group("Badr"), group("Dina")]
  var requests = every_day(groups, 4)
  if each(true, false) { groups.reverse() }
  if each(true, false) { requests.reverse() }
  expect on_time(groups, requests) == ["Amal", "Badr", "Dina", "Amal"]
}

test "if there's room for only one, the groups miss out in turn" {
  groups = [group("Amal"), group("Badr")]
  requests = every_day(groups, 3, "06:00", "06:00")
  expect on_time(groups, requests) == ["Amal", "Badr", "Amal"]
  totals = Timetable.draft(over_the_bridge(groups, requests)).inconvenience
  expect totals["Amal"].missed_trips == 1 and totals["Badr"].missed_trips == 2
}

test "an earlier missed trip outweighs any minutes, and both are carried on" {
  groups = [
    Group { ..group("Amal"), earlier_minutes_moved: 4_294_967_295 },
    Group { ..group("Badr"), earlier_missed_trips: 1 },
  ]
  expect Timetable.draft(over_the_bridge(groups, every_day(groups, 1))).inconvenience
    == Map.of_pairs([
      ("Amal", Inconvenience { missed_trips: 0, minutes_moved: 4_294_967_305 }),
      ("Badr", Inconvenience { missed_trips: 1, minutes_moved: 0 }),
    ])
}

test "among equals, the group with fewer choices goes first" {
  requests = [request("Amal"), request("Badr", from: "06:00", to: "06:05")]
  expect on_time([group("Amal"), group("Badr")], requests) == ["Badr"]
}

test "companions who prefer different times take turns too" {
  requests =
    [16, 17, 18].flat_map(day => [request("Amal", day: day), request("Badr", "06:30", day: day)])
  trips = Timetable.draft(over_the_bridge([companion("Amal"), companion("Badr")], requests)).trips
  expect trips.map(trip => "{trip.departure}") == ["06:00", "06:30", "06:00"]
}

// A trip holds its requests, so their windows are sorted for it to be compared.
fn trips_granted(p: Pilgrimage) -> List<Trip> {
  var trips = Timetable.draft(p).trips
  for edit trip in trips {
    for edit member in trip.party.members {
      member.request.windows.sort_by(window => (window.from.minutes, window.to.minutes))
    }
  }

  trips
}

test "shuffling the groups, the requests and their windows changes no trip" (seed: u64) {
  p = random_pilgrimage(seed)
  var shuffled = copy p, rng = random.new(seed)
  rng.shuffle(edit shuffled.groups)
  rng.shuffle(edit shuffled.requests)
  for edit ask in shuffled.requests { rng.shuffle(edit ask.windows) }
  expect trips_granted(shuffled) == trips_granted(p)
}

// Plans each day in a run of its own, and copies the printed totals over as README.md says.
fn reports_day_by_day(p: Pilgrimage) -> List<json.Doc> {
  var reports = List<json.Doc>(), groups = copy p.groups
  for day in 1..=3 {
    requests = p.requests.filter(request => request.day == may(day))
    report = json.parse(as_json(Timetable.draft(Pilgrimage { ..p, groups, requests })))
    for edit each_group in groups {
      total = report.at("inconvenience").at(each_group.name)
      each_group.earlier_missed_trips = total.at("missed_trips").int()
      each_group.earlier_minutes_moved = total.at("minutes_moved").int()
    }

    reports.push(report)
  }

  reports
}

fn rows(reports: [json.Doc], field: Str) -> List<Text> {
  reports.flat_map(report => report.at(field).items().map(row => row.json()))
}

test "planning day by day gives the trips, setbacks and totals of one run" (seed: u64) {
  p = random_pilgrimage(seed, days_meet: false)
  whole = json.parse(as_json(Timetable.draft(p)))
  by_day = reports_day_by_day(p)
  expect rows(by_day, "trips") == rows([whole], "trips")
  expect rows(by_day, "setbacks") == rows([whole], "setbacks")
  expect by_day[2].at("inconvenience").json() == whole.at("inconvenience").json()
}

// This is why README.md says to plan such days together, or to add them by a redraft.
test "only a single run keeps the next day clear of a trip that crosses midnight" {
  p = over_the_bridge(
    [group("Amal"), group("Badr")],
    [request("Amal", "23:00", "23:00", "23:00", day: 1), request("Badr", "01:10", "01:10", day: 2)],
  )
  expect "{Timetable.draft(p).trips[1].departure}" == "01:20"
  expect reports_day_by_day(p)[1].at("trips").item(0).at("departure").text() == "01:10"
}
