import ./planner { Timetable }
import ./samples { companion, group, over_the_bridge, request }

// The leads of the trips that leave at 06:00, day by day.
fn on_time(take groups: List<Group>, take requests: List<Request>) -> List<Text> {
  trips = Timetable.draft(over_the_bridge(groups, requests)).trips
  trips.filter(trip => "{trip.departure}" == "06:00").map(trip => trip.party.lead().group.name)
}

fn every_day(groups: [Group], days: Size, from: Str = "05:00", to: Str = "07:00") -> List<Request> {
  groups.flat_map(
    asker => List.filled_by(days, i => request(asker.name, "06:00", from, to, 16 + i))
  )
}

test "the preferred time goes round, whatever the order of the input" {
  var groups: List<Group> = [group("Amal"), group("Badr"), group("Dina")]
  var requests = every_day(groups, 4)
  if each(true, false) { groups.reverse() }
  if each(true, false) { requests.reverse() }
  expect on_time(groups, requests) == ["Amal", "Badr", "Dina", "Amal"]
}

test "if there's room for only one, the groups miss out in turn" {
  groups = [group("Amal"), group("Badr")]
  requests = every_day(groups, 3, "06:00", "06:00")
  expect on_time(groups, requests) == ["Amal", "Badr", "Amal"]
  totals = Timetable.draft(over_the_bridge(groups, requests)).inconvenience
  expect totals["Amal"].missed_trips == 1 and totals["Badr"].missed_trips == 2
}

test "an earlier missed trip outweighs any minutes, and both are carried on" {
  groups = [
    Group { ..group("Amal"), earlier_minutes_moved: 4_294_967_295 },
    Group { ..group("Badr"), earlier_missed_trips: 1 },
  ]
  expect Timetable.draft(over_the_bridge(groups, every_day(groups, 1))).inconvenience
    == Map.of_pairs([
      ("Amal", Inconvenience { missed_trips: 0, minutes_moved: 4_294_967_305 }),
      ("Badr", Inconvenience { missed_trips: 1, minutes_moved: 0 }),
    ])
}

test "among equals, the group with fewer choices goes first" {
  requests = [request("Amal"), request("Badr", from: "06:00", to: "06:05")]
  expect on_time([group("Amal"), group("Badr")], requests) == ["Badr"]
}

test "companions who prefer different times take turns too" {
  requests =
    [16, 17, 18].flat_map(day => [request("Amal", day: day), request("Badr", "06:30", day: day)])
  trips = Timetable.draft(over_the_bridge([companion("Amal"), companion("Badr")], requests)).trips
  expect trips.map(trip => "{trip.departure}") == ["06:00", "06:30", "06:00"]
}

test "the order of the input doesn't choose between two visits that prefer the same time" {
  other = each(
    Request { ..request("Amal"), stay_minutes: 130 },
    request("Amal", from: "05:30", to: "07:30"),
  )
  var requests: List<Request> = [request("Amal"), other]
  if each(false, true) { requests.reverse() }
  expect Timetable.draft(over_the_bridge([group("Amal")], requests)).trips is [trip]
    and trip.party.lead().request == request("Amal")
}
