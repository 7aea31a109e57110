// Which round time a party gets, and what it's told.
import ./bottlenecks { Bottleneck, Companion, RoundTime }
import ./excerpts { granted, reasons }
import ./pilgrimage { Pilgrimage, Request, RoundMinutes, Segment }
import ./planner { Timetable }
import ./random_samples { random_pilgrimage }
import ./samples {
  at, companion, group, over_the_bridge, redrafted, request, restriction, rounded_to, window,
  with_closure,
}

fn round_time(minutes: RoundMinutes) -> Bottleneck { :round_time(RoundTime { minutes }) }

fn alone(take ask: Request, minutes: RoundMinutes) -> Pilgrimage {
  rounded_to(minutes, over_the_bridge([group("Amal")], [ask]))
}

fn together(take amal: Request, take badr: Request) -> Timetable {
  family = [companion("Amal"), companion("Badr")]
  Timetable.draft(rounded_to(5, over_the_bridge(family, [amal, badr])))
}

test "a party gets the nearest round time, or the earlier of two, and is told only that" {
  (preferred, minutes, departure) = each(
    ("06:02", 5, "06:00"),
    ("06:03", 5, "06:05"),
    ("06:05", 10, "06:00"),
    ("06:06", 10, "06:10"),
    ("00:01", 60, "00:00"),
    ("23:31", 60, "24:00"),
    ("99:59", 60, "99:00"),
  )
  timetable = Timetable.draft(alone(request("Amal", preferred, "00:00", "99:59"), minutes))
  expect granted(timetable) == ["16 Amal {departure} Main"]
  expect reasons(timetable, "Amal") == [round_time(minutes)]
}

test "a round preferred time that's granted isn't a change" {
  expect Timetable.draft(alone(request("Amal"), each(1, 5, 60))).setbacks.is_empty()
}

test "the next best time is measured from the preferred one, and not from its round time" {
  p = with_closure(alone(request("Amal", "06:01"), 10), "06:00", "06:10")
  timetable = Timetable.draft(p)
  expect granted(timetable) == ["16 Amal 06:10 Main"]
  expect reasons(timetable, "Amal") is [:crowded(found)] and found.departure == at("06:00")
  expect timetable.inconvenience["Amal"].minutes_moved == 9
}

test "a round time outside a request's own windows is neither granted nor explained" {
  p = alone(request("Amal", "06:02", from: "06:01"), 5)
  expect granted(Timetable.draft(p)) == ["16 Amal 06:05 Main"]
  expect reasons(Timetable.draft(p), "Amal") == [round_time(5)]

  timetable = Timetable.draft(with_closure(p, "06:00", "06:10"))
  expect granted(timetable) == ["16 Amal 06:10 Main"]
  expect reasons(timetable, "Amal") is [:crowded(found)] and found.departure == at("06:05")
}

test "the nearest round time may be in another window" {
  windows = [window("09:00", "10:00"), window("06:01", "06:04"), window("02:00", "02:58")]
  timetable = Timetable.draft(alone(Request { ..request("Amal", "06:02"), windows }, 5))
  expect granted(timetable) == ["16 Amal 09:00 Main"]
    and reasons(timetable, "Amal") == [round_time(5)]
}

test "a request that accepts no round time is told so, but hasn't missed a trip" {
  timetable = Timetable.draft(alone(request("Amal", "06:02", "06:01", "06:04"), 5))
  expect timetable.trips.is_empty() and reasons(timetable, "Amal") == [round_time(5)]
  expect timetable.inconvenience["Amal"].missed_trips == 0
}

test "companions who share no round time are told apart from those who share no time" {
  (from, reason) = each(("06:01", round_time(5)), ("06:05", Bottleneck.no_shared_window))
  timetable = together(request("Amal", to: "06:04"), request("Badr", "06:30", from))
  expect timetable.trips.is_empty() and reasons(timetable, "Badr") == [reason]
  expect timetable.inconvenience["Badr"].missed_trips == 0
}

test "a companion's window can stop the nearest round time, though it has the preferred one" {
  timetable = together(request("Amal", "06:02"), request("Badr", "06:04", from: "06:01"))
  expect granted(timetable) == ["16 Amal+Badr 06:05 Main"]
  expect reasons(timetable, "Amal") == [:companion_window(Companion { group: "Badr" })]
  expect reasons(timetable, "Badr") == [round_time(5)]
}

test "an unplaced request is told what rules out the most of its round times" {
  // The bridge stops the departures from 06:01 to 06:29, and the gate those at 06:00 and 06:30.
  var p = alone(request("Amal", "06:14", "06:00", "06:30"), 15)
  p.interval_minutes = 1
  p.segments = [
    Segment { name: "Gate", meters: 50, limit: 100 },
    Segment { name: "Bridge", meters: 50, limit: 100 },
  ]
  p.segments[0].restrictions = [
    restriction("06:00", "06:01", limit: 0),
    restriction("06:30", "06:31", limit: 0),
  ]
  p.segments[1].restrictions = [restriction("06:02", "06:31", limit: 0)]
  p.routes[0].out = ["Gate", "Bridge"]
  expect reasons(Timetable.draft(rounded_to(1, p)), "Amal") is [:crowded(by_minute)]
    and by_minute.segment == "Bridge"
  expect reasons(Timetable.draft(p), "Amal") is [:crowded(found)]
    and found.segment == "Gate"
    and found.departure == at("06:00")
}

test "among equals, the party with fewer round times goes first, though it has more minutes" {
  requests = [
    request("Amal", from: "05:50", to: "06:00"),
    request("Badr", from: "05:51", to: "06:09"),
  ]
  p = rounded_to(10, over_the_bridge([group("Amal"), group("Badr")], requests))
  expect granted(Timetable.draft(p)) == ["16 Badr 06:00 Main", "16 Amal 05:50 Main"]
}

test "a redraft keeps a time that isn't round, but gives a round one for a trip that's stopped" {
  requests = [request("Amal", "06:02"), request("Badr", "12:02", "11:00", "13:00")]
  before = over_the_bridge([group("Amal"), group("Badr")], requests)
  timetable = redrafted(before, with_closure(rounded_to(5, before), "12:10", "12:20"))
  expect granted(timetable) == ["16 Amal 06:02 Main", "16 Badr 12:00 Main"]
  expect reasons(timetable, "Amal").is_empty() and reasons(timetable, "Badr") == [round_time(5)]
}

test "a trip that's kept at its nearest round time is told that it was kept" {
  p = alone(request("Amal", "06:02"), 5)
  expect reasons(redrafted(p, p), "Amal") == [:announced]
}

test "no request is told that it's its own companion, or about a time it can't take" (seed: u64) {
  for setback in Timetable.draft(rounded_to(each(5, 15), random_pilgrimage(seed))).setbacks {
    for bottleneck in setback.bottlenecks {
      match bottleneck {
        :companion_window(other) | :companion_preference(other) =>
          expect other.group != setback.request.group
        :crowded(found) => expect setback.request.accepts(found.departure.minutes)
        :another_trip(other) => expect setback.request.accepts(other.departure.minutes)
        else => {}
      }
    }
  }
}
