import random
import ./excerpts { reasons }
import ./pilgrimage { Group, Pilgrimage, Request, Restriction, Segment }
import ./planner { Timetable }
import ./samples { at, companion, group, may, over_the_bridge, request, restriction, with_ramp }

test "a changed request is told the segment, the interval and the headcounts" {
  p = over_the_bridge([group("Amal", 70), group("Badr")], [request("Amal"), request("Badr")])
  expect reasons(Timetable.draft(p), "Amal").is_empty()
  expect reasons(Timetable.draft(p), "Badr") == [
    :crowded(Crowding {
      route: "Main",
      departure: at("06:00"),
      segment: "Bridge",
      leg: :out,
      from: at("06:00"),
      until: at("06:10"),
      limit: 100,
      planned: 70,
      people: 60,
    }),
  ]
}

test "the bottleneck can be on the way back" {
  var p = over_the_bridge([group("Amal")], [request("Amal")])
  p.segments[0].restrictions = [restriction("08:10", "08:20", limit: 0)]
  expect reasons(Timetable.draft(p), "Amal") is [:crowded(found)]
    and found.leg == :back
    and found.from == at("08:10")
}

test "a segment that's too narrow is named before one that's only full" {
  var p = over_the_bridge([group("Amal")], [request("Amal")])
  p.segments.push(Segment { name: "Gate", meters: 50, limit: 59 })
  p.routes.push(p.routes[0])
  p.routes[0].out = ["Bridge", "Gate"]
  p.routes[1].name = "Other"
  p.routes[1].destination = "Well"
  p.groups.push(group("Early", 100))
  p.requests.push(Request {
    ..request("Early", "30:00", "30:00", "30:00", 15),
    destination: "Well",
  })

  p.requests[0] = request("Amal", "06:00", "06:00", "06:00")
  expect reasons(Timetable.draft(p), "Amal") is [:crowded(found)]
    and found.segment == "Gate"
    and found.planned == 0
}

test "an unplaced request is told what rules out most of its window" {
  var p = over_the_bridge([group("Amal")], [request("Amal", from: "06:00")])
  p.segments[0].restrictions = [restriction("06:00", "06:10", limit: 0)]
  p.segments.push(Segment { name: "Gate", meters: 50, limit: 100 })
  p.segments[1].restrictions = [restriction("06:20", "08:00", limit: 0)]
  p.routes[0].out.push("Gate")
  expect reasons(Timetable.draft(p), "Amal") is [:crowded(found)]
    and found.segment == "Gate"
    and found.departure == at("06:10")
}

test "a gate that's always too narrow is named, and not a bridge that's closed for a while" {
  var p = over_the_bridge([group("Amal")], [request("Amal")])
  p.segments[0].restrictions = [restriction("05:00", "06:10", limit: 0)]
  p.segments.push(Segment { name: "Gate", meters: 50, limit: 59 })
  p.routes[0].out.push("Gate")
  expect reasons(Timetable.draft(p), "Amal") is [:crowded(found)] and found.segment == "Gate"
}

// How many of the minutes from 06:00 to 06:30 a segment would rule out if it alone had a limit.
fn minutes_lost_to(name: Str, p: Pilgrimage) -> Int {
  var alone = copy p
  for edit segment in alone.segments {
    if segment.name != name { (segment.limit, segment.restrictions) = (100, []) }
  }

  var lost = 0
  for minute in 0..=30 {
    time = "06:{minute.zero_pad(2)}"
    alone.requests = [request("Amal", time, time, time)]
    lost += Int(Timetable.draft(alone).trips.is_empty())
  }

  lost
}

test "no segment rules out more of an unplaced request's times than the one that's named" (
  seed: u64,
) {
  var rng = random.new(seed)
  var p = over_the_bridge([group("Amal")], [request("Amal", from: "06:00", to: "06:30")])
  p.segments = List.filled_by(4, i => {
    from = [6, 8][rng.below(2)] * 60 + rng.below(40)
    lower = Restriction {
      day: may(16),
      from: ClockTime { minutes: from },
      until: ClockTime { minutes: from + 1 + rng.below(40) },
      limit: rng.below(60),
    }

    Segment { name: "s{i}", meters: 100, limit: 55 + rng.below(40), restrictions: [lower] }
  })

  p.routes[0].out = p.segments.map(segment => segment.name)
  if Timetable.draft(p).trips.is_empty() {
    most = p.segments.map(segment => minutes_lost_to(segment.name, p)).max()
    expect reasons(Timetable.draft(p), "Amal") is [:crowded(found)]
      and minutes_lost_to(found.segment, p) == most
  }
}

test "each route has its own bottleneck" {
  wheelchairs = Group { ..group("Amal", 101), needs_step_free: true }
  p = with_ramp(over_the_bridge([wheelchairs], [request("Amal")]))
  expect reasons(Timetable.draft(p), "Amal") is [
    :steps(Steps { route: "Main", segment: "Bridge" }),
    :crowded(Crowding { route: "Level", .. }),
  ]
}

test "a destination may have no approved route" {
  p = over_the_bridge([group("Amal")], [Request { ..request("Amal"), destination: "Well" }])
  expect reasons(Timetable.draft(p), "Amal") == [:no_route]
}

test "a group's own trip can be in its way" {
  p = over_the_bridge([group("Amal", 1)], [request("Amal"), request("Amal", "07:00")])
  expect reasons(Timetable.draft(p), "Amal")
    == [:another_trip(OtherTrip { route: "Main", departure: at("07:00") })]
}

test "companions can be the bottleneck" {
  family = [companion("Amal"), companion("Badr")]
  amal = Companion { group: "Amal" }
  expect reasons(Timetable.draft(over_the_bridge(family, [request("Badr")])), "Badr")
    == [:companion_absent(amal)]

  (badr, reason) = each(
    (request("Badr", "06:30"), Bottleneck.companion_preference(amal)),
    (request("Badr", "07:30", to: "08:00"), Bottleneck.companion_window(amal)),
    (request("Badr", "09:00", "08:00", "10:00"), Bottleneck.no_shared_window),
  )
  expect reasons(Timetable.draft(over_the_bridge(family, [request("Amal"), badr])), "Badr")
    == [reason]
}
