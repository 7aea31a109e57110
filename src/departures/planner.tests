import ./excerpts { granted }
import ./pilgrimage { Group, Request, Route, Segment }
import ./samples { all_at_six, companion, group, over_the_bridge, request, window, with_ramp }

test "nothing asked, nothing granted" { expect granted(Timetable.draft(all_at_six([]))).is_empty() }

test "groups that fit together all get their preferred time" {
  expect granted(Timetable.draft(all_at_six([group("Amal"), group("Badr", 40)])))
    == ["16 Amal 06:00 Main", "16 Badr 06:00 Main"]
}

test "those that don't fit get the nearest time, earlier before later" {
  expect granted(Timetable.draft(all_at_six([group("Amal"), group("Badr"), group("Dina")])))
    == ["16 Amal 06:00 Main", "16 Badr 05:50 Main", "16 Dina 06:10 Main"]
}

test "a gap between windows is never used" {
  var p = all_at_six([group("Amal"), group("Badr")])
  p.requests[0].windows = [window("06:00", "06:00")]
  p.requests[1].windows = [window("09:00", "10:00"), window("05:55", "06:05")]
  expect granted(Timetable.draft(p)) == ["16 Amal 06:00 Main", "16 Badr 09:00 Main"]
}

test "another route is tried before another time" {
  expect granted(Timetable.draft(with_ramp(all_at_six([group("Amal"), group("Badr")]))))
    == ["16 Amal 06:00 Main", "16 Badr 06:00 Level"]
}

test "a party goes step-free if one member needs it, or else stays in camp" {
  p = all_at_six([companion("Amal"), Group { ..companion("Badr"), needs_step_free: true }])
  expect granted(Timetable.draft(with_ramp(p))) == ["16 Amal+Badr 06:00 Level"]
  expect granted(Timetable.draft(p)).is_empty()
}

test "a route with steps only on the way back isn't step-free" {
  var p = with_ramp(all_at_six([Group { ..group("Amal"), needs_step_free: true }]))
  p.routes[1].back = ["Bridge"]
  expect granted(Timetable.draft(p)).is_empty()
}

test "companions aren't split to make them fit" {
  expect granted(Timetable.draft(all_at_six([companion("Amal", 60), companion("Badr", 60)])))
    .is_empty()
}

test "companions' columns may add up to more than one group can give" {
  longest = 4_294_967_295
  p = all_at_six(["Amal", "Badr"].map(name => {
    Group { ..companion(name), meters_per_minute: longest, column_meters: longest }
  }))

  expect Timetable.draft(p).trips is [trip] and trip.course.arrive == 3
}

test "a group that's back and leaves again within one interval isn't in its own way" {
  // It's back at 08:20.
  requests = [
    request("Amal", from: "06:00", to: "06:00"),
    request("Amal", "08:30", "08:30", "08:50"),
  ]
  p = Pilgrimage { ..over_the_bridge([group("Amal")], requests), interval_minutes: 60 }
  expect granted(Timetable.draft(p)) == ["16 Amal 06:00 Main", "16 Amal 08:30 Main"]
}

test "a group that passes twice within one interval takes the room of one, and no less" {
  (people, expected) = each((40, "16 Badr 08:00 Main"), (41, "16 Badr 09:00 Main"))
  requests = [
    request("Amal", "06:00", "06:00", "06:00"),
    request("Amal", "08:30", "08:30", "08:30"),
    request("Badr", "08:00", "08:00", "09:00"),
  ]
  p = over_the_bridge([group("Amal"), group("Badr", people)], requests)
  expect granted(Timetable.draft(Pilgrimage { ..p, interval_minutes: 60 }))[2] == expected
}

test "a mistake stops the draft" {
  expect Timetable.draft(over_the_bridge([], [request("Amal")])) fails :unknown_name(:group, "Amal")
}

test "companions make the visits that both ask for, though one skips the first" {
  visits: List<Request> = [
    request("Amal", "05:00", "04:30", "05:30"),
    request("Amal", "12:00", "11:30", "12:30"),
    request("Amal", "18:00", "17:30", "18:30"),
  ]
  requests = visits + visits[1..].map(visit => Request { ..visit, group: "Badr" })
  p = over_the_bridge([companion("Amal"), companion("Badr")], requests)
  expect granted(Timetable.draft(p)) == ["16 Amal+Badr 12:00 Main", "16 Amal+Badr 18:00 Main"]
  expect Timetable.draft(p).setbacks is [setback]
    and setback.request == visits[0]
    and setback.bottlenecks is [:companion_absent(_)]
}
