// Stewards act on what's printed, so these tests spell it out.
import ./excerpts { section }
import ./pilgrimage { Group, Pilgrimage, Request }
import ./samples { companion, group, may, over_the_bridge, request, restriction, with_ramp }

// Has one of each kind of bottleneck. It's listed out of order, since the report has to sort it.
fn every_bottleneck() -> Pilgrimage {
  groups: List<Group> = [
    Group { ..group("Wafa", 101), needs_step_free: true },
    group("Dina"),
    companion("Badr"),
    companion("Amal"),
  ]
  requests: List<Request> = [
    request("Wafa", day: 15),
    request("Dina", "07:00", to: "09:00", day: 15),
    request("Dina", to: "06:00", day: 15),
    Request { ..request("Dina", day: 14), destination: "Well" },
    request("Badr", day: 19),
    request("Badr", "09:00", "08:00", "10:00", day: 18),
    request("Amal", day: 18),
    request("Badr", "06:30", day: 17),
    request("Amal", "07:30", to: "08:00", day: 17),
    request("Badr", "06:30"),
    request("Amal"),
  ]
  with_ramp(over_the_bridge(groups, requests))
}

test "each kind of bottleneck is put in words, and names the right companion" {
  timetable = Timetable.draft(every_bottleneck())
  expect section(timetable, "CHANGED") == """
    CHANGED REQUESTS: 3
    2027-05-15  Dina to Shrine at 07:00: moved to 08:20
      by Main at 07:00: it would overlap another of its trips
      by Level at 07:00: it would overlap another of its trips
    2027-05-16  Badr to Shrine at 06:30: moved to 06:00
      it was its companion Amal's turn to choose the time
    2027-05-17  Amal to Shrine at 07:30: moved to 06:30
      its companion Badr can't leave at that time
    """
  expect section(timetable, "UNPLACED") == """
    UNPLACED REQUESTS: 5
    2027-05-14  Dina to Well at 06:00: unplaced
      no approved route goes there from its camp
    2027-05-15  Wafa to Shrine at 06:00: unplaced
      by Main: Bridge isn't step-free
      by Level at 06:00: no room on Ramp at 06:00-06:10 on the way out (limit 100, 0 planned, 101 more asked)
    2027-05-18  Amal to Shrine at 06:00: unplaced
      no time is acceptable to all its companions
    2027-05-18  Badr to Shrine at 09:00: unplaced
      no time is acceptable to all its companions
    2027-05-19  Badr to Shrine at 06:00: unplaced
      its companion Amal didn't ask for this trip
    """
}

test "each kind of bottleneck has its name and its fields in JSON" {
  report = json.parse(as_json(Timetable.draft(every_bottleneck())))
  var found = List<Text>()
  for setback in report.at("setbacks").items() {
    for bottleneck in setback.at("bottlenecks").items() { found.push(bottleneck.json()) }
  }

  expect found == [
    `{"type":"no_route"}`,
    `{"type":"another_trip","route":"Main","departure":"07:00"}`,
    `{"type":"another_trip","route":"Level","departure":"07:00"}`,
    `{"type":"steps","route":"Main","segment":"Bridge"}`,
    `{"type":"crowded","route":"Level","departure":"06:00","segment":"Ramp","leg":"out",`
      + `"from":"06:00","until":"06:10","limit":100,"planned":0,"people":101}`,
    `{"type":"companion_preference","group":"Amal"}`,
    `{"type":"companion_window","group":"Badr"}`,
    `{"type":"no_shared_window"}`,
    `{"type":"no_shared_window"}`,
    `{"type":"companion_absent","group":"Amal"}`,
  ]
}

// Amal is back after midnight, and Badr leaves after it. The bridge is shut when Badr would return.
fn past_midnight() -> Pilgrimage {
  var p = over_the_bridge(
    [group("Amal"), group("Badr")],
    [request("Badr", "24:00", "24:00", "25:00"), request("Amal", "23:50", "23:00", "23:50")],
  )
  p.segments[0].restrictions = [restriction("02:10", "02:30", limit: 0, day: may(17))]
  p
}

test "a trip that runs past midnight is printed under its own day, with hours past 24" {
  timetable = Timetable.draft(past_midnight())
  expect section(timetable, "DRAFT") == """
    DRAFT TIMETABLE
    Day         Leave  Arrive  Start back  In camp  Destination  Route  People  Groups
    2027-05-16  23:50  24:00   26:00       26:10    Shrine       Main   60      Amal
    2027-05-16  24:20  24:30   26:30       26:40    Shrine       Main   60      Badr
    """
  expect section(timetable, "CHANGED") == """
    CHANGED REQUESTS: 1
    2027-05-16  Badr to Shrine at 24:00: moved to 24:20
      by Main at 24:00: no room on Bridge at 26:10-26:20 on the way back (limit 0, 0 planned, 60 more asked)
    """
  expect section(timetable, "UNPLACED") == "UNPLACED REQUESTS: 0"
}

test "a trip that runs past midnight has the same times in JSON" {
  trip = json.parse(as_json(Timetable.draft(past_midnight()))).at("trips").item(1)
  expect trip.json()
    == `{"day":"2027-05-16","groups":["Badr"],"people":60,"camp":"North","destination":"Shrine",`
      + `"route":"Main","departure":"24:20","arrival":"24:30","start_back":"26:30",`
      + `"back_in_camp":"26:40"}`
}

test "trips are printed by day and time, and not in the order in which they were granted" {
  groups: List<Group> = [
    Group { ..companion("Wafa", 20), earlier_missed_trips: 1 },  // It leads, but is named second.
    companion("Amal"),
    group("Badr", 10),
  ]
  requests: List<Request> = [
    request("Amal", "05:00", day: 17),
    request("Wafa", "05:00", day: 17),
    request("Amal", "07:00"),
    request("Wafa", "07:00"),
    request("Badr"),
  ]
  expect section(Timetable.draft(over_the_bridge(groups, requests)), "DRAFT") == """
    DRAFT TIMETABLE
    Day         Leave  Arrive  Start back  In camp  Destination  Route  People  Groups
    2027-05-16  06:00  06:10   08:10       08:20    Shrine       Main   10      Badr
    2027-05-16  07:00  07:10   09:10       09:20    Shrine       Main   50      Amal + Wafa
    2027-05-17  05:00  05:10   07:10       07:20    Shrine       Main   50      Amal + Wafa
    """
}

test "a group's setbacks on one day are printed in order of time" {
  late = Request { ..request("Amal", "07:00", "07:00"), destination: "Well" }  // It chooses first.
  early = Request { ..request("Amal"), destination: "Well" }
  timetable = Timetable.draft(over_the_bridge([group("Amal")], [late, early]))
  expect section(timetable, "CHANGED") == "CHANGED REQUESTS: 0"
  expect section(timetable, "UNPLACED") == """
    UNPLACED REQUESTS: 2
    2027-05-16  Amal to Well at 06:00: unplaced
      no approved route goes there from its camp
    2027-05-16  Amal to Well at 07:00: unplaced
      no approved route goes there from its camp
    """
}
