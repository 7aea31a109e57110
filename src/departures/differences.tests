// Stewards go round the camps with this list, so these tests spell it out.
import json
import ./announced { Announced }
import ./excerpts { section }
import ./pilgrimage { Group, Pilgrimage, Request, Route }
import ./planner { Timetable }
import ./report { as_json, as_text }
import ./samples { all_at_six, companion, group, over_the_bridge, redrafted, request, with_ramp }

test "a request that's as announced, or has no trip on either side, isn't listed" {
  p = all_at_six([group("Amal"), group("Badr"), group("Wafa", 101)])
  expect section(redrafted(p, p), "DIFFERENCES") == "DIFFERENCES: 0"
  expect as_json(redrafted(p, p)).ends_with("\"differences\": []\n}\n")
}

test "differences are ordered by day, group, preferred time and destination" {
  groups = [group("Badr", 10), group("Amal", 10)]
  var before = over_the_bridge(groups, [request("Amal", day: 17), request("Badr")])
  before.requests.push(request("Amal", "12:00", "12:00", "12:00"))
  var after = over_the_bridge(groups, [request("Amal")])
  after.routes.push(Route { ..after.routes[0], name: "Back lane", destination: "Hill" })
  after.requests.push(Request { ..request("Amal", "12:00", "12:00", "12:00"), destination: "Hill" })
  expect section(redrafted(before, after), "DIFFERENCES") == """
    DIFFERENCES: 5
    2027-05-16  Amal to Shrine at 06:00: was no trip, now 06:00 by Main
    2027-05-16  Amal to Hill at 12:00: was no trip, now 12:00 by Back lane
    2027-05-16  Amal to Shrine at 12:00: was 12:00 by Main, now no trip
    2027-05-16  Badr to Shrine at 06:00: was 06:00 by Main, now no trip
    2027-05-17  Amal to Shrine at 06:00: was 06:00 by Main, now no trip
    """
}

test "a trip that's given up for an absent companion names it" {
  after = over_the_bridge([companion("Amal"), companion("Badr")], [request("Amal")])
  expect section(redrafted(all_at_six([group("Amal")]), after), "DIFFERENCES") == """
    DIFFERENCES: 1
    2027-05-16  Amal to Shrine at 06:00: was 06:00 by Main, now no trip
      its companion Badr didn't ask for this trip
    """
}

test "a longer stay gives way to the group's next trip" {
  before =
    over_the_bridge([group("Amal")], [request("Amal"), request("Amal", "08:20", to: "09:00")])
  var after = copy before
  after.requests[0].stay_minutes = 125
  expect section(redrafted(before, after), "DIFFERENCES") == """
    DIFFERENCES: 1
    2027-05-16  Amal to Shrine at 06:00: was 06:00 by Main, now 05:55 by Main
      by Main at 06:00: it would overlap another of its trips
    """
}

test "a difference has both sides and its bottleneck in JSON" {
  after = with_ramp(all_at_six([Group { ..group("Amal"), needs_step_free: true }]))
  timetable = redrafted(all_at_six([group("Amal"), group("Badr")]), after)
  rows = json.parse(as_json(timetable)).at("differences").items().map(row => row.json())
  expect rows == [
    `{"day":"2027-05-16","group":"Amal","destination":"Shrine","preferred":"06:00",`
      + `"was":{"departure":"06:00","route":"Main","start_back":"08:10"},`
      + `"now":{"departure":"06:00","route":"Level","start_back":"08:10"},`
      + `"bottlenecks":[{"type":"steps","route":"Main","segment":"Bridge"}]}`,
    `{"day":"2027-05-16","group":"Badr","destination":"Shrine","preferred":"06:00",`
      + `"was":{"departure":"05:50","route":"Main","start_back":"08:00"},"now":null,"bottlenecks":[]}`,
  ]
}

test "a redraft whose differences had no start back can be kept, and the new ones have it" {
  older = `{"trips": [{"day": "2027-05-16", "groups": ["A"], "people": 60, "camp": "North", `
    + `"destination": "Shrine", "route": "Main", "departure": "06:00", "arrival": "06:10", `
    + `"start_back": "06:40", "back_in_camp": "06:50"}], "setbacks": [], `
    + `"inconvenience": {"A": {"missed_trips": 0, "minutes_moved": 0}}, `
    + `"differences": [{"day": "2027-05-16", "group": "A", "destination": "Shrine", `
    + `"preferred": "06:00", "was": null, "now": {"departure": "06:00", "route": "Main"}, `
    + `"bottlenecks": []}]}`
  after = over_the_bridge([group("A")], [Request { ..request("A"), stay_minutes: 20 }])
  timetable = Timetable.redraft(after, Announced.from_json(older))
  expect json.parse(as_json(timetable)).at("differences").json()
    == `[{"day":"2027-05-16","group":"A","destination":"Shrine","preferred":"06:00",`
      + `"was":{"departure":"06:00","route":"Main","start_back":"06:40"},`
      + `"now":{"departure":"06:00","route":"Main","start_back":"06:30"},"bottlenecks":[]}]`
}

test "an announced name can't add a line, or control the terminal" {
  text = section(redrafted(all_at_six([group("A\n\u{1b}mal")]), all_at_six([])), "DIFFERENCES")
  expect text.lines().size == 2 and not text.has(27)
}

test "a plain draft lists no differences" {
  timetable = Timetable.draft(all_at_six([group("Amal")]))
  expect not as_text(timetable).contains("DIFFERENCES")
  expect not as_json(timetable).contains("differences")
}
