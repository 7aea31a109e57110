// Whole drafts, as the owner spelled them out.
import json
import ./pilgrimage { Group, Request, Segment }
import ./planner { Timetable }
import ./report { as_json, as_text }
import ./samples { companion, group, over_the_bridge, request, window, with_limit, with_stays }

test "a crowded way back moves a group into another of its windows" {
  requests = [request("A", "06:00", "06:00", "06:00"), request("B")]
  var p = with_stays(with_limit(over_the_bridge([group("A"), group("B")], requests), 200), 30)
  p.segments.push(Segment { name: "Alley", meters: 1000, limit: 100 })
  p.routes[0].back = ["Alley"]
  p.requests[1].windows = [window("09:00", "10:00"), window("05:55", "06:05")]
  expect as_text(Timetable.draft(p)) == """
    DRAFT TIMETABLE
    Day         Leave  Arrive  Start back  In camp  Destination  Route  People  Groups
    2027-05-16  06:00  06:10   06:40       07:00    Shrine       Main   60      A
    2027-05-16  09:00  09:10   09:40       10:00    Shrine       Main   60      B

    CHANGED REQUESTS: 1
    2027-05-16  B to Shrine at 06:00: moved to 09:00
      by Main at 06:00: no room on Alley at 06:40-06:50 on the way back (limit 100, 60 planned, 60 more asked)

    UNPLACED REQUESTS: 0

    INCONVENIENCE SO FAR
    Group  Missed trips  Minutes moved
    A                 0              0
    B                 0            180

    """
}

test "companions meet between their preferred times, though one of them skips a visit" {
  requests = [
    request("A", "05:00", "04:30", "05:30"),
    request("A", "12:00", "11:30", "12:30"),
    request("A", "18:00", "17:30", "18:30"),
    request("B", "12:20", "12:15", "12:45"),
    request("B", "18:00", "17:30", "18:30"),
  ]
  p = with_stays(over_the_bridge([companion("A", 40), companion("B", 40)], requests), 30)
  expect as_text(Timetable.draft(p)) == """
    DRAFT TIMETABLE
    Day         Leave  Arrive  Start back  In camp  Destination  Route  People  Groups
    2027-05-16  12:15  12:25   12:55       13:05    Shrine       Main   80      A + B
    2027-05-16  18:00  18:10   18:40       18:50    Shrine       Main   80      A + B

    CHANGED REQUESTS: 2
    2027-05-16  A to Shrine at 12:00: moved to 12:15
      its companion B can't leave at that time
    2027-05-16  B to Shrine at 12:20: moved to 12:15
      it was its companion A's turn to choose the time

    UNPLACED REQUESTS: 1
    2027-05-16  A to Shrine at 05:00: unplaced
      its companion B didn't ask for this trip

    INCONVENIENCE SO FAR
    Group  Missed trips  Minutes moved
    A                 0             15
    B                 0              5

    """
}

test "steps on the way back cost a missed trip, and having no route doesn't" {
  shrine = request("E", "06:00", "06:00", "06:00")
  well = Request { ..request("E", "12:00", "12:00", "12:00"), destination: "Well" }
  elders = Group { ..group("E"), needs_step_free: true }
  var p = with_stays(over_the_bridge([elders], [shrine, well]), 30)
  p.segments[0].step_free = true
  p.segments.push(Segment { name: "Stairs", meters: 100, limit: 100 })
  p.routes[0].back = ["Stairs"]
  expect json.parse(as_json(Timetable.draft(p))).json()
    == `{"trips":[],"setbacks":[{"day":"2027-05-16","group":"E","destination":"Shrine",`
      + `"preferred":"06:00","departure":null,`
      + `"bottlenecks":[{"type":"steps","route":"Main","segment":"Stairs"}]},`
      + `{"day":"2027-05-16","group":"E","destination":"Well","preferred":"12:00",`
      + `"departure":null,"bottlenecks":[{"type":"no_route"}]}],`
      + `"inconvenience":{"E":{"missed_trips":1,"minutes_moved":0}}}`
}
