// A group's column takes time to pass, so it holds a segment until its tail has left.
import ./pilgrimage { Group, Request, Route, Segment }
import ./planner { Timetable }
import ./report { as_text }
import ./samples { companion, group, over_the_bridge, request, restriction, with_limit, with_stays }

test "the next group isn't let onto a segment until a column's tail has left it" {
  groups = ["Amal", "Badr"].map(name => Group { ..group(name, 200), column_meters: 50 })
  requests = groups.map(asker => request(asker.name, from: "06:00"))
  p = with_stays(with_limit(over_the_bridge(groups, requests), 300), 60)
  expect as_text(Timetable.draft(p)) == """
    DRAFT TIMETABLE
    Day         Leave  Arrive  Start back  In camp  Destination  Route  People  Groups
    2027-05-16  06:00  06:11   07:11       07:22    Shrine       Main   200     Amal
    2027-05-16  06:20  06:31   07:31       07:42    Shrine       Main   200     Badr

    CHANGED REQUESTS: 1
    2027-05-16  Badr to Shrine at 06:00: moved to 06:20
      by Main at 06:00: no room on Bridge at 06:00-06:10 on the way out (limit 300, 200 planned, 200 more asked)

    UNPLACED REQUESTS: 0

    INCONVENIENCE SO FAR
    Group  Missed trips  Minutes moved
    Amal              0              0
    Badr              0             20

    """
}

test "companions' columns add up, and the last of them is through a gate before it shuts" {
  groups: List<Group> = [
    Group { ..companion("Elders", 40), meters_per_minute: 40, column_meters: 30 },
    Group { ..companion("Helpers", 30), meters_per_minute: 60, column_meters: 20 },
  ]
  requests = groups.map(asker => request(asker.name, from: "05:30", to: "06:30"))
  var p = with_stays(over_the_bridge(groups, requests), 32)
  shut = restriction("06:10", "06:20", limit: 0)
  p.segments = [
    Segment { name: "Lane", meters: 400, limit: 300 },
    Segment { name: "Gate", meters: 40, limit: 300, restrictions: [shut] },
  ]
  p.routes[0].out = ["Lane", "Gate"]
  expect as_text(Timetable.draft(p)) == """
    DRAFT TIMETABLE
    Day         Leave  Arrive  Start back  In camp  Destination  Route  People  Groups
    2027-05-16  05:57  06:10   06:42       06:55    Shrine       Main   70      Elders + Helpers

    CHANGED REQUESTS: 2
    2027-05-16  Elders to Shrine at 06:00: moved to 05:57
      by Main at 06:00: no room on Gate at 06:10-06:20 on the way out (limit 0, 0 planned, 70 more asked)
    2027-05-16  Helpers to Shrine at 06:00: moved to 05:57
      by Main at 06:00: no room on Gate at 06:10-06:20 on the way out (limit 0, 0 planned, 70 more asked)

    UNPLACED REQUESTS: 0

    INCONVENIENCE SO FAR
    Group    Missed trips  Minutes moved
    Elders              0              3
    Helpers             0              3

    """
}

test "a group doesn't leave again until its tail is back" {
  amal = Group { ..group("Amal", 200), column_meters: 100 }
  first = request("Amal", from: "06:00", to: "06:00")
  var p = with_stays(with_limit(over_the_bridge([amal], [first]), 300), 60)
  p.segments.push(Segment { name: "Path", meters: 100, limit: 300 })
  p.routes.push(Route { name: "Side", camp: "North", destination: "Well", out: ["Path"] })
  p.requests.push(Request {
    ..request("Amal", from: "06:00", to: "08:00"),
    destination: "Well",
    stay_minutes: 10,
  })

  expect as_text(Timetable.draft(p)) == """
    DRAFT TIMETABLE
    Day         Leave  Arrive  Start back  In camp  Destination  Route  People  Groups
    2027-05-16  06:00  06:12   07:12       07:24    Shrine       Main   200     Amal
    2027-05-16  07:24  07:28   07:38       07:42    Well         Side   200     Amal

    CHANGED REQUESTS: 1
    2027-05-16  Amal to Well at 06:00: moved to 07:24
      by Side at 06:00: it would overlap another of its trips

    UNPLACED REQUESTS: 0

    INCONVENIENCE SO FAR
    Group  Missed trips  Minutes moved
    Amal              0             84

    """
}
