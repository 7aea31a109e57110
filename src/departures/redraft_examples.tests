// Whole redrafts, as the owner spelled them out.
import json
import ./pilgrimage { Group, Pilgrimage, Request }
import ./report { as_json, as_text }
import ./samples {
  all_at_six, companion, group, may, over_the_bridge, redrafted, request, restriction, window,
  with_closure, with_ramp, with_stays,
}

test "a late group takes the room that is left" {
  requests = [16, 17].flat_map(day => [request("Amal", day: day), request("Badr", day: day)])
  before = over_the_bridge([group("Amal"), group("Badr")], requests)
  var after = copy before
  after.groups.push(Group { ..group("Dana"), earlier_missed_trips: 1 })
  after.requests.push(request("Dana"))
  expect as_text(redrafted(before, after)) == """
    DRAFT TIMETABLE
    Day         Leave  Arrive  Start back  In camp  Destination  Route  People  Groups
    2027-05-16  05:50  06:00   08:00       08:10    Shrine       Main   60      Badr
    2027-05-16  06:00  06:10   08:10       08:20    Shrine       Main   60      Amal
    2027-05-16  06:10  06:20   08:20       08:30    Shrine       Main   60      Dana
    2027-05-17  05:50  06:00   08:00       08:10    Shrine       Main   60      Amal
    2027-05-17  06:00  06:10   08:10       08:20    Shrine       Main   60      Badr

    CHANGED REQUESTS: 3
    2027-05-16  Badr to Shrine at 06:00: moved to 05:50
      it keeps its announced time
    2027-05-16  Dana to Shrine at 06:00: moved to 06:10
      by Main at 06:00: no room on Bridge at 06:00-06:10 on the way out (limit 100, 60 planned, 60 more asked)
    2027-05-17  Amal to Shrine at 06:00: moved to 05:50
      it keeps its announced time

    UNPLACED REQUESTS: 0

    INCONVENIENCE SO FAR
    Group  Missed trips  Minutes moved
    Amal              0             10
    Badr              0             10
    Dana              1             10

    DIFFERENCES: 1
    2027-05-16  Dana to Shrine at 06:00: was no trip, now 06:10 by Main

    """
}

test "a closure moves only the trip that it stops" {
  before = all_at_six([group("Amal"), group("Badr"), group("Dana")])
  after = with_closure(before, "08:00", "08:10")
  expect as_text(redrafted(before, after)) == """
    DRAFT TIMETABLE
    Day         Leave  Arrive  Start back  In camp  Destination  Route  People  Groups
    2027-05-16  05:40  05:50   07:50       08:00    Shrine       Main   60      Badr
    2027-05-16  06:00  06:10   08:10       08:20    Shrine       Main   60      Amal
    2027-05-16  06:10  06:20   08:20       08:30    Shrine       Main   60      Dana

    CHANGED REQUESTS: 2
    2027-05-16  Badr to Shrine at 06:00: moved to 05:40
      by Main at 06:00: no room on Bridge at 06:00-06:10 on the way out (limit 100, 60 planned, 60 more asked)
    2027-05-16  Dana to Shrine at 06:00: moved to 06:10
      it keeps its announced time

    UNPLACED REQUESTS: 0

    INCONVENIENCE SO FAR
    Group  Missed trips  Minutes moved
    Amal              0              0
    Badr              0             20
    Dana              0             10

    DIFFERENCES: 1
    2027-05-16  Badr to Shrine at 06:00: was 05:50 by Main, now 05:40 by Main
      by Main at 05:50: no room on Bridge at 08:00-08:10 on the way back (limit 0, 0 planned, 60 more asked)

    """
}

test "a group that grew gives way, though it is the worst off" {
  before = all_at_six([Group { ..group("Amal", 50), earlier_missed_trips: 2 }, group("Badr", 50)])
  var after = copy before
  after.groups[0].people = 70
  expect as_text(redrafted(before, after)) == """
    DRAFT TIMETABLE
    Day         Leave  Arrive  Start back  In camp  Destination  Route  People  Groups
    2027-05-16  05:50  06:00   08:00       08:10    Shrine       Main   70      Amal
    2027-05-16  06:00  06:10   08:10       08:20    Shrine       Main   50      Badr

    CHANGED REQUESTS: 1
    2027-05-16  Amal to Shrine at 06:00: moved to 05:50
      by Main at 06:00: no room on Bridge at 06:00-06:10 on the way out (limit 100, 50 planned, 70 more asked)

    UNPLACED REQUESTS: 0

    INCONVENIENCE SO FAR
    Group  Missed trips  Minutes moved
    Amal              2             10
    Badr              0              0

    DIFFERENCES: 1
    2027-05-16  Amal to Shrine at 06:00: was 06:00 by Main, now 05:50 by Main
      by Main at 06:00: no room on Bridge at 06:00-06:10 on the way out (limit 100, 50 planned, 70 more asked)

    """
}

test "a lower limit keeps the trip of the group that the announced draft left worst off" {
  requests = [16, 17].flat_map(day => [request("Amal", day: day), request("Badr", day: day)])
  var before = over_the_bridge([group("Amal"), group("Badr")], requests)
  before.segments[0].limit = 120
  before.segments[0].restrictions = [restriction("06:00", "06:10", limit: 100, day: may(17))]
  var after = copy before
  after.segments[0].limit = 100
  after.requests[0].windows = [window("06:00", "06:00")]
  expect as_text(redrafted(before, after)) == """
    DRAFT TIMETABLE
    Day         Leave  Arrive  Start back  In camp  Destination  Route  People  Groups
    2027-05-16  06:00  06:10   08:10       08:20    Shrine       Main   60      Badr
    2027-05-17  05:50  06:00   08:00       08:10    Shrine       Main   60      Badr
    2027-05-17  06:00  06:10   08:10       08:20    Shrine       Main   60      Amal

    CHANGED REQUESTS: 1
    2027-05-17  Badr to Shrine at 06:00: moved to 05:50
      it keeps its announced time

    UNPLACED REQUESTS: 1
    2027-05-16  Amal to Shrine at 06:00: unplaced
      by Main at 06:00: no room on Bridge at 06:00-06:10 on the way out (limit 100, 60 planned, 60 more asked)

    INCONVENIENCE SO FAR
    Group  Missed trips  Minutes moved
    Amal              1              0
    Badr              0             10

    DIFFERENCES: 1
    2027-05-16  Amal to Shrine at 06:00: was 06:00 by Main, now no trip
      by Main at 06:00: no room on Bridge at 06:00-06:10 on the way out (limit 100, 60 planned, 60 more asked)

    """
}

test "a request that prefers another time is withdrawn and new" {
  before = all_at_six([group("Amal"), group("Badr"), group("Dana")])
  after =
    over_the_bridge([group("Badr"), group("Dana")], [request("Badr"), request("Dana", "06:30")])
  expect as_text(redrafted(before, after)) == """
    DRAFT TIMETABLE
    Day         Leave  Arrive  Start back  In camp  Destination  Route  People  Groups
    2027-05-16  05:50  06:00   08:00       08:10    Shrine       Main   60      Badr
    2027-05-16  06:30  06:40   08:40       08:50    Shrine       Main   60      Dana

    CHANGED REQUESTS: 1
    2027-05-16  Badr to Shrine at 06:00: moved to 05:50
      it keeps its announced time

    UNPLACED REQUESTS: 0

    INCONVENIENCE SO FAR
    Group  Missed trips  Minutes moved
    Badr              0             10
    Dana              0              0

    DIFFERENCES: 3
    2027-05-16  Amal to Shrine at 06:00: was 06:00 by Main, now no trip
    2027-05-16  Dana to Shrine at 06:00: was 06:10 by Main, now no trip
    2027-05-16  Dana to Shrine at 06:30: was no trip, now 06:30 by Main

    """
}

test "companions lose a trip to steps, and another that one of them withdraws" {
  noon = request("Elders", "12:00", "12:00", "13:00")
  var before = with_ramp(
    over_the_bridge(
      [companion("Elders"), companion("Helpers"), group("Amal", 40)],
      [request("Elders"), request("Helpers", "06:20"), noon, request("Amal")],
    )
  )
  before.segments[1].meters = 1000
  var after = copy before
  before.requests.push(Request { ..noon, group: "Helpers" })
  after.groups[0].needs_step_free = true
  expect as_text(redrafted(before, after)) == """
    DRAFT TIMETABLE
    Day         Leave  Arrive  Start back  In camp  Destination  Route  People  Groups
    2027-05-16  06:00  06:10   08:10       08:20    Shrine       Main   40      Amal
    2027-05-16  06:00  06:20   08:20       08:40    Shrine       Level  60      Elders + Helpers

    CHANGED REQUESTS: 1
    2027-05-16  Helpers to Shrine at 06:20: moved to 06:00
      it was its companion Elders's turn to choose the time

    UNPLACED REQUESTS: 1
    2027-05-16  Elders to Shrine at 12:00: unplaced
      its companion Helpers didn't ask for this trip

    INCONVENIENCE SO FAR
    Group    Missed trips  Minutes moved
    Elders              0              0
    Helpers             0             20
    Amal                0              0

    DIFFERENCES: 4
    2027-05-16  Elders to Shrine at 06:00: was 06:00 by Main, now 06:00 by Level
      by Main: Bridge isn't step-free
    2027-05-16  Elders to Shrine at 12:00: was 12:00 by Main, now no trip
      its companion Helpers didn't ask for this trip
    2027-05-16  Helpers to Shrine at 06:20: was 06:00 by Main, now 06:00 by Level
      by Main: Bridge isn't step-free
    2027-05-16  Helpers to Shrine at 12:00: was 12:00 by Main, now no trip

    """
}

test "an earlier day that is added keeps clear of the trips after midnight" {
  requests = ["Amal", "Dana"].map(name => request(name, "00:00", "00:00", "01:00", day: 17))
  before = over_the_bridge([group("Amal"), group("Dana")], requests)
  var after = copy before
  after.requests[0].stay_minutes = 90
  after.groups.push(group("Badr"))
  after.requests.push(request("Badr", "21:50", "21:00", "22:30"))
  expect json.parse(as_json(redrafted(before, after))).json()
    == `{"trips":[{"day":"2027-05-16","groups":["Badr"],"people":60,"camp":"North",`
      + `"destination":"Shrine","route":"Main","departure":"21:40","arrival":"21:50",`
      + `"start_back":"23:50","back_in_camp":"24:00"},{"day":"2027-05-17","groups":["Amal"],`
      + `"people":60,"camp":"North","destination":"Shrine","route":"Main","departure":"00:00",`
      + `"arrival":"00:10","start_back":"01:40","back_in_camp":"01:50"},{"day":"2027-05-17",`
      + `"groups":["Dana"],"people":60,"camp":"North","destination":"Shrine","route":"Main",`
      + `"departure":"00:10","arrival":"00:20","start_back":"02:20","back_in_camp":"02:30"}],`
      + `"setbacks":[{"day":"2027-05-16","group":"Badr","destination":"Shrine",`
      + `"preferred":"21:50","departure":"21:40","bottlenecks":[{"type":"crowded","route":"Main",`
      + `"departure":"21:50","segment":"Bridge","leg":"back","from":"24:00","until":"24:10",`
      + `"limit":100,"planned":60,"people":60}]},{"day":"2027-05-17","group":"Dana",`
      + `"destination":"Shrine","preferred":"00:00","departure":"00:10",`
      + `"bottlenecks":[{"type":"announced"}]}],"inconvenience":{"Amal":{"missed_trips":0,`
      + `"minutes_moved":0},"Dana":{"missed_trips":0,"minutes_moved":10},`
      + `"Badr":{"missed_trips":0,"minutes_moved":10}},"differences":[{"day":"2027-05-16",`
      + `"group":"Badr","destination":"Shrine","preferred":"21:50","was":null,`
      + `"now":{"departure":"21:40","route":"Main","start_back":"23:50"},"bottlenecks":[]},`
      + `{"day":"2027-05-17","group":"Amal","destination":"Shrine","preferred":"00:00",`
      + `"was":{"departure":"00:00","route":"Main","start_back":"02:10"},`
      + `"now":{"departure":"00:00","route":"Main","start_back":"01:40"},"bottlenecks":[]}]}`
}

test "companions are told that they start back later, as a new group has their old time" {
  requests = ["A", "B"].map(name => request(name, "06:00", "06:00", "06:00"))
  before = with_stays(over_the_bridge([companion("A", 50), companion("B", 50)], requests), 30)
  var after = copy before
  after.requests[1].stay_minutes = 60
  after.groups.push(group("N", 100))
  after.requests.push(Request { ..request("N", "06:40", "06:40", "06:40"), stay_minutes: 30 })
  expect as_text(redrafted(before, after)) == """
    DRAFT TIMETABLE
    Day         Leave  Arrive  Start back  In camp  Destination  Route  People  Groups
    2027-05-16  06:00  06:10   07:10       07:20    Shrine       Main   100     A + B
    2027-05-16  06:40  06:50   07:20       07:30    Shrine       Main   100     N

    CHANGED REQUESTS: 0

    UNPLACED REQUESTS: 0

    INCONVENIENCE SO FAR
    Group  Missed trips  Minutes moved
    A                 0              0
    B                 0              0
    N                 0              0

    DIFFERENCES: 3
    2027-05-16  A to Shrine at 06:00: still 06:00 by Main, but starts back at 07:10, not 06:40
    2027-05-16  B to Shrine at 06:00: still 06:00 by Main, but starts back at 07:10, not 06:40
    2027-05-16  N to Shrine at 06:40: was no trip, now 06:40 by Main

    """
}

test "companions keep their trip when one of them goes home" {
  requests = ["A", "B", "C"].map(name => request(name, "06:00", "06:00", "06:05"))
  before = with_stays(over_the_bridge(requests.map(ask => companion(ask.group)), requests), 30)
  var after = copy before
  after.groups[2] = group("N", 100)
  after.requests[2] = Request { ..request("N", "06:00", "06:00", "06:00"), stay_minutes: 30 }
  expect as_text(redrafted(before, after)) == """
    DRAFT TIMETABLE
    Day         Leave  Arrive  Start back  In camp  Destination  Route  People  Groups
    2027-05-16  06:00  06:10   06:40       06:50    Shrine       Main   60      A + B

    CHANGED REQUESTS: 0

    UNPLACED REQUESTS: 1
    2027-05-16  N to Shrine at 06:00: unplaced
      by Main at 06:00: no room on Bridge at 06:00-06:10 on the way out (limit 100, 60 planned, 100 more asked)

    INCONVENIENCE SO FAR
    Group  Missed trips  Minutes moved
    A                 0              0
    B                 0              0
    N                 1              0

    DIFFERENCES: 1
    2027-05-16  C to Shrine at 06:00: was 06:00 by Main, now no trip

    """
}

test "the parts of a party that has split and grown can't push out a trip that hasn't" {
  requests = ["A", "B", "X"].map(name => request(name, "06:00", "06:00", "06:30"))
  before =
    with_stays(over_the_bridge([companion("A"), companion("B"), group("X", 40)], requests), 30)
  after =
    with_stays(over_the_bridge([group("A", 50), group("B", 50), group("X", 40)], requests), 30)
  expect as_text(redrafted(before, after)) == """
    DRAFT TIMETABLE
    Day         Leave  Arrive  Start back  In camp  Destination  Route  People  Groups
    2027-05-16  06:00  06:10   06:40       06:50    Shrine       Main   50      A
    2027-05-16  06:00  06:10   06:40       06:50    Shrine       Main   40      X
    2027-05-16  06:10  06:20   06:50       07:00    Shrine       Main   50      B

    CHANGED REQUESTS: 1
    2027-05-16  B to Shrine at 06:00: moved to 06:10
      by Main at 06:00: no room on Bridge at 06:00-06:10 on the way out (limit 100, 90 planned, 50 more asked)

    UNPLACED REQUESTS: 0

    INCONVENIENCE SO FAR
    Group  Missed trips  Minutes moved
    A                 0              0
    B                 0             10
    X                 0              0

    DIFFERENCES: 1
    2027-05-16  B to Shrine at 06:00: was 06:00 by Main, now 06:10 by Main
      by Main at 06:00: no room on Bridge at 06:00-06:10 on the way out (limit 100, 90 planned, 50 more asked)

    """
}

test "companions who withdraw from different trips are each named for their own" {
  requests = ["A", "B", "C"].flat_map(name => {
    [request(name, "06:00", "05:30", "06:30"), request(name, "18:00", "17:30", "18:30")]
  })

  groups = [companion("A"), companion("B"), companion("C")]
  before = with_stays(over_the_bridge(groups, requests), 30)
  var after = copy before
  after.requests.retain(ask => not ["B 06:00", "C 18:00"].has("{ask.group} {ask.preferred}"))
  expect as_text(redrafted(before, after)) == """
    DRAFT TIMETABLE
    Day  Leave  Arrive  Start back  In camp  Destination  Route  People  Groups

    CHANGED REQUESTS: 0

    UNPLACED REQUESTS: 4
    2027-05-16  A to Shrine at 06:00: unplaced
      its companion B didn't ask for this trip
    2027-05-16  A to Shrine at 18:00: unplaced
      its companion C didn't ask for this trip
    2027-05-16  B to Shrine at 18:00: unplaced
      its companion C didn't ask for this trip
    2027-05-16  C to Shrine at 06:00: unplaced
      its companion B didn't ask for this trip

    INCONVENIENCE SO FAR
    Group  Missed trips  Minutes moved
    A                 0              0
    B                 0              0
    C                 0              0

    DIFFERENCES: 6
    2027-05-16  A to Shrine at 06:00: was 06:00 by Main, now no trip
      its companion B didn't ask for this trip
    2027-05-16  A to Shrine at 18:00: was 18:00 by Main, now no trip
      its companion C didn't ask for this trip
    2027-05-16  B to Shrine at 06:00: was 06:00 by Main, now no trip
    2027-05-16  B to Shrine at 18:00: was 18:00 by Main, now no trip
      its companion C didn't ask for this trip
    2027-05-16  C to Shrine at 06:00: was 06:00 by Main, now no trip
      its companion B didn't ask for this trip
    2027-05-16  C to Shrine at 18:00: was 18:00 by Main, now no trip

    """
}

test "a lost trip's differences give no reason if all still ask for as many visits" {
  requests = ["A", "B"].map(name => request(name, "06:00", "05:30", "06:30"))
  before = over_the_bridge([companion("A"), companion("B")], requests)
  var after = copy before
  after.requests[1] = request("B", "18:00", "17:30", "18:30")
  expect as_text(redrafted(with_stays(before, 30), with_stays(after, 30))) == """
    DRAFT TIMETABLE
    Day  Leave  Arrive  Start back  In camp  Destination  Route  People  Groups

    CHANGED REQUESTS: 0

    UNPLACED REQUESTS: 2
    2027-05-16  A to Shrine at 06:00: unplaced
      no time is acceptable to all its companions
    2027-05-16  B to Shrine at 18:00: unplaced
      no time is acceptable to all its companions

    INCONVENIENCE SO FAR
    Group  Missed trips  Minutes moved
    A                 0              0
    B                 0              0

    DIFFERENCES: 2
    2027-05-16  A to Shrine at 06:00: was 06:00 by Main, now no trip
    2027-05-16  B to Shrine at 06:00: was 06:00 by Main, now no trip

    """
}

test "a group that stays longer leaves earlier, to be back for its next trip" {
  requests = [request("A"), request("A", "06:50", "06:50", "06:50")]
  before = with_stays(over_the_bridge([group("A")], requests), 30)
  var after = copy before
  after.requests[0].stay_minutes = 35
  expect as_text(redrafted(before, after)) == """
    DRAFT TIMETABLE
    Day         Leave  Arrive  Start back  In camp  Destination  Route  People  Groups
    2027-05-16  05:55  06:05   06:40       06:50    Shrine       Main   60      A
    2027-05-16  06:50  07:00   07:30       07:40    Shrine       Main   60      A

    CHANGED REQUESTS: 1
    2027-05-16  A to Shrine at 06:00: moved to 05:55
      by Main at 06:00: it would overlap another of its trips

    UNPLACED REQUESTS: 0

    INCONVENIENCE SO FAR
    Group  Missed trips  Minutes moved
    A                 0              5

    DIFFERENCES: 1
    2027-05-16  A to Shrine at 06:00: was 06:00 by Main, now 05:55 by Main
      by Main at 06:00: it would overlap another of its trips

    """
}

test "a trip whose route is renamed is listed, with no reason" {
  before = with_stays(over_the_bridge([group("A")], [request("A", "06:00", "06:00", "06:00")]), 30)
  var after = copy before
  after.routes[0].name = "New"
  expect as_text(redrafted(before, after)) == """
    DRAFT TIMETABLE
    Day         Leave  Arrive  Start back  In camp  Destination  Route  People  Groups
    2027-05-16  06:00  06:10   06:40       06:50    Shrine       New    60      A

    CHANGED REQUESTS: 0

    UNPLACED REQUESTS: 0

    INCONVENIENCE SO FAR
    Group  Missed trips  Minutes moved
    A                 0              0

    DIFFERENCES: 1
    2027-05-16  A to Shrine at 06:00: was 06:00 by Main, now 06:00 by New

    """
}
