// Whole drafts at round times, as the owner spelled them out.
import json
import ./pilgrimage { Group, Pilgrimage, Request }
import ./planner { Timetable }
import ./report { as_json, as_text }
import ./samples { companion, group, over_the_bridge, redrafted, request, rounded_to, with_stays }

// It takes seven minutes to cross, so a trip's later times aren't round.
fn over_a_short_bridge(take groups: List<Group>, take requests: List<Request>) -> Pilgrimage {
  var p = over_the_bridge(groups, requests)
  p.segments[0].meters = 350
  p
}

test "a group that's crowded out goes to the next round time with room" {
  requests = [request("Amal"), request("Badr")]
  groups = [group("Amal"), group("Badr")]
  p = rounded_to(5, with_stays(over_a_short_bridge(groups, requests), 60))
  expect as_text(Timetable.draft(p)) == """
    DRAFT TIMETABLE
    Day         Leave  Arrive  Start back  In camp  Destination  Route  People  Groups
    2027-05-16  05:45  05:52   06:52       06:59    Shrine       Main   60      Badr
    2027-05-16  06:00  06:07   07:07       07:14    Shrine       Main   60      Amal

    CHANGED REQUESTS: 1
    2027-05-16  Badr to Shrine at 06:00: moved to 05:45
      by Main at 06:00: no room on Bridge at 06:00-06:10 on the way out (limit 100, 60 planned, 60 more asked)

    UNPLACED REQUESTS: 0

    INCONVENIENCE SO FAR
    Group  Missed trips  Minutes moved
    Amal              0              0
    Badr              0             15

    """
}

test "departures are rounded up or down, and nothing else is" {
  requests = [
    request("Amal", "06:02"),
    request("Badr", "06:03"),
    request("Dina", "23:58", "23:00", "25:00"),
  ]
  groups = requests.map(ask => group(ask.group, 30))
  p = rounded_to(5, with_stays(over_a_short_bridge(groups, requests), 33))
  expect as_text(Timetable.draft(p)) == """
    DRAFT TIMETABLE
    Day         Leave  Arrive  Start back  In camp  Destination  Route  People  Groups
    2027-05-16  06:00  06:07   06:40       06:47    Shrine       Main   30      Amal
    2027-05-16  06:05  06:12   06:45       06:52    Shrine       Main   30      Badr
    2027-05-16  24:00  24:07   24:40       24:47    Shrine       Main   30      Dina

    CHANGED REQUESTS: 3
    2027-05-16  Amal to Shrine at 06:02: moved to 06:00
      departures are every 5 minutes
    2027-05-16  Badr to Shrine at 06:03: moved to 06:05
      departures are every 5 minutes
    2027-05-16  Dina to Shrine at 23:58: moved to 24:00
      departures are every 5 minutes

    UNPLACED REQUESTS: 0

    INCONVENIENCE SO FAR
    Group  Missed trips  Minutes moved
    Amal              0              2
    Badr              0              2
    Dina              0              2

    """
}

test "of two round times as near, only the earlier is told as round_time in JSON" {
  requests = [request("Amal", "06:05"), request("Badr", "06:05")]
  groups = [group("Amal"), group("Badr")]
  p = rounded_to(10, with_stays(over_the_bridge(groups, requests), 60))
  expect json.parse(as_json(Timetable.draft(p))).json()
    == `{"trips":[{"day":"2027-05-16","groups":["Amal"],"people":60,"camp":"North",`
      + `"destination":"Shrine","route":"Main","departure":"06:00","arrival":"06:10",`
      + `"start_back":"07:10","back_in_camp":"07:20"},`
      + `{"day":"2027-05-16","groups":["Badr"],"people":60,"camp":"North","destination":"Shrine",`
      + `"route":"Main","departure":"06:10","arrival":"06:20","start_back":"07:20",`
      + `"back_in_camp":"07:30"}],`
      + `"setbacks":[{"day":"2027-05-16","group":"Amal","destination":"Shrine",`
      + `"preferred":"06:05","departure":"06:00",`
      + `"bottlenecks":[{"type":"round_time","minutes":10}]},`
      + `{"day":"2027-05-16","group":"Badr","destination":"Shrine","preferred":"06:05",`
      + `"departure":"06:10",`
      + `"bottlenecks":[{"type":"crowded","route":"Main","departure":"06:00","segment":"Bridge",`
      + `"leg":"out","from":"06:00","until":"06:10","limit":100,"planned":60,"people":60}]}],`
      + `"inconvenience":{"Amal":{"missed_trips":0,"minutes_moved":5},"Badr":{"missed_trips":0,`
      + `"minutes_moved":5}}}`
}

test "each companion is told about its own nearest round time" {
  requests = [request("Amal", "06:07"), request("Badr", "05:56"), request("Dina", "06:25")]
  groups = requests.map(ask => companion(ask.group))
  p = rounded_to(15, with_stays(over_the_bridge(groups, requests), 60))
  expect as_text(Timetable.draft(p)) == """
    DRAFT TIMETABLE
    Day         Leave  Arrive  Start back  In camp  Destination  Route  People  Groups
    2027-05-16  06:00  06:10   07:10       07:20    Shrine       Main   90      Amal + Badr + Dina

    CHANGED REQUESTS: 3
    2027-05-16  Amal to Shrine at 06:07: moved to 06:00
      departures are every 15 minutes
    2027-05-16  Badr to Shrine at 05:56: moved to 06:00
      departures are every 15 minutes
    2027-05-16  Dina to Shrine at 06:25: moved to 06:00
      it was its companion Amal's turn to choose the time

    UNPLACED REQUESTS: 0

    INCONVENIENCE SO FAR
    Group  Missed trips  Minutes moved
    Amal              0              7
    Badr              0              4
    Dina              0             25

    """
}

test "only round times break a tie, or are shown to an unplaced request" {
  requests = [
    request("Amal", from: "05:30", to: "06:30"),
    request("Badr", from: "05:26", to: "06:29"),
    request("Dina", "12:03", "11:00", "13:00"),
  ]
  groups = [group("Amal"), group("Badr"), group("Dina", 101)]
  p = rounded_to(5, with_stays(over_the_bridge(groups, requests), 60))
  expect as_text(Timetable.draft(p)) == """
    DRAFT TIMETABLE
    Day         Leave  Arrive  Start back  In camp  Destination  Route  People  Groups
    2027-05-16  05:50  06:00   07:00       07:10    Shrine       Main   60      Amal
    2027-05-16  06:00  06:10   07:10       07:20    Shrine       Main   60      Badr

    CHANGED REQUESTS: 1
    2027-05-16  Amal to Shrine at 06:00: moved to 05:50
      by Main at 06:00: no room on Bridge at 06:00-06:10 on the way out (limit 100, 60 planned, 60 more asked)

    UNPLACED REQUESTS: 1
    2027-05-16  Dina to Shrine at 12:03: unplaced
      by Main at 12:05: no room on Bridge at 12:00-12:10 on the way out (limit 100, 0 planned, 101 more asked)

    INCONVENIENCE SO FAR
    Group  Missed trips  Minutes moved
    Amal              0             10
    Badr              0              0
    Dina              1              0

    """
}

test "minutes lost to rounding earn first choice on later days" {
  requests = [
    request("Amal"),
    request("Badr", "12:02", "11:00", "13:00"),
    request("Amal", day: 17),
    request("Badr", day: 17),
  ]
  groups = [group("Amal"), group("Badr")]
  p = rounded_to(5, with_stays(over_the_bridge(groups, requests), 60))
  expect as_text(Timetable.draft(p)) == """
    DRAFT TIMETABLE
    Day         Leave  Arrive  Start back  In camp  Destination  Route  People  Groups
    2027-05-16  06:00  06:10   07:10       07:20    Shrine       Main   60      Amal
    2027-05-16  12:00  12:10   13:10       13:20    Shrine       Main   60      Badr
    2027-05-17  05:50  06:00   07:00       07:10    Shrine       Main   60      Amal
    2027-05-17  06:00  06:10   07:10       07:20    Shrine       Main   60      Badr

    CHANGED REQUESTS: 2
    2027-05-16  Badr to Shrine at 12:02: moved to 12:00
      departures are every 5 minutes
    2027-05-17  Amal to Shrine at 06:00: moved to 05:50
      by Main at 06:00: no room on Bridge at 06:00-06:10 on the way out (limit 100, 60 planned, 60 more asked)

    UNPLACED REQUESTS: 0

    INCONVENIENCE SO FAR
    Group  Missed trips  Minutes moved
    Amal              0             10
    Badr              0              2

    """
}

test "a request that accepts no round time doesn't earn first choice" {
  requests = [
    request("A", "06:00", "06:00", "06:00"),
    request("B"),
    request("Z", "12:02", "12:01", "12:04"),
    request("B", day: 17),
    request("Z", day: 17),
  ]
  groups = [group("A"), group("B"), group("Z")]
  p = rounded_to(5, with_stays(over_the_bridge(groups, requests), 30))
  expect as_text(Timetable.draft(p)) == """
    DRAFT TIMETABLE
    Day         Leave  Arrive  Start back  In camp  Destination  Route  People  Groups
    2027-05-16  05:50  06:00   06:30       06:40    Shrine       Main   60      B
    2027-05-16  06:00  06:10   06:40       06:50    Shrine       Main   60      A
    2027-05-17  05:50  06:00   06:30       06:40    Shrine       Main   60      Z
    2027-05-17  06:00  06:10   06:40       06:50    Shrine       Main   60      B

    CHANGED REQUESTS: 2
    2027-05-16  B to Shrine at 06:00: moved to 05:50
      by Main at 06:00: no room on Bridge at 06:00-06:10 on the way out (limit 100, 60 planned, 60 more asked)
    2027-05-17  Z to Shrine at 06:00: moved to 05:50
      by Main at 06:00: no room on Bridge at 06:00-06:10 on the way out (limit 100, 60 planned, 60 more asked)

    UNPLACED REQUESTS: 1
    2027-05-16  Z to Shrine at 12:02: unplaced
      departures are every 5 minutes

    INCONVENIENCE SO FAR
    Group  Missed trips  Minutes moved
    A                 0              0
    B                 0             10
    Z                 0             10

    """
}

test "an announced time stays as it is, and a late group gets a round one" {
  groups = [group("Amal"), group("Badr"), group("Dina")]
  requests = [request("Amal"), request("Badr"), request("Dina", "06:12")]
  before = with_stays(over_a_short_bridge(groups[..2], requests[..2]), 60)
  after = rounded_to(5, with_stays(over_a_short_bridge(groups, requests), 60))
  expect as_text(redrafted(before, after)) == """
    DRAFT TIMETABLE
    Day         Leave  Arrive  Start back  In camp  Destination  Route  People  Groups
    2027-05-16  06:00  06:07   07:07       07:14    Shrine       Main   60      Amal
    2027-05-16  06:13  06:20   07:20       07:27    Shrine       Main   60      Badr
    2027-05-16  06:25  06:32   07:32       07:39    Shrine       Main   60      Dina

    CHANGED REQUESTS: 2
    2027-05-16  Badr to Shrine at 06:00: moved to 06:13
      it keeps its announced time
    2027-05-16  Dina to Shrine at 06:12: moved to 06:25
      by Main at 06:10: no room on Bridge at 06:10-06:20 on the way out (limit 100, 60 planned, 60 more asked)

    UNPLACED REQUESTS: 0

    INCONVENIENCE SO FAR
    Group  Missed trips  Minutes moved
    Amal              0              0
    Badr              0             13
    Dina              0             13

    DIFFERENCES: 1
    2027-05-16  Dina to Shrine at 06:12: was no trip, now 06:25 by Main

    """
}
