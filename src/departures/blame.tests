// Whom a request names, if pairing has left it over.
import random
import ./excerpts { section }
import ./pilgrimage { Pilgrimage, Request }
import ./planner { Timetable }
import ./report { as_text }
import ./samples { companion, group, over_the_bridge, redrafted, request }

fn morning(name: Text, day: Int = 16) -> Request { request(name, "06:00", "05:30", "06:30", day) }

fn evening(name: Text, day: Int = 16) -> Request { request(name, "18:00", "17:30", "18:30", day) }

fn of_three(take requests: List<Request>) -> Pilgrimage {
  over_the_bridge([companion("A"), companion("B"), companion("C")], requests)
}

test "each request names the companion who is missing at its own time" {
  expect as_text(Timetable.draft(of_three([
    morning("A"),
    evening("A"),
    evening("B"),
    morning("C"),
  ]))) == """
    DRAFT TIMETABLE
    Day  Leave  Arrive  Start back  In camp  Destination  Route  People  Groups

    CHANGED REQUESTS: 0

    UNPLACED REQUESTS: 4
    2027-05-16  A to Shrine at 06:00: unplaced
      its companion B didn't ask for this trip
    2027-05-16  A to Shrine at 18:00: unplaced
      its companion C didn't ask for this trip
    2027-05-16  B to Shrine at 18:00: unplaced
      its companion C didn't ask for this trip
    2027-05-16  C to Shrine at 06:00: unplaced
      its companion B didn't ask for this trip

    INCONVENIENCE SO FAR
    Group  Missed trips  Minutes moved
    A                 0              0
    B                 0              0
    C                 0              0

    """
}

test "one who asked for nothing is always named, and nobody is if all asked for as many visits" {
  first_day = [morning("A"), evening("A"), evening("B")]
  second_day = [morning("A", 17), evening("B", 17), morning("C", 17)]
  timetable = Timetable.draft(of_three(first_day[..] + second_day))
  expect section(timetable, "UNPLACED") == """
    UNPLACED REQUESTS: 6
    2027-05-16  A to Shrine at 06:00: unplaced
      its companion B didn't ask for this trip
      its companion C didn't ask for this trip
    2027-05-16  A to Shrine at 18:00: unplaced
      its companion C didn't ask for this trip
    2027-05-16  B to Shrine at 18:00: unplaced
      its companion C didn't ask for this trip
    2027-05-17  A to Shrine at 06:00: unplaced
      no time is acceptable to all its companions
    2027-05-17  B to Shrine at 18:00: unplaced
      no time is acceptable to all its companions
    2027-05-17  C to Shrine at 06:00: unplaced
      no time is acceptable to all its companions
    """
}

test "nobody is named if each companion could come, though not all at once" {
  requests: List<Request> = [
    request("A"),
    evening("A"),
    request("B", "05:00", "05:00", "05:00"),
    request("C", "07:00", "07:00", "07:00"),
  ]
  expect Timetable.draft(of_three(requests)).setbacks
      .first_where(setback => { setback.request == requests[0] })?.bottlenecks
    == [:no_shared_window]
}

test "having no route comes first" {
  var p = of_three([morning("A"), evening("A"), evening("B"), morning("C")])
  p.routes.clear()
  expect Timetable.draft(p).setbacks.all(setback => setback.bottlenecks == [:no_route])
}

test "a trip that's given up names the same companions" {
  before = over_the_bridge([group("A")], [evening("A")])
  after = of_three([morning("A"), evening("A"), evening("B"), morning("C")])
  expect section(redrafted(before, after), "DIFFERENCES") == """
    DIFFERENCES: 1
    2027-05-16  A to Shrine at 18:00: was 18:00 by Main, now no trip
      its companion C didn't ask for this trip
    """
}

test "each trip that a companion withdraws from is given up for that companion" {
  before = of_three(["A", "B", "C"].flat_map(name => [morning(name), evening(name)]))
  after = of_three([morning("A"), evening("A"), evening("B"), morning("C")])
  expect section(redrafted(before, after), "DIFFERENCES") == """
    DIFFERENCES: 6
    2027-05-16  A to Shrine at 06:00: was 06:00 by Main, now no trip
      its companion B didn't ask for this trip
    2027-05-16  A to Shrine at 18:00: was 18:00 by Main, now no trip
      its companion C didn't ask for this trip
    2027-05-16  B to Shrine at 06:00: was 06:00 by Main, now no trip
    2027-05-16  B to Shrine at 18:00: was 18:00 by Main, now no trip
      its companion C didn't ask for this trip
    2027-05-16  C to Shrine at 06:00: was 06:00 by Main, now no trip
      its companion B didn't ask for this trip
    2027-05-16  C to Shrine at 18:00: was 18:00 by Main, now no trip
    """
}

test "whichever requests companions withdraw, the rest are told why they lose a trip" (seed: u64) {
  var rng = random.new(seed)
  before = of_three(["A", "B", "C"].flat_map(name => {
    [morning(name), request(name, "12:00", "11:30", "12:30"), evening(name)]
  }))

  after = of_three(before.requests.filter(_ => rng.below(3) > 0))
  visits = Set.of(after.groups.map(own => after.requests.count(ask => ask.group == own.name)))
  timetable = redrafted(before, after)
  for setback in timetable.setbacks {
    told = (timetable.differences else []).first_where(row => row.wish == setback.request.wish())
    expect told?.bottlenecks == if visits.size > 1 { setback.bottlenecks } else { [] }
  }
}
