// Which unplaced requests count as missed trips, and so earn first choice on later days.
import random
import ./pilgrimage { Group, Request }
import ./planner { Timetable }
import ./random_samples { random_pilgrimage }
import ./report { as_text }
import ./samples {
  companion, group, over_the_bridge, request, with_closure, with_limit, with_stays,
}

test "a group that's too large for its route, or can't take its steps, has still missed a trip" {
  amal = each(group("Amal", 101), Group { ..group("Amal"), needs_step_free: true })
  totals = Timetable.draft(over_the_bridge([amal], [request("Amal")])).inconvenience
  expect totals["Amal"].missed_trips == 1
}

test "asking for a place with no route doesn't buy first choice on the next day" {
  var requests: List<Request> = [
    Request { ..request("Amal", "12:00", "11:00", "13:00"), destination: "Shrien" },
  ]
  for day in 16..=17 {
    for name in ["Amal", "Badr"] { requests.push(request(name, from: "05:30", day: day)) }
  }

  groups = [group("Amal", 200), group("Badr", 200)]
  p = with_stays(with_limit(over_the_bridge(groups, requests), 300), 60)
  expect as_text(Timetable.draft(p)) == """
    DRAFT TIMETABLE
    Day         Leave  Arrive  Start back  In camp  Destination  Route  People  Groups
    2027-05-16  05:50  06:00   07:00       07:10    Shrine       Main   200     Badr
    2027-05-16  06:00  06:10   07:10       07:20    Shrine       Main   200     Amal
    2027-05-17  05:50  06:00   07:00       07:10    Shrine       Main   200     Amal
    2027-05-17  06:00  06:10   07:10       07:20    Shrine       Main   200     Badr

    CHANGED REQUESTS: 2
    2027-05-16  Badr to Shrine at 06:00: moved to 05:50
      by Main at 06:00: no room on Bridge at 06:00-06:10 on the way out (limit 300, 200 planned, 200 more asked)
    2027-05-17  Amal to Shrine at 06:00: moved to 05:50
      by Main at 06:00: no room on Bridge at 06:00-06:10 on the way out (limit 300, 200 planned, 200 more asked)

    UNPLACED REQUESTS: 1
    2027-05-16  Amal to Shrien at 12:00: unplaced
      no approved route goes there from its camp

    INCONVENIENCE SO FAR
    Group  Missed trips  Minutes moved
    Amal              0             10
    Badr              0             10

    """
}

test "a closed bridge costs a missed trip, and companions who don't agree miss none" {
  groups: List<Group> = [
    companion("Elders", 40),
    companion("Helpers", 30),
    Group { ..group("Amal", 200), earlier_missed_trips: 2 },
  ]
  requests: List<Request> = [
    request("Elders", "06:00", "06:00", "06:30"),
    request("Elders", "06:00", "06:00", "06:30", day: 17),
    request("Helpers", "09:00", "09:00", "09:30", day: 17),
    request("Amal", "12:00", "12:00", "12:30"),
  ]
  p = with_stays(with_limit(over_the_bridge(groups, requests), 300), 60)
  expect as_text(Timetable.draft(with_closure(p, "12:00", "13:00"))) == """
    DRAFT TIMETABLE
    Day  Leave  Arrive  Start back  In camp  Destination  Route  People  Groups

    CHANGED REQUESTS: 0

    UNPLACED REQUESTS: 4
    2027-05-16  Amal to Shrine at 12:00: unplaced
      by Main at 12:00: no room on Bridge at 12:00-12:10 on the way out (limit 0, 0 planned, 200 more asked)
    2027-05-16  Elders to Shrine at 06:00: unplaced
      its companion Helpers didn't ask for this trip
    2027-05-17  Elders to Shrine at 06:00: unplaced
      no time is acceptable to all its companions
    2027-05-17  Helpers to Shrine at 09:00: unplaced
      no time is acceptable to all its companions

    INCONVENIENCE SO FAR
    Group    Missed trips  Minutes moved
    Elders              0              0
    Helpers             0              0
    Amal                3              0

    """
}

test "requests for a place that no route reaches change no trip and no inconvenience" (seed: u64) {
  p = random_pilgrimage(seed)
  var with_slips = copy p, rng = random.new(seed)
  for ask in p.requests {
    if ask.destination == "Shrine" and rng.below(3) == 0 {
      slip = Request { ..ask, destination: "Shrien" }
      with_slips.requests.insert(rng.below(with_slips.requests.size + 1), slip)
    }
  }

  (plain, slipped) = (Timetable.draft(p), Timetable.draft(with_slips))
  expect slipped.trips == plain.trips and slipped.inconvenience == plain.inconvenience
}
