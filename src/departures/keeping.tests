// Which announced trips a redraft keeps, and what the other parties get.
import random
import ./announced { Announced }
import ./excerpts { granted, section }
import ./fairness { Inconvenience }
import ./pilgrimage { Group, Pilgrimage, Request, Route }
import ./planner { Timetable }
import ./random_samples { random_pilgrimage, with_changes, with_leavers }
import ./report { as_json }
import ./samples {
  all_at_six, announce, companion, group, over_the_bridge, redrafted, request, window, with_limit,
  with_ramp, with_stays,
}

fn worst_off(take asker: Group) -> Group { Group { ..asker, earlier_missed_trips: 1 } }

test "a new request pushes nobody out, even if its group is the worst off" {
  after = all_at_six([group("Amal"), worst_off(group("Dina"))])
  expect granted(redrafted(all_at_six([group("Amal")]), after))
    == ["16 Amal 06:00 Main", "16 Dina 05:50 Main"]
}

test "a trip is kept though a better time has come free, and counts once as a move" {
  before = all_at_six([group("Amal"), group("Badr")])
  timetable = redrafted(before, all_at_six([group("Badr")]))
  expect timetable.setbacks is [setback]
    and setback.departure?.minutes == 350
    and setback.bottlenecks == [:announced]
  expect timetable.inconvenience
    == Map.of_pairs([("Badr", Inconvenience { missed_trips: 0, minutes_moved: 10 })])
}

test "a group that grew, slowed or stays longer can't push out one that didn't" {
  before = with_limit(all_at_six([worst_off(group("Amal")), group("Badr")]), 120)
  var after = with_limit(before, 100)
  match each(0..3) {
    0 => after.groups[0].people = 61
    1 => after.groups[0].meters_per_minute = 49
    else => after.requests[0].stay_minutes = 121
  }

  expect granted(redrafted(before, after))[0] == "16 Badr 06:00 Main"
}

test "among unchanged trips, the announced totals of the worst-off member decide" {
  groups = [group("Amal"), companion("Badr"), worst_off(companion("Dina"))]
  after = all_at_six([worst_off(group("Amal")), companion("Badr"), companion("Dina", 29)])
  expect granted(redrafted(with_limit(all_at_six(groups), 120), after))
    == ["16 Badr+Dina 06:00 Main", "16 Amal 05:50 Main"]
}

test "a trip isn't kept if its route has gone, or its time is no longer accepted" {
  before = with_ramp(all_at_six([group("Amal"), group("Badr"), group("Dina")]))
  var after = with_ramp(all_at_six([group("Badr"), group("Dina", 40)]))
  after.routes[1] =
    each(Route { ..after.routes[1], name: "New" }, Route { ..after.routes[1], destination: "Well" })
  after.requests[1].windows = [window("05:51", "07:00")]
  expect granted(redrafted(before, after)) == ["16 Dina 06:00 Main", "16 Badr 06:00 Main"]
}

test "a party keeps a trip that answered more requests than its own, but not fewer" {
  apart = all_at_six([group("Amal", 30), group("Badr", 30), worst_off(group("Dina", 100))])
  together = all_at_six([companion("Amal"), companion("Badr"), apart.groups[2]])
  expect granted(redrafted(apart, all_at_six(together.groups[..2]))) == ["16 Amal+Badr 06:00 Main"]
  expect granted(redrafted(together, all_at_six(apart.groups[..2])))
    == ["16 Amal 05:50 Main", "16 Badr 05:50 Main"]
}

test "a group that's left on its own keeps its trip" {
  before = all_at_six([companion("Amal"), companion("Badr")])
  after = all_at_six([group("Amal", 30), worst_off(group("Dina", 100))])
  expect granted(redrafted(before, after)) == ["16 Amal 06:00 Main", "16 Dina 05:50 Main"]
}

test "only the parts that may keep a trip are added up to say whether it has grown" {
  before = all_at_six([companion("Amal"), companion("Badr"), group("Dina", 40)])
  var after = with_limit(all_at_six([group("Amal", 50), group("Badr", 50), group("Dina", 40)]), 80)
  expect granted(redrafted(before, after))[0] == "16 Dina 06:00 Main"

  after.requests[1] = request("Badr", "12:00", "12:00", "12:00")
  expect granted(redrafted(before, after))[0] == "16 Amal 06:00 Main"
}

test "a group doesn't keep its trip without a new companion" {
  after = over_the_bridge([companion("Amal"), companion("Badr")], [request("Amal")])
  expect granted(redrafted(all_at_six([group("Amal")]), after)).is_empty()
}

test "a kept move earns first choice on later days, and not on its own or earlier ones" {
  before = all_at_six([group("Amal"), group("Badr")])
  (day, first) = each((15, "Amal"), (16, "Amal"), (17, "Badr"))
  var after = copy before
  for name in ["Amal", "Badr"] {
    after.requests.push(request(name, "12:00", "12:00", "12:00", day))
  }

  expect granted(redrafted(before, after))[2..] == ["{day} {first} 12:00 Main"]
}

test "a day that's added keeps clear of an announced trip that crosses midnight" {
  groups = [group("Amal"), group("Badr")]
  late = request("Amal", "23:00", "23:00", "23:00", day: 1)
  early = request("Badr", "01:10", "01:10", day: 2)
  expect granted(redrafted(over_the_bridge(groups, [late]), over_the_bridge(groups, [late, early])))
    == ["1 Amal 23:00 Main", "2 Badr 01:20 Main"]
}

test "a mistake stops a redraft too" {
  expect Timetable.redraft(
    over_the_bridge([], [request("Amal")]),
    announce(all_at_six([])),
  ) fails :unknown_name(:group, "Amal")
}

test "an unchanged input keeps its trips and totals, from a draft or a redraft" (seed: u64) {
  before = random_pilgrimage(seed)
  p = with_changes(before, seed)
  for own in [Timetable.draft(p), redrafted(before, p)] {
    again = Timetable.redraft(p, Announced.from_json(as_json(own)))
    expect section(again, "DRAFT") == section(own, "DRAFT")
    expect again.inconvenience == own.inconvenience
    expect again.differences is some([])
  }
}

test "whoever goes home or leaves a party, those who stay keep their times" (seed: u64) {
  // Everyone walks alike and visits a place once a day, so no trip is retimed or paired afresh.
  var before = with_stays(random_pilgrimage(seed), 10)
  for edit walker in before.groups { (walker.meters_per_minute, walker.column_meters) = (50, 0) }
  before.requests =
    Map.of(before.requests, ask => ((ask.group, ask.day, ask.destination), ask)).values()

  after = with_leavers(before, seed)
  differences = redrafted(before, after).differences else panic("it's a redraft")
  for difference in differences {
    expect difference.was is none or after.groups.all(other => other.name != difference.wish.group)
  }
}

test "shuffling the groups and the requests changes no trip of a redraft" (seed: u64) {
  before = random_pilgrimage(seed)
  (p, announced) = (with_changes(before, seed), announce(before))
  var shuffled = copy p, rng = random.new(seed)
  rng.shuffle(edit shuffled.groups)
  rng.shuffle(edit shuffled.requests)
  expect section(Timetable.redraft(shuffled, announced), "DRAFT")
    == section(Timetable.redraft(p, announced), "DRAFT")
}

test "if a group was announced on two trips at once, the order of its requests doesn't decide" {
  shrine = request("Amal", "06:00", "06:00", "06:00")
  well = Request { ..request("Amal", "12:00", "12:00", "12:00"), destination: "Well" }
  var p = over_the_bridge([group("Amal", 10)], [shrine, well])
  p.routes.push(Route { ..p.routes[0], name: "Side", destination: "Well" })
  text = as_json(Timetable.draft(p)).replace(`"12:`, `"06:`).replace(`"14:`, `"08:`)
  p.requests[1] = Request { ..shrine, destination: "Well" }
  if each(true, false) { p.requests.reverse() }
  expect Timetable.redraft(p, Announced.from_json(text)).trips is [trip]
    and trip.course.route == "Main"
}

test "keeping a draft with no trips is the same as drafting afresh" (seed: u64) {
  p = random_pilgrimage(seed)
  timetable = redrafted(all_at_six([]), p)
  expect Timetable { ..timetable, differences: none } == Timetable.draft(p)
}
