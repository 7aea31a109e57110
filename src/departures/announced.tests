import random
import ./pilgrimage { Group, Pilgrimage, Request }
import ./planner { Timetable }
import ./random_samples { random_pilgrimage }
import ./report { as_json }
import ./samples { at, group, may, over_the_bridge, request, restriction }

fn printed(p: Pilgrimage) -> Text { as_json(Timetable.draft(p)) }

// Amal leaves at 06:00, and Badr is moved from then to 05:50.
fn two_groups() -> Text {
  printed(over_the_bridge([group("Amal"), group("Badr")], [request("Amal"), request("Badr")]))
}

test "every trip reads back with the requests that it answered" (seed: u64) {
  timetable = Timetable.draft(random_pilgrimage(seed))
  announced = Announced.from_json(as_json(timetable))
  expect announced.trips.size == timetable.trips.size
  expect announced.totals == timetable.inconvenience
  for trip in timetable.trips {
    wishes = trip.party.members.map(member => member.request.wish())
    expect announced.trip_of(wishes[0]) is some(found)
      and found.wishes == Set.of(wishes)
      and (found.departure, found.route) == (trip.departure, trip.course.route)
  }
}

test "a request that was moved to a time comes before one that preferred it" {
  var stays_too_long = request("Amal", "05:50", "05:50", "05:50")
  stays_too_long.stay_minutes = 130
  requests = [stays_too_long, request("Amal"), request("Badr", from: "06:00", to: "06:00")]
  badr = Group { ..group("Badr"), earlier_missed_trips: 1 }
  announced = Announced.from_json(printed(over_the_bridge([group("Amal"), badr], requests)))
  expect announced.trip_of(requests[0].wish()) is none
  expect announced.trip_of(requests[1].wish())?.departure == at("05:50")
}

test "a draft reads back though its trips and bottlenecks run past 99:59" {
  requests = ["Amal", "Badr"].map(name => request(name, "99:59", "99:59", "99:59"))
  var p = over_the_bridge([group("Amal"), group("Badr", 40), group("Dina")], requests)
  p.requests.push(Request { ..request("Dina", "99:59", "99:59", "99:59"), stay_minutes: 0 })
  p.segments[0].restrictions = [restriction("06:00", "07:00", limit: 70, day: may(20))]
  text = printed(p)
  expect text.contains(`"from": "102:00"`)
  expect Announced.from_json(text).trips[0].back_in_camp == ClockTime { minutes: 6139 }
}

test "what hasn't the fields of a draft is refused" {
  (from, to) = each(
    (two_groups(), ""),
    (two_groups(), "\{}"),
    (`"setbacks"`, `"differences"`),
    (`"setbacks"`, `"differences": null, "setbacks"`),
    (`"people": 60,`, ""),
    (`"people": 60,`, `"people": 60, "note": "",`),
    (`"06:10"`, `"06:70"`),
    (`"Amal"` + "\n", ""),
  )
  expect Announced.from_json(two_groups().replace(from, to)) fails json.Error { .. }
}

// An object without each of its fields in turn.
fn damaged(whole: json.Tree) -> List<json.Tree> {
  whole.root().entries().map(field => {
    var rest = copy whole
    _ = rest.remove(field.name)
    rest
  })
}

test "a draft is refused if it, a trip, a setback or a total has lost any field" (seed: u64) {
  var rng = random.new(seed)
  whole = json.Tree.read_json(printed(random_pilgrimage(seed))) else panic("it's JSON")
  var drafts = damaged(whole)
  for section in ["trips", "setbacks"] {
    rows = whole.list_at(section) else panic("it's a list")
    if rows.is_empty() { continue }
    chosen = rng.below(rows.size)
    for row in damaged(rows[chosen]) {
      var draft = copy whole
      expect draft.put(section, :list(rows[..chosen] + [row] + rows[chosen + 1..]))
      drafts.push(draft)
    }
  }

  for total in damaged(whole.get("inconvenience")?.get("g0") else panic("it's a group")) {
    var draft = copy whole
    expect draft.put_at(["inconvenience", "g0"], total)
    drafts.push(draft)
  }

  for draft in drafts {
    expect Announced.from_json(draft.json()) fails json.Error { .. }
  }
}

test "a request with two trips is refused" {
  // Badr is then on the trip that it was moved to, and on one at its preferred time.
  text = two_groups().replace(`"Amal"` + "\n", each(`"Badr"`, `"Amal", "Badr"`))
  expect Announced.from_json(text) fails Flaw.two_trips(wish) and wish == request("Badr").wish()
}

test "a group that's on one trip twice is refused" {
  text = two_groups().replace(`"Amal"` + "\n", `"Amal", "Amal"`)
  expect Announced.from_json(text) fails Flaw.two_trips(_)
}

test "a draft whose parts disagree is refused" {
  expect Announced.from_json(
    two_groups().replace(`"group": "Badr"`, `"group": "Amal"`)
  ) fails Flaw.moved_without_trip(_)
  expect Announced.from_json(two_groups().replace(`"Badr":`, `"Dina":`)) fails Flaw.no_totals(
    "Badr"
  )
}
