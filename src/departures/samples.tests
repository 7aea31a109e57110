// Small pilgrimages for the tests to start from.
import time
import ./announced { Announced }
import ./clock { ClockTime }
import ./pairing { Pairing }
import ./party { Party, form_parties }
import ./pilgrimage {
  Amount, Group, Name, Pilgrimage, PositiveAmount, Request, Restriction, RoundMinutes, Route,
  Segment, Window,
}
import ./planner { Timetable }
import ./report { as_json }

pub fn at(text: Str) -> ClockTime { ClockTime.read(text) else panic("that's a time") }

pub fn may(day: Int) -> time.Date { time.Date.of(2027, 5, day) else panic("that's a date") }

pub fn window(from: Str, to: Str) -> Window { Window { from: at(from), to: at(to) } }

pub fn restriction(from: Str, until: Str, limit: Amount, day: time.Date = may(16)) -> Restriction {
  Restriction { day, from: at(from), until: at(until), limit }
}

// It takes ten minutes to cross the bridge.
pub fn group(name: Name, people: PositiveAmount = 60) -> Group {
  Group { name, camp: "North", people, meters_per_minute: 50 }
}

pub fn request(
  name: Name,
  preferred: Str = "06:00",
  from: Str = "05:00",
  to: Str = "07:00",
  day: Int = 16,
) -> Request {
  Request {
    group: name,
    day: may(day),
    destination: "Shrine",
    preferred: at(preferred),
    windows: [window(from, to)],
    stay_minutes: 120,
  }
}

// One camp, and one route over a bridge that takes 100 people in ten minutes.
pub fn over_the_bridge(take groups: List<Group>, take requests: List<Request>) -> Pilgrimage {
  Pilgrimage {
    interval_minutes: 10,
    camps: ["North"],
    segments: [Segment { name: "Bridge", meters: 500, limit: 100 }],
    routes: [Route { name: "Main", camp: "North", destination: "Shrine", out: ["Bridge"] }],
    groups,
    requests,
  }
}

pub fn companion(name: Name, people: PositiveAmount = 30) -> Group {
  Group { ..group(name, people), party: "Family" }
}

// Adds a second route, which is step-free.
pub fn with_ramp(take p: Pilgrimage) -> Pilgrimage {
  p.segments.push(Segment { name: "Ramp", meters: 500, limit: 100, step_free: true })
  p.routes.push(Route { name: "Level", camp: "North", destination: "Shrine", out: ["Ramp"] })
  p
}

// Sets the bridge's limit.
pub fn with_limit(take p: Pilgrimage, limit: Amount) -> Pilgrimage {
  p.segments[0].limit = limit
  p
}

// Closes the bridge for a while on the 16th.
pub fn with_closure(take p: Pilgrimage, from: Str, until: Str) -> Pilgrimage {
  p.segments[0].restrictions.push(restriction(from, until, limit: 0))
  p
}

// Gives every request the same stay.
pub fn with_stays(take p: Pilgrimage, minutes: Amount) -> Pilgrimage {
  for edit ask in p.requests { ask.stay_minutes = minutes }
  p
}

pub fn rounded_to(minutes: RoundMinutes, take p: Pilgrimage) -> Pilgrimage {
  Pilgrimage { ..p, round_to_minutes: minutes }
}

pub fn parties_of(p: Pilgrimage) -> List<Party> { form_parties(p, Pairing.new(p)) }

// Drafts a timetable, and reads it back as the stewards would after giving it out.
pub fn announce(p: Pilgrimage) -> Announced { Announced.from_json(as_json(Timetable.draft(p))) }

// Drafts and announces `before`, and then redrafts for the plans in `after`.
pub fn redrafted(before: Pilgrimage, after: Pilgrimage) -> Timetable {
  Timetable.redraft(after, announce(before))
}

// Each of these groups asks to leave at 06:00.
pub fn all_at_six(take groups: List<Group>) -> Pilgrimage {
  over_the_bridge(groups, groups.map(group => request(group.name)))
}
