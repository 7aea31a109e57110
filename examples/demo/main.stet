// Uses the library directly: two groups want to cross a bridge that has room for one at a time.
import departures { ClockTime, Group, Pilgrimage, Request, Route, Segment, Timetable, Window }
import time

fn hour(number: u8) -> ClockTime { ClockTime { minutes: Int(number) * 60 } }

fn main() {
  var pilgrimage = Pilgrimage {
    interval_minutes: 10,
    camps: ["North"],
    segments: [Segment { name: "Bridge", meters: 500, limit: 100 }],
    routes: [Route { name: "Main", camp: "North", destination: "Shrine", out: ["Bridge"] }],
    groups: [
      Group { name: "Amal", camp: "North", people: 60, meters_per_minute: 50 },
      Group { name: "Badr", camp: "North", people: 60, meters_per_minute: 50 },
    ],
    requests: [],
  }

  for group in pilgrimage.groups {
    for day in 16..=17 {
      pilgrimage.requests.push(Request {
        group: group.name,
        day: time.Date.of(2027, 5, day) else panic("that's a date"),
        destination: "Shrine",
        preferred: hour(6),
        windows: [Window { from: hour(5), to: hour(7) }],
        stay_minutes: 60,
      })
    }
  }

  timetable = Timetable.draft(pilgrimage)
  for trip in timetable.trips {
    for member in trip.party.members {
      Console.print("{member.request.day}: {member.group.name} leaves at {trip.departure}")
    }
  }

  for setback in timetable.setbacks {
    if setback.bottlenecks[0] is :crowded(crowding) {
      Console.print(
        "{setback.request.day}: {crowding.segment} was full for {setback.request.group}"
      )
    }
  }
}
