import ./pilgrimage { Route, Segment }
import ./samples { over_the_bridge }

fn ways(take back: List<Name>?) -> List<Way> {
  var p = over_the_bridge([], [])
  p.segments.push(Segment { name: "Ramp", meters: 125, limit: 100 })
  p.routes = [
    Route { name: "Main", camp: "North", destination: "Shrine", out: ["Ramp", "Bridge"], back },
    Route { name: "Other", camp: "North", destination: "Well", out: ["Ramp"] },
  ]
  ways_by_ends(p)[("North", "Shrine")]
}

test "a party is followed out, and back the way it came" {
  expect ways(none).map(way => way.follow(50, 0, 30)) == [
    Course {
      route: "Main",
      passes: [
        Pass { segment: 1, leg: :out, enter: 0, leave: 3 },
        Pass { segment: 0, leg: :out, enter: 2, leave: 13 },
        Pass { segment: 0, leg: :back, enter: 43, leave: 53 },
        Pass { segment: 1, leg: :back, enter: 53, leave: 56 },
      ],
      arrive: 13,
      start_back: 43,
      finish: 56,
    },
  ]
}

test "a column is on a segment from when its head enters until its tail leaves" {
  expect ways(none)[0].follow(50, 75, 30) == Course {
    route: "Main",
    passes: [
      Pass { segment: 1, leg: :out, enter: 0, leave: 4 },
      Pass { segment: 0, leg: :out, enter: 2, leave: 14 },
      Pass { segment: 0, leg: :back, enter: 44, leave: 56 },
      Pass { segment: 1, leg: :back, enter: 54, leave: 58 },
    ],
    arrive: 14,
    start_back: 44,
    finish: 58,
  }
}

test "a route can have its own way back" {
  course = ways(["Ramp"])[0].follow(50, 0, 0)
  expect course.passes[2..] == [Pass { segment: 1, leg: :back, enter: 13, leave: 16 }]
}

test "a segment that's crossed in under a minute is still passed" {
  course = ways(none)[0].follow(100_000, 0, 0)
  expect course.passes.all(pass => pass.leave == pass.enter + 1)
}
