const source = """
  \{
    "interval_minutes": 10,
    "camps": ["North"],
    "segments": [\{"name": "Bridge", "meters": 500, "limit": 100}],
    "routes": [\{"name": "Main", "camp": "North", "destination": "Shrine", "out": ["Bridge"]}],
    "groups": [\{"name": "Amal", "camp": "North", "people": 60, "meters_per_minute": 50}],
    "requests": [\{
      "group": "Amal", "day": "2027-05-16", "destination": "Shrine", "preferred": "06:00",
      "windows": [\{"from": "05:00", "to": "07:00"}], "stay_minutes": 30
    }]
  }
  """

test "a segment isn't step-free unless it says so" {
  expect not Pilgrimage.from_json(source).segments[0].step_free
}

test "a column has no length unless it's given" {
  expect Pilgrimage.from_json(source).groups[0].column_meters == 0
  longest = source.replace(`"people": 60`, `"people": 60, "column_meters": 4294967295`)
  expect Pilgrimage.from_json(longest).groups[0].column_meters == 4_294_967_295
}

test "every minute is round unless it's said otherwise" {
  expect Pilgrimage.from_json(source).round_to_minutes == 1
}

test "round times have to divide an hour evenly" {
  minutes = each(-60..=120)
  divides = [1, 2, 3, 4, 5, 6, 10, 12, 15, 20, 30, 60].has(minutes)
  input = source.replace(`"camps"`, "\"round_to_minutes\": {minutes}, \"camps\"")
  p = Pilgrimage.from_json(input) catch e {
    expect not divides and e.path == "round_to_minutes"
    return
  }

  expect divides and p.round_to_minutes == minutes
}

test "a window includes both of its ends" {
  request = Pilgrimage.from_json(source).requests[0]
  expect request.accepts(300) and request.accepts(420)
  expect not request.accepts(299) and not request.accepts(421)
}

test "a value that makes no sense is refused, with its place" {
  (good, bad, place) = each(
    (`"interval_minutes": 10`, `"interval_minutes": 7`, "interval_minutes"),
    (`"interval_minutes": 10`, `"interval_minutes": 0`, "interval_minutes"),
    (`"camps"`, `"round_to_minutes": 7.5, "camps"`, "round_to_minutes"),
    (`"limit": 100`, `"limit": -1`, "segments[0].limit"),
    (`["Bridge"]`, `[]`, "routes[0].out"),
    (`"meters_per_minute": 50`, `"meters_per_minute": 0`, "groups[0].meters_per_minute"),
    (`"people": 60`, `"people": 60, "need_step_free": true`, "groups[0].need_step_free"),
    (`"people": 60`, `"people": 60, "column_meters": -1`, "groups[0].column_meters"),
    (`"people": 60`, `"people": 60, "column_meters": 1.5`, "groups[0].column_meters"),
    (`"people": 60`, `"people": 60, "column_meters": 4294967296`, "groups[0].column_meters"),
    (`"07:00"`, `"04:00"`, "requests[0].windows[0]"),
    (`"06:00"`, `"6am"`, "requests[0].preferred"),
  )
  _ = Pilgrimage.from_json(source.replace(good, bad)) catch e {
    expect e.path == place
    return
  }

  expect false
}
