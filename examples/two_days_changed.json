{
  "interval_minutes": 10,
  "camps": ["North", "South"],
  "segments": [
    {"name": "North lane", "meters": 500, "limit": 400, "step_free": true},
    {"name": "South lane", "meters": 500, "limit": 400, "step_free": true},
    {"name": "Stairs", "meters": 500, "limit": 250, "restrictions": [{"day": "2027-05-16", "from": "07:10", "until": "07:20", "limit": 0}]},
    {"name": "Ramp", "meters": 800, "limit": 120, "step_free": true, "restrictions": [{"day": "2027-05-17", "from": "07:00", "until": "09:00", "limit": 0}]}
  ],
  "routes": [
    {"name": "North stairs", "camp": "North", "destination": "Shrine", "out": ["North lane", "Stairs"]},
    {"name": "South stairs", "camp": "South", "destination": "Shrine", "out": ["South lane", "Stairs"]},
    {"name": "South ramp", "camp": "South", "destination": "Shrine", "out": ["South lane", "Ramp"]}
  ],
  "groups": [
    {"name": "Amal", "camp": "North", "people": 200, "meters_per_minute": 50},
    {"name": "Badr", "camp": "North", "people": 180, "meters_per_minute": 50},
    {"name": "Dana", "camp": "North", "people": 100, "meters_per_minute": 50},
    {"name": "Elders", "camp": "South", "people": 40, "meters_per_minute": 40, "needs_step_free": true, "party": "Noor"},
    {"name": "Helpers", "camp": "South", "people": 30, "meters_per_minute": 60, "party": "Noor"}
  ],
  "requests": [
    {"group": "Amal", "day": "2027-05-16", "destination": "Shrine", "preferred": "06:00", "windows": [{"from": "05:30", "to": "07:00"}], "stay_minutes": 60},
    {"group": "Badr", "day": "2027-05-16", "destination": "Shrine", "preferred": "06:00", "windows": [{"from": "05:30", "to": "07:00"}], "stay_minutes": 60},
    {"group": "Elders", "day": "2027-05-16", "destination": "Shrine", "preferred": "06:00", "windows": [{"from": "06:00", "to": "06:30"}], "stay_minutes": 60},
    {"group": "Helpers", "day": "2027-05-16", "destination": "Shrine", "preferred": "06:00", "windows": [{"from": "05:00", "to": "08:00"}], "stay_minutes": 60},
    {"group": "Amal", "day": "2027-05-17", "destination": "Shrine", "preferred": "06:00", "windows": [{"from": "05:30", "to": "07:00"}], "stay_minutes": 60},
    {"group": "Badr", "day": "2027-05-17", "destination": "Shrine", "preferred": "06:00", "windows": [{"from": "05:30", "to": "07:00"}], "stay_minutes": 60},
    {"group": "Dana", "day": "2027-05-17", "destination": "Shrine", "preferred": "06:00", "windows": [{"from": "05:30", "to": "07:00"}], "stay_minutes": 60},
    {"group": "Elders", "day": "2027-05-17", "destination": "Shrine", "preferred": "06:00", "windows": [{"from": "06:00", "to": "06:30"}], "stay_minutes": 60},
    {"group": "Helpers", "day": "2027-05-17", "destination": "Shrine", "preferred": "06:00", "windows": [{"from": "05:00", "to": "08:00"}], "stay_minutes": 60}
  ]
}
