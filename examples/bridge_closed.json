{
  "interval_minutes": 10,
  "camps": ["North"],
  "segments": [
    {"name": "Bridge", "meters": 500, "limit": 100,
     "restrictions": [{"day": "2027-05-16", "from": "05:00", "until": "06:00", "limit": 0}]}
  ],
  "routes": [
    {"name": "Main", "camp": "North", "destination": "Shrine", "out": ["Bridge"]}
  ],
  "groups": [
    {"name": "Amal", "camp": "North", "people": 60, "meters_per_minute": 50},
    {"name": "Badr", "camp": "North", "people": 60, "meters_per_minute": 50}
  ],
  "requests": [
    {"group": "Amal", "day": "2027-05-16", "destination": "Shrine", "preferred": "06:00",
     "windows": [{"from": "05:00", "to": "07:00"}], "stay_minutes": 60},
    {"group": "Badr", "day": "2027-05-16", "destination": "Shrine", "preferred": "06:00",
     "windows": [{"from": "05:00", "to": "07:00"}], "stay_minutes": 60}
  ]
}
