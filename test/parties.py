#!/usr/bin/env python3
# Groups shouldn't take much longer to draft in large parties than they do alone. This compares the
# processor time of runs of the built program, $PROGRAM, on one machine.
import json
import os
import resource
import subprocess

DAYS = [f"2027-05-{day}" for day in range(16, 21)]


def clock(minutes):
    return f"{minutes // 60:02}:{minutes % 60:02}"


# A route takes only one party of 100 groups at a time, so most of them have to move.
def make_pilgrimage(party_size):
    return {
        "interval_minutes": 1, "camps": ["camp"],
        "segments": [{"name": f"lane {route}.{i}", "meters": 300, "limit": 6000}
                     for route in range(3) for i in range(10)],
        "routes": [{"name": f"route {route}", "camp": "camp", "destination": "Shrine",
                    "out": [f"lane {route}.{i}" for i in range(10)]} for route in range(3)],
        "groups": [{"name": f"group {i}", "camp": "camp", "people": 50, "meters_per_minute": 50,
                    "column_meters": 12, "party": f"party {i // party_size}" if party_size > 1 else None}
                   for i in range(1000)],
        "requests": [{"group": f"group {i}", "day": day, "destination": "Shrine",
                      "preferred": clock(preferred), "stay_minutes": 30,
                      "windows": [{"from": clock(preferred - 240), "to": clock(preferred + 240)}]}
                     for i in range(1000) for day in DAYS for preferred in (360, 960)],
    }


def draft(pilgrimage):
    before = resource.getrusage(resource.RUSAGE_CHILDREN).ru_utime
    output = subprocess.check_output([os.environ["PROGRAM"], "--json", "-"],
                                     input=json.dumps(pilgrimage).encode())
    return json.loads(output), resource.getrusage(resource.RUSAGE_CHILDREN).ru_utime - before


_, alone_seconds = draft(make_pilgrimage(1))
report, seconds = draft(make_pilgrimage(100))
print(f"in parties of 100: {seconds:.1f} s, and {alone_seconds:.1f} s alone")
assert len(report["trips"]) == 100 and len(report["setbacks"]) > 5000
assert seconds < 8 * alone_seconds
