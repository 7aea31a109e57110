#!/usr/bin/env python3
# Groups shouldn't take much longer to draft in large parties than they do alone. This compares the
# processor time of runs of the built program, $PROGRAM, on one machine.
import itertools
import json
import os
import resource
import subprocess

DAYS = [f"2027-05-{day}" for day in range(16, 21)]


def clock(minutes):
    return f"{minutes // 60:02}:{minutes % 60:02}"


# A route takes only one party at a time, so most of them have to move. Companions prefer `spread`
# different minutes, and accept `reach` minutes either way.
def make_pilgrimage(party_size, spread=1, reach=240):
    return {
        "interval_minutes": 1, "camps": ["camp"],
        "segments": [{"name": f"lane {route}.{i}", "meters": 300, "limit": 60 * party_size}
                     for route in range(3) for i in range(10)],
        "routes": [{"name": f"route {route}", "camp": "camp", "destination": "Shrine",
                    "out": [f"lane {route}.{i}" for i in range(10)]} for route in range(3)],
        "groups": [{"name": f"group {i}", "camp": "camp", "people": 50, "meters_per_minute": 50,
                    "column_meters": 12, "party": f"party {i // party_size}"}
                   for i in range(1000)],
        "requests": [{"group": f"group {i}", "day": day, "destination": "Shrine",
                      "preferred": clock(preferred + i % spread), "stay_minutes": 30,
                      "windows": [{"from": clock(preferred - reach), "to": clock(preferred + reach)}]}
                     for i in range(1000) for day in DAYS for preferred in (360, 960)],
    }


def draft(pilgrimage):
    before = resource.getrusage(resource.RUSAGE_CHILDREN).ru_utime
    output = subprocess.check_output([os.environ["PROGRAM"], "--json", "-"],
                                     input=json.dumps(pilgrimage).encode())
    return json.loads(output), resource.getrusage(resource.RUSAGE_CHILDREN).ru_utime - before


alone = make_pilgrimage(100)
for group in alone["groups"]:
    del group["party"]
_, alone_seconds = draft(alone)

# With a short reach or a long column, some parties are unplaced. The rest all get their trips.
slow = []
for size, spread, reach in itertools.product((100, 200), (1, 30), (30, 240)):
    name = f"parties of {size}, spread {spread}, reach {reach}"
    report, seconds = draft(make_pilgrimage(size, spread, reach))
    print(f"{name}: {seconds:.1f} s, and {alone_seconds:.1f} s alone", flush=True)
    assert len(report["setbacks"]) >= 4000, name
    assert (size, reach) != (100, 240) or len(report["trips"]) == 100, name
    if seconds > 15 * alone_seconds:
        slow.append(name)

# This party's column is so long that it's still out at the time of its second visit.
report, seconds = draft(make_pilgrimage(1000, spread=30))
print(f"one party: {seconds:.1f} s")
assert len(report["trips"]) == 10
if seconds > 15 * alone_seconds:
    slow.append("one party")

assert not slow, slow
