#!/usr/bin/env python3
# Restrictions that stop nobody shouldn't change the timetable, or make it much slower to draft.
# This compares the processor time of runs of the built program, $PROGRAM, on one machine.
import json
import os
import resource
import subprocess

DAYS = [f"2027-05-{day}" for day in range(16, 21)]
LIMIT = 1000


def clock(minutes):
    return f"{minutes // 60:02}:{minutes % 60:02}"


def restrictions(days, every, length):
    return [{"day": day, "from": clock(start), "until": clock(start + length), "limit": LIMIT}
            for day in days for start in range(0, 1440, every)]


# The lanes are quiet, and most groups are turned away by the gate at the end of them.
def draft(on_each_lane):
    lanes = [{"name": f"lane {i}", "meters": 700, "limit": LIMIT, "restrictions": on_each_lane}
             for i in range(4)]
    segments = lanes + [{"name": "gate", "meters": 50, "limit": 200}]
    groups = [{"name": f"group {i}", "camp": "camp", "people": 150 + i % 200, "meters_per_minute": 50}
              for i in range(200)]
    pilgrimage = {
        "interval_minutes": 1, "camps": ["camp"], "segments": segments, "groups": groups,
        "routes": [{"name": "main", "camp": "camp", "destination": "Shrine",
                    "out": [segment["name"] for segment in segments]}],
        "requests": [{"group": group["name"], "day": day, "destination": "Shrine", "preferred": "12:00",
                      "windows": [{"from": "06:00", "to": "18:00"}], "stay_minutes": 45}
                     for group in groups for day in DAYS],
    }

    before = resource.getrusage(resource.RUSAGE_CHILDREN).ru_utime
    output = subprocess.check_output([os.environ["PROGRAM"], "-"], input=json.dumps(pilgrimage).encode())
    return output, resource.getrusage(resource.RUSAGE_CHILDREN).ru_utime - before


CASES = {
    "by the hour": restrictions(DAYS, 60, 60),
    "short and frequent": restrictions(DAYS, 30, 1),
    "long and overlapping": restrictions(DAYS, 120, 1440),
    "on other days": restrictions([f"2027-06-{day:02}" for day in range(1, 6)], 60, 60),
}

plain_output, plain_seconds = draft([])
slow = []
for name, case in CASES.items():
    output, seconds = draft(case)
    print(f"{name}: {seconds:.1f} s, and {plain_seconds:.1f} s without")
    assert output == plain_output, name
    if seconds > 6 * plain_seconds:
        slow.append(name)

assert not slow, slow
