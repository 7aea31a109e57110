#!/usr/bin/env python3
# Drafts five days for two million pilgrims with the built program, $PROGRAM, and then recounts the
# printed timetable against the input. It does so with no lengths for their columns, and then with.
# It redrafts after some plans have changed, and last it drafts and redrafts at round times.
import collections
import json
import os
import random
import subprocess
import time

INTERVAL = 10
DAYS = [f"2027-05-{day}" for day in range(16, 21)]


def clock(minutes):
    return f"{minutes // 60:02}:{minutes % 60:02}"


def minutes(text):
    hours, rest = text.split(":")
    return int(hours) * 60 + int(rest)


def make_pilgrimage(rng):
    segments, routes, groups, requests = [], [], [], []

    def add_segments(kind, count, limit, step_free):
        for i in range(count):
            segments.append({"name": f"{kind} {i}", "meters": rng.randint(200, 900),
                             "limit": limit, "step_free": step_free(i)})

    add_segments("lane", 200, 1500, lambda i: True)
    add_segments("street", 20, 6000, lambda i: True)
    add_segments("tunnel", 8, 14000, lambda i: True)
    add_segments("deck", 5, 20000, lambda i: i < 2)
    for camp in range(200):
        for choice in range(3):
            out = [f"lane {camp}", f"street {camp // 10}", f"tunnel {(camp + choice) % 8}",
                   f"deck {(camp + 2 * choice) % 5}"]
            routes.append({"name": f"route {camp}.{choice}", "camp": f"camp {camp}",
                           "destination": "Shrine", "out": out})

    # Every tenth pair of groups are companions.
    for i in range(10_000):
        groups.append({"name": f"group {i}", "camp": f"camp {i // 50}",
                       "people": rng.randint(100, 300), "meters_per_minute": rng.randint(35, 70),
                       "needs_step_free": rng.random() < 0.1,
                       "party": f"party {i // 2}" if i % 20 < 2 else None})
        for day in DAYS:
            preferred = rng.choice([360, 720, 750, 780, 1020])
            window = {"from": clock(preferred - rng.randint(0, 360)),
                      "to": clock(preferred + rng.randint(60, 600))}
            requests.append({"group": f"group {i}", "day": day, "destination": "Shrine",
                             "preferred": clock(preferred), "windows": [window], "stay_minutes": 45})

    return {"interval_minutes": INTERVAL, "camps": [f"camp {i}" for i in range(200)],
            "segments": segments, "routes": routes, "groups": groups, "requests": requests}


def recount(pilgrimage, report):
    segments, routes, groups = (
        {item["name"]: item for item in pilgrimage[key]} for key in ("segments", "routes", "groups"))
    waiting = {(request["group"], request["day"]): request for request in pilgrimage["requests"]}
    headcounts, changed = collections.Counter(), set()
    for trip in report["trips"]:
        members = [groups[name] for name in trip["groups"]]
        assert len(members) == (2 if members[0]["party"] else 1), trip
        way = [segments[name] for name in routes[trip["route"]]["out"]]
        for group in members:
            request = waiting.pop((group["name"], trip["day"]))
            window = request["windows"][0]
            assert minutes(window["from"]) <= minutes(trip["departure"]) <= minutes(window["to"]), trip
            assert not group["needs_step_free"] or all(segment["step_free"] for segment in way), trip
            if trip["departure"] != request["preferred"]:
                changed.add((group["name"], trip["day"]))

        # Time is counted in the meters that the party would walk in it, so nothing is rounded.
        speed, used = min(group["meters_per_minute"] for group in members), set()
        column = sum(group.get("column_meters", 0) for group in members)
        for start, leg in ((trip["departure"], way), (trip["start_back"], way[::-1])):
            now = (DAYS.index(trip["day"]) * 1440 + minutes(start)) * speed
            for segment in leg:
                first, now = now // (speed * INTERVAL), now + segment["meters"]
                last = (now + column - 1) // (speed * INTERVAL)
                used.update((segment["name"], interval) for interval in range(first, last + 1))
        for slot in used:
            headcounts[slot] += sum(group["people"] for group in members)

    overfilled = [slot for slot, count in headcounts.items() if count > segments[slot[0]]["limit"]]
    assert not overfilled, f"segments are over their limits in {len(overfilled)} intervals"
    explained = [(row["group"], row["day"]) for row in report["setbacks"] if row["bottlenecks"]]
    assert sorted(explained) == sorted(changed | set(waiting))
    assert changed and 0 < len(waiting) < len(pilgrimage["requests"]) / 2
    return len(changed), len(waiting)


def draft_and_recount(pilgrimage, *options):
    with open("large.json", "w") as file:
        json.dump(pilgrimage, file)

    began = time.monotonic()
    output = subprocess.check_output([os.environ["PROGRAM"], "--json", *options, "large.json"])
    seconds = time.monotonic() - began
    report = json.loads(output)
    changed, unplaced = recount(pilgrimage, report)
    print(f"{len(pilgrimage['requests'])} requests in {seconds:.1f} s: {changed} changed, {unplaced} unplaced")
    return report


def placements(report):
    return {(name, trip["day"]): {key: trip[key] for key in ("departure", "route", "start_back")}
            for trip in report["trips"] for name in trip["groups"]}


def redraft_and_recount(pilgrimage, announced):
    with open("announced.json", "w") as file:
        json.dump(announced, file)

    report = draft_and_recount(pilgrimage, "--keep", "announced.json")
    was, now = placements(announced), placements(report)
    assert [((row["group"], row["day"]), row["was"], row["now"]) for row in report["differences"]] == [
        (key, was.get(key), now.get(key))
        for key in sorted(was.keys() | now.keys(), key=lambda key: key[::-1])
        if was.get(key) != now.get(key)]
    return report


pilgrimage = make_pilgrimage(random.Random(1))
draft_and_recount(pilgrimage)

# They walk four abreast, with a meter between rows.
for group in pilgrimage["groups"]:
    group["column_meters"] = group["people"] // 4
announced = draft_and_recount(pilgrimage)

# One lone group in a hundred grows, and nobody else loses a trip for it.
grown = pilgrimage["groups"][50::100]
for group in grown:
    group["people"] += 100
redraft = redraft_and_recount(pilgrimage, announced)
moved = {row["group"] for row in redraft["differences"] if row["was"]}
assert moved and moved <= {group["name"] for group in grown}

again = redraft_and_recount(pilgrimage, redraft)
assert (again["trips"], again["inconvenience"]) == (redraft["trips"], redraft["inconvenience"])

# At round times, only a trip that's as it was announced leaves at any other minute.
pilgrimage["round_to_minutes"] = 15
assert all(minutes(trip["departure"]) % 15 == 0 for trip in draft_and_recount(pilgrimage)["trips"])
was, now = placements(announced), placements(redraft_and_recount(pilgrimage, announced))
odd = [key for key, trip in now.items() if minutes(trip["departure"]) % 15]
assert odd and all(now[key] == was.get(key) for key in odd)
