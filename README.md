# Pilgrim group departure times

Stewards who plan a pilgrimage get many requests for the same departure times, and the walkways
can't take everyone at once. This program shares those times out. It follows each group to its
destination and back, and grants a time at which every segment of the walkway has room.

Each day, the groups take turns, starting with those that were inconvenienced most on earlier days.
Each gets the acceptable time nearest to its preferred one at which an approved route has room. The
result is a draft timetable, which names the bottleneck behind each changed or unplaced request.

It's a Stet library, with a small command that drives it.

## Drafting a timetable

In [examples/bridge.json](examples/bridge.json), two groups of 60 want to leave at 06:00. They have
to cross a bridge that takes 100 people in any ten minutes.

```json
{
  "interval_minutes": 10,
  "camps": ["North"],
  "segments": [
    {"name": "Bridge", "meters": 500, "limit": 100}
  ],
  "routes": [
    {"name": "Main", "camp": "North", "destination": "Shrine", "out": ["Bridge"]}
  ],
  "groups": [
    {"name": "Amal", "camp": "North", "people": 60, "meters_per_minute": 50},
    {"name": "Badr", "camp": "North", "people": 60, "meters_per_minute": 50}
  ],
  "requests": [
    {"group": "Amal", "day": "2027-05-16", "destination": "Shrine", "preferred": "06:00",
     "windows": [{"from": "05:00", "to": "07:00"}], "stay_minutes": 60},
    {"group": "Badr", "day": "2027-05-16", "destination": "Shrine", "preferred": "06:00",
     "windows": [{"from": "05:00", "to": "07:00"}], "stay_minutes": 60}
  ]
}
```

Build the command, and give it that file:

```sh
stet build
tmp/main examples/bridge.json
```

```text
DRAFT TIMETABLE
Day         Leave  Arrive  Start back  In camp  Destination  Route  People  Groups
2027-05-16  05:50  06:00   07:00       07:10    Shrine       Main   60      Badr
2027-05-16  06:00  06:10   07:10       07:20    Shrine       Main   60      Amal

CHANGED REQUESTS: 1
2027-05-16  Badr to Shrine at 06:00: moved to 05:50
  by Main at 06:00: no room on Bridge at 06:00-06:10 on the way out (limit 100, 60 planned, 60 more asked)

UNPLACED REQUESTS: 0

INCONVENIENCE SO FAR
Group  Missed trips  Minutes moved
Amal              0              0
Badr              0             10
```

Badr was moved, so it would choose first on the next day.
[examples/two_days.json](examples/two_days.json) is a larger input, with companions, steps and a
second day, and [examples/two_days.txt](examples/two_days.txt) is its draft.

Add `--json` to print JSON in place of text, and give `-` as the file to read standard input. The
command exits with 0 if it made a draft, even one with unplaced requests. It exits with 2 if it
refused the input, and with 3 if it couldn't write the output.

## Redrafting when plans change

If plans change after the times are given out, a new draft would reshuffle everyone. A redraft keeps
the announced trips where it can. Suppose that the bridge will now be closed from 05:00 to 06:00, as
in [examples/bridge_closed.json](examples/bridge_closed.json):

```json
    {"name": "Bridge", "meters": 500, "limit": 100,
     "restrictions": [{"day": "2027-05-16", "from": "05:00", "until": "06:00", "limit": 0}]}
```

Save the draft that you announce as JSON, and pass it to `--keep` with the changed input:

```sh
tmp/main --json examples/bridge.json > tmp/announced.json
tmp/main --keep tmp/announced.json examples/bridge_closed.json
```

Amal keeps its trip. The new timetable ends with whom to tell:

```text
DIFFERENCES: 1
2027-05-16  Badr to Shrine at 06:00: was 05:50 by Main, now 06:10 by Main
  by Main at 05:50: no room on Bridge at 05:50-06:00 on the way out (limit 0, 0 planned, 60 more asked)
```

The larger example has a [changed input](examples/two_days_changed.json) and a
[redraft](examples/two_days_changed.txt) too.

## The input

The input is one JSON object. Fields in *italics* are optional.

| Field | What it holds |
|-|-|
| `interval_minutes` | The length of the intervals in which people are counted. It has to divide a day evenly. |
| *`round_to_minutes`* | Trips leave at multiples of this many minutes after midnight. It's 1 unless given, and has to divide an hour evenly. |
| `camps` | The camps' names. |
| `segments` | `name`, `meters`, `limit` (people per interval, both directions together), *`step_free`* (false unless given), and *`restrictions`*: lower limits, each with `day`, `from`, `until` and `limit`. |
| `routes` | `name`, `camp`, `destination`, `out` (segment names), and *`back`* if it isn't `out` in reverse. List the better routes first. |
| `groups` | `name`, `camp`, `people`, `meters_per_minute`, *`column_meters`* (the length of its column, 0 unless given), *`needs_step_free`*, and *`party`*: groups that name the same party are companions. |
| `requests` | `group`, `day`, `destination`, `preferred`, `stay_minutes`, and `windows` for leaving camp, each with `from` and `to`, both included. |

## The library

From your own project, add it with `stet add PATH/src/departures pilgrims/departures`, and `import
pilgrims/departures`. Build a `Pilgrimage`, or read one with `Pilgrimage.from_json`, and pass it to
`Timetable.draft`. The result has `trips`, `setbacks` and `inconvenience`, and `as_text` and
`as_json` write it out. [examples/demo/main.stet](examples/demo/main.stet) is a whole program:

    stet build examples/demo/main.stet -o tmp/demo
    tmp/demo

To redraft, read what `as_json` wrote with `Announced.from_json`, and call
`Timetable.redraft(pilgrimage, announced)`. That timetable also has `differences`.

## What's proved

These rules are proved of every draft and every redraft, whatever was announced, unless the program
panics or runs out of memory. Here, a party is companions who go together, or a group that has none.
The claims are on `Timetable.draft`, in [planner.stet](src/departures/planner.stet), and
`Timetable.redraft`, in [redraft.stet](src/departures/redraft.stet). Those that they share are
listed at the top of [planner_rules.stet](src/departures/planner_rules.stet).

The trips are safe:
- No segment has more people planned on it than its limit or any restriction allows, in any
  interval, counting every column to its tail, out and back. Every group that this timetable puts
  there is counted, and only once.
- Every group leaves within one of its request's windows.
- Every trip leaves at a round time, unless a redraft kept it.
- A group that needs a step-free route is only on step-free segments, out and back.
- A group travels with all of its companions, and with nobody else. One that names a party is never
  sent alone.
- No group is on two trips at once.

They're the trips that were asked for:
- Every group on a trip asked for that place on that day, and takes an approved route there from its
  own camp.
- A trip's times cover everyone's whole walk, out and back, at the slowest companion's speed and
  with the longest stay.

Everyone is answered:
- Once it has been read, a pilgrimage is refused for these mistakes, and for no others: a repeated
  name, an unknown camp, segment or group, companions in different camps, a party that only one
  group names, a repeated request, and a preferred time outside its windows. A misspelled
  destination isn't refused.
- Every request is either on one trip or reported once as unplaced. If its trip isn't at its
  preferred time, it's reported once as changed, with the new time. No other request is reported as
  changed.
- A group's wish for one place at one time of one day is never answered twice.

The times are shared fairly. Each party gets one turn, unless it keeps an announced trip:
- Days go in order. Within a day, the party whose worst-off member was inconvenienced most on
  earlier days chooses first. Each party aims for its worst-off member's preferred time.
- It gets the nearest round time at which one of its routes is safe, given the trips granted so far.
  It's unplaced only if there's no such time, or if a companion asked for fewer visits to that place
  on that day.
- Each group's reported inconvenience is what it came with, plus its missed trips and minutes moved.
  An unplaced party has missed a trip if it has a route, all its companions, and a round time that
  they all accept. Otherwise it hasn't.

A redraft keeps what it can:
- A kept trip has the departure and route of an announced trip that answered all of its requests.
  It's granted before any turn, and its minutes moved count from its own day.
- If an announced trip answered all of a party's requests, and it still has that route, it loses the
  trip only if keeping it beside the other kept trips would break a rule. So another party's new
  request never takes its room, even if it has shrunk or split. But a new companion, or a
  companion's new visit, can change the party and cost it the trip.
- The differences list just the requests whose departure, route or start back isn't as announced,
  with the old and the new. Nothing else is compared: a group that isn't listed may now arrive or be
  back in camp at another time, or walk other segments under the same route name.

The proofs don't cover reading the files or printing the timetable. They take companions' repeated
visits as they were paired, and that pairing is only tested. Nor do they say that as many requests
are placed as could be.

## What's only tested

The tests compare every trip, setback and bottleneck with a plain model on random pilgrimages and
their redrafts, and recount printed drafts and redrafts for two million people. These rules rest on
tests alone:
- Each bottleneck is true and is the one to name, and there's one for each route.
- Ties between parties, companions, times and routes are broken as described. The order of the
  groups, the requests and each request's windows changes no trip.
- A request for a place that no route reaches changes no other party's trip.
- Companions' repeated visits are paired as described. The requests that are left over have no time
  that suits them all, and name the right companions.
- Planning day by day gives the same timetable as one run, if no trip crosses midnight.
- An announced draft is read back with the requests that its trips answered, or refused if it's
  damaged.
- Announced trips are tried in the right order, and the differences are listed in order.
- Redrafting an unchanged input from its own draft changes no trip and nobody's inconvenience.
- The JSON input is read correctly, a bad `round_to_minutes` is refused, and a refusal names the
  right mistake.
- The text, the JSON and the exit codes are right, and the example above runs as shown.
- Having many restrictions, or large parties, doesn't slow the draft much.

## What's checked at run time

A changed or unplaced request has at least one bottleneck. That, and any overflow or index that
isn't proved safe, is checked as the program runs, and a failure stops it without a timetable.

To run the proofs and the tests, use `stet prove --thorough` and `stet test --thorough --scripts`.

## Known limits

Some mistakes aren't caught:
- A route with a misspelled destination is silently unused.
- Names are compared exactly, so if two groups misspell their party in the same way, they become a
  party of their own.
- Routes are taken as approved, and nothing checks that their segments join up. If a segment is left
  out of a route, its limit and its steps are ignored.
- One night that's written in two ways isn't matched. A request for 25:00 on one day neither repeats
  nor pairs with one for 01:00 on the next.
- A run knows nothing of another run's trips. If trips cross midnight and the days are planned in
  separate runs, a segment may be overfilled with no warning.

A draft isn't always the best one possible:
- A granted trip is never moved, so a request may be left unplaced that another arrangement would
  fit. For example, a group that could use the stairs can fill the ramp that another group needs.
  Listing the routes with steps first makes that less likely.
- Pairing doesn't always find the most visits that companions could share. It also ignores closures
  and round times, so companions can lose a visit that they could have made.
- A group's own clashing requests can count as a missed trip.
- With round times, "can't leave at that time" means the request's nearest round time, which isn't
  shown.

A redraft needs some care:
- A second `--keep` replaces the first.
- A redraft has to be saved under a new name, or the shell empties the announced file before it's
  read.
- A redraft can change days that are over.
- A trip whose request is left out of the input counts as withdrawn, and holds no room.
- Companions' repeated visits are paired afresh. So a new visit, like a new companion, can change
  which requests a party has and cost it an announced trip.
- A group isn't listed if only its arrival, its time back in camp or its route's segments change.

Some inputs are slow:
- Five days for 10,000 groups take about 3 seconds with intervals of ten minutes, and 9 with
  intervals of one. It takes longer if many requests are unplaced, since all of their times are
  tried.
- Long, crowded seasons are slow. Thirty days of four visits for 1,000 groups, mostly unplaced, took
  about 50 seconds.
- Time and memory grow with the intervals that a trip spans. The longest column that can be given
  takes 7 seconds and 1.6 GB at 50 meters a minute with intervals of ten minutes, and far more at a
  crawl.

## The fine points

[NOTES.md](NOTES.md) has the remaining rules, such as how ties are broken and which bottleneck is
named.

### Times and columns

Times are local, and run on past midnight: `25:30` is 01:30 on the morning after `day`.

A departure is when the head of the column leaves camp. Companions walk one behind another, so their
columns add up. The whole party counts on a segment from when its head enters until its tail leaves.
The arrival and the time back in camp are the tail's, rounded up to a whole minute. The stay begins
at that arrival, and the head starts back when it ends.

### Missed trips

An unplaced request counts as a missed trip, unless it has no route, a companion didn't ask for it,
or no round time suits it and all its companions. Those are listed, but add to nobody's
inconvenience, since no draft could grant them.

### Repeated visits

A group may ask for one place more than once in a day. But the input is refused if two requests have
the same group, day, destination and preferred time, whatever their windows and stays.

Companions' repeated visits are paired by the times that they share, and the requests that are left
over are unplaced. If the companions asked for different numbers of visits, each left-over request
names those who have no left-over request there that shares a minute with it, round or not. If there
are none, or all asked for as many visits, it's told that no time is acceptable to all its
companions.

### Round times

Every minute is a round time, unless the input has `round_to_minutes`. With 5, trips leave at 06:00,
06:05 and so on. Of two round times that are as near, a party always gets the earlier. Arrivals,
stays and returns aren't rounded, and a redraft keeps announced trips whether they're round or not.

A preferred time needn't be round. A request that leaves at the nearest round time in its own
windows is listed as changed, with one bottleneck (`round_time` in JSON, with `minutes`):

    2027-05-16  Amal to Shrine at 06:02: moved to 06:00
      departures are every 5 minutes

If it leaves at another time, it's told what stopped that nearest one. Either way, its minutes moved
count from the time that it preferred. A party that accepts some times, but no round one, is
unplaced with the same bottleneck.

### What a redraft keeps

A request is known by its group, day, destination and preferred time, so one that prefers another
time is a new request. A party may keep the departure and route of the trip that answered all of its
requests, if that route still goes there from its camp and every member still accepts the time. The
trip may have had other groups too, so companions keep it when one of them goes home. To send a
group home, take it out of its party: if it only withdraws its request, the others can't go without
it.

Those trips are tried first, and each is kept if it breaks no rule, even if a better time has come
free. Trips that have grown, or whose later times have changed, are tried last, so they can't push
out the others. If a party has split, each part is tried separately, and the trip has grown if the
parts that may keep it add up to more people than were announced. Everyone else then takes turns in
the room that's left. Inconvenience is worked out afresh, and a kept trip that isn't at its
preferred time is listed as changed, with the bottleneck `it keeps its announced time` (`announced`
in JSON).

The differences list each request whose departure, route or start back isn't as announced. It may be
only the start back, as when a companion stays longer:

    2027-05-16  A to Shrine at 06:00: still 06:00 by Main, but starts back at 07:10, not 06:40

With `--json`, a redraft ends with `differences`, and can be kept in its turn. Each has `day`,
`group`, `destination`, `preferred`, `was`, `now` and `bottlenecks`. `was` and `now` each have
`departure`, `route` and `start_back`, or are null. The command exits with 2 if the announced file
can't be read, isn't such a draft, or gives one request two trips. It may name groups and routes
that have gone.

### Planning further days

To plan further days in a later run, copy each group's reported inconvenience into its
*`earlier_missed_trips`* and *`earlier_minutes_moved`*.

If trips cross midnight, plan the days together or add the new ones with `--keep`, so that no
segment is overfilled. To do that, add their requests to the same input. Leave the announced days'
requests in, and leave the groups' earlier inconvenience as it was.
