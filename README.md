# Pilgrim group departure times

A Stet library, with a small command, that shares preferred departure times among pilgrim groups
whose routes use the same walkways. It follows each group out and back, grants times that fit every
segment, and returns a draft timetable with the bottleneck behind each changed or unplaced request.

Each day, groups take turns, starting with those that were inconvenienced most on earlier days. Each
gets the acceptable [round time](#round-times) nearest to its preferred one at which an approved
route has room. A granted trip is never moved, so a request may be left unplaced that another
arrangement would fit.

If companions ask for one place more than once in a day, their visits are paired by the times that
they share. That doesn't always find the most visits possible. The requests that are left over are
unplaced. If the companions asked for different numbers of visits, each names those who have no
left-over request there that shares a minute with it, round or not. If there are none, or all asked
for as many visits, it's told that no time is acceptable to all its companions.

An unplaced request counts as a missed trip, unless it has no route, a companion didn't ask for it,
or no round time suits it and all its companions. Those are listed, but add to nobody's inconvenience.

## The command

    stet build
    tmp/main examples/two_days.json
    tmp/main --json examples/two_days.json

The first run prints [examples/two_days.txt](examples/two_days.txt), which has lines such as:

    2027-05-16  Badr to Shrine at 06:00: moved to 05:50
      by North stairs at 06:00: no room on Stairs at 06:10-06:20 on the way out (limit 250, 200 planned, 180 more asked)

Give `-` to read standard input. It exits with 0 if it made a draft, even one with unplaced requests,
with 2 if it refused the input, and with 3 if it couldn't write the output. Five days for 10,000
groups take about 3 seconds with intervals of ten minutes, and 9 with intervals of one. It takes
longer if many requests are unplaced, since all of their times are tried. Time and memory also grow
with the intervals that a trip spans: the longest column that can be given takes 7 seconds and 1.6 GB
at 50 meters a minute with intervals of ten minutes, and far more at a crawl.

## Round times

Every minute is a round time, unless the input has `round_to_minutes`. With 5, trips leave at 06:00,
06:05 and so on, and of two times that are as near, a party gets the earlier. Arrivals, stays and
returns aren't rounded, and a redraft keeps announced trips whether they're round or not.

A preferred time needn't be round. A request that leaves at the nearest round time in its own windows
is listed as changed, with one bottleneck (`round_time` in JSON, with `minutes`):

    2027-05-16  Amal to Shrine at 06:02: moved to 06:00
      departures are every 5 minutes

If it leaves at another time, it's told what stopped that nearest one. Either way, its minutes moved
count from the time that it preferred. A party that accepts some times, but no round one, is unplaced
with the same bottleneck. It hasn't missed a trip, since no draft could grant it.

## Redrafting

If plans change after the times are given out, a new draft would reshuffle everyone. So save the
draft that you announce as JSON, and pass it to `--keep` with the changed input:

    tmp/main --json examples/two_days.json > tmp/announced.json
    tmp/main --keep tmp/announced.json examples/two_days_changed.json

There, the stairs close for ten minutes and Dana asks late. The redraft,
[examples/two_days_changed.txt](examples/two_days_changed.txt), ends with whom to tell:

    DIFFERENCES: 2
    2027-05-16  Badr to Shrine at 06:00: was 05:50 by North stairs, now 06:10 by North stairs
      by North stairs at 05:50: no room on Stairs at 07:10-07:20 on the way back (limit 0, 0 planned, 180 more asked)
    2027-05-17  Dana to Shrine at 06:00: was no trip, now 06:10 by North stairs

A request is known by its group, day, destination and preferred time, so one that prefers another
time is a new request. A party may keep the departure and route of the trip that answered all of its
requests, if that route still goes there from its camp and every member still accepts the time. The
trip may have had other groups too, so companions keep it when one of them goes home. To send a group
home, take it out of its party: if it only withdraws its request, the others can't go without it.
Companions' repeated visits are paired afresh, so adding one can change which requests a party has.

Those trips are tried first, and each is kept if it breaks no rule, even if a better time has come
free. Trips that have grown, or whose later times have changed, are tried last, so they can't push
out the others. If a party has split, each part is tried separately, and the trip has grown if the
parts that may keep it add up to more people than were announced. Everyone else then takes turns in
the room that's left. Inconvenience is worked out afresh, and a kept trip that isn't at its preferred
time is listed as changed, with the bottleneck `it keeps its announced time` (`announced` in JSON).

A request is also listed if only its start back has changed, as when a companion stays longer:

    2027-05-16  A to Shrine at 06:00: still 06:00 by Main, but starts back at 07:10, not 06:40

With `--json`, a redraft ends with `differences`, and can be kept in its turn. Each has `day`,
`group`, `destination`, `preferred`, `was`, `now` and `bottlenecks`. `was` and `now` each have
`departure`, `route` and `start_back`, or are null. The command exits with 2 if the announced file
can't be read, isn't such a draft, or gives one request two trips. It may name groups and routes that
have gone.

Further days can be added this way without overfilling a segment across midnight. Add their requests
to the same input, and leave the groups' earlier inconvenience as it was. Leave the announced days'
requests in too: a trip whose request is gone counts as withdrawn, and holds no room.

## The input

Start from [examples/two_days.json](examples/two_days.json). Fields in *italics* are optional.

| Field | What it holds |
|-|-|
| `interval_minutes` | The length of the intervals in which people are counted. It has to divide a day evenly. |
| *`round_to_minutes`* | Trips leave at multiples of this many minutes after midnight. It's 1 unless given, and has to divide an hour evenly. |
| `camps` | The camps' names. |
| `segments` | `name`, `meters`, `limit` (people per interval, both directions together), *`step_free`* (false unless given), and *`restrictions`*: lower limits, each with `day`, `from`, `until` and `limit`. |
| `routes` | `name`, `camp`, `destination`, `out` (segment names), and *`back`* if it isn't `out` in reverse. List the better routes first. |
| `groups` | `name`, `camp`, `people`, `meters_per_minute`, *`column_meters`* (the length of its column, 0 unless given), *`needs_step_free`*, and *`party`*: groups that name the same party are companions. |
| `requests` | `group`, `day`, `destination`, `preferred`, `stay_minutes`, and `windows` for leaving camp, each with `from` and `to`, both included. |

A departure is when the head of the column leaves camp. Companions walk one behind another, so their
columns add up. The whole party counts on a segment from when its head enters until its tail leaves.
The arrival and the time back in camp are the tail's, rounded up to a whole minute. The stay begins
at that arrival, and the head starts back when it ends.

The input is refused if a party is named by only one group. Names are compared exactly, so a
misspelling that two groups share isn't caught: they become a party of their own. It's also refused if
two requests have the same group, day, destination and preferred time, whatever their windows and
stays.

Times are local, and run on past midnight: `25:30` is 01:30 on the morning after `day`.

To plan further days in a later run, copy each group's reported inconvenience into its
*`earlier_missed_trips`* and *`earlier_minutes_moved`*. A run knows nothing of another run's trips,
so if trips cross midnight, plan the days together or add them with `--keep`. Otherwise a segment may
be overfilled with no warning.

## The library

From your own project, add it with `stet add PATH/src/departures pilgrims/departures`, and
`import pilgrims/departures`. Build a `Pilgrimage`, or read one with `Pilgrimage.from_json`, and pass
it to `Timetable.draft`. The result has `trips`, `setbacks` and `inconvenience`, and `as_text` and
`as_json` write it out. [examples/demo/main.stet](examples/demo/main.stet) is a whole program:

    stet build examples/demo/main.stet -o tmp/demo
    tmp/demo

To redraft, read what `as_json` wrote with `Announced.from_json`, and call
`Timetable.redraft(pilgrimage, announced)`. That timetable also has `differences`.

## What's proved

These rules are proved of every draft and every redraft, whatever was announced, unless the program
panics or runs out of memory. Here, a party is companions who go together, or a group that has none.
The claims are on `Timetable.draft`, in [planner.stet](src/departures/planner.stet), and
`Timetable.redraft`, in [redraft.stet](src/departures/redraft.stet).

The trips are safe:
- No segment has more people planned on it than its limit or any restriction allows, in any
  interval, counting every column to its tail, out and back. Every group that this timetable puts
  there is counted, and only once.
- Every group leaves within one of its request's windows.
- Every trip leaves at a round time, unless a redraft kept it.
- A group that needs a step-free route is only on step-free segments, out and back.
- A group travels with all of its companions, and with nobody else. One that names a party is never
  sent alone.
- No group is on two trips at once.

They're the trips that were asked for:
- Every group on a trip asked for that place on that day, and takes an approved route there from its
  own camp.
- A trip's times cover everyone's whole walk, out and back, at the slowest companion's speed and with
  the longest stay.

Everyone is answered:
- Once it has been read, a pilgrimage is refused for these mistakes, and for no others: a repeated
  name, an unknown camp, segment or group, companions in different camps, a party that only one group
  names, a repeated request, and a preferred time outside its windows. A misspelled destination isn't
  refused.
- Every request is either on one trip or reported once as unplaced. If its trip isn't at its preferred
  time, it's reported once as changed, with the new time. No other request is reported as changed.
- A group's wish for one place at one time of one day is never answered twice.

The times are shared fairly. Each party gets one turn, unless it keeps an announced trip:
- Days go in order. Within a day, the party whose worst-off member was inconvenienced most on earlier
  days chooses first. Each party aims for its worst-off member's preferred time.
- It gets the nearest round time at which one of its routes is safe, given the trips granted so far.
  It's unplaced only if there's no such time, or if a companion asked for fewer visits to that place
  on that day.
- Each group's reported inconvenience is what it came with, plus its missed trips and minutes moved.
  An unplaced party has missed a trip if it has a route, all its companions, and a round time that
  they all accept. Otherwise it hasn't.

A redraft keeps what it can:
- A kept trip has the departure and route of an announced trip that answered all of its requests. It's
  granted before any turn, and its minutes moved count from its own day.
- If an announced trip answered all of a party's requests, and it still has that route, it loses the
  trip only if keeping it beside the other kept trips would break a rule. So another party's new
  request never takes its room, even if it has shrunk or split. But a new companion, or a companion's
  new visit, can change the party and cost it the trip.
- The differences list just the requests whose departure, route or start back isn't as announced,
  with the old and the new. Nothing else is compared: a group that isn't listed may now arrive or be
  back in camp at another time, or walk other segments under the same route name.

The proofs don't cover reading the files or printing the timetable. They take companions' repeated
visits as they were paired, and that pairing is only tested. Nor do they say that as many requests
are placed as could be.

## What's only tested

The tests compare every trip, setback and bottleneck with a plain model on random pilgrimages and
their redrafts, and recount printed drafts and redrafts for two million people. These rest on tests alone:
- That each bottleneck is true and is the one to name, and that there's one for each route.
- Breaking ties between parties, companions, times and routes, and that the order of the groups, the
  requests and each request's windows changes no trip.
- That a request for a place that no route reaches changes no other party's trip.
- Which of their repeated visits companions make together, that the requests which are left over
  have no time that suits them all, and which companions those name.
- That planning day by day gives the same timetable as one run, if no trip crosses midnight.
- Reading an announced draft, which requests its trips answered, and which drafts are refused.
- The order in which announced trips are tried, and the order of the differences.
- That redrafting an unchanged input from its own draft changes no trip and nobody's inconvenience.
- Reading the JSON input, refusing a bad `round_to_minutes`, and which mistake a refusal names.
- Writing the text and JSON, and the exit codes.
- That having many restrictions, or large parties, doesn't slow the draft much.

## What's checked at run time

A changed or unplaced request has at least one bottleneck. That, and any overflow or index that isn't
proved safe, is checked as the program runs, and a failure stops it without a timetable.
