# Notes

## Rules that must always hold
1. No segment has more people planned on it than its limit, in any interval, counting every
   column to its tail, out and back.
2. Nobody is told to leave at a time outside their acceptable windows.
3. A group that needs a step-free route never meets a step, out or back.
4. Companions go together or not at all.
5. No group is on two trips at once. It's away until its party's tail is back.
6. A group that was inconvenienced more on earlier days chooses first, and no party is moved further
   than it has to be for a round time when its turn comes. The one exception is that a redraft tries
   the announced trips before anyone chooses.
7. Every request is answered once, and a changed or unplaced one is told its bottleneck.
8. Every trip takes an approved route from its groups' camp to the place that they asked for.
9. A request for a place that no route reaches changes no trip and nobody's inconvenience.
10. The order of the groups, the requests and each request's windows changes no trip.
11. An announced trip that its party may keep is given up only if it would break a rule beside the
    kept trips, and never for a new request. That includes a party that has shrunk or split.
12. A redraft keeps to all of these rules, whatever the announced draft says.
13. Redrafting an unchanged input from its own draft changes no trip and nobody's inconvenience.
14. Apart from kept trips, every trip leaves at a round time.
15. Without `round_to_minutes`, or with 1, rounding changes no answer and costs no time.
16. After a redraft, a request that isn't listed has its announced departure, route and start back.

## Other rules
- A window bounds the departure from camp. The stay and the walk back may run past it.
- A limit is a headcount: everyone who is on the segment at any moment of an interval, in either
  direction. A group that passes twice within one interval, on one trip or on two, is counted once.
- One missed trip outweighs any number of minutes moved.
- A group that's too large for its routes, or can't take their steps, still has a route. So its
  unplaced request is a missed trip.
- A longer approved route is no inconvenience, however long. Another route at the preferred time is
  better than another time, and isn't reported as a change.
- A granted trip doesn't move to let another in. So a group that could use the stairs can fill the
  ramp, and leave a group that needs it unplaced. Listing the routes with steps first makes that less
  likely.
- A group walks at a steady speed, and its column is as long on every segment.
- Routes are taken as approved: nothing checks that their segments join up. If one is left out of a
  route, its limit and its steps are ignored.
- Of two times that are as near, the earlier is granted.
- Inconvenience adds up over all days and never fades.
- Among equally inconvenienced parties, the one with the fewest acceptable round times chooses
  first, and then names decide.
- Apart from kept trips, a day's trips are all granted before the next day's, even those that leave
  after midnight.
- Companions leave together on one route, walk at the slowest pace and stay for the longest stay.
  They aim for the preferred time of whichever of them has been inconvenienced most.
- Companions' requests are matched by day and destination, so 25:00 on one day doesn't match 01:00
  on the next.
- Companions' repeated visits that share an acceptable time are paired either in order of preferred
  time, or starting with those that would be moved least. The way that pairs more is used, then the
  one that moves them less in total, and then the one in order. Room on the walkways plays no part,
  and nor does whether the shared times are round. The requests that are left over have no time that
  suits every companion, and are unplaced.
- Requests are only repeats if they give the same day, so 30:00 on one day doesn't repeat 06:00 on
  the next.
- A restriction applies to every interval that it touches, and can only lower a limit.
- If a request is stopped by having no route, by an absent companion, by the companions' windows or
  by accepting no round time, it's told the first of those. Otherwise it's told one thing for each
  route.
- A request's nearest round time is among those that it accepts. So one that prefers 06:02 and can't
  leave before 06:01 is told about 06:05, and not 06:00.
- For a changed request, that's what stops the round time nearest to its preferred one, the earlier
  of two. For an unplaced one, it's what would rule out the most of its acceptable round times by
  itself, shown at the nearest time that it does. A request that's changed because its trip was
  kept, or that leaves at its own nearest round time, is told only that.
- Of several such things, the one at the nearest time is named. Then steps come first, then another
  of its own trips, then a segment that's too small even when empty, then the one with the least
  room, and then the one that it reaches first.
- A bottleneck's `planned` headcount is as it was at that party's turn.
- The whole input is refused for an unknown field, an unknown or repeated name, companions in
  different camps, a party of one group, a repeated request, or a preferred time outside its own
  windows. A destination with no route only leaves its requests unplaced.
- Times in the input go up to 99:59, and its numbers are whole and go up to 4,294,967,295.
- An announced trip answered, for each of its groups, the request for that day and destination that
  the draft reports as moved to its departure, or else the one that preferred that time.
- Announced trips are tried across all days. First come those with no more people than announced and
  the same arrival, start back and time in camp. So a party that has shrunk is tried late if it now
  walks faster or has a shorter column. Then the worst off come first, by the announced totals of
  each party's worst-off member. Day, departure and the first group's name settle the rest.
- A part of a split party counts toward its trip's growth even if it's then given up.
- A kept trip adds to inconvenience on its own day, so it only changes who chooses first on later
  days. The announced totals aren't added.
- If a group has gained a companion who didn't ask for its announced trip, or a companion has
  withdrawn its request, that trip is tried and given up. Its difference gives the same reason as its
  unplaced request. The same goes for a request that's left over because its companions' requests on
  that trip have been paired afresh.
- If a companion withdraws from a trip, but all still ask for as many visits to that place on that
  day, that trip's differences give no reason.
- An announced draft is refused for a missing or unknown field, a request with two trips, a request
  that's moved to a time at which it has no trip, or a trip whose group has no totals. An unplaced
  request needs its `departure` too, as null. The draft's own bottlenecks and differences aren't read,
  so older ones will do, and its times may run past 99:59.
