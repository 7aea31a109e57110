# Notes

## Rules that must always hold
They hold for every draft, and for every redraft, whatever the announced draft says.

1. No segment has more people planned on it than its limit, in any interval. That counts everyone
   who is on it at any moment of the interval, to the tail of every column, out and back. A group
   that passes twice within one interval, on one trip or on two, is counted once.
2. Nobody is told to leave at a time outside their acceptable windows. The stay and the walk back
   may run past them.
3. Every trip leaves at a round time, unless a redraft kept it.
4. A group that needs a step-free route never meets a step, out or back.
5. Companions go together or not at all.
6. No group is on two trips at once. It's away until its party's tail is back.
7. Every trip takes an approved route from its groups' camp to the place that they asked for.
8. Every request is answered once, and a changed or unplaced one is told its bottleneck.
9. A group that was inconvenienced more on earlier days chooses first, and no party is moved further
   than it has to be for a round time when its turn comes.
10. A redraft tries the announced trips before anyone chooses. One that its party may keep is given
    up only if it would break a rule beside the kept trips, and never for a new request. That
    includes a party that has shrunk or split.
11. After a redraft, a request that isn't listed has its announced departure, route and start back.
12. Redrafting an unchanged input from its own draft changes no trip and nobody's inconvenience.
13. A request for a place that no route reaches is unplaced, and changes no trip and nobody's
    inconvenience.
14. The order of the groups, the requests and each request's windows changes no trip.

## Other rules
These are the ones that neither SPEC.md nor README.md gives.

### The input
- The whole input is refused for an unknown field.
- Its times go up to 99:59, and its numbers are whole and go up to 4,294,967,295.
- A restriction applies to every interval that it touches, and can only lower a limit.
- A group walks at a steady speed, and its column is as long on every segment.

### Taking turns
- Inconvenience adds up over all days and never fades. One missed trip outweighs any number of
  minutes moved.
- A group that's too large for its routes, or can't take their steps, still has a route. So its
  unplaced request is a missed trip.
- A longer approved route is no inconvenience, however long. Another route at the preferred time is
  better than another time, and isn't reported as a change.
- Among equally inconvenienced parties, the one with the fewest acceptable round times chooses
  first, and then names decide.
- Apart from kept trips, a day's trips are all granted before the next day's, even those that leave
  after midnight.
- Companions' repeated visits that share an acceptable time are paired either in order of preferred
  time, or starting with those that would be moved least. The way that pairs more is used, then the
  one that moves them less in total, and then the one in order. Room on the walkways plays no part.

### Which bottleneck is named
- If a request is stopped by having no route, by an absent companion, by the companions' windows or
  by accepting no round time, it's told the first of those. Otherwise it's told one thing for each
  route.
- For a changed request, that's what stops its nearest round time, the earlier of two. For an
  unplaced one, it's what would rule out the most of its acceptable round times by itself, shown at
  the nearest time that it does.
- Of several such things, the one at the nearest time is named. Then steps come first, then another
  of its own trips, then a segment that's too small even when empty, then the one with the least
  room, and then the one that it reaches first.
- A bottleneck's `planned` headcount is as it was at that party's turn.

### Redrafts
- An announced draft is refused for a missing or unknown field, a request that's moved to a time at
  which it has no trip, or a trip whose group has no totals. An unplaced request needs its
  `departure` too, as null. The draft's own bottlenecks and differences aren't read, so older ones
  will do, and its times may run past 99:59.
- An announced trip answered, for each of its groups, the request for that day and destination that
  the draft reports as moved to its departure, or else the one that preferred that time.
- Announced trips are tried across all days. First come those with no more people than announced and
  the same arrival, start back and time in camp. So a party that has shrunk is tried late if it now
  walks faster or has a shorter column. Then the worst off come first, by the announced totals of
  each party's worst-off member. Day, departure and the first group's name settle the rest.
- A part of a split party counts toward its trip's growth even if it's then given up.
- A kept trip adds to inconvenience on its own day, so it only changes who chooses first on later
  days. The announced totals aren't added.
- A trip is tried and given up if a companion has withdrawn from it, a new one didn't ask for it, or
  a companion's request on it has been paired afresh. Each request that's left over then has the
  same reason in its difference as in the unplaced list. But if all still ask for as many visits to
  that place on that day, as when one swaps 06:00 for 18:00, that trip's differences give no reason.
