# Reviews

## 2027-01-09, after round times

One small bug was found. No timetable broke a limit, a window or a step-free need, and nothing
panicked.

### What was tried
- 4,000 random pilgrimages through the built command, each redrafted after random changes, with
  every allowed `round_to_minutes`, trips past midnight, leap days and dates before 1970. Two thirds
  were compared with a model written for this review, down to each bottleneck and difference. The
  rest had companions' repeated visits, which that model leaves out. All were shuffled, and redrafted
  from their own drafts. Nothing differed.
- Bad round times, times and dates; repeated keys; empty, doubled and cut-off files; names with
  control characters or in other scripts; and the longest stay at 99:59.
- `--keep` with a pipe, a text draft, an input file, doubled rows, and each field of a draft, a trip
  and a setback left out in turn. Writing to a full disk.
- Up to 10,000 groups, 40 days or 1,000 companions, and the library from another project.

### Bug: an announced draft with a missing `departure` isn't refused
- **Input:** Save what `tmp/main --json examples/two_days.json` prints. Delete the line
  `"departure": "05:50",` from its first setback, Badr's on 2027-05-16. Pass that file to `--keep`
  with the same input.
- **Right answer:** Exit with 2, name the file, and print no timetable. NOTES.md says that an announced
  draft is refused for a missing field, and it is for every other field of a trip or a setback.
  `--json` always writes this one, as null if the request is unplaced.
- **What it did:** It exited with 0, and listed two differences, one for a request that was never made:

      2027-05-16  Badr to Shrine at 05:50: was 05:50 by North stairs, now no trip
      2027-05-16  Badr to Shrine at 06:00: was no trip, now 05:50 by North stairs

  The announced trip isn't protected either. On a lane with room for one group, a late request for
  05:50 took it and left Badr unplaced. With the whole file, Badr kept it. It takes a damaged or
  edited file, so it should be rare.

### For the owner to decide
These follow the tickets or the notes, but could hurt someone. Each was seen. Unless it says otherwise,
there's one lane of ten minutes with a limit of 100, and stays are 30 minutes.

1. **A redraft doesn't list a group whose way back has changed.** Companions A and B, of 50 each, were
   told to leave at 06:00 and start back at 06:40. B's stay grows to an hour, so both now start back at
   07:10, and a new group of 100 gets the lane at 06:40. Only the new group is under DIFFERENCES. If A
   goes by what it was told, the lane has 150. Likewise, a route that's sent over another segment
   under the same name gives `DIFFERENCES: 0`. Should such trips be listed?
2. **A new request can cost companions their announced trip.** A prefers 06:00 and B 07:00, both accept
   05:00 to 09:00, and they were told 06:00. B adds a visit at 06:30, and accepts 06:30 to 06:40 for
   it. The visits are paired afresh, so they now leave at 06:30 and B's first request is unplaced,
   though 06:00 breaks no rule. Should announced pairs stay paired?
3. **Pairing ignores round times, so companions can lose a visit on an empty lane.** Departures are
   every 15 minutes. A prefers 06:00 (05:30 to 06:10). B asks for 06:10 (06:05 to 06:30) and 05:30
   (05:00 to 06:00). A is paired with B's 06:10, and they share no round time. All three are unplaced,
   though A could go with B's other visit at 05:30, 05:45 or 06:00.
4. **A request with no round time buys first choice** (NOTES.md's first question). Departures are every
   5 minutes, and Cem accepts only 12:01 to 12:04. The next day Cem chooses before Badr, who really was
   moved, and Badr is moved again. An earlier ticket closed this hole for misspelled destinations.
5. **A second `--keep` silently replaces the first.** With `--keep day1.json --keep day2.json`, the
   first day's trips aren't kept, and a group that was told 06:00 is listed as "was no trip, now
   05:50". Should it be refused?
6. **One night written two ways isn't matched.** A group that asks for 24:30 on one day and 00:30 on the
   next gets two trips, and 50 minutes moved. Companions who write it one way each are both unplaced.
7. **A companion can be blamed for a time that it accepts.** Departures are every 5 minutes. A and B both
   prefer 06:02, and B can't leave earlier. A reads "at 06:02: moved to 06:05" and "its companion B
   can't leave at that time". That means 06:00, which isn't shown.
8. **A long, crowded pilgrimage is slow in one run.** 1,000 groups ask for four visits a day, with
   windows of four hours and three routes of ten segments, and about half are unplaced. Five days take
   5 seconds, but thirty take 90 to 100. The same timetable takes about 25 seconds a day at a time.

These gaps, which the owner has already accepted, are still as described: a group that could use the
stairs can fill the ramp, pairing can miss a visit, a misspelled party that two groups share isn't
caught, and an announced trip whose request is left out holds no room after midnight.

## 2027-01-09, a second look

Two more bugs were found, both with companions. No timetable broke a rule, and nothing panicked. The
code hasn't changed since the review above, so its bug and its cases are still open.

### What was tried
- Companions' repeated visits, which the last model left out: 1,500 random pilgrimages with parties
  of up to four, each shuffled and then redrafted three times in a row after random changes. Every
  departure, route and total matched a new model, as did the list of whom to tell. That model has no
  bottlenecks, so those of left-over visits were checked separately, which found bug 1.
- Other shapes of large input: parties of 10 to 200 that have to move, 40 visits a day, 365 days, 50
  routes, routes of 100 segments, and 100,000 groups.
- Nulls, strings, fractions and exponents for numbers or flags; a byte order mark; UTF-16; escaped
  keys; the years 0000 and 9999; and names with direction marks or joiners.
- `--keep` through a link, with a folder, with sorted keys or CRLF, and with both files on standard
  input. Closed standard input and output.

Unless it says otherwise, each case below has one lane of ten minutes with a limit of 100, and stays
of 30 minutes.

### Bug 1: a companion is said not to have asked for a trip that it did ask for
- **Input:** A, B and C, of 30 each, are one party. On one day, A asks for the Shrine at 06:00 and at
  18:00, B only at 18:00, and C only at 06:00. Each window is half an hour either way.
- **Right answer:** All four are unplaced. The two at 06:00 should name B, and the two at 18:00 should
  name C. NOTES.md says that the companion who didn't ask for the same trip is named.
- **What it did:** It blamed B at 18:00, though B's request is the same as A's but for the name. It
  never said that B is missing at 06:00. The JSON says the same.

      2027-05-16  A to Shrine at 06:00: unplaced
        no time is acceptable to all its companions
      2027-05-16  A to Shrine at 18:00: unplaced
        its companion B didn't ask for this trip
        its companion C didn't ask for this trip
      2027-05-16  B to Shrine at 18:00: unplaced
        no time is acceptable to all its companions
      2027-05-16  C to Shrine at 06:00: unplaced
        no time is acceptable to all its companions

  A steward who adds the request that B is said to lack has the input refused, as a repeat. B is
  also blamed at 18:00 if C asks for nothing at all. No trip or total is wrong.

### Bug 2: large parties that have to move take minutes
- **Input:** 1,000 groups of 50, in ten parties of 100, walk at 50 meters a minute with columns of 12
  meters. Three separate routes each have ten segments of 300 meters, with limits of 6,000. Intervals
  are one minute. For five days, every group asks for 06:00 and 16:00, with four hours either way.
- **Right answer:** A draft in a few seconds. README.md gives 9 for ten times as many groups, and
  nothing here is unplaced. With each party entered as one group of 5,000, the same 100 trips take 0.1
  seconds. With no parties, the 1,000 groups take 0.8.
- **What it did:** It took 80 seconds. Parties of 50 took 25, and parties of 20 took 6. A similar input
  with parties of 200 and limits of 12,000 took nearly four minutes, beside two other runs. With
  intervals of ten minutes, parties of 100 took 11 seconds. Parties this large may be rare.

### For the owner to decide
These follow the tickets or the notes, but could hurt someone. Each was seen.

1. **If one companion goes home, the rest lose their announced trip.** A, B and C, of 30 each, were
   told 06:00, and accept until 06:05. C is taken out of the input, and a new group of 100 asks for
   06:00. The new group gets it, and A and B are unplaced, though their trip only got smaller. README.md
   warns only of a new companion or visit. Should a party that shrinks keep its trip?
2. **A group that takes its announced time as its preferred one can lose it.** B preferred 06:00 and
   was told 05:50, so it now prefers 05:50. That's a new request. A late group that accepts only 05:50
   gets the time, and B is unplaced.
3. **A redraft rewrites days that are over.** README.md says to leave announced days in the input, but
   a group has one size for all days. If A grows from 60 to 110 before the second day, its first
   day's trip becomes "no trip" too, and counts as missed. Should there be a day before which nothing
   changes?
4. **A group's own clashing requests buy first choice.** Z asks for exactly 12:00 and exactly 12:01.
   The second overlaps the first, so it's a missed trip, though no draft could grant both. The next
   day Z chooses before B, who really was moved, and B is moved again.
5. **Pairing ignores closures, so companions can lose their only visit.** The lane is closed from 05:00
   to 08:00. A prefers 06:00 and accepts 05:00 to 19:00. B asks for 06:00 (until 06:10) and for 18:00.
   All three are unplaced, and both groups miss a trip, though they could go at 18:00.
6. **A misspelled destination on a route silently removes the route.** In `examples/two_days.json`, give
   South ramp the destination "Shrien". The Elders and Helpers are unplaced on both days, and are told
   only that the stairs aren't step-free. Should a route that no request uses be pointed out?
7. **Saving a redraft over the announced file loses it.** With `--json --keep a.json in.json > a.json`,
   the shell empties the file first, and the command then refuses it. README.md says that a redraft
   "can be kept in its turn", and could say to use a new name.
8. **A long season is slow even if nothing is unplaced.** Fifty groups in parties of five, going twice a
   day for a year, took 45 seconds beside two other runs. This is like case 8 of the review above.
