# Reviews

## 2027-01-09, after round times

One small bug was found. No timetable broke a limit, a window or a step-free need, and nothing
panicked.

### What was tried
- 4,000 random pilgrimages through the built command, each redrafted after random changes, with
  every allowed `round_to_minutes`, trips past midnight, leap days and dates before 1970. Two thirds
  were compared with a model written for this review, down to each bottleneck and difference. The
  rest had companions' repeated visits, which that model leaves out. All were shuffled, and redrafted
  from their own drafts. Nothing differed.
- Bad round times, times and dates; repeated keys; empty, doubled and cut-off files; names with
  control characters or in other scripts; and the longest stay at 99:59.
- `--keep` with a pipe, a text draft, an input file, doubled rows, and each field of a draft, a trip
  and a setback left out in turn. Writing to a full disk.
- Up to 10,000 groups, 40 days or 1,000 companions, and the library from another project.

### Bug: an announced draft with a missing `departure` isn't refused
- **Input:** Save what `tmp/main --json examples/two_days.json` prints. Delete the line
  `"departure": "05:50",` from its first setback, Badr's on 2027-05-16. Pass that file to `--keep`
  with the same input.
- **Right answer:** Exit with 2, name the file, and print no timetable. NOTES.md says that an announced
  draft is refused for a missing field, and it is for every other field of a trip or a setback.
  `--json` always writes this one, as null if the request is unplaced.
- **What it did:** It exited with 0, and listed two differences, one for a request that was never made:

      2027-05-16  Badr to Shrine at 05:50: was 05:50 by North stairs, now no trip
      2027-05-16  Badr to Shrine at 06:00: was no trip, now 05:50 by North stairs

  The announced trip isn't protected either. On a lane with room for one group, a late request for
  05:50 took it and left Badr unplaced. With the whole file, Badr kept it. It takes a damaged or
  edited file, so it should be rare.

### For the owner to decide
These follow the tickets or the notes, but could hurt someone. Each was seen. Unless it says otherwise,
there's one lane of ten minutes with a limit of 100, and stays are 30 minutes.

1. **A redraft doesn't list a group whose way back has changed.** Companions A and B, of 50 each, were
   told to leave at 06:00 and start back at 06:40. B's stay grows to an hour, so both now start back at
   07:10, and a new group of 100 gets the lane at 06:40. Only the new group is under DIFFERENCES. If A
   goes by what it was told, the lane has 150. Likewise, a route that's sent over another segment
   under the same name gives `DIFFERENCES: 0`. Should such trips be listed?
2. **A new request can cost companions their announced trip.** A prefers 06:00 and B 07:00, both accept
   05:00 to 09:00, and they were told 06:00. B adds a visit at 06:30, and accepts 06:30 to 06:40 for
   it. The visits are paired afresh, so they now leave at 06:30 and B's first request is unplaced,
   though 06:00 breaks no rule. Should announced pairs stay paired?
3. **Pairing ignores round times, so companions can lose a visit on an empty lane.** Departures are
   every 15 minutes. A prefers 06:00 (05:30 to 06:10). B asks for 06:10 (06:05 to 06:30) and 05:30
   (05:00 to 06:00). A is paired with B's 06:10, and they share no round time. All three are unplaced,
   though A could go with B's other visit at 05:30, 05:45 or 06:00.
4. **A request with no round time buys first choice** (NOTES.md's first question). Departures are every
   5 minutes, and Cem accepts only 12:01 to 12:04. The next day Cem chooses before Badr, who really was
   moved, and Badr is moved again. An earlier ticket closed this hole for misspelled destinations.
5. **A second `--keep` silently replaces the first.** With `--keep day1.json --keep day2.json`, the
   first day's trips aren't kept, and a group that was told 06:00 is listed as "was no trip, now
   05:50". Should it be refused?
6. **One night written two ways isn't matched.** A group that asks for 24:30 on one day and 00:30 on the
   next gets two trips, and 50 minutes moved. Companions who write it one way each are both unplaced.
7. **A companion can be blamed for a time that it accepts.** Departures are every 5 minutes. A and B both
   prefer 06:02, and B can't leave earlier. A reads "at 06:02: moved to 06:05" and "its companion B
   can't leave at that time". That means 06:00, which isn't shown.
8. **A long, crowded pilgrimage is slow in one run.** 1,000 groups ask for four visits a day, with
   windows of four hours and three routes of ten segments, and about half are unplaced. Five days take
   5 seconds, but thirty take 90 to 100. The same timetable takes about 25 seconds a day at a time.

These gaps, which the owner has already accepted, are still as described: a group that could use the
stairs can fill the ramp, pairing can miss a visit, a misspelled party that two groups share isn't
caught, and an announced trip whose request is left out holds no room after midnight.
