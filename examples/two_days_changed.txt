DRAFT TIMETABLE
Day         Leave  Arrive  Start back  In camp  Destination  Route         People  Groups
2027-05-16  06:00  06:20   07:20       07:40    Shrine       North stairs  200     Amal
2027-05-16  06:00  06:33   07:33       08:06    Shrine       South ramp    70      Elders + Helpers
2027-05-16  06:10  06:30   07:30       07:50    Shrine       North stairs  180     Badr
2027-05-17  05:50  06:10   07:10       07:30    Shrine       North stairs  200     Amal
2027-05-17  06:00  06:20   07:20       07:40    Shrine       North stairs  180     Badr
2027-05-17  06:10  06:30   07:30       07:50    Shrine       North stairs  100     Dana

CHANGED REQUESTS: 3
2027-05-16  Badr to Shrine at 06:00: moved to 06:10
  by North stairs at 06:00: no room on Stairs at 06:10-06:20 on the way out (limit 250, 200 planned, 180 more asked)
2027-05-17  Amal to Shrine at 06:00: moved to 05:50
  it keeps its announced time
2027-05-17  Dana to Shrine at 06:00: moved to 06:10
  by North stairs at 06:00: no room on Stairs at 06:10-06:20 on the way out (limit 250, 180 planned, 100 more asked)

UNPLACED REQUESTS: 2
2027-05-17  Elders to Shrine at 06:00: unplaced
  by South stairs: Stairs isn't step-free
  by South ramp at 06:00: no room on Ramp at 07:30-07:40 on the way back (limit 0, 0 planned, 70 more asked)
2027-05-17  Helpers to Shrine at 06:00: unplaced
  by South stairs: Stairs isn't step-free
  by South ramp at 06:00: no room on Ramp at 07:30-07:40 on the way back (limit 0, 0 planned, 70 more asked)

INCONVENIENCE SO FAR
Group    Missed trips  Minutes moved
Amal                0             10
Badr                0             10
Dana                0             10
Elders              1              0
Helpers             1              0

DIFFERENCES: 2
2027-05-16  Badr to Shrine at 06:00: was 05:50 by North stairs, now 06:10 by North stairs
  by North stairs at 05:50: no room on Stairs at 07:10-07:20 on the way back (limit 0, 0 planned, 180 more asked)
2027-05-17  Dana to Shrine at 06:00: was no trip, now 06:10 by North stairs
