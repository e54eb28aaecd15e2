17 movements: 12 confirmed, 4 contradicted, 1 impossible to check.
The river is known from 2026-03-01 00:00 to 2026-03-03 00:00 (UTC).
Travel time: 1h, as given, give or take 20m.
Movements less than 2h45m apart are judged as a group.

Steps in the river that match nothing in the log: none

Likely clock mistakes:
         Line  Logged at         River says        Entry is  What it may be
  11,12,13,14  2026-03-01 21:00  2026-03-01 22:00  1h early  daylight saving, or a misread hour

Gates against their tables:
  Gate  Changes  Of expected  Finding
  A           4         100%  no persistent discrepancy

Outages of the gauge or the side stream's gauge: none

Movements:
  Line  Time              Gate  Opening   Expected  Measured  Verdict
     2  2026-03-01 00:00  A     ? -> 1           ?         ?  impossible to check: the gate's earlier opening isn't logged
     3  2026-03-01 06:00  A     1 -> 1.5     +10.0   group 1  confirmed
     4  2026-03-01 06:30  A     1.5 -> 2     +10.0   group 1  confirmed
     5  2026-03-01 07:00  A     2 -> 2.5     +10.0   group 1  confirmed
     6  2026-03-01 07:30  A     2.5 -> 3     +10.0   group 1  confirmed
        group 1 in all                       +40.0     +40.0
     7  2026-03-01 14:00  A     3 -> 2.5     -10.0   group 2  confirmed
     8  2026-03-01 14:30  A     2.5 -> 2     -10.0   group 2  confirmed
     9  2026-03-01 15:00  A     2 -> 1.5     -10.0   group 2  confirmed
    10  2026-03-01 15:30  A     1.5 -> 1     -10.0   group 2  confirmed
        group 2 in all                       -40.0     -40.0
    11  2026-03-01 21:00  A     1 -> 1.5     +10.0   group 3  contradicted: the river didn't change then
    12  2026-03-01 21:30  A     1.5 -> 2     +10.0   group 3  contradicted: the river didn't change then
    13  2026-03-01 22:00  A     2 -> 2.5     +10.0   group 3  contradicted: the river didn't change then
    14  2026-03-01 22:30  A     2.5 -> 3     +10.0   group 3  contradicted: the river didn't change then
        group 3 in all                       +40.0       0.0
    15  2026-03-02 06:00  A     3 -> 2.5     -10.0   group 4  confirmed
    16  2026-03-02 06:30  A     2.5 -> 2     -10.0   group 4  confirmed
    17  2026-03-02 07:00  A     2 -> 1.5     -10.0   group 4  confirmed
    18  2026-03-02 07:30  A     1.5 -> 1     -10.0   group 4  confirmed
        group 4 in all                       -40.0     -40.0
