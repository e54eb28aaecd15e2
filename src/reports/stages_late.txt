6 movements: 3 confirmed, 2 contradicted, 1 impossible to check.
The river is known from 2026-03-01 00:00 to 2026-03-02 12:00 (UTC).
Travel time: 1h, as given, give or take 20m.
Movements less than 1h45m apart are judged as a group.

Steps in the river that match nothing in the log: none

Likely clock mistakes:
  Line  Logged at         River says        Entry is  What it may be
   5,6  2026-03-01 19:00  2026-03-01 18:00  1h late   daylight saving, or a misread hour

Gates against their tables:
  Gate  Changes  Of expected  Finding
  A           4         100%  no persistent discrepancy

Outages of the gauge or the side stream's gauge: none

Movements:
  Line  Time              Gate  Opening  Expected  Measured  Verdict
     2  2026-03-01 00:00  A     ? -> 1          ?         ?  impossible to check: the gate's earlier opening isn't logged
     3  2026-03-01 06:00  A     1 -> 2      +20.0     +20.0  confirmed
     4  2026-03-01 12:00  A     2 -> 1      -20.0     -20.0  confirmed
     5  2026-03-01 19:00  A     1 -> 2      +20.0   group 1  contradicted: the river didn't change then
     6  2026-03-01 19:30  A     2 -> 3      +20.0   group 1  contradicted: the river didn't change then
        group 1 in all                      +40.0       0.0
     7  2026-03-02 02:00  A     3 -> 2      -20.0     -20.0  confirmed
