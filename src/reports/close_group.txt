7 movements: 6 confirmed, 0 contradicted, 1 impossible to check.
The river is known from 2026-03-01 00:00 to 2026-03-01 22:00 (UTC).
Travel time: 1h, as given, give or take 20m.
Movements less than 1h40m apart are judged as a group.

Steps in the river that match nothing in the log: none

Likely clock mistakes: none

Gates against their tables:
  Gate  Changes  Of expected  Finding
  A           4         100%  no persistent discrepancy

Outages of the gauge or the side stream's gauge: none

Movements:
  Line  Time              Gate  Opening  Expected  Measured  Verdict
     2  2026-03-01 00:00  A     ? -> 0          ?         ?  impossible to check: the gate's earlier opening isn't logged
     3  2026-03-01 03:00  A     0 -> 1      +20.0     +20.0  confirmed
     4  2026-03-01 07:00  A     1 -> 0      -20.0     -20.0  confirmed
     5  2026-03-01 11:00  A     0 -> 1      +20.0     +20.0  confirmed
     6  2026-03-01 15:15  A     1 -> 0      -20.0   group 1  confirmed
     7  2026-03-01 16:00  A     0 -> 2      +40.0   group 1  confirmed
        group 1 in all                      +20.0     +20.0
     8  2026-03-01 17:45  A     2 -> 3      +20.0     +20.0  confirmed
