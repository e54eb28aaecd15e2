5 movements: 2 confirmed, 0 contradicted, 3 impossible to check.
The river is known from 2026-03-01 00:00 to 2026-03-01 20:00 (UTC).
Travel time: 1h, as given, give or take 20m.
Movements less than 1h apart are judged as a group.

Steps in the river that match nothing in the log: none

Likely clock mistakes: none

Gates against their tables:
  Gate  Changes  Of expected  Finding
  A           2         100%  too few changes were measured to say

Outages of the gauge or the side stream's gauge: none

Movements:
  Line  Time              Gate  Opening  Expected  Measured  Verdict
     2  2026-03-01 00:00  A     ? -> 1          ?       0.0  impossible to check: the gate's earlier opening isn't logged
     3  2026-03-01 03:05  A     1 -> 2      +20.0     +20.0  confirmed
     4  2026-03-01 07:05  A     2 -> 1      -20.0     -20.0  confirmed
     5  2026-03-01 12:00  A     1 -> 3      +40.0       0.0  impossible to check: the river was changing anyway
     6  2026-03-01 13:40  A     3 -> 5      +40.0       0.0  impossible to check: the river was changing anyway
