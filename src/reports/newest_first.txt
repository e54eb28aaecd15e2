6 movements: 2 confirmed, 0 contradicted, 4 impossible to check.
1 other entry only repeats a gate's opening.
The river is known from 2026-03-01 00:00 to 2026-03-01 22:00 (UTC).
Travel time: 1h, estimated from 2 of 2 logged changes, give or take 20m.
Movements less than 1h apart are judged as a group.

Steps in the river that match nothing in the log: none

Likely clock mistakes: none

Gates against their tables:
  Gate  Changes  Of expected  Finding
  A           2         100%  too few changes were measured to say
  C           0            ?  too few changes were measured to say

Outages of the gauge or the side stream's gauge: none

Movements:
  Line  Time              Gate  Opening  Expected  Measured  Verdict
     8  2026-03-01 00:00  A     ? -> 1          ?       0.0  impossible to check: the gate's earlier opening isn't logged
     7  2026-03-01 03:05  A     1 -> 2      +20.0     +20.0  confirmed
     5  2026-03-01 07:05  A     2 -> 1      -20.0     -20.0  confirmed
     4  2026-03-01 10:00  C     ? -> 1          ?       0.0  impossible to check: there is no table for the gate
     3  2026-03-01 13:00  A     1 -> 11         ?       0.0  impossible to check: the opening or the level is beyond the gate's table
     2  2026-03-01 19:00  A     11 -> 1         ?       0.0  impossible to check: the reservoir level isn't known
