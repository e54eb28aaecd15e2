3 movements: 1 confirmed, 0 contradicted, 2 impossible to check.
Release changes: 0.
The river is known from 2026-03-01 00:00 to 2026-03-01 18:00 (UTC).
Travel time: 1h, as given, give or take 20m.
Movements less than 1h apart are judged as a group.

Steps in the river that match nothing in the log:
  At the gauge      At the dam        Change  What it may be
  2026-03-01 09:07  2026-03-01 08:07   +30.0  uncertain, as an outlet's flow isn't known

Likely clock mistakes: none

Gates against their tables:
  Gate  Changes  Of expected  Finding
  A           1         100%  too few changes were measured to say

Releases that don't match the river: none

Outages of the gauge or the side stream's gauge: none

Movements:
  Line  Time              Gate  Opening  Expected  Measured  Verdict
     2  2026-03-01 00:00  A     ? -> 1          ?       0.0  impossible to check: the gate's earlier opening isn't logged
     3  2026-03-01 05:15  A     1 -> 2      +20.0         ?  impossible to check: an outlet's flow isn't known
     4  2026-03-01 11:00  A     2 -> 1      -20.0     -20.0  confirmed
