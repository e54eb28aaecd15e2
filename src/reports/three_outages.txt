2 movements: 1 confirmed, 0 contradicted, 1 impossible to check.
The river is known from 2026-03-01 00:00 to 2026-03-03 00:00 (UTC).
Travel time: 1h, as given, give or take 20m.
Movements less than 1h15m apart are judged as a group.

Steps in the river that match nothing in the log:
  At the gauge      At the dam        Change  What it may be
  2026-03-01 10:30  2026-03-01 09:30   -20.0  uncertain, as readings are missing beside it

Likely clock mistakes: none

Gates against their tables:
  Gate  Changes  Of expected  Finding
  A           1         100%  too few changes were measured to say

Outages of the gauge or the side stream's gauge:
  From              To                Length
  2026-03-01 09:00  2026-03-01 12:00  3h
  2026-03-01 16:00  2026-03-01 19:15  3h15m
  2026-03-02 06:00  2026-03-02 09:00  3h

Movements:
  Line  Time              Gate  Opening  Expected  Measured  Verdict
     2  2026-03-01 00:00  A     ? -> 1          ?         ?  impossible to check: the gate's earlier opening isn't logged
     3  2026-03-01 04:00  A     1 -> 2      +20.0     +20.0  confirmed
