4 movements: 3 confirmed, 0 contradicted, 1 impossible to check.
The river is known from 2026-03-01 00:00 to 2026-03-06 00:00 (UTC).
Travel time: 30m, as given, give or take 45m.
Movements less than 3h apart are judged as a group.

Steps in the river that match nothing in the log:
  At the gauge      At the dam        Change  What it may be
  2026-03-02 03:00  2026-03-02 02:30   +40.0  an unlogged movement

Likely clock mistakes: none

Gates against their tables:
  Gate  Changes  Of expected  Finding
  A           3         100%  no persistent discrepancy

Outages of the gauge or the side stream's gauge: none

Movements:
  Line  Time              Gate  Opening  Expected  Measured  Verdict
     2  2026-03-01 00:00  A     ? -> 1          ?         ?  impossible to check: the gate's earlier opening isn't logged
     3  2026-03-01 06:00  A     1 -> 3      +40.0     +40.0  confirmed
     4  2026-03-01 12:00  A     3 -> 1      -40.0     -40.0  confirmed
     5  2026-03-01 18:00  A     1 -> 3      +40.0     +40.0  confirmed
