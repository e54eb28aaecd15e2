2 movements: 0 confirmed, 1 contradicted, 1 impossible to check.
Release changes: 0.
The river is known from 2026-03-01 00:00 to 2026-03-01 12:00 (UTC).
Travel time: 1h, as given, give or take 20m.
Movements less than 1h20m apart are judged as a group.

Steps in the river that match nothing in the log: none

Likely clock mistakes:
  Line  Logged at         River says        Entry is     What it may be
     3  2026-03-01 04:05  2026-03-01 06:35  2h30m early  a miswritten time

Gates against their tables:
  Gate  Changes  Of expected  Finding
  A           0            ?  too few changes were measured to say

Releases that don't match the river: none

Outages of the gauge or the side stream's gauge: none

Movements:
  Line  Time              Gate  Opening  Expected  Measured  Verdict
     2  2026-03-01 00:00  A     ? -> 1          ?         ?  impossible to check: the gate's earlier opening isn't logged
     3  2026-03-01 04:05  A     1 -> 2      +20.0       0.0  contradicted: the river didn't change then
