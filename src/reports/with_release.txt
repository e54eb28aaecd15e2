3 movements: 1 confirmed, 0 contradicted, 2 impossible to check.
Release changes: 2.
The river is known from 2026-03-01 00:00 to 2026-03-01 16:00 (UTC).
Travel time: 1h, as given, give or take 20m.
Movements less than 1h apart are judged as a group.

Steps in the river that match nothing in the log: none

Likely clock mistakes: none

Gates against their tables:
  Gate  Changes  Of expected  Finding
  A           0            ?  too few changes were measured to say

Releases that don't match the river: none

Outages of the gauge or the side stream's gauge: none

Movements:
  Line  Time              Gate     Opening   Expected  Measured  Verdict
     2  2026-03-01 00:00  A        ? -> 1           ?       0.0  impossible to check: the gate's earlier opening isn't logged
     3  2026-03-01 04:00  A        1 -> 2       +20.0   group 1  confirmed
    r3  2026-03-01 04:00  Turbine  0 -> 30      +30.0   group 1  release
        group 1 in all                          +50.0     +50.0
     4  2026-03-01 10:00  A        2 -> 1       -20.0   group 2  impossible to check: the net change is too small to see
    r4  2026-03-01 10:00  Turbine  30 -> 50     +20.0   group 2  release
        group 2 in all                            0.0       0.0
