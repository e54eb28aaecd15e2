3 movements: 0 confirmed, 1 contradicted, 2 impossible to check.
Release changes: 2.
The river is known from 2026-03-01 00:00 to 2026-03-01 16:00 (UTC).
Travel time: 1h, as given, give or take 20m.
Movements less than 1h apart are judged as a group.

Steps in the river that match nothing in the log: none

Likely clock mistakes: none

Gates against their tables:
  Gate  Changes  Of expected  Finding
  A           0            ?  too few changes were measured to say

Releases that don't match the river: none

Outages of the gauge or the side stream's gauge: none

Movements:
  Line  Time              Gate     Opening       Expected  Measured  Verdict
     2  2026-03-01 00:00  A        ? -> 1               ?       0.0  impossible to check: the gate's earlier opening isn't logged
     3  2026-03-01 04:00  A        1 -> 1.25        +5.00   group 1  impossible to check: a release hides it
    r3  2026-03-01 04:00  Turbine  0 -> 40          +40.0   group 1  release
        group 1 in all                              +45.0     +40.0
     4  2026-03-01 10:00  A        1.25 -> 0.25     -20.0   group 2  contradicted: the river changed by less
    r4  2026-03-01 10:00  Turbine  40 -> 0          -40.0   group 2  release
        group 2 in all                              -60.0     -40.0
