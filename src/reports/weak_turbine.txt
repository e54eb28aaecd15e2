4 movements: 3 confirmed, 0 contradicted, 1 impossible to check.
Release changes: 3.
The river is known from 2026-03-01 00:00 to 2026-03-01 22:00 (UTC).
Travel time: 1h, as given, give or take 20m.
Movements less than 1h apart are judged as a group.

Steps in the river that match nothing in the log: none

Likely clock mistakes: none

Gates against their tables:
  Gate  Changes  Of expected  Finding
  A           0            ?  too few changes were measured to say

Releases that don't match the river: none

Outages of the gauge or the side stream's gauge: none

Movements:
  Line  Time              Gate     Opening  Expected  Measured  Verdict
     2  2026-03-01 00:00  A        ? -> 1          ?       0.0  impossible to check: the gate's earlier opening isn't logged
     3  2026-03-01 04:00  A        1 -> 2      +20.0   group 1  confirmed
    r3  2026-03-01 04:00  Turbine  0 -> 30     +30.0   group 1  release
        group 1 in all                         +50.0     +42.0
     4  2026-03-01 09:00  A        2 -> 1      -20.0   group 2  confirmed
    r4  2026-03-01 09:00  Turbine  30 -> 0     -30.0   group 2  release
        group 2 in all                         -50.0     -42.0
     5  2026-03-01 14:00  A        1 -> 2      +20.0   group 3  confirmed
    r5  2026-03-01 14:00  Turbine  0 -> 30     +30.0   group 3  release
        group 3 in all                         +50.0     +42.0
