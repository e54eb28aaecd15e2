2 movements: 0 confirmed, 1 contradicted, 1 impossible to check.
Release changes: 1.
The river is known from 2026-03-01 00:00 to 2026-03-01 14:00 (UTC).
Travel time: 1h, as given, give or take 20m.
Movements less than 1h apart are judged as a group.

Steps in the river that match nothing in the log: none

Likely clock mistakes:
  Line  Logged at         River says        Entry is    What it may be
     3  2026-03-01 08:00  2026-03-01 06:07  1h53m late  a miswritten time

Gates against their tables:
  Gate  Changes  Of expected  Finding
  A           1         100%  too few changes were measured to say

Releases that don't match the river: none

Outages of the gauge or the side stream's gauge: none

Movements:
  Line  Time              Gate     Opening  Expected  Measured  Verdict
     2  2026-03-01 00:00  A        ? -> 1          ?       0.0  impossible to check: the gate's earlier opening isn't logged
     3  2026-03-01 08:00  A        1 -> 2      +20.0   group 1  contradicted: the river changed by less
    r3  2026-03-01 08:00  Turbine  0 -> 30     +30.0   group 1  release
        group 1 in all                         +50.0     +30.0
