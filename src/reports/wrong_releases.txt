2 movements: 0 confirmed, 0 contradicted, 2 impossible to check.
Release changes: 2.
The river is known from 2026-03-01 00:00 to 2026-03-01 18:00 (UTC).
Travel time: 1h, as given, give or take 20m.
Movements less than 1h apart are judged as a group.

Steps in the river that match nothing in the log:
  At the gauge      At the dam        Change  What it may be
  2026-03-01 07:07  2026-03-01 06:07   +30.0  an unlogged movement

Likely clock mistakes: none

Gates against their tables:
  Gate  Changes  Of expected  Finding
  A           0            ?  too few changes were measured to say

Releases that don't match the river:
  Line  Time              Outlet   Expected  Measured
    r3  2026-03-01 04:00  Turbine     +30.0       0.0
    r4  2026-03-01 12:00  Turbine     +45.0     +20.0

Outages of the gauge or the side stream's gauge: none

Movements:
  Line  Time              Gate     Opening    Expected  Measured  Verdict
     2  2026-03-01 00:00  A        ? -> 1            ?       0.0  impossible to check: the gate's earlier opening isn't logged
     3  2026-03-01 12:00  A        1 -> 1.25     +5.00   group 1  impossible to check: a release hides it
    r4  2026-03-01 12:00  Turbine  30 -> 70      +40.0   group 1  release
        group 1 in all                           +45.0     +20.0
