2 movements: 1 confirmed, 0 contradicted, 1 impossible to check.
Release changes: 3.
The river is known from 2026-03-01 00:00 to 2026-03-02 00:00 (UTC).
Travel time: 1h08m, estimated from 4 of 4 logged changes, give or take 20m.
Movements less than 1h apart are judged as a group.

Steps in the river that match nothing in the log: none

Likely clock mistakes: none

Gates against their tables:
  Gate  Changes  Of expected  Finding
  A           1         100%  too few changes were measured to say

Releases that don't match the river: none

Outages of the gauge or the side stream's gauge: none

Movements:
  Line  Time              Gate  Opening  Expected  Measured  Verdict
     2  2026-03-01 00:00  A     ? -> 1          ?       0.0  impossible to check: the gate's earlier opening isn't logged
     3  2026-03-01 13:00  A     1 -> 2      +20.0     +20.0  confirmed
