3 movements: 2 confirmed, 0 contradicted, 1 impossible to check.
The river is known from 2026-03-01 00:00 to 2026-03-01 14:00 (Europe/Oslo).
Travel time: 1h, as given, give or take 20m.
Movements less than 1h30m apart are judged as a group.

Steps in the river that match nothing in the log: none

Likely clock mistakes: none

Gates against their tables:
  Gate  Changes  Of expected  Finding
  A           1         100%  too few changes were measured to say

Outages of the gauge or the side stream's gauge: none

Movements:
  Line  Time              Gate  Opening  Expected  Measured  Verdict
     2  2026-03-01 00:00  A     ? -> 3          ?         ?  impossible to check: the gate's earlier opening isn't logged
     3  2026-03-01 06:05  A     3 -> 4      +20.0   group 1  confirmed
     4  2026-03-01 06:35  A     4 -> 5      +22.0   group 1  confirmed
        group 1 in all                      +42.0     +42.0  not counting +8.00 from the reservoir's level
