3 movements: 0 confirmed, 2 contradicted, 1 impossible to check.
The river is known from 2026-03-01 00:00 to 2026-03-02 14:00 (UTC).
Travel time: 1h, as given, give or take 20m.
Movements less than 1h20m apart are judged as a group.

Steps in the river that match nothing in the log:
  At the gauge      At the dam        Change  What it may be
  2026-03-01 02:05  2026-03-01 01:05   +20.0  a movement from before the log begins
  2026-03-01 18:30  2026-03-01 17:30   +60.0  natural, or several movements, as it took 4h10m

Likely clock mistakes:
  Line  Logged at         River says        Entry is  What it may be
     4  2026-03-02 10:05  2026-03-01 10:05  24h late  the wrong date

Gates against their tables:
  Gate  Changes  Of expected  Finding
  A           2           0%  too few changes were measured to say

Outages of the gauge or the side stream's gauge: none

Movements:
  Line  Time              Gate  Opening  Expected  Measured  Verdict
     2  2026-03-01 04:00  A     ? -> 1          ?       0.0  impossible to check: the gate's earlier opening isn't logged
     3  2026-03-01 07:05  A     1 -> 2      +20.0     -20.0  contradicted: the river went the other way
     4  2026-03-02 10:05  A     2 -> 4      +40.0       0.0  contradicted: the river didn't change then
