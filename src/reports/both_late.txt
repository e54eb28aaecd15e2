3 movements: 2 confirmed, 0 contradicted, 1 impossible to check.
The river is known from 2026-03-01 00:00 to 2026-03-01 16:00 (UTC).
Travel time: 1h, as given, give or take 20m.
Movements less than 1h20m apart are judged as a group.

Steps in the river that match nothing in the log: none

Likely clock mistakes:
  Line  Logged at         River says        Entry is  What it may be
     3  2026-03-01 09:55  2026-03-01 08:55  1h late   daylight saving, or a misread hour
     4  2026-03-01 11:35  2026-03-01 10:35  1h late   daylight saving, or a misread hour

Gates against their tables:
  Gate  Changes  Of expected  Finding
  A           2         100%  too few changes were measured to say

Outages of the gauge or the side stream's gauge: none

Movements:
  Line  Time              Gate  Opening  Expected  Measured  Verdict
     2  2026-03-01 00:00  A     ? -> 1          ?         ?  impossible to check: the gate's earlier opening isn't logged
     3  2026-03-01 09:55  A     1 -> 2      +20.0     +20.0  confirmed: logged 1h late
     4  2026-03-01 11:35  A     2 -> 3      +20.0     +20.0  confirmed: logged 1h late
