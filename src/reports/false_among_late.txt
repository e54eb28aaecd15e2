7 movements: 4 confirmed, 1 contradicted, 2 impossible to check.
The river is known from 2026-03-01 00:00 to 2026-03-01 20:00 (UTC).
Travel time: 1h, as given, give or take 20m.
Movements less than 1h20m apart are judged as a group.

Steps in the river that match nothing in the log: none

Likely clock mistakes:
  Line  Logged at         River says        Entry is  What it may be
     4  2026-03-01 03:55  2026-03-01 02:55  1h late   daylight saving, or a misread hour
     5  2026-03-01 07:55  2026-03-01 06:55  1h late   daylight saving, or a misread hour
     7  2026-03-01 11:55  2026-03-01 10:55  1h late   daylight saving, or a misread hour
     8  2026-03-01 15:55  2026-03-01 14:55  1h late   daylight saving, or a misread hour

Gates against their tables:
  Gate  Changes  Of expected  Finding
  A           4         100%  no persistent discrepancy
  B           1           0%  too few changes were measured to say

Outages of the gauge or the side stream's gauge: none

Movements:
  Line  Time              Gate  Opening  Expected  Measured  Verdict
     2  2026-03-01 00:00  A     ? -> 1          ?   group 1  impossible to check: the gate's earlier opening isn't logged
     3  2026-03-01 00:00  B     ? -> 1          ?   group 1  impossible to check: the gate's earlier opening isn't logged
        group 1 in all                          ?         ?
     4  2026-03-01 03:55  A     1 -> 2      +20.0     +20.0  confirmed: logged 1h late
     5  2026-03-01 07:55  A     2 -> 1      -20.0     -20.0  confirmed: logged 1h late
     6  2026-03-01 10:00  B     1 -> 2      +20.0       0.0  contradicted: the river didn't change then
     7  2026-03-01 11:55  A     1 -> 2      +20.0     +20.0  confirmed: logged 1h late
     8  2026-03-01 15:55  A     2 -> 1      -20.0     -20.0  confirmed: logged 1h late
