4 movements: 3 confirmed, 0 contradicted, 1 impossible to check.
The river is known from 2026-03-01 00:00 to 2026-03-01 19:00 (UTC).
Travel time: 1h, as given, give or take 20m.
Movements less than 1h20m apart are judged as a group.

Steps in the river that match nothing in the log: none

Likely clock mistakes:
  Line  Logged at         River says        Entry is  What it may be
     3  2026-03-01 04:05  2026-03-01 05:05  1h early  daylight saving, or a misread hour
     4  2026-03-01 09:05  2026-03-01 10:05  1h early  daylight saving, or a misread hour
     5  2026-03-01 14:05  2026-03-01 15:05  1h early  daylight saving, or a misread hour

Gates against their tables:
  Gate  Changes  Of expected  Finding
  A           3          85%  persistently passes less than expected

Outages of the gauge or the side stream's gauge: none

Movements:
  Line  Time              Gate  Opening  Expected  Measured  Verdict
     2  2026-03-01 00:00  A     ? -> 1          ?         ?  impossible to check: the gate's earlier opening isn't logged
     3  2026-03-01 04:05  A     1 -> 2      +20.0     +17.0  confirmed: logged 1h early
     4  2026-03-01 09:05  A     2 -> 1      -20.0     -17.0  confirmed: logged 1h early
     5  2026-03-01 14:05  A     1 -> 2      +20.0     +17.0  confirmed: logged 1h early
