5 movements: 3 confirmed, 1 contradicted, 1 impossible to check.
Some logged times are out of order, and the order of the rows fits the river better.
The river is known from 2026-03-01 00:00 to 2026-03-02 00:00 (UTC).
Travel time: 1h, as given, give or take 20m.
Movements less than 1h apart are judged as a group.

Steps in the river that match nothing in the log: none

Likely clock mistakes:
  Line  Logged at         River says        Entry is   What it may be
     5  2026-03-01 02:05  2026-03-01 14:05  12h early  a.m. and p.m. mixed up

Gates against their tables:
  Gate  Changes  Of expected  Finding
  A           4         100%  no persistent discrepancy

Outages of the gauge or the side stream's gauge: none

Movements:
  Line  Time              Gate  Opening  Expected  Measured  Verdict
     2  2026-03-01 00:00  A     ? -> 1          ?       0.0  impossible to check: the gate's earlier opening isn't logged
     5  2026-03-01 02:05  A     4 -> 1      -60.0       0.0  contradicted: the river didn't change then
     3  2026-03-01 04:05  A     1 -> 2      +20.0     +20.0  confirmed
     4  2026-03-01 09:05  A     2 -> 4      +40.0     +40.0  confirmed
     6  2026-03-01 20:05  A     1 -> 3      +40.0     +40.0  confirmed
