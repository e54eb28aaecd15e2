9 movements: 4 confirmed, 4 contradicted, 1 impossible to check.
The river is known from 2026-03-01 00:00 to 2026-03-02 04:00 (UTC).
Travel time: 1h, as given, give or take 20m.
Movements less than 1h apart are judged as a group.

Steps in the river that match nothing in the log: none

Likely clock mistakes: none

Gates against their tables:
  Gate  Changes  Of expected  Finding
  A           8          80%  persistently passes less than expected: 60% from 2026-03-01 09:05 to 2026-03-01 18:05

Outages of the gauge or the side stream's gauge: none

Movements:
  Line  Time              Gate  Opening  Expected  Measured  Verdict
     2  2026-03-01 00:00  A     ? -> 1          ?       0.0  impossible to check: the gate's earlier opening isn't logged
     3  2026-03-01 03:05  A     1 -> 2      +20.0     +20.0  confirmed
     4  2026-03-01 06:05  A     2 -> 1      -20.0     -20.0  confirmed
     5  2026-03-01 09:05  A     1 -> 2      +20.0     +12.0  contradicted: the river changed by less
     6  2026-03-01 12:05  A     2 -> 1      -20.0     -12.0  contradicted: the river changed by less
     7  2026-03-01 15:05  A     1 -> 2      +20.0     +12.0  contradicted: the river changed by less
     8  2026-03-01 18:05  A     2 -> 1      -20.0     -12.0  contradicted: the river changed by less
     9  2026-03-01 21:05  A     1 -> 2      +20.0     +20.0  confirmed
    10  2026-03-02 00:05  A     2 -> 1      -20.0     -20.0  confirmed
