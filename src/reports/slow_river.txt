5 movements: 4 confirmed, 0 contradicted, 1 impossible to check.
The river is known from 2026-03-01 00:00 to 2026-03-05 12:00 (UTC).
Travel time: 2h54m, estimated from 4 of 4 logged changes, give or take 58m.
Movements less than 9h08m apart are judged as a group.
Changes pass the gauge slowly, so --window is 2h.

Steps in the river that match nothing in the log: none

Likely clock mistakes: none

Gates against their tables:
  Gate  Changes  Of expected  Finding
  A           4          98%  no persistent discrepancy

Outages of the gauge or the side stream's gauge: none

Movements:
  Line  Time              Gate  Opening  Expected  Measured  Verdict
     2  2026-03-01 00:00  A     ? -> 1          ?         ?  impossible to check: the gate's earlier opening isn't logged
     3  2026-03-01 12:00  A     1 -> 2      +20.0     +19.6  confirmed
     4  2026-03-02 12:00  A     2 -> 1      -20.0     -19.7  confirmed
     5  2026-03-03 12:00  A     1 -> 2      +20.0     +19.6  confirmed
     6  2026-03-04 12:00  A     2 -> 1      -20.0     -19.7  confirmed
