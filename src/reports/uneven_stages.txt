7 movements: 6 confirmed, 0 contradicted, 1 impossible to check.
The river is known from 2026-03-01 00:00 to 2026-03-02 12:00 (UTC).
Travel time: 1h, as given, give or take 20m.
Movements less than 1h15m apart are judged as a group.

Steps in the river that match nothing in the log: none

Likely clock mistakes: none

Gates against their tables:
  Gate  Changes  Of expected  Finding
  A           4         100%  no persistent discrepancy

Outages of the gauge or the side stream's gauge: none

Movements:
  Line  Time              Gate  Opening      Expected  Measured  Verdict
     2  2026-03-01 00:00  A     ? -> 1              ?         ?  impossible to check: the gate's earlier opening isn't logged
     3  2026-03-01 06:00  A     1 -> 2          +20.0     +20.0  confirmed
     4  2026-03-01 12:00  A     2 -> 1          -20.0     -20.0  confirmed
     5  2026-03-01 18:00  A     1 -> 2.5        +30.0   group 1  confirmed
     6  2026-03-01 18:45  A     2.5 -> 2.75     +5.00   group 1  confirmed
     7  2026-03-01 19:30  A     2.75 -> 3       +5.00   group 1  confirmed
        group 1 in all                          +40.0     +40.0
     8  2026-03-02 02:00  A     3 -> 2          -20.0     -20.0  confirmed
