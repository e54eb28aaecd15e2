8 movements: 0 confirmed, 6 contradicted, 2 impossible to check.
The river is known from 2026-03-01 00:00 to 2026-03-01 15:00 (UTC).
Travel time: 1h, as given, give or take 20m.
Movements less than 1h apart are judged as a group.

Steps in the river that match nothing in the log: none

Likely clock mistakes: none

Gates against their tables:
  Gate   Changes  Of expected  Finding
  A            0            ?  too few changes were measured to say
  B            0            ?  too few changes were measured to say
  A + B        3         130%  persistently passes more than expected

Outages of the gauge or the side stream's gauge: none

Movements:
  Line  Time              Gate  Opening  Expected  Measured  Verdict
     2  2026-03-01 00:00  A     ? -> 1          ?   group 1  impossible to check: the gate's earlier opening isn't logged
     3  2026-03-01 00:00  B     ? -> 1          ?   group 1  impossible to check: the gate's earlier opening isn't logged
        group 1 in all                          ?       0.0
     4  2026-03-01 03:05  A     1 -> 2      +20.0   group 2  contradicted: the river changed by more
     5  2026-03-01 03:05  B     1 -> 2      +20.0   group 2  contradicted: the river changed by more
        group 2 in all                      +40.0     +52.0
     6  2026-03-01 07:05  A     2 -> 1      -20.0   group 3  contradicted: the river changed by more
     7  2026-03-01 07:05  B     2 -> 1      -20.0   group 3  contradicted: the river changed by more
        group 3 in all                      -40.0     -52.0
     8  2026-03-01 11:05  A     1 -> 2      +20.0   group 4  contradicted: the river changed by more
     9  2026-03-01 11:05  B     1 -> 2      +20.0   group 4  contradicted: the river changed by more
        group 4 in all                      +40.0     +52.0
