2 movements: 0 confirmed, 0 contradicted, 2 impossible to check.
The river is known from 2026-03-01 00:00 to 2026-03-01 08:00 (UTC).
Travel time: unknown, as too few movements match steps in the river at any one delay.
Nothing can be paired without it. Give --travel.

Steps in the river that match nothing in the log:
  At the gauge      At the dam  Change  What it may be
  2026-03-01 04:05  ?            +20.0  unknown without a travel time

Outages of the gauge or the side stream's gauge: none

Movements:
  Line  Time              Gate  Opening  Expected  Measured  Verdict
     2  2026-03-01 00:00  A     ? -> 1          ?         ?  impossible to check: the gate's earlier opening isn't logged
     3  2026-03-01 03:05  A     1 -> 2      +20.0         ?  impossible to check: the travel time is unknown
