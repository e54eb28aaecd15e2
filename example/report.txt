14 movements: 7 confirmed, 2 contradicted, 5 impossible to check.
The river is known from 2026-05-04 00:00 to 2026-05-07 00:00 (UTC).
Travel time: 1h29m, estimated from 6 of 8 logged changes, give or take 20m.
Movements less than 1h30m apart are judged as a group.

Steps in the river that match nothing in the log:
  At the gauge      At the dam        Change  What it may be
  2026-05-06 00:29  2026-05-05 23:00   +13.5  an unlogged movement
  2026-05-06 04:30  2026-05-06 03:01   -13.6  an unlogged movement

Likely clock mistakes:
  Line  Logged at         River says        Entry is  What it may be
     9  2026-05-05 01:00  2026-05-05 00:01  59m late  daylight saving, or a misread hour

Gates against their tables:
  Gate   Changes  Of expected  Finding
  North        5         102%  no persistent discrepancy
  South        3          84%  persistently passes less than expected

Outages of the gauge or the side stream's gauge:
  From              To                Length
  2026-05-05 17:00  2026-05-05 20:00  3h

Movements:
  Line  Time              Gate   Opening       Expected  Measured  Verdict
     2  2026-05-04 00:00  North  ? -> 0.5             ?   group 1  impossible to check: the gate's earlier opening isn't logged
     3  2026-05-04 00:00  South  ? -> 0.5             ?   group 1  impossible to check: the gate's earlier opening isn't logged
        group 1 in all                                ?    -0.020
     4  2026-05-04 03:00  North  0.5 -> 1         +17.7     +17.8  confirmed
     5  2026-05-04 08:00  South  0.5 -> 1         +17.7     +14.6  confirmed
     6  2026-05-04 13:00  North  1 -> 1.25        +8.32   group 2  confirmed
     7  2026-05-04 13:20  North  1.25 -> 1.5      +8.32   group 2  confirmed
        group 2 in all                            +16.6     +17.0
     8  2026-05-04 18:00  South  1 -> 0.25        -26.7     -22.4  confirmed
     9  2026-05-05 01:00  North  1.5 -> 1         -16.5    +0.010  contradicted: the river didn't change then
    10  2026-05-05 06:00  South  0.25 -> 0.75     +17.8     +14.9  confirmed
    11  2026-05-05 11:00  North  1 -> 0.5         -17.4     -17.8  confirmed
    12  2026-05-05 17:00  North  0.5 -> 1         +17.3         ?  impossible to check: gauge readings are missing
    13  2026-05-06 07:00  South  0.75 -> 2.25         ?     +40.6  impossible to check: the opening or the level is beyond the gate's table
    14  2026-05-06 12:00  North  1 -> 1.02       +0.645    +0.973  impossible to check: the net change is too small to see
    15  2026-05-06 17:00  North  1.02 -> 0.5      -17.7    -0.355  contradicted: the river didn't change then
