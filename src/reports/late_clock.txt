9 movements: 8 confirmed, 0 contradicted, 1 impossible to check.
The river is known from 2026-03-01 00:00 to 2026-03-05 12:00 (UTC).
Travel time: 1h32m, as given, give or take 30m.
Movements less than 2h15m apart are judged as a group.

Steps in the river that match nothing in the log: none

Likely clock mistakes:
  Line  Logged at         River says        Entry is  What it may be
     7  2026-03-03 13:00  2026-03-03 12:00  1h late   daylight saving, or a misread hour
     8  2026-03-04 01:00  2026-03-04 00:00  1h late   daylight saving, or a misread hour
     9  2026-03-04 13:00  2026-03-04 12:00  1h late   daylight saving, or a misread hour
    10  2026-03-05 01:00  2026-03-05 00:00  1h late   daylight saving, or a misread hour

Gates against their tables:
  Gate  Changes  Of expected  Finding
  A           8          96%  no persistent discrepancy

Outages of the gauge or the side stream's gauge: none

Movements:
  Line  Time              Gate  Opening  Expected  Measured  Verdict
     2  2026-03-01 00:00  A     ? -> 1          ?         ?  impossible to check: the gate's earlier opening isn't logged
     3  2026-03-01 12:00  A     1 -> 2      +20.0     +19.2  confirmed
     4  2026-03-02 00:00  A     2 -> 1      -20.0     -19.2  confirmed
     5  2026-03-02 12:00  A     1 -> 2      +20.0     +19.2  confirmed
     6  2026-03-03 00:00  A     2 -> 1      -20.0     -19.2  confirmed
     7  2026-03-03 13:00  A     1 -> 2      +20.0     +19.2  confirmed: logged 1h late
     8  2026-03-04 01:00  A     2 -> 1      -20.0     -19.2  confirmed: logged 1h late
     9  2026-03-04 13:00  A     1 -> 2      +20.0     +19.2  confirmed: logged 1h late
    10  2026-03-05 01:00  A     2 -> 1      -20.0     -19.2  confirmed: logged 1h late
