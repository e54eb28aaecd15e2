# Reviews

## 2027-01-08, at ccc4c57
I read the code and ran the built program on these:
- 40,000 random inputs with extreme options, each with and without `--forgive`. None panicked or hung, and forgiving changed only the counts and Movements.
- Simulated months with a true log, or a clock that's an hour late for a week, on 5-minute to hourly gauges.
- Odd files (a byte order mark, CR LF, notes over several lines, doubled rows, files cut short, dates far off) and the edge of `--forgive`. I found no fault.
- Ten years of readings with up to 116,800 entries, which took about 2 s.

### Bugs, worst first
In each input, times count from 2026-03-01 00:00, the level is 105 at each midnight, and a gate passes 20 for each unit of opening (rows for openings 0 and 10, at levels 100 and 110). The gauge has two places and no noise. Its record is 30 hours long unless I say otherwise. With a **lag** of L, a change of size S adds S × (1 − e^(−t/L)) to the gauge, where t counts from an hour after the gate really moved.

**1. A true log is contradicted, or given an unmatched step, when two movements are just over the spacing apart.**
- Input: readings every 5m, starting at 50, with a lag of 20m, and no options. Gate A is logged, truly, at 0 at 00:00, 1 at 03:00, 0 at 07:00, 1 at 11:00, 0 at 15:15, 2 at 16:00 and 3 at 17:45.
- Right: nothing is contradicted, and the exit code is 0. The river did just what the log says, and SPEC.md has movements too close to distinguish judged as a group. It isn't slow by README.md's rule, and its travel time is found.
- Seen: 15:15 and 16:00 are "contradicted: the river changed by more", with +39.9 for +20.0, which includes the movement at 17:45. That one is measured as 0.0 and is impossible to check. Exit code 1.
- Or replace the last three entries by 0 at 15:00, 2 at 19:00 and 4 at 20:55. Both openings are then measured as 0.0, and their +79.5 is listed as matching nothing in the log. Exit code 1.
- Of 12 simulated months on such a river, with a true log of about five entries a day and slight noise, 7 gave exit code 1. Five had "an unlogged movement".

**2. A sound gate is blamed because the clock was an hour late.**
- Input: nine days of readings every 15m, starting at 200, with a lag of 60m. A is at 1 at 00:00, and then goes to 2, 1, 2 and so on every 12 hours, 16 times. The 9th to 12th of those are logged an hour late. No options, or `--forgive 1h`.
- Right: four clock mistakes, no suspect gate, and exit code 0 once they're forgiven. With the same gauge file and the right times, each of those changes is measured as 19.2 of 20, and the gate has "no persistent discrepancy". The report doesn't take the river for slow.
- Seen: the four mistakes are found, but A "persistently passes less than expected: 83% from 2026-03-05 13:00 to 2026-03-07 01:00". Exit code 1, even when all four are forgiven.

**3. An entry beyond the limit is forgiven, and two that were on time are called mistimed.**
- Input: readings every 10m of 50, then 70 from 11:00, 50 from 12:00 and 70 from 13:00. A and B are at 1 at 00:00. The log then has B to 2 at 09:00, A to 2 at 10:00 and A to 1 at 11:00. Options: `--travel 1h --forgive 2h`.
- Right: the entries stay contradicted, with exit code 1. A's were on time and B's is 3h early, which is over the limit of 2h20m (rule 15). Read as all three being equally early, the log would need a rise, a rise and a fall, and the river shows a rise, a fall and a rise.
- Seen: lines 4, 5 and 6 are listed as one mistake, "1h55m early", with 10:55 under "River says" for the first. All three read "confirmed: logged 1h55m early". Exit code 0. The same mistake is listed with `--max-shift 2h` and no `--forgive`.

**4. Two like openings that are both logged an hour late are given each other's steps.**
- Input: readings every 10m of 50, then 70 from 10:00 and 90 from 11:40. A is at 1 at 00:00, and is logged to 2 at 10:00 and to 3 at 11:40. Options: `--travel 1h --forgive 1h`.
- Right: both are about 1h late and are forgiven, with exit code 0. This is the case that `--forgive` was asked for.
- Seen: 1 -> 2 is "confirmed: logged 35m early", at 10:35. 2 -> 3 is "2h45m late", at 08:55, and stays contradicted. So the report has the gate going from 2 to 3 before it reached 2. Exit code 1.

### For the owner to decide
I saw each of these. They look deliberate, but could hurt. README.md and NOTES.md don't name the first two.
- **A short unlogged spill is smoothed away.** A rise from 50 to 210 for six 5-minute readings gives no unmatched step, and exit code 0. Seven readings are found. With `--window 2h`, a spill of two hours is lost. Rule 10 has no such exception.
- **A forgiven entry keeps the level of its logged time.** With `--forgive 24h`, an entry with the wrong date was confirmed, though the level was beyond the table when the gate really moved.
- **Exit code 0 may mean that nothing was checked.** Two false entries and an unlogged +100 gave no travel time, and exit code 0. So does a gauge's file with only its header, given `--travel`.
- **A group's total can confirm false entries.** Of 17 hourly entries that opened and closed a gate, only the last was real, and all were confirmed. And a gate's first row leaves its whole group unchecked, which was all ten years of a log with an entry every 45m.
- **A clock that's out for most of the log is taken for the travel time.** With five of six entries an hour late, those were confirmed, and the true one was "logged 1h early".
- **Forgiving goes by size alone.** A false entry was forgiven by an unlogged movement an hour later, and with `--forgive 3h` by a natural rise that took three hours. Both gave exit code 0.
- **An unlogged movement can be lost,** with exit code 0: +100 in an outage of 3h20m, +100 in an outage of 1h50m in which a logged +20 was due, and +15 beside a release of +100.
- **A gauge that never flickered and drops to 0 is believed.** It contradicted a true entry.
