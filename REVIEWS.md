# Reviews

## 2027-01-08, at ccc4c57
I read the code and ran the built program on these:
- 40,000 random inputs with extreme options, each with and without `--forgive`. None panicked or hung, and forgiving changed only the counts and Movements.
- Simulated months with a true log, or a clock that's an hour late for a week, on 5-minute to hourly gauges.
- Odd files (a byte order mark, CR LF, notes over several lines, doubled rows, files cut short, dates far off) and the edge of `--forgive`. I found no fault.
- Ten years of readings with up to 116,800 entries, which took about 2 s.

### Bugs, worst first
In each input, times count from 2026-03-01 00:00, the level is 105 at each midnight, and a gate passes 20 for each unit of opening (rows for openings 0 and 10, at levels 100 and 110). The gauge has two places and no noise. Its record is 30 hours long unless I say otherwise. With a **lag** of L, a change of size S adds S × (1 − e^(−t/L)) to the gauge, where t counts from an hour after the gate really moved.

**1. A true log is contradicted, or given an unmatched step, when two movements are just over the spacing apart.**
- Input: readings every 5m, starting at 50, with a lag of 20m, and no options. Gate A is logged, truly, at 0 at 00:00, 1 at 03:00, 0 at 07:00, 1 at 11:00, 0 at 15:15, 2 at 16:00 and 3 at 17:45.
- Right: nothing is contradicted, and the exit code is 0. The river did just what the log says, and SPEC.md has movements too close to distinguish judged as a group. It isn't slow by README.md's rule, and its travel time is found.
- Seen: 15:15 and 16:00 are "contradicted: the river changed by more", with +39.9 for +20.0, which includes the movement at 17:45. That one is measured as 0.0 and is impossible to check. Exit code 1.
- Or replace the last three entries by 0 at 15:00, 2 at 19:00 and 4 at 20:55. Both openings are then measured as 0.0, and their +79.5 is listed as matching nothing in the log. Exit code 1.
- Of 12 simulated months on such a river, with a true log of about five entries a day and slight noise, 7 gave exit code 1. Five had "an unlogged movement".

**2. A sound gate is blamed because the clock was an hour late.**
- Input: nine days of readings every 15m, starting at 200, with a lag of 60m. A is at 1 at 00:00, and then goes to 2, 1, 2 and so on every 12 hours, 16 times. The 9th to 12th of those are logged an hour late. No options, or `--forgive 1h`.
- Right: four clock mistakes, no suspect gate, and exit code 0 once they're forgiven. With the same gauge file and the right times, each of those changes is measured as 19.2 of 20, and the gate has "no persistent discrepancy". The report doesn't take the river for slow.
- Seen: the four mistakes are found, but A "persistently passes less than expected: 83% from 2026-03-05 13:00 to 2026-03-07 01:00". Exit code 1, even when all four are forgiven.

**3. An entry beyond the limit is forgiven, and two that were on time are called mistimed.**
- Input: readings every 10m of 50, then 70 from 11:00, 50 from 12:00 and 70 from 13:00. A and B are at 1 at 00:00. The log then has B to 2 at 09:00, A to 2 at 10:00 and A to 1 at 11:00. Options: `--travel 1h --forgive 2h`.
- Right: the entries stay contradicted, with exit code 1. A's were on time and B's is 3h early, which is over the limit of 2h20m (rule 15). Read as all three being equally early, the log would need a rise, a rise and a fall, and the river shows a rise, a fall and a rise.
- Seen: lines 4, 5 and 6 are listed as one mistake, "1h55m early", with 10:55 under "River says" for the first. All three read "confirmed: logged 1h55m early". Exit code 0. The same mistake is listed with `--max-shift 2h` and no `--forgive`.

**4. Two like openings that are both logged an hour late are given each other's steps.**
- Input: readings every 10m of 50, then 70 from 10:00 and 90 from 11:40. A is at 1 at 00:00, and is logged to 2 at 10:00 and to 3 at 11:40. Options: `--travel 1h --forgive 1h`.
- Right: both are about 1h late and are forgiven, with exit code 0. This is the case that `--forgive` was asked for.
- Seen: 1 -> 2 is "confirmed: logged 35m early", at 10:35. 2 -> 3 is "2h45m late", at 08:55, and stays contradicted. So the report has the gate going from 2 to 3 before it reached 2. Exit code 1.

### For the owner to decide
I saw each of these. They look deliberate, but could hurt. README.md and NOTES.md don't name the first two.
- **A short unlogged spill is smoothed away.** A rise from 50 to 210 for six 5-minute readings gives no unmatched step, and exit code 0. Seven readings are found. With `--window 2h`, a spill of two hours is lost. Rule 10 has no such exception.
- **A forgiven entry keeps the level of its logged time.** With `--forgive 24h`, an entry with the wrong date was confirmed, though the level was beyond the table when the gate really moved.
- **Exit code 0 may mean that nothing was checked.** Two false entries and an unlogged +100 gave no travel time, and exit code 0. So does a gauge's file with only its header, given `--travel`.
- **A group's total can confirm false entries.** Of 17 hourly entries that opened and closed a gate, only the last was real, and all were confirmed. And a gate's first row leaves its whole group unchecked, which was all ten years of a log with an entry every 45m.
- **A clock that's out for most of the log is taken for the travel time.** With five of six entries an hour late, those were confirmed, and the true one was "logged 1h early".
- **Forgiving goes by size alone.** A false entry was forgiven by an unlogged movement an hour later, and with `--forgive 3h` by a natural rise that took three hours. Both gave exit code 0.
- **An unlogged movement can be lost,** with exit code 0: +100 in an outage of 3h20m, +100 in an outage of 1h50m in which a logged +20 was due, and +15 beside a release of +100.
- **A gauge that never flickered and drops to 0 is believed.** It contradicted a true entry.

## 2027-01-08, at 9432e3c
The code is as it was at ccc4c57, so the bugs above are still open. I read it, and ran the built program where that review didn't:
- 2,200 simulated records of 20 days, with side streams, turbines that jump or ramp, outages, wild readings, coarse gauges, a weak gate or an unlogged movement. The weak gate was always found, and the sound one never blamed.
- 15,000 records with a movement in or beside an outage. Rules 4 and 11 held.
- Gauges that change their interval, entries that fall between readings, and a reservoir that moves.
- Files through a pipe or a link, a log that's doubled or sorted by gate, odd times and names, and a full disk. I found no fault.
- Three years of one-minute readings with 30 gates, and a group of 23,000 entries. Each took under a second.

### Bugs, worst first
The times, tables and level are as in the review above, unless I say otherwise. The gauge has two places and no noise, and its record is 30 hours long. A change reaches it all at once, exactly an hour after the gate moved. **The usual log** is true, and has A at 1 at 00:00, 2 at 03:00, 1 at 07:00 and 2 at 11:00. The gauge starts at 50. There are no options unless I give them.

**1. A large unlogged change is lost if the gauge was read more often while it passed.**
- Input: 20 days of readings every 15m, starting at 200. From 00:00 to 06:00 on the second day there's one every minute, as from a logger that speeds up in high water. The log is the usual one, with 3 in place of each 2. From 02:00 to 04:00 on the second day the river rises evenly by 100, and stays there. Nothing is logged for that.
- Right: an unmatched step of +100, and exit code 1. That's the report if the extra readings are deleted, and they only say more about the same river.
- Seen: no unmatched step, no outage and no warning. Exit code 0.
- The same happens to +40 on an hourly gauge that's read every 5m in those six hours. With just the hourly readings, it's "an unlogged movement".

**2. On an hourly or half-hourly gauge, a true entry is contradicted for not being on the hour.**
- Input: hourly readings. The usual log, and then A to 1 at 15:05, which is true too. So the gauge reads 70 at 16:00 and 50 at 17:00.
- Right: it's confirmed, with exit code 0. All four changes took exactly an hour, and the readings can't place the last more closely than between 16:00 and 17:00. It's confirmed with `--travel 1h`, or if the gate was moved at 15:00.
- Seen: "contradicted: the river didn't change then", and a clock mistake of "55m early", put down to "daylight saving, or a misread hour". Exit code 1. The travel time is "30m, estimated from 4 of 4 logged changes". With readings every 30m it's contradicted too, as "25m early".
- More entries don't cure it. I simulated 60 months of a true log, with seven entries in ten on the hour, slight noise and travel times of 20m to 2h30m. Exit code 1 came in 21 months on an hourly gauge, and in 26 on a half-hourly one. If a change took 10m to pass, that fell to 6 and 0, and at 20m to none.

**3. True entries are contradicted in the older part of a record, if the gauge was later read more often.**
- Input: readings every 15m for a day, and every 5m for a second day, with `--allow-gap 15m` so that the first day isn't an outage. A is at 1 at 00:00, and truly goes to 2, 1, 2 and so on at 05:00, 06:20, 11:00 and 15:00, and at 06:00, 11:00 and 16:00 on the second day.
- Right: all seven are confirmed, as they are if the second day is read every 15m too. The gauge plainly shows 70 from 06:00 to 07:15, the window is 30m, and no reading is missing.
- Seen: 05:00 and 06:20 are both measured as 0.0, and "contradicted: the river didn't change then". Exit code 1.
- Or read the first day hourly, with `--allow-gap 1h`, and have its movements at 03:00, 07:00, 11:00 and 15:00. All four are then measured as 0.0, and two of their steps are each "an unlogged movement". Exit code 1.

**4. A change that the levels and the tables fully explain is called an unlogged movement.**
- Input: a small pond, whose gate passes 10 for each unit of opening at level 100, and 30 at 110. Levels and readings are every 15m. A truly goes to 3 at 00:00, 5 at 03:00, 3 at 07:00 and 5 at 11:00. The level is 105, and rises evenly to 106 from 15:00 to 16:00. The gauge reads just what the table gave an hour before, so it ends by rising from 100 to 110.
- Right: no discrepancy, and exit code 0. SPEC.md has openings and reservoir levels turned into expected flow, and the river never differs from that. README.md warns only of runoff that no gauge measures.
- Seen: +10.0 is listed as "an unlogged movement". Exit code 1. A rise of the level by 2 over four hours gives +20.0, as "natural, or several movements", and exit code 1. Neither report mentions the reservoir.

### For the owner to decide
I saw each of these. They follow from a rule or a limit in README.md or NOTES.md, but could hurt.
- **The reservoir alone can confirm a false entry.** Add a false entry of 5.5 at 15:30 to bug 4, and it's confirmed, with exit code 0. A true closing to 4 at that time is contradicted. Rule 5 has the reservoir's part taken out, but not for a lone movement.
- **The rule for a slow river can discard contradictions that were found.** On an hourly gauge, with an entry every 4h and changes that pass in 20m, `--window 30m` confirmed 27 entries and contradicted the two false ones. With no options, the river counted as slow, no travel time was found, and the exit code was 0.
- **With `--release-step`, an exact meter doesn't match the river.** A turbine that rose by 1 an hour, with a step of 5, got five rows of +5.25 expected and +0.917 measured, and exit code 1. A change is expected all at once, though most of it came earlier.
- **One row that was written up late can undo a clock mistake elsewhere.** An a.m. for a p.m. was rightly found, until two true rows of the next day were swapped. Then no mistake was listed, two true entries were contradicted, and there was "an unlogged movement". One order serves the whole log.
- **One wild reading beside a change can contradict a true entry.** On a half-hourly gauge, a single 0 just before a closing arrived made it "30m late". With 20 wild readings in 20 days, 19 of 100 true logs had a contradiction.
- **On a gauge that never wavers, the gates' own changes can be taken for its notch.** With the usual log on a river of 300, read every 15m, and `--travel 1h`, every entry was too small to see and an unlogged +40 was lost. Exit code 0. The report doesn't show the notch, so nothing says that `--min-step` is needed.
- **Releases can switch off the checks, with exit code 0.** A turbine that hunted between 100 and 103 hid an unlogged +100 that lasted three days. An outlet whose first row came after the log's last left a false entry unchecked.
- **`--allow-gap` can leave a true movement's step unmatched.** With `--allow-gap 3h`, a closing that arrived in a gap of 2h15m was listed as matching nothing, with exit code 1, and no outage was listed.
