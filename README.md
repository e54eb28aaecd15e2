# gatelog

Dam operators log each gate movement by hand, while a gauge downstream records the river by itself. gatelog compares the two. It classes each logged movement as confirmed, contradicted or impossible to check. It also reports movements that nobody logged, entries with the wrong time, and gates that keep passing less, or more, than their tables say.

The first three sections are enough to use it. After them come the [special rules](#special-rules), the [limits](#limits), [what's proved](#whats-proved) and [what's only tested](#whats-only-tested).

## Running it
From the top of the project, build the program and run it on the three days of records in example/:

    stet build
    tmp/main --log example/log.csv --tables example/tables.csv --levels example/levels.csv \
      --gauge example/gauge.csv --side example/side.csv

That prints [example/report.txt](example/report.txt), and exits with 1 because the example has faults in it. `tmp/main --help` lists all the options.

Each file is CSV with a header. Other columns are ignored, and any units will do if the files agree. The last two files are optional.

| Option | Columns | What it holds |
|-|-|-|
| `--log` | time, gate, opening | The opening that a gate was moved to. Begin with a row for each gate's starting opening. |
| `--tables` | gate, opening, level, flow | Each gate's rated flows, with rows for opening 0 if it's ever shut. |
| `--levels` | time, level | The reservoir. |
| `--gauge` | time, flow | The river. |
| `--side` | time, flow | A side stream that joins above the gauge, if any. `--side-travel` gives its delay. |
| `--releases` | time, outlet, flow | Turbines, bypasses and other metered outlets, if any. |

A time looks like `2026-05-04 13:30`. It's in `--zone`, or UTC by default, unless it has an offset such as `+02:00`. A flow that's absent, blank, negative or a word such as `Ice` is an outage.

## How it judges
1. **It works out what each entry should have done.** An entry that changes a gate's opening is a *movement*. The tables give its expected change in flow at the reservoir's level, by straight lines between their rows.
2. **It finds what the river did.** The side stream is subtracted, and each reading is smoothed with those within a *window* on either side, which is usually 30m (`--window`). A *step* is a rise or a fall in what's left. It has to beat the *noise*, which is how far the gauge wavers by itself at that flow, and is at least 2% of the flow (`--min-step`). It also has to beat two *notches*, where a notch is the smallest change that the gauge records.
3. **It estimates the timing.** The *travel time* is how long a change takes to reach the gauge (`--travel`), so a movement is *due* that long after its entry. It's the delay that the most movements share with steps of a like size. The *time tolerance* is how early or late a change may arrive and still be on time (`--time-tolerance`). It's estimated as 20m, or more if the readings are far apart or the changes are slow or scattered.
4. **It groups movements that the river can't tell apart.** The *spacing* is how far apart two movements have to be to show as two steps. Those that are closer form a *group*, which is judged by its total. Whatever the reservoir's level did to the flow between them, by the tables, is taken out of the measured change.
5. **It judges each movement or group.** One is confirmed if the river changed on time by the expected amount, within the noise, two notches or the *flow tolerance* of 20% (`--flow-tolerance`).
6. **It looks for clock mistakes.** A contradicted entry is a likely *clock mistake* if a matching step lies within 3 hours (`--max-shift`), or 12 or 24 hours away. Steps that nothing accounts for are *unmatched*.
7. **It assesses each gate.** A gate is *suspect* if three or more of its changes, and three in four, are over 10% out the same way (`--gate-tolerance`), or if four in a row are, and noise can't explain it.

## Reading the report
The example's report begins like this:

    14 movements: 7 confirmed, 2 contradicted, 5 impossible to check.
    The river is known from 2026-05-04 00:00 to 2026-05-07 00:00 (UTC).
    Travel time: 1h29m, estimated from 6 of 8 logged changes, give or take 20m.
    Movements less than 1h30m apart are judged as a group.

The first line counts the verdicts. The 20m is the time tolerance, and the 1h30m is the spacing. If no delay stands out as the travel time, the report says so and asks for `--travel`. These sections follow:

- **Steps in the river that match nothing in the log** are the unmatched steps. Each has its time at the gauge, the time when it would have left the dam, its size and a guess at its cause. In the example, something was opened at 23:00 on 5 May and shut four hours later.
- **Likely clock mistakes** gives each one's line in the log, its logged time and the time that the river says. In the example, line 9 was written about an hour late.
- **Gates against their tables** says how many of each gate's changes could be measured, and what share of the expected flow they usually had. In the example, South passes only 84%.
- **Releases that don't match the river** appears only with `--releases`.
- **Outages** are the gaps in the readings of either gauge.
- **Movements** gives each one's line, its expected and measured changes, and its verdict. A "?" is something that isn't known. A group's totals are in a row below its entries. An entry that only repeats a gate's opening is counted at the top, and isn't classed.

There are three verdicts:
- **Confirmed** means that the river changed on time, by about the expected amount.
- **Contradicted** means that it didn't. The entry may be false, mistimed or of the wrong size, so look for it among the clock mistakes, and for its gate among the suspect ones.
- **Impossible to check** comes with its reason. The gauge may have been out, the change may be too small to see, or the river may have been changing anyway in a way that could explain the difference. Or there may be no expected change, as for a gate's first row, a gate with no table or an opening beyond the table.

| Exit code | What it means |
|-|-|
| 0 | Nothing disagrees, or nothing could be checked. |
| 1 | There's a contradiction that isn't forgiven, an unmatched step, a suspect gate or a release that doesn't match the river. With no travel time nothing is checked, so the code is 0 even if steps are listed. |
| 2 | The input or an option can't be used. |
| 3 | The report couldn't be written. A closed pipe gives 141. |

## Special rules
### Estimating the travel time
A group of opposite movements has no say in the travel time, unless they're all within the window. No delay is tried beyond 12 hours (`--max-travel`).

### Clock mistakes
**A mistake's change is measured as it would be if it were logged at the time that the river says,** forgiven or not. Its gate is assessed by that, against the table at the level of that time.

That can't be done if it would be impossible to check there or would take other steps, if another movement was passing the gauge along with it, or if only the corrected log shows that the river is slow. It's then measured by its steps alone, which may be less than the whole change. So it counts for its gate if it's within `--gate-tolerance`, and never against it. The same goes for the other movement, if that has a step.

**If a step is on time for an entry, and of its direction and size, no mistake may move that entry and leave the step with no such entry due.** A like release change will do, and so will an entry that this mistake or another brings there.

**Where entries compete for steps, the pairing in which more mistakes agree is preferred.** A mistake agrees if it's out the same way and by the same time as the one before or after it, give or take the time tolerance. Two pairings are compared wherever they differ: one takes the smallest shifts first, and the other takes the longest runs of agreeing mistakes first. The smallest shifts win a tie.

### Forgiving clock mistakes
With `--forgive TIME`, such as `--forgive 1h`, a likely clock mistake is forgiven if it's early or late by no more than TIME plus the time tolerance. Its entries are counted as confirmed, with a verdict such as "confirmed: logged 1h late", and it doesn't give exit code 1. Measured shows the mistake's change, by the rule under "Clock mistakes". If the group has release changes, what was measured at their own time is added to that.

The rest of the report is as it would be without the option. The mistake is still listed, the search still goes by `--max-shift`, and an unmatched step or a suspect gate still gives exit code 1.

**A mistake within the limit isn't forgiven, and its entries stay contradicted,** in these cases:
- It has only some of its group's gate entries. A group has one verdict.
- The gauge was out at the time that the river says, give or take the time tolerance, or one of its steps crossed an outage or was under way at the edge of one.
- An outlet's flow was unknown at that time, or when one of its steps left the dam, give or take the time tolerance.
- Its change doesn't agree with its entries, once that's measured in full and what the reservoir did between them is taken out.
- It's beside a release, and the river's two changes together don't agree with the group's total, or agree with the releases alone as well.

### Metered releases
An outlet's flow holds until its next row, or for good. It's unknown before its first row, and from a blank, a negative or a word until the next number. Rows may be in any order. An outlet with no name or a logged gate's name is refused, and so are two different numbers for one outlet and time.

The first number, and the first after an unknown time, is counted but isn't a change. Any other is a **release change** if it differs from the last counted one by more than 2% of the larger, and by more than `--release-step` (0 by default). Release changes are grouped, help to estimate the travel time and take steps, in outages too, as movements do. They aren't counted as movements, and are never clock mistakes.
- A group is judged by its total. If that confirms or contradicts it, its gate entries are still impossible to check when **a release hides them**. That's when their net change is within the group's allowance (the flow tolerance or the noise), or the river agrees within that allowance both with the total and with the releases alone.
- An entry in a group with a release change never counts for or against a gate, unless a clock mistake moves it out.
- A group less than the spacing from a time when any outlet's flow is unknown is impossible to check. Gaps in the other files are named first. An unmatched step that left the dam in such a time, give or take the time tolerance, is listed as uncertain, with exit code 1.
- Such a step may still explain a clock mistake, but that mistake's entries don't count for or against a gate.

Movements lists a release change only if its group has a gate entry, with "r" before its line and its two counted flows as openings. "Releases that don't match the river" has each group whose total is contradicted while none of its gate entries is, with its first release change and the group's totals.

### A stuck gauge
One rule serves the river's gauge and the side stream's. Take a file's readings in time order, leaving out missing ones.
- A run of 12 or more equal readings is stuck if the 48 readings just before it, or as many as there are, change direction at least 12 times. It can stick at any value but 0, since a river can be dry.
- A change of direction is a rise after a fall, or a fall after a rise, passing over equal neighbors. Only those 48 readings count, including any that are themselves stuck.
- A stuck run, its first reading included, is treated as blank. So `--allow-gap` can bridge it, and one at the end of a file just ends the record early.

A gauge is also out if it's frozen: it flickered by more than its last digit for 12 readings, and then held about that same flow for longer than chance explains. That can take as few as six readings, and can be at 0. The river's gauge is out, too, if it reads 0 while the side stream flows.

### A coarse gauge
Many gauges record in notches, such as whole units or a flow for each centimeter of stage. A change of one or two notches is noise. It isn't a step, confirms nothing, and doesn't count against an entry or a gate. A logged movement that small is too small to see, unless the river changed by more. A swing from two notches below to two above is a change of four, and may be a step. A fine gauge's notches are lost in its noise, and change nothing.

One rule serves the river's gauge and the side stream's: **the notch at a flow is the smallest change between believed readings that the gauge makes three times, at about that flow or above.**
- Rounding makes notches uneven, so changes up to half as large again count as the same size, and the largest at that flow is taken.
- It has to look like a notch, there or at a higher flow. So twice the readings on both sides of it have one of its own two values, as they don't on a slope. And it's one or two in the last digit, or else at most a tenth of the flow and growing no faster than the flow.
- Between the flows that show a notch it follows a straight line, and beyond them it stays the same.

The two gauges' notches are added, and "two notches" is taken as 2.4 of them, since they're uneven. So with two coarse gauges, three or four notches of one may be noise too.

### A change in an outage
A step may reach across an outage whose listed length is 3h or less. It's one step, at its whole size, timed where half had passed on a straight line across the gap. If it's unmatched, it's listed as uncertain, with exit code 1, and it may explain a clock mistake.

Noise, two notches, or a drift that goes on on both sides is no step there.

A change across an outage, or under way at the edge of one of any length, belongs to any movement that was due in that outage, give or take the time tolerance. It isn't listed, and the movement stays impossible to check.

### A gate that's moved by stages
Take a group whose movements all go one way, and whose change shows as steps, which means that they add up to it within a quarter. It's on time only if half of that change passes the gauge between when two of its entries are due, give or take the time tolerance. They're the entry that brings it to a third of its total or more, and the one that takes it past two thirds. Otherwise it's contradicted, with its likely clock mistake. But its stages blend, and it's only impossible to check, if the mean time of its whole change is within the time tolerance, since true stages that overlap can drag the half off time. The time from a group's first entry to its last doesn't widen the time tolerance.

### Movements that run together
A change's tail can run on into the next change, though the two are the spacing apart.
- **A step is cut in two at a lull,** if the surges on each side are the spacing apart or nearest to different groups. In one window there, the river moved at most half as far as it did in each surge, and a third as far as the whole step did on average. Noise and notches mustn't explain the difference, so an even rise isn't cut. Each part is then judged by itself, or listed.
- **With no lull, groups blend** if one step was passing when each was due, or two were and either was too slow for the pause between them. One slow step is enough if no logged change shows how long changes take. The river has to agree with their total too, unless that isn't known. They aren't contradicted and their steps aren't listed. Unless its own change confirms it, each is impossible to check. A step across an outage never blends. Nor does one that took over twice the time from their first entry to their last, if any logged change shows how long changes take.
- A difference that the end of the step before, or the start of the one after, could explain is impossible to check. That goes by the step's pace, and is at most an eighth of it. A step that begins or ends abruptly there explains nothing.
- A step at the edge of a group of opposite movements isn't listed if it makes up what the group's measured change lacks, and the group agrees with the river even so.

### A gauge that changes its interval
The window is a length of time: the whole number of usual intervals that fits in `--window`, and at least one. Smoothing, steps and noise all go by that, however many readings it has, and always take in at least the next reading. What counts as an outage is the same, so give `--allow-gap` for a part of the record that's read less often.

The time tolerance and the spacing are those of the usual interval. Where two readings are over one and a half times that apart, and it's no outage:
- A step between them is on time for a movement that was due between them, give or take the time tolerance, unless it goes the other way or is plainly larger.
- Up to an hour of the wait is allowed for in how long a step took, and half of that in whether stages were on time.
- Groups blend if fewer than three readings show the flow between their changes.

### A slow river
If you give no `--window`, it's 30m. But if logged changes then usually take 2h or more to pass the gauge, leaving out each group's own length, you get the report that `--window 2h` would give, with a line that says so. The time tolerance that was first found is kept, since the wider one hides slips of an hour. A `--window` that you give is always used.

"Usually" is the median, and a change is timed from the reading before a tenth of its step to the one at nine tenths. So an hourly gauge often counts as slow.

## Limits
Most of these get a true entry contradicted, or let a fault pass unreported.

### Exit code 0 may mean that nothing was checked
Look at the report's first line, and not just at the code. Nothing is checked if no travel time is found, or if the gauge's file has no readings. A group is left unchecked as a whole if one of its movements has no expected change. So a log that never pauses for as long as the spacing is one group with its first row, and is all impossible to check.

### The travel time and the time tolerance
- One travel time serves the whole run, so check seasons of high and low water separately, or widen `--time-tolerance`.
- Two agreeing changes can be enough for an estimate, so a short, busy log with many outages may get a wrong one, which contradicts true entries. So may a log of nothing but stages that each make a step of their own. Give `--travel` if you know it.
- On an hourly or half-hourly gauge, entries that are mostly on the hour can skew the travel time, so that true ones are contradicted. `--travel` helps.
- A clock that's out for most of the log is taken for the travel time. The mistimed entries are then confirmed, and the true ones are listed as clock mistakes.

### What else moves the river
- Runoff that no gauge measures can look like an unlogged movement, or now and then contradict a true entry.
- The reservoir's part is taken out only between the movements of a group. So a fast change in the reservoir can be listed as unlogged, or confirm or contradict a lone entry.
- A spill that's no longer than the window can be smoothed away, however large it is. With a window of 2h, so can a spill of two hours.
- If every gate is out by the same share, suspect the gauge.

### Groups and close movements
- A group is judged by its total, so false entries that cancel each other are confirmed along with a true one.
- A long or mixed group may be an hour out and still be confirmed.
- False or mistimed entries are only impossible to check, with exit code 0, if one unbroken rise has just their total and about their time.
- Noise can break up a rise that barely beats it, so that a piece confirms a false entry of its size.
- A movement starts from the gate's last logged opening, so after a missing or false entry the next one may be contradicted too.

### Clock mistakes and forgiving
- A clock mistake is looked for by its steps alone. So it isn't found if a slow tail leaves them short by more than the flow tolerance, and its entries then count against their gate as logged.
- Where entries compete for steps, only two pairings are tried, and a run passes over at most two competing groups in a row. The river can't always settle it either. A lone mistimed entry still loses its step to a nearer false one, and so do several if as many false ones agree. A regular routine may fit at two shifts.
- The whole log is read either in the order of its times or in the order of its rows. So one row that was written up late can hide a clock mistake elsewhere that only the rows' order shows, and get true entries contradicted.
- Forgiving goes by size alone. A false entry looks just like a clock mistake if an unlogged movement or a natural rise of the same size is near it, and is then forgiven. So keep the time for `--forgive` small.
- A forgiven entry's expected change goes by the level at its logged time. So it can be confirmed though the level was beyond the table when the gate really moved.

### Outages and faulty readings
- An outage of over three hours can hide a movement. A shorter one can too, if a logged movement was due in it.
- A drift across an outage may be listed if another change hides it on one side, or a coarse gauge doesn't show it there. And noise that looks like a drift can hide a change of a few times its own size.
- A gap that `--allow-gap` bridges is no outage, and whatever else the river did in it is counted in the change. That can contradict a true entry.
- Readings can't always tell a stuck gauge from a still river. A gauge that never flickered, or that drops to 0, may be believed, and so may one that sticks again soon after a long stuck run. And a still river may be taken for an outage.
- One wild reading just beside a change can move its step, and so contradict a true entry, as on a half-hourly gauge. Blank any readings that you know are bad.

### Notches
Readings can't always show the notch, and the report doesn't say what was found. In these cases give `--min-step`, which replaces the whole estimate, notches included:
- **None is found,** or too small a one, if the record is too short or steady to have three such changes, if finer readings are mixed in, or if the notch is always over a tenth of the flow and not in the last digit. A stage gauge's is also too small at flows well above the highest that shows it. A waver may then be taken for a movement.
- **Too large a one is found** if the gauge never wavers and the gates make three like changes of under a tenth of the flow, or if it only ever moves by several notches. A stage gauge's is also too large at flows well below the lowest that shows it. A small movement may then be missed, and the log's own may all be too small to see.

A gate that's always out by a notch or two isn't suspect, since rounding can err the same way every time. So on a coarse gauge, a gate that passes 15% too little is found only by movements of more than 16 notches.

### Slow rivers
- The window is widened only to 2h, and only if a travel time was found. The rule sees only the part of a change that stood out at 30m. On a river that's slower still, noisy or never at rest, true entries may be contradicted and sound gates blamed. That can also happen on one that's nearly slow, or whose slowness no logged change shows, and a piece of a change may be listed there. Give a wider `--window` then.
- The slow river's window can lose an hourly gauge's travel time, as it does if there's an entry every four hours. Nothing is checked then, and any contradictions that were found at 30m are lost. Give `--window 30m`.

### Releases
- Constantly changing releases chain everything into one group, whose entries all get one verdict from its total, even if it lasts for years. Such a group can hide a large unlogged movement. Raise `--release-step` above the outlet's hunting. But a change that isn't counted is taken for the river's own, so keep the step well below your smallest movement.
- With `--release-step`, a slow ramp's change is expected all at once, when it passes that size. So even an exact meter may not match the river.
- A large release can hide a small movement, logged or not, since the flow tolerance is a share of the group's change, or of its largest part.
- A wrong meter can contradict a true entry in its group. And a gate that's only ever moved with a release is never assessed.
- One outlet whose rows begin late leaves everything before them unchecked. Begin each with a row from before the log does.

## What's proved
These rules hold whenever the comparison finishes, and its result is proved to reach the report unchanged. They say that a verdict follows from what the program measured. **They don't say that a true entry is always confirmed, or that a sound gate is never blamed,** because of three gaps that they share:
- The river's flow, its noise and its notch are the program's estimates. So are the travel time and the time tolerance, unless you give them. "The river" is the gauge's flow after subtracting the side stream and smoothing.
- A group is proved to take only steps that arrive near the time when it's due. That it takes the right ones is only tested.
- Which entries a clock mistake has, and how early or late they are, is only tested. Every limit on a mistake is proved of the figure that the report lists.

Below, a movement with no other near it is a group of one, and release changes count as movements. A group's verdict is the one on its total, before any forgiving. "The tolerance" is the flow tolerance.

**The log**
- Each entry that was read gets exactly one verdict, or is set aside once as a repeat. A repeat has the same opening as its gate's entry before it, by the times, or by the rows if the report says so. Telling which end of the log is its oldest is only tested.
- Movements are grouped exactly when each follows the last by less than the spacing in the report, and a group has one verdict. Choosing that spacing is only tested.
- A gate's movement has an expected change only if the gate's table has rows on every side of both openings, at the level of the logged time. No estimated flow is outside the range of the table's flows.
- A group's expected change is the sum of its movements'. The opening that a movement starts from, and the size of its change, are only tested.

**Outages**
- Nothing is confirmed or contradicted unless the gauge's file has readings all through the time when it was due, give or take the time tolerance. Stuck readings don't count.
- A gap is an outage if it's longer than `--allow-gap`, and than one and a half times the readings' usual interval. Blank and stuck rows can't stretch that interval past an hour, though measuring the rows' own interval is only tested.
- No reading of a stuck run is believed, from either gauge. The river has no reading where the side stream's gauge was stuck or out.
- A step that no group takes is set aside for an outage only if a movement was due in one of its outages, give or take the time tolerance. Such a step is never unmatched.
- It's only tested which outages a step touches, that a short outage hides no large movement, that a step across one contradicts nothing, and that a stuck run gives the same report as blanks. Keeping the good readings and spotting a frozen gauge are only tested too.

**Releases**
- Each release change is in exactly one group, and none is classed as an entry of the log or given as a clock mistake.
- Gate entries that share a group with a release change are confirmed only if the measured change differs from the releases alone by more than both the tolerance and the noise. A release hides them exactly when the rule under "Metered releases" says so.
- A group less than the spacing from a time when an outlet's flow is unknown is impossible to check, and has no measured change. That goes by each outlet's rows, once they're read and sorted.
- Which rows are release changes, their sizes, and their order within one time are only tested. So are giving the group's verdict to entries that aren't hidden, the reason shown for "impossible to check", and calling a step uncertain.

**Verdicts,** for groups that aren't near a time when an outlet's flow is unknown. The river is *calm* if the gauge was working, no step but the group's own was passing, and the flow wasn't going the same way both before and after.
- A group's measured change takes in all of its own steps, and no other step. On a calm river it's the whole change while the group was due. Otherwise it may be missing, or cover just a part of that time, or be 0 if the group has no steps.
- The reservoir's part is taken out if the whole group was measured. Its size is only tested, but a lone movement is proved to have none.
- A group is confirmed exactly if the river went the expected way by more than the noise, the measured and expected changes agree within the tolerance or the noise, and a still river wouldn't have agreed too. The tolerance is a share of the group's change, or of one of its movements that's larger.
- A group is contradicted only if the two changes differ by more than both the tolerance and the noise. On a calm river it then always is, unless one of its steps was unusually slow, another step passed within a window of it, it's under three notches and the river didn't beat the noise, or it blends, with another group or by its own stages. A group that blends is never contradicted. Which groups blend is only tested.
- If a group of stages shows as steps, it's confirmed only if half of their change passed on time, by the rule under "A gate that's moved by stages", with up to 30m more where the gauge was read less often. Which groups count as stages, working out when half passed, and contradicting those that are off time are only tested.
- No change of two notches or less confirms a group, and no difference that small contradicts one. A movement that small is too small to see, if the river changed no more.
- It's only tested that two true movements don't get each other contradicted or listed, and that an even rise confirms no false entries. So is all that depends on how often the gauge was read.
- Nothing is checked without a travel time, and one that you give is used. A `--window` that you give is never replaced by the slow river's.

**Steps and gates**
- Each step that's found is used exactly once: it's paired with one group, is set aside for an outage or for movements that ran together, explains one clock mistake, or is unmatched. A step that's cut at a lull is used as its parts, which lie within it and add up to it, so that no step is lost. Where it's cut is only tested. No two steps overlap, and none is as small as two notches. That a large change is found as a step, even one of five notches, is only tested.
- A clock mistake is only given for gate entries that are contradicted, and a group has at most one. The search gives none beyond `--max-shift` but those of 12 or 24 hours, all give or take the time tolerance.
- A clock mistake's measured change, which forgiving and a gate's blame go by, comes from the river. It's measured as a group's is under "Verdicts", for the same entries at the time that the river says, with the mistake's steps as their own. Or else it's the total of those steps less the reservoir's part, and doesn't count as measured in full. Nothing is expected of those entries beyond the tables.
- A gate, or a set of gates, is suspect only if three or more changes by just those gates were measured as out the same way, by more than `--gate-tolerance` and two notches. Each is a checked group or a clock mistake, and no group counts twice.
- Three kinds of change are never among those three. One is a mistake that couldn't be measured in full. Another is a group with a release change, except for entries that a clock mistake moves out. The last is a mistake with a step that left the dam while an outlet's flow was unknown, give or take the time tolerance.
- It's only tested that a mistake gets the very figure that a corrected log would give it, that the last two kinds don't count in a gate's favor either, and that a faulty gate is found. So is the rule of three in four or four in a row.

**Forgiving**
- A clock mistake is forgiven only if it's listed as within `--forgive` plus the time tolerance, and has all of its group's gate entries. Without the option, none is.
- None is forgiven unless the gauge was working and every outlet's flow was known at the time that the river says, give or take the time tolerance.
- A mistake passes the check on its size only if its measured change goes the expected way by more than the noise, and agrees with its entries' total within the tolerance or the noise. Beside a release, the two changes together must also agree with the group's total, and not with the releases alone.
- Whatever is forgiven, a suspect gate or another group's contradiction still counts as a discrepancy. So does an unmatched step, if there's a travel time.
- It's only tested that every forgiven mistake passed the check on its size, that every mistake that should be forgiven is, that the right change is shown as measured, and that the rest of the report stays the same.

## What's only tested
These jobs are tested and not proved: reading the files and options, subtracting the side stream, smoothing, the noise, the notch, the travel time and its tolerance, spotting a slow river, finding clock mistakes, choosing among them, refusing those that strand a step, choosing between the times and the rows, the report's text and the exit code.

The tests in src/main.tests and src/scenes/ run the whole program. Others use a simulated valley and simulated coarse gauges, where the truth is known, and ten years of five-minute readings, which take about a second. A slow river is compared twice, and takes about two. Ten years of five-minute rows for four outlets take about two seconds. If every one of those rows is a change, it's about ten seconds and 3 GB of memory, and the report has four million lines. No real dam's records have been tried.

Arithmetic, indexes and the order of readings are checked as it runs, so a fault in those stops it with exit code 101.
