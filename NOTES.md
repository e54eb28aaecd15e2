# Notes

## Rules that must always hold
1. Every movement that I logged is classed exactly once: confirmed, contradicted or impossible to check. Movements too close together to tell apart get one verdict, as a group.
2. No flow is estimated for an opening or a level beyond my tables.
3. A gauge outage never confirms or contradicts my log, and nothing is confirmed or contradicted while an outlet's flow is unknown.
4. A gauge that's stuck by the rule in README.md is out, and gives the same report as those readings left blank. There are two exceptions, both about a later run:
   - Stuck readings count among the 48 before it. So after a long stuck run the next one isn't stuck, and may contradict the log.
   - A run that's frozen only when the stuck readings just before it are counted stays out.
5. A movement is confirmed only if the river really moved that way, by about that much, once the side stream's and the reservoir's parts are taken out. A lone movement's measured change is the river's own. A group goes by its total, with any release changes in it, but its gate entries are confirmed only if the river disagrees with the releases alone.
6. One step in the river never accounts for two different things. So one long, even rise doesn't confirm two false entries that are judged apart, if it's steep enough to show as one step.
7. A gate isn't blamed for one or two odd movements. A listed clock mistake never makes a sound gate look weak, and a weak gate is still found.
8. A gauge that wavers or drifts by a notch or two never gives an unmatched step, and never confirms or contradicts my log. That holds for the side stream's too, wherever the readings show the notch by the rule in README.md, and unless I give `--min-step`.
9. On an otherwise steady river, a large fault is still caught:
   - A coarse gauge hides no large unlogged movement or false entry. Five notches are large enough, if they beat the noise, and within the limits in README.md.
   - An outage of three hours or less hides no large unlogged movement, unless a logged one or a release change was due then. "Due then" may cover the whole time from a group's first entry to its last.
10. On an otherwise steady river, two true movements never get each other contradicted or listed as unlogged, whatever the time between them. That's within the limits that README.md gives for a slow river.
11. A clock mistake never moves an entry from a step that's on time for it, and of its direction and size, and leaves that step with no such entry or release change due.
12. Only an entry that's listed as a clock mistake, within `--forgive` plus the time tolerance, is ever forgiven. Forgiving never hides an unmatched step or a suspect gate.

## Other rules
**The files**
- Rows may be in any order. The log is read from the bottom up if its first row is later than its last, and its times mostly fall. Entries with the same time keep the order that they're read in. If the log's rows and times disagree, the times are followed, unless the rows' order explains more of the river with fewer faults. The report then says so.
- Two different values for one reading, or for one cell of a table, are refused. So is a time with no offset that a clock change skipped or repeated.
- Numbers are kept to six places, and must be within a billion of 0. A level of -999 or less means no reading.
- If an outlet has both a number and a blank, a negative or a word at one time, the number stands. A mistyped number such as `1o.5` is refused, as in a gauge's file.
- An outlet may share its name with a gate that's in the tables but not in the log. That table isn't used for it.

**Outages, steps and groups**
- A gap of more than one and a half times a file's usual interval is an outage, unless `--allow-gap` covers it. That's the interval between its readings, leaving out blank and stuck ones. But it's at most an hour, unless the file's rows are usually as far apart. Levels may always be 48 hours apart. An outage of the side stream's gauge counts as the river's: the river's readings in it are taken as blank.
- The time before the first reading, or after the last, is no outage. So the tail of a logged movement that was due just before the record begins is listed as uncertain.
- Steps that arrive when a group is due belong to it, even if it can't be checked, and aren't listed as unmatched. A group that's spread over time takes those within half the spacing of it. A change in an outage belongs to a movement that was due in it whatever its size or direction, and even if that's a gate's first row. But rule 9 comes first: if nothing was due in an outage, a step across it is listed if it goes the wrong way for the group, or is plainly more than the group accounts for.
- A group that isn't on time by the rule for stages in README.md gives up its steps. Unless it blends or they explain a clock mistake, they're listed as unmatched.
- The reservoir's part in a group's change leaves out any other gate whose flow isn't known.

**Gates and clock mistakes**
- Gates that are moved together are assessed together, and listed as a set only if the set is suspect.
- The limit for forgiving goes by seconds, though the report rounds to minutes. So a mistake that's listed at just the limit may be a few seconds over it.

**Releases**
- An entry that a release hides is never a clock mistake. Several entries beside a release may be one, if the river agrees with the releases alone when the group was due.
- A group near a time when an outlet's flow is unknown has "?" as measured, even if a gap in another file is named. It still takes its steps, and still has a say in the travel time. With no travel time there's no spacing, so the travel time is what's named.
- The log begins with its first gate entry, however early the releases do.
