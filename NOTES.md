# Notes

## Open questions
- The spec gives no file formats, units or tolerances. README.md has the ones that were chosen.
- Does a shut gate need rows in the tables? Here it does, since assuming that it passes nothing would be an estimate beyond them.
- Is a movement confirmed if the river shows it at the wrong time, or at the wrong size? Here it's contradicted, and the report gives the likely clock mistake or the weak gate beside that.
- Is a row that repeats a gate's opening a movement? Here it's counted but not classed, so that routine rounds don't chain real movements into one group. A gate's first row is classed, as impossible to check.
- Does a gauge that reports false values count as out? Here it does if it stops dead after flickering, or reads 0 while the side stream flows. Other steady readings look just like a still river, and are believed, so blank any that are known to be bad.

## Rules that must always hold
1. Every movement that I logged is classed exactly once: confirmed, contradicted or impossible to check.
2. Movements too close together to tell apart get one verdict, as a group.
3. No flow is estimated for an opening or a level beyond my tables.
4. A gauge outage never contradicts my log.
5. A movement is confirmed only if the river really moved that way, by about that much.
6. One step in the river never accounts for two different things.
7. A gate isn't blamed for one or two odd movements.

## Other rules
- A gap of more than one and a half times a file's usual interval is an outage, unless `--allow-gap` covers it. Levels may always be 48 hours apart. An outage of the side stream's gauge counts as the river's.
- Rows may be in any order. If the log's rows and times disagree, the times are followed, unless the rows' order explains more of the river with fewer faults. The report then says so.
- Two different values for one reading, or for one cell of a table, are refused. So is a time with no offset that a clock change skipped or repeated.
- Numbers are kept to six places, and must be within a billion of 0. A level of -999 or less means no reading.
- A gate with no table isn't an error. Its movements are impossible to check, as is any group with a movement that has no estimate.
- A movement is also impossible to check if its net change is too small to see, or the river was changing anyway in a way that could explain the difference.
- Steps that arrive when a group is due belong to it, even if it can't be checked, and aren't listed as unmatched. A group that's spread over time takes those within half the spacing of it.
- A movement starts from the gate's last logged opening, so after a missing or false entry the next one may be contradicted too.
- Gates that are moved together are assessed together, and listed as a set only if the set is suspect.
