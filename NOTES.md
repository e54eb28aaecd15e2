# Notes

## Open questions
- The spec gives no file formats, units or tolerances. README.md has the ones that were chosen.
- Does a shut gate need rows in the tables? Here it does, since assuming that it passes nothing would be an estimate beyond them.
- Is a movement confirmed if the river shows it at the wrong time, or at the wrong size? Here it's contradicted, and the report gives the likely clock mistake or the weak gate beside that.

## Rules that must always hold
1. Every movement that I logged is classed exactly once: confirmed, contradicted or impossible to check.
2. Movements too close together to tell apart get one verdict, as a group.
3. No flow is estimated for an opening or a level beyond my tables.
4. A gauge outage never contradicts my log.
5. A movement is confirmed only if the river really moved that way, by about that much.
6. One step in the river never accounts for two different things.
7. A gate isn't blamed for one or two odd movements.
