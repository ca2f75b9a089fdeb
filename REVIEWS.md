# Reviews

## 2027-01-09, of abcca05: no bug found
All of this was tried on the built program. EPANET wasn't at hand, so no output was run through it.
- 15,000 random networks with loops, rings, islands, ties, check valves, supplies and shuffled sections, each with and without `--inline-demands`. Separate code judged each junction's total by pattern, the inlined lines, Hazen-Williams resistances, the nearer end, and the limits' rounds and counts.
- 20,000 models with odd names, patterns and categories, such as quotes, commas, spreadsheet formulas, control characters and Unicode blanks, in both encodings. Each was reduced, or refused with a line number.
- The village cut short at every seventh byte, the program piped into itself, and outputs that are a folder, a device, each other, or the original by way of a link or a redirection.
- 200,000 junctions as a looped city, a ring, a tree and a star, and with 200,000 patterns, 20,000 rules or numbers such as 4.9e-324. The worst took 3.7 seconds and 930 MB.

### For the owner to decide
The program does what README.md or NOTES.md says in each of these, and prints no warning.
1. **With `--inline-demands`, the `[JUNCTIONS]` column can still add up wrong.** A junction with two patterns stays in `[DEMANDS]`, as SPEC.md's totals require, so the village's column gives 1.57 L/s of a real 2.69. If such a junction gained nothing, it shows a number that doesn't count: `Hub 10 9 DAY`, with `Hub 1 DAY` and `Hub 2 NIGHT` in `[DEMANDS]`, shows 9 for a real 3. Should a run say which junctions were left?
2. **No pattern and the default pattern count as two.** With `Pattern DAY` in `[OPTIONS]`, trimming `Tip 10 2 DAY` into `Hub 10 1` leaves Hub at 0 in that column, though `3 DAY` would draw the same water.
3. **A supply is only known by a negative demand.** `Bore 10 2 NEG`, whose pattern is `NEG -1`, is trimmed like any consumer, and its inflow moves to the main.
4. **A label with a semicolon keeps a removed anchor.** `1 2 "School; east" Tip` is copied after Tip is trimmed, since all that follows the semicolon is a comment. NOTES.md's rule 7 could be read to forbid that.
5. **One stray byte garbles the map of a UTF-8 model.** With a Windows `é` in the title, the junction `Voël` is listed as `VoÃ«l`.

The owner has already settled two more, which are as NOTES.md describes them. With no limit given, 8 km of 100 mm pipe to a village is trimmed. And a Darcy-Weisbach run of 500 m of smooth 110 mm pipe and 600 m of rough 400 mm pipe loses 21% too little head at 0.3 m/s, once it's joined.
