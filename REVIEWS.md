# Reviews

## 2027-01-09, of abcca05: no bug found
All of this was tried on the built program. EPANET wasn't at hand, so no output was run through it.
- 15,000 random networks with loops, rings, islands, ties, check valves, supplies and shuffled sections, each with and without `--inline-demands`. Separate code judged each junction's total by pattern, the inlined lines, Hazen-Williams resistances, the nearer end, and the limits' rounds and counts.
- 20,000 models with odd names, patterns and categories, such as quotes, commas, spreadsheet formulas, control characters and Unicode blanks, in both encodings. Each was reduced, or refused with a line number.
- The village cut short at every seventh byte, the program piped into itself, and outputs that are a folder, a device, each other, or the original by way of a link or a redirection.
- 200,000 junctions as a looped city, a ring, a tree and a star, and with 200,000 patterns, 20,000 rules or numbers such as 4.9e-324. The worst took 3.7 seconds and 930 MB.

### For the owner to decide
The program does what README.md or NOTES.md says in each of these, and prints no warning.
1. **With `--inline-demands`, the `[JUNCTIONS]` column can still add up wrong.** A junction with two patterns stays in `[DEMANDS]`, as SPEC.md's totals require, so the village's column gives 1.57 L/s of a real 2.69. If such a junction gained nothing, it shows a number that doesn't count: `Hub 10 9 DAY`, with `Hub 1 DAY` and `Hub 2 NIGHT` in `[DEMANDS]`, shows 9 for a real 3. Should a run say which junctions were left?
2. **No pattern and the default pattern count as two.** With `Pattern DAY` in `[OPTIONS]`, trimming `Tip 10 2 DAY` into `Hub 10 1` leaves Hub at 0 in that column, though `3 DAY` would draw the same water.
3. **A supply is only known by a negative demand.** `Bore 10 2 NEG`, whose pattern is `NEG -1`, is trimmed like any consumer, and its inflow moves to the main.
4. **A label with a semicolon keeps a removed anchor.** `1 2 "School; east" Tip` is copied after Tip is trimmed, since all that follows the semicolon is a comment. NOTES.md's rule 7 could be read to forbid that.
5. **One stray byte garbles the map of a UTF-8 model.** With a Windows `é` in the title, the junction `Voël` is listed as `VoÃ«l`.

The owner has already settled two more, which are as NOTES.md describes them. With no limit given, 8 km of 100 mm pipe to a village is trimmed. And a Darcy-Weisbach run of 500 m of smooth 110 mm pipe and 600 m of rough 400 mm pipe loses 21% too little head at 0.3 m/s, once it's joined.

## 2027-01-09, of 2cd2d33: one small bug
This looked where the review above didn't, again on the built program, and again without EPANET.
- 20,000 runs in metric and US units, under H-W, C-M, D-W and 13 formulas of a user's. Separate code judged each joined pipe's resistance, length, minor loss and drawn route. Then 3,888 D-W runs of a main and a service pipe, at 0.3, 1 and 2 m/s.
- About 80 cases by hand: controls, rules, statuses, tags, labels, reactions, wrong formulas, one model after another, and text after `[END]`.
- Odd and repeated options, outputs that are appended to, closed, full or over a size limit, and two runs at once.
- 200,000 junctions as slopes, zigzags, combs and islands with tight limits (up to 2.2 seconds), with 2,000 ranges in `[STATUS]` (5.6 seconds), and with a million vertices and 600,000 demands (4.3 seconds and 1.5 GB).

### Bug: a joined Darcy-Weisbach pipe can lose under half of its run's head, even at the flow that's called exact
Run this with `--keep C`:

    [JUNCTIONS]
    A 0
    B 0
    C 0 0.1
    [RESERVOIRS]
    R 50
    [PIPES]
    P0 R A 10 400 0.1
    P1 A B 3000 315 3
    P2 B C 0.3 15 0.01
    [OPTIONS]
    Units LPS
    Headloss D-W

- **The right answer** is a pipe that loses 0.030 m at 0.177 L/s, as P1 and P2 do. That's 1 m/s in P2, where README.md says that the match is exact.
- **The program** exits with 0 and writes `P1 A C 3000.3 112.9419 3`, which loses 0.014 m, or 54% too little.
- With `P1 A B 2000 160 3` and `P2 B C 20 20 0.01`, it writes `P1 A C 2020 61.74 3`. At 0.3 m/s in P2, the run loses 0.170 m and that pipe 0.056 m. That's 67% too little, where NOTES.md allows 30%.

These losses take the friction factor as 64/Re below a Reynolds number of 2,000, and as Swamee and Jain's above 4,000. No pipe here is between the two, and Colebrook's factor gives the same within about 1%. The harm is small. At 1 m/s the error was a few centimetres, and was over 4% only where the narrowest pipe was 20 mm or less. At 0.3 m/s it passed 30% with pipes of up to 50 mm, and the largest that I saw was about a metre of head.

### For the owner to decide
The first four print no warning.
1. **Two runs at once can leave one's model beside the other's map.** With the village, the same two outputs, and `-d 0` for one run only, that happened in 350 of 500 tries. Both exited with 0, and each file was whole. README.md names only a crash or a failing system as ways to get such a pair.
2. **A demand of 0 is lost, with its pattern and category.** `Hub 0 FIRE ;hydrant` in `[DEMANDS]`, a placeholder for a fire flow, is deleted once Hub gains demand. At a removed junction, the map doesn't show it either. No water is lost, but neither README.md nor NOTES.md says that the line goes.
3. **Two slips in a model can let a protected pipe go.** If a file of controls that begins with a byte-order mark is added by `cat` after `[OPTIONS]`, its `[CONTROLS]` isn't seen as a heading. Then `LINK P2 CLOSED IF NODE C BELOW 3` is copied, and P2 and C are trimmed. And `P2 Closed 2024` in `[STATUS]` is read as a range, so P2 is trimmed as if it were open. EPANET probably accepts neither original. Should they be refused?
4. **The `Viscosity` option is ignored.** With `Viscosity 1.5`, as for cold water, 20 m of 50 mm pipe (roughness 3) joined to 1 km of 315 mm (0.01) would lose 10% too much head at 1 m/s. README.md calls that flow exact.
5. **A formula that allows for a pipe's wall may be refused.** With `-f "L/(D-30)^5"`, a run of 100 m of 110 mm and 90 m of 50 mm gets "no diameter gives one pipe the resistance", though 53.2187 mm does. That formula is only positive above 30 mm, so README.md's rule for formulas may be meant to rule it out.
