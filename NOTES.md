# Notes

## Open questions about the spec
- **Should a heading in the middle of a line be refused too?** If a file of controls is appended to a model whose last line has no ending, that line becomes, say, `Units LPS[CONTROLS]`, with or without a byte-order mark. The controls are then read as options, and what they name may be trimmed. Only a mark that begins a line is refused, since a name may hold a bracket.

## Rules that must always hold
1. The total demand under each pattern is exactly what it was, to the last digit.
2. No demand moves across a pump or a valve.
3. Tanks, and everything that a control or a rule names, are still there.
4. The junctions that remain are connected just as they were.
5. A pipe is only removed if it's a small dead end, or part of a run. A joined pipe has the resistance of the run that it replaces.
6. The map lists every removed junction, and the junction that really has its demand now.
7. The reduced model never names something that was removed, and the original is never overwritten.
8. Demand along a run never goes to the farther end.
9. When a run is refused or can't write an output, both output files are as they were and no temporary file is left, within README.md's limits.
10. In a UTF-8 or Windows-1252 model, `--keep` and the map use the names as their user sees them.
11. Every junction in the map is within each of `--max-demand`, `--max-height` and `--max-distance` that was given, measured to where it finally went.
12. If the reduction without those limits is already within them, both files are exactly as they are without them.
13. `--inline-demands` changes neither the map nor the summary, nor any section but `[JUNCTIONS]` and `[DEMANDS]`.
14. No supply is removed, or has demand moved to it.
15. Without `--inline-demands`, every pattern and category that `[DEMANDS]` gave a junction is still at that junction or its home.
16. A pipe that's joined by the built-in Darcy-Weisbach formula loses its run's head at 1 m/s in the narrowest pipe.

## Other rules
- The format that's read and written is EPANET's `.inp`.
- The formula is the user's `--formula`, or else the head-loss formula that the model names.
- "Small" is a diameter. Unless a limit is given, a dead end's length and demand don't count, so 8 km of 100 mm pipe to a village is trimmed.
- Runs of any diameter are joined.
- A Darcy-Weisbach run is matched at one flow only. At any other, there's no bound on the error in head loss.
- For the old pipes and the joined one alike, the friction factor is 64/Re up to a Reynolds number of 2,000, and Swamee and Jain's from 4,000. Between them, it's the cubic in Re that meets both in value and slope.
- The last `Viscosity` option counts, and may be cut to `VISC`. A value over 0.001 multiplies 1.022e-6 square metres a second, which is the default. Any other is the viscosity itself, in square metres a second, or square feet in a US model. One that's missing, or isn't a positive finite number as a float, makes the model invalid. It's only read when the built-in Darcy-Weisbach formula applies, so never with `--formula`.
- As in EPANET, names are case-sensitive, and a junction's lines in `[DEMANDS]` replace the demand in `[JUNCTIONS]`.
- A junction that gains demand has all of its demands listed in `[DEMANDS]`, and 0 on its own line, unless `--inline-demands` puts them there. In `[DEMANDS]`, demands are added up only if they share a pattern and a category. No pattern is kept apart from every named one, even the default.
- A line of 0 in `[DEMANDS]` that has a pattern or a category is a placeholder, and a junction that it moves to has gained demand. Any other demand of 0 is dropped if its junction is removed or gains demand.
- With `--inline-demands`, a junction that would have had lines in `[DEMANDS]` has their exact sum on its own line instead, if at most one pattern has a total there that isn't 0. So a line of 0, or lines that cancel under one pattern, don't count as another pattern. 1 by day and -1 by night are two patterns, and not a sum of 0. A junction with several patterns stays in `[DEMANDS]`, and the summary doesn't mention it.
- That sum has the pattern whose total isn't 0, or none if it's 0. The line keeps its comment and its elevation, which is 0 if it had none. The categories are dropped, and the heading, comments and `MULTIPLY` lines of `[DEMANDS]` stay.
- Demand never moves to a tank or a reservoir, to a supply, to a junction whose demand a rule reads, or to one whose name begins with `MULT`, which EPANET may misread as `MULTIPLY`. These all stay, and so does each junction that's linked directly to one. That junction takes demand as usual, its small dead ends are trimmed, and runs end there. Only `--max-distance` sets any other limit on how far demand moves.
- A supply is a junction that has a negative demand, or a demand that isn't 0 whose pattern has a negative multiplier on any line of `[PATTERNS]`. For this alone, a demand with no pattern has the one that `[OPTIONS]` last names, or else `1`. An undefined pattern, or a multiplier that isn't a number, makes no supply and no error. `-1e-999` is negative, and `-0` isn't.
- A control or a rule also keeps any name that follows a word such as `JUNCTION` or `PIPE` later on its line, though EPANET expects one clause to a line.
- Also kept: a junction with an emitter or a quality source, a pipe with leakage or in a range in `[STATUS]`, the traced node, and what `[REPORT]` lists by name.
- A line of `[STATUS]`, `[QUALITY]` or `[REACTIONS]` that gives a range is copied. Its bounds aren't names, and needn't exist, so one may match something that was removed. Unless both are numbers, a range in `[STATUS]` goes by the names' bytes in the file.
- A line of `[STATUS]` that has three or more fields is invalid if the second is `OPEN`, `CLOSED` or `ACTIVE`, in any case, unless a link has exactly that name. Then it's a range, and that link stays, so that the reduced model is valid too.
- A heading may be cut to four letters or more, as in `[DEMAND]`. A section that isn't known is copied, and any node or link that has the name of one of its words is kept.
- A run that comes back to where it began keeps its middle junction. An island keeps at least one pipe. Parallel pipes aren't merged.
- A junction exactly halfway along a run goes to the end that's listed first in the model. That allows for rounding, by a ten-billionth of the run's length.
- A joined pipe takes its name, direction, tag and reaction coefficients from the pipe at the run's halfway point. Water quality and age aren't preserved.
- Trimming comes first, and goes by the original diameters. So a second pass may trim a pipe that the first one joined.
- A semicolon always begins a comment, even inside a label's quotes. A rewritten line of `[JUNCTIONS]` or `[PIPES]` loses any fields beyond EPANET's.
- A label that was anchored to a removed junction is anchored to where that junction's demand went.
- EPANET needs a name to be defined before it's used. So unless a model has all of its nodes, then all of its links, and then its demands, vertices and labels, its node sections are moved up, followed by its link sections.
- Windows-1252's five unassigned bytes stand for the characters of the same number. A UTF-8 byte-order mark that begins the file is kept, whatever follows it.
- In either encoding, any other byte-order mark that begins a line's first word, before `[END]`, makes the model invalid. One inside quotes is part of a name.
- The reduced model keeps the original's encoding, and ends every line as the original's first. The map is UTF-8, and a cell that a spreadsheet would run as a formula gets a `'` in front.
- The limits choose junctions in rounds. Removed junctions that are linked to one another form a group, and each group does the first of these that applies. Then the original is reduced afresh with all that's been kept, until no limit is broken.
  1. Keep all that are over the demand limit.
  2. Of those that break the height limit, keep the one with the greatest difference. A tie goes to the farthest from its home, and then to the one listed first.
  3. Of those that break the distance limit, keep the farthest. A tie goes to the one listed first.
- A junction that a limit kept stays, even if a later round makes it needless. One that only stayed as a loop's middle, an island's last or a wide pipe's tip may go once another is kept.
- The limits go by the numbers as they're written, with no rounding. So `-1e-999` is a negative limit.
- Only `--max-height` reads elevations. It reads every junction's, even one that stays anyway, and no tank's or reservoir's. One that's too large for a float, such as 1e309, isn't finite.
- A demand may have up to 400 digits on each side of its point, even one that's a sum. So may an elevation with `--max-height`, and a pipe's length with that or `--max-distance`.
- Each output file is saved whole or not at all. If both outputs are pipes or devices, the map is sent first.
