# Notes

## Rules that must always hold
README.md's "Known limits" and "If a run fails" give the only exceptions.
1. The total demand under each pattern is exactly what it was, to the last digit.
2. No demand moves across a pump or a valve, or to the farther end of a run.
3. Tanks, and everything that a control or a rule names, are still there.
4. The junctions that remain are connected just as they were.
5. A pipe is only removed if it's a small dead end, or part of a run. A joined pipe has the resistance of the run that it replaces. By the built-in Darcy-Weisbach formula, that means that it loses the run's head at 1 m/s in the narrowest pipe.
6. The map lists every removed junction, and the junction that really has its demand now.
7. The reduced model never names something that was removed.
8. The original is never overwritten. When a run is refused or can't write an output, both output files are as they were and no temporary file is left.
9. In a UTF-8 or Windows-1252 model, `--keep` and the map use the names as their user sees them.
10. Every junction in the map is within each of `--max-demand`, `--max-height` and `--max-distance` that was given, measured to where it finally went. If the reduction without those limits is already within them, they change neither file.
11. No supply is removed, or has demand moved to it. A supply is a junction that has a negative demand, or a demand that isn't 0 whose pattern has a negative multiplier on any line of `[PATTERNS]`.
12. Every pattern and category that `[DEMANDS]` gave a junction is still at that junction or its home, unless `--inline-demands` puts the demand on the junction's own line. That option changes neither the map nor the summary, nor any section but `[JUNCTIONS]` and `[DEMANDS]`.

## Other rules
### Reading a model
- As in EPANET, names are case-sensitive.
- A heading may be cut to four letters or more, as in `[DEMAND]`. A section that isn't known is copied, and any node or link that has the name of one of its words is kept.
- A line of `[STATUS]`, `[QUALITY]` or `[REACTIONS]` that gives a range is copied. Its bounds aren't names, and needn't exist, so one may match something that was removed. Unless both are numbers, a range in `[STATUS]` goes by the names' bytes in the file.
- A line of `[STATUS]` that has three or more fields is invalid if the second is `OPEN`, `CLOSED` or `ACTIVE`, in any case, unless a link has exactly that name. Then it's a range, and that link stays, so that the reduced model is valid too.
- A UTF-8 byte-order mark that begins the file is kept, whatever follows it. In either encoding, any other that begins a line's first word, before `[END]`, makes the model invalid. One inside quotes is part of a name.
- Windows-1252's five unassigned bytes stand for the characters of the same number.
- A demand may have up to 400 digits on each side of its point, even one that's a sum. So may an elevation with `--max-height`, and a pipe's length with that or `--max-distance`.

### What stays
- A control or a rule also keeps any name that follows a word such as `JUNCTION` or `PIPE` later on its line, though EPANET expects one clause to a line.
- Also kept: a junction with an emitter or a quality source, a pipe with leakage or in a range in `[STATUS]`, the traced node, and what `[REPORT]` lists by name.
- Like a supply, two other kinds of junction stay and can't take demand: one whose demand a rule reads, and one whose name begins with `MULT`, which EPANET may misread as `MULTIPLY`.
- Only in finding supplies, a demand with no pattern has the one that `[OPTIONS]` last names, or else `1`. An undefined pattern, or a multiplier that isn't a number, makes no supply and no error. `-1e-999` is negative, and `-0` isn't.
- A run that comes back to where it began keeps its middle junction. An island keeps at least one pipe. Parallel pipes aren't merged.

### Demand
- A junction exactly halfway along a run goes to the end that's listed first in the model. That allows for rounding, by a ten-billionth of the run's length.
- In `[DEMANDS]`, demands are added up only if they share a pattern and a category. No pattern is kept apart from every named one, even the default.
- A junction that a placeholder moves to has gained demand. Any other demand of 0 is dropped if its junction is removed or gains demand.

### Joined pipes
- Trimming comes first, and goes by the original diameters. So a second pass may trim a pipe that the first one joined.
- A joined pipe takes its name, direction, tag and reaction coefficients from the pipe at the run's halfway point. Water quality and age aren't preserved.
- For the old pipes and the joined one alike, Darcy-Weisbach's friction factor is 64/Re up to a Reynolds number of 2,000, and Swamee and Jain's from 4,000. Between them, it's the cubic in Re that meets both in value and slope.
- The last `Viscosity` option counts, and may be cut to `VISC`. A value over 0.001 multiplies 1.022e-6 square metres a second, which is the default. Any other is the viscosity itself, in square metres a second, or square feet in a US model. One that's missing, or isn't a positive finite number as a float, makes the model invalid. It's only read when the built-in Darcy-Weisbach formula applies, so never with `--formula`. The `Headloss` option has to be valid even then.

### The limits on demand, height and distance
- The limits choose junctions in rounds. Removed junctions that are linked to one another form a group, and each group does the first of these that applies. Then the original is reduced afresh with all that's been kept, until no limit is broken.
  1. Keep all that are over the demand limit.
  2. Of those that break the height limit, keep the one with the greatest difference. A tie goes to the farthest from its home, and then to the one listed first.
  3. Of those that break the distance limit, keep the farthest. A tie goes to the one listed first.
- A junction that a limit kept stays, even if a later round makes it needless. One that only stayed as a loop's middle, an island's last or a wide pipe's tip may go once another is kept.
- The limits go by the numbers as they're written, with no rounding. So `-1e-999` is a negative limit.
- Only `--max-height` reads elevations. It reads every junction's, even one that stays anyway, and no tank's or reservoir's. One that's too large for a float, such as 1e309, isn't finite.

### Writing the outputs
- EPANET needs a name to be defined before it's used. So unless a model has all of its nodes, then all of its links, and then its demands, vertices and labels, its node sections are moved up, followed by its link sections.
- A rewritten line of `[JUNCTIONS]` or `[PIPES]` loses any fields beyond EPANET's.
- Every line of the reduced model has the ending of the original's first.
- In the map, a cell that a spreadsheet would run as a formula gets a `'` in front.
- If both outputs are pipes or devices, the map is sent first.
