# pipetrim

pipetrim makes a water network model smaller. It's for planners whose model has every service lane and every short length of main in it, and so has too many tiny pipes to work with. It trims the small dead-end branches, and replaces each unbranched run of pipes with one pipe of the same resistance.

No water is lost. Each junction that's removed gives its demand to one that remains, which is called its *home*. So the total demand under each daily pattern stays exactly the same, and none of it crosses a pump or a valve. Pressures do change, and nothing limits by how much.

The program reads and writes EPANET's `.inp` format. **No output has been run through EPANET itself.**

## Running it
From this folder, these commands build the program and reduce the example village:

    stet release -o out/pipetrim
    out/pipetrim examples/village.inp --out reduced.inp --map map.csv

The second prints a summary on standard error:

    junctions: 15 -> 5
    pipes: 15 -> 5
    dead-end pipes trimmed (up to 100 mm): 5
    runs joined: 3

It writes the reduced model to reduced.inp, and a map of where the demand went to map.csv. The map has a row for each demand of each removed junction, and `moved_to` is that junction's home. It begins like this:

    removed_junction,moved_to,demand,pattern,category
    Main1,Works,0.15,HOMES,
    Main2,Square,0,,

A model of 200,000 junctions takes about 1.5 seconds and 500 MB.

## What it does to a model
### What goes
- A dead end is trimmed if its pipes are small, and its home is the junction that it hung from. "Small" is a diameter. Unless you give a limit, length and demand don't count, so 8 km of 100 mm pipe to a village is trimmed.
- A run of any diameter is joined, and the home of each junction along it is the nearer end.
- A joined pipe has the run's total length, its longest pipe's roughness, and whatever diameter gives it the run's resistance. Its minor loss is equivalent too, and it's drawn along the old route.
- Every section loses the lines about what was removed, and a label that was anchored to a removed junction is anchored to its home. Lines that aren't affected are copied as they are.

### What stays
- Tanks, reservoirs, pumps, valves, check valves and closed pipes stay, and so does anything that a control or a rule names. The junctions at the ends of those links stay too.
- A supply, such as a borehole, stays. That's a junction with a negative demand, or with a demand whose pattern has a negative multiplier.
- Demand never moves to a tank, a reservoir or a supply. A junction that's linked directly to one of those, or to another node that can't take demand, always stays, and runs end there. It takes demand as usual, and its small dead ends are trimmed.

### Where the demand is written
- As in EPANET, a junction's lines in `[DEMANDS]` replace the demand on its own line in `[JUNCTIONS]`. A junction that gains demand has all of it listed in `[DEMANDS]`, and any number on its own line becomes 0.
- A line of 0 in `[DEMANDS]` that has a pattern or a category is a *placeholder*, as `Hub 0 FIRE ;hydrant` is for a fire flow. It stays or moves like any demand, and has its row in the map. It doesn't count as demand for `--max-distance`.

NOTES.md has the finer rules.

### What happens to pressures
**Moving demand changes pressures, and nothing limits by how much.** A large demand that's moved along a long run can change them by many metres, so use `--max-demand`, or name its junction with `--keep`.

With Darcy-Weisbach, a joined pipe's resistance is exact at one flow only: 1 m/s in the run's narrowest pipe, whether the flow in the others is laminar or turbulent. **At other flows one pipe can't match, and there's no bound on the error.** It's worst where rough and smooth pipes of very different widths are joined, so name the junction between them with `--keep` if that matters.

## Options
| Option | Meaning |
|-|-|
| `-o`, `--out FILE` | Where to write the reduced model. Required. |
| `-m`, `--map FILE` | Where to write the map. Required. |
| `-d`, `--max-diameter N` | The widest dead-end pipe to trim, in the model's units. The default is 100 mm, or 4 inches in a US model. With 0, runs are joined and nothing is trimmed. |
| `-f`, `--formula TEXT` | A pipe's resistance. The default follows the model's `Headloss` option: H-W, D-W or C-M. D-W also follows its `Viscosity`. |
| `-k`, `--keep ID` | Keep the node or link with this name, as for a logger. May be repeated. |
| `--max-demand N` | Remove no junction whose own demand is over N. That's its base demands in the original, added up over all patterns and categories, with no multiplier. |
| `--max-height N` | Remove no junction that would be more than N above or below its home. |
| `--max-distance N` | Move no demand more than N, along the original pipes to its home. |
| `--inline-demands` | Show a junction's demand on its own line in place of `[DEMANDS]`, unless it has demand under several patterns. |

A formula uses a pipe's length `L`, diameter `D` and roughness `C` as the model gives them, with numbers, `+ - * / ^`, brackets, `sqrt`, `ln` and `log10`. Its value has to be positive, and to fall as `D` grows.

    out/pipetrim examples/village.inp -o reduced.inp -m map.csv -d 50 -k Ring1 -f "10.67 * L / (C^1.852 * D^4.87)"

### Keeping high points, big consumers and far villages
The three limits work alone or together. N is in the model's units and may be 0, and exactly at a limit is within it.

    out/pipetrim examples/village.inp -o reduced.inp -m map.csv --max-demand 0.3 --max-height 5 --max-distance 200

That leaves 10 junctions in place of 5, and the summary ends with one more line:

    kept by limits: 1 for demand, 3 for height, 0 for distance

**The limits don't bound the error in pressure.** Give `--max-demand` along with `--max-height`, since a big demand may otherwise move out to a high point on a thin pipe.

Not every junction that breaks a limit is kept. In each dead end or run, the big consumers are kept, or else the junction with the greatest difference in height, or else the farthest that has demand. The original is then reduced afresh, until no limit is broken. NOTES.md has the exact rounds. The count leaves out a junction that only stays because a branch now forks there.

With `--max-height`, a junction with no elevation is at 0, and one whose elevation isn't a finite number makes the model invalid. With limits, 200,000 junctions take up to about 2.5 seconds and 700 MB.

### Showing demand on the junction's own line
With `--inline-demands`, a junction that would have had lines in `[DEMANDS]` shows their exact sum on its own line instead, even if it gained nothing.

    out/pipetrim examples/village.inp -o reduced.inp -m map.csv --inline-demands

That gives these sections:

    [JUNCTIONS]
    ;ID      Elev   Demand  Pattern
     Works           1402            0.15            HOMES
     Square          1425            0
     Church          1420            0.62            HOMES
     Clinic  1426   0.6     SHOPS
     Low1            1390            0.2             HOMES

    [DEMANDS]
     Square          0.35            SHOPS           ;school
     Square          0.02            HOMES           ;caretaker
     Square          0.4             SHOPS
     Square          0.35            HOMES

**A junction with demand under two or more patterns, like Square, stays in `[DEMANDS]`,** just as without the option. Its own line has room for one pattern, so a sum there would change when the water is drawn. Having no pattern counts as one, and a pattern whose total at the junction is 0 doesn't count. The summary doesn't name such junctions, so before you add up the column, look for any that are still in `[DEMANDS]`. Those lines replace the number on the junction's own line, which is 0 or missing if it gained demand, and otherwise whatever the original had.

- The sum may be negative, as for a supply. A sum of 0 is written as `0`, with no pattern.
- The categories and any placeholders are dropped. The map still shows those of the demands that moved.
- The line keeps its place, its comment and its elevation, which is 0 if it had none.
- The heading of `[DEMANDS]` stays, with its comment lines and any `MULTIPLY` line, which the sums don't include. An empty section is never added.

It works with all of the other options, and doesn't change the map, the summary or any other section.

## Known limits
The program gives no warning of the first three.
- Two runs at once to the same outputs can leave one's model beside the other's map.
- A heading only counts at the start of a line. If controls are appended to a model whose last line has no ending, as in `Units LPS[CONTROLS]`, they aren't seen, and what they name may be removed.
- A semicolon always begins a comment. So a label with a semicolon in its text is copied as it is, even if its anchor was removed.
- A formula has to be positive at every diameter, so `L/(D-30)^5` may be refused.

## Encodings
A model that isn't valid UTF-8 is read, whole, as Windows-1252. The map is always UTF-8, and the reduced model keeps the original's bytes. In a model of mixed or other encodings, names may be garbled in the map, and `--keep` may not find them.

## If a run fails
The program exits with 1 if the model is invalid or can't be reduced, 2 for a wrong option or a file that can't be read, and 3 if an output can't be written.

Two slips that would hide a control or a status make a model invalid: a byte-order mark that begins a line in mid-file, as an appended file may bring, and words after a status, as in `P2 Closed for repair`. Put a semicolon before such words.

A run that's refused, or that can't write an output, creates and changes neither file, and leaves no temporary one. Both outputs are written in full beside their files, and only then renamed into place, the map first. An output may also be a link, a pipe or `/dev/stdout`. These are the limits:
- A crash, a kill or a power cut between the two renames leaves the new map beside the old model. At any point, it may leave a hidden temporary file, which the next save of that output normally removes.
- If the system fails or refuses once the renaming has begun, the exit code is 3, but the map or both files may be new. That can happen on a failing disk, or when `--out` is a file that's mounted by itself in a container.
- Text that was sent down a pipe or to a device can't be taken back. It's sent after any other output has been written, and before that's renamed. A reader that leaves early, as `head` does, counts as a failure to write.
- Two names for one new file are only found to be the same once the map is there, so it exists for a moment before it's removed.

## What is proved, and what is only tested
The program reads the model, marks what has to stay, works out the reduction and writes it. A proof holds for every input, and a test only for those that were tried. Reading is only tested, so all that follows is about the model and the options as they were read.

These things are **proved** of the reduction, before it's written (src/reduction.stet):
- The total demand under each pattern is exactly the same, in the whole network and in each zone that pumps and valves cut off. None is left at a removed junction.
- Each junction ends up with just its own demand and that of the junctions that were merged into it. Each demand's pattern and category are still at its junction's home, even a placeholder's.
- Two nodes that remain are connected exactly when they were before, whichever of the remaining links are shut.
- A joined pipe goes from one end of its run to the other. Every other link that remains keeps its ends and its sizes.
- The map lists every removed junction and no other, each with the junction that it was merged into. Moving the demands as the map says gives the reduced model's demand, at every junction and under every pattern.

The searches for what to remove, and the solver for a diameter, aren't proved. So their answers are **checked on every run,** and nothing is saved if a check fails. The proofs above rest on those checks, and it's proved that any reduction which passes them keeps these rules too:
- No tank, reservoir, pump or valve is removed, and nor is anything that's marked to stay.
- Each removed pipe is either a dead end no wider than `--max-diameter` or its default, or part of one unbranched run. No trimmed pipe was in a loop, or on a route between two nodes that remain.
- Each joined pipe's resistance is within 0.001% of its run's, by the formula.
- Each removed junction is within every limit that was given, measured to where it finally went (src/audit_limits.stet). `--max-distance` doesn't apply to a junction that has no demand.

These are **proved** too:
- Each node and link that a control or a rule names is marked to stay (src/protect.stet). A name counts if it's where EPANET expects one, or follows a word such as `JUNCTION` or `PIPE`.
- So is each junction that's linked directly to a tank, a reservoir, or a junction that's marked as unable to take demand.
- Each supply is marked to stay and to take no demand, so a reduction that passes the checks neither removes it nor moves demand to it (src/supplies.stet). Finding the default pattern, and telling whether a multiplier is negative, are only tested.
- The number and the pattern that `--inline-demands` works out for a junction give exactly its total under every pattern. They can be worked out for any junction that has demand under at most one pattern (src/inlining.stet).
- Nothing is saved to a file until the system has said that it isn't the original. Only a model and a map that passed the checks below are handed over to be saved, each to its own path. No other file is changed, apart from temporary ones (src/main.stet).

Writing the two files isn't proved. So both are read back, and **checked on every run** before either is saved (src/audit.stet):
- The model has the reduction's nodes and links, with each pipe's sizes and status, and exactly its demands by junction, pattern and category. With `--inline-demands`, a junction that has no line in `[DEMANDS]` is compared by pattern alone.
- Each junction keeps its elevation, though `--inline-demands` may write a missing one as 0.
- The lines of the other sections keep their fields, and their order within each section, unless they describe a node or a link that was removed. Those lines are gone, but a label is anchored to its junction's new home. A joined pipe's vertices aren't compared.
- The map has exactly the reduction's rows.

The rest is **only tested:**
- The file and the options are read correctly. The read-back uses the same reader, so it would repeat that reader's mistakes.
- The formulas are right, and so are a joined pipe's length, minor loss and route. Separate code judges Darcy-Weisbach's head loss on generated runs, in laminar, transitional and turbulent flow and at many viscosities.
- Every dead end and run is found, demand goes to the nearer end, and a valid model isn't refused.
- The limits keep just the junctions that the rounds give, the summary counts them, and limits that are already met change neither file. A slow model of the rounds judges these on generated suburbs.
- The other things that stay are marked, such as closed pipes, check valves, emitters and what `--keep` names. So the proof that no demand crosses a valve only covers a closed pipe or a check valve once it's marked.
- The right part of a junction's demand is in each category, and each placeholder has its row in the map.
- `--inline-demands` rewrites the right lines, in the right layout, and changes nothing else. A slow model judges this on generated towns.
- Each node and link is defined before a line names it.
- The two read-backs catch a wrong output, and each output is then saved as it is, whole or not at all.
- A failed run leaves both files as they were.

The tests include damaged files, and generated towns whose outputs are judged by separate code. The towns use metric and US units, all three formulas, every kind of node, link and demand, and each section that loses lines.

## Working on it
src/main.stet is the command, and src/simplify.stet puts the stages together. A module's own tests are beside it. The tests of the whole program are in src/behavior/, with a file for each kind of rule, and what they share is in src/helpers/. These commands run all of the checks:

    stet prove --thorough
    stet test --thorough --scripts

The spec functions, the audits, the slow models and the tests' own reader and head-loss formulas look like copies of the program's code. Keep each apart from the code that it checks, or one slip would change both.
