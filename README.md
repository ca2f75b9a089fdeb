# pipetrim

Makes a water network model smaller. It reads an EPANET `.inp` file, trims the small dead-end branches, and replaces each unbranched run of pipes with one pipe of the same resistance. It writes the reduced model, and a map of where each removed junction's demand went.

    stet release -o out/pipetrim
    out/pipetrim examples/village.inp --out reduced.inp --map map.csv

That prints this on standard error:

    junctions: 15 -> 5
    pipes: 15 -> 5
    dead-end pipes trimmed (up to 100 mm): 5
    runs joined: 3

The map has a row for each demand of each removed junction:

    removed_junction,moved_to,demand,pattern,category
    Main1,Works,0.15,HOMES,
    Main2,Square,0,,
    ...

| Option | Meaning |
|-|-|
| `-o`, `--out FILE` | Where to write the reduced model. Required. |
| `-m`, `--map FILE` | Where to write the map. Required. |
| `-d`, `--max-diameter N` | The widest dead-end pipe to trim, in the model's units. The default is 100 mm, or 4 inches in a US model. With 0, runs are joined and nothing is trimmed. |
| `-f`, `--formula TEXT` | A pipe's resistance. The default follows the model's `Headloss` option: H-W, D-W or C-M. |
| `-k`, `--keep ID` | Keep the node or link with this name, as for a logger or a high point. May be repeated. |

A formula uses a pipe's length `L`, diameter `D` and roughness `C` as the model gives them, with numbers, `+ - * / ^`, brackets, `sqrt`, `ln` and `log10`. Its value has to be positive, and to fall as `D` grows.

    out/pipetrim examples/village.inp -o reduced.inp -m map.csv -d 50 -k Ring1 -f "10.67 * L / (C^1.852 * D^4.87)"

It exits with 1 if the model is invalid or can't be reduced, 2 for a wrong option or a file that can't be read, and 3 if an output can't be written. A model of 200,000 junctions takes about 1.5 seconds and 500 MB.

## What it does to a model
- A dead end's demand goes to the junction that the branch hung from. Demand along a run goes to the nearer end. That shifts flow a little, so pressures will be close to the original's and not identical.
- A joined pipe has the run's total length, its longest pipe's roughness, and whatever diameter gives it the run's resistance. Its minor loss is equivalent too, and it's drawn along the old route.
- Tanks, reservoirs, pumps, valves, check valves and closed pipes stay, and so does anything that a control or a rule names. The junctions at the ends of those links stay too.
- Lines that aren't affected are copied as they are. NOTES.md has the finer rules.

## How sure it is
**Proved,** for the network and demands as they were read, and the reduction that's worked out from them (src/reduction.stet and src/contraction.stet):
- The total demand under each pattern is exactly the same, in the whole network and in each zone that pumps and valves cut off. None is left at a removed junction.
- Each junction ends up with just its own demand and that of the junctions that were merged into it.
- Two nodes that remain are connected exactly when they were before, whichever of the remaining links are shut.
- No tank, reservoir, pump or valve is removed, and nor is anything that was marked to be kept. Finding what the controls and rules name is only tested.

These rest on a check, on every run, that each merge is along an ordinary pipe and removes an unprotected junction. The program stops if one isn't.

**Checked on every run,** before anything is saved:
- Each joined pipe's resistance is within 0.001% of its run's, by the formula.
- The reduced model is read back, and has the nodes, links and demands of that reduction.

**Only tested:** reading the file, the formulas, finding every dead end and run, the other sections, and the map. The tests include generated networks, whose outputs are judged by separate code, and damaged files. No output has been run through EPANET itself.
