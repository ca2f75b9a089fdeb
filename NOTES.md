# Notes

## Open questions about the spec
- **Which file format?** The spec names none. Its description fits EPANET's `.inp`, so that's what is read and written.
- **Who supplies the formula?** The spec says "a supplied formula" and gives none. The user may supply one with `--formula`. Otherwise it's the head-loss formula that the model names.
- **What is "small"?** A dead-end pipe is small if it's no wider than `--max-diameter`, which is 100 mm (4 inches in a US model) unless it's given. Its length and its demand don't count.
- **Are only small pipes joined?** The spec says "small" of dead ends alone, so runs of any diameter are joined.

## Rules that must always hold
1. The total demand under each pattern is exactly what it was, to the last digit.
2. No demand moves across a pump or a valve.
3. Tanks, and everything that a control or a rule names, are still there.
4. The junctions that remain are connected just as they were.
5. A joined pipe has the resistance of the run that it replaces.
6. The map lists every removed junction, and the junction that really has its demand now.
7. The reduced model never names something that was removed, and the original is never overwritten.
