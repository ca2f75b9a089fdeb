#!/bin/sh
# Runs a city-sized model in each of the shapes that could make a search slow.
set -eu
junctions=200000

# Junction i hangs from the one that the expression in $1 gives, by a pipe whose diameter is $2.
generate() {
  awk -v n=$junctions "BEGIN {
    print \"[JUNCTIONS]\"
    for (i = 0; i < n; i++) printf \"J%d 10 0.%03d P%d\n\", i, i % 1000, i % 3
    print \"[RESERVOIRS]\nR 100\n[PUMPS]\nPump R J0 POWER 5\n[OPTIONS]\nUnits LPS\n[PIPES]\"
    for (i = 1; i < n; i++) printf \"L%d J%d J%d %d %d 130\n\", i, $1, i, 5 + i % 40, $2
    print \"[COORDINATES]\"
    for (i = 0; i < n; i++) printf \"J%d %d %d\n\", i, i % 500, i / 500
  }" > in
}

# Prints each pattern's total in thousandths, which awk adds exactly.
totals() {
  awk '/^\[/ { section = $1; next }
    section == "[JUNCTIONS]" && NF == 4 { total[$4] += int($3 * 1000 + 0.5) }
    section == "[DEMANDS]" && NF == 3 { total[$3] += int($2 * 1000 + 0.5) }
    END { print total["P0"], total["P1"], total["P2"] }' "$1"
}

# Simplifies the model, and expects $1 junctions to be left.
check() {
  "$PROGRAM" in -o out -m map 2> summary
  grep -qx "junctions: $junctions -> $1" summary || { cat summary; exit 1; }
  test "$(totals in)" = "$(totals out)"
  test "$(wc -l < map)" -eq $((junctions - $1 + 1))
}

generate 'i - 1' '160 + i % 3 * 40'  # one long main
check 2
generate 'i - 1' 50                  # one long dead end
check 1
generate 0 50                        # a star
check 1

# A main that has a wide side street, of four pipes, at each of its junctions. The last street
# becomes part of the main.
generate '(i % 5 ? i - 1 : i - 5)' '110 + i % 3 * 50'
check $((junctions * 2 / 5 - 1))
