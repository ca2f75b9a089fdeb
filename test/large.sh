#!/bin/sh
# Runs a city-sized model in each of the shapes that could make a search slow.
set -eu
junctions=200000

# Junction i hangs from the one that the expression in $1 gives, by a pipe whose diameter is $2.
# Its elevation is $3, or else 10.
generate() {
  awk -v n=$junctions "BEGIN {
    print \"[JUNCTIONS]\"
    for (i = 0; i < n; i++) printf \"J%d %d 0.%03d P%d\n\", i, ${3:-10}, i % 1000, i % 3
    print \"[RESERVOIRS]\nR 100\n[PUMPS]\nPump R J0 POWER 5\n[OPTIONS]\nUnits LPS\n[PIPES]\"
    for (i = 1; i < n; i++) printf \"L%d J%d J%d %d %d 130\n\", i, $1, i, 5 + i % 40, $2
    print \"[COORDINATES]\"
    for (i = 0; i < n; i++) printf \"J%d %d %d\n\", i, i % 500, i / 500
  }" > in
}

# Prints each pattern's total in thousandths, which awk adds exactly.
totals() {
  awk '/^\[/ { section = $1; next }
    section == "[JUNCTIONS]" && NF == 4 { total[$4] += int($3 * 1000 + 0.5) }
    section == "[DEMANDS]" && NF == 3 { total[$3] += int($2 * 1000 + 0.5) }
    END { print total["P0"], total["P1"], total["P2"] }' "$1"
}

# Simplifies the model, and expects $1 junctions to be left. Any more arguments are options.
check() {
  left=$1
  shift
  timeout 60 "$PROGRAM" in -o out -m map "$@" 2> summary
  grep -qx "junctions: $junctions -> $left" summary || { cat summary; exit 1; }
  test "$(totals in)" = "$(totals out)"
  test "$(wc -l < map)" -eq $((junctions - left + 1))
}

generate 'i - 1' '160 + i % 3 * 40'  # one long main
check 2
generate 'i - 1' 50                  # one long dead end
check 1
generate 0 50                        # a star
check 1

# Each junction of the star has a line in [DEMANDS]. They all stay, and it moves to their own lines.
awk '/^\[/ { section = $1 }
  section == "[JUNCTIONS]" && NF == 4 { print $1, $2; demands[++n] = $1 " " $3 " " $4; next }
  { print }
  END { print "[DEMANDS]"; for (i = 1; i <= n; i++) print demands[i] }' in > listed
mv listed in
check $junctions --inline-demands --max-diameter 0
test "$(tail -n 1 out)" = '[DEMANDS]'
check 1 --inline-demands  # The hub gains all three patterns.

# Each junction of the star has a placeholder too, with a category of its own. The hub gains them
# all, until it becomes a supply, when all that's linked to it stays.
awk -v n=$junctions 'BEGIN { for (i = 0; i < n; i++) printf "J%d 0 FIRE ;hydrant%d\n", i, i }' >> in
timeout 60 "$PROGRAM" in -o out -m map 2> summary
test "$(grep -c '^ J0 .*;hydrant' out) $(grep -c hydrant map)" = "$junctions $((junctions - 1))"
printf 'J0 1 METER\n[PATTERNS]\nMETER 1 -1\n' >> in
timeout 60 "$PROGRAM" in -o out -m map 2> summary
cmp in out

# A main that has a wide side street, of four pipes, at each of its junctions. The last street
# becomes part of the main.
generate '(i % 5 ? i - 1 : i - 5)' '110 + i % 3 * 50'
check $((junctions * 2 / 5 - 1))

# Each junction is on the other side of 0 from the one before, and a little nearer to it, so a round
# would keep only one or two of them. No two neighbours are within the limit, so in the end all stay.
zigzag='(n + 10 - i) * (i % 2 ? -1 : 1)'
generate 'i - 1' 160 "$zigzag"
check $junctions --max-height 5
generate 'i - 1' 50 "$zigzag"
check $junctions --max-height 5

# No demand may move, so only the junctions that have none can go.
check $((junctions - junctions / 1000 + 1)) --max-distance 0

# A dead end with a stub at each of its junctions, and only the stubs zigzag. Keeping a stub keeps
# its fork. The last fork has only its stub beyond it, and is joined into a run.
generate '(i % 2 ? i - 1 : i - 2)' 50 '(i % 2 ? (n + 10 - i) * (i % 4 == 1 ? -1 : 1) : 0)'
check $((junctions - 1)) --max-height 5 --max-demand 1
