#!/bin/sh
# Work on one figure mustn't take longer because the notebook has many that are unrelated to it. So
# this does each kind of work to each of 100,000 unrelated pairs of figures. Every run takes a few
# seconds, but would take minutes if each command visited the whole notebook.
set -eu
count=100000

# Prints the commands once for each pair, with its number in place of N.
for_each() {
  awk -v count=$count -v commands="$1" 'BEGIN {
    parts = split(commands, part, "N")
    for (i = 1; i <= count; i++) {
      line = part[1]
      for (at = 2; at <= parts; at++) line = line i part[at]
      print line
    }
  }'
}

{ echo 'laptops a b'; for_each 'a: xN = 1\na: yN = 2 * xN\na: calc yN'; } > start

# Runs standard input after the start, and expects a line like $2 for each pair.
check() {
  cat start - > script
  (ulimit -t 30; "$PROGRAM" script > out) || { echo "$1: failed, or took 30 s of CPU"; exit 1; }
  found=$(grep -cE -- "$2" out || true)
  [ "$found" = $count ] || { echo "$1: expected $count lines like '$2', but got $found"; exit 1; }
}

{ for_each 'a: xN = 2'; echo 'a: status'; } | check 'new inputs' '^    [0-9]+\. y[0-9]+$'
{ for_each 'a: yN = 3 * xN'; echo 'a: recalc'; } | check 'new formulas' ' = 3, current$'
for_each 'a: xN = 2\na: calc yN\na: history yN' | check 'histories' ' stale +by a +2 from '

{ for_each 'a: xN = 2'; printf 'crash a\nrestart a\na: status\n'; } \
  | check 'a restart' ' stale +a change to x[0-9]+$'

{ for_each 'b: xN = 2'; echo sync; for_each 'b: xN = 3'; } \
  | check 'disputes' '^  this settles the dispute over x[0-9]+$'

{ for_each 'a: zN = external(xN, yN)'; echo 'a: status'; } \
  | check 'requests' '^  record z[0-9]+ from x[0-9]+, y[0-9]+$'

for_each 'a: zN = external(yN)\na: record zN = 5\na: record zN = 6' \
  | check 'corrections' ' = 6, current$'

{ for_each 'b: zN = external(xN)\nb: xN = 1\nb: record zN = 5\na: zN = external(xN)\na: record zN = 6'
  printf 'sync\na: status\n'
} | check 'disputed records' '^  settle z[0-9]+: 5 \(by b\) or 6 \(by a\)$'

# One figure with a record for each of as many speeds. Its first speed has the id a451b814.
{ printf 'a: V = 14\na: RT = external(V)\n'; for_each 'a: V = N.5\na: record RT = N'
  printf 'a: record RT = 1 using V a451b814\ncrash a\nrestart a\na: status\n'
} | check 'a long series of tests' '^  RT = [0-9]+, current$'

# Each speed has noise, and the last report names the first by its id from before the rounding.
{ printf 'a: V = 15 * 0.5144\na: RT = external(V)\n'
  for_each 'a: V = N.1 * 0.5144\na: record RT = N * 9.81\na: record RT = N * 981 / 100'
  printf 'a: record RT = 1 using V f633ff1c\n'
} | check 'rounded numbers' '^  unchanged$'
