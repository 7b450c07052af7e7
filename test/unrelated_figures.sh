#!/bin/sh
# Work on one figure mustn't take longer because the notebook has many that are unrelated to it. So
# this does each kind of work to each of 100,000 unrelated pairs of figures. Every run takes a few
# seconds, but would take minutes if each command visited the whole notebook.
set -eu
. "$(dirname "$0")/helpers.sh"
count=100000

{ echo 'laptops a b'; for_each 'a: x& = 1\na: y& = 2 * x&\na: calc y&'; } > start

{ for_each 'a: x& = 2'; echo 'a: status'; } | run 'new inputs'
expect_count $count '^    [0-9]+\. y[0-9]+$'

{ for_each 'a: y& = 3 * x&'; echo 'a: recalc'; } | run 'new formulas'
expect_count $count ' = 3, current$'

for_each 'a: x& = 2\na: calc y&\na: history y&' | run 'histories'
expect_count $count ' stale +by a +2 from '

{ for_each 'a: x& = 2'; printf 'crash a\nrestart a\na: status\n'; } | run 'a restart'
expect_count $count ' stale +a change to x[0-9]+$'

{ for_each 'b: x& = 2'; echo sync; for_each 'b: x& = 3'; } | run 'disputes'
expect_count $count '^  this settles the dispute over x[0-9]+$'

{ for_each 'a: z& = external(x&, y&)'; echo 'a: status'; } | run 'requests'
expect_count $count '^  record z[0-9]+ from x[0-9]+, y[0-9]+$'

for_each 'a: z& = external(y&)\na: record z& = 5\na: record z& = 6' | run 'corrections'
expect_count $count ' = 6, current$'

{ for_each 'b: z& = external(x&)\nb: x& = 1\nb: record z& = 5\na: z& = external(x&)\na: record z& = 6'
  printf 'sync\na: status\n'
} | run 'disputed records'
expect_count $count '^  settle z[0-9]+: 5 \(by b\) or 6 \(by a\)$'

# One figure with a record for each of as many speeds. Its first speed has the id a451b814.
{ printf 'a: V = 14\na: RT = external(V)\n'; for_each 'a: V = &.5\na: record RT = &'
  printf 'a: record RT = 1 using V a451b814\ncrash a\nrestart a\na: status\n'
} | run 'a long series of tests'
expect_count $count '^  RT = [0-9]+, current$'

# Each speed has noise, and the last report names the first by its id from before the rounding.
{ printf 'a: V = 15 * 0.5144\na: RT = external(V)\n'
  for_each 'a: V = &.1 * 0.5144\na: record RT = & * 9.81\na: record RT = & * 981 / 100'
  printf 'a: record RT = 1 using V f633ff1c\n'
} | run 'rounded numbers'
expect_count $count '^  unchanged$'
