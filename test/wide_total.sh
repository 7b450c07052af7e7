#!/bin/sh
# A notebook that's wide and shallow: 50,000 weights, their total, and each one's share of that.
# Every run takes a few seconds, but would take minutes if each share went through the whole total.
set -eu
. "$(dirname "$0")/helpers.sh"
count=50000

# Prints a formula that adds up the figures with this letter.
sum_of() { seq $count | sed "s/^/$1/" | paste -sd+; }

{ printf 'laptops a b\na: V = 15 * 0.5144\na: RT = external(V)\n'
  for_each 'a: w& = &\na: s& = w& / total'
  echo "a: total = $(sum_of w)"
} > start

printf 'a: recalc\na: record RT = 671 using V f633ff1c\n' | run 'an old id'
expect_count 1 '^  RT = 671, current$'

printf 'a: recalc\na: w1 = 7\na: status\n' | run 'one weight'
expect_count $((count + 1)) ' stale +a change to w1$'

{ seq $count | awk '{ printf "%s", ($1 % 100 == 1 ? "\na: g" ++groups " = " : " + ") "w" $1 }'
  printf '\na: total = %s\n' "$(seq $((count / 100)) | sed 's/^/g/' | paste -sd+)"
  printf 'a: recalc\na: w1 = 7\na: status\n'
} | run 'groups of 100'
expect_count $((count + 2)) ' stale +a change to w1$'

{ echo 'a: recalc'; for_each 'a: w& = &.5'; echo 'a: status'; } | run 'every weight'
expect_count $((count + 1)) " stale +a change to w1, w10, w100 and $((count - 3)) more\$"

# On this laptop the shares have never been current.
printf 'b: w1 = 7\na: recalc\nsync\nb: status\n' | run 'a dispute'
expect_count $((count + 1)) ' stale +a dispute over w1$'

# Each result reaches two totals by separate paths, and has a change of its own beneath it too.
{ for_each 'a: x& = 1\na: y& = 1\na: t& = x& / span\na: p& = s& * t&'
  echo "a: span = $(sum_of y)"
  printf 'a: recalc\na: w1 = 7\na: y1 = 7\n'; for_each 'a: x& = 2'; echo 'a: status'
} | run 'two totals'
expect_count $count '^  p[0-9]+ .* stale +a change to w1, x[0-9]+, y1$'
