#!/bin/sh
# A notebook that's wide and shallow: 50,000 weights, their total, and each one's share of that.
# Every run takes a few seconds, but would take minutes if each share went through the whole total.
set -eu
count=50000

# Prints the commands once for each weight, with its number in place of &.
for_each() { seq $count | sed "s|.*|$1|"; }

# Prints a formula that adds up the figures with this letter.
sum_of() { seq $count | sed "s/^/$1/" | paste -sd+; }

{ printf 'laptops a b\na: V = 15 * 0.5144\na: RT = external(V)\n'
  for_each 'a: w& = &\na: s& = w& / total'
  echo "a: total = $(sum_of w)"
} > start

# Runs standard input after the start.
run() {
  name=$1
  cat start - > script
  (ulimit -t 30; "$PROGRAM" script > out) || { echo "$name: failed, or took 30 s of CPU"; exit 1; }
}

expect_count() {
  found=$(grep -cE -- "$2" out || true)
  [ "$found" = "$1" ] || { echo "expected $1 lines like '$2', but got $found"; exit 1; }
}

printf 'a: recalc\na: record RT = 671 using V f633ff1c\n' | run 'an old id'
expect_count 1 '^  RT = 671, current$'

printf 'a: recalc\na: w1 = 7\na: status\n' | run 'one weight'
expect_count $((count + 1)) ' stale +a change to w1$'
