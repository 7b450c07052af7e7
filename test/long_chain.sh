#!/bin/sh
# Runs a chain of 2,000 figures through ten changes of speed, on five laptops and a faulty network.
set -eu
. "$(dirname "$0")/helpers.sh"
count=10

awk 'BEGIN {
  print "laptops a b c d e"
  print "network loss 30% duplicates 10% crashes 5%"
  print "a: f0 = speed"
  for (i = 1; i < 2000; i++) print "a: f" i " = f" i - 1 " + speed"
}' > start

{ for_each 'a: speed = &\na: recalc'
  printf 'sync\nb: speed = 11\nb: calc f1999\nsync\nc: status\n'
  printf 'd: recalc\ne: recalc\nsync\na: status\n'
} | run 'a long chain'
expect_count 1999 ' stale +a change to speed$'
expect_count 1 '^  f1999 +20001 +mixed '
expect_count 1 '^    2000\. f1999$'
expect_count 2000 '^  f[0-9]+ +[0-9]+ +current$'
expect_count 1 '^  f1999 +22000 +current$'
