#!/bin/sh
# Runs a chain of 2,000 figures through ten changes of speed, on five laptops and a faulty network.
set -eu

awk 'BEGIN {
  print "laptops a b c d e"
  print "network loss 30% duplicates 10% crashes 5%"
  print "a: f0 = speed"
  for (i = 1; i < 2000; i++) print "a: f" i " = f" i - 1 " + speed"
  for (speed = 1; speed <= 10; speed++) print "a: speed = " speed "\na: recalc"
  print "sync\nb: speed = 11\nb: calc f1999\nsync\nc: status\nd: recalc\ne: recalc\nsync\na: status"
}' > script
"$PROGRAM" script > out

expect_count() {
  count=$(grep -cE -- "$2" out || true)
  [ "$count" = "$1" ] || { echo "expected $1 lines like '$2', but got $count"; exit 1; }
}

expect_count 1999 ' stale +a change to speed$'
expect_count 1 '^  f1999 +20001 +mixed '
expect_count 1 '^    2000\. f1999$'
expect_count 2000 '^  f[0-9]+ +[0-9]+ +current$'
expect_count 1 '^  f1999 +22000 +current$'
