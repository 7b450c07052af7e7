#!/bin/sh
# Changes each of 100,000 inputs once. That takes about a second, unless each change visits the
# whole notebook.
set -eu

awk 'BEGIN {
  print "laptops a"
  for (i = 0; i < 100000; i++) print "a: x" i " = 1\na: y" i " = 2 * x" i "\na: calc y" i
  for (i = 0; i < 100000; i++) print "a: x" i " = 2"
}' > script
(ulimit -t 20; "$PROGRAM" script > out) || { echo "it failed, or took over 20 s of CPU"; exit 1; }
