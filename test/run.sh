#!/bin/sh
# Runs the example through the built program, $PROGRAM, from a file and from standard input.
set -eu
examples=$(dirname "$0")/../examples

"$PROGRAM" "$examples/shipyard.txt" > out
diff "$examples/shipyard.out" out

# Another seed changes what the network does, and none of the figures or labels.
grep -v 'caught up' out > expected
for seed in 2 3 4 5; do
  "$PROGRAM" --seed $seed < "$examples/shipyard.txt" > other
  if cmp -s out other; then echo "seed $seed changed nothing"; exit 1; fi
  grep -v 'caught up' other | diff expected -
done

code=0
printf 'laptops \377' | "$PROGRAM" 2> err || code=$?
[ $code = 2 ]
grep -q "isn't UTF-8" err
