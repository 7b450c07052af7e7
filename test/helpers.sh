# What the scripts on large notebooks share. Each sets $count, and writes its first commands to the
# file `start`.

# Prints the commands $count times, with 1, 2 and so on in place of &.
for_each() { seq "$count" | sed "s|.*|$1|"; }

# Runs the start and then standard input, and keeps the output. $1 names the run.
run() {
  echo "$1"
  cat start - > script
  (ulimit -t 30; "$PROGRAM" script > out) || { echo "failed, or took 30 s of CPU"; exit 1; }
}

# Expects the last run to have printed $1 lines like $2.
expect_count() {
  found=$(grep -cE -- "$2" out || true)
  [ "$found" = "$1" ] || { echo "expected $1 lines like '$2', but got $found"; exit 1; }
}
