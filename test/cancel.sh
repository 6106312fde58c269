#!/bin/sh
# Calls off large drains, and thousands of them, in the built program. Each run here is about a second
# of work.
set -eu

# Runs the program, and looks for the line $1 in its report.
try() {
  expected=$1
  shift
  timeout 60 "$PROGRAM" "$@" > out
  grep -qx -- "$expected" out || { echo "expected '$expected' in: $(head out)"; exit 1; }
}

# Most of 12,500 moves are dropped, by a coordinator that was restored. The count was recorded.
try 'Moves: 1658 planned, 0 unplanned' --calm --validators 50000 --rounds 34 --notice 30 \
  --lanes 1000 --cancel 0@5 --restore coordinator@5

# One host is drained 2,000 times, and each drain is called off a round later. It's never off, and
# its validators leave a few at a time, each by a free gap.
options=$(awk 'BEGIN { for (r = 0; r < 4000; r += 2) print "--drain 0@" r, "--cancel 0@" r + 1 }')
try 'Missed duties: 0 of 1640000, .*' --calm --validators 400 --rounds 4100 --notice 60 --lanes 100 \
  $options
