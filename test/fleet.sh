#!/bin/sh
# Runs large fleets through the built program, and fleets that wait a long time for room. Each run
# here is about a second of work.
set -eu

# Runs the fleet in fleet.txt, and looks for the line $1 in its report.
try() {
  expected=$1
  shift
  timeout 60 "$PROGRAM" --fleet fleet.txt "$@" > out
  grep -qx -- "$expected" out || { echo "expected '$expected' in: $(head out)"; exit 1; }
}

# 10,000 validators with all their duties given, the last round first. Half are on the first host,
# and the others have room for 4,500 of those.
awk 'BEGIN {
  print "host old"
  for (h = 0; h < 10; h++) print "host new" h, 950
  for (v = 0; v < 10000; v++) print "validator v" v, (v < 5000 ? "old" : "new" v % 10)
  for (r = 40; r >= 1; r--)
    for (v = 0; v < 10000; v++) print "duty v" v, r ":" (v + r * r) % 8, 1000000000 - v * r
}' > fleet.txt
try '  old  *-  *5000  *500' --calm --lanes 2000
try 'Fleet: 400000 of 400000 duties given' --lanes 2000 --restore coordinator@7 --crashes 10

# A long notice with no room anywhere.
printf 'host a\nhost b 0\nvalidator v a\n' > fleet.txt
try 'Moves: 0 planned, 0 unplanned' --calm --rounds 100000 --notice 100000 --drain a@0

# A thousand hosts that are all waiting for room.
awk 'BEGIN {
  for (h = 0; h < 2000; h++) print "host h" h, 5
  for (v = 0; v < 10000; v++) print "validator v" v, "h" v % 2000
}' > fleet.txt
try 'Missed deadlines: 1000' --calm --rounds 10 --notice 10 $(seq -f '--drain h%.0f@0' 0 999)
