#!/bin/sh
# Runs large fleets through the built program, and fleets that wait a long time for room. Each run
# here is about a second of work.
set -eu
. "$(dirname "$0")/helpers.sh"

# 10,000 validators with all their duties given, the last round first. Half are on the first host,
# and the others have room for 4,500 of those.
awk 'BEGIN {
  print "host old"
  for (h = 0; h < 10; h++) print "host new" h, 950
  for (v = 0; v < 10000; v++) print "validator v" v, (v < 5000 ? "old" : "new" v % 10)
  for (r = 40; r >= 1; r--)
    for (v = 0; v < 10000; v++) print "duty v" v, r ":" (v + r * r) % 8, 1000000000 - v * r
}' > fleet.txt
expect_line '  old  *-  *5000  *500' --fleet fleet.txt --calm --lanes 2000
expect_line 'Fleet: 400000 of 400000 duties given' --fleet fleet.txt --lanes 2000 \
  --restore coordinator@7 --crashes 10

# A long notice with no room anywhere.
printf 'host a\nhost b 0\nvalidator v a\n' > fleet.txt
expect_line 'Moves: 0 planned, 0 unplanned' --fleet fleet.txt --calm --rounds 100000 \
  --notice 100000 --drain a@0

# A thousand hosts that are all waiting for room.
full_fleet > fleet.txt
expect_line 'Missed deadlines: 1000' --fleet fleet.txt --calm --rounds 10 --notice 10 \
  $(each 1000 '"--drain h" i "@0"')
