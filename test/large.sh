#!/bin/sh
# Runs two million duties through the built program, with heavy faults and rolling maintenance.
set -eu

"$PROGRAM" --validators 10000 --hosts 20 --rounds 200 --lanes 200 \
  --drain 0@4 --drain 1@8 --drain 2@50 --drain 0@100 \
  --loss 30 --crashes 5 --restores 80 --forks 10 > out

missed=$(sed -n 's/^Missed duties: \([0-9]*\) of 2000000,.*/\1/p' out)
votes=$(sed -n 's/^Audit: no conflicts among \([0-9,]*\) votes$/\1/p' out | tr -d ,)
test $((missed + votes)) -eq 2000000
test "$votes" -gt 1000000
