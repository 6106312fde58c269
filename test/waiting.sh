#!/bin/sh
# Two validators have nowhere to go for 150,000 rounds. That's under a second of work.
set -eu

timeout 20 "$PROGRAM" --calm --hosts 2 --validators 2 --rounds 150000 --notice 150000 \
  --drain 0@0 --drain 1@0 > out
grep -q '^Missed duties: 2 of 300000,' out
