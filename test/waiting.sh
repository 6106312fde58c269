#!/bin/sh
# Maintenance mustn't stall a run, however long it's announced for, however many hosts it takes, and
# whether or not any host is left. Each run here is about a second of work.
set -eu
. "$(dirname "$0")/helpers.sh"

seconds_allowed=30

# Drains the first $1 of $2 hosts from round 0 to the last.
drain_throughout() {
  drained=$1 hosts=$2 validators=$3 rounds=$4
  echo "$drained of $hosts hosts drained for $rounds rounds"
  expect_line "Missed duties: [0-9]* of $((validators * rounds)),.*" --calm --hosts "$hosts" \
    --validators "$validators" --rounds "$rounds" --notice "$rounds" \
    $(each "$drained" '"--drain " i "@0"')
}

for drained in 1 2 4; do drain_throughout "$drained" 4 4 100000; done
for drained in 1 1000 2000; do drain_throughout "$drained" 2000 2000 10; done
