#!/bin/sh
# Maintenance mustn't stall a run, however long it's announced for, however many hosts it takes, and
# whether or not any host is left. Each run here is about a second of work.
set -eu

failed=0

# Drains the first $1 of $2 hosts from round 0 to the last.
try() {
  drained=$1 hosts=$2 validators=$3 rounds=$4
  drains=$(seq -f '--drain %.0f@0' 0 $((drained - 1)))
  if ! timeout 30 "$PROGRAM" --calm --hosts "$hosts" --validators "$validators" \
      --rounds "$rounds" --notice "$rounds" $drains > out \
      || ! grep -q "^Missed duties: [0-9]* of $((validators * rounds))," out; then
    echo "no report in time with $drained of $hosts hosts drained for $rounds rounds"
    failed=1
  fi
}

for drained in 1 2 4; do try "$drained" 4 4 100000; done
for drained in 1 1000 2000; do try "$drained" 2000 2000 10; done
exit "$failed"
