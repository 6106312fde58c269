#!/bin/bash
# Thousands of drains mustn't slow a run down. Each run here may take twice the processor time of a
# quick twin that simulates as much, and no more.
set -eu
. "$(dirname "$0")/helpers.sh"

failed=0

# Prints the processor time, in milliseconds, of a calm run with these options.
milliseconds() {
  local TIMEFORMAT='%3U %3S'
  { time timeout 60 "$PROGRAM" --calm "$@" > out; } 2> times || return 1
  awk '{ printf "%d\n", 1000 * ($1 + $2) }' times
}

# Both runs have the options $2. The one on trial has $3 too, and its twin $4. A busy machine can
# slow either run, so a pair that's too far apart is timed again.
compare() {
  local name=$1 shared=$2 heavy=$3 light=${4-} slow quick
  for _ in 1 2 3; do
    quick=$(milliseconds $shared $light)
    slow=$(milliseconds $shared $heavy) || { slow='over 60000'; break; }
    if ((slow <= 2 * quick)); then
      echo "$name: $slow ms, and $quick ms for its twin"
      return
    fi
  done

  echo "TOO SLOW: $name: $slow ms, and $quick ms for its twin"
  failed=1
}

full_fleet > full.txt

compare 'no host to spare' \
  "--validators 2000 --rounds 500 --notice 500 $(each 2000 '"--drain " i "@0"')" \
  '--hosts 2000' '--hosts 2001'
compare 'no room to spare' '--fleet full.txt --rounds 110 --notice 100' \
  "$(each 1000 '"--drain h" i "@4"')" '--drain h0@4'
compare 'one drain after another' '--rounds 200000' "$(each 9000 '"--drain " i % 4 "@" 22 * i')"

# The same harm, from other shapes of maintenance, and from the other options that can be repeated.
compare 'drains that pile up with no room' '--fleet full.txt --rounds 110 --notice 50' \
  "$(each 2000 '"--drain h" i "@" i % 60')" '--drain h0@4'
compare 'drains that overlap, the last one first' '--hosts 5 --rounds 50000 --notice 20000' \
  "$(each 6000 '"--drain " i % 4 "@" 30000 - 5 * i')"
compare 'drains that are called off' '--rounds 50000' \
  "$(each 4000 '"--drain " i % 4 "@" 12 * i, "--cancel " i % 4 "@" 12 * i + 1')"
compare 'chosen crashes' '--rounds 50000' "$(each 9000 '"--crash " i % 4 "@" 5 * i')"

exit "$failed"
