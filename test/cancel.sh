#!/bin/sh
# Calls off large drains, and thousands of them, in the built program. Each run here is about a second
# of work.
set -eu
. "$(dirname "$0")/helpers.sh"

# Most of 12,500 moves are dropped, by a coordinator that was restored. The count was recorded.
expect_line 'Moves: 1658 planned, 0 unplanned' --calm --validators 50000 --rounds 34 --notice 30 \
  --lanes 1000 --cancel 0@5 --restore coordinator@5

# One host is drained 2,000 times, and each drain is called off a round later. It's never off, and
# its validators leave a few at a time, each by a free gap.
expect_line 'Missed duties: 0 of 1640000, .*' --calm --validators 400 --rounds 4100 --notice 60 \
  --lanes 100 $(each 2000 '"--drain 0@" 2 * i, "--cancel 0@" 2 * i + 1')
