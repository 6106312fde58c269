# Reviews

## 2027-01-09, at 812236c

One bug, and it's of speed. No wrong answer, conflicting vote or panic was found.

### Bug: a run takes minutes when thousands of drained hosts have nowhere to send validators

    tmp/main --calm --hosts 2000 --validators 2000 --rounds 3000 --notice 3000 \
      $(seq -f '--drain %.0f@0' 0 1999)

- **Right:** about 4 seconds. That's what the same run takes with `--hosts 2001`, where all 2,000
  validators move, or with one drain. README.md says that a run stays quick "with a long notice or
  thousands of drains, even with no host or no room to spare".
- **Seen:** 138 seconds, for a run that moves nobody. The report is right. With rounds and notice of
  1,000 it took 48 seconds, and with 100 it took 5.
- A lack of room does it too. With a fleet of 2,000 full hosts of 5 validators each, and
  `--calm --rounds 220 --notice 200`, draining 1,000 of them at round 4 took 12 seconds, and draining
  one took 3.

### For the owner to decide

README.md or NOTES.md allows each of these, so none counts as a bug. Each was tried, and can cost a user.

1. **A restore can bring back validators that had left, or undo a cancel,** if no host is heard in
   time. Add `--restore coordinator@9 --crash 0@9 --crash 0@10 --crash 1@9 --crash 1@10` to:
   - `--calm --hosts 2 --validators 4 --cancel 0@8`. Validators 0 and 2 have left by round 7, and go
     back to host 0 in round 12 without their histories. The ticket says that they don't come back.
   - `--calm --hosts 2 --validators 2 --seed 3 --drain 0@3 --cancel 0@5`. The move that was dropped
     in round 5 is made in round 12, unplanned.

   It's rare by chance. With the default faults, no validator went back in 5,000 seeds, with two
   hosts or with four.
2. **A cancel can't stop unplanned moves, and they're decided as soon as the drain begins.**
   `--calm --validators 100 --cancel 0@5` calls the drain off seven rounds before its deadline. Yet
   15 validators move without their histories, and lose 30 duties. The ticket asks that they go ahead,
   but had they waited until nearer the deadline, the cancel would have saved them all.
3. **A coordinator that's down at a cancel finishes moves that could have been dropped.**
   `--calm --cancel 0@6` makes three moves, and with `--crash coordinator@6` it makes four. This is the
   open question in NOTES.md.
4. **A host counts as emptied once the permits name another, even if no host ever hears.**
   `--loss 100` reports "6 planned" and "Missed deadlines: 0", though no history arrived.
5. **A host isn't emptied onto one whose own drain begins before the first's deadline.** In
   `--calm --hosts 2 --validators 4 --drain 0@4 --drain 1@11`, host 0's validators miss every duty while
   it's off, though host 1 runs all that time. Both deadlines are missed.
6. **A cheap gap doesn't give way.** `--calm --validators 32 --seed 8` moves a validator without its
   history, though NOTES.md says that all eight would fit.

### What was tried

- 40,000 random fleets with capacities, given duties, overlapping drains and cancels: calm, with the
  coordinator crashed or restored, and with heavy faults. A separate script checked each trace against
  its report: conflicts, each duty counted once, who voted against the Moves table, gaps' prices, lanes,
  what a calm move costs, which hosts were switched off, and rules 5, 8 and 13 of NOTES.md. All held.
- 40,000 small, nearly full fleets, most with a cancel, in calm runs. No host cast more votes in a round
  than its capacity, or ended above it. Nor did a short search with forgotten moves get "at end" above
  a capacity, which README.md allows.
- `--cancel` in bad forms, and at each edge of a drain. Counts at their limits.
- Fleet files that were empty, cut short, in CRLF, behind a link or a pipe, or the program's own
  report. Names that look like keywords or numbers, repeated lines, and numbers that are too large.
- Size: a million validators for 14 rounds with a cancel (30 s), 100,000 hosts (25 s), 200,000 rounds
  (4 s), and 400,000 given duties (under a second).
