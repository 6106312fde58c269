# Reviews

## 2027-01-09, at 812236c

One bug, and it's of speed. No wrong answer, conflicting vote or panic was found.

### Bug: a run takes minutes when thousands of drained hosts have nowhere to send validators

    tmp/main --calm --hosts 2000 --validators 2000 --rounds 3000 --notice 3000 \
      $(seq -f '--drain %.0f@0' 0 1999)

- **Right:** about 4 seconds. That's what the same run takes with `--hosts 2001`, where all 2,000
  validators move, or with one drain. README.md says that a run stays quick "with a long notice or
  thousands of drains, even with no host or no room to spare".
- **Seen:** 138 seconds, for a run that moves nobody. The report is right. With rounds and notice of
  1,000 it took 48 seconds, and with 100 it took 5.
- A lack of room does it too. With a fleet of 2,000 full hosts of 5 validators each, and
  `--calm --rounds 220 --notice 200`, draining 1,000 of them at round 4 took 12 seconds, and draining
  one took 3.

### For the owner to decide

README.md or NOTES.md allows each of these, so none counts as a bug. Each was tried, and can cost a user.

1. **A restore can bring back validators that had left, or undo a cancel,** if no host is heard in
   time. Add `--restore coordinator@9 --crash 0@9 --crash 0@10 --crash 1@9 --crash 1@10` to:
   - `--calm --hosts 2 --validators 4 --cancel 0@8`. Validators 0 and 2 have left by round 7, and go
     back to host 0 in round 12 without their histories. The ticket says that they don't come back.
   - `--calm --hosts 2 --validators 2 --seed 3 --drain 0@3 --cancel 0@5`. The move that was dropped
     in round 5 is made in round 12, unplanned.

   It's rare by chance. With the default faults, no validator went back in 5,000 seeds, with two
   hosts or with four.
2. **A cancel can't stop unplanned moves, and they're decided as soon as the drain begins.**
   `--calm --validators 100 --cancel 0@5` calls the drain off seven rounds before its deadline. Yet
   15 validators move without their histories, and lose 30 duties. The ticket asks that they go ahead,
   but had they waited until nearer the deadline, the cancel would have saved them all.
3. **A coordinator that's down at a cancel finishes moves that could have been dropped.**
   `--calm --cancel 0@6` makes three moves, and with `--crash coordinator@6` it makes four. This is the
   open question in NOTES.md.
4. **A host counts as emptied once the permits name another, even if no host ever hears.**
   `--loss 100` reports "6 planned" and "Missed deadlines: 0", though no history arrived.
5. **A host isn't emptied onto one whose own drain begins before the first's deadline.** In
   `--calm --hosts 2 --validators 4 --drain 0@4 --drain 1@11`, host 0's validators miss every duty while
   it's off, though host 1 runs all that time. Both deadlines are missed.
6. **A cheap gap doesn't give way.** `--calm --validators 32 --seed 8` moves a validator without its
   history, though NOTES.md says that all eight would fit.

### What was tried

- 40,000 random fleets with capacities, given duties, overlapping drains and cancels: calm, with the
  coordinator crashed or restored, and with heavy faults. A separate script checked each trace against
  its report: conflicts, each duty counted once, who voted against the Moves table, gaps' prices, lanes,
  what a calm move costs, which hosts were switched off, and rules 5, 8 and 13 of NOTES.md. All held.
- 40,000 small, nearly full fleets, most with a cancel, in calm runs. No host cast more votes in a round
  than its capacity, or ended above it. Nor did a short search with forgotten moves get "at end" above
  a capacity, which README.md allows.
- `--cancel` in bad forms, and at each edge of a drain. Counts at their limits.
- Fleet files that were empty, cut short, in CRLF, behind a link or a pipe, or the program's own
  report. Names that look like keywords or numbers, repeated lines, and numbers that are too large.
- Size: a million validators for 14 rounds with a cancel (30 s), 100,000 hosts (25 s), 200,000 rounds
  (4 s), and 400,000 given duties (under a second).

## 2027-01-09, at 4eff6a2

A second review of the same code, looking where the first didn't. Two bugs, both wrong reports when
one drain closely follows another. No conflicting vote or panic was found.

### Bug 1: a later drain turns a planned move into an unplanned one, and a met deadline into a missed one

    tmp/main --calm --hosts 3 --validators 1 --seed 12 --drain 0@4 --drain 1@12 \
      --crash coordinator@9 --crash coordinator@10 --crash coordinator@11

- **Right:** the move from host 0 to host 1 is planned, with the gap 10:1-11:2 and its history
  arriving at 10:2, and no deadline is missed. That's the report without `--drain 1@12`, and the two
  traces are the same through round 16. Host 0's last turn is at 10:0, before the gap, and host 1 gets
  the history at 10:2. README.md says that an unplanned move has "no gap and no history", and rule 7
  of NOTES.md lists only hosts that still had a validator.
- **Seen:** the row says `unplanned`, with `-` for its history, and Missed deadlines lists host 0 at
  12:0 with one validator left. The deadline does agree with the table, as proved, but the table is wrong.
- Of seeds 1 to 199, 12 get that missed deadline. One plain crash can be enough, as in
  `--calm --hosts 3 --validators 1 --notice 3 --seed 194 --drain 0@4 --drain 1@7 --crash coordinator@5`.
  There the trace has the history going from host 0 to 1 and from 1 to 2, in two gaps. The report has
  one unplanned move from 0 to 2, and a missed deadline.

### Bug 2: with no faults, a validator loses a duty to a move that the report doesn't have

    tmp/main --calm --hosts 2 --validators 1 --notice 2 --downtime 0 --seed 3 \
      --drain 1@1 --drain 0@2 --drain 1@4

- **Right:** a validator that never leaves host 0 isn't stopped for a move. Or else, if it does move
  away and back, Moves has those rows. The spec says that the command reports moves, and NOTES.md that
  one is reported once the coordinator permits the new host.
- **Seen:** "Moves: 0 planned, 0 unplanned", and yet one duty is missed as "stopped for a move". Host 0
  casts every vote. The trace has `4:2 host 0 gets validator 0's history from host 1`, though it never
  says that the validator belongs to host 1.
- It's rare: 6 of 20,000 random calm runs with close drains. With more hosts, such a pair of moves
  shows as one unplanned row. The default faults do that to validator 0 in
  `--seed 1416 --notice 3 --drain 0@4 --drain 1@7`.

### For the owner to decide

None of these counts as a bug, but each can mislead a user.

1. **High `--crashes` rates give a lower chance than the help says.** It says "percent chance each
   round that a running node crashes". Over 20,000 rounds, a host that began a round running crashed
   in 1.9% of them at 2, in 40% at 50, and in 66% at 100. It's really crashes per 100 rounds of running.
2. **"Messages lost" counts lost copies of messages that had arrived.** With
   `--crashes 0 --delays 0 --rounds 2000`, it's 6,789 at `--duplicates 0` and 36,866 at 90, with the
   same `--loss`.
3. **`--calm` silently overrides a rate that's given with it.** `--calm --loss 40` loses nothing, so it
   isn't a way to try one fault alone.
4. **Thousands of drains slow a long run, even one at a time.** `--calm --rounds 200000` takes 3
   seconds, and 32 with a drain every 22 rounds, 9,000 in all. README.md says that such runs stay quick.

### What was tried

- 20,000 random schedules of up to six back-to-back or overlapping drains, with cancels, short notices
  and gaps of 1 to 25 slots. Each was compared with itself after one change. Duplicates alone changed
  nothing. Where the calm run had only planned moves and met its deadlines, nor did stalls, and forks
  left no history uncertain. A host's crash or restore changed no move, and cost nothing to validators
  that it never had. Everyone voted again after up to four crashes and restores, and nobody voted in a
  reported gap. Checking each "stopped for a move" against the table led to both bugs.
- The same run with and without a later drain, with the coordinator down in between.
- 10,000 validators with loss, crashes, delays and duplicates at their limits, with `--trace`, and with
  a billion lanes, move slots and rounds of downtime (under 5 s each). 5,000 of 10,000 hosts drained
  at once (13 s). 500 of 1,000 hosts retired one by one over 20 million duties (about a minute, and 3 GB).
- Repeated and oddly written options, odd paths for `--fleet`, names of 100,000 characters, and an
  output that's full or closed.
