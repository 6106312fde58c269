# Notes

README.md explains the terms, and gives the rules that a user meets first.

## Rules that must always hold

1. None of my validators ever casts two different votes for one ending round, or a vote that strictly
   surrounds or lies inside an earlier one, however old the backups and messages that its nodes go by.
2. A host that isn't sure what my validator did in the rounds of a vote doesn't cast it.
3. A planned move takes the available gap that costs me the least reward, by my own calendar where
   I've given one.
4. When nothing goes wrong, and hosts with no maintenance from the drain's start to its deadline have
   room for its validators, the machine is empty by then, unless I call the drain off.
5. When nothing goes wrong, a planned move costs me only the duties in its gap, and a dropped move
   costs none.
6. The coordinator's plan never gives a host more validators than its capacity, whatever crashes, is
   restored or is lost.
7. Until a cancel's round, the run goes event for event as it would without that cancel. The drain
   that it calls off has no deadline, and never switches its host off.
8. Nothing that the coordinator hears, however old, makes it give up a newer move for an older one.
9. A host that's down never holds up the other hosts' permits.
10. In a calm run with no other crash or restore, restoring the coordinator gives the same report as
    its plain crash, apart from the Faults line, if each validator's latest host is running when it
    restarts, or comes back in that very slot. The one exception is when every host was off for the
    whole crash, as in `--calm --hosts 2 --drain 0@4 --drain 1@4 --restore coordinator@17`. Only the
    lost disk then had the last permits, and they aren't granted again. The moves, the votes and the
    missed duties are the same, but some of those duties are put down to "no permit", where the crash
    has a vote refused for "uncertain history".
11. The report accounts for every duty, and the same options always give the same report.
12. Every host that still had a validator at its deadline is listed, and no other.
13. Each of a validator's rows leaves the host where it started, or where its row before ended.
14. Unless a restore forgets moves, every duty that's "stopped for a move" falls in the gap of one of
    that validator's rows.
15. A fleet that spells out the numbered hosts and validators, with no capacities or duties, gives the
    same report and trace as they do, apart from the Fleet section.

## Other rules

### Duties and votes

- The seed puts each duty, from round 1 on, in a random slot. It's worth 1 to 9, and one in ten is
  worth 20 times that.
- A vote usually starts two rounds before it ends. A stall holds the start back for 1 to 6 rounds. A
  fork asks a host for a vote that starts too early, or for a second vote for a rival block.
- An uncertain history is certain again for a vote whose whole span comes after the last round that
  the host can't account for. Until then the host abstains, even from a vote that spans two rounds
  and so can't surround another.
- A host's first answer in a turn is final, even if it's a refusal. A rival block is then refused as
  a second vote, though the first wasn't cast.
- A duty that's missed by a refusal counts both as a missed duty and as a refused vote.

### Crashes and restores

- In each slot, a running node crashes with a chance of `--crashes` in 800, and stays down for 1 to 16
  slots. Each node is backed up at the start, and then every four rounds if it's running. A restore
  uses any of that node's last three backups.
- A host doesn't know whether it was restored either, so a plain crash that spans a turn leaves its
  history uncertain too.
- Each turn that passes while the coordinator is down, or in the slot before, costs that validator a
  later turn, after which its history is uncertain. So `--calm --crash coordinator@20` costs every
  validator three votes or more. If it's down from the start, rounds 1 and 2 get no permits.

### Drains and cancels

- A validator with no available gap moves even if its host will be back before it can leave.
- If a host's maintenances overlap, its moves keep to the earliest deadline of those not yet over.
- A cancel that fits only drains which an earlier one calls off is accepted, does nothing, and has no
  line in the trace.
- A dropped move's history is still sent if its old host hasn't heard of the drop when the gap starts.
  A later drain may plan the very same move again.

### The Moves table

- A move is reported once the coordinator grants its permit, even if no host ever hears of it. If a
  restore forgets it before then, it has no row, and if afterward, it keeps its row.
- A move that's planned afresh, after a restore forgot the first, has its own row. If the forgotten
  one had a row, an unplanned row then leads back to the old host, though no permit may have named it.
- A restore can bring back a move that was dropped or forgotten. It then counts as planned only if no
  duty from the start of its gap on has had a permit.

### Options and fleet files

- A drain that's called off still needs its deadline to fall within the run.
- Counts stop at a billion, to rule out overflow. Delays and duplicates stop at 90 percent.
- In a fleet file, hosts and validators have separate names, so one of each may share a name. Names
  are compared exactly: `a` isn't `A`, and `07` isn't `7`.
- A number in a fleet file is just digits, and may have leading zeros. A comment may hold any bytes,
  but can't follow other words. A byte-order mark, or a CR with no LF after it, makes a bad line.
- A duty after the last round is still checked, so a second one for that round is refused.
