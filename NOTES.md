# Notes

## Rules that must always hold

1. None of my validators ever casts two different votes for one ending round.
2. None of my validators ever casts a vote that strictly surrounds, or lies inside, an earlier one.
3. A host that isn't sure what my validator did in the rounds of a vote doesn't cast it.
4. A planned move takes the available gap that costs me the least reward, by my own calendar where
   I've given one.
5. When nothing goes wrong, and hosts with no maintenance from the drain's start to its deadline have
   room for its validators, the machine is empty by then, unless I call the drain off. A planned move
   costs me only the duties in its gap.
6. The report accounts for every duty, and the same options always give the same report.
7. Every host that still had a validator at its deadline is listed, and no other. A drain that's
   called off has no deadline.
8. In a calm run with no other crash or restore, restoring the coordinator gives the same report as
   its plain crash, apart from the Faults line, if each validator's latest host is running when it
   restarts, or comes back in that very slot. The one exception is when every host was off for the
   whole crash, as in `--calm --hosts 2 --drain 0@4 --drain 1@4 --restore coordinator@17`. Only the
   lost disk then had the last permits, and they aren't granted again. The moves, the votes and the
   missed duties are the same, but some of those duties are put down to "no permit", where the crash
   has a vote refused for "uncertain history".
9. Nothing that the coordinator hears, however old, leads to a conflicting vote, or makes it give up
   a newer move for an older one.
10. A host that's down never holds up the other hosts' permits.
11. The coordinator's plan never gives a host more validators than its capacity, whatever crashes, is
    restored or is lost.
12. A fleet that spells out the numbered hosts and validators, with no capacities or duties, gives the
    same report and trace as they do, apart from the Fleet section.
13. Until a cancel's round, the run goes event for event as it would without that cancel.
14. A drain that's called off never switches its host off.
15. When nothing goes wrong, a dropped move costs its validator no duty.
16. Unless a restore forgets moves, every duty that's "stopped for a move" falls in the gap of one of
    that validator's rows.
17. Each of a validator's rows leaves the host where it started, or where its row before ended.

## Other rules

- A calm run is one with every percentage at 0. `--calm` only sets those that aren't given, so with
  `--calm --crashes 10` no random crash ends in a restore.
- No node knows whether it was restored from a backup, so every restart is treated as one that may
  be. A plain crash that spans a turn costs votes too, and `--calm --crash coordinator@20` costs
  every validator three or more.
- An uncertain history is certain again for a vote whose whole span comes after the last round that
  the host can't account for. Until then the host abstains, even from a vote that spans two rounds
  and so can't surround another.
- A coordinator node decides where each validator runs. It crashes, is restored and loses messages
  like the hosts.
- A gap is available if it starts after the current slot and the turns already promised to the old
  host, ends by the maintenance deadline, and has a transfer lane free throughout.
- If no gap is available, the deadline wins. The validator moves without its history, and abstains as
  any uncertain validator does. It moves even if its host will be back before it can leave.
- A cheap gap doesn't give way so that every validator gets one. `--calm --validators 32 --seed 8`
  has an unplanned move, though all eight would fit.
- A validator goes to the host with the fewest, among those that have room and no maintenance from
  now to the deadline. If there's none, it waits, takes no lane, and misses its duties while its host
  is off. So `--calm --hosts 2 --drain 0@4 --drain 1@11` doesn't empty host 0, though host 1 runs all
  the while that it's off.
- A capacity limits the plan. The Moves table follows the permits, which lag behind it, so "at end"
  can be above a capacity if the run ends, or a restore forgets moves, before the two agree.
- Each validator has one duty a round from round 1, in a random slot. It's worth 1 to 9, and one in
  ten is worth 20 times that. A duty in the fleet file replaces just that one.
- A vote usually starts two rounds before it ends. A stall holds the start back for 1 to 6 rounds.
- A fork asks a host for a vote that starts too early, or for a second vote for a rival block.
- A host's first answer in a turn is final, even if it's a refusal. A rival block is then refused as
  a second vote, though the first wasn't cast.
- A host's validators are planned in order of number, or of the fleet file, so a later one gets the
  best gap and the room that are left.
- When hosts are emptied at once and room is short, they get it in the order of their `--drain`
  options, even if a later one's deadline is sooner.
- If a host's maintenances overlap, its moves keep to the earliest deadline of those not yet over.
- A move is "under way", so that `--cancel` lets it finish, once its gap has started or a duty from
  then on may have a permit. A coordinator that has restarted counts every turn that it may have
  promised, so it can finish a move that had no permit.
- A cancel that fits only drains which an earlier one calls off is accepted, does nothing, and has no
  line in the trace.
- A cancel doesn't bring back a host that another drain has switched off, and validators go on leaving
  for that one.
- A dropped move's history isn't sent, unless its old host hasn't heard of the drop when the gap
  starts. A later drain may plan the very same move again.
- Validators don't move back after maintenance, and don't leave a host because it crashed.
- Each turn that passes while the coordinator is down, or in the slot before, costs that validator a
  later turn, after which its history is uncertain. If it's down from the start, rounds 1 and 2 get
  no permits.
- A coordinator that crashes again within its wait for the hosts starts that wait afresh.
- A move is reported once the coordinator grants its permit, even if no host ever hears of it. If a
  restore forgets it before then, it has no row, and if afterward, it keeps its row.
- A move that's planned afresh, after a restore forgot the first, has its own row. If the forgotten
  one had a row, an unplanned row then leads back to the old host, though no permit may have named it.
- A restore can bring back a move that was dropped or forgotten. It then counts as planned only if no
  duty from the start of its gap on has had a permit.
- A duty that's missed by a refusal counts both as a missed duty and as a refused vote. A host with no
  permit, or one that's sitting out a gap, isn't counted as refusing.
- In each slot, a running node crashes with a chance of `--crashes` in 800, and stays down for 1 to 16
  slots. Each node is backed up at the start, and then every four rounds if it's running. A restore
  uses any of that node's last three backups.
- Messages to a node that's down are dropped, but only those that the network loses count as lost.
- Every `--drain`'s deadline has to fall within the run, including the default one's, in round 12,
  and one that's called off.
- Counts stop at a billion, to rule out overflow. Delays and duplicates stop at 90 percent.
- In a fleet file, hosts and validators have separate names, so one of each may share a name. Names
  are compared exactly: `a` isn't `A`, and `07` isn't `7`.
- A number in a fleet file is just digits, and may have leading zeros. A comment may hold any bytes,
  but can't follow other words. A byte-order mark, or a CR with no LF after it, makes a bad line.
- A duty after the last round is still checked, so a second one for that round is refused.
