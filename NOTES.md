# Notes

## Open questions about the spec

- **Does a host know that it was restored from a backup?** We assume that it doesn't, so every
  restart is treated as one that may be. A plain crash that spans a turn costs votes too.
- **When does an uncertain history stop being uncertain?** We say: for a vote whose whole span comes
  after the last round that the host can't account for. Otherwise one lost disk would silence a
  validator forever.
- **Who decides where a validator runs?** A host with an old backup can't, so we added a coordinator
  node. It crashes, is restored and loses messages like the hosts.
- **Which gaps are "available"?** Those that start after the current slot and the turns already
  promised to the old host, end by the maintenance deadline, and have a transfer lane free throughout.
- **What if no gap is available?** The deadline wins. The validator moves without its history, and
  abstains as any uncertain validator does.

## Rules that must always hold

1. None of my validators ever casts two different votes for one ending round.
2. None of my validators ever casts a vote that strictly surrounds, or lies inside, an earlier one.
3. A host that isn't sure what my validator did in the rounds of a vote doesn't cast it.
4. A planned move takes the available gap that costs me the least reward.
5. When nothing goes wrong and another host is in service, the machine is empty by its deadline, and
   a planned move costs me only the duties in its gap.
6. The report accounts for every duty, and the same options always give the same report.

## Other rules

- Each validator has one duty a round from round 1, in a random slot. It's worth 1 to 9, and one in
  ten is worth 20 times that.
- A vote usually starts two rounds before it ends. A stall holds the start back for 1 to 6 rounds.
- A fork asks a host for a vote that starts too early, or for a second vote for a rival block.
- A host's first answer in a turn is final, even if it's a refusal.
- Validators are planned in order of number, so a later one gets the best gap that's left.
- A validator goes to the host with the fewest, among those with no maintenance from now to the
  deadline. If there's none, it waits, and misses its duties while its host is off.
- If a host's maintenances overlap, its moves keep to the earliest deadline of those not yet over.
- Validators don't move back after maintenance, and don't leave a host because it crashed.
- A coordinator restored from a backup uses that backup's placements, which can cause unplanned moves.
- Each turn that passes while the coordinator is down costs that validator a later turn, after which
  its history is uncertain.
- A move is reported once the coordinator permits the new host, even if that host never hears of it.
  It counts as planned only if the old host had no turn from the start of its gap on.
- A duty that's missed by a refusal counts both as a missed duty and as a refused vote. A host with no
  permit, or one that's sitting out a gap, isn't counted as refusing.
- A random crash lasts 1 to 16 slots. Each node is backed up at the start, and then every four rounds
  if it's running. A restore uses any of that node's last three backups.
- Messages to a host that's down are dropped, but only those that the network loses count as lost.
- Every `--drain`'s deadline has to fall within the run, including the default one's, in round 12.
- Counts stop at a billion, to rule out overflow. Delays and duplicates stop at 90 percent.
