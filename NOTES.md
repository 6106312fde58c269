# Notes

## Open questions about the spec

- **Does a host know that it was restored from a backup?** We assume that it doesn't, so every
  restart is treated as one that may be. A plain crash that spans a turn costs votes too.
- **When does an uncertain history stop being uncertain?** We say: for a vote whose whole span comes
  after the last round that the host can't account for. Otherwise one lost disk would silence a
  validator forever.
- **Who decides where a validator runs?** A host with an old backup can't, so we added a coordinator
  node. It crashes, is restored and loses messages like the hosts.
- **Which gaps are "available"?** Those that start after the turns already promised to the old host,
  end by the maintenance deadline, and have a transfer lane free throughout.
- **What if no gap is available?** The deadline wins. The validator moves without its history, and
  abstains as any uncertain validator does.

## Rules that must always hold

1. None of my validators ever casts two different votes for one ending round.
2. None of my validators ever casts a vote that strictly surrounds, or lies inside, an earlier one.
3. A host that isn't sure what my validator did in the rounds of a vote doesn't cast it.
4. A planned move takes the available gap that costs me the least reward.
5. When nothing goes wrong, the machine is empty by its deadline, and I miss only the planned duties.
6. The report accounts for every duty, and the same options always give the same report.
