# handover

Simulates an operator's hosts moving blockchain validators off a machine before its maintenance.
Each validator is stopped in the cheapest gap of its duty calendar, and its compact voting history
goes to its new host. Meanwhile nodes crash and come back from old backups, messages get lost, and
the chain asks for votes that would be penalized. The command reports the moves, missed deadlines,
missed duties and refused votes.

    stet build                               # writes tmp/main
    tmp/main --calm                          # empty host 0, with no faults
    tmp/main --seed 7 --loss 40 --crashes 5  # the same, with random faults
    tmp/main --calm --loss 40                # just the faults whose rates are given
    tmp/main --drain 0@2 --drain 1@18        # one host after another
    tmp/main --calm --cancel 0@8             # call the maintenance off halfway
    tmp/main --calm --restore 1@9 --trace    # one chosen fault, event by event
    tmp/main --fleet my.txt --drain old@4    # your own hosts, validators and duties
    tmp/main --help

`--calm` prints this. A time such as `5:3` is slot 3 of round 5, and a round has slots 0 to 7.

    Moves: 6 planned, 0 unplanned
      validator  from  to  first round        gap  gap's reward  history arrived
      4             0   2            6    5:3-6:4             0              5:4
      0             0   1            7    6:3-7:4             0              6:4
      8             0   3            7    6:6-7:7             1              6:7
      20            0   3            8    7:5-8:6             5              7:6
      12            0   1           10   9:4-10:5             1              9:5
      16            0   2           11  10:1-11:2             0             10:2

    Missed deadlines: 0

    Missed duties: 3 of 960, worth 7 of 13053
      cause               duties  reward
      stopped for a move       3       7

    Refused votes: 0

    Faults: 0 crashes, 0 old backups restored, 0 messages lost

    Audit: no conflicts among 957 votes

An *unplanned* move is one with no gap and no history. If you see many, raise `--lanes` or
`--notice`.

Every planned move that isn't dropped has its own row, even if the validator moves on before the new
host has had a permit. Its *first round* is that of the validator's first permit, within the run, for a
duty from the gap's start on, whichever host that names. An unplanned row comes before it if the
validator's rows don't lead to the host that it leaves, and one follows if they then don't lead to the
permit's host. So unplanned moves with no permit between them show as one row, or as none if they end
where they began. A validator's rows with one first round are in the order of its moves, and `--trace`
has a "belongs to" line for each when that permit is granted.

A *missed deadline* is a host that still had validators in the slot when a `--drain` switched it off,
even with `--downtime 0`. Where a validator is follows from the Moves table, taken in its order. A
planned move counts from the start of its gap, and an unplanned one from the start of its first round.

The exit code is 0, even with missed deadlines, or 2 for a wrong option or fleet file, or 1 if the
audit were to find a conflict. It's 101 if the output can't be written. A million validators need over
2 GB of memory.

## Calling off a maintenance

`--cancel HOST@ROUND` calls off each drain of that host, even the default one, that begins in that
round or earlier and has its deadline in a later round. It takes effect at the start of the round, and
nothing differs until then. It can be repeated, and if two cancels fit one drain, the earlier counts.
One that fits no drain is refused.

The drain never switches its host off, has no deadline to miss, and no longer keeps the host from
taking validators. Other drains still happen.

- Validators that have left don't come back, and an unplanned move goes ahead.
- A move that's *under way* finishes as planned. **It's under way once its gap has started, or a duty
  from then on may have a permit.** Permits are granted two turns ahead, and can't be taken back.
- Every other move off that host is dropped, before anything new is planned, and frees its lane and
  its room. Its validator stays and has no row in Moves. So do those that were waiting to leave.
- A coordinator that's down drops the moves when it next plans. More of them may be under way by then.

`--trace` begins that slot with `8:0 host 0's maintenance is called off`, for each such host in order.

## Your own fleet

`--fleet FILE` takes the place of `--hosts` and `--validators`. It's the only file that's read, and
none is written.

    # Rack 1
    host old
    host east 40
    validator ann old
    duty ann 4:5 120

| Line | What it gives |
|-|-|
| `host NAME [CAPACITY]` | A host for 0 to 1000000000 validators, or with no limit. |
| `validator NAME HOST` | A validator, and where it starts. |
| `duty VALIDATOR ROUND:SLOT REWARD` | A duty in place of the seed's for that validator and round. The round and the reward are 1 to 1000000000, and the slot is 0 to 7. |

Spaces or tabs separate words, and lines may end in CRLF. Blank lines are skipped, and so are those
whose first word begins with `#`. A name is ASCII letters, digits, `.`, `_` and `-`, and doesn't begin
with `-`. It's declared once, above any line that uses it, and no host is named `coordinator`. Duties
come in any order, and those after the last round change nothing. A fleet needs two hosts and a
validator. A bad file is refused with its first bad line and the reason.

Order in the file takes the place of numbers, so the default drain is the first host's, at round 4.
`--drain`, `--cancel`, `--crash` and `--restore` take host names, even where those are digits, and all
the output uses names.

A validator goes to the host with the fewest, among those in service that have room. **From the moment
that its move is decided, it counts against its new host and no longer its old one.** If no such host
has room, it waits, takes no lane, and moves once there's room. Hosts that are emptied at once get the
room in the order of their `--drain` options.

The report begins with one more section. Its title counts the duties within the run, and "at end" is
after every row of the Moves table.

    Fleet: 1 of 40 duties given
      host  capacity  at start  at end
      old          -         1       0
      east        40         0       1

## How it works

All that a node saves or sends stays true for good, so an old backup or a late message can't mislead.

- **The coordinator** (src/coordinator.stet, src/planner.stet) gives one host a *permit* for each
  turn of each validator, at most two turns ahead. After a restart it skips the turns that it may
  have promised. It looks up the maintenance in a timetable (src/timetable.stet).
- **A roster** (src/roster.stet) is the coordinator's whole plan, with a date. It goes to every host
  in every slot. A host keeps the newest, and sends it back in each slot that brings no fresh one.
  It lists the moves that were dropped, so that their histories aren't sent.
- **A history** (src/history.stet) is three numbers: the first and last rounds that it covers, and
  the highest starting round of any vote in them.
- **A host** (src/host.stet) votes only with a permit, once in a turn, and only if its history
  allows it. A move's old host sends the history until the new one confirms it.
- src/cluster.stet joins the nodes, and src/simulation.stet drives them through time and faults.
  src/move_log.stet works out the Moves table's rows from the plans and the permits.

### After the coordinator restarts

It can't tell a restore from a plain crash, so it always waits **six slots** before it plans or
grants anything, whichever hosts are up. It then goes by the newest plan among its own and those that
the hosts have sent. One host with the latest roster is enough for every move to keep its
destination, its gap and its lane. The wait ends before its next permits are needed, so in a calm
run it costs nothing. When messages are being lost, it leaves those permits fewer tries.

A host is heard *in time* if its roster arrives by the sixth slot after the restart's: from 8:0 to
8:6, for a restart at 8:0. **If no host that knows of a move is heard from in time, that move is
forgotten.** The coordinator goes by its backup, or by the newest roster that did come, and a later
message changes nothing. It can then send a validator back to its old host without its history, use
too many lanes, stop a validator outside the reported gap, or give away the room that the move took,
so that "at end" shows a host above its capacity. A drop can be forgotten in the same way, and the
move then goes ahead if it looks to be under way by then. None of this causes a conflicting vote.

## What's proved

These hold for any number of hosts and validators, and any fleet that's accepted, after any order of
requests, restarts, restored backups, and lost, late or repeated messages.

**Votes are safe** (src/cluster.stet, src/host.stet).

- No validator casts two different votes for one ending round, or a vote that strictly surrounds or
  lies inside another of its own.
- A host votes only if its history covers every earlier round of the vote's span, and it hasn't
  restarted during that turn. Every history that's saved or sent is true of the votes cast.

**Votes do get cast** (src/proofs/progress.stet, and the claims on each step).

- A host with a permit and a full history casts any vote that contradicts no earlier one, unless the
  turn is in a move's gap or the host has restarted during it. Its history then covers that round.
- A host that has no permit, or is sitting out a gap, never answers with a refusal. A vote is refused
  for surrounding an earlier one only if it does.
- The coordinator withholds a permit only in its wait after a restart, or if it may have promised the
  next two turns already. A permit that it has granted is in its orders, and is enough if those
  arrive just before the turn.
- Once a gap starts, and no sooner, an old host that knows of the move sends its history, until that's
  confirmed or the move is dropped.
- The new host then votes just as above, if that history arrives and, with the turns that the new host
  sat out, covers the vote's span.

**Moves outlast a restore, if a host is heard in time** (src/cluster.stet, src/proofs/progress.stet).

- However old its backup was, the coordinator gets its latest plan back from any one host that still
  has it. The host's copy has to arrive before the coordinator plans again.
- No message makes the coordinator or a host give up a plan for one with an earlier date.
- The coordinator decides nothing for six slots after a restart, and no message changes that wait.

These two groups say what each step does if its messages arrive. That a whole run takes those steps, and
in time, is only tested. If no host is heard in time, a move or a drop can be forgotten, as described
above. The next three groups are about the coordinator's own plan, which lacks whatever it forgot.

**Moves take the cheapest gap** (src/plan_rules.stet).

- When the coordinator plans, it first deals with cancels, as below. Then each validator on a host
  that's being emptied goes to one that's in service up to the deadline. No other validator moves.
- It waits only if its last move isn't over, there's no such host, or the new plan leaves them all full.
- It gets the available gap whose duties are worth the least in the calendar, the earliest on a tie,
  and goes without a gap only if none is available. A gap is available if it starts after this slot
  and after every duty that may have a permit, ends by the host's deadline, and has a lane free.
- A duty that the calendar is given keeps its slot and its reward (src/calendar.stet).
- A permit for a duty before the gap names the old host, and any later one the new host. Just the
  duties in the gap are sat out.

Earlier validators are served first. So the total over all moves may not be the least, and a
validator may get no gap when another order would have fitted them all in.

**A cancel drops just the right moves** (src/plan_rules.stet, src/power.stet, src/host.stet).

- When the coordinator first plans after a drain is called off, it drops each planned move off that
  host that isn't under way, and no other. The validator is back on its old host in the plan.
- A move isn't dropped if a duty in or after its gap may have a permit.
- A host goes down only by a crash, or at the deadline of a drain that wasn't called off.
- A host that's told that a move was dropped stops sending its history. That it's told is only tested.

These take it as given which drains are called off, and when. Working that out from the `--cancel`
options is only tested.

**No plan overfills a host** (src/cluster.stet, src/fleet.stet). No accepted fleet starts a host above
its capacity, and the coordinator's plan never puts it there. Nor does any plan in a backup, on a host
or in a message. The Moves table isn't covered, since it lags behind the plan and keeps forgotten moves.
One step is checked at each cancel, and not proved: that a host still has room for the validators whose
moves are dropped. The run would stop with a panic if it hadn't.

**Missed deadlines agree with the Moves table** (src/deadlines.stet). A host is listed if that table
leaves any validator on it at a deadline, with the right number, and no other host is. A drain that's
called off has no deadline. Ordering and printing the rows are only tested.

**The rows that begin at one permit join up** (src/move_log.stet). Each planned move that was found for
that permit has a row, and the rows lead from the validator's last host to the permit's. Finding those
moves and that last host is only tested.

The proofs assume that nodes follow these rules, that disks and messages can be old or lost but not
corrupted, that there's one coordinator, and that all nodes agree on which turn it is. They're about
steps that finish, and don't rule out a panic or running out of memory.

## What's only tested

- That whole runs go well. With no faults and a host that stays in service and has room, a drained
  host is empty by its deadline, and a planned move costs just the duties in its gap. Voting resumes
  after a crash or a restore.
- That `--cancel` calls off the drains that it fits, that a run is the same until its round, and the
  trace's line for it. With no faults, a dropped move costs no duty, has no row and sends no history.
  Whatever fails, its host has room to keep the validator.
- That a fleet file is read as it's written, that a bad one is refused at its first bad line, and that
  its names, starting hosts and duties reach the run and the output. Also the Fleet section's counts,
  and that a fleet which spells out the numbers changes nothing else.
- That in a calm run, restoring the coordinator goes event for event as its plain crash does, if any
  host runs during the crash. NOTES.md says what differs if none does. Also that a plan's date is
  right, and that a host that's down holds up no other's permits.
- That a validator goes to the host with the fewest, who gets the last room, and that the coordinator
  plans in every slot. Whole runs are compared with a plain planner (src/plain_planner.tests).
- That the simulation inflicts the faults that it reports, at the rates that were asked for. A
  restored node gets the disk of a backup from before it went down, a node that's down does nothing,
  messages are lost, held back and repeated, and every running host that has had a validator is
  asked to vote.
- That a run stays quick with a long notice or thousands of drains, cancels or chosen crashes, even
  with no host or no room to spare. test/drains.sh holds seven such runs to twice the time of a quick
  twin. 10,000 validators with 400,000 given duties take about a second.
- That with no restores, the Moves table has just the rows described above, and a duty is only stopped
  for a move in the gap of one of them. Whatever fails, each row leaves the host that the one before
  led to.
- That the printed deadlines are those that the printed Moves table leaves, each once and in order.
- That the options reach the run, that `--calm` keeps the rates that are given, that the report counts
  each duty once and tells planned moves from unplanned ones, and that a seed repeats its run.

## What's checked as it runs

Each run's votes are audited for conflicts at its end. Two million duties take about 2 seconds. Each
cancel checks its host's capacity, as above.
