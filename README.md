# handover

`handover` shows what it costs to empty a machine for maintenance when that machine runs blockchain
validators. It's a simulation on a made-up blockchain, with no real network or cryptography.

A *validator* is an identity that votes on the chain, and a *host* is a machine that runs validators.
Time passes in *rounds* of 8 *slots*. In one slot of each round a validator has a *duty*, which is its
turn to cast a vote and earn a reward.

Each vote spans from a starting round to an ending round. Two votes of one validator *conflict* if
they differ and have the same ending round, or if one's span lies strictly inside the other's. A
conflict is penalized heavily, while a missed duty only loses its reward. So a host keeps a *history*
of each validator's votes, and doesn't vote unless that history rules out a conflict.

To move a validator, the hosts stop it for a *gap* of a few slots, when its duties are worth the least,
and send its history to the new host. Meanwhile machines crash and come back from old backups,
messages get lost, and the chain asks for votes that would conflict. The command reports the moves,
and the duties and deadlines that were missed. It's proved that no two votes ever conflict.

## Running it

Build the program, and then simulate a run in which nothing goes wrong.

```sh
stet build
tmp/main --calm
```

By default, 24 validators run on 4 hosts for 40 rounds, and host 0 is emptied from round 4. A time such
as `5:3` is slot 3 of round 5, and slots count from 0.

```text
Moves: 6 planned, 0 unplanned
  validator  from  to  first round        gap  gap's reward  history arrived
  4             0   2            6    5:3-6:4             0              5:4
  0             0   1            7    6:3-7:4             0              6:4
  8             0   3            7    6:6-7:7             1              6:7
  20            0   3            8    7:5-8:6             5              7:6
  12            0   1           10   9:4-10:5             1              9:5
  16            0   2           11  10:1-11:2             0             10:2

Missed deadlines: 0

Missed duties: 3 of 960, worth 7 of 13053
  cause               duties  reward
  stopped for a move       3       7

Refused votes: 0

Faults: 0 crashes, 0 old backups restored, 0 messages lost

Audit: no conflicts among 957 votes
```

The first row says that validator 4 was stopped from 5:3 to 6:4, which cost it nothing. Its history
reached host 2 at 5:4, and its duties belong to that host from round 6.

Here are some other runs to try.

```sh
tmp/main --seed 7 --loss 40 --crashes 5  # empty host 0, with random faults
tmp/main --calm --loss 40                # have just the faults whose rates are given
tmp/main --drain 0@2 --drain 1@18        # empty one host after another
tmp/main --rounds 10 --drain 0@2         # make the run shorter
tmp/main --calm --cancel 0@8             # call the maintenance off halfway
tmp/main --calm --restore 1@9 --trace    # follow one chosen fault, event by event
tmp/main --help                          # list every option and its default
```

The exit code is 0, even with missed deadlines. It's 2 for a wrong option or fleet file, and would be 1
if the audit found a conflict. It's 101 if the output can't be written, and 102 if the run is refused
the memory that it needs. A million validators need over 2 GB.

## Emptying a host

`--drain HOST@ROUND` starts to empty a host. Its *deadline* comes `--notice` rounds later, when it's
switched off for `--downtime` rounds. Every deadline has to fall within the run. The default one is in
round 12, so fewer than 12 rounds need an earlier drain or a shorter notice.

One more machine, the *coordinator*, decides where each validator runs. For each turn it grants one
host a *permit*, and no host votes without one. It grants them up to two turns ahead, and can't take
them back.

- A validator goes to the host with the fewest, among those that have room and no maintenance from now
  to the deadline. If there's none, it waits until there is, and misses its duties while its own host
  is off. It doesn't move back after the maintenance, or leave a host because that crashed.
- A move stops its validator for `--move-slots` slots, and takes up one of its old host's *lanes* for
  that time. So `--lanes` is how many moves may leave a host at once. A validator that's waiting takes
  no lane.
- A *planned* move takes the available gap whose duties are worth the least, and the earliest on a
  tie. A gap is *available* if it starts after the current slot and after every duty that may have a
  permit, ends by the deadline, and has a lane free throughout.
- If no gap is available, the move is *unplanned*. The validator moves without its history, so its new
  host refuses its votes for a while. If you see many of these, raise `--lanes` or `--notice`.
- A host's validators are served in order of number, and a later one gets the best gap and the room
  that are left. So the total cost may not be the least, and a validator may get no gap when another
  order would have fitted them all in, as in `--calm --validators 32 --seed 8`.

## Faults

The hosts and the coordinator are the *nodes*. Any of them can crash, and can be *restored*, which is
to come back from an old backup. Their messages can be lost, late or repeated. The chain can *stall*,
which makes votes span more rounds, or *fork*, which has it ask for a vote that may conflict.

Each of these faults happens at random, at a rate that `--help` lists, and `--seed` repeats a run.
`--calm` sets to 0 every rate that isn't given, and a *calm* run is one in which they're all 0. To
choose a fault yourself, use `--crash NODE@ROUND` or `--restore NODE@ROUND`, with a host or the word
`coordinator`.

The report's "messages lost" are those that the network lost. They include lost duplicates of messages
that had already arrived, but not the messages that were dropped because their node was down.

## Your own fleet

A *fleet* file names your own hosts and validators, and can give their duties. `--fleet FILE` takes the
place of `--hosts` and `--validators`. It's the only file that's read, and none is written.

```sh
cat > tmp/fleet.txt <<'END'
# Rack 1
host old
host east 1
host west
validator ann old
validator bob old
duty ann 6:5 120
END
tmp/main --fleet tmp/fleet.txt --calm --drain old@4
```

The report then begins with one more section. Its title counts the duties within the run, and "at end"
is after every row of the Moves table.

```text
Fleet: 1 of 80 duties given
  host  capacity  at start  at end
  old          -         2       0
  east         1         0       1
  west         -         0       1
```

| Line | What it gives |
|-|-|
| `host NAME [CAPACITY]` | A host for 0 to 1000000000 validators, or with no limit. |
| `validator NAME HOST` | A validator, and where it starts. |
| `duty VALIDATOR ROUND:SLOT REWARD` | A duty in place of the seed's for that validator and round. The round and the reward are 1 to 1000000000, and the slot is 0 to 7. |

Spaces or tabs separate words, and lines may end in CRLF. Blank lines are skipped, and so are those
whose first word begins with `#`. A name is ASCII letters, digits, `.`, `_` and `-`, and doesn't begin
with `-`. It's declared once, above any line that uses it, and no host is named `coordinator`. Duties
come in any order, and those after the last round change nothing. A fleet needs two hosts and a
validator. A bad file is refused with its first bad line and the reason.

Order in the file takes the place of numbers, so the default drain is the first host's, at round 4.
`--drain`, `--cancel`, `--crash` and `--restore` take host names, even where those are digits, and all
the output uses names.

**From the moment that a validator's move is decided, it counts against its new host's capacity, and no
longer its old one's.** Hosts that are emptied at once get the room in the order of their `--drain`
options, even if a later one's deadline is sooner.

## Calling off a maintenance

`--cancel HOST@ROUND` calls off each drain of that host, even the default one, that begins in that
round or earlier and has its deadline in a later round. It takes effect at the start of the round, and
nothing differs until then. It can be repeated, and if two cancels fit one drain, the earlier counts.
One that fits no drain is refused.

The drain never switches its host off, has no deadline to miss, and no longer keeps the host from
taking validators. Other drains still happen, even those of the same host.

- Validators that have left don't come back, and an unplanned move goes ahead.
- A move that's *under way* finishes as planned. **It's under way once its gap has started, or a duty
  from then on may have a permit.**
- Every other move off that host is *dropped*, before anything new is planned, and frees its lane and
  its room. Its validator stays and has no row in Moves. So do those that were waiting to leave.
- A coordinator that's down drops the moves when it next plans. More of them may be under way by then,
  since after a restart it counts every turn that it may have granted, even one that had no permit.

`--trace` begins that slot with `8:0 host 0's maintenance is called off`, for each such host in order.

## After the coordinator restarts

The coordinator's *plan* says where each validator is going, and by which move. Every host keeps a
dated copy, so that a coordinator with an old backup can catch up.

The coordinator can't tell a restore from a plain crash, so after every restart it waits **six slots**
before it plans or grants anything, whichever hosts are up. It then goes by the newest plan among its
own and those that the hosts have sent. One host with the latest plan is enough for every move to keep
its destination, its gap and its lane. The wait ends before its next permits are needed, so in a calm
run it costs nothing. When messages are being lost, it leaves those permits fewer tries.

A host is heard *in time* if its copy arrives by the sixth slot after the restart's: from 8:0 to 8:6,
for a restart at 8:0. **If no host that knows of a move is heard from in time, that move is
forgotten.** The coordinator goes by its backup, or by the newest copy that did come, and a later
message changes nothing. It can then send a validator back to its old host without its history, use
too many lanes, stop a validator outside the reported gap, or give away the room that the move took. A
drop can be forgotten in the same way, and the move then goes ahead if it looks to be under way by
then. None of this causes a conflicting vote.

## Fine points of the report

Every planned move that isn't dropped has its own row in the Moves table, even if the validator moves
on before the new host has had a permit. Its *first round* is that of the validator's first permit,
within the run, for a duty from the gap's start on, whichever host that names. An unplanned row comes
before it if the validator's rows don't lead to the host that it leaves, and one follows if they then
don't lead to the permit's host. So unplanned moves with no permit between them show as one row, or as
none if they end where they began. A validator's rows with one first round are in the order of its
moves, and `--trace` has a "belongs to" line for each when that permit is granted.

A *missed deadline* is a host that still had validators in the slot when a `--drain` switched it off,
even with `--downtime 0`. Where a validator is follows from the Moves table, taken in its order. A
planned move counts from the start of its gap, and an unplanned one from the start of its first round.

A capacity limits the plan, while the Moves table follows the permits, which lag behind it. So "at end"
can be above a capacity if the run ends, or a restore forgets moves, before the two agree.

NOTES.md has the remaining rules, such as how the simulation chooses rewards and faults.

## What's proved

The compiler proves the rules below. They hold for any number of hosts and validators, and any fleet
that's accepted, after any order of requests, restarts, restored backups, and lost, late or repeated
messages.

**Votes are safe** (src/cluster.stet, src/host.stet).

- No validator casts two different votes for one ending round, or a vote that strictly surrounds or
  lies inside another of its own.
- A host votes only if its history covers every earlier round of the vote's span, and it hasn't
  restarted during that turn. Every history that's saved or sent is true of the votes cast.

**Votes do get cast** (src/proofs/progress.stet, and the claims on each step).

- A host with a permit and a full history casts any vote that contradicts no earlier one, unless the
  turn is in a move's gap or the host has restarted during it. Its history then covers that round.
- A host that has no permit, or is sitting out a gap, never answers with a refusal. A vote is refused
  for surrounding an earlier one only if it does.
- The coordinator withholds a permit only in its wait after a restart, or if it may have promised the
  next two turns already. A permit that it has granted is in its next message to that host, and is
  enough if that arrives just before the turn.
- Once a gap starts, and no sooner, an old host that knows of the move sends its history, until that's
  confirmed or the move is dropped.
- The new host then votes just as above, if that history arrives and, with the turns that the new host
  sat out, covers the vote's span.

**Moves outlast a restore, if a host is heard in time** (src/cluster.stet, src/proofs/progress.stet).

- However old its backup was, the coordinator gets its latest plan back from any one host that still
  has it. The host's copy has to arrive before the coordinator plans again.
- No message makes the coordinator or a host give up a plan for one with an earlier date.
- The coordinator decides nothing for six slots after a restart, and no message changes that wait.

These two groups say what each step does if its messages arrive. That a whole run takes those steps, and
in time, is only tested. If no host is heard in time, a move or a drop can be forgotten, as described
above. The next three groups are about the coordinator's own plan, which lacks whatever it forgot.

**Moves take the cheapest gap** (src/plan_rules.stet).

- When the coordinator plans, it first deals with cancels, as below. Then each validator on a host
  that's being emptied goes to one that's in service up to the deadline. No other validator moves.
- It waits only if its last move isn't over, there's no such host, or the new plan leaves them all full.
- It gets the available gap whose duties are worth the least in the calendar, the earliest on a tie,
  and goes without a gap only if none is available.
- A duty that the calendar is given keeps its slot and its reward (src/calendar.stet).
- A permit for a duty before the gap names the old host, and any later one the new host. Just the
  duties in the gap are sat out.

Each validator is served in turn, so nothing is proved of the total over all moves.

**A cancel drops just the right moves** (src/plan_rules.stet, src/power.stet, src/host.stet).

- When the coordinator first plans after a drain is called off, it drops each planned move off that
  host that isn't under way, and no other. The validator is back on its old host in the plan.
- A move isn't dropped if a duty in or after its gap may have a permit.
- A host goes down only by a crash, or at the deadline of a drain that wasn't called off.
- A host that's told that a move was dropped stops sending its history. That it's told is only tested.

These take it as given which drains are called off, and when. Working that out from the `--cancel`
options is only tested.

**No plan overfills a host** (src/cluster.stet, src/fleet.stet). No accepted fleet starts a host above
its capacity, and the coordinator's plan never puts it there. Nor does any plan in a backup, on a host
or in a message. The Moves table isn't covered, since it lags behind the plan and keeps forgotten moves.
One step is checked at each cancel, and not proved: that a host still has room for the validators whose
moves are dropped. The run would stop with a panic if it hadn't.

**Missed deadlines agree with the Moves table** (src/deadlines.stet). A host is listed if that table
leaves any validator on it at a deadline, with the right number, and no other host is. A drain that's
called off has no deadline. Ordering and printing the rows are only tested.

**The rows that begin at one permit join up** (src/move_log.stet). Each planned move that was found for
that permit has a row, and the rows lead from the validator's last host to the permit's. Finding those
moves and that last host is only tested.

The proofs assume that nodes follow these rules, that disks and messages can be old or lost but not
corrupted, that there's one coordinator, and that all nodes agree on which turn it is. They're about
steps that finish, and don't rule out a panic or running out of memory.

## What's only tested

- Whole runs go well. With no faults and a host that stays in service and has room, a drained host is
  empty by its deadline, and a planned move costs just the duties in its gap. Voting resumes after a
  crash or a restore.
- `--cancel` calls off the drains that it fits, a run is the same until its round, and the trace has
  its line. With no faults, a dropped move costs no duty, has no row and sends no history. Whatever
  fails, its host has room to keep the validator.
- A fleet file is read as it's written, and a bad one is refused at its first bad line. Its names,
  starting hosts and duties reach the run and the output, and the Fleet section's counts are right. A
  fleet that spells out the numbers changes nothing else.
- In a calm run, restoring the coordinator goes event for event as its plain crash does, if any host
  runs during the crash. NOTES.md says what differs if none does. A plan's date is right, and a host
  that's down holds up no other's permits.
- A validator goes to the host with the fewest, the last room goes to the right validator, and the
  coordinator plans in every slot. Whole runs are compared with a plain planner
  (src/plain_planner.tests).
- The simulation inflicts the faults that it reports, at the rates that were asked for. A restored node
  gets the disk of a backup from before it went down, and a node that's down does nothing. Messages are
  lost, held back and repeated, and every running host that has had a validator is asked to vote.
- A run stays quick with a long notice or thousands of drains, cancels or chosen crashes, even with no
  host or no room to spare. test/drains.sh holds seven such runs to twice the time of a quick twin.
  10,000 validators with 400,000 given duties take about a second.
- With no restores, the Moves table has just the rows described above, and a duty is only stopped for
  a move in the gap of one of them. Whatever fails, each row leaves the host that the one before led to.
- The printed deadlines are those that the printed Moves table leaves, each once and in order.
- The options reach the run, `--calm` keeps the rates that are given, and a seed repeats its run. The
  report counts each duty once, and tells planned moves from unplanned ones.

## What's checked as it runs

Each run's votes are audited for conflicts at its end. Two million duties take about 2 seconds. Each
cancel checks its host's capacity, as above.

## Finding your way in the code

All that a node saves or sends stays true for good, so an old backup or a late message can't mislead.

- **The coordinator** (src/coordinator.stet) grants the permits. After a restart it skips the turns
  that it may have promised. It makes its plan (src/plan.stet) with src/planner.stet, from the
  operator's settings (src/policies.stet) and their timetable of maintenance (src/timetable.stet).
- **A roster** (src/roster.stet) carries the plan to every host in every slot. A host keeps the newest,
  and sends it back in each slot that brings no fresh one. The plan lists the moves that were dropped,
  so that their histories aren't sent.
- **A history** (src/history.stet) is three numbers: the first and last rounds that it covers, and
  the highest starting round of any vote in them.
- **A host** (src/host.stet) votes only with a permit, once in a turn, and only if its history
  allows it. A move's old host sends the history until the new one confirms it.
- src/cluster.stet joins the nodes, and src/simulation.stet drives them through time and faults.
  src/move_log.stet works out the Moves table's rows from the plans and the permits.

Each module's own tests are beside it. Those of whole runs are in src/runs/, with a file for each
subject, and the scripts in test/ try the built program for size and speed. To check a change, run
`stet prove --thorough`, and then `stet test --thorough --scripts`.
