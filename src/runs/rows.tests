// The rows of the Moves table, above all when a validator moves on before its new host has had a
// permit, or a restore forgets a move.
import server/scenarios
import /src/calendar { Slot }
import /src/events { MoveRow }
import /src/faults { Faults }
import /src/main { expect_report, run_tool, with_tool }
import /src/messages { HostId, Move, Permit }
import /src/simulation { Scenario, each_slot }
import /src/turns { Turn }
import ./observers { events_of, misses, move_rows, timed_events }
import ./samples { close_drains, drain, rough }

test "a later drain leaves an earlier move planned, and its deadline met" with scenarios {
  arguments = "--calm --hosts 3 --validators 1 --seed 12 --drain 0@4 --drain 1@12"
    + " --crash coordinator@9 --crash coordinator@10 --crash coordinator@11"
  stdout = """
    Moves: 2 planned, 0 unplanned
      validator  from  to  first round        gap  gap's reward  history arrived
      0             0   1           14  10:1-11:2             0             10:2
      0             1   2           19  18:2-19:3             0             18:3

    Missed deadlines: 0

    Missed duties: 5 of 40, worth 23 of 360
      cause              duties  reward
      no permit               3      16
      uncertain history       2       7

    Refused votes: 2
      reason             votes
      uncertain history      2

    Faults: 3 crashes, 0 old backups restored, 0 messages lost

    Audit: no conflicts among 35 votes

    """

  expect_report(arguments, stdout)
}

test "two planned moves with no permit between them each have a row" with scenarios {
  arguments = "--calm --hosts 3 --validators 1 --notice 3 --seed 194 --drain 0@4 --drain 1@7"
    + " --crash coordinator@5"
  stdout = """
    Moves: 2 planned, 0 unplanned
      validator  from  to  first round      gap  gap's reward  history arrived
      0             0   1            8  5:1-6:2             0              5:2
      0             1   2            8  7:6-8:7             9              7:7

    Missed deadlines: 0

    Missed duties: 4 of 40, worth 205 of 854
      cause               duties  reward
      no permit                2      16
      stopped for a move       1       9
      uncertain history        1     180

    Refused votes: 1
      reason             votes
      uncertain history      1

    Faults: 1 crash, 0 old backups restored, 0 messages lost

    Audit: no conflicts among 36 votes

    """

  expect_report(arguments, stdout)
}

test "a move away and back has both its rows, and both its lines in the trace" with scenarios {
  arguments = "--calm --hosts 2 --validators 1 --notice 2 --downtime 0 --seed 3 --drain 1@1"
    + " --drain 0@2 --drain 1@4 --rounds 7 --trace"
  stdout = """
    1:0 host 0 casts validator 0's vote 0->1 for block 694
    2:0 host 0 casts validator 0's vote 0->2 for block 153
    3:0 host 1 is switched off for maintenance
    3:0 host 1 restarts
    3:7 host 0 casts validator 0's vote 1->3 for block 246
    4:0 host 0 is switched off for maintenance
    4:0 host 0 restarts
    4:0 validator 0 belongs to host 1 from round 5
    4:0 validator 0 belongs to host 0 from round 5
    4:0 host 0 casts validator 0's vote 2->4 for block 786
    4:2 host 0 gets validator 0's history from host 1
    4:3 host 0 gets validator 0's history from host 1
    5:1 validator 0 misses a duty worth 5: stopped for a move
    6:0 host 1 is switched off for maintenance
    6:0 host 1 restarts
    6:0 host 0 casts validator 0's vote 4->6 for block 145
    7:3 host 0 casts validator 0's vote 5->7 for block 518
    Moves: 1 planned, 1 unplanned
      validator  from  to  first round        gap  gap's reward  history arrived
      0             0   1            5  unplanned             -                -
      0             1   0            5    4:1-5:2             5              4:2

    Missed deadlines: 1
      host  deadline  validators left
      0          4:0                1

    Missed duties: 1 of 7, worth 5 of 150
      cause               duties  reward
      stopped for a move       1       5

    Refused votes: 0

    Faults: 0 crashes, 0 old backups restored, 0 messages lost

    Audit: no conflicts among 6 votes

    """

  expect_report(arguments, stdout)
}

test "a planned move keeps its row though the next one is dropped" with scenarios {
  arguments = "--calm --validators 1 --seed 358 --notice 5 --rounds 16 --drain 0@2 --drain 1@8"
    + " --cancel 1@9 --crash coordinator@3 --crash coordinator@4 --crash coordinator@5"
    + " --crash coordinator@6"
  stdout = """
    Moves: 1 planned, 0 unplanned
      validator  from  to  first round      gap  gap's reward  history arrived
      0             0   1            9  5:1-6:2             6              5:2

    Missed deadlines: 0

    Missed duties: 6 of 16, worth 187 of 556
      cause              duties  reward
      no permit               4      21
      uncertain history       2     166

    Refused votes: 2
      reason             votes
      uncertain history      2

    Faults: 4 crashes, 0 old backups restored, 0 messages lost

    Audit: no conflicts among 10 votes

    """

  expect_report(arguments, stdout)
}

test "an unplanned move that follows a planned one shares its first round" with scenarios {
  arguments = "--calm --hosts 3 --validators 3 --seed 30 --notice 2 --move-slots 2 --rounds 14"
    + " --drain 0@2 --drain 1@4 --crash coordinator@3 --crash coordinator@4"
    + " --crash coordinator@5 --crash coordinator@6"
  stdout = """
    Moves: 1 planned, 2 unplanned
      validator  from  to  first round        gap  gap's reward  history arrived
      0             0   1            9    3:4-3:5             0              3:5
      0             1   2            9  unplanned             -                -
      1             1   2            9  unplanned             -                -

    Missed deadlines: 1
      host  deadline  validators left
      1          6:0                2

    Missed duties: 19 of 42, worth 264 of 768
      cause              duties  reward
      no permit              13      70
      uncertain history       6     194

    Refused votes: 6
      reason             votes
      uncertain history      6

    Faults: 4 crashes, 0 old backups restored, 0 messages lost

    Audit: no conflicts among 23 votes

    """

  expect_report(arguments, stdout)
}

test "an unplanned row leads to the host that a planned move leaves" with scenarios {
  arguments = "--calm --hosts 3 --validators 5 --seed 491 --notice 2 --downtime 0 --rounds 14"
    + " --drain 0@3 --drain 1@5 --drain 2@7 --crash coordinator@2 --crash coordinator@3"
    + " --crash coordinator@4 --crash coordinator@5"
  stdout = """
    Moves: 2 planned, 2 unplanned
      validator  from  to  first round        gap  gap's reward  history arrived
      1             1   2            8  unplanned             -                -
      1             2   1            8    7:2-8:3           180              7:3
      2             2   1            8    7:4-8:5             4              7:5
      4             1   0            8  unplanned             -                -

    Missed deadlines: 2
      host  deadline  validators left
      0          5:0                2
      1          7:0                2

    Missed duties: 30 of 70, worth 543 of 1254
      cause               duties  reward
      no permit               20     286
      uncertain history        8      73
      stopped for a move       2     184

    Refused votes: 8
      reason             votes
      uncertain history      8

    Faults: 4 crashes, 0 old backups restored, 0 messages lost

    Audit: no conflicts among 40 votes

    """

  expect_report(arguments, stdout)
}

// Both hosts are down with the coordinator, and for longer, so it goes by a backup with no moves.
const forgetful = "--calm --hosts 2 --validators 1 --rounds 16 --drain 0@5 --restore coordinator@7"
  + " --crash 0@7 --crash 1@7 --crash 0@8 --crash 1@8"

test "a move that's forgotten before its first permit has no row" with scenarios {
  with_tool(() => {
    output =
      run_tool("{forgetful} --seed 8 --notice 3 --downtime 0 --crash coordinator@6 --trace").stdout
    expect output.contains("6:5 host 1 gets validator 0's history from host 0\n")
    expect output.contains("Moves: 0 planned, 0 unplanned\n")
  })
}

test "a forgotten move keeps the row that it had, and one that's planned afresh has its own"
    with scenarios {
  stdout = """
    Moves: 2 planned, 1 unplanned
      validator  from  to  first round        gap  gap's reward  history arrived
      0             0   1            7    6:3-7:4             0              6:4
      0             1   0           10  unplanned             -                -
      0             0   1           10   9:3-10:4             0              9:4

    Missed deadlines: 0

    Missed duties: 5 of 16, worth 21 of 264
      cause              duties  reward
      host down               2      11
      uncertain history       2       5
      no permit               1       5

    Refused votes: 2
      reason             votes
      uncertain history      2

    Faults: 5 crashes, 1 old backup restored, 0 messages lost

    Audit: no conflicts among 11 votes

    """

  expect_report(forgetful, stdout)
}

test "a move that an old backup repeats isn't reported as planned again" with scenarios {
  // Both hosts are down with the coordinator, and for longer, so it has to go by that backup.
  with_tool(() => {
    lines = run_tool(
      "--calm --hosts 2 --validators 1 --rounds 30 --seed 7 --notice 2 --downtime 1"
        + " --move-slots 2 --drain 1@11 --drain 1@0 --drain 0@7 --restore coordinator@17"
        + " --crash 0@17 --crash 1@17 --crash 0@18 --crash 1@18"
    ).stdout.lines()
    expect lines[0] == "Moves: 2 planned, 1 unplanned"
    expect lines[2].words().list() == ["0", "0", "1", "9", "8:2-8:3", "0", "8:3"]
    expect lines[4].words().list() == ["0", "0", "1", "20", "unplanned", "-", "-"]
  })
}

// The rows that README.md asks for, each with its slot, in a run with no restores. This goes by
// every move that was ever in the plan, and every permit.
fn plain_rows(scenario: Scenario) -> List<(Slot, MoveRow)> {
  var moves = List<Move>(), granted = Map<Permit, Slot>()
  _ = each_slot(scenario, (now, cluster, _) => {
    book = cluster.coordinator.book
    for move in book.plan.placements.filter_map(placement => placement.move) {
      moves.push_unique(move)
    }

    moves.retain(move => not book.plan.dropped.has(move))
    for permit in book.permits { _ = granted.get_or_insert(permit, now) }
  })

  var rows = List<(Slot, MoveRow)>()
  var hosts = scenario.policy.starting_hosts(scenario.validator_count)
  for permit, now in granted {
    Turn { validator, round } = permit.turn
    if round > scenario.rounds { continue }

    slot = scenario.policy.calendar.duty(validator, round).slot
    begun = moves.filter(move => move.validator == validator and move.gap.start <= slot)
    moves.retain(move => not begun.has(move))

    var stops = List<(HostId, Move?)>()
    for move in begun { stops.append([(move.from, none), (move.to, move)]) }
    stops.push((permit.host, none))
    for (to, move) in stops {
      from = replace(edit hosts[validator], to)
      if from == to { continue }

      rows.push((now, MoveRow { validator, from, to, first_round: round, move }))
    }
  }

  rows
}

const rough_without_restores = Faults { ..rough, restores: 0 }

test "each planned move that isn't dropped has its row, at the first permit from its gap on" (
  seed: u64,
) {
  scenario = Scenario { ..close_drains(seed), faults: each(Faults {}, rough_without_restores) }
  rows = timed_events(scenario).filter_map(((now, event)) => {
    if event is :row_added(row) { (now, row) } else { none }
  })

  expect rows == plain_rows(scenario)
}

test "with no restores, a duty is only stopped for a move in the gap of one of its rows" (
  seed: u64,
) {
  scenario = Scenario { ..close_drains(seed), faults: each(Faults {}, rough_without_restores) }
  events = events_of(scenario)
  planned = move_rows(events).filter_map(row => row.move)
  for turn in misses(events).filter(miss => miss.cause == :moving).map(miss => miss.turn) {
    slot = scenario.policy.calendar.duty(turn.validator, turn.round).slot
    expect planned.any(
      move => move.validator == turn.validator and move.gap.start <= slot < move.gap.end
    )
  }
}

test "whatever fails, each row leaves the host that the rows before it lead to" (
  seed: u64,
  drawn: Faults,
) {
  scenario = Scenario { ..close_drains(seed), faults: each(drawn, rough) }
  var hosts = scenario.policy.starting_hosts(scenario.validator_count)
  var planned = Set<Move>()
  for event in events_of(scenario) {
    :row_added(row) = event else continue
    expect row.from == replace(edit hosts[row.validator], row.to)
    expect row.from != row.to

    // No move has two rows, even if a restore brings it back.
    move = row.move else continue
    expect (move.from, move.to) == (row.from, row.to) and planned.add(move)
  }
}
