// Calling off a maintenance.
import server/scenarios
import /src/main { expect_report, rows_of, run_tool, with_tool }
import ./moves { calm_report }

test "a cancel lets the moves that are under way finish, and drops the rest" with scenarios {
  arguments = "--calm --cancel 0@8"
  stdout = """
    Moves: 4 planned, 0 unplanned
      validator  from  to  first round      gap  gap's reward  history arrived
      4             0   2            6  5:3-6:4             0              5:4
      0             0   1            7  6:3-7:4             0              6:4
      8             0   3            7  6:6-7:7             1              6:7
      20            0   3            8  7:5-8:6             5              7:6

    Missed deadlines: 0

    Missed duties: 2 of 960, worth 6 of 13053
      cause               duties  reward
      stopped for a move       2       6

    Refused votes: 0

    Faults: 0 crashes, 0 old backups restored, 0 messages lost

    Audit: no conflicts among 958 votes

    """

  expect_report(arguments, stdout)
}

test "a move that has a permit is under way, though its gap hasn't started" with scenarios {
  // Validator 12's gap starts at 9:4, and its permit for round 10 is granted in round 8.
  with_tool(() => {
    moves = rows_of(run_tool("--calm --cancel 0@9").stdout, "Moves: ")
    expect moves == rows_of(calm_report, "Moves: ")[..5]
  })
}

test "an unplanned move goes ahead, and dropped moves stay dropped after a restore" with scenarios {
  arguments = "--calm --validators 32 --seed 8 --cancel 0@6 --restore coordinator@9"
  stdout = """
    Moves: 2 planned, 1 unplanned
      validator  from  to  first round        gap  gap's reward  history arrived
      12            0   1            6    5:3-6:4             0              5:4
      20            0   3            6    5:1-6:2             3              5:2
      28            0   2            6  unplanned             -                -

    Missed deadlines: 0

    Missed duties: 104 of 1280, worth 1234 of 18983
      cause               duties  reward
      uncertain history       66     926
      no permit               37     305
      stopped for a move       1       3

    Refused votes: 66
      reason             votes
      uncertain history     66

    Faults: 1 crash, 1 old backup restored, 0 messages lost

    Audit: no conflicts among 1,176 votes

    """

  expect_report(arguments, stdout)
}

test "the earlier of two cancels counts, and a later drain still happens" with scenarios {
  arguments = "--calm --drain 0@4 --drain 0@12 --cancel 0@10 --cancel 0@8"
  stdout = """
    Moves: 6 planned, 0 unplanned
      validator  from  to  first round        gap  gap's reward  history arrived
      4             0   2            6    5:3-6:4             0              5:4
      0             0   1            7    6:3-7:4             0              6:4
      8             0   3            7    6:6-7:7             1              6:7
      20            0   3            8    7:5-8:6             5              7:6
      12            0   1           15  14:3-15:4             0             14:4
      16            0   2           15  14:3-15:4             2             14:4

    Missed deadlines: 0

    Missed duties: 3 of 960, worth 8 of 13053
      cause               duties  reward
      stopped for a move       3       8

    Refused votes: 0

    Faults: 0 crashes, 0 old backups restored, 0 messages lost

    Audit: no conflicts among 957 votes

    """

  expect_report(arguments, stdout)
}

test "a cancel frees the room that its moves took, and its host takes validators" with scenarios {
  fleet = """
    host north 3
    host south
    host spare 2
    validator ann north
    validator bob north
    validator cy north
    validator dee south
    validator eve south

    """

  arguments =
    "--calm --rounds 20 --notice 10 --drain north@2 --drain south@2 --cancel north@6 --seed 10"
  stdout = """
    Fleet: 0 of 100 duties given
      host   capacity  at start  at end
      north         3         3       3
      south         -         2       0
      spare         2         0       2

    Moves: 3 planned, 0 unplanned
      validator   from     to  first round      gap  gap's reward  history arrived
      bob        north  spare            5  4:2-5:3             0              4:3
      dee        south  spare            8  7:2-8:3             0              7:3
      eve        south  north            8  7:3-8:4             0              7:4

    Missed deadlines: 0

    Missed duties: 0 of 100, worth 0 of 1040

    Refused votes: 0

    Faults: 0 crashes, 0 old backups restored, 0 messages lost

    Audit: no conflicts among 100 votes

    """

  expect_report(arguments, stdout, fleet)
}

test "validators that were waiting stay, and fill their host, though the coordinator is down"
    with scenarios {
  fleet = """
    host 7 2
    host 3
    host full 1
    validator p 7
    validator q 7
    validator r 3
    validator s full

    """

  arguments = "--calm --rounds 12 --notice 4 --downtime 2 --drain 7@1 --drain 3@1"
    + " --cancel 7@4 --crash coordinator@4"
  stdout = """
    Fleet: 0 of 48 duties given
      host  capacity  at start  at end
      7            2         2       2
      3            -         1       1
      full         1         1       1

    Moves: 0 planned, 0 unplanned

    Missed deadlines: 1
      host  deadline  validators left
      3          5:0                1

    Missed duties: 14 of 48, worth 196 of 941
      cause              duties  reward
      uncertain history       8     176
      no permit               5      13
      host down               1       7

    Refused votes: 8
      reason             votes
      uncertain history      8

    Faults: 1 crash, 0 old backups restored, 0 messages lost

    Audit: no conflicts among 34 votes

    """

  expect_report(arguments, stdout, fleet)
}

test "a drain can be called off in its first round, and the trace says so" with scenarios {
  arguments =
    "--calm --hosts 2 --validators 1 --rounds 4 --notice 2 --drain 0@2 --cancel 0@2 --trace"
  stdout = """
    1:6 host 0 casts validator 0's vote 0->1 for block 892
    2:0 host 0's maintenance is called off
    2:6 host 0 casts validator 0's vote 0->2 for block 765
    3:1 host 0 casts validator 0's vote 1->3 for block 394
    4:6 host 0 casts validator 0's vote 2->4 for block 201
    Moves: 0 planned, 0 unplanned

    Missed deadlines: 0

    Missed duties: 0 of 4, worth 0 of 25

    Refused votes: 0

    Faults: 0 crashes, 0 old backups restored, 0 messages lost

    Audit: no conflicts among 4 votes

    """

  expect_report(arguments, stdout)
}
