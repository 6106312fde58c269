// What a crash or a restore of the coordinator costs, and which moves outlast it.
import server/scenarios
import /src/main { expect_report, rows_of, run_tool, with_tool }

test "--restore uses a backup from before the crash" with scenarios {
  // The coordinator is down in round 7, and a backup is due just as it comes back.
  with_tool(() => {
    lines = run_tool("--calm --restore coordinator@7 --trace").stdout.lines()
    expect lines.any(line => line.starts_with("8:0 the coordinator restarts from the backup of "))
    expect not lines.has("8:0 the coordinator restarts from the backup of 8:0")
  })
}

const mid_drain_report = """
  Moves: 6 planned, 0 unplanned
    validator  from  to  first round        gap  gap's reward  history arrived
    4             0   2            6    5:3-6:4             0              5:4
    0             0   1            7    6:3-7:4             0              6:4
    8             0   3            7    6:6-7:7             1              6:7
    12            0   1           10   9:4-10:5             1              9:5
    20            0   3           10    7:5-8:6             5              7:6
    16            0   2           11  10:1-11:2             0             10:2

  Missed deadlines: 0

  Missed duties: 76 of 960, worth 959 of 13053
    cause               duties  reward
    uncertain history       47     793
    no permit               27     164
    stopped for a move       2       2

  Refused votes: 47
    reason             votes
    uncertain history     47

  Faults: 1 crash, 1 old backup restored, 0 messages lost

  Audit: no conflicts among 884 votes

  """

test "a restored coordinator keeps the moves that were made, and those that were planned"
    with scenarios {
  expect_report("--calm --restore coordinator@7", mid_drain_report)
}

test "a plain crash of the coordinator costs just the turns that it may have promised"
    with scenarios {
  expect_report(
    "--calm --crash coordinator@7",
    mid_drain_report.replace("1 old backup", "0 old backups"),
  )
}

test "a restored coordinator sends nobody back after the maintenance is over" with scenarios {
  arguments = "--calm --validators 12 --rounds 20 --notice 6 --downtime 1 --seed 3"
    + " --restore coordinator@13"
  stdout = """
    Moves: 3 planned, 0 unplanned
      validator  from  to  first round      gap  gap's reward  history arrived
      4             0   2            6  5:6-6:7             3              5:7
      0             0   1            7  6:1-7:2             0              6:2
      8             0   3            9  8:2-9:3             0              8:3

    Missed deadlines: 0

    Missed duties: 37 of 240, worth 412 of 2916
      cause               duties  reward
      uncertain history       24     346
      no permit               12      63
      stopped for a move       1       3

    Refused votes: 24
      reason             votes
      uncertain history     24

    Faults: 1 crash, 1 old backup restored, 0 messages lost

    Audit: no conflicts among 203 votes

    """

  expect_report(arguments, stdout)
}

test "a restored coordinator keeps the moves while their old host is off" with scenarios {
  arguments = "--calm --validators 12 --rounds 20 --notice 7 --drain 0@4 --drain 1@13"
    + " --seed 3 --restore coordinator@12"
  stdout = """
    Moves: 7 planned, 0 unplanned
      validator  from  to  first round        gap  gap's reward  history arrived
      0             0   1            7    6:1-7:2             0              6:2
      8             0   3            9    8:2-9:3             0              8:3
      4             0   2           10   9:2-10:3             0              9:3
      1             1   3           16  15:2-16:3             0             15:3
      0             1   2           17  16:2-17:3             2             16:3
      5             1   2           19  18:6-19:7             2             18:7
      9             1   3           19  18:1-19:2             0             18:2

    Missed deadlines: 0

    Missed duties: 40 of 240, worth 419 of 2916
      cause               duties  reward
      uncertain history       24     345
      no permit               14      70
      stopped for a move       2       4

    Refused votes: 24
      reason             votes
      uncertain history     24

    Faults: 1 crash, 1 old backup restored, 0 messages lost

    Audit: no conflicts among 200 votes

    """

  expect_report(arguments, stdout)
}

test "a host that comes back along with a restored coordinator still gets its permits"
    with scenarios {
  // Host 0 is off in rounds 12 to 17 with its validators on it, and host 1 is running.
  arguments = "--calm --hosts 2 --drain 0@4 --drain 1@11"
  with_tool(() => {
    crashed = run_tool("{arguments} --crash coordinator@17").stdout
    expect rows_of(crashed, "Missed deadlines: ")[0] == ["0", "12:0", "12"]
    expect run_tool("{arguments} --restore coordinator@17").stdout
      == crashed.replace("0 old backups", "1 old backup")
  })
}
