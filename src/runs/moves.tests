// Draining a host: which moves are planned, and what they cost.
import server/scenarios
import /src/main { expect_report, run_tool, with_tool }

pub const calm_report = """
  Moves: 6 planned, 0 unplanned
    validator  from  to  first round        gap  gap's reward  history arrived
    4             0   2            6    5:3-6:4             0              5:4
    0             0   1            7    6:3-7:4             0              6:4
    8             0   3            7    6:6-7:7             1              6:7
    20            0   3            8    7:5-8:6             5              7:6
    12            0   1           10   9:4-10:5             1              9:5
    16            0   2           11  10:1-11:2             0             10:2

  Missed deadlines: 0

  Missed duties: 3 of 960, worth 7 of 13053
    cause               duties  reward
    stopped for a move       3       7

  Refused votes: 0

  Faults: 0 crashes, 0 old backups restored, 0 messages lost

  Audit: no conflicts among 957 votes

  """

test "a calm run empties host 0, and misses only what it planned to" with scenarios {
  expect_report("--calm", calm_report)
}

test "the order of two drains of one host doesn't let a move run past a deadline" with scenarios {
  // Host 1's validators have nowhere to go until round 10, when both of its drains have begun.
  arguments = "--calm --hosts 2 --validators 4 --rounds 24 --notice 10 --downtime 0"
    + " --move-slots 4 --drain 0@0"
  with_tool(() => {
    result = run_tool("{arguments} --drain 1@4 --drain 1@2")
    expect result.stdout.starts_with("Moves: 0 planned, 2 unplanned")
    expect result == run_tool("{arguments} --drain 1@2 --drain 1@4")
  })
}
