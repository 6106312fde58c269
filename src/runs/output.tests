// A seed repeats its run, and --trace tells the same story as the report.
import server/scenarios
import /src/main { expect_report, run_tool, with_tool }

// This report was recorded, and not worked out. It notices any change in what a seed does, so if
// you meant to make one, record it again.
test "a run with every kind of fault gives the report that it always has" with scenarios {
  arguments = "--seed 3 --validators 8 --rounds 30 --drain 0@2 --drain 1@14 --loss 30 --delays 40"
    + " --duplicates 20 --crashes 6 --restores 70 --stalls 10 --forks 8"
  stdout = """
    Moves: 5 planned, 0 unplanned
      validator  from  to  first round        gap  gap's reward  history arrived
      4             0   2            5    4:3-5:4             0              4:5
      0             0   1            7    6:1-7:2             0              6:3
      1             1   2           16  15:2-16:3             0             15:3
      5             1   3           19  18:6-19:7             2             19:1
      0             1   3           20  19:2-20:3             0             19:3

    Missed deadlines: 0

    Missed duties: 60 of 240, worth 601 of 3501
      cause                           duties  reward
      uncertain history                   34     401
      host down                           22     180
      would surround an earlier vote       4      20

    Refused votes: 47
      reason                          votes
      uncertain history                  34
      second vote for one round           9
      would surround an earlier vote      4

    Faults: 8 crashes, 5 old backups restored, 512 messages lost

    Audit: no conflicts among 180 votes

    """

  expect_report(arguments, stdout)
}

test "a seed always gives the same run, and another seed gives another" with scenarios {
  with_tool(() => {
    first = run_tool("--seed 5")
    expect first.exit_code == 0 and run_tool("--seed 5") == first
    expect run_tool("--seed 6").stdout != first.stdout
  })
}

test "--trace prints the events, and then the same report" with scenarios {
  arguments = "--calm --validators 1 --hosts 2 --rounds 11 --drain 0@1 --notice 4"
    + " --downtime 2 --restore 1@7"
  with_tool(() => {
    output = run_tool("{arguments} --trace").stdout
    expect output.starts_with("1:6 host 0 casts validator 0's vote 0->1 for block 892\n")
    expect output.ends_with(run_tool(arguments).stdout)

    lines = output.lines()
    expect lines.has("2:7 validator 0 belongs to host 1 from round 4")
    expect lines.has("3:3 host 1 gets validator 0's history from host 0")
    expect lines.has("8:0 host 1 restarts from the backup of 0:0")
    expect lines.has("8:0 validator 0 misses a duty worth 8: uncertain history")
  })
}

test "--trace has a line for each fault that the report counts" with scenarios {
  with_tool(() => {
    lines = run_tool("--validators 4 --crashes 10 --restore coordinator@9 --trace").stdout.lines()
    crashes = lines.count(line => line.ends_with(" crashes"))
    restores = lines.count(line => line.contains(" restarts from the backup of "))
    lost = lines.count(line => line.contains(" a message to ") and line.ends_with(" is lost"))
    expect lines.has(
      "Faults: {crashes} crashes, {restores} old backups restored, {lost} messages lost"
    )
    expect lines.has("9:0 the coordinator crashes")
    expect lines.any(line => line.ends_with(" a message to the coordinator is lost"))
  })
}
