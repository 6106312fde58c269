// These tests run the real main on a simulated machine.
import random
import server/scenarios { CommandResult, run_command, write_file }

pub fn with_tool(scene: fn()) { scenarios.run(main, autostart: false, scene) }

// `fleet` is the text of a file to pass to --fleet.
pub fn run_tool(arguments: Str, fleet: Str? = none) -> CommandResult {
  file = fleet else return run_command(arguments)
  write_file("fleet.txt", file)
  run_command("--fleet fleet.txt {arguments}")
}

pub fn expect_report(arguments: Str, stdout: Str, fleet: Str? = none) {
  with_tool(() => {
    expect run_tool(arguments, fleet) == CommandResult { stdout }
  })
}

pub fn expect_refusal(arguments: Str, message: Str, fleet: Str? = none) {
  with_tool(() => {
    result = run_tool(arguments, fleet)
    expect result.exit_code == 2 and result.stdout == "" and result.stderr.contains(message)
  })
}

test "a move that an old backup repeats isn't reported as planned again" with scenarios {
  // Both hosts are down with the coordinator, and for longer, so it has to go by that backup.
  with_tool(() => {
    lines = run_tool(
      "--calm --hosts 2 --validators 1 --rounds 30 --seed 7 --notice 2 --downtime 1"
        + " --move-slots 2 --drain 1@11 --drain 1@0 --drain 0@7 --restore coordinator@17"
        + " --crash 0@17 --crash 1@17 --crash 0@18 --crash 1@18"
    ).stdout.lines()
    expect lines[0] == "Moves: 2 planned, 1 unplanned"
    expect lines[2].words().list() == ["0", "0", "1", "9", "8:2-8:3", "0", "8:3"]
    expect lines[4].words().list() == ["0", "0", "1", "20", "unplanned", "-", "-"]
  })
}

// The words of each row in one of the report's tables.
pub fn rows_of(output: Str, title: Str) -> List<List<Text>> {
  part = output.split_text("\n\n").first_where(text => text.starts_with(title))
    else panic("the report has no such section")
  lines = part.lines()
  lines[min(2, lines.size)..].map(line => line.words().map(word => Text(word)))
}

const small_fleet = "host a\nhost b\nvalidator ann a\n"

table FleetMistake | arguments: Str                | message: Str {
  hosts            | "--hosts 4"                   | "--hosts can't be given with --fleet"
  validators       | "--validators 24"             | "--validators can't be given with --fleet"
  numbered_host    | "--calm --drain 0@4"          | "--drain names a host that doesn't exist"
  coordinator      | "--drain coordinator@4"       | "--drain names a host that doesn't exist"
  numbered_cancel  | "--cancel 0@8"                | "--cancel names a host that doesn't exist"
  crash            | "--restore a@3 --crash 1@3"   | "--crash names a host that isn't in the fleet"
  restore          | "--crash a@3 --restore ann@3" | "--restore names a host that isn't in the fleet"
  after_the_end    | "--crash a@41"                | "a round that doesn't exist"
  late_default     | "--rounds 11"                 | "more than --rounds"
}

test "an option that doesn't fit the fleet is refused by name" with scenarios {
  mistake = each(FleetMistake.all)
  expect_refusal(mistake.arguments, mistake.message, fleet: small_fleet)
}

test "a bad fleet file is refused, with its first bad line and the reason" with scenarios {
  (fleet, message) = each(
    (
      "host a\nhost b\n\n# keys\nvalidator ann a\nvalidator bob a\nvalidator ann b\nduty bob 0:1 5\n",
      "line 7: the validator is declared already",
    ),
    (
      "host a 1\nhost b\nvalidator ann a\nduty ann 2:0 4\nvalidator bob a\nduty ann 2:5 4\n",
      "line 5: the validator's host is full",
    ),
    ("host a\nvalidator ann a\n", "at least two hosts"),
    ("host a\nhost b\n", "at least one validator"),
  )

  expect_refusal("--calm", message, fleet)
}

test "a fleet file that can't be read is refused" with scenarios {
  expect_refusal("--fleet missing.txt", "no such file")
}

test "a fleet that spells out the numbers gives the same trace and report" (seed: u64)
    with scenarios {
  set_time_limit(120s)

  var rng = random.new(seed)
  hosts = rng.between(2, 4)
  validators = rng.between(1, 7)
  fleet = List.filled_by(hosts, host => "host {host}\n").join("")
    + List
      .filled_by(validators, validator => "validator {validator} {validator % hosts}\n")
      .join("")
  drains = List.filled_by(rng.below(4), _ => " --drain {rng.below(hosts)}@{rng.below(8)}")
  arguments = "--trace --seed {seed} --rounds 14 --notice {rng.between(2, 6)} --downtime 2"
    + " --crashes {rng.below(20)} --restore {rng.below(hosts)}@{rng.below(14)}{drains.join("")}"

  with_tool(() => {
    numbered = run_tool("--hosts {hosts} --validators {validators} {arguments}")
    named = run_tool(arguments, fleet)
    (trace, some(report)) = named.stdout.cut_text("Fleet: ") else panic("it has that section")
    (_, some(rest)) = report.cut_text("\n\n") else panic("others follow it")
    expect numbered.exit_code == 0
      and CommandResult { ..named, stdout: "{trace}{rest}" } == numbered
  })
}

test "moves take the cheapest gaps of the given calendar" with scenarios {
  fleet = """
    # Rack 1
    host old
    host east
    host west

    validator ann old
    validator bob old
    validator 48211 east

    duty ann 1:1 5
    duty ann 2:6 5
    duty ann 3:2 5
    duty ann 4:5 40000000
    duty ann 5:1 7
    duty ann 6:6 3
    duty ann 7:4 9
    duty ann 8:0 5
    duty bob 1:3 4
    duty bob 2:3 4
    duty bob 3:0 4
    duty bob 4:0 6
    duty bob 5:7 2
    duty bob 6:2 8
    duty bob 7:1 4
    duty bob 8:5 4
    duty 48211 1:0 1
    duty 48211 2:0 1
    duty 48211 3:0 1
    duty 48211 4:0 1
    duty 48211 5:0 1
    duty 48211 6:0 1
    duty 48211 7:0 1
    duty 48211 8:0 1

    """

  arguments = "--calm --rounds 8 --drain old@1 --notice 6 --lanes 1"
  stdout = """
    Fleet: 24 of 24 duties given
      host  capacity  at start  at end
      old          -         2       0
      east         -         1       2
      west         -         0       1

    Moves: 2 planned, 0 unplanned
      validator  from    to  first round      gap  gap's reward  history arrived
      ann         old  west            4  3:3-4:4             0              3:4
      bob         old  east            5  4:5-5:6             0              4:6

    Missed deadlines: 0

    Missed duties: 0 of 24, worth 0 of 40000083

    Refused votes: 0

    Faults: 0 crashes, 0 old backups restored, 0 messages lost

    Audit: no conflicts among 24 votes

    """

  expect_report(arguments, stdout, fleet)
}

test "the default drain empties the first host into those with room" with scenarios {
  fleet = """
    host zeta 5
    host small 1
    host shut 0
    host\tbig
    validator v9  zeta
    validator v2  big
    validator v7  zeta
    validator v1  big
    validator v5  zeta
      # v9 proposes a block
    duty v9 7:3 1000000000
    duty v9 6:7 500
    duty v9 15:0 9

    """.replace("\n", "\r\n")

  arguments = "--calm --rounds 14"
  stdout = """
    Fleet: 2 of 70 duties given
      host   capacity  at start  at end
      zeta          5         3       0
      small         1         0       1
      shut          0         0       0
      big           -         2       4

    Moves: 3 planned, 0 unplanned
      validator  from     to  first round       gap  gap's reward  history arrived
      v5         zeta    big            6   5:3-6:4             0              5:4
      v7         zeta    big            7   6:2-7:3             0              6:3
      v9         zeta  small           10  9:3-10:4             0              9:4

    Missed deadlines: 0

    Missed duties: 0 of 70, worth 0 of 1000001719

    Refused votes: 0

    Faults: 0 crashes, 0 old backups restored, 0 messages lost

    Audit: no conflicts among 70 votes

    """

  expect_report(arguments, stdout, fleet)
}

test "validators wait for room, and move once there is some" with scenarios {
  fleet = """
    host a
    host b 2
    host c 1
    validator p a
    validator q a
    validator r a
    validator s a
    validator t b

    """

  arguments = "--calm --rounds 20 --drain c@0 --drain a@2 --notice 5 --downtime 4 --seed 3"
  stdout = """
    Fleet: 0 of 100 duties given
      host  capacity  at start  at end
      a            -         4       2
      b            2         1       2
      c            1         0       1

    Moves: 1 planned, 1 unplanned
      validator  from  to  first round        gap  gap's reward  history arrived
      p             a   b            5    4:1-5:2             5              4:2
      q             a   c           11  unplanned             -                -

    Missed deadlines: 1
      host  deadline  validators left
      a          7:0                3

    Missed duties: 19 of 100, worth 94 of 1250
      cause               duties  reward
      host down               12      55
      uncertain history        6      34
      stopped for a move       1       5

    Refused votes: 6
      reason             votes
      uncertain history      6

    Faults: 0 crashes, 0 old backups restored, 0 messages lost

    Audit: no conflicts among 81 votes

    """

  expect_report(arguments, stdout, fleet)
}

test "options take host names, even those that are digits" with scenarios {
  fleet = """
    host 20
    host 10
    host spare 3
    validator k1 10
    validator k2 20
    validator k3 10
    validator k4 20

    """

  arguments = "--calm --rounds 20 --drain 10@2 --drain 20@3 --downtime 2"
    + " --restore coordinator@3 --crash spare@17 --seed 5"
  stdout = """
    Fleet: 0 of 80 duties given
      host   capacity  at start  at end
      20            -         2       0
      10            -         2       1
      spare         3         0       3

    Moves: 3 planned, 1 unplanned
      validator  from     to  first round        gap  gap's reward  history arrived
      k1           10  spare            4    3:1-4:2             0              3:2
      k3           10  spare            4    3:5-4:6             0              3:6
      k2           20  spare            7    6:1-7:2             0              6:2
      k4           20     10           14  unplanned             -                -

    Missed deadlines: 1
      host  deadline  validators left
      20        11:0                1

    Missed duties: 26 of 80, worth 291 of 921
      cause              duties  reward
      uncertain history      17      96
      host down               5     107
      no permit               4      88

    Refused votes: 17
      reason             votes
      uncertain history     17

    Faults: 2 crashes, 1 old backup restored, 0 messages lost

    Audit: no conflicts among 54 votes

    """

  expect_report(arguments, stdout, fleet)
}

test "the trace of a fleet uses its names" with scenarios {
  fleet = """
    host north
    host south
    validator ann north
    validator bob south

    """

  arguments = "--drain north@0 --restore south@5 --rounds 7 --notice 5"
    + " --move-slots 4 --seed 4 --loss 5 --trace"
  stdout = """
    0:0 validator ann belongs to host south from round 1
    0:2 host south gets validator ann's history from host north
    0:3 host south gets validator ann's history from host north
    1:4 host south casts validator ann's vote 0->1 for block 631
    1:4 host south casts validator bob's vote 0->1 for block 991
    2:2 host south casts validator bob's vote 0->2 for block 676
    2:7 a message to host north is lost
    2:7 host south casts validator ann's vote 0->2 for block 929
    3:0 a message to the coordinator is lost
    3:1 host south casts validator bob's vote 1->3 for block 489
    3:3 host south casts validator ann's vote 1->3 for block 131
    4:0 host south casts validator ann's vote 2->4 for block 986
    4:0 host south casts validator bob's vote 2->4 for block 502
    4:2 a message to host south is lost
    4:5 a message to host north is lost
    4:6 a message to host south is lost
    5:0 host north is switched off for maintenance
    5:0 host south crashes
    5:0 validator ann misses a duty worth 40: host down
    5:5 a message to host south is lost
    5:6 a message to host south is lost
    5:6 validator bob misses a duty worth 1: host down
    6:0 host south restarts from the backup of 0:0
    6:0 validator bob misses a duty worth 160: no permit
    6:2 a message to host south is lost
    6:6 host south refuses validator ann's vote 4->6 for block 394: uncertain history
    6:6 validator ann misses a duty worth 6: uncertain history
    7:0 host south refuses validator ann's vote 5->7 for block 140: uncertain history
    7:0 validator ann misses a duty worth 3: uncertain history
    7:0 host south refuses validator bob's vote 5->7 for block 119: uncertain history
    7:0 validator bob misses a duty worth 7: uncertain history
    7:3 a message to host north is lost
    7:5 a message to host south is lost
    Fleet: 0 of 14 duties given
      host   capacity  at start  at end
      north         -         1       0
      south         -         1       2

    Moves: 1 planned, 0 unplanned
      validator   from     to  first round      gap  gap's reward  history arrived
      ann        north  south            1  0:1-0:4             0              0:2

    Missed deadlines: 0

    Missed duties: 6 of 14, worth 217 of 267
      cause              duties  reward
      uncertain history       3      16
      host down               2      41
      no permit               1     160

    Refused votes: 3
      reason             votes
      uncertain history      3

    Faults: 1 crash, 1 old backup restored, 10 messages lost

    Audit: no conflicts among 8 votes

    """

  expect_report(arguments, stdout, fleet)
}

test "a later drain leaves an earlier move planned, and its deadline met" with scenarios {
  arguments = "--calm --hosts 3 --validators 1 --seed 12 --drain 0@4 --drain 1@12"
    + " --crash coordinator@9 --crash coordinator@10 --crash coordinator@11"
  stdout = """
    Moves: 2 planned, 0 unplanned
      validator  from  to  first round        gap  gap's reward  history arrived
      0             0   1           14  10:1-11:2             0             10:2
      0             1   2           19  18:2-19:3             0             18:3

    Missed deadlines: 0

    Missed duties: 5 of 40, worth 23 of 360
      cause              duties  reward
      no permit               3      16
      uncertain history       2       7

    Refused votes: 2
      reason             votes
      uncertain history      2

    Faults: 3 crashes, 0 old backups restored, 0 messages lost

    Audit: no conflicts among 35 votes

    """

  expect_report(arguments, stdout)
}

test "two planned moves with no permit between them each have a row" with scenarios {
  arguments = "--calm --hosts 3 --validators 1 --notice 3 --seed 194 --drain 0@4 --drain 1@7"
    + " --crash coordinator@5"
  stdout = """
    Moves: 2 planned, 0 unplanned
      validator  from  to  first round      gap  gap's reward  history arrived
      0             0   1            8  5:1-6:2             0              5:2
      0             1   2            8  7:6-8:7             9              7:7

    Missed deadlines: 0

    Missed duties: 4 of 40, worth 205 of 854
      cause               duties  reward
      no permit                2      16
      stopped for a move       1       9
      uncertain history        1     180

    Refused votes: 1
      reason             votes
      uncertain history      1

    Faults: 1 crash, 0 old backups restored, 0 messages lost

    Audit: no conflicts among 36 votes

    """

  expect_report(arguments, stdout)
}

test "a move away and back has both its rows, and both its lines in the trace" with scenarios {
  arguments = "--calm --hosts 2 --validators 1 --notice 2 --downtime 0 --seed 3 --drain 1@1"
    + " --drain 0@2 --drain 1@4 --rounds 7 --trace"
  stdout = """
    1:0 host 0 casts validator 0's vote 0->1 for block 694
    2:0 host 0 casts validator 0's vote 0->2 for block 153
    3:0 host 1 is switched off for maintenance
    3:0 host 1 restarts
    3:7 host 0 casts validator 0's vote 1->3 for block 246
    4:0 host 0 is switched off for maintenance
    4:0 host 0 restarts
    4:0 validator 0 belongs to host 1 from round 5
    4:0 validator 0 belongs to host 0 from round 5
    4:0 host 0 casts validator 0's vote 2->4 for block 786
    4:2 host 0 gets validator 0's history from host 1
    4:3 host 0 gets validator 0's history from host 1
    5:1 validator 0 misses a duty worth 5: stopped for a move
    6:0 host 1 is switched off for maintenance
    6:0 host 1 restarts
    6:0 host 0 casts validator 0's vote 4->6 for block 145
    7:3 host 0 casts validator 0's vote 5->7 for block 518
    Moves: 1 planned, 1 unplanned
      validator  from  to  first round        gap  gap's reward  history arrived
      0             0   1            5  unplanned             -                -
      0             1   0            5    4:1-5:2             5              4:2

    Missed deadlines: 1
      host  deadline  validators left
      0          4:0                1

    Missed duties: 1 of 7, worth 5 of 150
      cause               duties  reward
      stopped for a move       1       5

    Refused votes: 0

    Faults: 0 crashes, 0 old backups restored, 0 messages lost

    Audit: no conflicts among 6 votes

    """

  expect_report(arguments, stdout)
}

test "a planned move keeps its row though the next one is dropped" with scenarios {
  arguments = "--calm --validators 1 --seed 358 --notice 5 --rounds 16 --drain 0@2 --drain 1@8"
    + " --cancel 1@9 --crash coordinator@3 --crash coordinator@4 --crash coordinator@5"
    + " --crash coordinator@6"
  stdout = """
    Moves: 1 planned, 0 unplanned
      validator  from  to  first round      gap  gap's reward  history arrived
      0             0   1            9  5:1-6:2             6              5:2

    Missed deadlines: 0

    Missed duties: 6 of 16, worth 187 of 556
      cause              duties  reward
      no permit               4      21
      uncertain history       2     166

    Refused votes: 2
      reason             votes
      uncertain history      2

    Faults: 4 crashes, 0 old backups restored, 0 messages lost

    Audit: no conflicts among 10 votes

    """

  expect_report(arguments, stdout)
}

test "an unplanned move that follows a planned one shares its first round" with scenarios {
  arguments = "--calm --hosts 3 --validators 3 --seed 30 --notice 2 --move-slots 2 --rounds 14"
    + " --drain 0@2 --drain 1@4 --crash coordinator@3 --crash coordinator@4"
    + " --crash coordinator@5 --crash coordinator@6"
  stdout = """
    Moves: 1 planned, 2 unplanned
      validator  from  to  first round        gap  gap's reward  history arrived
      0             0   1            9    3:4-3:5             0              3:5
      0             1   2            9  unplanned             -                -
      1             1   2            9  unplanned             -                -

    Missed deadlines: 1
      host  deadline  validators left
      1          6:0                2

    Missed duties: 19 of 42, worth 264 of 768
      cause              duties  reward
      no permit              13      70
      uncertain history       6     194

    Refused votes: 6
      reason             votes
      uncertain history      6

    Faults: 4 crashes, 0 old backups restored, 0 messages lost

    Audit: no conflicts among 23 votes

    """

  expect_report(arguments, stdout)
}

test "an unplanned row leads to the host that a planned move leaves" with scenarios {
  arguments = "--calm --hosts 3 --validators 5 --seed 491 --notice 2 --downtime 0 --rounds 14"
    + " --drain 0@3 --drain 1@5 --drain 2@7 --crash coordinator@2 --crash coordinator@3"
    + " --crash coordinator@4 --crash coordinator@5"
  stdout = """
    Moves: 2 planned, 2 unplanned
      validator  from  to  first round        gap  gap's reward  history arrived
      1             1   2            8  unplanned             -                -
      1             2   1            8    7:2-8:3           180              7:3
      2             2   1            8    7:4-8:5             4              7:5
      4             1   0            8  unplanned             -                -

    Missed deadlines: 2
      host  deadline  validators left
      0          5:0                2
      1          7:0                2

    Missed duties: 30 of 70, worth 543 of 1254
      cause               duties  reward
      no permit               20     286
      uncertain history        8      73
      stopped for a move       2     184

    Refused votes: 8
      reason             votes
      uncertain history      8

    Faults: 4 crashes, 0 old backups restored, 0 messages lost

    Audit: no conflicts among 40 votes

    """

  expect_report(arguments, stdout)
}

// Both hosts are down with the coordinator, and for longer, so it goes by a backup with no moves.
const forgetful = "--calm --hosts 2 --validators 1 --rounds 16 --drain 0@5 --restore coordinator@7"
  + " --crash 0@7 --crash 1@7 --crash 0@8 --crash 1@8"

test "a move that's forgotten before its first permit has no row" with scenarios {
  with_tool(() => {
    output =
      run_tool("{forgetful} --seed 8 --notice 3 --downtime 0 --crash coordinator@6 --trace").stdout
    expect output.contains("6:5 host 1 gets validator 0's history from host 0\n")
    expect output.contains("Moves: 0 planned, 0 unplanned\n")
  })
}

test "a forgotten move keeps the row that it had, and one that's planned afresh has its own"
    with scenarios {
  with_tool(() => {
    expect rows_of(run_tool(forgetful).stdout, "Moves: ").map(row => row.join(" "))
      == ["0 0 1 7 6:3-7:4 0 6:4", "0 1 0 10 unplanned - -", "0 0 1 10 9:3-10:4 0 9:4"]
  })
}
