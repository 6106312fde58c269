// Options that are refused, the rates of faults, and the help.
import random
import server/scenarios
import /src/main { expect_refusal, expect_report, run_tool, with_tool }

table Mistake    | arguments: Str                     | message: Str {
  one_host       | "--hosts 1"                        | "--hosts"
  no_rounds      | "--rounds 0"                       | "--rounds"
  huge           | "--validators 9223372036854775807" | "--validators"
  short_notice   | "--notice 1"                       | "--notice"
  no_lanes       | "--lanes 0"                        | "--lanes"
  no_round       | "--drain 1"                        | "HOST@ROUND"
  negative       | "--drain 1@-2"                     | "HOST@ROUND"
  unknown_host   | "--drain 4@1"                      | "a host that doesn't exist"
  too_late       | "--drain 0@33"                     | "more than --rounds"
  not_a_node     | "--crash boss@3"                   | "coordinator@ROUND"
  not_a_number   | "--drain old@3"                    | "--drain must be HOST@ROUND, as in 0@4"
  not_restorable | "--restore old@3"                  | "--restore must be HOST@ROUND or coordinator@ROUND"
  late_default   | "--rounds 11"                      | "more than --rounds"
  unknown_node   | "--crash 4@3"                      | "a host or a round that doesn't exist"
  after_the_end  | "--restore coordinator@41"         | "a host or a round that doesn't exist"
  cancel_form    | "--cancel 0"                       | "--cancel"
  cancel_name    | "--cancel old@8"                   | "--cancel names a host that doesn't exist"
  cancel_host    | "--cancel 4@8"                     | "--cancel names a host that doesn't exist"
  early_cancel   | "--cancel 0@3"                     | "--cancel's round"
  late_cancel    | "--calm --cancel 0@12"             | "--cancel's round"
  not_drained    | "--calm --drain 0@4 --cancel 1@6"  | "--cancel's round"
  late_canceled  | "--drain 0@33 --cancel 0@34"       | "more than --rounds"
}

test "a wrong option exits with 2, and says what's wrong" with scenarios {
  mistake = each(Mistake.all)
  expect_refusal(mistake.arguments, mistake.message)
}

test "of several mistakes, the user is told of a bad form first, and then of each option in turn"
    with scenarios {
  (arguments, message) = each(
    ("--cancel 0 --drain old@4", "--cancel must be HOST@ROUND, as in 0@4"),
    ("--crash 1 --drain old@4", "--crash must be HOST@ROUND or coordinator@ROUND"),
    ("--crash old@3 --drain old@4", "--drain must be HOST@ROUND, as in 0@4"),
    ("--restore old@3 --crash old@3", "--crash must be HOST@ROUND or coordinator@ROUND"),
    ("--drain 4@1 --restore old@3", "--restore must be HOST@ROUND or coordinator@ROUND"),
    ("--drain 0@33 --drain 4@1", "--drain names a host that doesn't exist"),
    ("--cancel 4@8 --drain 0@33", "a --drain's round plus --notice is more than --rounds"),
    ("--crash 4@3 --cancel old@8", "--cancel names a host that doesn't exist"),
  )

  expect_refusal(arguments, "handover: {message} (see --help)\n")
}

test "fewer than 12 rounds are enough with an earlier drain, or a shorter notice" with scenarios {
  arguments = each("--rounds 11 --drain 0@3", "--rounds 11 --notice 7")
  with_tool(() => { expect run_tool(arguments).exit_code == 0 })
}

const small_fleet = "host a\nhost b\nvalidator ann a\n"

table FleetMistake | arguments: Str                | message: Str {
  hosts            | "--hosts 4"                   | "--hosts can't be given with --fleet"
  validators       | "--validators 24"             | "--validators can't be given with --fleet"
  numbered_host    | "--calm --drain 0@4"          | "--drain names a host that doesn't exist"
  coordinator      | "--drain coordinator@4"       | "--drain names a host that doesn't exist"
  numbered_cancel  | "--cancel 0@8"                | "--cancel names a host that doesn't exist"
  crash            | "--restore a@3 --crash 1@3"   | "--crash names a host that isn't in the fleet"
  restore          | "--crash a@3 --restore ann@3" | "--restore names a host that isn't in the fleet"
  after_the_end    | "--crash a@41"                | "a round that doesn't exist"
  late_default     | "--rounds 11"                 | "more than --rounds"
}

test "an option that doesn't fit the fleet is refused by name" with scenarios {
  mistake = each(FleetMistake.all)
  expect_refusal(mistake.arguments, mistake.message, fleet: small_fleet)
}

test "--calm keeps a rate that's given before it" with scenarios {
  arguments = "--loss 10 --calm"
  stdout = """
    Moves: 6 planned, 0 unplanned
      validator  from  to  first round        gap  gap's reward  history arrived
      4             0   2            6    5:3-6:4             0              5:4
      0             0   1            7    6:3-7:4             0              6:4
      8             0   3            7    6:6-7:7             1              6:7
      20            0   3            8    7:5-8:6             5              7:7
      12            0   1           10   9:4-10:5             1              9:5
      16            0   2           11  10:1-11:2             0             10:2

    Missed deadlines: 0

    Missed duties: 3 of 960, worth 7 of 13053
      cause               duties  reward
      stopped for a move       3       7

    Refused votes: 0

    Faults: 0 crashes, 0 old backups restored, 143 messages lost

    Audit: no conflicts among 957 votes

    """

  expect_report(arguments, stdout)
}

test "--calm keeps the rates that are given after it, and sets the others to 0" with scenarios {
  arguments = "--calm --crashes 10 --forks 5 --validators 8 --rounds 20"
  stdout = """
    Moves: 2 planned, 0 unplanned
      validator  from  to  first round      gap  gap's reward  history arrived
      0             0   1            7  6:3-7:4             0              6:4
      4             0   2            9  8:4-9:5             0              8:5

    Missed deadlines: 0

    Missed duties: 65 of 160, worth 812 of 2121
      cause                           duties  reward
      uncertain history                   33     376
      no permit                           18     188
      host down                           12     234
      would surround an earlier vote       2      14

    Refused votes: 38
      reason                          votes
      uncertain history                  33
      second vote for one round           3
      would surround an earlier vote      2

    Faults: 7 crashes, 0 old backups restored, 0 messages lost

    Audit: no conflicts among 95 votes

    """

  expect_report(arguments, stdout)
}

table Rate   | usual: Int {
  loss       | 10
  delays     | 20
  duplicates | 5
  crashes    | 2
  restores   | 50
  stalls     | 5
  forks      | 2
}

test "a rate that's given always counts, and --calm only decides the others" (seed: u64)
    with scenarios {
  set_time_limit(120s)

  is_calm = each(true, false)
  var rng = random.new(seed), given = List<Text>(), spelled_out = List<Text>()
  for rate in Rate.all {
    // A rate may be given at its default, or at 0.
    chosen = [rate.usual, 0, rng.between(1, 90)][rng.below(3)]
    is_given = rng.chance(0.5)
    if is_given { given.push("--{rate.name} {chosen}") }

    percent = if is_given { chosen } else if is_calm { 0 } else { rate.usual }
    spelled_out.push("--{rate.name} {percent}")
  }

  if is_calm { given.insert(rng.between(0, given.size), "--calm") }
  with_tool(() => {
    arguments = "--seed {seed} --validators 4 --rounds 20"
    result = run_tool("{arguments} {given.join(" ")}")
    expect result.exit_code == 0 and result == run_tool("{arguments} {spelled_out.join(" ")}")
  })
}

test "chosen faults happen even in a calm run" with scenarios {
  with_tool(() => {
    result = run_tool("--calm --crash 1@20 --restore coordinator@7 --restore 0@6")
    expect result.stdout.contains("Faults: 3 crashes, 2 old backups restored, 0 messages lost")
  })
}

// What the help says of one option.
fn help_for(name: Str) -> Text {
  lines = run_tool("--help").stdout.lines().map(line => Text(line.trim()))
  lines.first_where(line => line.starts_with("--{name} ")) else panic("it has every option")
}

test "the help has each rate's default, and says that --calm keeps those that are given"
    with scenarios {
  with_tool(() => {
    for rate in Rate.all {
      expect help_for(rate.name).contains(" {rate.usual} by default")
    }

    expect help_for("calm").contains("set every percentage that isn't given to 0")
  })
}

// power.tests and chain.tests measure these two rates.
test "the help says what --crashes and --stalls count" with scenarios {
  with_tool(() => {
    expect help_for("crashes").contains("average crashes of a node per 100 rounds that it runs")
    expect help_for("stalls").contains("in each round that no earlier stall covers")
  })
}
