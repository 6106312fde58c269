// The operator's own hosts, validators and duties. src/fleet.tests has the file's format.
import random
import server/scenarios { CommandResult }
import /src/faults { Faults }
import /src/main { expect_refusal, expect_report, run_tool, with_tool }
import /src/simulation { Scenario, each_slot }
import /src/votes { has_conflict }
import ./moves { check_plans }
import ./observers { events_of }
import ./samples { any_fleet, drain, duty_count, no_maintenance }

test "a bad fleet file is refused, with its first bad line and the reason" with scenarios {
  (fleet, message) = each(
    (
      "host a\nhost b\n\n# keys\nvalidator ann a\nvalidator bob a\nvalidator ann b\nduty bob 0:1 5\n",
      "line 7: the validator is declared already",
    ),
    (
      "host a 1\nhost b\nvalidator ann a\nduty ann 2:0 4\nvalidator bob a\nduty ann 2:5 4\n",
      "line 5: the validator's host is full",
    ),
    ("host a\nvalidator ann a\n", "at least two hosts"),
    ("host a\nhost b\n", "at least one validator"),
  )

  expect_refusal("--calm", message, fleet)
}

test "a fleet file that can't be read is refused" with scenarios {
  expect_refusal("--fleet missing.txt", "no such file")
}

test "a fleet that spells out the numbers gives the same trace and report" (seed: u64)
    with scenarios {
  set_time_limit(120s)

  var rng = random.new(seed)
  hosts = rng.between(2, 4)
  validators = rng.between(1, 7)
  fleet = List.filled_by(hosts, host => "host {host}\n").join("")
    + List
      .filled_by(validators, validator => "validator {validator} {validator % hosts}\n")
      .join("")
  drains = List.filled_by(rng.below(4), _ => " --drain {rng.below(hosts)}@{rng.below(8)}")
  arguments = "--trace --seed {seed} --rounds 14 --notice {rng.between(2, 6)} --downtime 2"
    + " --crashes {rng.below(20)} --restore {rng.below(hosts)}@{rng.below(14)}{drains.join("")}"

  with_tool(() => {
    numbered = run_tool("--hosts {hosts} --validators {validators} {arguments}")
    named = run_tool(arguments, fleet)
    (trace, some(report)) = named.stdout.cut_text("Fleet: ") else panic("it has that section")
    (_, some(rest)) = report.cut_text("\n\n") else panic("others follow it")
    expect numbered.exit_code == 0
      and CommandResult { ..named, stdout: "{trace}{rest}" } == numbered
  })
}

test "options take host names, even those that are digits" with scenarios {
  fleet = """
    host 20
    host 10
    host spare 3
    validator k1 10
    validator k2 20
    validator k3 10
    validator k4 20

    """

  arguments = "--calm --rounds 20 --drain 10@2 --drain 20@3 --downtime 2"
    + " --restore coordinator@3 --crash spare@17 --seed 5"
  stdout = """
    Fleet: 0 of 80 duties given
      host   capacity  at start  at end
      20            -         2       0
      10            -         2       1
      spare         3         0       3

    Moves: 3 planned, 1 unplanned
      validator  from     to  first round        gap  gap's reward  history arrived
      k1           10  spare            4    3:1-4:2             0              3:2
      k3           10  spare            4    3:5-4:6             0              3:6
      k2           20  spare            7    6:1-7:2             0              6:2
      k4           20     10           14  unplanned             -                -

    Missed deadlines: 1
      host  deadline  validators left
      20        11:0                1

    Missed duties: 26 of 80, worth 291 of 921
      cause              duties  reward
      uncertain history      17      96
      host down               5     107
      no permit               4      88

    Refused votes: 17
      reason             votes
      uncertain history     17

    Faults: 2 crashes, 1 old backup restored, 0 messages lost

    Audit: no conflicts among 54 votes

    """

  expect_report(arguments, stdout, fleet)
}

test "the trace of a fleet uses its names" with scenarios {
  fleet = """
    host north
    host south
    validator ann north
    validator bob south

    """

  arguments = "--drain north@0 --restore south@5 --rounds 7 --notice 5"
    + " --move-slots 4 --seed 4 --loss 5 --trace"
  stdout = """
    0:0 validator ann belongs to host south from round 1
    0:2 host south gets validator ann's history from host north
    0:3 host south gets validator ann's history from host north
    1:4 host south casts validator ann's vote 0->1 for block 631
    1:4 host south casts validator bob's vote 0->1 for block 991
    2:2 host south casts validator bob's vote 0->2 for block 676
    2:7 a message to host north is lost
    2:7 host south casts validator ann's vote 0->2 for block 929
    3:0 a message to the coordinator is lost
    3:1 host south casts validator bob's vote 1->3 for block 489
    3:3 host south casts validator ann's vote 1->3 for block 131
    4:0 host south casts validator ann's vote 2->4 for block 986
    4:0 host south casts validator bob's vote 2->4 for block 502
    4:2 a message to host south is lost
    4:5 a message to host north is lost
    4:6 a message to host south is lost
    5:0 host north is switched off for maintenance
    5:0 host south crashes
    5:0 validator ann misses a duty worth 40: host down
    5:5 a message to host south is lost
    5:6 a message to host south is lost
    5:6 validator bob misses a duty worth 1: host down
    6:0 host south restarts from the backup of 0:0
    6:0 validator bob misses a duty worth 160: no permit
    6:2 a message to host south is lost
    6:6 host south refuses validator ann's vote 4->6 for block 394: uncertain history
    6:6 validator ann misses a duty worth 6: uncertain history
    7:0 host south refuses validator ann's vote 5->7 for block 140: uncertain history
    7:0 validator ann misses a duty worth 3: uncertain history
    7:0 host south refuses validator bob's vote 5->7 for block 119: uncertain history
    7:0 validator bob misses a duty worth 7: uncertain history
    7:3 a message to host north is lost
    7:5 a message to host south is lost
    Fleet: 0 of 14 duties given
      host   capacity  at start  at end
      north         -         1       0
      south         -         1       2

    Moves: 1 planned, 0 unplanned
      validator   from     to  first round      gap  gap's reward  history arrived
      ann        north  south            1  0:1-0:4             0              0:2

    Missed deadlines: 0

    Missed duties: 6 of 14, worth 217 of 267
      cause              duties  reward
      uncertain history       3      16
      host down               2      41
      no permit               1     160

    Refused votes: 3
      reason             votes
      uncertain history      3

    Faults: 1 crash, 1 old backup restored, 10 messages lost

    Audit: no conflicts among 8 votes

    """

  expect_report(arguments, stdout, fleet)
}

test "moves take the cheapest gaps of the given calendar" with scenarios {
  fleet = """
    # Rack 1
    host old
    host east
    host west

    validator ann old
    validator bob old
    validator 48211 east

    duty ann 1:1 5
    duty ann 2:6 5
    duty ann 3:2 5
    duty ann 4:5 40000000
    duty ann 5:1 7
    duty ann 6:6 3
    duty ann 7:4 9
    duty ann 8:0 5
    duty bob 1:3 4
    duty bob 2:3 4
    duty bob 3:0 4
    duty bob 4:0 6
    duty bob 5:7 2
    duty bob 6:2 8
    duty bob 7:1 4
    duty bob 8:5 4
    duty 48211 1:0 1
    duty 48211 2:0 1
    duty 48211 3:0 1
    duty 48211 4:0 1
    duty 48211 5:0 1
    duty 48211 6:0 1
    duty 48211 7:0 1
    duty 48211 8:0 1

    """

  arguments = "--calm --rounds 8 --drain old@1 --notice 6 --lanes 1"
  stdout = """
    Fleet: 24 of 24 duties given
      host  capacity  at start  at end
      old          -         2       0
      east         -         1       2
      west         -         0       1

    Moves: 2 planned, 0 unplanned
      validator  from    to  first round      gap  gap's reward  history arrived
      ann         old  west            4  3:3-4:4             0              3:4
      bob         old  east            5  4:5-5:6             0              4:6

    Missed deadlines: 0

    Missed duties: 0 of 24, worth 0 of 40000083

    Refused votes: 0

    Faults: 0 crashes, 0 old backups restored, 0 messages lost

    Audit: no conflicts among 24 votes

    """

  expect_report(arguments, stdout, fleet)
}

test "the default drain empties the first host into those with room" with scenarios {
  fleet = """
    host zeta 5
    host small 1
    host shut 0
    host\tbig
    validator v9  zeta
    validator v2  big
    validator v7  zeta
    validator v1  big
    validator v5  zeta
      # v9 proposes a block
    duty v9 7:3 1000000000
    duty v9 6:7 500
    duty v9 15:0 9

    """.replace("\n", "\r\n")

  arguments = "--calm --rounds 14"
  stdout = """
    Fleet: 2 of 70 duties given
      host   capacity  at start  at end
      zeta          5         3       0
      small         1         0       1
      shut          0         0       0
      big           -         2       4

    Moves: 3 planned, 0 unplanned
      validator  from     to  first round       gap  gap's reward  history arrived
      v5         zeta    big            6   5:3-6:4             0              5:4
      v7         zeta    big            7   6:2-7:3             0              6:3
      v9         zeta  small           10  9:3-10:4             0              9:4

    Missed deadlines: 0

    Missed duties: 0 of 70, worth 0 of 1000001719

    Refused votes: 0

    Faults: 0 crashes, 0 old backups restored, 0 messages lost

    Audit: no conflicts among 70 votes

    """

  expect_report(arguments, stdout, fleet)
}

test "validators wait for room, and move once there is some" with scenarios {
  fleet = """
    host a
    host b 2
    host c 1
    validator p a
    validator q a
    validator r a
    validator s a
    validator t b

    """

  arguments = "--calm --rounds 20 --drain c@0 --drain a@2 --notice 5 --downtime 4 --seed 3"
  stdout = """
    Fleet: 0 of 100 duties given
      host  capacity  at start  at end
      a            -         4       2
      b            2         1       2
      c            1         0       1

    Moves: 1 planned, 1 unplanned
      validator  from  to  first round        gap  gap's reward  history arrived
      p             a   b            5    4:1-5:2             5              4:2
      q             a   c           11  unplanned             -                -

    Missed deadlines: 1
      host  deadline  validators left
      a          7:0                3

    Missed duties: 19 of 100, worth 94 of 1250
      cause               duties  reward
      host down               12      55
      uncertain history        6      34
      stopped for a move       1       5

    Refused votes: 6
      reason             votes
      uncertain history      6

    Faults: 0 crashes, 0 old backups restored, 0 messages lost

    Audit: no conflicts among 81 votes

    """

  expect_report(arguments, stdout, fleet)
}

test "hosts that are emptied at once get the room in the order of their --drain options"
    with scenarios {
  fleet = """
    host a
    host b
    host spare 1
    validator ann a
    validator bob b

    """

  arguments = "--calm --rounds 14 --notice 6 --downtime 2 --drain b@2 --drain a@2"
  stdout = """
    Fleet: 0 of 28 duties given
      host   capacity  at start  at end
      a             -         1       1
      b             -         1       0
      spare         1         0       1

    Moves: 1 planned, 0 unplanned
      validator  from     to  first round      gap  gap's reward  history arrived
      bob           b  spare            5  4:1-5:2             0              4:2

    Missed deadlines: 1
      host  deadline  validators left
      a          8:0                1

    Missed duties: 4 of 28, worth 18 of 506
      cause              duties  reward
      host down               2      13
      uncertain history       2       5

    Refused votes: 2
      reason             votes
      uncertain history      2

    Faults: 0 crashes, 0 old backups restored, 0 messages lost

    Audit: no conflicts among 24 votes

    """

  expect_report(arguments, stdout, fleet)
}

test "each validator votes on the host where the operator placed it" {
  var scenario = no_maintenance()
  scenario.policy.first_hosts = [2, 2, 0, 2, 2, 0]
  events = events_of(scenario)
  expect events.size == duty_count(scenario)
  expect events.all(
    event => event is :voted(host, vote, _) and host == scenario.policy.first_hosts[vote.validator]
  )
}

test "with any fleet, the coordinator plans as the plain planner does" (seed: u64) {
  check_plans(any_fleet(seed))
}

// No slot's plan may overfill a host, and no votes may conflict.
pub fn check_capacities(scenario: Scenario) {
  at_end = each_slot(scenario, (_, cluster, _) => {
    placements = cluster.coordinator.book.plan.placements.value
    for host, limit in scenario.policy.capacities {
      capacity = limit else continue
      expect placements.count(placement => placement.host == host) <= capacity
    }
  })

  expect not has_conflict(at_end.cast)
}

test "whatever fails, no plan overfills a host, and no fleet's votes conflict" (
  seed: u64,
  faults: Faults,
) {
  check_capacities(Scenario { ..any_fleet(seed), faults })
}
