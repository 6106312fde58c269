// Calling off a maintenance.
import random
import server/scenarios
import /src/calendar { first_slot }
import /src/faults { Faults, Incident }
import /src/main { expect_report }
import /src/messages { Node }
import /src/simulation { Scenario, cluster_at }
import ./fleets { check_capacities }
import ./moves { check_costs, check_plans }
import ./observers { events_of, histories, misses, move_rows, timed_events }
import ./restarts { check_restores }
import ./samples {
  any_cancel, any_fleet, any_maintenance, call_off, drain, rolling, rough, with_any_cancels,
  with_cancel, with_maintenance,
}

test "a cancel lets the moves that are under way finish, and drops the rest" with scenarios {
  arguments = "--calm --cancel 0@8"
  stdout = """
    Moves: 4 planned, 0 unplanned
      validator  from  to  first round      gap  gap's reward  history arrived
      4             0   2            6  5:3-6:4             0              5:4
      0             0   1            7  6:3-7:4             0              6:4
      8             0   3            7  6:6-7:7             1              6:7
      20            0   3            8  7:5-8:6             5              7:6

    Missed deadlines: 0

    Missed duties: 2 of 960, worth 6 of 13053
      cause               duties  reward
      stopped for a move       2       6

    Refused votes: 0

    Faults: 0 crashes, 0 old backups restored, 0 messages lost

    Audit: no conflicts among 958 votes

    """

  expect_report(arguments, stdout)
}

test "a move that has a permit is under way, though its gap hasn't started" with scenarios {
  // Validator 12's gap starts at 9:4, and its permit for round 10 is granted in round 8.
  arguments = "--calm --cancel 0@9"
  stdout = """
    Moves: 5 planned, 0 unplanned
      validator  from  to  first round       gap  gap's reward  history arrived
      4             0   2            6   5:3-6:4             0              5:4
      0             0   1            7   6:3-7:4             0              6:4
      8             0   3            7   6:6-7:7             1              6:7
      20            0   3            8   7:5-8:6             5              7:6
      12            0   1           10  9:4-10:5             1              9:5

    Missed deadlines: 0

    Missed duties: 3 of 960, worth 7 of 13053
      cause               duties  reward
      stopped for a move       3       7

    Refused votes: 0

    Faults: 0 crashes, 0 old backups restored, 0 messages lost

    Audit: no conflicts among 957 votes

    """

  expect_report(arguments, stdout)
}

test "an unplanned move goes ahead, and dropped moves stay dropped after a restore" with scenarios {
  arguments = "--calm --validators 32 --seed 8 --cancel 0@6 --restore coordinator@9"
  stdout = """
    Moves: 2 planned, 1 unplanned
      validator  from  to  first round        gap  gap's reward  history arrived
      12            0   1            6    5:3-6:4             0              5:4
      20            0   3            6    5:1-6:2             3              5:2
      28            0   2            6  unplanned             -                -

    Missed deadlines: 0

    Missed duties: 104 of 1280, worth 1234 of 18983
      cause               duties  reward
      uncertain history       66     926
      no permit               37     305
      stopped for a move       1       3

    Refused votes: 66
      reason             votes
      uncertain history     66

    Faults: 1 crash, 1 old backup restored, 0 messages lost

    Audit: no conflicts among 1,176 votes

    """

  expect_report(arguments, stdout)
}

test "the earlier of two cancels counts, and a later drain still happens" with scenarios {
  arguments = "--calm --drain 0@4 --drain 0@12 --cancel 0@10 --cancel 0@8"
  stdout = """
    Moves: 6 planned, 0 unplanned
      validator  from  to  first round        gap  gap's reward  history arrived
      4             0   2            6    5:3-6:4             0              5:4
      0             0   1            7    6:3-7:4             0              6:4
      8             0   3            7    6:6-7:7             1              6:7
      20            0   3            8    7:5-8:6             5              7:6
      12            0   1           15  14:3-15:4             0             14:4
      16            0   2           15  14:3-15:4             2             14:4

    Missed deadlines: 0

    Missed duties: 3 of 960, worth 8 of 13053
      cause               duties  reward
      stopped for a move       3       8

    Refused votes: 0

    Faults: 0 crashes, 0 old backups restored, 0 messages lost

    Audit: no conflicts among 957 votes

    """

  expect_report(arguments, stdout)
}

test "a cancel frees the room that its moves took, and its host takes validators" with scenarios {
  fleet = """
    host north 3
    host south
    host spare 2
    validator ann north
    validator bob north
    validator cy north
    validator dee south
    validator eve south

    """

  arguments =
    "--calm --rounds 20 --notice 10 --drain north@2 --drain south@2 --cancel north@6 --seed 10"
  stdout = """
    Fleet: 0 of 100 duties given
      host   capacity  at start  at end
      north         3         3       3
      south         -         2       0
      spare         2         0       2

    Moves: 3 planned, 0 unplanned
      validator   from     to  first round      gap  gap's reward  history arrived
      bob        north  spare            5  4:2-5:3             0              4:3
      dee        south  spare            8  7:2-8:3             0              7:3
      eve        south  north            8  7:3-8:4             0              7:4

    Missed deadlines: 0

    Missed duties: 0 of 100, worth 0 of 1040

    Refused votes: 0

    Faults: 0 crashes, 0 old backups restored, 0 messages lost

    Audit: no conflicts among 100 votes

    """

  expect_report(arguments, stdout, fleet)
}

test "validators that were waiting stay, and fill their host, though the coordinator is down"
    with scenarios {
  fleet = """
    host 7 2
    host 3
    host full 1
    validator p 7
    validator q 7
    validator r 3
    validator s full

    """

  arguments = "--calm --rounds 12 --notice 4 --downtime 2 --drain 7@1 --drain 3@1"
    + " --cancel 7@4 --crash coordinator@4"
  stdout = """
    Fleet: 0 of 48 duties given
      host  capacity  at start  at end
      7            2         2       2
      3            -         1       1
      full         1         1       1

    Moves: 0 planned, 0 unplanned

    Missed deadlines: 1
      host  deadline  validators left
      3          5:0                1

    Missed duties: 14 of 48, worth 196 of 941
      cause              duties  reward
      uncertain history       8     176
      no permit               5      13
      host down               1       7

    Refused votes: 8
      reason             votes
      uncertain history      8

    Faults: 1 crash, 0 old backups restored, 0 messages lost

    Audit: no conflicts among 34 votes

    """

  expect_report(arguments, stdout, fleet)
}

test "a drain can be called off in its first round, and the trace says so" with scenarios {
  arguments =
    "--calm --hosts 2 --validators 1 --rounds 4 --notice 2 --drain 0@2 --cancel 0@2 --trace"
  stdout = """
    1:6 host 0 casts validator 0's vote 0->1 for block 892
    2:0 host 0's maintenance is called off
    2:6 host 0 casts validator 0's vote 0->2 for block 765
    3:1 host 0 casts validator 0's vote 1->3 for block 394
    4:6 host 0 casts validator 0's vote 2->4 for block 201
    Moves: 0 planned, 0 unplanned

    Missed deadlines: 0

    Missed duties: 0 of 4, worth 0 of 25

    Refused votes: 0

    Faults: 0 crashes, 0 old backups restored, 0 messages lost

    Audit: no conflicts among 4 votes

    """

  expect_report(arguments, stdout)
}

test "hosts whose maintenance is called off come first in their slot, once each and in order" {
  maintenance =
    [drain(2, 4, 9), drain(0, 5, 9), drain(2, 3, 9)].map(job => call_off(job, 5)) + [drain(1, 3, 2)]
  events = timed_events(with_maintenance(rolling(1), maintenance))
  expect events.count(((_, event)) => event is :maintenance_called_off(_)) == 2
  expect events.filter(((now, _)) => now == first_slot(5)).map(((_, event)) => event)
    is [:maintenance_called_off(0), :maintenance_called_off(2), :maintenance_began(1), ..]
}

test "until a cancel's round, a run goes as it would without that cancel" (seed: u64) {
  faults = each(Faults {}, rough)
  without = with_any_cancels(Scenario { ..any_fleet(seed), faults }, seed)
  var rng = random.stream(seed, 3)
  (host, round) = any_cancel(without, edit rng)
  runs = [without, with_cancel(without, host, round)].map(scenario => {
    timed_events(scenario).filter(((now, _)) => now < first_slot(round))
  })

  expect runs[0] == runs[1]
}

test "with any cancels, the coordinator drops and plans as the plain planner does" (seed: u64) {
  check_plans(with_any_cancels(each(any_maintenance(seed, drained: 3), any_fleet(seed)), seed))
}

test "with any cancels, only the gaps of the moves that were made cost duties" (seed: u64) {
  check_costs(with_any_cancels(any_maintenance(seed, drained: 2), seed))
}

test "with any cancels, just the moves that were made send a history" (seed: u64) {
  events = events_of(with_any_cancels(any_maintenance(seed, drained: 2), seed))
  expect histories(events) == Set.of(move_rows(events).filter_map(row => row.move))
}

test "whatever fails, no cancel overfills a host or leads to a conflict" (
  seed: u64,
  drawn: Faults,
) {
  faults = each(drawn, rough)
  check_capacities(with_any_cancels(Scenario { ..any_fleet(seed), faults }, seed))
}

test "with any cancels, a coordinator's restore goes just as its plain crash does" (seed: u64) {
  check_restores(with_any_cancels(each(any_maintenance(seed, drained: 3), any_fleet(seed)), seed))
}

// Host 0's drain is called off in round 6, when one of its six moves is under way.
fn called_off(incidents: List<Incident> = []) -> Scenario {
  var scenario = with_maintenance(rolling(1, move_slots: 16), [call_off(drain(0, 4, 20), 6)])
  scenario.policy.lanes = 1
  Scenario { ..scenario, validator_count: 18, rounds: 30, incidents }
}

test "a coordinator that's down at a cancel drops the moves when it next plans" {
  scenario = called_off([Incident { node: :coordinator, round: 6, loses_disk: each(false, true) }])
  staying = [first_slot(7) + 6, first_slot(7) + 7].map(end => {
    cluster_at(scenario, end).coordinator.book.plan.placements.count(placed => placed.host == 0)
  })

  expect staying == [0, 5]
}

test "a dropped move sends no history, though a node is down for the cancel or is restored later" {
  incident = Incident {
    node: each(Node.coordinator, Node.host(0)),
    round: each(6..=16),
    loses_disk: each(false, true),
  }

  expect histories(events_of(called_off([incident]))).map(move => move.validator) == [3]
}

test "a later drain can plan the very moves that were dropped, and their histories arrive" {
  scenario = with_maintenance(called_off(), called_off().policy.timetable.jobs + [drain(0, 7, 17)])
  uncanceled = with_maintenance(called_off(), [drain(0, 4, 20)])

  events = events_of(scenario)
  expect histories(events).intersection(histories(events_of(uncanceled))).size >= 2
  expect histories(events).size == 6 and misses(events).all(miss => miss.cause == :moving)
}
