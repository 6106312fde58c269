// Validators do their duties, and whatever goes wrong, their votes never conflict.
import server/scenarios
import /src/events { Miss }
import /src/faults { Faults, Incident }
import /src/main { expect_report }
import /src/messages { Node }
import /src/simulation { Scenario, run }
import /src/turns { Turn }
import /src/votes { Vote, has_conflict }
import ./observers { events_of, misses, rounds_missed }
import ./samples { duty_count, no_maintenance, one_drain, rolling, rolling_with_faults, rough }

test "with no maintenance, every duty is done" {
  scenario = no_maintenance()
  events = events_of(scenario)
  expect events.size == duty_count(scenario) and events.all(event => event is :voted(..))
}

// No votes may conflict, and each duty has to be done or missed just once.
fn check_run(scenario: Scenario) {
  var ended = List<Turn>(), voted = List<Vote>()
  cast = run(scenario, (_, event) => {
    if event is :missed(turn, _, _) { ended.push(turn) }
    if event is :voted(_, vote, _) {
      ended.push(Turn { validator: vote.validator, round: vote.end })
      voted.push(vote)
    }
  })

  expect cast == voted and not has_conflict(cast)
  expect ended.size == duty_count(scenario) and Set.of(ended).size == duty_count(scenario)
}

test "in a rough run, no votes conflict, and each duty is done or missed once" (seed: u64) {
  check_run(rolling_with_faults(seed, rough))
}

test "the same holds for any rates of faults" (seed: u64, faults: Faults) {
  check_run(rolling_with_faults(seed, faults))
}

test "rough runs reach every cause of a miss, and still do most duties" {
  var causes = Set<Miss>(), duties = 0, missed = 0
  for seed in 0..20 {
    scenario = rolling_with_faults(u64(seed), rough)
    found = misses(events_of(scenario))
    causes.extend(found.map(miss => miss.cause))
    duties += duty_count(scenario)
    missed += found.size
  }

  // A gap of one round can nearly always miss every duty, and one of two rounds never can.
  long_moves = Scenario { ..rolling(1, move_slots: 16), faults: rough }
  causes.extend(misses(events_of(long_moves)).map(miss => miss.cause))

  expect causes == Set<Miss>.of([
    :moving,
    :host_down,
    :no_permit,
    :refused(:uncertain),
    :refused(:would_surround),
  ])
  expect missed < duties / 2
}

test "when every message is lost, nobody votes" {
  scenario = Scenario { ..rolling(1), faults: Faults { loss: 100 } }
  expect misses(events_of(scenario)).size == duty_count(scenario)
}

test "when every message is lost, the moves are still reported, with no history" with scenarios {
  arguments = "--calm --loss 100"
  stdout = """
    Moves: 6 planned, 0 unplanned
      validator  from  to  first round        gap  gap's reward  history arrived
      4             0   2            6    5:3-6:4             0            never
      0             0   1            7    6:3-7:4             0            never
      8             0   3            7    6:6-7:7             1            never
      20            0   3            8    7:5-8:6             5            never
      12            0   1           10   9:4-10:5             1            never
      16            0   2           11  10:1-11:2             0            never

    Missed deadlines: 0

    Missed duties: 960 of 960, worth 13053 of 13053
      cause      duties  reward
      no permit     960   13053

    Refused votes: 0

    Faults: 0 crashes, 0 old backups restored, 1,308 messages lost

    Audit: no conflicts among 0 votes

    """

  expect_report(arguments, stdout)
}

test "forks are refused, and a rival block costs no duty" {
  events = events_of(Scenario { ..rolling(1), faults: Faults { forks: 30 } })
  expect events.any(event => event is :refused(_, _, :second_vote))
  expect events.any(event => event is :refused(_, _, :would_surround))
  expect misses(events).all(miss => miss.cause is :moving | :refused(:would_surround))
}

test "a host that's sitting out a gap isn't counted as refusing a rival block" {
  events = events_of(Scenario { ..rolling(1, move_slots: 16), faults: Faults { forks: 100 } })
  sat_out = misses(events).filter(miss => miss.cause == :moving).map(miss => miss.turn)
  expect sat_out.size >= 8
  expect not events.any(event => {
    event is :refused(_, vote, _)
      and sat_out.has(Turn { validator: vote.validator, round: vote.end })
  })
}

test "a stall costs nothing after a planned move, but silences a validator with no history" {
  faults = Faults { stalls: 100 }
  expect misses(events_of(Scenario { ..rolling(1), faults })).all(miss => miss.cause == :moving)

  unplanned = events_of(Scenario { ..rolling(1, move_slots: 16, notice: 2), faults })
  expect not unplanned.any(
    event => event is :voted(_, vote, _) and vote.validator == 0 and vote.end > 2
  )
}

test "an endless stall keeps a validator silent after an unplanned move" with scenarios {
  arguments = "--calm --hosts 2 --validators 2 --rounds 14 --notice 2 --move-slots 16 --stalls 100"
  stdout = """
    Moves: 0 planned, 1 unplanned
      validator  from  to  first round        gap  gap's reward  history arrived
      0             0   1            6  unplanned             -                -

    Missed deadlines: 0

    Missed duties: 9 of 28, worth 227 of 506
      cause              duties  reward
      uncertain history       9     227

    Refused votes: 9
      reason             votes
      uncertain history      9

    Faults: 0 crashes, 0 old backups restored, 0 messages lost

    Audit: no conflicts among 19 votes

    """

  expect_report(arguments, stdout)
}

test "a host that was down over a turn abstains until spans are clear of it" {
  incident = Incident { node: :host(0), round: 10, loses_disk: each(false, true) }
  expect rounds_missed(events_of(Scenario { ..no_maintenance(), incidents: [incident] }), 0)
    == [(10, :host_down), (11, :refused(:uncertain)), (12, :refused(:uncertain))]
}

test "a host that's restored in the middle of a drain abstains, and the moves go ahead"
    with scenarios {
  arguments = "--calm --restore 1@9"
  stdout = """
    Moves: 6 planned, 0 unplanned
      validator  from  to  first round        gap  gap's reward  history arrived
      4             0   2            6    5:3-6:4             0              5:4
      0             0   1            7    6:3-7:4             0              6:4
      8             0   3            7    6:6-7:7             1              6:7
      20            0   3            8    7:5-8:6             5              7:6
      12            0   1           10   9:4-10:5             1             10:0
      16            0   2           11  10:1-11:2             0             10:2

    Missed deadlines: 0

    Missed duties: 24 of 960, worth 189 of 13053
      cause               duties  reward
      uncertain history       14     131
      host down                7      51
      stopped for a move       3       7

    Refused votes: 14
      reason             votes
      uncertain history     14

    Faults: 1 crash, 1 old backup restored, 0 messages lost

    Audit: no conflicts among 936 votes

    """

  expect_report(arguments, stdout)
}

test "whichever node is restored, at whatever point of a move, all is well soon after" {
  set_time_limit(120s)

  node = each(Node.coordinator, Node.host(0), Node.host(1))
  for round in 0..20 {
    scenario = Scenario { ..one_drain(), incidents: [Incident { node, round, loses_disk: true }] }
    check_run(scenario)
    expect misses(events_of(scenario)).all(miss => miss.turn.round <= max(round, 13) + 5)
  }
}
