import ./calendar { Calendar }
import ./events { Node }
import ./planner { Maintenance }
import ./votes { conflict }

type Few = Int where 1 <= it <= 12

fn drain(host: HostId, round: Round, notice: Round) -> Maintenance {
  deadline = first_slot(round + notice)
  Maintenance { host, begins: first_slot(round), deadline, ends: deadline + first_slot(3) }
}

// Three hosts and six validators, with each host emptied in turn.
fn rolling(seed: u64, move_slots: Size = 8, notice: Round = 9) -> Scenario {
  maintenance: List<Maintenance> = [drain(0, 1, notice), drain(1, 13, notice), drain(2, 25, notice)]
  policy = Policy { calendar: Calendar { seed }, host_count: 3, maintenance, move_slots, lanes: 3 }
  Scenario { policy, validator_count: 6, rounds: 40 }
}

fn events_of(scenario: Scenario) -> List<Event> {
  var events = List<Event>()
  _ = run(scenario, (_, event) => events.push(event))
  events
}

fn reassignments(events: [Event]) -> List<Reassignment> {
  events.filter_map(event => if event is :reassigned(change) { change } else { none })
}

fn misses(events: [Event]) -> List<(Turn, Miss, Reward)> {
  events.filter_map(event => if event is :missed(turn, cause, reward) {
    (turn, cause, reward)
  } else {
    none
  })
}

test "with no maintenance, every duty is done" {
  scenario = Scenario { ..rolling(1), policy: Policy { ..rolling(1).policy, maintenance: [] } }
  events = events_of(scenario)
  expect events.size == 6 * 40 and events.all(event => event is :voted(..))
}

test "with no faults, moves cost just what was planned" (seed: u64, move_slots: Few) {
  events = events_of(rolling(seed, move_slots))
  plans = reassignments(events).map(change => change.plan else panic("there's room for each move"))
  expect plans.size >= 8 and plans.all(move => events.has(:history_arrived(move)))

  expect misses(events).all(((_, cause, _)) => cause == :moving)
  for validator in 0..6 {
    lost = misses(events).filter(((turn, _, _)) => turn.validator == validator).sum(miss => miss.2)
    expect lost
      == plans.filter(move => move.validator == validator).sum(move => move.gap.missed_reward)
  }
}

test "with no time for a gap, the host is still emptied, and its validators abstain" (seed: u64) {
  events = events_of(rolling(seed, move_slots: 16, notice: 2))
  changes = reassignments(events)
  expect changes.size >= 8 and changes.all(change => change.plan is none)

  expect misses(events).size == 2 * changes.size
  expect misses(events).all(((_, cause, _)) => cause == :refused(:uncertain))
}

test "validators with nowhere to go wait for their host" {
  policy = Policy { ..rolling(1).policy, host_count: 1, maintenance: [drain(0, 1, 9)] }
  events = events_of(Scenario { policy, validator_count: 1, rounds: 20 })
  expect misses(events).map(((turn, cause, _)) => (turn.round, cause)) == [
    (10, :host_down),
    (11, :host_down),
    (12, :host_down),
    (13, :refused(:uncertain)),
    (14, :refused(:uncertain)),
  ]
}

test "forks are refused, and a rival block costs no duty" {
  events = events_of(Scenario { ..rolling(1), faults: Faults { forks: 30 } })
  expect events.any(event => event is :refused(_, _, :second_vote))
  expect events.any(event => event is :refused(_, _, :would_surround))
  expect misses(events).all(((_, cause, _)) => cause is :moving | :refused(:would_surround))
}

test "a stall costs nothing after a planned move, but silences a validator with no history" {
  faults = Faults { stalls: 100 }
  expect misses(events_of(Scenario { ..rolling(1), faults }))
    .all(((_, cause, _)) => cause == :moving)

  unplanned = events_of(Scenario { ..rolling(1, move_slots: 16, notice: 2), faults })
  expect not unplanned.any(
    event => event is :voted(_, vote, _) and vote.validator == 0 and vote.end > 2
  )
}

const rough = Faults {
  loss: 30,
  delays: 50,
  duplicates: 30,
  crashes: 8,
  restores: 70,
  stalls: 10,
  forks: 10,
}

fn check_run(scenario: Scenario) {
  var ended = List<Turn>(), voted = List<Vote>()
  cast = run(scenario, (_, event) => {
    if event is :missed(turn, _, _) { ended.push(turn) }
    if event is :voted(_, vote, _) {
      ended.push(Turn { validator: vote.validator, round: vote.end })
      voted.push(vote)
    }
  })

  expect cast == voted and not cast.any(a => cast.any(b => conflict(a, b)))
  expect ended.size == 6 * 40 and Set.of(ended).size == 6 * 40
}

test "in a rough run, no votes conflict, and each duty is done or missed once" (seed: u64) {
  check_run(Scenario { ..rolling(seed), faults: rough, seed })
}

test "the same holds for any rates of faults" (seed: u64, faults: Faults) {
  check_run(Scenario { ..rolling(seed), faults, seed })
}

test "rough runs reach every cause of a miss, and still do most duties" {
  var causes = Set<Miss>(), missed = 0
  for seed in 0..20 {
    found = misses(events_of(Scenario { ..rolling(u64(seed)), faults: rough, seed: u64(seed) }))
    causes.extend(found.map(miss => miss.1))
    missed += found.size
  }

  expect causes == Set<Miss>.of([
    :moving,
    :host_down,
    :no_permit,
    :refused(:uncertain),
    :refused(:would_surround),
  ])
  expect missed < 20 * 6 * 40 / 2
}

test "when every message is lost, nobody votes" {
  events = events_of(Scenario { ..rolling(1), faults: Faults { loss: 100 } })
  expect misses(events).size == 6 * 40
}

fn missed_by_first_validator(incident: Incident) -> List<(Round, Miss)> {
  policy = Policy { ..rolling(1).policy, maintenance: [] }
  misses(events_of(Scenario { ..rolling(1), policy, incidents: [incident] }))
    .filter(((turn, _, _)) => turn.validator == 0)
    .map(((turn, cause, _)) => (turn.round, cause))
}

test "a host that was down over a turn abstains until spans are clear of it" {
  incident = Incident { node: :host(0), round: 10, loses_disk: each(false, true) }
  expect missed_by_first_validator(incident)
    == [(10, :host_down), (11, :refused(:uncertain)), (12, :refused(:uncertain))]
}

test "hosts vote on while the coordinator is down, and then sit out what it may have promised" {
  incident = Incident { node: :coordinator, round: 10, loses_disk: each(false, true) }
  expect missed_by_first_validator(incident)
    == [(12, :no_permit), (13, :refused(:uncertain)), (14, :refused(:uncertain))]
}

test "whichever node is restored, at whatever point of a move, all is well soon after" {
  set_time_limit(120s)

  node = each(Node.coordinator, Node.host(0), Node.host(1))
  policy = Policy { ..rolling(1).policy, maintenance: [drain(0, 4, 9)] }
  for round in 0..20 {
    scenario = Scenario {
      ..rolling(1),
      policy,
      incidents: [Incident { node, round, loses_disk: true }],
    }

    check_run(scenario)
    expect misses(events_of(scenario)).all(((turn, _, _)) => turn.round <= max(round, 13) + 5)
  }
}

type Sparing = Int where 0 <= it <= 1

test "two hosts can be emptied at any times, together or not, with no duty stranded" (
  seed: u64,
  drains: [(Sparing, Few); 3],
  notice: Few,
  move_slots: Few,
) {
  // Host 2 always stays in service.
  maintenance = drains.map(((host, when)) => drain(host, 2 * when - 2, notice + 1))
  policy = Policy { ..rolling(seed, move_slots).policy, maintenance }
  events = events_of(Scenario { ..rolling(seed), policy })

  unplanned = reassignments(events).filter(change => change.plan is none)
  for (turn, cause, _) in misses(events) {
    is_unplanned = unplanned.any(change => change.validator == turn.validator)
    expect cause == :moving or (cause == :refused(:uncertain) and is_unplanned)
  }
}
