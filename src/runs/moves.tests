// Draining a host: which moves are planned, and what they cost.
import server/scenarios
import /src/calendar { Calendar }
import /src/events { Miss }
import /src/main { expect_report, run_tool, with_tool }
import /src/maintenance { has_host_off }
import /src/plain_planner { plain_drop, plain_plan }
import /src/policies { Policy }
import /src/simulation { Scenario, cluster_at, each_slot }
import /src/timetable { Timetable }
import /src/turns { Turn }
import /src/votes { Round }
import ./observers { events_of, misses, move_rows, rounds_missed }
import ./samples { Few, any_maintenance, drain, rolling, with_maintenance }

test "a calm run empties host 0, and misses only what it planned to" with scenarios {
  stdout = """
    Moves: 6 planned, 0 unplanned
      validator  from  to  first round        gap  gap's reward  history arrived
      4             0   2            6    5:3-6:4             0              5:4
      0             0   1            7    6:3-7:4             0              6:4
      8             0   3            7    6:6-7:7             1              6:7
      20            0   3            8    7:5-8:6             5              7:6
      12            0   1           10   9:4-10:5             1              9:5
      16            0   2           11  10:1-11:2             0             10:2

    Missed deadlines: 0

    Missed duties: 3 of 960, worth 7 of 13053
      cause               duties  reward
      stopped for a move       3       7

    Refused votes: 0

    Faults: 0 crashes, 0 old backups restored, 0 messages lost

    Audit: no conflicts among 957 votes

    """

  expect_report("--calm", stdout)
}

test "the order of two drains of one host doesn't let a move run past a deadline" with scenarios {
  // Host 1's validators have nowhere to go until round 10, when both of its drains have begun.
  arguments = "--calm --hosts 2 --validators 4 --rounds 24 --notice 10 --downtime 0"
    + " --move-slots 4 --drain 0@0"
  with_tool(() => {
    result = run_tool("{arguments} --drain 1@4 --drain 1@2")
    expect result.stdout.starts_with("Moves: 0 planned, 2 unplanned")
    expect result == run_tool("{arguments} --drain 1@2 --drain 1@4")
  })
}

test "with no faults, moves cost just what was planned" (seed: u64, move_slots: Few) {
  scenario = rolling(seed, move_slots)
  events = events_of(scenario)
  planned = move_rows(events).map(row => row.move else panic("there's room for each move"))
  expect planned.size >= 8 and planned.all(move => events.has(:history_arrived(move)))

  expect misses(events).all(miss => miss.cause == :moving)
  for validator in 0..scenario.validator_count {
    lost = misses(events).filter(miss => miss.turn.validator == validator).sum(miss => miss.reward)
    expect lost
      == planned.filter(move => move.validator == validator).sum(move => move.gap.missed_reward)
  }
}

test "with no time for a gap, the host is still emptied, and its validators abstain" (seed: u64) {
  events = events_of(rolling(seed, move_slots: 16, notice: 2))
  rows = move_rows(events)
  expect rows.size >= 8 and rows.all(row => row.move is none)

  expect misses(events).size == 2 * rows.size
  expect misses(events).all(miss => miss.cause == :refused(:uncertain))
}

test "validators with nowhere to go wait for their host" {
  var scenario = with_maintenance(rolling(1), [drain(0, 1, 9)])
  scenario.policy.host_count = 1
  events = events_of(Scenario { ..scenario, validator_count: 1, rounds: 20 })
  expect rounds_missed(events, 0) == [
    (10, :host_down),
    (11, :host_down),
    (12, :host_down),
    (13, :refused(:uncertain)),
    (14, :refused(:uncertain)),
  ]
}

type Sparing = Int where 0 <= it <= 1

test "two hosts can be emptied at any times, together or not, with no duty stranded" (
  seed: u64,
  drains: [(Sparing, Few); 3],
  notice: Few,
  move_slots: Few,
) {
  // Host 2 always stays in service.
  maintenance = drains.map(((host, when)) => drain(host, 2 * when - 2, notice + 1))
  events = events_of(with_maintenance(rolling(seed, move_slots), maintenance))

  unplanned = move_rows(events).filter(row => row.move is none)
  for miss in misses(events) {
    is_unplanned = unplanned.any(row => row.validator == miss.turn.validator)
    expect miss.cause == :moving or (miss.cause == :refused(:uncertain) and is_unplanned)
  }
}

// Runs a scenario with no faults. No duty may fall on a host that's off, and a move may cost just
// the duties in its gap, or two rounds if it has none.
pub fn check_costs(scenario: Scenario) {
  events = events_of(scenario)
  for validator in 0..scenario.validator_count {
    rows = move_rows(events).filter(row => row.validator == validator)
    gaps = rows.filter_map(row => row.move?.gap)

    // Before its first turn, a validator has no history to lose.
    without_history = rows.filter(row => row.move is none and row.first_round > 1)
    var expected = List<(Round, Miss)>()
    for round in 1..=scenario.rounds {
      slot = scenario.policy.calendar.duty(validator, round).slot
      host = rows.last_where(row => row.first_round <= round)?.to
        else validator % scenario.policy.host_count
      expect not scenario.policy.timetable.jobs.any(
        job => job.host == host and has_host_off(job, slot)
      )

      if gaps.any(gap => gap.start <= slot < gap.end) {
        expected.push((round, :moving))
      } else if without_history.any(row => 0 <= round - row.first_round < 2) {
        expected.push((round, :refused(:uncertain)))
      }
    }

    expect rounds_missed(events, validator) == expected
  }
}

test "with a host to spare, a drained host is empty in time, and only gaps cost duties" (
  seed: u64,
) {
  check_costs(any_maintenance(seed, drained: 2))
}

// Runs a scenario with no faults. Each slot's plan has to be the plain planner's, given the permits
// that were really granted before it.
pub fn check_plans(scenario: Scenario) {
  var before = cluster_at(scenario, 0).coordinator.book.plan.placements
  var unpromised = List<Round>.filled(scenario.validator_count, 1)
  _ = each_slot(scenario, (now, cluster, _) => {
    kept = plain_drop(before, unpromised, scenario.policy, since: now, now)
    book = cluster.coordinator.book
    expect book.plan.placements.value == plain_plan(kept, unpromised, scenario.policy, now)

    before = book.plan.placements
    for permit in book.permits {
      Turn { validator, round } = permit.turn
      unpromised[validator] = max(unpromised[validator], round + 1)
    }
  })
}

test "two hosts that are emptied at once each have their own lanes" {
  timetable = Timetable([drain(2, 4, 10), drain(1, 4, 10), drain(1, 2, 10)])
  calendar = Calendar { seed: 271493 }
  policy = Policy { calendar, host_count: 5, timetable, move_slots: 17, lanes: 3 }
  check_plans(Scenario { policy, validator_count: 27, rounds: 16 })
}

test "all through a run, the coordinator plans as the plain planner does" (seed: u64) {
  check_plans(any_maintenance(seed, drained: 3))
}
