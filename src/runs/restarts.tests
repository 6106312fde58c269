// What a crash or a restore of the coordinator costs, and which moves outlast it.
import random
import server/scenarios
import /src/calendar { Slot, first_slot, round_of }
import /src/events { Event }
import /src/faults { Faults, Incident }
import /src/main { expect_report, rows_of, run_tool, with_tool }
import /src/maintenance { has_host_off }
import /src/messages { HostId }
import /src/policies { Policy }
import /src/simulation { Scenario, cluster_at, each_slot }
import /src/votes { Round }
import ./observers { events_of, move_rows, rounds_missed, timed_events }
import ./samples {
  any_fleet, any_maintenance, close_drains, drain, no_maintenance, one_drain, rolling_with_faults,
}

test "--restore uses a backup from before the crash" with scenarios {
  // The coordinator is down in round 7, and a backup is due just as it comes back.
  with_tool(() => {
    lines = run_tool("--calm --restore coordinator@7 --trace").stdout.lines()
    expect lines.any(line => line.starts_with("8:0 the coordinator restarts from the backup of "))
    expect not lines.has("8:0 the coordinator restarts from the backup of 8:0")
  })
}

const mid_drain_report = """
  Moves: 6 planned, 0 unplanned
    validator  from  to  first round        gap  gap's reward  history arrived
    4             0   2            6    5:3-6:4             0              5:4
    0             0   1            7    6:3-7:4             0              6:4
    8             0   3            7    6:6-7:7             1              6:7
    12            0   1           10   9:4-10:5             1              9:5
    20            0   3           10    7:5-8:6             5              7:6
    16            0   2           11  10:1-11:2             0             10:2

  Missed deadlines: 0

  Missed duties: 76 of 960, worth 959 of 13053
    cause               duties  reward
    uncertain history       47     793
    no permit               27     164
    stopped for a move       2       2

  Refused votes: 47
    reason             votes
    uncertain history     47

  Faults: 1 crash, 1 old backup restored, 0 messages lost

  Audit: no conflicts among 884 votes

  """

test "a restored coordinator keeps the moves that were made, and those that were planned"
    with scenarios {
  expect_report("--calm --restore coordinator@7", mid_drain_report)
}

test "a plain crash of the coordinator costs just the turns that it may have promised"
    with scenarios {
  expect_report(
    "--calm --crash coordinator@7",
    mid_drain_report.replace("1 old backup", "0 old backups"),
  )
}

test "a restored coordinator sends nobody back after the maintenance is over" with scenarios {
  arguments = "--calm --validators 12 --rounds 20 --notice 6 --downtime 1 --seed 3"
    + " --restore coordinator@13"
  stdout = """
    Moves: 3 planned, 0 unplanned
      validator  from  to  first round      gap  gap's reward  history arrived
      4             0   2            6  5:6-6:7             3              5:7
      0             0   1            7  6:1-7:2             0              6:2
      8             0   3            9  8:2-9:3             0              8:3

    Missed deadlines: 0

    Missed duties: 37 of 240, worth 412 of 2916
      cause               duties  reward
      uncertain history       24     346
      no permit               12      63
      stopped for a move       1       3

    Refused votes: 24
      reason             votes
      uncertain history     24

    Faults: 1 crash, 1 old backup restored, 0 messages lost

    Audit: no conflicts among 203 votes

    """

  expect_report(arguments, stdout)
}

test "a restored coordinator keeps the moves while their old host is off" with scenarios {
  arguments = "--calm --validators 12 --rounds 20 --notice 7 --drain 0@4 --drain 1@13"
    + " --seed 3 --restore coordinator@12"
  stdout = """
    Moves: 7 planned, 0 unplanned
      validator  from  to  first round        gap  gap's reward  history arrived
      0             0   1            7    6:1-7:2             0              6:2
      8             0   3            9    8:2-9:3             0              8:3
      4             0   2           10   9:2-10:3             0              9:3
      1             1   3           16  15:2-16:3             0             15:3
      0             1   2           17  16:2-17:3             2             16:3
      5             1   2           19  18:6-19:7             2             18:7
      9             1   3           19  18:1-19:2             0             18:2

    Missed deadlines: 0

    Missed duties: 40 of 240, worth 419 of 2916
      cause               duties  reward
      uncertain history       24     345
      no permit               14      70
      stopped for a move       2       4

    Refused votes: 24
      reason             votes
      uncertain history     24

    Faults: 1 crash, 1 old backup restored, 0 messages lost

    Audit: no conflicts among 200 votes

    """

  expect_report(arguments, stdout)
}

test "a host that comes back along with a restored coordinator still gets its permits"
    with scenarios {
  // Host 0 is off in rounds 12 to 17 with its validators on it, and host 1 is running.
  arguments = "--calm --hosts 2 --drain 0@4 --drain 1@11"
  with_tool(() => {
    crashed = run_tool("{arguments} --crash coordinator@17").stdout
    expect rows_of(crashed, "Missed deadlines: ")[0] == ["0", "12:0", "12"]
    expect run_tool("{arguments} --restore coordinator@17").stdout
      == crashed.replace("0 old backups", "1 old backup")
  })
}

test "hosts vote on while the coordinator is down, and then sit out what it may have promised" {
  incident = Incident { node: :coordinator, round: 10, loses_disk: each(false, true) }
  expect rounds_missed(events_of(Scenario { ..no_maintenance(), incidents: [incident] }), 0)
    == [(12, :no_permit), (13, :refused(:uncertain)), (14, :refused(:uncertain))]
}

test "a host that's down when the coordinator restarts holds up no other host's permits" {
  restore = Incident { node: :coordinator, round: 10, loses_disk: true }
  outage = [10, 11, 12, 13].map(round => Incident { node: :host(1), round, loses_disk: false })
  alone = Scenario { ..no_maintenance(), incidents: [restore] }
  together = Scenario { ..alone, incidents: [restore] + outage }
  expect rounds_missed(events_of(together), 0) == rounds_missed(events_of(alone), 0)
}

test "one host with a current disk is enough to keep the moves, whatever befalls the others" {
  // The coordinator is down in round 7. The others are down for longer, or are back with old disks.
  witness = each(0..3)
  rounds = each([7, 8], [7], [6])
  others = [0, 1, 2].filter(host => host != witness).flat_map(host => {
    rounds.map(round => Incident { node: :host(host), round, loses_disk: true })
  })

  runs = [false, true].map(loses_disk => {
    incidents = others + [Incident { node: :coordinator, round: 7, loses_disk }]
    move_rows(events_of(Scenario { ..one_drain(), incidents }))
  })

  expect runs[0].size == 2 and runs[1] == runs[0]
}

test "moves outlast a restore though messages are lost, late and repeated" {
  faults = Faults { loss: 30, delays: 50, duplicates: 30 }
  var lost_reminders = 0
  for round in 5..20 {
    incidents: List<Incident> = [Incident { node: :coordinator, round, loses_disk: true }]
    events = events_of(Scenario { ..one_drain(), faults, incidents, seed: u64(round) })
    expect move_rows(events).map(row => row.move)
      == move_rows(events_of(one_drain())).map(row => row.move)
    lost_reminders += events.count(event => event is :message_lost(:coordinator))
  }

  expect lost_reminders > 100
}

test "whatever fails, the coordinator only goes back to an older plan by being restored" (
  seed: u64,
  faults: Faults,
) {
  scenario = rolling_with_faults(seed, faults)
  var plans = Map.of_pairs([(0, cluster_at(scenario, 0).coordinator.book.plan.placements)])
  var before = 0
  _ = each_slot(scenario, (now, cluster, events) => {
    book = cluster.coordinator.book
    is_restored = events.any(event => event is :restarted(:coordinator, some(_)))
    expect is_restored or book.plan.as_of >= before
    before = book.plan.as_of

    // Any plan that it didn't make just now is one that it really had at that date.
    if book.plan.as_of == now + 1 { plans[book.plan.as_of] = book.plan.placements }
    expect plans.get(book.plan.as_of) == book.plan.placements
  })
}

fn is_switched_off(policy: Policy, host: HostId, round: Round) -> Bool {
  policy.timetable.jobs.any(job => job.host == host and has_host_off(job, first_slot(round)))
}

// The events without the refusals, or the causes of missed duties.
fn outcomes(events: [(Slot, Event)]) -> List<(Slot, Event)> {
  events.filter(((_, event)) => event is not :refused(..) | :missed(..))
}

// A restore of the coordinator has to go as its plain crash does, as far as NOTES.md promises.
pub fn check_restores(scenario: Scenario) {
  policy = scenario.policy
  hosts = List<HostId>.filled_by(policy.host_count, host => host)

  // The coordinator comes back at any time, or just as a host does, or it's down for a cancel.
  var rng = random.new(scenario.seed)
  rounds = List.filled_by(2, _ => rng.below(scenario.rounds))
    + policy.timetable.jobs.map(job => match job.ending {
      :comes_back(slot) => round_of(slot) - 1
      :called_off(slot) => round_of(slot)
    })

  for round in rounds {
    // The restart itself says which disk it used, so it's left out.
    runs = [true, false].map(loses_disk => {
      incident = Incident { node: :coordinator, round, loses_disk }
      events = timed_events(Scenario { ..scenario, incidents: [incident] })
      events.filter(((_, event)) => event is not :restarted(:coordinator, _))
    })

    placements = cluster_at(scenario, first_slot(round)).coordinator.book.plan.placements
    if hosts.any(host => not is_switched_off(policy, host, round)) {
      expect runs[0] == runs[1]
    } else if placements.all(placement => not is_switched_off(policy, placement.host, round + 1)) {
      // Only the lost disk had the last permits, but their turns are missed either way.
      expect outcomes(runs[0]) == outcomes(runs[1])
    }
  }
}

test "with no other fault, a coordinator's restore goes just as its plain crash does" (seed: u64) {
  // With two hosts, validators often have nowhere to go.
  (host_count, drawn) = each(
    (2, any_maintenance(seed, drained: 2)),
    (3, any_maintenance(seed, drained: 3)),
    (3, any_fleet(seed)),
  )

  check_restores(Scenario { ..drawn, policy: Policy { ..drawn.policy, host_count }, seed })
}

test "with close drains, a coordinator's restore goes just as its plain crash does" (seed: u64) {
  check_restores(close_drains(seed))
}
