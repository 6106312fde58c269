import ./calendar { GivenDuties, GivenDuty }

// No two numbers are the same, so that one can't stand in for another.
const chosen = Options {
  fleet: none,
  hosts: 5,
  validators: 27,
  rounds: 50,
  seed: 99,
  drains: [Target { name: "2", round: 4 }],
  cancels: [],
  notice: 10,
  downtime: 7,
  move_slots: 17,
  lanes: 3,
  crash: [Target { name: "1", round: 20 }],
  restore: [Target { name: "coordinator", round: 21 }],
  loss: 31,
  delays: 32,
  duplicates: 33,
  crashes: 34,
  restores: 35,
  stalls: 36,
  forks: 37,
  calm: false,
  trace: false,
}

test "each option reaches its place in the scenario" {
  expect chosen.scenario(none) == Scenario {
    policy: Policy {
      calendar: Calendar { seed: 99 },
      host_count: 5,
      timetable: Timetable([
        Maintenance { host: 2, begins: 32, deadline: 112, ending: :comes_back(168) },
      ]),
      move_slots: 17,
      lanes: 3,
    },
    validator_count: 27,
    rounds: 50,
    faults: Faults {
      loss: 31,
      delays: 32,
      duplicates: 33,
      crashes: 34,
      restores: 35,
      stalls: 36,
      forks: 37,
    },
    incidents: [
      Incident { node: :host(1), round: 20, loses_disk: false },
      Incident { node: :coordinator, round: 21, loses_disk: true },
    ],
    seed: 99,
  }
}

test "--calm turns off the random faults that aren't given, and nothing else" {
  calm = Options { ..chosen, calm: true }
  expect calm.scenario(none) == chosen.scenario(none)

  expect Options {
    ..calm,
    loss: none,
    delays: none,
    duplicates: none,
    crashes: none,
    restores: none,
    stalls: none,
    forks: none,
  }.scenario(none) == Scenario { ..chosen.scenario(none), faults: Faults {} }
}

test "a fleet reaches its place in the scenario, without the duties after the last round" {
  fleet = Fleet.parse("""
    host 2 3
    host 0
    host 1 9
    validator ann 1
    validator bob 2
    duty bob 51:1 6
    duty bob 50:4 8
    """)

  numbered = chosen.scenario(none)
  expect Options { ..chosen, hosts: none, validators: none }.scenario(fleet) == Scenario {
    ..numbered,
    policy: Policy {
      ..numbered.policy,
      calendar: Calendar {
        seed: 99,
        given: GivenDuties.of_pairs([((1, 50), GivenDuty { slot: 4, reward: 8 })]),
      },
      host_count: 3,
      first_hosts: [2, 0],
      capacities: [3, none, 9],
      timetable: Timetable([
        Maintenance { host: 0, begins: 32, deadline: 112, ending: :comes_back(168) },
      ]),
    },
    validator_count: 2,
    incidents: [
      Incident { node: :host(2), round: 20, loses_disk: false },
      Incident { node: :coordinator, round: 21, loses_disk: true },
    ],
  }
}

test "a cancel ends each drain of its host that it fits, and the earlier of two counts" {
  // Each has its deadline 10 rounds after it begins, and would end 7 rounds after that.
  drains = [("2", 2), ("2", 3), ("2", 12), ("1", 12), ("2", 13), ("2", 15)].map(
    ((name, round)) => HostTarget { name, round }
  )
  cancels = each([12, 14], [14, 12]).map(round => HostTarget { name: "2", round })
  expect Options { ..chosen, drains, cancels }.maintenance(none).map(job => job.ending) == [
    :comes_back(first_slot(19)),
    :called_off(first_slot(12)),
    :called_off(first_slot(12)),
    :comes_back(first_slot(29)),
    :called_off(first_slot(14)),
    :comes_back(first_slot(32)),
  ]
}
