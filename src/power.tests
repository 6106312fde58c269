import ./calendar { Calendar }

const job = Maintenance { host: 0, begins: 0, deadline: 40, ends: 80 }

const policy = Policy {
  calendar: Calendar { seed: 1 },
  host_count: 2,
  maintenance: [job],
  move_slots: 1,
  lanes: 1,
}

test "a crash never brings a host back during its maintenance" (seed: u64) {
  var power = Power(policy, [], Faults { crashes: 100 }, random.new(seed))
  for now in 0..80 {
    _ = power.step(now, [0])
    if now >= 40 { expect not power.is_up(:host(0)) }
  }
}

test "a node comes back from a backup only if it lost its disk" {
  restores = each(0, 100)
  var power =
    Power(Policy { ..policy, maintenance: [] }, [], Faults { crashes: 50, restores }, random.new(1))
  var used = Set<Slot?>()
  for now in 0..400 {
    for event in power.step(now, [3, 5]) {
      if event is :restarted(_, backup) { _ = used.add(backup) }
    }
  }

  expected: List<Slot?> = if restores == 0 { [none] } else { [3, 5] }
  expect used == Set.of(expected)
}
