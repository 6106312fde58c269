import ./calendar { Calendar }
import ./timetable { Timetable }

const job = Maintenance { host: 0, begins: 0, deadline: 40, ending: :comes_back(80) }

const policy = Policy {
  calendar: Calendar { seed: 1 },
  host_count: 2,
  timetable: Timetable([job]),
  move_slots: 1,
  lanes: 1,
}

const no_maintenance = Policy { ..policy, timetable: Timetable([]) }

test "a crash never brings a host back during its maintenance" (seed: u64) {
  var power = Power(policy, [], Faults { crashes: 100 }, random.new(seed))
  for now in 0..80 {
    _ = power.step(now)
    if now >= 40 { expect not power.is_up(:host(0)) }
  }
}

test "a node comes back from a backup only if it lost its disk" {
  restores = each(0, 100)
  var power = Power(no_maintenance, [], Faults { crashes: 50, restores }, random.new(1))
  for time in [3, 5, 7] { power.back_up(time) }

  var used = Set<Slot?>()
  for now in 8..408 {
    for event in power.step(now) {
      if event is :restarted(_, backup) { _ = used.add(backup) }
    }
  }

  expected: List<Slot?> = if restores == 0 { [none] } else { [3, 5, 7] }
  expect used == Set.of(expected)
}

test "a share of the crashes end with an old backup" {
  faults = Faults { crashes: 100, restores: 30 }
  var power = Power(no_maintenance, [], faults, random.new(1))
  var backups = List<Slot?>(), now = 0
  while backups.size < 2000 {
    for event in power.step(now) {
      if event is :restarted(_, backup) { backups.push(backup) }
    }

    now += 1
  }

  expect 535 <= backups.count(backup => backup is not none) <= 665
}

test "each node crashes in its share of the rounds, for 1 to 16 slots" {
  var power = Power(no_maintenance, [], Faults { crashes: 10 }, random.new(1))
  var crashed_at = Map<Node, Slot>(), counts = Map<Node, Int>(), lengths = Set<Int>()
  for now in 0..first_slot(4000) {
    for event in power.step(now) {
      if event is :crashed(node) {
        expect crashed_at.put(node, now) is none
        counts.increment(node)
      }

      if event is :restarted(node, _) {
        _ = lengths.add(now - (crashed_at.swap_remove(node) else panic("it had crashed")))
      }
    }
  }

  // A node is up for about 3,600 of the rounds.
  expect counts.size == 3 and counts.values().all(count => 300 <= count <= 420)
  expect lengths.keys().sorted() == List.filled_by(16, index => index + 1)
}

test "at any rate, the nodes crash that many times per 100 rounds that they run" {
  crashes = each(2, 25, 50, 75, 100)
  var power = Power(no_maintenance, [], Faults { crashes }, random.new(1))
  var crash_count = 0, running_slots = 0, now = 0
  while crash_count < 4000 {
    crash_count += power.step(now).count(event => event is :crashed(_))
    running_slots += power.nodes.count(node => power.is_up(node))
    now += 1
  }

  // Three standard deviations are under 5 percent.
  expect 3800 <= crashes * running_slots / first_slot(100) <= 4200
}

test "outages that overlap end with the last of them, and a lost disk stays lost" {
  // Maintenance keeps host 0 off in rounds 5 to 9.
  (round, back) = each((4, 80), (5, 80), (7, 80), (10, 88))
  incidents: List<Incident> = [
    Incident { node: :host(0), round, loses_disk: true },
    Incident { node: :host(0), round: 8, loses_disk: false },
  ]

  var power = Power(policy, incidents, Faults {}, random.new(1)), restarts = List<(Slot, Slot?)>()
  for now in 0..100 {
    for event in power.step(now) {
      if event is :restarted(_, backup) { restarts.push((now, backup)) }
    }
  }

  expect restarts is [(when, some(0))] and when == back
}

test "a maintenance that's called off never switches its host off" {
  called_off = Maintenance { ..job, ending: :called_off(each(0, 8, 39)) }
  var power =
    Power(Policy { ..policy, timetable: Timetable([called_off]) }, [], Faults {}, random.new(1))
  for now in 0..100 { expect power.step(now) == [] and power.is_up(:host(0)) }
}

test "what's due in one slot happens in the order in which it was given" {
  timetable = Timetable([
    Maintenance { ..job, host: 1 },
    Maintenance { ..job, deadline: 8, ending: :comes_back(9) },
    job,
  ])
  incidents = [(Node.host(1), 5), (Node.host(0), 2), (Node.coordinator, 5)].map(
    ((node, round)) => Incident { node, round, loses_disk: false }
  )

  var power = Power(Policy { ..policy, timetable }, incidents, Faults {}, random.new(1))
  for now in 0..40 { _ = power.step(now) }
  expect power.step(40)
    == [:maintenance_began(1), :maintenance_began(0), :crashed(:host(1)), :crashed(:coordinator)]
}
