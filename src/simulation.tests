// These tests look at the nodes themselves, since a fault could be reported and not inflicted. The
// other tests of whole runs are in runs/, a file for each subject.
import ./messages { Envelope, Node }
import ./runs/samples {
  Few, drain, no_maintenance, rolling, rolling_with_faults, rough, with_maintenance,
}

// Those of `rolling`.
const nodes: List<Node> = [:host(0), :host(1), :host(2), :coordinator]

fn end_of(scenario: Scenario) -> Slot { first_slot(scenario.rounds + 1) }

fn run_until(scenario: Scenario, end: Slot) -> Simulation {
  var simulation = Simulation(scenario)
  for now in 0..end { simulation.run_slot(now) }
  simulation
}

// The nodes as they are just before this slot.
pub fn cluster_at(scenario: Scenario, slot: Slot) -> Cluster { run_until(scenario, slot).cluster }

// Runs the whole scenario. After each slot, `observe` gets the nodes and what has just happened.
// Returns the nodes as they end up.
pub fn each_slot(scenario: Scenario, observe: fn(Slot, Cluster, [Event])) -> Cluster {
  var simulation = Simulation(scenario)
  for now in 0..end_of(scenario) {
    simulation.run_slot(now)
    observe(now, simulation.cluster, simulation.events)
  }

  simulation.cluster
}

test "a node restarts with the disk that it had at the reported backup, or else at its crash" {
  node = each(Node.coordinator, Node.host(1))
  loses_disk = each(false, true)
  var used = Set<Slot?>()
  for seed in 0..30 {
    incident = Incident { node, round: 14, loses_disk }
    scenario = Scenario { ..rolling(1), incidents: [incident], seed: u64(seed) }
    var simulation = run_until(scenario, first_slot(15))
    before = copy simulation.cluster

    simulation.now = first_slot(15)
    simulation.events.clear()
    simulation.switch_nodes_off_and_on()
    [:restarted(restarted, backup)] = simulation.events else panic("one node comes back")
    expect restarted == node
    _ = used.add(backup)

    saved = cluster_at(scenario, backup else first_slot(14))
    after = simulation.cluster
    expect after.coordinator.book
      == (if node == :coordinator { saved } else { before }).coordinator.book
    for id, host in after.hosts {
      expect host.disk == (if node == :host(id) { saved } else { before }).hosts[id].disk
      expect host.started
        == if node == :host(id) { after.turns.now } else { before.hosts[id].started }
    }
  }

  kept: List<Slot?> = [first_slot(4), first_slot(8), first_slot(12)]
  expect used == Set<Slot?>.of(if loses_disk { kept } else { [none] })
}

test "however long a node is down, it's restored to one of the last three backups that it ran for" (
  seed: u64,
  downtime: Few,
) {
  var simulation = Simulation(Scenario {
    ..with_maintenance(rolling(seed), [drain(0, 1, 9, downtime: 2 * downtime)]),
    faults: Faults { ..rough, crashes: 25 },
    incidents: [Incident { node: :host(0), round: 11, loses_disk: true }],
    seed,
  })

  // Every node has a backup of its first disk, and then one every four rounds while it's running.
  var taken = Map<Node, List<Slot>>.of(nodes, node => (node, [0])), restores = 0
  for now in 0..end_of(simulation.scenario) {
    simulation.run_slot(now)
    for event in simulation.events {
      :restarted(node, some(backup)) = event else continue
      expect taken[node].last_items(3).has(backup)
      restores += 1
    }

    if now == 0 or now % first_slot(4) != 0 { continue }
    for node in nodes.filter(any_node => simulation.power.is_up(any_node)) { taken[node].push(now) }
  }

  expect restores > 0

  // Backups that no node can use aren't kept.
  expect Set.of(simulation.backup_times)
    == Set.of(nodes.flat_map(node => taken[node].last_items(3)))
}

test "no backup is kept from a time when every node was down" {
  incidents = nodes.map(node => Incident { node, round: 4, loses_disk: false })
  simulation = run_until(Scenario { ..rolling(1), incidents }, first_slot(5))
  expect simulation.backup_times == [0] and simulation.cluster.backups.size == 1
}

// A reminder doesn't say which host it's from.
fn Envelope.sender(self) -> Node? {
  match @message {
    :orders(..) => :coordinator
    :handover(move, _) => :host(move.from)
    :receipt(move) => :host(move.to)
    :reminder(_) => none
  }
}

test "a node that's down changes nothing, sends nothing and answers nothing" {
  var unheard = 0, unsent = 0
  for seed in 0..10 {
    // With no delays or duplicates, all that's in flight after a slot was sent in that slot.
    faults = Faults { ..rough, delays: 0, duplicates: 0, crashes: 25 }
    var simulation = Simulation(rolling_with_faults(u64(seed), faults))
    var down = Set<Node>()
    for now in 0..end_of(simulation.scenario) {
      before = copy simulation.cluster
      simulation.run_slot(now)
      for event in simulation.events {
        if event is :crashed(node) { _ = down.add(node) }
        if event is :maintenance_began(host) { _ = down.add(:host(host)) }
        if event is :restarted(node, _) { expect down.swap_remove(node) }
        if event is :voted(host, _, _) | :refused(host, _, _) { expect not down.has(:host(host)) }
        if event is :history_arrived(move) { expect not down.has(:host(move.to)) }
      }

      after = simulation.cluster
      expect not after.in_flight.any(envelope => envelope.sender() is some(node) and down.has(node))
      running = after.hosts.filter(host => not down.has(:host(host.id)))
      expect after.in_flight.filter(envelope => envelope.message is :reminder(_))
        == running.filter_map(host => host.reminder(now))
      if down.has(:coordinator) { expect after.coordinator == before.coordinator }
      for id, host in after.hosts {
        if not down.has(:host(id)) { continue }

        expect host == before.hosts[id]
        unheard += before.in_flight.count(envelope => envelope.to == :host(id))
        unsent += host.handovers(now).size
      }
    }
  }

  // The runs did have hosts that were down with something to hear, and with something to say.
  expect unheard > 100 and unsent > 10
}

// Has host 0 put 1,000 copies of one history in flight.
fn Simulation.flood(edit self) {
  for now in 0..first_slot(2) { @run_slot(now) }
  while not @cluster.in_flight.is_empty() { @cluster.discard(0) }

  for _ in 0..1000 { @cluster.send_handovers(0, first_slot(@scenario.rounds)) }
  expect @cluster.in_flight.size == 1000
  @events.clear()
}

// What becomes of 1,000 messages in one slot.
table Weather | faults: Faults                                  | arrive: Int | lost: Int | stay: Int {
  calm        | Faults {}                                       | 1000        | 0         | 0
  lossy       | Faults { loss: 30 }                             | 700         | 300       | 0
  dead        | Faults { loss: 100 }                            | 0           | 1000      | 0
  slow        | Faults { delays: 30 }                           | 700         | 0         | 300
  echoing     | Faults { duplicates: 30 }                       | 1000        | 0         | 300
  mixed       | Faults { delays: 20, loss: 50, duplicates: 75 } | 400         | 400       | 500
}

// Chance may move a count by three standard deviations, but not away from none or all.
fn is_near(count: Int, expected: Int) -> Bool {
  (count - expected).pow(2) <= 9 * expected * (1000 - expected) / 1000
}

test "messages are lost, held back and repeated at the rates that were asked for" {
  weather = each(Weather.all)
  var simulation = Simulation(Scenario { ..rolling(1), validator_count: 1 })
  simulation.flood()
  simulation.scenario.faults = weather.faults
  simulation.deliver_messages()

  // A host answers each history that really reaches it.
  receipts = simulation.cluster.in_flight.count(envelope => envelope.message is :receipt(_))
  expect receipts == simulation.events.count(event => event is :history_arrived(_))
  expect is_near(receipts, weather.arrive)
  expect is_near(simulation.events.count(event => event is :message_lost(_)), weather.lost)
  expect is_near(simulation.cluster.in_flight.size - receipts, weather.stay)
}

test "a duplicate that's lost counts as lost, though its message had arrived" {
  var simulation = Simulation(Scenario { ..rolling(1), validator_count: 1 })
  simulation.flood()
  simulation.scenario.faults = Faults { duplicates: 30 }
  simulation.deliver_messages()
  duplicates = simulation.cluster.in_flight.count(envelope => envelope.message is :handover(..))

  // The receipts go to host 0, and the duplicates to the new host.
  simulation.scenario.faults = Faults { loss: 100 }
  simulation.deliver_messages()
  lost = simulation.events.count(event => event is :message_lost(to) and to != :host(0))
  expect duplicates > 0 and lost == duplicates
}

test "a message to a host that's down is dropped, and isn't counted as lost" {
  incidents = [1, 2].map(host => Incident { node: :host(host), round: 2, loses_disk: false })
  var simulation = Simulation(Scenario { ..rolling(1), validator_count: 1, incidents })
  simulation.flood()
  _ = simulation.power.step(first_slot(2))
  simulation.deliver_messages()
  expect simulation.cluster.in_flight.is_empty() and simulation.events.is_empty()
}

test "every host that has had a validator is remembered as holding its key" (seed: u64) {
  scenario = rolling_with_faults(seed, rough)
  var simulation = Simulation(scenario)
  var had = List.filled_by(scenario.validator_count, validator => {
    Set<HostId>.of([validator % scenario.policy.host_count])
  })

  for now in 0..end_of(simulation.scenario) {
    simulation.run_slot(now)
    for permit in simulation.cluster.coordinator.book.permits {
      if permit.turn.round <= scenario.rounds { _ = had[permit.turn.validator].add(permit.host) }
    }
  }

  expect simulation.key_holders.map(holders => holders.sorted())
    == had.map(hosts => hosts.keys().sorted())
}

test "every host that holds a key is asked to vote, however long ago it had the validator" {
  var scenario = Scenario { ..no_maintenance(), validator_count: 1, rounds: 2 }
  scenario.policy.host_count = 5
  var simulation = run_until(scenario, first_slot(1))

  // Only host 0 has a permit, so only its answer shows.
  var holders: List<HostId> = [1, 2, 3, 4]
  holders.insert(each(0..5), 0)
  simulation.key_holders[0] = holders
  simulation.now = first_slot(1)
  simulation.run_duty(0, 1)
  expect simulation.events is [:voted(0, _, _)]
}
