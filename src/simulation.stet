// Runs a cluster slot by slot, and tells an observer what happens.
import random
import ./calendar { Reward, Slot, first_slot, round_of, slots_per_round }
import ./chain { Chain }
import ./cluster { Cluster }
import ./events { Event, Miss, Node, Reassignment }
import ./faults { Faults }
import ./host { Answer }
import ./messages { HostId, Permit }
import ./planner { Policy }
import ./turns { Turn }
import ./votes { Round, Validator, Vote }

pub data Scenario {
  policy: Policy,
  validator_count: Size,
  rounds: Round,
  faults: Faults = Faults {},
  seed: u64 = 0,
}

type Simulation {
  scenario: Scenario,
  cluster: Cluster,
  chain: Chain,
  now: Slot = 0,
  events: List<Event> = [],  // What has happened in this slot.
  agenda: List<List<(Validator, Reward)>> = [],  // The duties in each slot of this round.
  outages: Map<Node, Slot> = Map(),  // When each node that's down will be back.
  permitted: Map<Turn, HostId> = Map(),  // The permits for turns that are still to come.
  key_holders: List<List<HostId>>,  // Every host that has had each validator, the latest last.
}

// Returns every vote that was cast.
pub fn run(scenario: Scenario, observe: fn(Slot, Event)) -> List<Vote> {
  var simulation = Simulation(scenario)
  for now in 0..first_slot(scenario.rounds + 1) {
    simulation.run_slot(now)
    for event in simulation.events { observe(now, event) }
  }

  simulation.cluster.cast
}

fn Simulation.new(scenario: Scenario) -> Simulation {
  cluster = Cluster(scenario.policy, scenario.validator_count)
  key_holders: List<List<HostId>> =
    cluster.coordinator.book.placements.map(placement => [placement.host])

  // The calendar uses the seed's streams from 0 up.
  chain = Chain(scenario.faults, random.stream(scenario.seed, -1))
  Simulation { scenario, cluster, chain, key_holders }
}

fn Simulation.run_slot(edit self, now: Slot) {
  @now = now
  @events.clear()
  if now % slots_per_round == 0 { @begin_round(round_of(now)) }

  @switch_nodes_off_and_on()
  @deliver_messages()
  if @is_up(:coordinator) { @run_coordinator() }
  for host in 0..@cluster.hosts.size {
    if @is_up(:host(host)) { @cluster.send_handovers(host, now) }
  }

  for (validator, reward) in copy @agenda[now % slots_per_round] { @run_duty(validator, reward) }
}

fn Simulation.begin_round(edit self, round: Round) {
  @agenda = List.filled(slots_per_round, [])

  // This round has no duties, which gives the first permits time to arrive.
  if round == 0 { return }

  @chain.begin_round(round)
  for validator in 0..@scenario.validator_count {
    duty = @scenario.policy.calendar.duty(validator, round)
    @agenda[duty.slot % slots_per_round].push((validator, duty.reward))
  }
}

fn Simulation.is_up(self, node: Node) -> Bool { not @outages.has(node) }

fn Simulation.switch_nodes_off_and_on(edit self) {
  for job in @scenario.policy.maintenance {
    if job.deadline != @now { continue }
    @events.push(:maintenance_began(job.host))
    edit back_at = @outages.get_or_insert(:host(job.host), job.ends)
    back_at = max(back_at, job.ends)
  }

  for node in @outages.keys() {
    if @outages[node] <= @now { @restart(node) }
  }
}

fn Simulation.restart(edit self, node: Node) {
  _ = @outages.swap_remove(node)
  match node {
    :host(host) => @cluster.restart_host(host, none)
    :coordinator => @cluster.restart_coordinator(none)
  }

  @events.push(:restarted(node))
}

// Going backward leaves the replies, which join the end of the list, for the next slot.
fn Simulation.deliver_messages(edit self) {
  for index in reverse 0..@cluster.in_flight.size {
    envelope = @cluster.in_flight[index]
    if @is_up(:host(envelope.to)) {
      if envelope.message is :handover(move, _) { @events.push(:history_arrived(move)) }
      @cluster.deliver(index)
    }

    @cluster.discard(index)
  }
}

fn Simulation.run_coordinator(edit self) {
  @cluster.plan(@now)
  for validator in 0..@scenario.validator_count {
    while @cluster.grant(validator) is some(permit) { @note_permit(permit) }
  }

  @cluster.send_orders(@now)
}

fn Simulation.note_permit(edit self, permit: Permit) {
  Turn { validator, round } = permit.turn
  @permitted[permit.turn] = permit.host

  edit holders = @key_holders[validator]
  from = holders.last() else panic("a validator starts on a host")
  to = permit.host
  if to == from or round > @scenario.rounds { return }

  holders.retain(host => host != to)
  holders.push(to)
  latest = @cluster.coordinator.book.placements[validator].move
  plan = if latest is some(move) and move.from == from and move.to == to { latest } else { none }
  @events.push(:reassigned(Reassignment { validator, from, to, first_round: round, plan }))
}

// Every host that has ever had the validator tries to vote. Only their own rules hold them back.
fn Simulation.run_duty(edit self, validator: Validator, reward: Reward) {
  @cluster.open_next_turn(validator)
  turn = Turn { validator, round: round_of(@now) }
  is_host_down = @permitted.swap_remove(turn) is some(owner) and not @is_up(:host(owner))

  var first_answer: Answer = :no_permit
  for host in @key_holders[validator].filter(holder => @is_up(:host(holder))) {
    for vote in @chain.requests(turn) {
      answer = @cluster.ask(host, vote)
      if answer is :voted { @events.push(:voted(host, vote, reward)) }
      if answer is :refused(reason) { @events.push(:refused(host, vote, reason)) }
      if first_answer is :no_permit { first_answer = answer }
    }
  }

  cause: Miss = match first_answer {
    :voted => return
    :refused(reason) => :refused(reason)
    :paused => :moving
    :no_permit => if is_host_down { :host_down } else { :no_permit }
  }

  @events.push(:missed(turn, cause, reward))
}
