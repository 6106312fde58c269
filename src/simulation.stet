// Runs a cluster slot by slot, and tells an observer what happens.
import random { Rng }
import ./calendar { Reward, Slot, first_slot, round_of, slots_per_round }
import ./chain { Chain }
import ./cluster { Cluster }
import ./events { Event, Miss }
import ./faults { Faults, Incident, happens }
import ./host { Answer }
import ./messages { HostId, Permit }
import ./move_log { MoveLog }
import ./plan_rules { starts_within_capacity }
import ./policies { Policy }
import ./power { Power }
import ./turns { Turn }
import ./votes { Round, Validator, Vote }

const backup_interval = 4 * slots_per_round

pub data Scenario {
  policy: Policy,
  validator_count: Size,
  rounds: Round,
  faults: Faults = Faults {},
  incidents: List<Incident> = [],
  seed: u64 = 0,
}

type Simulation {
  scenario: Scenario,
  cluster: Cluster,
  chain: Chain,
  power: Power,
  network_rng: Rng,
  now: Slot = 0,
  events: List<Event> = [],                      // What has happened in this slot.
  agenda: List<List<(Validator, Reward)>> = [],  // The duties in each slot of this round.
  backup_times: List<Slot> = [0],                // When each of the cluster's backups was taken.
  permitted: Map<Turn, HostId> = Map(),          // The permits for turns that are still to come.
  move_log: MoveLog,
  key_holders: List<List<HostId>>,  // Every host that has had each validator, the latest last.
}

// Returns every vote that was cast.
pub fn run(take scenario: Scenario, observe: fn(Slot, Event)) -> List<Vote> {
  proved require starts_within_capacity(scenario.policy, scenario.validator_count)

  // The spec's two rules, written out so that they don't rest on `conflict` being right.
  claim every a in result {
    every b in result {
      if a.validator == b.validator {
        (a.end != b.end or a == b) and not (a.start < b.start and b.end < a.end)
      }
    }
  }

  var simulation = Simulation(scenario)
  for now in 0..first_slot(simulation.scenario.rounds + 1) {
    simulation.run_slot(now)
    for event in simulation.events { observe(now, event) }
  }

  simulation.cluster.cast
}

fn Simulation.new(take scenario: Scenario) -> Simulation {
  proved require starts_within_capacity(scenario.policy, scenario.validator_count)

  var cluster = Cluster(scenario.policy, scenario.validator_count)
  cluster.back_up()
  starting_hosts = scenario.policy.starting_hosts(scenario.validator_count)
  key_holders: List<List<HostId>> = starting_hosts.map(host => [host])

  // The calendar uses the seed's streams from 0 up.
  chain = Chain(scenario.faults, random.stream(scenario.seed, -1))
  power =
    Power(scenario.policy, scenario.incidents, scenario.faults, random.stream(scenario.seed, -2))
  network_rng = random.stream(scenario.seed, -3)
  move_log = MoveLog(starting_hosts)
  Simulation { scenario, cluster, chain, power, network_rng, move_log, key_holders }
}

fn Simulation.run_slot(edit self, now: Slot) {
  @now = now
  @events.clear()
  if now % slots_per_round == 0 { @begin_round(round_of(now)) }

  @switch_nodes_off_and_on()
  if now > 0 and now % backup_interval == 0 { @back_up() }

  @deliver_messages()
  if @power.is_up(:coordinator) { @run_coordinator() }
  for host in 0..@cluster.hosts.size {
    if not @power.is_up(:host(host)) { continue }

    @cluster.send_handovers(host, now)
    @cluster.send_reminder(host, now)
  }

  for (validator, reward) in copy @agenda[now % slots_per_round] { @run_duty(validator, reward) }
}

fn Simulation.begin_round(edit self, round: Round) {
  for host in @scenario.policy.timetable.hosts_called_off(@now, @now).keys().sorted() {
    @events.push(:maintenance_called_off(host))
  }

  @agenda = List.filled(slots_per_round, [])

  // This round has no duties, which gives the first permits time to arrive.
  if round == 0 { return }

  @chain.begin_round(round)
  for validator in 0..@scenario.validator_count {
    duty = @scenario.policy.calendar.duty(validator, round)
    @agenda[duty.slot % slots_per_round].push((validator, duty.reward))
  }
}

fn Simulation.back_up(edit self) {
  @power.back_up(@now)
  @cluster.back_up()
  @backup_times.push(@now)

  needed = @power.needed_backups()
  for index in reverse 0..@backup_times.size {
    if needed.has(@backup_times[index]) { continue }

    @cluster.delete_backup(index)
    _ = @backup_times.remove(index)
  }
}

fn Simulation.switch_nodes_off_and_on(edit self) {
  for event in @power.step(@now) {
    @events.push(event)
    :restarted(node, backup_time) = event else continue
    backup = backup_time.map(time => @backup_times.find(time) else panic("it chose a kept backup"))
    match node {
      :host(host) => @cluster.restart_host(host, backup)
      :coordinator => @cluster.restart_coordinator(backup, @now)
    }
  }
}

// Going backward leaves the replies, which join the end of the list, for the next slot.
fn Simulation.deliver_messages(edit self) {
  faults = @scenario.faults
  for index in reverse 0..@cluster.in_flight.size {
    if happens(edit @network_rng, faults.delays) { continue }

    envelope = @cluster.in_flight[index]
    if happens(edit @network_rng, faults.loss) {
      @events.push(:message_lost(envelope.to))
    } else if @power.is_up(envelope.to) {
      if envelope.message is :handover(move, _) { @events.push(:history_arrived(move)) }
      @cluster.deliver(index)
      if happens(edit @network_rng, faults.duplicates) { continue }
    }

    @cluster.discard(index)
  }
}

fn Simulation.run_coordinator(edit self) {
  if not @cluster.coordinator.is_waiting(@now) { @plan() }
  for validator in 0..@scenario.validator_count {
    while @cluster.grant(validator) is some(permit) { @note_permit(permit) }
  }

  @cluster.send_orders(@now)
}

fn Simulation.plan(edit self) {
  before = @cluster.coordinator.book.plan
  @cluster.plan(@now)
  @move_log.note_plan(before, @cluster.coordinator.book.plan, @now)
}

fn Simulation.note_permit(edit self, permit: Permit) {
  Turn { validator, round } = permit.turn
  @permitted[permit.turn] = permit.host
  if round > @scenario.rounds { return }

  @note_key_holder(validator, permit.host)
  latest = @cluster.coordinator.book.plan.placements[validator].move
  for row in @move_log.note_permit(permit, latest, @scenario.policy.calendar) {
    @events.push(:row_added(row))
  }
}

// Holders are asked to vote in this order, so it decides which of them the seed shows a fork to.
fn Simulation.note_key_holder(edit self, validator: Validator, host: HostId) {
  edit holders = @key_holders[validator]
  if holders.last() == host { return }

  holders.retain(other => other != host)
  holders.push(host)
}

// Every host that has ever had the validator tries to vote. Only their own rules hold them back.
fn Simulation.run_duty(edit self, validator: Validator, reward: Reward) {
  @cluster.open_next_turn(validator)
  turn = Turn { validator, round: round_of(@now) }
  is_host_down = @permitted.swap_remove(turn) is some(owner) and not @power.is_up(:host(owner))

  var first_answer: Answer = :no_permit
  for host in @key_holders[validator].filter(holder => @power.is_up(:host(holder))) {
    for vote in @chain.requests(turn) {
      answer = @cluster.ask(host, vote)
      if answer is :voted { @events.push(:voted(host, vote, reward)) }
      if answer is :refused(reason) { @events.push(:refused(host, vote, reason)) }
      if first_answer is :no_permit { first_answer = answer }
    }
  }

  cause: Miss = match first_answer {
    :voted => return
    :refused(reason) => :refused(reason)
    :paused => :moving
    :no_permit => if is_host_down { :host_down } else { :no_permit }
  }

  @events.push(:missed(turn, cause, reward))
}
