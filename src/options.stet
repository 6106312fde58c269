// The command line, and the scenario that it describes.
import cli
import ./calendar { Calendar, Slot, first_slot }
import ./coordinator { lead_rounds }
import ./faults { Faults, Incident, Lingering, Percent }
import ./fleet { Fleet }
import ./maintenance { Maintenance }
import ./messages { HostId, Node }
import ./plan_rules { starts_within_capacity }
import ./policies { Policy }
import ./simulation { Scenario }
import ./timetable { Timetable }

// This is far more than memory allows. It only keeps sums of slots and rewards from overflowing.
const largest = 1_000_000_000

const default_hosts = 4
const default_validators = 24
const default_drain_round = 4

const default_faults = Faults {
  loss: 10,
  delays: 20,
  duplicates: 5,
  crashes: 2,
  restores: 50,
  stalls: 5,
  forks: 2,
}

type Whole = Int where 0 <= it <= largest
type Positive = Int where 1 <= it <= largest
type HostCount = Int where 2 <= it <= largest

// With less, a host could hold permits for turns after its deadline.
type Notice = Int where lead_rounds <= it <= largest

// NAME@ROUND. The name stays as it was typed, since only --fleet says whether it's a host's name or
// its number. `F` only decides what the user is told of a value that doesn't have this form.
data Target<F> { name: Text, round: Whole }

type HostTarget = Target<HostForm>
type NodeTarget = Target<NodeForm>

trait Form { const misfit: Str }

type HostForm {}
type NodeForm {}

HostForm is Form { misfit = "must be HOST@ROUND, as in 0@4" }
NodeForm is Form { misfit = "must be HOST@ROUND or coordinator@ROUND" }

Target<F> is Shown {
  fn text(self) -> Text { "{@name}@{@round}" }
}

Target<F: Form> is FromText {
  misfit = F.misfit

  fn read(text: Str) -> Target<F>? {
    (name, round) = text.cut('@')
    Target { name, round: try parse_whole(try round) }
  }
}

fn Target.is_coordinator(self) -> Bool { @name == "coordinator" }

fn Target.is_number(self) -> Bool { parse_whole(@name) is not none }

fn Target.is_numbered_node(self) -> Bool { @is_number() or @is_coordinator() }

fn parse_whole(text: Str) -> Whole? { Whole.of(try text.parse_digits(10)) }

// Simulates moving validators between hosts, and reports the moves, missed duties and refused
// votes. Without --fleet, hosts and validators are numbered from 0. A round has 8 slots.
pub data Options {
  fleet: cli.File?,       // your own hosts, validators and duties, by name
  hosts: HostCount?,      // 4 by default
  validators: Positive?,  // 24 by default
  rounds: Positive = 40,
  seed: u64 = 1,  // chooses the calendar and the faults
  // start to empty a host then (by default the first, at round 4)
  drains: List<HostTarget>,
  cancels: List<HostTarget>,  // call off that host's drains that have begun by then
  notice: Notice = 8,         // rounds from then until it's switched off
  downtime: Whole = 6,        // rounds that it stays off
  move_slots: Positive = 10,  // slots that a move stops its validator for
  lanes: Positive = 2,        // moves that may leave a host at once
  crash: List<NodeTarget>,    // take a host, or the coordinator, down for that round
  restore: List<NodeTarget>,  // the same, and bring it back from an old backup
  loss: Percent?,             // percent of messages that are lost, 10 by default
  delays: Lingering?,         // percent of messages that wait another slot, 20 by default
  duplicates: Lingering?,     // percent of messages that arrive again, 5 by default
  // average crashes of a node per 100 rounds that it runs, 2 by default
  crashes: Percent?,
  restores: Percent?,  // percent of crashes that end with an old backup, 50 by default
  // percent chance of a stall in each round that no earlier stall covers, 5 by default
  stalls: Percent?,
  forks: Percent?,  // percent of turns in which a host sees a fork, 2 by default
  calm: Bool,       // set every percentage that isn't given to 0, and --crashes likewise
  trace: Bool,      // print every event before the report
}
  where fleet is none or hosts is none, "--hosts can't be given with --fleet",
    fleet is none or validators is none, "--validators can't be given with --fleet"

pub Options is cli.Cli {
  fleet as "--fleet FILE"
  drains as "--drain HOST@ROUND"
  cancels as "--cancel HOST@ROUND"
  crash as "--crash NODE@ROUND"
  restore as "--restore NODE@ROUND"
}

// Why a host or a round that has the right form is refused. The user is told of the first mistake
// that's found, and they're looked for in these groups, from the top down.
pub table Mistake    | message: LogLine {
  // There's no --fleet, and a host isn't a number. For --cancel, that's `cancel_host`.
  drain_not_number   | "--drain must be HOST@ROUND, as in 0@4"
  crash_not_number   | "--crash must be HOST@ROUND or coordinator@ROUND"
  restore_not_number | "--restore must be HOST@ROUND or coordinator@ROUND"

  // The host of every --drain, and then the round of every one.
  drain_host         | "--drain names a host that doesn't exist"
  late_drain         | "a --drain's round plus --notice is more than --rounds"

  // Each --cancel in turn.
  cancel_host        | "--cancel names a host that doesn't exist"
  cancel_round       | "a --cancel's round must be from the start of a drain of that host to before its deadline"

  // Each --crash in turn, and then each --restore. The first two need a --fleet.
  crash_host         | "--crash names a host that isn't in the fleet"
  restore_host       | "--restore names a host that isn't in the fleet"
  no_such_crash      | "--crash or --restore names a host or a round that doesn't exist"
}

// `fleet` is what the --fleet file holds, if there is one.
pub fn Options.scenario(self, fleet: Fleet?) -> Scenario {
  claim if succeeds {
    starts_within_capacity(result.policy, result.validator_count)
  }

  claim if succeeds and fleet is some(own) { result.policy.capacities == own.capacities }

  if fleet is none { @check_hosts_are_numbers() }

  var policy = Policy {
    calendar: Calendar { seed: @seed },
    host_count: fleet?.hosts.size else @hosts else default_hosts,
    timetable: Timetable(@maintenance(fleet)),
    move_slots: @move_slots,
    lanes: @lanes,
  }

  if fleet is some(own) {
    policy.first_hosts = own.first_hosts
    policy.capacities = own.capacities
    policy.calendar.given = own.duties
    policy.calendar.given.retain(((_, round), _) => round <= @rounds)
  }

  incidents = @crash.map(crash => @incident(crash, fleet, loses_disk: false))
    + @restore.map(crash => @incident(crash, fleet, loses_disk: true))
  Scenario {
    policy,
    validator_count: fleet?.validators.size else @validators else default_validators,
    rounds: @rounds,
    faults: @faults(),
    incidents,
    seed: @seed,
  }
}

fn Options.check_hosts_are_numbers(self) {
  if not @drains.all(drain => drain.is_number()) { fail Mistake.drain_not_number }
  if not @crash.all(crash => crash.is_numbered_node()) { fail Mistake.crash_not_number }
  if not @restore.all(crash => crash.is_numbered_node()) { fail Mistake.restore_not_number }
}

// A fleet's hosts go by name alone, even if their names are digits.
fn Options.find_host(self, name: Str, fleet: Fleet?) -> HostId? {
  if fleet is some(own) { return own.hosts.get(name) }

  host = try parse_whole(name)
  if host < (@hosts else default_hosts) { host } else { none }
}

fn Options.maintenance(self, fleet: Fleet?) -> List<Maintenance> {
  var drains = List<(HostId, Whole)>()
  for drain in @drains {
    host = @find_host(drain.name, fleet) else fail Mistake.drain_host
    drains.push((host, drain.round))
  }

  if drains.is_empty() { drains.push((0, default_drain_round)) }
  if drains.any(((_, round)) => round + @notice > @rounds) { fail Mistake.late_drain }

  var jobs = drains.map(((host, round)) => Maintenance {
    host,
    begins: first_slot(round),
    deadline: first_slot(round + @notice),
    ending: :comes_back(first_slot(round + @notice + @downtime)),
  })

  for cancel in @cancels {
    host = @find_host(cancel.name, fleet) else fail Mistake.cancel_host
    call_off(edit jobs, host, first_slot(cancel.round))
  }

  jobs
}

// Calls off each of the host's maintenances that has begun by this slot and has its deadline later,
// unless another cancel does that sooner.
fn call_off(edit jobs: List<Maintenance>, host: HostId, slot: Slot) {
  var fits_any = false
  for edit job in jobs {
    if job.host != host or not (job.begins <= slot < job.deadline) { continue }

    if not job.is_over(slot) { job.ending = :called_off(slot) }
    fits_any = true
  }

  if not fits_any { fail Mistake.cancel_round }
}

fn Options.incident(self, crash: NodeTarget, fleet: Fleet?, loses_disk: Bool) -> Incident {
  node: Node = match @find_host(crash.name, fleet) {
    some(host) => :host(host)
    none if crash.is_coordinator() => :coordinator
    none if fleet is none => fail Mistake.no_such_crash
    none => fail if loses_disk { Mistake.restore_host } else { Mistake.crash_host }
  }

  if crash.round > @rounds { fail Mistake.no_such_crash }
  Incident { node, round: crash.round, loses_disk }
}

fn Options.faults(self) -> Faults {
  defaults = if @calm { Faults {} } else { default_faults }
  Faults {
    loss: @loss else defaults.loss,
    delays: @delays else defaults.delays,
    duplicates: @duplicates else defaults.duplicates,
    crashes: @crashes else defaults.crashes,
    restores: @restores else defaults.restores,
    stalls: @stalls else defaults.stalls,
    forks: @forks else defaults.forks,
  }
}
