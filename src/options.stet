// The command line, and the scenario that it describes.
import cli
import ./calendar { Calendar, first_slot }
import ./coordinator { lead_rounds }
import ./faults { Faults, Incident, Lingering, Percent }
import ./messages { Node }
import ./planner { Maintenance, Policy }
import ./simulation { Scenario }

// This is far more than memory allows. It only keeps sums of slots and rewards from overflowing.
const largest = 1_000_000_000

type Whole = Int where 0 <= it <= largest
type Positive = Int where 1 <= it <= largest
type HostCount = Int where 2 <= it <= largest

// With less, a host could hold permits for turns after its deadline.
type Notice = Int where lead_rounds <= it <= largest

data Drain { host: Whole, round: Whole }

Drain is Shown {
  fn text(self) -> Text { "{@host}@{@round}" }
}

Drain is FromText {
  misfit = "must be HOST@ROUND, as in 0@4"

  fn read(text: Str) -> Drain? {
    (host, round) = text.cut('@')
    Drain { host: try parse_whole(host), round: try parse_whole(try round) }
  }
}

data Crash { node: Node, round: Whole }

Crash is Shown {
  fn text(self) -> Text {
    if @node is :host(host) { "{host}@{@round}" } else { "coordinator@{@round}" }
  }
}

Crash is FromText {
  misfit = "must be HOST@ROUND or coordinator@ROUND"

  fn read(text: Str) -> Crash? {
    (name, round) = text.cut('@')
    node: Node = if name == "coordinator" { :coordinator } else { :host(try parse_whole(name)) }
    Crash { node, round: try parse_whole(try round) }
  }
}

fn Crash.is_within(self, hosts: Int, rounds: Int) -> Bool {
  @round <= rounds and not (@node is :host(host) and host >= hosts)
}

fn Crash.incident(self, loses_disk: Bool) -> Incident {
  Incident { node: @node, round: @round, loses_disk }
}

fn parse_whole(text: Str) -> Whole? { Whole.of(try text.parse_digits(10)) }

// Simulates moving validators between hosts, and reports the moves, missed duties and refused
// votes. Hosts and validators are numbered from 0, and a round has 8 slots.
pub data Options {
  hosts: HostCount = 4,
  validators: Positive = 24,
  rounds: Positive = 40,
  seed: u64 = 1,  // chooses the calendar and the faults
  // start to empty a host then (0@4 by default)
  drains: List<Drain> = [Drain { host: 0, round: 4 }],
  notice: Notice = 8,         // rounds from then until it's switched off
  downtime: Whole = 6,        // rounds that it stays off
  move_slots: Positive = 10,  // slots that a move stops its validator for
  lanes: Positive = 2,        // moves that may leave a host at once
  crash: List<Crash>,         // take a host, or the coordinator, down for that round
  restore: List<Crash>,       // the same, and bring it back from an old backup
  loss: Percent = 10,         // percent of messages that are lost
  delays: Lingering = 20,     // percent of messages that wait another slot
  duplicates: Lingering = 5,  // percent of messages that arrive again
  crashes: Percent = 2,       // percent chance each round that a running node crashes
  restores: Percent = 50,     // percent of crashes that end with an old backup
  stalls: Percent = 5,        // percent chance each round that a new stall begins
  forks: Percent = 2,         // percent of turns in which a host sees a fork
  calm: Bool,                 // set every percentage to 0
  trace: Bool,                // print every event before the report
}
  where drains.all(drain => drain.host < hosts), "--drain names a host that doesn't exist",
    drains.all(drain => drain.round + notice <= rounds),
    "a --drain's round plus --notice is more than --rounds",
    (crash + restore).all(chosen => chosen.is_within(hosts, rounds)),
    "--crash or --restore names a host or a round that doesn't exist"

pub Options is cli.Cli {
  drains as "--drain HOST@ROUND"
  crash as "--crash NODE@ROUND"
  restore as "--restore NODE@ROUND"
}

pub fn Options.scenario(self) -> Scenario {
  maintenance = @drains.map(drain => Maintenance {
    host: drain.host,
    begins: first_slot(drain.round),
    deadline: first_slot(drain.round + @notice),
    ends: first_slot(drain.round + @notice + @downtime),
  })

  policy = Policy {
    calendar: Calendar { seed: @seed },
    host_count: @hosts,
    maintenance,
    move_slots: @move_slots,
    lanes: @lanes,
  }

  incidents = @crash.map(crash => crash.incident(loses_disk: false))
    + @restore.map(crash => crash.incident(loses_disk: true))
  Scenario {
    policy,
    validator_count: @validators,
    rounds: @rounds,
    faults: @faults(),
    incidents,
    seed: @seed,
  }
}

fn Options.faults(self) -> Faults {
  if @calm { return Faults {} }

  Faults {
    loss: @loss,
    delays: @delays,
    duplicates: @duplicates,
    crashes: @crashes,
    restores: @restores,
    stalls: @stalls,
    forks: @forks,
  }
}
