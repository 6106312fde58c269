// Decides where each validator runs, and plans the moves that empty a host for maintenance. A
// mistake here can cost rewards, but can't cause a conflicting vote.
import ./calendar { Calendar, Slot }
import ./gaps { cheapest_gap }
import ./messages { Gap, HostId, Move }
import ./votes { Round, Validator }

// The host is emptied from the slot `begins`, and is switched off from `deadline` until `ends`.
pub data Maintenance { host: HostId, begins: Slot, deadline: Slot, ends: Slot }
  where begins <= deadline <= ends

// The operator's settings, which no crash or backup changes.
pub data Policy {
  calendar: Calendar,
  host_count: Size,
  maintenance: List<Maintenance> = [],
  move_slots: Size,  // How long a move keeps its validator stopped.
  lanes: Size,       // How many moves may be leaving one host at once.
} where host_count >= 1 and move_slots >= 1

// `host` is where the validator is or will be, and `move` is the planned move that takes it there.
pub data Placement { host: HostId, move: Move? = none }

pub fn Placement.host_at(self, slot: Slot) -> HostId {
  if @move is some(move) and slot < move.gap.start { move.from } else { @host }
}

pub fn Placement.is_paused_at(self, slot: Slot) -> Bool {
  @move is some(move) and move.gap.start <= slot < move.gap.end
}

pub fn Placement.unfinished_move(self, now: Slot) -> Move? {
  move = try @move
  if now < move.gap.end { move } else { none }
}

// Finds a new place for each validator on a host that's being emptied. `unpromised` has each
// validator's first round without a permit.
pub fn plan_moves(
  edit placements: List<Placement>,
  unpromised: [Round],
  policy: Policy,
  now: Slot,
) {
  for job in policy.maintenance {
    if job.begins <= now < job.ends {
      empty_host(edit placements, unpromised, policy, job.host, now)
    }
  }
}

fn empty_host(
  edit placements: List<Placement>,
  unpromised: [Round],
  policy: Policy,
  from: HostId,
  now: Slot,
) {
  if not placements.any(placement => placement.host == from) { return }

  deadline = policy.next_deadline(from, now) else return
  destinations = policy.hosts_in_service(now, max(deadline, now + 1))
  var loads = List.filled(policy.host_count, 0), lanes = Lanes(now, deadline)
  for placement in placements {
    loads[placement.host] += 1
    if placement.move is some(move) and move.from == from { lanes.reserve(move.gap) }
  }

  for validator, edit placement in placements {
    if placement.host != from or placement.unfinished_move(now) is not none { continue }

    to = destinations.min_by(host => loads[host]) else return
    loads[to] += 1
    placement = Placement { host: to }
    if policy.best_gap(validator, unpromised[validator], lanes) is some(gap) {
      lanes.reserve(gap)
      placement.move = Move { validator, from, to, gap }
    }
  }
}

// A host can have several maintenances at once, and it's switched off at the first one's deadline.
fn Policy.next_deadline(self, host: HostId, now: Slot) -> Slot? {
  @maintenance.filter(job => job.host == host and now < job.ends).map(job => job.deadline).min()
}

// The hosts that aren't being emptied or serviced at any time from `from` up to `until`.
fn Policy.hosts_in_service(self, from: Slot, until: Slot) -> List<HostId> {
  List<HostId>.filled_by(@host_count, host => host).filter(host => {
    not @maintenance.any(job => job.host == host and job.begins < until and from < job.ends)
  })
}

// A permit can't be taken back, so the gap has to start after the last duty that has one.
fn Policy.best_gap(self, validator: Validator, unpromised: Round, lanes: Lanes) -> Gap? {
  last_promised = if unpromised > 1 { @calendar.duty(validator, unpromised - 1).slot } else { 0 }
  earliest = max(last_promised, lanes.now) + 1
  if earliest >= lanes.deadline { return none }

  rewards = @calendar.rewards(validator, earliest, lanes.deadline)
  is_taken = lanes.in_use[earliest - lanes.now..].map(count => count >= @lanes)
  best = try cheapest_gap(rewards, is_taken, @move_slots)
  start = earliest + best.start
  Gap { start, end: start + @move_slots, missed_reward: best.missed_reward }
}

// How many moves are leaving a host in each slot from now until its deadline.
type Lanes { now: Slot, deadline: Slot, in_use: List<Int> }

fn Lanes.new(now: Slot, deadline: Slot) -> Lanes {
  Lanes { now, deadline, in_use: List.filled(max(deadline - now, 0), 0) }
}

fn Lanes.reserve(edit self, gap: Gap) {
  for slot in max(gap.start, @now)..min(gap.end, @deadline) { @in_use[slot - @now] += 1 }
}
