// Works out from a run's moves which hosts weren't empty when they were switched off.
import ./calendar { Slot, first_slot }
import ./events { Reassignment }
import ./messages { HostId }
import ./planner { Policy }

pub data MissedDeadline { host: HostId, deadline: Slot, validators_left: Int }

// `moves` is in the order of the report's table. The result is in order of deadline, then of host.
pub fn missed_deadlines(
  policy: Policy,
  validator_count: Size,
  moves: [Reassignment],
) -> List<MissedDeadline> {
  var deadlines = policy.maintenance.map(job => (job.deadline, job.host)).sorted()
  deadlines.dedup()

  // There can be thousands of deadlines, so this passes through the moves just once, by time.
  by_time = List<Size>.filled_by(moves.size, row => row).sorted_by(row => counts_from(moves[row]))
  var census = Census(policy, validator_count), done = 0, missed = List<MissedDeadline>()
  for (deadline, host) in deadlines {
    while by_time.get(done) is some(row) and counts_from(moves[row]) <= deadline {
      census.apply(row, moves[row])
      done += 1
    }

    validators_left = census.loads[host]
    if validators_left > 0 {
      missed.push(MissedDeadline { host, deadline, validators_left })
    }
  }

  missed
}

fn counts_from(change: Reassignment) -> Slot {
  change.plan?.gap.start else first_slot(change.first_round)
}

// Where each validator is, which row of the table put it there, and how many each host has.
type Census { hosts: List<HostId>, rows: List<Size?>, loads: List<Int> }

fn Census.new(policy: Policy, validator_count: Size) -> Census {
  hosts = List.filled_by(validator_count, validator => policy.first_host(validator))
  var loads = List.filled(policy.host_count, 0)
  for host in hosts { loads[host] += 1 }
  Census { hosts, rows: List.filled(validator_count, none), loads }
}

// A validator's later row can count from an earlier slot, and it still has the last word.
fn Census.apply(edit self, row: Size, change: Reassignment) {
  if @rows[change.validator] is some(latest) and latest > row { return }

  @loads[@hosts[change.validator]] -= 1
  @loads[change.to] += 1
  @hosts[change.validator] = change.to
  @rows[change.validator] = row
}
