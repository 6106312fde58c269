// Works out from a run's moves which hosts weren't empty when they were switched off.
import ./calendar { Slot, first_slot, round_of }
import ./events { Reassignment }
import ./messages { HostId }
import ./policies { Policy }

pub data MissedDeadline { host: HostId, deadline: Slot, validators_left: Int }

// Where the table puts a validator in this slot: the last of its rows that counts by then decides.
spec fn host_at(policy: Policy, moves: [Reassignment], validator: Int, slot: Slot) -> Int {
  last = moves.last() else return starts_on(policy, validator)
  if applies(last, validator, slot) { return last.to }
  host_at(policy, moves[..moves.size - 1], validator, slot)
}

spec fn starts_on(policy: Policy, validator: Int) -> Int {
  policy.first_hosts.get(validator) else (validator % policy.host_count)
}

spec fn applies(change: Reassignment, validator: Int, slot: Slot) -> Bool {
  has_begun = if change.plan is some(move) {
    move.gap.start <= slot
  } else {
    change.first_round <= round_of(slot)
  }

  change.validator == validator and has_begun
}

spec fn validators_on(
  policy: Policy,
  validator_count: Size,
  moves: [Reassignment],
  host: HostId,
  slot: Slot,
) -> Int {
  range_list(0, validator_count)
    .map(validator => host_at(policy, moves, validator, slot))
    .count(place => place == host)
}

// `moves` is in the order of the report's table. The result is in order of deadline, then of host.
pub fn missed_deadlines(
  policy: Policy,
  validator_count: Size,
  moves: [Reassignment],
) -> List<MissedDeadline> {
  // Every host that still had a validator at its deadline is listed, and no other. A maintenance
  // that's called off doesn't count.
  claim every job in policy.timetable.jobs {
    if job.ending is :comes_back(_)
        and validators_on(policy, validator_count, moves, job.host, job.deadline) > 0 {
      any row in result { row.host == job.host and row.deadline == job.deadline }
    }
  }

  claim every row in result {
    row.validators_left > 0
      and row.validators_left
        == validators_on(policy, validator_count, moves, row.host, row.deadline)
      and any job in policy.timetable.jobs {
        row.host == job.host and row.deadline == job.deadline and job.ending is :comes_back(_)
      }
  }

  jobs = policy.timetable.jobs.filter(job => job.ending is :comes_back(_))
  var deadlines = jobs.map(job => (job.deadline, job.host)).sorted()
  deadlines.dedup()

  // There can be thousands of deadlines, so this passes through the moves just once, by time.
  by_time = List<Size>.filled_by(moves.size, row => row).sorted_by(row => counts_from(moves[row]))
  var census = Census(policy, validator_count), done = 0, missed = List<MissedDeadline>()

  for at, (deadline, host) in deadlines {
    invariant census.follows(policy, moves, by_time[..done])

    invariant every due in deadlines[..at] {
      if validators_on(policy, validator_count, moves, due.1, due.0) > 0 {
        any row in missed { row.host == due.1 and row.deadline == due.0 }
      }
    }

    invariant every row in missed {
      row.validators_left > 0
        and row.validators_left
          == validators_on(policy, validator_count, moves, row.host, row.deadline)
        and deadlines.has((row.deadline, row.host))
    }

    while by_time.get(done) is some(row) and counts_from(moves[row]) <= deadline {
      invariant every applied in by_time[..done] { counts_from(moves[applied]) <= deadline }

      census.apply(row, moves[row])
      done += 1
    }

    // The rows that have been applied are just those that count by this deadline.
    prove every row in 0..moves.size {
      by_time[..done].has(row) == (counts_from(moves[row]) <= deadline)
    }

    prove every validator, place in census.hosts {
      place == host_at(policy, moves, validator, deadline)
    } by {
      last_row_decides(policy, moves, validator, deadline, census.rows[validator])
    }

    validators_left = census.loads[host]
    if validators_left > 0 {
      missed.push(MissedDeadline { host, deadline, validators_left })
    }
  }

  missed
}

fn counts_from(change: Reassignment) -> Slot {
  change.plan?.gap.start else first_slot(change.first_round)
}

// Where each validator is, which row of the table put it there, and how many each host has.
type Census { hosts: List<HostId>, rows: List<Size?>, loads: List<Int> }
  claim every host, load in @loads { load == @hosts.count(place => place == host) }

fn Census.new(policy: Policy, validator_count: Size) -> Census {
  hosts = List.filled_by(validator_count, validator => policy.first_host(validator))
  var loads = List.filled(policy.host_count, 0)
  for host in hosts { loads[host] += 1 }

  Census { hosts, rows: List.filled(validator_count, none), loads }
}

// A validator's later row can count from an earlier slot, and it still has the last word.
fn Census.apply(edit self, row: Size, change: Reassignment) {
  if @rows[change.validator] is some(latest) and latest > row { return }

  @loads[@hosts[change.validator]] -= 1
  @loads[change.to] += 1
  @hosts[change.validator] = change.to
  @rows[change.validator] = row
}

// Whether each validator is where the last of its applied rows put it.
spec fn Census.follows(self, policy: Policy, moves: [Reassignment], applied: [Size]) -> Bool {
  @rows.size == @hosts.size
    and (every validator, latest in @rows {
      if latest is some(row) {
        row < moves.size
          and applied.has(row)
          and moves[row].validator == validator
          and @hosts[validator] == moves[row].to
      } else {
        @hosts[validator] == policy.first_host(validator)
      }
    })
    and every row in applied {
      row < moves.size
        and moves[row].validator < @rows.size
        and @rows[moves[row].validator] is some(latest)
        and latest >= row
    }
}

proof fn last_row_decides(
  policy: Policy,
  moves: [Reassignment],
  validator: Size,
  slot: Slot,
  latest: Size?,
) {
  require if latest is some(row) { row < moves.size and applies(moves[row], validator, slot) }
  require every row, change in moves {
    if applies(change, validator, slot) { row <= (latest else -1) }
  }

  claim host_at(policy, moves, validator, slot)
    == if latest is some(row) { moves[row].to } else { starts_on(policy, validator) }

  if moves.size > 0 and latest != moves.size - 1 {
    last_row_decides(policy, moves[..moves.size - 1], validator, slot, latest)
  }
}
