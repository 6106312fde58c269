// Works out from the Moves table which hosts weren't empty when they were switched off.
import ./calendar { Slot, first_slot, round_of }
import ./events { MoveRow }
import ./loads { count_loads }
import ./messages { HostId }
import ./policies { Policy }

pub data MissedDeadline { host: HostId, deadline: Slot, validators_left: Int }

// Where the table puts a validator in this slot: the last of its rows that counts by then decides.
spec fn host_at(policy: Policy, rows: [MoveRow], validator: Int, slot: Slot) -> Int {
  last = rows.last() else return starts_on(policy, validator)
  if applies(last, validator, slot) { return last.to }
  host_at(policy, rows[..rows.size - 1], validator, slot)
}

spec fn starts_on(policy: Policy, validator: Int) -> Int {
  policy.first_hosts.get(validator) else (validator % policy.host_count)
}

spec fn applies(row: MoveRow, validator: Int, slot: Slot) -> Bool {
  has_begun = if row.move is some(move) {
    move.gap.start <= slot
  } else {
    row.first_round <= round_of(slot)
  }

  row.validator == validator and has_begun
}

spec fn validators_on(
  policy: Policy,
  validator_count: Size,
  rows: [MoveRow],
  host: HostId,
  slot: Slot,
) -> Int {
  range_list(0, validator_count)
    .map(validator => host_at(policy, rows, validator, slot))
    .count(place => place == host)
}

// `rows` is in the order of the Moves table. The result is in order of deadline, then of host.
pub fn missed_deadlines(
  policy: Policy,
  validator_count: Size,
  rows: [MoveRow],
) -> List<MissedDeadline> {
  // Every host that still had a validator at its deadline is listed, and no other. A maintenance
  // that's called off doesn't count.
  claim every job in policy.timetable.jobs {
    if job.ending is :comes_back(_)
        and validators_on(policy, validator_count, rows, job.host, job.deadline) > 0 {
      any listed in result { listed.host == job.host and listed.deadline == job.deadline }
    }
  }

  claim every listed in result {
    listed.validators_left > 0
      and listed.validators_left
        == validators_on(policy, validator_count, rows, listed.host, listed.deadline)
      and any job in policy.timetable.jobs {
        listed.host == job.host and listed.deadline == job.deadline and job.ending is :comes_back(_)
      }
  }

  jobs = policy.timetable.jobs.filter(job => job.ending is :comes_back(_))
  var deadlines = jobs.map(job => (job.deadline, job.host)).sorted()
  deadlines.dedup()

  // There can be thousands of deadlines, so this passes through the rows just once, by time.
  by_time = List<Size>
    .filled_by(rows.size, position => position)
    .sorted_by(position => counts_from(rows[position]))
  var census = Census(policy, validator_count), done = 0, missed = List<MissedDeadline>()

  for at, (deadline, host) in deadlines {
    invariant census.follows(policy, rows, by_time[..done])

    invariant every due in deadlines[..at] {
      if validators_on(policy, validator_count, rows, due.1, due.0) > 0 {
        any listed in missed { listed.host == due.1 and listed.deadline == due.0 }
      }
    }

    invariant every listed in missed {
      listed.validators_left > 0
        and listed.validators_left
          == validators_on(policy, validator_count, rows, listed.host, listed.deadline)
        and deadlines.has((listed.deadline, listed.host))
    }

    while by_time.get(done) is some(position) and counts_from(rows[position]) <= deadline {
      invariant every applied in by_time[..done] { counts_from(rows[applied]) <= deadline }

      census.apply(position, rows[position])
      done += 1
    }

    // The rows that have been applied are just those that count by this deadline.
    prove every position in 0..rows.size {
      by_time[..done].has(position) == (counts_from(rows[position]) <= deadline)
    }

    prove every validator, place in census.hosts {
      place == host_at(policy, rows, validator, deadline)
    } by {
      last_row_decides(policy, rows, validator, deadline, census.positions[validator])
    }

    validators_left = census.loads[host]
    if validators_left > 0 {
      missed.push(MissedDeadline { host, deadline, validators_left })
    }
  }

  missed
}

fn counts_from(row: MoveRow) -> Slot { row.move?.gap.start else first_slot(row.first_round) }

// Where each validator is, the position of the row that put it there, and how many each host has.
type Census { hosts: List<HostId>, positions: List<Size?>, loads: List<Int> }
  claim every host, load in @loads { load == @hosts.count(place => place == host) }

fn Census.new(policy: Policy, validator_count: Size) -> Census {
  hosts = policy.starting_hosts(validator_count)
  loads = count_loads(hosts, policy.host_count, host => host)
  Census { hosts, positions: List.filled(validator_count, none), loads }
}

// A validator's later row can count from an earlier slot, and it still has the last word.
fn Census.apply(edit self, position: Size, row: MoveRow) {
  if @positions[row.validator] is some(latest) and latest > position { return }

  @loads[@hosts[row.validator]] -= 1
  @loads[row.to] += 1
  @hosts[row.validator] = row.to
  @positions[row.validator] = position
}

// Whether each validator is where the last of its applied rows put it.
spec fn Census.follows(self, policy: Policy, rows: [MoveRow], applied: [Size]) -> Bool {
  @positions.size == @hosts.size
    and (every validator, latest in @positions {
      if latest is some(position) {
        position < rows.size
          and applied.has(position)
          and rows[position].validator == validator
          and @hosts[validator] == rows[position].to
      } else {
        @hosts[validator] == policy.first_host(validator)
      }
    })
    and every position in applied {
      position < rows.size
        and rows[position].validator < @positions.size
        and @positions[rows[position].validator] is some(latest)
        and latest >= position
    }
}

proof fn last_row_decides(
  policy: Policy,
  rows: [MoveRow],
  validator: Size,
  slot: Slot,
  latest: Size?,
) {
  require if latest is some(position) {
    position < rows.size and applies(rows[position], validator, slot)
  }

  require every position, row in rows {
    if applies(row, validator, slot) { position <= (latest else -1) }
  }

  claim host_at(policy, rows, validator, slot)
    == if latest is some(position) { rows[position].to } else { starts_on(policy, validator) }

  if rows.size > 0 and latest != rows.size - 1 {
    last_row_decides(policy, rows[..rows.size - 1], validator, slot, latest)
  }
}
