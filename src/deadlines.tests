import ./calendar { Calendar }
import ./maintenance { Maintenance }
import ./messages { Gap, Move }
import ./timetable { Timetable }

// All three hosts are switched off in slot 80, so the result says where validator 0 is then.
const policy = Policy {
  calendar: Calendar { seed: 1 },
  host_count: 3,
  timetable: Timetable(List.filled_by(3, host => Maintenance {
    host,
    begins: 0,
    deadline: 80,
    ending: :comes_back(80),
  })),
  move_slots: 4,
  lanes: 1,
}

fn listed_hosts(rows: [MoveRow]) -> List<HostId> {
  missed_deadlines(policy, 1, rows).map(missed => missed.host)
}

fn planned(from: HostId, to: HostId, start: Slot) -> MoveRow {
  gap = Gap { start, end: start + 4, missed_reward: 0 }
  MoveRow { validator: 0, from, to, first_round: 13, move: Move { validator: 0, from, to, gap } }
}

test "a planned move is in time if its gap starts at the deadline, and no later" {
  expect listed_hosts([planned(0, 1, 80)]) == [1]
  expect listed_hosts([planned(0, 1, 81)]) == [0]
}

test "the last row that counts decides, even if an earlier row counts from later" {
  first_round = each(10, 11)
  unplanned = MoveRow { validator: 0, from: 0, to: 1, first_round, move: none }
  expect listed_hosts([unplanned, planned(1, 2, 70)]) == [2]
}

test "a validator that never moves is where the operator placed it" {
  placed = Policy { ..policy, first_hosts: [2, 2, 1] }
  expect missed_deadlines(placed, 3, []).map(missed => (missed.host, missed.validators_left))
    == [(1, 1), (2, 2)]
}

test "a maintenance that's called off has no deadline to miss" {
  var jobs = copy policy.timetable.jobs
  jobs[1].ending = :called_off(79)
  settings = Policy { ..policy, timetable: Timetable(jobs) }
  expect missed_deadlines(settings, 3, []).map(missed => missed.host) == [0, 2]
}
