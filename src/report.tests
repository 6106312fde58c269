import ./calendar { Calendar }
import ./maintenance { Maintenance }
import ./messages { Gap }
import ./timetable { Timetable }
import ./turns { Turn }
import ./votes { Vote }

test "a report has each move, its history's first arrival, and the totals" {
  move = Move { validator: 4, from: 0, to: 1, gap: Gap { start: 20, end: 28, missed_reward: 7 } }
  row = MoveRow { validator: 4, from: 0, to: 1, first_round: 3, move: move }
  vote = Vote { validator: 4, start: 1, end: 3, block: 0 }
  turn = Turn { validator: 4, round: 3 }
  events: List<Event> = [
    :row_added(row),
    :row_added(MoveRow { ..row, validator: 5, move: Move { ..move, validator: 5 } }),
    :row_added(MoveRow { ..row, validator: 6, move: none }),
    :history_arrived(move),
    :history_arrived(move),
    :voted(0, vote, 100),
    :missed(turn, :moving, 7),
    :missed(turn, :refused(:uncertain), 2),
    :missed(turn, :refused(:uncertain), 3),
    :refused(1, vote, :second_vote),
    :crashed(:coordinator),
    :restarted(:coordinator, 0),
    :crashed(:host(1)),
    :restarted(:host(1), none),
    :message_lost(:host(1)),
  ]

  job = Maintenance { host: 0, begins: 0, deadline: 32, ending: :comes_back(40) }
  policy = Policy {
    calendar: Calendar { seed: 1 },
    host_count: 2,
    timetable: Timetable([job]),
    move_slots: 8,
    lanes: 2,
  }

  var report = Report(policy, 7, :numbers)
  for index, event in events { report.add(20 + index, event) }
  expect report.text() == """
    Moves: 2 planned, 1 unplanned
      validator  from  to  first round        gap  gap's reward  history arrived
      4             0   1            3    2:4-3:3             7              2:7
      5             0   1            3    2:4-3:3             7            never
      6             0   1            3  unplanned             -                -

    Missed deadlines: 1
      host  deadline  validators left
      0          4:0                2

    Missed duties: 3 of 4, worth 12 of 112
      cause               duties  reward
      uncertain history        2       5
      stopped for a move       1       7

    Refused votes: 1
      reason                     votes
      second vote for one round      1

    Faults: 2 crashes, 1 old backup restored, 1 message lost

    """
}

// Host west is switched off in round 4. By then zoe has left it, and ann hasn't.
fn named_report() -> Report {
  policy = Policy {
    calendar: Calendar { seed: 1 },
    host_count: 3,
    first_hosts: [0, 0],
    capacities: [none, 40, 0],
    timetable: Timetable([
      Maintenance { host: 0, begins: 0, deadline: 32, ending: :comes_back(40) },
    ]),
    move_slots: 8,
    lanes: 2,
  }

  var report = Report(policy, 2, :given(["west", "east", "shut"], ["zoe", "ann"]))
  row = MoveRow { validator: 0, from: 0, to: 1, first_round: 5, move: none }
  report.add(0, :row_added(MoveRow { ..row, first_round: 3 }))
  report.add(0, :row_added(MoveRow { ..row, validator: 1 }))
  report.add(0, :row_added(MoveRow { ..row, from: 1, to: 0 }))
  report
}

test "rows have the operator's names, in the operator's order" {
  expect named_report().text().contains("""
    Moves: 0 planned, 3 unplanned
      validator  from    to  first round        gap  gap's reward  history arrived
      zoe        west  east            3  unplanned             -                -
      zoe        east  west            5  unplanned             -                -
      ann        west  east            5  unplanned             -                -

    Missed deadlines: 1
      host  deadline  validators left
      west       4:0                1

    """)
}

test "a fleet's report begins with every host, and where the last rows leave its validators" {
  expect named_report().text().starts_with("""
    Fleet: 0 of 0 duties given
      host  capacity  at start  at end
      west         -         2       1
      east        40         0       1
      shut         0         0       0

    Moves:
    """)
}
