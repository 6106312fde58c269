import ./calendar { Calendar }
import ./maintenance { Maintenance }
import ./timetable { Timetable }

const policy = Policy { calendar: Calendar { seed: 1 }, host_count: 2, move_slots: 16, lanes: 1 }

// Grants all that it can for validator 0, and returns those rounds.
fn Coordinator.grant_all(edit self, turns: Turns) -> List<Round> {
  var rounds = List<Round>()
  while @grant(0, turns) is some(permit) { rounds.push(permit.turn.round) }
  rounds
}

test "each turn is granted once, at most two turns ahead" {
  var coordinator = Coordinator(policy, 1), turns = Turns(1)
  expect coordinator.grant_all(turns) == [1, 2]
  expect coordinator.grant_all(turns) == []

  turns.advance(0)
  expect coordinator.grant_all(turns) == [3]
}

test "a restored coordinator skips the turns that it may have promised" {
  var coordinator = Coordinator(policy, 1), turns = Turns(1)
  backup = copy coordinator.book
  turns.advance(0)
  expect coordinator.grant_all(turns) == [2, 3]

  coordinator.restart(backup, turns, 16)
  coordinator.plan(16 + wait_slots)
  expect coordinator.grant_all(turns) == []

  turns.advance(0)
  expect coordinator.grant_all(turns) == [4]
}

test "a host's orders hold its own permits for the turns that are ahead" {
  var coordinator = Coordinator(policy, 2), turns = Turns(2)
  for validator in [0, 0, 1, 1] { _ = coordinator.grant(validator, turns) }
  turns.advance(1)
  coordinator.forget_old_permits(turns)

  expected = Permit { turn: Turn { validator: 1, round: 2 }, host: 1 }
  expect coordinator.orders(0)[1].message is :orders(permits, [], _) and permits == [expected]
}

test "permits follow a move: the old host's, then paused ones, then the new host's" {
  job = Maintenance { host: 0, begins: 0, deadline: 80, ending: :comes_back(80) }
  var coordinator = Coordinator(Policy { ..policy, timetable: Timetable([job]) }, 1)
  var turns = Turns(1)
  expect coordinator.grant_all(turns) == [1, 2]

  coordinator.plan(0)
  move = coordinator.book.plan.placements[0].move else panic("there's time for a move")
  expect coordinator.orders(move.gap.end - 1)[0].message is :orders(_, moves, _) and moves == [move]
  expect coordinator.orders(move.gap.end)[0].message is :orders(_, [], _)

  for _ in 0..10 {
    turns.advance(0)
    _ = coordinator.grant(0, turns)
  }

  for permit in coordinator.book.permits {
    slot = policy.calendar.duty(0, permit.turn.round).slot
    expect (permit.host == 1) == (slot >= move.gap.start)
    expect permit.is_paused == (move.gap.start <= slot < move.gap.end)
  }
}

test "every host is sent the whole plan, dated by the latest slot in which it was made" {
  job = Maintenance { host: 0, begins: 5, deadline: 80, ending: :comes_back(80) }
  var coordinator = Coordinator(Policy { ..policy, host_count: 3, timetable: Timetable([job]) }, 1)
  for now in 0..8 {
    coordinator.plan(now)
    for envelope in coordinator.orders(now) {
      expect envelope.message is :orders(_, _, roster)
        and roster.plan.as_of == now + 1
        and (roster.plan.placements[0].host == 1) == (now >= 5)
    }
  }
}

test "a coordinator that has restarted waits for six slots, and then decides" {
  job = Maintenance { host: 0, begins: 0, deadline: 80, ending: :comes_back(80) }
  var coordinator = Coordinator(Policy { ..policy, timetable: Timetable([job]) }, 1)
  var turns = Turns(1)
  backup = copy coordinator.book
  coordinator.restart(backup, turns, 8)
  turns.advance(0)
  for now in 8..14 {
    coordinator.plan(now)
    expect coordinator.grant_all(turns) == [] and coordinator.book == backup
  }

  coordinator.plan(14)
  expect coordinator.book.plan.placements[0].host == 1
  expect coordinator.grant_all(turns) == [3]
}

fn reminder(as_of: Slot, host: Size) -> Message {
  :reminder(Roster {
    plan: Plan { as_of, placements: Frozen.of([Placement { host }]) },
    undelivered: Frozen.of([]),
  })
}

test "a coordinator goes by the newest of its own plan and the reminders, in any order" (
  own: u8,
  dates: List<u8>,
) {
  var coordinator = Coordinator(policy, 1)
  coordinator.plan(own)
  coordinator.restart(copy coordinator.book, Turns(1), Int(own) + 9)

  // Each reminder names its own date as the host.
  for as_of in dates { coordinator.receive(reminder(as_of, host: as_of)) }

  expect coordinator.book.plan.placements[0].host
    == (dates.filter(as_of => as_of > Int(own) + 1).max() else 0)
}

test "a reminder counts up to the sixth slot after a restart, and a later one changes nothing" {
  var coordinator = Coordinator(policy, 1)
  coordinator.restart(copy coordinator.book, Turns(1), 40)
  arrival = each(40..=50)
  for now in 40..=50 {
    if now == arrival { coordinator.receive(reminder(as_of: 32, host: 1)) }
    coordinator.plan(now)
  }

  expect (coordinator.book.plan.placements[0].host == 1) == (arrival <= 46)
}
