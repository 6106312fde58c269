import ./messages { Gap }

fn planned(from: HostId, to: HostId, start: Slot) -> Placement {
  gap = Gap { start, end: start + 4, missed_reward: 0 }
  Placement { host: to, move: Move { validator: 0, from, to, gap } }
}

// The validator starts on host 0. Its plan is changed in slots 8, 16 and 24.
const plans = [Placement { host: 0 }, planned(0, 1, 10), planned(1, 2, 18), planned(2, 3, 26)]

fn after_three_moves() -> MoveLog {
  var log = MoveLog([0])
  for at in 1..=3 { log.note_plan([plans[at - 1]], 8 * at, [plans[at]], 8 * at) }
  log
}

// The moves of the rows that a permit for this round begins.
fn MoveLog.grant(edit self, round: Size, placement: Placement) -> List<Move?> {
  permit = Permit { turn: Turn { validator: 0, round }, host: placement.host }
  @note_permit(permit, placement.move, Calendar { seed: 1 }).map(row => row.move)
}

test "every move since the last permit has its row, and just once" {
  var log = after_three_moves()
  expect log.grant(6, plans[3]) == plans[1..].map(placement => placement.move)
  expect log.grant(7, plans[3]) == []
}

test "a restore keeps the rows of the moves before its plan's date, and forgets the rest" {
  (as_of, kept) = each((0, 0), (8, 0), (9, 1), (16, 1), (17, 2), (24, 2), (25, 3))
  var log = after_three_moves()
  log.note_plan([plans[kept]], as_of, [plans[kept]], 40)
  expect log.grant(6, plans[kept]) == plans[1..kept + 1].map(placement => placement.move)
}

test "a move that a restore brings back after its row, and then replaces, has no second row" {
  var log = after_three_moves()
  _ = log.grant(6, plans[3])
  log.note_plan([plans[1]], 9, [Placement { host: 2 }], 50)
  expect log.grant(7, Placement { host: 2 }) == [none]
}
