import ./messages { Gap }
import ./plan { Placement }

fn planned(from: HostId, to: HostId, start: Slot) -> Placement {
  gap = Gap { start, end: start + 4, missed_reward: 0 }
  Placement { host: to, move: Move { validator: 0, from, to, gap } }
}

// The validator starts on host 0. Its placement is changed in slots 8, 16 and 24.
const placements = [Placement { host: 0 }, planned(0, 1, 10), planned(1, 2, 18), planned(2, 3, 26)]

// The validator's placement goes from `before`, in a plan whose date is `as_of`, to `after`.
fn MoveLog.replan(edit self, before: Placement, as_of: Slot, after: Placement, now: Slot) {
  @note_plan(
    Plan { as_of, placements: Frozen.of([before]) },
    Plan { as_of: now + 1, placements: Frozen.of([after]) },
    now,
  )
}

fn after_three_moves() -> MoveLog {
  var log = MoveLog([0])
  for at in 1..=3 {
    log.replan(placements[at - 1], 8 * at, placements[at], 8 * at)
  }

  log
}

// The moves of the rows that a permit for this round begins.
fn MoveLog.grant(edit self, round: Size, placement: Placement) -> List<Move?> {
  permit = Permit { turn: Turn { validator: 0, round }, host: placement.host }
  @note_permit(permit, placement.move, Calendar { seed: 1 }).map(row => row.move)
}

test "every move since the last permit has its row, and just once" {
  var log = after_three_moves()
  expect log.grant(6, placements[3]) == placements[1..].map(placement => placement.move)
  expect log.grant(7, placements[3]) == []
}

test "a restore keeps the rows of the moves before its plan's date, and forgets the rest" {
  (as_of, kept) = each((0, 0), (8, 0), (9, 1), (16, 1), (17, 2), (24, 2), (25, 3))
  var log = after_three_moves()
  log.replan(placements[kept], as_of, placements[kept], 40)
  expect log.grant(6, placements[kept]) == placements[1..kept + 1].map(placement => placement.move)
}

test "a move that a restore brings back after its row, and then replaces, has no second row" {
  var log = after_three_moves()
  _ = log.grant(6, placements[3])
  log.replan(placements[1], 9, Placement { host: 2 }, 50)
  expect log.grant(7, Placement { host: 2 }) == [none]
}
