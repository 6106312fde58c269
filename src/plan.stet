// The coordinator's decisions: where each validator runs, and by which move it gets there.
import ./calendar { Slot }
import ./messages { HostId, Move }
import ./move_set { MoveSet }

// `host` is where the validator is or will be, and `move` is the planned move that takes it there.
pub data Placement { host: HostId, move: Move? = none }

pub fn Placement.host_at(self, slot: Slot) -> HostId {
  if @move is some(move) and slot < move.gap.start { move.from } else { @host }
}

pub fn Placement.is_paused_at(self, slot: Slot) -> Bool {
  @move is some(move) and move.gap.start <= slot < move.gap.end
}

pub fn Placement.unfinished_move(self, now: Slot) -> Move? {
  move = try @move
  if now < move.gap.end { move } else { none }
}

// What had been decided before the slot `as_of`. That stays true, and it's the date that tells an
// old copy from a newer one. The nodes share one list in memory for as long as nothing in it
// changes.
pub data Plan {
  as_of: Slot = 0,
  placements: Frozen<List<Placement>>,              // One for each validator.
  dropped: Frozen<MoveSet> = Frozen.of(MoveSet()),  // By a cancel, and not planned again since.
}

// A later drain can plan the very move that was dropped, and then its history has to be sent.
pub fn Plan.revise(edit self, take placements: List<Placement>, just_dropped: [Move]) {
  claim identical(@placements.value, old placements)

  // No host is told to forget a move that's in the plan.
  claim every placement in @placements {
    if placement.move is some(move) { not @dropped.has(move) }
  }

  var dropped = copy @dropped.value
  for move in just_dropped { dropped.add(move) }
  for placement in placements {
    if placement.move is some(move) { dropped.remove(move) }
  }

  @dropped = Frozen.of(dropped)
  @placements = Frozen.of(placements)
}
