// The coordinator's decisions, in the form in which it shares them. Every host keeps a copy, so
// that a coordinator with an old backup can catch up from any of them.
import ./calendar { Slot }
import ./messages { Permit }
import ./move_set { MoveSet }
import ./planner { Placement }

// What had been decided before the slot `as_of`. That stays true, and it's the date that tells an
// old copy from a newer one. The nodes share one list in memory for as long as nothing in it
// changes.
pub data Roster {
  as_of: Slot,
  placements: Frozen<List<Placement>>,
  dropped: Frozen<MoveSet> = Frozen.of(MoveSet()),  // By a cancel, and not planned again since.
  undelivered: Frozen<List<Permit>>,  // Those for hosts that are switched off for maintenance.
}

pub fn Roster.is_newer_than(self, other: Roster?) -> Bool {
  known = other else return true
  @as_of > known.as_of
}
