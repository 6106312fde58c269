// The coordinator's plan, as it shares it. Every host keeps a copy, so that a coordinator with an
// old backup can catch up from any of them.
import ./messages { Permit }
import ./plan { Plan }

pub data Roster {
  plan: Plan,
  undelivered: Frozen<List<Permit>>,  // Those for hosts that are switched off for maintenance.
}

pub fn Roster.is_newer_than(self, other: Roster?) -> Bool {
  known = other else return true
  @plan.as_of > known.plan.as_of
}
