// One job of maintenance on one host, which a --drain asks for.
import ./calendar { Slot }
import ./messages { HostId }

pub type Ending =
  | comes_back(Slot)  // The host is switched off from the deadline until this slot.
  | called_off(Slot)  // The job ends in this slot, and never switches the host off.

// The host is emptied from the slot `begins`, and should be empty by `deadline`. The ending is
// known from the start, but the planner mustn't see a cancel coming, so it only asks what's over by
// now.
pub data Maintenance { host: HostId, begins: Slot, deadline: Slot, ending: Ending }
  where match ending {
    :comes_back(slot) => begins <= deadline <= slot
    :called_off(slot) => begins <= slot < deadline
  }

// The first slot in which the job is over, whichever way it ends.
pub fn Maintenance.over_at(self) -> Slot {
  match @ending {
    :comes_back(slot) | :called_off(slot) => slot
  }
}

pub fn Maintenance.is_over(self, now: Slot) -> Bool { @over_at() <= now }

// Whether the job has its host being emptied, or switched off.
pub fn Maintenance.is_active(self, now: Slot) -> Bool { @begins <= now and not @is_over(now) }
