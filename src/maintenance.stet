// One job of maintenance on one host, which a --drain asks for.
import ./calendar { Slot }
import ./messages { HostId }

// The host is emptied from the slot `begins`, and is switched off from `deadline` until `ends`.
// A maintenance that's called off ends there and then, before its deadline. The planner only asks
// whether one has ended by now, so it can't see that coming.
pub data Maintenance { host: HostId, begins: Slot, deadline: Slot, ends: Slot }
  where begins <= deadline and begins <= ends

pub fn Maintenance.is_called_off(self) -> Bool { @ends < @deadline }
