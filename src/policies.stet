// The operator's settings, which no crash or backup changes.
import ./calendar { Calendar }
import ./messages { HostId }
import ./timetable { Timetable }
import ./votes { Validator }

pub data Policy {
  calendar: Calendar,
  host_count: Size,
  first_hosts: List<HostId> = [],  // Where each validator starts, if the operator has said.
  capacities: List<Size?> = [],    // The most that each host may have, where there's a limit.
  timetable: Timetable = Timetable([]),
  move_slots: Size,  // How long a move keeps its validator stopped.
  lanes: Size,       // How many moves may be leaving one host at once.
} where host_count >= 1 and move_slots >= 1

// Unless the operator has placed them, the validators start out dealt evenly to the hosts.
pub fn Policy.first_host(self, validator: Validator) -> HostId {
  @first_hosts.get(validator) else (validator % @host_count)
}

// Where each validator starts.
pub fn Policy.starting_hosts(self, validator_count: Size) -> List<HostId> {
  List.filled_by(validator_count, validator => @first_host(validator))
}

// Whether a host that has `load` validators may be given another.
pub fn Policy.has_room(self, host: HostId, load: Int) -> Bool {
  not (@capacities.get(host) is some(some(capacity)) and load >= capacity)
}

pub fn Policy.is_overfull(self, host: HostId, load: Int) -> Bool {
  @capacities.get(host) is some(some(capacity)) and load > capacity
}
