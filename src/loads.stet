// A host's load is how many validators it has.
import ./messages { HostId }

// Returns each host's load. `places` has an item for each validator.
pub inline fn count_loads<T>(places: [T], host_count: Size, host_of: fn(T) -> HostId) -> List<Int> {
  claim result.size == host_count
  claim every host, load in result { load == places.count(place => host_of(place) == host) }

  var loads = List.filled(host_count, 0)
  for place in places { loads[host_of(place)] += 1 }
  loads
}
