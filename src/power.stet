// Decides which nodes are running, and what disk each comes back with.
import random { Rng }
import ./calendar { Slot, first_slot, slots_per_round }
import ./events { Event }
import ./faults { Faults, Incident, happens }
import ./maintenance { Maintenance }
import ./messages { HostId, Node }
import ./policies { Policy }
import ./search { between }

const longest_crash = 2 * slots_per_round
const backups_kept = 3

data Outage { until: Slot, loses_disk: Bool = false }

pub type Power {
  nodes: List<Node>,
  maintenance: List<Maintenance>,  // In order of deadline.
  incidents: List<Incident>,       // In order of round.
  faults: Faults,
  rng: Rng,
  backups: Map<Node, List<Slot>>,  // When each node's were taken, the oldest first.
  outages: Map<Node, Outage> = Map(),
}
  claim @maintenance.sorted((a, b) => a.deadline < b.deadline)

// Every node starts with a backup from slot 0.
pub fn Power.new(policy: Policy, incidents: [Incident], faults: Faults, take rng: Rng) -> Power {
  var nodes = List<Node>.filled_by(policy.host_count, host => :host(host))
  nodes.push(:coordinator)
  backups = Map<Node, List<Slot>>.of(nodes, node => (node, [0]))
  Power {
    nodes,
    maintenance: policy.timetable.jobs.sorted_by(job => job.deadline),
    incidents: incidents.sorted_by(incident => incident.round),
    faults,
    rng,
    backups,
  }
}

pub fn Power.is_up(self, node: Node) -> Bool { not @outages.has(node) }

// A node that's down is left out, or it could be "restored" to the very disk that it lost.
pub fn Power.back_up(edit self, now: Slot) {
  for node in @nodes.filter(any_node => @is_up(any_node)) {
    edit times = @backups[node]
    times.push(now)
    if times.size > backups_kept { _ = times.remove(0) }
  }
}

// When each backup was taken that some node may yet be restored from.
pub fn Power.needed_backups(self) -> Set<Slot> {
  var needed = Set<Slot>()
  for _, times in @backups { needed.extend(times) }
  needed
}

// Returns what changes at the start of this slot.
pub fn Power.step(edit self, now: Slot) -> List<Event> {
  // A host only goes down by a crash, or at the deadline of a maintenance that isn't called off.
  claim every host: HostId {
    if (old self).is_up(:host(host)) and not @is_up(:host(host)) {
      result.has(:crashed(:host(host))) or is_due(@maintenance, host, now)
    }
  }

  claim every host: HostId {
    if result.has(:maintenance_began(host)) { is_due(@maintenance, host, now) }
  }

  var events = List<Event>()
  for job in copy between(@maintenance, now, now, planned => planned.deadline) {
    :comes_back(until) = job.ending else continue
    @switch_off(:host(job.host), Outage { until })
    events.push(:maintenance_began(job.host))
  }

  for incident in copy between(@incidents, now, now, scripted => first_slot(scripted.round)) {
    @switch_off(incident.node, Outage {
      until: now + slots_per_round,
      loses_disk: incident.loses_disk,
    })

    events.push(:crashed(incident.node))
  }

  for node in copy @nodes {
    if @is_up(node) and happens(edit @rng, @faults.crashes) and @rng.below(slots_per_round) == 0 {
      until = now + @rng.between(1, longest_crash)
      @switch_off(node, Outage { until, loses_disk: happens(edit @rng, @faults.restores) })
      events.push(:crashed(node))
    }

    if @outages.get(node) is some(outage) and outage.until <= now {
      times = @backups[node]
      backup: Slot? = if outage.loses_disk { times[@rng.below(times.size)] } else { none }
      events.push(:restarted(node, backup))
      _ = @outages.swap_remove(node)
    }
  }

  events
}

spec fn is_due(jobs: [Maintenance], host: HostId, now: Slot) -> Bool {
  any job in jobs {
    job.host == host and job.deadline == now and job.ending is :comes_back(_)
  }
}

// A node that's down already stays down until both outages are over.
fn Power.switch_off(edit self, node: Node, outage: Outage) {
  edit current = @outages.get_or_insert(node, outage)
  current.until = max(current.until, outage.until)
  current.loses_disk = current.loses_disk or outage.loses_disk
}
