// The operator's maintenance, arranged by host and by time. The coordinator asks about it in every
// slot, and there can be thousands of jobs, so no answer may take a pass through them all.
import ./calendar { Slot }
import ./maintenance { Maintenance }
import ./messages { HostId }
import ./plan_rules { has_cancel, is_outstanding }
import ./search { between }

// Later than any slot.
pub const no_slot = Int.max_value()

// The earliest start and the earliest deadline among a host's maintenances that aren't over. So
// it's in service until `begins`, and is next switched off at `deadline`. Either may have passed.
pub data Outlook { begins: Int = no_slot, deadline: Int = no_slot }

// A host that takes over this one's validators has to be in service from now up to this slot.
pub fn Outlook.needs_cover_until(self, now: Slot) -> Int { max(@deadline, now + 1) }

pub spec fn is_outlook(jobs: [Maintenance], host: Int, now: Slot, outlook: Outlook) -> Bool {
  (every job in jobs {
    if job.host == host and is_outstanding(job, now) {
      outlook.begins <= job.begins and outlook.deadline <= job.deadline
    }
  })
    and (outlook == Outlook {}
      or ((any job in jobs {
        job.host == host and is_outstanding(job, now) and job.begins == outlook.begins
      })
        and any job in jobs {
          job.host == host and is_outstanding(job, now) and job.deadline == outlook.deadline
        }))
}

// One host's jobs, the last to end first. At any time, those that aren't over are the first few.
type HostJobs {
  jobs: List<Maintenance>,
  outlooks: List<Outlook>,  // With none of them left, with one, and so on.
}
  claim @jobs.sorted((a, b) => a.over_at() > b.over_at()) and @outlooks.size == @jobs.size + 1
  claim every count, outlook in @outlooks { is_earliest(@jobs[..count], outlook) }

spec fn is_earliest(jobs: [Maintenance], outlook: Outlook) -> Bool {
  (every job in jobs {
    outlook.begins <= job.begins and outlook.deadline <= job.deadline
  })
    and (outlook == Outlook {}
      or ((any job in jobs { job.begins == outlook.begins })
        and any job in jobs { job.deadline == outlook.deadline }))
}

fn HostJobs.new(given: [Maintenance]) -> HostJobs {
  claim every job: Maintenance { result.jobs.has(job) == given.has(job) }

  jobs = given.sorted_by(job => -job.over_at())
  var outlooks: List<Outlook> = [Outlook {}]
  for at, job in jobs {
    so_far = outlooks[at]
    outlooks.push(Outlook {
      begins: min(so_far.begins, job.begins),
      deadline: min(so_far.deadline, job.deadline),
    })
  }

  HostJobs { jobs, outlooks }
}

fn HostJobs.outlook(self, now: Slot) -> Outlook {
  claim is_earliest(@jobs.filter(job => is_outstanding(job, now)), result)

  left = @jobs.partition_point(job => not job.is_over(now))
  @outlooks[left]
}

pub type Timetable {
  pub readonly jobs: List<Maintenance>,  // As they were given.
  by_host: Map<HostId, HostJobs>,
  called_off: List<Maintenance>,  // In order of when.
}
  claim every job in @jobs { @by_host.has(job.host) }
  claim every host, own in @by_host {
    every job: Maintenance { own.jobs.has(job) == (@jobs.has(job) and job.host == host) }
  }
  claim @called_off.sorted((a, b) => a.over_at() < b.over_at())
  claim every job in @called_off { @jobs.has(job) and job.ending is :called_off(_) }
  claim every job in @jobs { job.ending is :comes_back(_) or @called_off.has(job) }

pub fn Timetable.new(jobs: [Maintenance]) -> Timetable {
  claim result.jobs == jobs

  var by_host = Map<HostId, HostJobs>()
  for host, own in jobs.group_by(job => job.host) { by_host[host] = HostJobs(own) }

  called_off = jobs.filter(job => job.ending is :called_off(_)).sorted_by(job => job.over_at())
  Timetable { jobs, by_host, called_off }
}

// One for each host.
pub fn Timetable.outlooks(self, host_count: Size, now: Slot) -> List<Outlook> {
  claim result.size == host_count and every job in @jobs { job.host < host_count }
  claim every host, outlook in result { is_outlook(@jobs, host, now, outlook) }

  var outlooks = List.filled(host_count, Outlook {})
  for host, own in @by_host {
    // Each host's outlook is right, apart from those of the hosts that are still to come.
    invariant every id, outlook in outlooks {
      if _rest.has(id) { outlook == Outlook {} } else { is_outlook(@jobs, id, now, outlook) }
    }

    outlooks[host] = own.outlook(now)
    prove is_outlook(@jobs, host, now, outlooks[host])
  }

  outlooks
}

pub fn Timetable.hosts_switched_off(self, slot: Slot) -> List<HostId> {
  @by_host.filter_map((host, own) => if own.outlook(slot).deadline <= slot { host } else { none })
}

// The hosts with a maintenance that's called off in a slot from `first` to `last`.
pub fn Timetable.hosts_called_off(self, first: Slot, last: Slot) -> Set<HostId> {
  claim every host: HostId { result.has(host) == has_cancel(@jobs, host, first, last) }

  due = between(@called_off, first, last, job => job.over_at())

  var hosts = Set<HostId>()
  for at, job in due {
    invariant every host: HostId {
      hosts.has(host) == any done in due[..at] { done.host == host }
    }

    hosts.add(job.host)
  }

  hosts
}
