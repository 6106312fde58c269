import random
import ./maintenance { Ending, has_ended, has_host_off }

test "with any maintenance, the answers are those of a pass through every job" (seed: u64) {
  var rng = random.new(seed)
  jobs = List.filled_by(rng.below(10), _ => {
    begins = rng.below(16)
    host = rng.below(3)
    deadline = begins + rng.below(8)
    end = begins + rng.below(12)
    ending: Ending = if end < deadline { :called_off(end) } else { :comes_back(end) }
    Maintenance { host, begins, deadline, ending }
  })

  timetable = Timetable(jobs)
  for now in 0..30 {
    for host, outlook in timetable.outlooks(4, now) {
      left = jobs.filter(job => job.host == host and not has_ended(job, now))
      expect outlook.begins == (left.map(job => Int(job.begins)).min() else no_slot)
      expect outlook.deadline == (left.map(job => Int(job.deadline)).min() else no_slot)
    }

    off = Set.of(jobs.filter(job => has_host_off(job, now)).map(job => job.host))
    expect timetable.hosts_switched_off(now).sorted() == off.keys().sorted()

    since = rng.below(30)
    called_off = jobs.filter(job => job.ending is :called_off(slot) and since <= slot <= now)
    expect timetable.hosts_called_off(since, now) == Set.of(called_off.map(job => job.host))
  }
}
