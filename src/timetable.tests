import random

test "with any maintenance, the answers are those of a pass through every job" (seed: u64) {
  var rng = random.new(seed)
  jobs = List.filled_by(rng.below(10), _ => {
    begins = rng.below(16)
    Maintenance {
      host: rng.below(3),
      begins,
      deadline: begins + rng.below(8),
      ends: begins + rng.below(12),
    }
  })

  timetable = Timetable(jobs)
  for now in 0..30 {
    for host, outlook in timetable.outlooks(4, now) {
      left = jobs.filter(job => job.host == host and now < job.ends)
      expect outlook.begins == (left.map(job => Int(job.begins)).min() else no_slot)
      expect outlook.deadline == (left.map(job => Int(job.deadline)).min() else no_slot)
    }

    off = Set.of(jobs.filter(job => job.deadline <= now < job.ends).map(job => job.host))
    expect timetable.hosts_switched_off(now).sorted() == off.keys().sorted()

    since = rng.below(30)
    called_off = jobs.filter(job => since <= job.ends <= now and job.ends < job.deadline)
    expect timetable.hosts_called_off(since, now) == Set.of(called_off.map(job => job.host))
  }
}
