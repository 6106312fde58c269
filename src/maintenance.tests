// Other tests and the plain planner ask these, and not the methods that the code goes by.

pub fn has_ended(job: Maintenance, now: Slot) -> Bool {
  match job.ending {
    :comes_back(slot) => slot <= now
    :called_off(slot) => slot <= now
  }
}

pub fn has_host_off(job: Maintenance, now: Slot) -> Bool {
  job.ending is :comes_back(slot) and job.deadline <= now < slot
}
