// The lemmas behind the planner's claims: first for one gap, then one host, and then every job.
part of planner

spec fn Lanes.at(self, slot: Int) -> Int {
  if 0 <= slot - @now < @in_use.size { @in_use[slot - @now] } else { 0 }
}

// Whether these are the lanes that the placements take up at this host.
spec fn Lanes.counts(
  self,
  placements: [Placement],
  host: HostId,
  now: Slot,
  deadline: Slot,
) -> Bool {
  @now == now
    and @deadline == deadline
    and every slot in now..deadline { @at(slot) == lanes_in_use(placements, host, slot) }
}

// Being available, in terms of the lanes that were counted.
spec fn fits(
  policy: Policy,
  validator: Validator,
  unpromised: Round,
  lanes: Lanes,
  start: Int,
) -> Bool {
  lanes.now < start
    and is_after_permits(policy.calendar, validator, unpromised, start)
    and start + policy.move_slots <= lanes.deadline
    and every slot in start..start + policy.move_slots { lanes.at(slot) < policy.lanes }
}

spec fn is_best_fit(
  policy: Policy,
  validator: Validator,
  unpromised: Round,
  lanes: Lanes,
  best: Gap?,
) -> Bool {
  if best is some(gap) {
    if not is_priced_right(policy, validator, gap) { return false }
    if not fits(policy, validator, unpromised, lanes, gap.start) { return false }
  }

  every start: Int {
    if fits(policy, validator, unpromised, lanes, start) { beats(best, policy, validator, start) }
  }
}

spec fn is_earliest_start(
  calendar: Calendar,
  validator: Validator,
  unpromised: Round,
  now: Slot,
  earliest: Int,
) -> Bool {
  every start: Int {
    (start >= earliest)
      == (start > now and is_after_permits(calendar, validator, unpromised, start))
  }
}

// The two lists that are searched stand for the calendar and the lanes.
proof fn lists_match(
  policy: Policy,
  validator: Validator,
  unpromised: Round,
  lanes: Lanes,
  earliest: Slot,
  rewards: [Reward],
  is_taken: [Bool],
) {
  require is_earliest_start(policy.calendar, validator, unpromised, lanes.now, earliest)
  require rewards.size == lanes.deadline - earliest, is_taken.size == rewards.size
  require every slot in earliest..lanes.deadline {
    rewards[slot - earliest] == policy.calendar.reward_at(validator, slot)
  }

  require every at, taken in is_taken { taken == (lanes.at(earliest + at) >= policy.lanes) }

  spec length = policy.move_slots
  claim every start in earliest..=lanes.deadline - length {
    rewards[start - earliest..start - earliest + length].sum()
      == policy.calendar.reward_between(validator, start, start + length)
  } by {
    adds_up(policy.calendar, validator, rewards, earliest, start, start + length)
  }

  claim every start: Int {
    fits(policy, validator, unpromised, lanes, start)
      == gaps.is_available(is_taken, start - earliest, length)
  }
}

proof fn adds_up(
  calendar: Calendar,
  validator: Validator,
  rewards: [Reward],
  first: Int,
  start: Int,
  end: Int,
) {
  require first <= start <= end <= first + rewards.size
  require every slot in first..first + rewards.size {
    rewards[slot - first] == calendar.reward_at(validator, slot)
  }

  claim rewards[start - first..end - first].sum() == calendar.reward_between(validator, start, end)
  decreases end - start

  if start < end { adds_up(calendar, validator, rewards, first, start, end - 1) }
}

proof fn best_fit_is_best_gap(
  policy: Policy,
  placements: [Placement],
  validator: Validator,
  from: HostId,
  unpromised: [Round],
  lanes: Lanes,
  best: Gap?,
) {
  require validator < unpromised.size, is_deadline(policy, from, lanes.now, lanes.deadline)
  require lanes.counts(placements, from, lanes.now, lanes.deadline)
  require is_best_fit(policy, validator, unpromised[validator], lanes, best)

  claim has_best_gap(policy, placements, validator, from, unpromised[validator], lanes.now, best)
}

spec fn is_deadline(policy: Policy, host: HostId, now: Slot, deadline: Slot) -> Bool {
  meets_deadline(policy, host, now, deadline)
    and not meets_deadline(policy, host, now, deadline + 1)
}

spec fn are_outlooks(policy: Policy, outlooks: [Outlook], now: Slot) -> Bool {
  outlooks.size == policy.host_count
    and every host, outlook in outlooks { is_outlook(policy.timetable.jobs, host, now, outlook) }
}

// Whether every host that stays in service past the slot `until` is full.
spec fn has_no_room_after(
  until: Int,
  policy: Policy,
  outlooks: [Outlook],
  placements: [Placement],
) -> Bool {
  every host, outlook in outlooks { outlook.begins <= until or is_full(policy, placements, host) }
}

// A host that needs cover for longer than any host with room can give has nowhere to send anyone.
proof fn has_to_wait(
  policy: Policy,
  outlooks: [Outlook],
  placements: [Placement],
  room_until: Int,
  from: HostId,
  now: Slot,
) {
  require are_outlooks(policy, outlooks, now),
    has_no_room_after(room_until, policy, outlooks, placements)

  claim if from < outlooks.size
      and room_until < max(outlooks[from].deadline, now + 1)
      and is_draining(policy.timetable.jobs, from, now) {
    is_out_of_room(policy, placements, from, now)
  }
}

spec fn are_loads(loads: [Int], placements: [Placement]) -> Bool {
  every host, load in loads { load == load_of(placements, host) }
}

// Whether each host that has gained validators is within its capacity.
spec fn grows_within_capacity(policy: Policy, before: [Placement], after: [Placement]) -> Bool {
  every host, limit in policy.capacities {
    if limit is some(capacity) { load_of(after, host) <= max(load_of(before, host), capacity) }
  }
}

spec fn only_loses_from(from: HostId, before: [Placement], after: [Placement]) -> Bool {
  every host: HostId {
    host == from or load_of(after, host) >= load_of(before, host)
  }
}

// Whether the host has a validator that's free to leave.
spec fn is_left_on(host: HostId, placements: [Placement], now: Slot) -> Bool {
  any placement in placements { placement.host == host and is_settled(placement, now) }
}

// Whether those of this host's first `count` validators that leave are moved well, and no others
// are moved.
spec fn is_emptied_up_to(
  count: Size,
  policy: Policy,
  from: HostId,
  before: [Placement],
  after: [Placement],
  unpromised: [Round],
  now: Slot,
) -> Bool {
  after.size == before.size and every validator, placement in before {
    if validator < count
        and placement.host == from
        and is_settled(placement, now)
        and has_successor(policy, from, now)
        and after[validator].host != from {
      is_moved_well(policy, before, after, unpromised, now, validator)
    } else {
      after[validator] == placement
    }
  }
}

// A validator's move changes nothing that an earlier one's was chosen by.
proof fn one_more_validator(
  validator: Validator,
  policy: Policy,
  from: HostId,
  before: [Placement],
  decided: [Placement],
  after: [Placement],
  unpromised: [Round],
  now: Slot,
) {
  require is_emptied_up_to(validator, policy, from, before, decided, unpromised, now)
  require validator < before.size, validator < unpromised.size, after.size == before.size
  require every other in 0..before.size { other == validator or after[other] == decided[other] }
  require before[validator].host == from, is_settled(before[validator], now)
  require can_take_over(policy, after[validator].host, from, now), after[validator].host != from
  require if after[validator].move is some(move) {
    move.validator == validator and move.from == from and move.to == after[validator].host
  }

  require has_best_gap(
    policy,
    decided,
    validator,
    from,
    unpromised[validator],
    now,
    after[validator].move?.gap,
  )

  claim is_emptied_up_to(validator + 1, policy, from, before, after, unpromised, now)

  prove identical(decided, after[..validator] + before[validator..])
  prove is_moved_well(policy, before, after, unpromised, now, validator)
  prove every done in 0..validator {
    identical(decided[..done], after[..done])
      and is_moved_well(policy, before, after, unpromised, now, done)
        == is_moved_well(policy, before, decided, unpromised, now, done)
  }
}

// Whether the plan is right as far as the first `count` jobs go.
spec fn is_planned_for(
  policy: Policy,
  count: Size,
  before: [Placement],
  after: [Placement],
  unpromised: [Round],
  now: Slot,
) -> Bool {
  count <= policy.timetable.jobs.size
    and after.size == before.size
    and every validator, placement in before {
      if has_to_move(policy, policy.timetable.jobs[..count], placement, now)
          and after[validator].host != placement.host {
        is_moved_well(policy, before, after, unpromised, now, validator)
      } else {
        after[validator] == placement
      }
    }
}

// Emptying one host changes nothing that another host's moves were chosen by.
proof fn one_more_job(
  policy: Policy,
  at: Size,
  before: [Placement],
  earlier: [Placement],
  after: [Placement],
  unpromised: [Round],
  now: Slot,
) {
  require at < policy.timetable.jobs.size
  require policy.timetable.jobs[at].is_active(now)
  require is_planned_for(policy, at, before, earlier, unpromised, now)
  require if is_draining(policy.timetable.jobs[..at], policy.timetable.jobs[at].host, now) {
    identical(after, earlier)
  }

  require is_emptied_up_to(
    after.size,
    policy,
    policy.timetable.jobs[at].host,
    earlier,
    after,
    unpromised,
    now,
  )

  claim is_planned_for(policy, at + 1, before, after, unpromised, now)

  host = policy.timetable.jobs[at].host
  done = policy.timetable.jobs[..at]

  // No validator moves twice, since none is sent to a host that's being emptied.
  prove every validator, placement in before {
    if has_to_move(policy, done, placement, now) and earlier[validator].host != placement.host {
      earlier[validator].host != host and after[validator] == earlier[validator]
    }
  }

  if not is_draining(done, host, now) {
    prove every validator, placement in before {
      if has_to_move(policy, done, placement, now) and earlier[validator].host != placement.host {
        is_moved_well(policy, before, after, unpromised, now, validator)
      }
    } by {
      other_hosts_dont_matter(policy, before, earlier, before, after, unpromised, now, validator)
    }

    prove every validator, placement in before {
      if placement.host == host
          and is_settled(placement, now)
          and has_successor(policy, host, now)
          and after[validator].host != host {
        is_moved_well(policy, before, after, unpromised, now, validator)
      }
    } by {
      other_hosts_dont_matter(policy, earlier, after, before, after, unpromised, now, validator)
    }
  }
}

// Whether the two take up the same of this host's lanes from now on.
spec fn is_alike(a: Placement, b: Placement, host: HostId, now: Slot) -> Bool {
  a == b or (stays_clear(a, host, now) and stays_clear(b, host, now))
}

spec fn stays_clear(placement: Placement, host: HostId, now: Slot) -> Bool {
  is_settled(placement, now) or placement.move?.from != host
}

proof fn other_hosts_dont_matter(
  policy: Policy,
  before: [Placement],
  after: [Placement],
  other_before: [Placement],
  other_after: [Placement],
  unpromised: [Round],
  now: Slot,
  validator: Validator,
) {
  require validator < before.size and before.size == after.size
  require other_before.size == before.size and other_after.size == before.size
  require other_before[validator] == before[validator], other_after[validator] == after[validator]
  require every other in 0..before.size {
    is_alike(before[other], other_before[other], before[validator].host, now)
      and is_alike(after[other], other_after[other], before[validator].host, now)
  }

  require is_moved_well(policy, before, after, unpromised, now, validator)

  claim is_moved_well(policy, other_before, other_after, unpromised, now, validator)

  host = before[validator].host
  a = after[..validator] + before[validator..]
  b = other_after[..validator] + other_before[validator..]
  prove every other in 0..a.size { is_alike(a[other], b[other], host, now) }
  prove every start: Int {
    is_available(policy, a, validator, host, unpromised[validator], now, start)
      == is_available(policy, b, validator, host, unpromised[validator], now, start)
  } by {
    prove every slot in start..start + policy.move_slots {
      if slot >= now { lanes_in_use(a, host, slot) == lanes_in_use(b, host, slot) }
    } by {
      same_lanes(a, b, host, now, slot)
    }
  }
}

proof fn same_lanes(a: [Placement], b: [Placement], host: HostId, now: Slot, slot: Int) {
  require a.size == b.size, slot >= now
  require every at in 0..a.size { is_alike(a[at], b[at], host, now) }

  claim lanes_in_use(a, host, slot) == lanes_in_use(b, host, slot)

  if a.size > 0 {
    same_lanes(a[..a.size - 1], b[..b.size - 1], host, now, slot)
  }
}
