// What a plan has to be, in terms of the calendar, the permits, the other moves and the
// maintenance. The planner is proved against these. None of this runs.
import ./calendar { Calendar, Slot, slots_per_round }
import ./maintenance { Maintenance }
import ./messages { Gap, HostId, Move, Permit }
import ./plan { Placement }
import ./policies { Policy }
import ./votes { Round, Validator }

// Whether each validator that has to move is moved well, unless there's no room left for it, and
// all the others are left alone.
pub spec fn is_right_plan(
  policy: Policy,
  before: [Placement],
  after: [Placement],
  unpromised: [Round],
  now: Slot,
) -> Bool {
  after.size == before.size
    and waits_only_for_room(policy, policy.timetable.jobs, after, now)
    and every validator, placement in before {
      if has_to_move(policy, policy.timetable.jobs, placement, now)
          and after[validator].host != placement.host {
        is_moved_well(policy, before, after, unpromised, now, validator)
      } else {
        after[validator] == placement
      }
    }
}

// Whether the cancels from the slot `since` up to now are dealt with first, and what they leave is
// then planned right.
pub spec fn is_right_revision(
  policy: Policy,
  before: [Placement],
  after: [Placement],
  unpromised: [Round],
  since: Slot,
  now: Slot,
) -> Bool {
  any kept: List<Placement> {
    are_right_drops(policy, before, kept, unpromised, since, now)
      and is_right_plan(policy, kept, after, unpromised, now)
  }
}

// Whether each validator whose move has to be dropped is on its old host, with no move, and all the
// others are left alone.
pub spec fn are_right_drops(
  policy: Policy,
  before: [Placement],
  after: [Placement],
  unpromised: [Round],
  since: Slot,
  now: Slot,
) -> Bool {
  after.size == before.size and every validator, placement in before {
    if placement.move is some(move)
        and has_to_drop(policy, validator, move, unpromised, since, now) {
      after[validator] == Placement { host: move.from }
    } else {
      after[validator] == placement
    }
  }
}

// Whether the move leaves a host that has been called off, and isn't under way. It's under way once
// its gap has started, or a duty from then on may have a permit.
pub spec fn has_to_drop(
  policy: Policy,
  validator: Validator,
  move: Move,
  unpromised: [Round],
  since: Slot,
  now: Slot,
) -> Bool {
  has_cancel(policy.timetable.jobs, move.from, since, now)
    and now < move.gap.start
    and unpromised.get(validator) is some(round)
    and is_after_permits(policy.calendar, validator, round, move.gap.start)
}

// Whether one of the host's jobs is called off in a slot from `first` to `last`.
pub spec fn has_cancel(jobs: [Maintenance], host: HostId, first: Slot, last: Slot) -> Bool {
  any job in jobs {
    job.host == host and job.ending is :called_off(slot) and first <= slot <= last
  }
}

// Whether every validator that still has to move has nowhere to go that isn't full.
pub spec fn waits_only_for_room(
  policy: Policy,
  jobs: [Maintenance],
  placements: [Placement],
  now: Slot,
) -> Bool {
  every placement in placements {
    if has_to_move(policy, jobs, placement, now) {
      is_out_of_room(policy, placements, placement.host, now)
    }
  }
}

pub spec fn is_out_of_room(
  policy: Policy,
  placements: [Placement],
  from: HostId,
  now: Slot,
) -> Bool {
  every to in 0..policy.host_count {
    if can_take_over(policy, to, from, now) { is_full(policy, placements, to) }
  }
}

pub spec fn is_full(policy: Policy, placements: [Placement], host: HostId) -> Bool {
  policy.capacities.get(host) is some(some(capacity)) and load_of(placements, host) >= capacity
}

// Whether no host has more validators than its capacity.
pub spec fn is_within_capacity(capacities: [Size?], placements: [Placement]) -> Bool {
  every host, limit in capacities {
    if limit is some(capacity) { load_of(placements, host) <= capacity }
  }
}

// The same, of where the validators start. Hosts only have capacities in a fleet, which places
// every validator.
pub spec fn starts_within_capacity(policy: Policy, validator_count: Size) -> Bool {
  every host, limit in policy.capacities {
    if limit is some(capacity) {
      policy.first_hosts.size == validator_count
        and policy.first_hosts.count(first => first == host) <= capacity
    }
  }
}

// A validator that's moving counts against its new host alone.
pub spec fn load_of(placements: [Placement], host: Int) -> Int {
  placements.count(placement => placement.host == host)
}

// Whether one of these jobs is emptying the validator's host, and the validator could leave, given
// room.
pub spec fn has_to_move(
  policy: Policy,
  jobs: [Maintenance],
  placement: Placement,
  now: Slot,
) -> Bool {
  is_draining(jobs, placement.host, now)
    and is_settled(placement, now)
    and has_successor(policy, placement.host, now)
}

// Whether one of these jobs has the host being emptied, or switched off.
pub spec fn is_draining(jobs: [Maintenance], host: HostId, now: Slot) -> Bool {
  any job in jobs {
    job.host == host and job.begins <= now and is_outstanding(job, now)
  }
}

// Whether the job has yet to bring its host back, or to be called off. It may not have begun.
pub spec fn is_outstanding(job: Maintenance, now: Slot) -> Bool {
  match job.ending {
    :comes_back(slot) | :called_off(slot) => now < slot
  }
}

// Whether the validator's last move, if it had one, is over.
pub spec fn is_settled(placement: Placement, now: Slot) -> Bool {
  if placement.move is some(move) { move.gap.end <= now } else { true }
}

pub spec fn has_successor(policy: Policy, from: HostId, now: Slot) -> Bool {
  any to in 0..policy.host_count { can_take_over(policy, to, from, now) }
}

// Whether the host `to` has no maintenance from now until the deadline of the host `from`.
pub spec fn can_take_over(policy: Policy, to: HostId, from: HostId, now: Slot) -> Bool {
  to < policy.host_count and every job in policy.timetable.jobs {
    if job.host == to and is_outstanding(job, now) {
      now < job.begins and not meets_deadline(policy, from, now, job.begins + 1)
    }
  }
}

// Whether the validator has gone to a host in service, by the cheapest gap that was left for it.
pub spec fn is_moved_well(
  policy: Policy,
  before: [Placement],
  after: [Placement],
  unpromised: [Round],
  now: Slot,
  validator: Validator,
) -> Bool {
  if not (validator < before.size and validator < after.size and validator < unpromised.size) {
    return false
  }

  from = before[validator].host
  Placement { host: to, move: planned } = after[validator]
  if planned is some(move) and (move.validator, move.from, move.to) != (validator, from, to) {
    return false
  }

  // Validators are planned in order of number.
  decided = after[..validator] + before[validator..]
  can_take_over(policy, to, from, now)
    and has_best_gap(policy, decided, validator, from, unpromised[validator], now, planned?.gap)
}

// Whether the move has the cheapest available gap, or there's no move since no gap is available.
// `placements` is what the planner had decided before it came to this validator.
pub spec fn has_best_gap(
  policy: Policy,
  placements: [Placement],
  validator: Validator,
  host: HostId,
  unpromised: Round,
  now: Slot,
  gap: Gap?,
) -> Bool {
  opaque
  if gap is some(chosen) {
    if not is_priced_right(policy, validator, chosen) { return false }
    if not is_available(policy, placements, validator, host, unpromised, now, chosen.start) {
      return false
    }
  }

  every start: Int {
    if is_available(policy, placements, validator, host, unpromised, now, start) {
      beats(gap, policy, validator, start)
    }
  }
}

// Whether the gap is as long as a move takes, and its cost is what the calendar says.
pub spec fn is_priced_right(policy: Policy, validator: Validator, gap: Gap) -> Bool {
  gap.end == gap.start + policy.move_slots
    and gap.missed_reward == policy.calendar.reward_between(validator, gap.start, gap.end)
}

// Whether there's a gap, and it's cheaper than the one at `start`, or else as cheap and no later.
pub spec fn beats(gap: Gap?, policy: Policy, validator: Validator, start: Int) -> Bool {
  cost = policy.calendar.reward_between(validator, start, start + policy.move_slots)
  gap is some(best)
    and (best.missed_reward < cost or (best.missed_reward == cost and best.start <= start))
}

// Whether the validator could be stopped from `start` on, given where all the others are going.
pub spec fn is_available(
  policy: Policy,
  placements: [Placement],
  validator: Validator,
  host: HostId,
  unpromised: Round,
  now: Slot,
  start: Int,
) -> Bool {
  end = start + policy.move_slots
  now < start
    and is_after_permits(policy.calendar, validator, unpromised, start)
    and meets_deadline(policy, host, now, end)
    and every slot in start..end { lanes_in_use(placements, host, slot) < policy.lanes }
}

// Whether every duty that has a permit comes before `start`.
pub spec fn is_after_permits(
  calendar: Calendar,
  validator: Validator,
  unpromised: Round,
  start: Int,
) -> Bool {
  every slot in start..unpromised * slots_per_round { calendar.reward_at(validator, slot) == 0 }
}

// Whether a move that's over by `end` is done before the host is next switched off.
pub spec fn meets_deadline(policy: Policy, host: HostId, now: Slot, end: Int) -> Bool {
  every job in policy.timetable.jobs {
    if job.host == host and is_outstanding(job, now) { end <= job.deadline }
  }
}

pub spec fn lanes_in_use(placements: [Placement], host: HostId, slot: Int) -> Int {
  placements.count(placement => is_leaving(placement, host, slot))
}

// Whether the validator takes up one of the host's lanes in this slot.
spec fn is_leaving(placement: Placement, host: HostId, slot: Int) -> Bool {
  placement.move is some(move) and move.from == host and move.gap.start <= slot < move.gap.end
}

// A duty before the gap is the old host's, and any later one the new host's. Just those in the gap
// are sat out.
pub spec fn follows_plan(permit: Permit, placement: Placement, slot: Slot) -> Bool {
  move = placement.move else return permit.host == placement.host and not permit.is_paused
  if slot < move.gap.start { return permit.host == move.from and not permit.is_paused }
  permit.host == placement.host and permit.is_paused == (slot < move.gap.end)
}
