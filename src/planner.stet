// Decides where each validator runs, and plans the moves that empty a host for maintenance. A
// mistake here can cost rewards, but can't cause a conflicting vote.
import ./calendar { Calendar, Reward, Slot }
import ./gaps { cheapest_gap }
import ./loads { count_loads }
import ./messages { Gap, HostId, Move }
import ./plan { Placement }
import ./plan_rules {
  are_right_drops, beats, can_take_over, has_best_gap, has_successor, has_to_move, is_after_permits,
  is_available, is_draining, is_moved_well, is_priced_right, is_right_plan, is_settled,
  lanes_in_use, meets_deadline, is_full, is_out_of_room, is_within_capacity, load_of,
  waits_only_for_room,
}
import ./policies { Policy }
import ./timetable { Outlook, is_outlook }
import ./votes { Round, Validator }

part proofs/planner

// A validator that's moving counts against its new host alone.
fn planned_loads(placements: [Placement], host_count: Size) -> List<Int> {
  claim result.size == host_count and are_loads(result, placements)

  count_loads(placements, host_count, placement => placement.host)
}

// Drops the moves off each host whose maintenance has been called off, in the slot `since` or
// later, apart from those that are under way. Returns the moves that it dropped.
pub fn drop_moves(
  edit placements: List<Placement>,
  unpromised: [Round],
  policy: Policy,
  since: Slot,
  now: Slot,
) -> List<Move> {
  claim are_right_drops(policy, old placements, placements, unpromised, since, now)
  claim every move: Move {
    result.has(move) == any at, placement in old placements {
      placement.move == move and placements[at].move is none
    }
  }

  claim if is_within_capacity(policy.capacities, old placements) {
    is_within_capacity(policy.capacities, placements)
  }

  spec start = placements
  var dropped = List<Move>()
  hosts = policy.timetable.hosts_called_off(since, now)
  if hosts.is_empty() { return dropped }

  for validator in 0..placements.size {
    invariant placements.size == start.size
    invariant are_right_drops(
      policy,
      start[..validator],
      placements[..validator],
      unpromised,
      since,
      now,
    )
    invariant every at in validator..start.size { placements[at] == start[at] }

    invariant every move: Move {
      dropped.has(move)
        == any at, placement in start { placement.move == move and placements[at].move is none }
    }

    invariant every host: HostId {
      hosts.has(host) or load_of(placements, host) <= load_of(start, host)
    }

    move = placements[validator].move else continue
    if hosts.has(move.from)
        and move.gap.start
          >= earliest_start(policy.calendar, validator, unpromised[validator], now) {
      placements[validator] = Placement { host: move.from }
      dropped.push(move)
    }
  }

  // The claim on capacities rests on this check. That it passes depends on all the earlier plans,
  // which the proof doesn't follow.
  loads = planned_loads(placements, policy.host_count)
  if hosts.any(host => policy.is_overfull(host, loads[host])) {
    panic("a host that's being emptied is sent nobody, so its own validators still fit")
  }

  dropped
}

// Finds a new place for each validator on a host that's being emptied, as far as there's room.
// `unpromised` has each validator's first round without a permit.
pub fn plan_moves(
  edit placements: List<Placement>,
  unpromised: [Round],
  policy: Policy,
  now: Slot,
) {
  claim is_right_plan(policy, old placements, placements, unpromised, now)
  claim if is_within_capacity(policy.capacities, old placements) {
    is_within_capacity(policy.capacities, placements)
  }

  // This runs in every slot, so it only goes through the jobs if some validator can move. Even
  // then, a host that's empty already, or whose validators have to wait, mustn't cost a pass of its
  // own.
  outlooks = policy.timetable.outlooks(policy.host_count, now)
  if outlooks.all(outlook => now < outlook.begins) {
    prove every job in policy.timetable.jobs {
      outlooks[job.host].begins > now and not job.is_active(now)
    }

    return
  }

  var loads = planned_loads(placements, policy.host_count)
  var room_until = latest_room(policy, outlooks, loads)
  if every host, outlook in outlooks { not can_send(outlook, loads[host], room_until, now) } {
    prove every placement in placements {
      if is_draining(policy.timetable.jobs, placement.host, now) {
        is_out_of_room(policy, placements, placement.host, now)
      }
    } by {
      has_to_wait(policy, outlooks, placements, room_until, placement.host, now)
    }

    return
  }

  spec start = placements
  for at, job in policy.timetable.jobs {
    invariant is_planned_for(policy, at, start, placements, unpromised, now)
    invariant waits_only_for_room(policy, policy.timetable.jobs[..at], placements, now)
    invariant are_loads(loads, placements) and grows_within_capacity(policy, start, placements)
    invariant has_no_room_after(room_until, policy, outlooks, placements)

    spec earlier = placements
    if job.is_active(now) {
      if can_send(outlooks[job.host], loads[job.host], room_until, now) {
        empty_host(edit placements, edit loads, unpromised, policy, outlooks, job.host, now)
        room_until = latest_room(policy, outlooks, loads)
      }

      proof one_more_job(policy, at, start, earlier, placements, unpromised, now)
    }
  }
}

// The latest slot up to which some host that has room stays in service.
fn latest_room(policy: Policy, outlooks: [Outlook], loads: [Int]) -> Int {
  claim every host, outlook in outlooks {
    if policy.has_room(host, loads[host]) { outlook.begins <= result }
  }

  var latest = 0
  for host, outlook in outlooks {
    if policy.has_room(host, loads[host]) { latest = max(latest, outlook.begins) }
  }

  latest
}

// Whether a host is being emptied, still has validators, and has somewhere to send them.
fn can_send(outlook: Outlook, load: Int, room_until: Int, now: Slot) -> Bool {
  outlook.begins <= now and load > 0 and outlook.needs_cover_until(now) <= room_until
}

fn empty_host(
  edit placements: List<Placement>,
  edit loads: List<Int>,
  unpromised: [Round],
  policy: Policy,
  outlooks: [Outlook],
  from: HostId,
  now: Slot,
) {
  proved require is_draining(policy.timetable.jobs, from, now), are_loads(loads, placements)
  proved require are_outlooks(policy, outlooks, now)

  claim is_emptied_up_to(placements.size, policy, from, old placements, placements, unpromised, now)
  claim are_loads(loads, placements) and grows_within_capacity(policy, old placements, placements)
  claim only_loses_from(from, old placements, placements)
  claim if not is_left_on(from, old placements, now)
      or is_out_of_room(policy, old placements, from, now) {
    identical(placements, old placements)
  }

  claim if is_left_on(from, placements, now) { is_out_of_room(policy, placements, from, now) }

  spec start = placements
  deadline: Slot = outlooks[from].deadline
  until = outlooks[from].needs_cover_until(now)
  var destinations = List<HostId>.filled_by(policy.host_count, host => host)
  destinations.retain(host => until <= outlooks[host].begins and policy.has_room(host, loads[host]))

  var lanes = Lanes(now, deadline)
  for counted, placement in placements {
    invariant lanes.counts(placements[..counted], from, now, deadline)

    if placement.move is some(move) and move.from == from { lanes.reserve(move.gap) }
  }

  for validator in 0..placements.size {
    invariant lanes.counts(placements, from, now, deadline)
    invariant is_emptied_up_to(validator, policy, from, start, placements, unpromised, now)
    invariant are_loads(loads, placements) and grows_within_capacity(policy, start, placements)
    invariant every host: HostId {
      destinations.has(host)
        == (can_take_over(policy, host, from, now) and not is_full(policy, placements, host))
    }

    invariant if is_left_on(from, placements[..validator], now) { destinations.is_empty() }

    placement = placements[validator]
    if placement.host != from or placement.unfinished_move(now) is not none { continue }

    to = destinations.min_by(host => loads[host]) else continue
    loads[from] -= 1
    loads[to] += 1
    if not policy.has_room(to, loads[to]) { destinations.retain(host => host != to) }

    spec decided = placements
    best = best_gap(policy, validator, unpromised[validator], lanes)
    proof best_fit_is_best_gap(policy, placements, validator, from, unpromised, lanes, best)

    placements[validator] = Placement { host: to }
    if best is some(gap) {
      lanes.reserve(gap)
      placements[validator].move = Move { validator, from, to, gap }
    }

    proof one_more_validator(validator, policy, from, start, decided, placements, unpromised, now)
  }
}

// A permit can't be taken back, so a gap can only be planned, or dropped, if it starts after the
// last duty that may have one.
fn earliest_start(calendar: Calendar, validator: Validator, unpromised: Round, now: Slot) -> Slot {
  claim is_earliest_start(calendar, validator, unpromised, now, result)

  last_promised = if unpromised > 1 { calendar.duty(validator, unpromised - 1).slot } else { 0 }
  max(last_promised, now) + 1
}

fn best_gap(policy: Policy, validator: Validator, unpromised: Round, lanes: Lanes) -> Gap? {
  claim is_best_fit(policy, validator, unpromised, lanes, result)

  earliest = earliest_start(policy.calendar, validator, unpromised, lanes.now)
  if earliest >= lanes.deadline { return none }

  rewards = policy.calendar.rewards(validator, earliest, lanes.deadline)
  is_taken = lanes.in_use[earliest - lanes.now..].map(count => count >= policy.lanes)
  proof lists_match(policy, validator, unpromised, lanes, earliest, rewards, is_taken)

  best = try cheapest_gap(rewards, is_taken, policy.move_slots)
  start = earliest + best.start
  Gap { start, end: start + policy.move_slots, missed_reward: best.missed_reward }
}

// How many moves are leaving a host in each slot from now until its deadline.
type Lanes { now: Slot, deadline: Slot, in_use: List<Int> }
  claim @in_use.size == max(@deadline - @now, 0)

fn Lanes.new(now: Slot, deadline: Slot) -> Lanes {
  Lanes { now, deadline, in_use: List.filled(max(deadline - now, 0), 0) }
}

fn Lanes.reserve(edit self, gap: Gap) {
  claim every slot in @now..@deadline {
    @at(slot) == (old self).at(slot) + Int(gap.start <= slot < gap.end)
  }

  for slot in max(gap.start, @now)..min(gap.end, @deadline) { @in_use[slot - @now] += 1 }
}
