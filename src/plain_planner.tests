// A slow and obvious planner, written from README.md and NOTES.md, to compare the real one with. It
// counts everything afresh for each validator, and calls none of the real planner's functions.
import ./calendar { Slot, round_of }
import ./maintenance { has_ended, has_host_off }
import ./messages { Gap, HostId, Move }
import ./plan { Placement }
import ./policies { Policy }
import ./votes { Round, Validator }

// What's left of the moves once it has dealt with the cancels from the slot `since` up to now.
pub fn plain_drop(
  before: [Placement],
  unpromised: [Round],
  policy: Policy,
  since: Slot,
  now: Slot,
) -> List<Placement> {
  var placements = copy before
  for job in policy.timetable.jobs {
    :called_off(slot) = job.ending else continue
    if slot < since or slot > now { continue }

    for validator, placement in before {
      move = placement.move else continue
      promised = List.filled_by(
        unpromised[validator] - 1,
        index => policy.calendar.duty(validator, index + 1),
      )
      is_under_way = move.gap.start <= now or promised.any(duty => duty.slot >= move.gap.start)
      if move.from == job.host and not is_under_way {
        placements[validator] = Placement { host: job.host }
      }
    }
  }

  placements
}

pub fn plain_plan(
  before: [Placement],
  unpromised: [Round],
  policy: Policy,
  now: Slot,
) -> List<Placement> {
  var placements = copy before
  for job in policy.timetable.jobs.filter(
    any_job => any_job.begins <= now and not has_ended(any_job, now)
  ) {
    var deadline = job.deadline
    for other in policy.timetable.jobs {
      if other.host == job.host and not has_ended(other, now) {
        deadline = min(deadline, other.deadline)
      }
    }

    for validator in 0..placements.size {
      is_arriving = placements[validator].move is some(move) and now < move.gap.end
      if placements[validator].host != job.host or is_arriving { continue }

      to = emptiest_host(placements, policy, now, deadline) else continue
      leaving =
        placements.filter_map(placement => placement.move).filter(move => move.from == job.host)
      gaps = available_gaps(policy, validator, unpromised[validator], leaving, now, deadline)
      best = gaps.sorted_by(gap => (gap.missed_reward, gap.start)).first()
      placements[validator] = Placement {
        host: to,
        move: best.map(gap => Move { validator, from: job.host, to, gap }),
      }
    }
  }

  placements
}

fn emptiest_host(placements: [Placement], policy: Policy, now: Slot, deadline: Slot) -> HostId? {
  var hosts = List<HostId>.filled_by(policy.host_count, host => host)
  for slot in now..=max(deadline - 1, now) {
    // A maintenance that has yet to be called off counts in full.
    for job in policy.timetable.jobs.filter(any_job => not has_ended(any_job, now)) {
      if job.begins <= slot < job.deadline or has_host_off(job, slot) {
        hosts.retain(host => host != job.host)
      }
    }
  }

  for host, limit in policy.capacities {
    if limit is some(capacity)
        and placements.count(placement => placement.host == host) >= capacity {
      hosts.retain(other => other != host)
    }
  }

  hosts.sorted_by(host => (placements.count(placement => placement.host == host), host)).first()
}

fn available_gaps(
  policy: Policy,
  validator: Validator,
  unpromised: Round,
  leaving: [Move],
  now: Slot,
  deadline: Slot,
) -> List<Gap> {
  rounds = max(round_of(deadline), unpromised)
  duties = List.filled_by(rounds, index => policy.calendar.duty(validator, index + 1))
  var gaps = List<Gap>()
  for start in now + 1..=deadline - policy.move_slots {
    end = start + policy.move_slots
    if duties[..unpromised - 1].any(promised => promised.slot >= start) { continue }

    slots = List.filled_by(policy.move_slots, offset => start + offset)
    if slots.all(
      slot => leaving.count(move => move.gap.start <= slot < move.gap.end) < policy.lanes
    ) {
      missed = duties.filter(duty => start <= duty.slot < end)
      gaps.push(Gap { start, end, missed_reward: missed.sum(duty => duty.reward) })
    }
  }

  gaps
}
