import random
import ./calendar { GivenDuties, GivenDuty, round_of }
import ./maintenance { Maintenance }
import ./plain_planner { plain_plan }
import ./timetable { Timetable }

const job = Maintenance { host: 0, begins: 16, deadline: 80, ending: :comes_back(100) }

const policy = Policy {
  calendar: Calendar { seed: 1 },
  host_count: 3,
  timetable: Timetable([job]),
  move_slots: 8,
  lanes: 2,
}

// Every validator has permits up to round 3.
fn planned(hosts: [HostId], settings: Policy, now: Slot) -> List<Placement> {
  var placements = hosts.map(host => Placement { host })
  plan_moves(edit placements, List<Round>.filled(hosts.size, 4), settings, now)
  placements
}

test "nothing moves before or after the maintenance" {
  expect planned([0], policy, each(15, 100)) == [Placement { host: 0 }]
}

test "each validator goes to the host that has the fewest" {
  expect planned([0, 0, 0, 1, 1], policy, 16).map(placement => placement.host) == [2, 2, 1, 1, 1]
}

test "a host that's full is passed over, though it has the fewest" {
  limited = Policy { ..policy, capacities: [none, 1, none] }
  expect planned([0, 0, 2, 2], limited, 16).map(placement => placement.host) == [1, 2, 2, 2]
}

test "with no room, a validator waits and takes no lane, and it moves once there's room" {
  // Host 2 is back in service in slot 24.
  service = Maintenance { host: 2, begins: 0, deadline: 16, ending: :comes_back(24) }
  limited = Policy {
    ..policy,
    capacities: [none, 0, 1],
    timetable: Timetable([job, service]),
    lanes: 1,
  }

  var placements = planned([0, 0], limited, 23)
  expect placements == [Placement { host: 0 }, Placement { host: 0 }]

  plan_moves(edit placements, [4, 4], limited, 24)
  expect placements[0].host == 2 and placements[0].move?.gap == plain_best_gap(limited, 0, [])
  expect placements[1] == Placement { host: 0 }
}

test "two hosts that are emptied at once share the room, and the first drain is served first" {
  other = Maintenance { ..job, host: 1 }
  limited = Policy { ..policy, capacities: [none, none, 1], timetable: Timetable([other, job]) }
  expect planned([0, 1], limited, 16).map(placement => placement.host) == [0, 2]
}

test "a host whose own maintenance begins before the deadline gets nothing" {
  soon = Policy {
    ..policy,
    timetable: Timetable([
      job,
      Maintenance { host: 1, begins: 79, deadline: 99, ending: :comes_back(99) },
    ]),
  }

  expect planned([0, 2], soon, 16)[0].host == 2
  expect planned([0], Policy { ..soon, host_count: 2 }, 16) == [Placement { host: 0 }]
}

test "a host takes validators once its maintenance is called off, and no sooner" {
  other = Maintenance { host: 1, begins: each(0, 24), deadline: 72, ending: :called_off(24) }
  pair = Policy { ..policy, host_count: 2, timetable: Timetable([job, other]) }
  expect planned([0, 1], pair, 23).map(placement => placement.host) == [0, 1]
  expect planned([0, 1], pair, 24).map(placement => placement.host) == [1, 1]
}

test "when it's too late for a gap, the validator moves without one" {
  expect planned([0], policy, 71)[0].move?.gap.start == 72
  expect planned([0], policy, each(72, 80, 99)) == [Placement { host: 1 }]
}

test "a later plan leaves an earlier one alone, and keeps out of its lane" {
  first = Move { validator: 0, from: 0, to: 1, gap: Gap { start: 17, end: 72, missed_reward: 0 } }
  var placements: List<Placement> = [Placement { host: 1, move: first }, Placement { host: 0 }]
  plan_moves(edit placements, [4, 4], Policy { ..policy, lanes: 1 }, 20)
  expect placements[0].move == first and placements[1].move?.gap.start == 72
}

test "a host that's drained twice is emptied by the earlier deadline, in either order" {
  later = Maintenance { host: 0, begins: 32, deadline: 200, ending: :comes_back(220) }
  twice = Policy {
    ..policy,
    timetable: Timetable(if each(false, true) { [job, later] } else { [later, job] }),
  }

  expect planned([0, 0, 0], twice, 71).map(placement => placement.move?.gap.end) == [80, 80, none]

  // While it's switched off, it can't send a history.
  expect planned([0], twice, each(80, 99)) == [Placement { host: 1 }]
  expect planned([0], twice, 100)[0].move is not none
}

type Few = Int where 1 <= it <= 12

// Tries every start in turn, and works out each cost from the duties themselves.
fn plain_best_gap(settings: Policy, validator: Validator, others: [Gap]) -> Gap? {
  duties = List.filled_by(12, index => settings.calendar.duty(validator, index + 1))
  var available = List<Gap>()
  for start in duties[2].slot + 1..=job.deadline - settings.move_slots {
    end = start + settings.move_slots
    slots = List.filled_by(settings.move_slots, offset => start + offset)
    if slots.all(slot => others.count(gap => gap.start <= slot < gap.end) < settings.lanes) {
      missed = duties.filter(duty => start <= duty.slot < end)
      available.push(Gap { start, end, missed_reward: missed.sum(duty => duty.reward) })
    }
  }

  available.sorted_by(gap => (gap.missed_reward, gap.start)).first()
}

test "each move gets the cheapest gap that's left" (
  seed: u64,
  count: Few,
  move_slots: Few,
  lanes: Few,
) {
  settings = Policy { ..policy, calendar: Calendar { seed }, move_slots, lanes: lanes % 3 + 1 }
  var earlier = List<Gap>()
  for validator, placement in planned(List<HostId>.filled(count, 0), settings, 16) {
    expect placement.host != 0
    expect placement.move?.gap == plain_best_gap(settings, validator, earlier)
    if placement.move is some(move) { earlier.push(move.gap) }
  }
}

test "a move sits out the one given duty that's cheap, however dear the others are" {
  cheap = each(4..=8)
  var given = GivenDuties()
  for round in 1..=10 {
    given[(0, round)] = GivenDuty {
      slot: 3,
      reward: if round == cheap { 5 } else { 1_000_000_000 },
    }
  }

  settings = Policy { ..policy, calendar: Calendar { seed: 1, given } }
  expect planned([0], settings, 16)[0].move?.gap
    == Gap { start: 8 * cheap - 4, end: 8 * cheap + 4, missed_reward: 5 }
}

test "a move that's leaving another host takes none of this one's lanes" {
  elsewhere = Move {
    validator: 0,
    from: 2,
    to: 1,
    gap: Gap { start: 17, end: 80, missed_reward: 0 },
  }

  var placements: List<Placement> = [Placement { host: 1, move: elsewhere }, Placement { host: 0 }]
  plan_moves(edit placements, [4, 4], Policy { ..policy, lanes: 1 }, 20)
  expect placements[1].move?.gap == plain_best_gap(policy, 1, [])
}

test "a validator that's still arriving isn't moved on until its gap is over" {
  arriving = Move {
    validator: 0,
    from: 2,
    to: 0,
    gap: Gap { start: 17, end: 25, missed_reward: 0 },
  }

  (now, host) = each((24, 0), (25, 1))
  var placements: List<Placement> = [Placement { host: 0, move: arriving }]
  plan_moves(edit placements, [4], policy, now)
  expect placements[0].host == host
}

// Host 0's maintenance is called off in slot 32.
const called_off = Policy {
  ..policy,
  timetable: Timetable([Maintenance { ..job, ending: :called_off(32) }]),
}

fn leaving(from: HostId, start: Slot) -> Placement {
  gap = Gap { start, end: start + 8, missed_reward: 0 }
  Placement { host: 2, move: Move { validator: 0, from, to: 2, gap } }
}

fn after_drop(placement: Placement, unpromised: Round, since: Slot, now: Slot) -> Placement {
  var placements: List<Placement> = [placement]
  dropped = drop_moves(edit placements, [unpromised], called_off, since, now)
  expect dropped.first() == if placements[0] == placement { none } else { placement.move }
  placements[0]
}

test "a move is dropped only if its gap starts after this slot, and after every promised duty" {
  (unpromised, last_busy) = each((3, 32), (6, policy.calendar.duty(0, 5).slot))
  expect after_drop(leaving(0, last_busy), unpromised, 32, 32) == leaving(0, last_busy)
  expect after_drop(leaving(0, last_busy + 1), unpromised, 32, 32) == Placement { host: 0 }
}

test "a cancel is dealt with once, by the first plan from its slot on" {
  (since, now, host) = each((31, 31, 2), (32, 32, 0), (0, 46, 0), (33, 46, 2))
  expect after_drop(leaving(0, 70), 6, since, now).host == host
}

test "a cancel leaves alone an unplanned move, and a move off another host" {
  placement = each(Placement { host: 2 }, leaving(1, 70))
  expect after_drop(placement, 6, 32, 32) == placement
}

// Up to five maintenances, in no order, which may overlap on one host or take out every host.
fn any_policy(edit rng: random.Rng) -> Policy {
  host_count = rng.between(2, 5)
  maintenance = List.filled_by(rng.between(1, 5), _ => {
    begins = 4 * rng.below(16)
    deadline = begins + 4 * rng.between(1, 16)
    Maintenance {
      host: rng.below(host_count),
      begins,
      deadline,
      ending: :comes_back(deadline + 4 * rng.below(4)),
    }
  })

  Policy {
    calendar: Calendar { seed: rng.next() },
    host_count,
    timetable: Timetable(maintenance),
    move_slots: rng.between(1, 18),
    lanes: rng.between(1, 3),
  }
}

test "with any maintenance, and at any moment, the plan is the plain planner's" (seed: u64) {
  has_limits = each(false, true)
  var rng = random.new(seed)
  for _ in 0..5 {
    var settings = any_policy(edit rng)
    var placements = List.filled_by(12, _ => Placement { host: rng.below(settings.host_count) })
    if has_limits {
      settings.capacities = List<Size?>.filled_by(settings.host_count, host => {
        load = placements.count(placement => placement.host == host)
        if rng.chance(0.8) { load + rng.below(4) } else { none }
      })
    }

    var now = 0
    while now < 140 {
      unpromised = List<Round>.filled_by(12, _ => max(round_of(now) + rng.below(4), 1))
      expected = plain_plan(placements, unpromised, settings, now)
      plan_moves(edit placements, unpromised, settings, now)
      expect placements == expected

      // The coordinator may be down for a while.
      now += rng.between(1, 12)
    }
  }
}
