// The scenarios that the tests of whole runs start from.
import random { Rng }
import /src/calendar { Calendar, GivenDuty, first_slot, round_of, slots_per_round }
import /src/faults { Faults, Incident }
import /src/maintenance { Maintenance }
import /src/messages { HostId }
import /src/policies { Policy }
import /src/simulation { Scenario }
import /src/timetable { Timetable }
import /src/votes { Round }

const host_count = 3
const validator_count = 6

pub type Few = Int where 1 <= it <= 12

pub const rough = Faults {
  loss: 30,
  delays: 50,
  duplicates: 30,
  crashes: 8,
  restores: 70,
  stalls: 10,
  forks: 10,
}

pub fn duty_count(scenario: Scenario) -> Int { scenario.validator_count * scenario.rounds }

pub fn drain(host: HostId, round: Round, notice: Round, downtime: Round = 3) -> Maintenance {
  deadline = first_slot(round + notice)
  back = deadline + first_slot(downtime)
  Maintenance { host, begins: first_slot(round), deadline, ending: :comes_back(back) }
}

// Each host is emptied in turn, and nothing goes wrong.
pub fn rolling(seed: u64, move_slots: Size = 8, notice: Round = 9) -> Scenario {
  timetable = Timetable([drain(0, 1, notice), drain(1, 13, notice), drain(2, 25, notice)])
  policy = Policy { calendar: Calendar { seed }, host_count, timetable, move_slots, lanes: 3 }
  Scenario { policy, validator_count, rounds: 40 }
}

// The seed chooses these faults, as well as the calendar.
pub fn rolling_with_faults(seed: u64, faults: Faults) -> Scenario {
  Scenario { ..rolling(seed), faults, seed }
}

// These jobs take the place of the scenario's own.
pub fn with_maintenance(take scenario: Scenario, jobs: [Maintenance]) -> Scenario {
  scenario.policy.timetable = Timetable(jobs)
  scenario
}

pub fn no_maintenance() -> Scenario { with_maintenance(rolling(1), []) }

// Host 0 is emptied from round 4, and is switched off in round 13.
pub fn one_drain() -> Scenario { with_maintenance(rolling(1), [drain(0, 4, 9)]) }

// Each of the first `drained` hosts may be emptied, at any times.
pub fn any_maintenance(seed: u64, drained: Size) -> Scenario {
  var rng = random.new(seed)
  notice = rng.between(2, 10)
  policy = Policy {
    calendar: Calendar { seed },
    host_count,
    timetable: Timetable(List.filled_by(4, _ => drain(rng.below(drained), rng.below(20), notice))),
    move_slots: rng.between(1, 18),
    lanes: rng.between(1, 3),
  }

  Scenario { policy, validator_count, rounds: 34 }
}

// The validators start anywhere, most hosts have little room to spare, and half the duties are
// given.
pub fn any_fleet(seed: u64) -> Scenario {
  var scenario = any_maintenance(seed, drained: host_count), rng = random.stream(seed, 1)
  first_hosts = List<HostId>.filled_by(validator_count, _ => rng.below(host_count))
  scenario.policy.capacities = List<Size?>.filled_by(host_count, host => {
    if rng.chance(0.8) { first_hosts.count(first => first == host) + rng.below(4) } else { none }
  })

  for validator in 0..validator_count {
    for round in 1..=scenario.rounds {
      duty = GivenDuty { slot: rng.below(slots_per_round), reward: 10.pow(rng.below(10)) }
      if rng.chance(0.5) { scenario.policy.calendar.given[(validator, round)] = duty }
    }
  }

  scenario.policy.first_hosts = first_hosts
  scenario.seed = seed
  scenario
}

// Drains that follow closely on each other, with the coordinator down for a few rounds among them.
// So validators often move again before their new host has had a permit.
pub fn close_drains(seed: u64) -> Scenario {
  drain_count = 6
  var rng = random.new(seed), maintenance = List<Maintenance>(), round = 0
  hosts = rng.between(2, host_count)
  notice = rng.between(2, 4)
  downtime = rng.below(2)
  for index in 0..drain_count {
    round += rng.between(1, notice + 1)
    maintenance.push(drain(index % hosts, round, notice, downtime))
  }

  policy = Policy {
    calendar: Calendar { seed },
    host_count: hosts,
    timetable: Timetable(maintenance),
    move_slots: rng.between(1, 12),
    lanes: rng.between(1, 3),
  }

  incidents = List.filled_by(rng.below(round), _ => {
    Incident { node: :coordinator, round: rng.below(round), loses_disk: false }
  })

  scenario = Scenario { policy, validator_count, rounds: round + notice, incidents, seed }
  if rng.chance(0.5) { with_any_cancels(scenario, seed) } else { scenario }
}

pub fn call_off(job: Maintenance, round: Round) -> Maintenance {
  Maintenance { ..job, ending: :called_off(first_slot(round)) }
}

// A host, and a round in which one of its drains can be called off.
pub fn any_cancel(scenario: Scenario, edit rng: Rng) -> (HostId, Round) {
  job = scenario.policy.timetable.jobs[rng.below(scenario.policy.timetable.jobs.size)]
  (job.host, rng.between(round_of(job.begins), round_of(job.deadline) - 1))
}

pub fn with_cancel(scenario: Scenario, host: HostId, round: Round) -> Scenario {
  with_maintenance(scenario, scenario.policy.timetable.jobs.map(job => {
    fits = job.host == host and job.begins <= first_slot(round) < min(job.deadline, job.over_at())
    if fits { call_off(job, round) } else { job }
  }))
}

pub fn with_any_cancels(take scenario: Scenario, seed: u64) -> Scenario {
  var rng = random.stream(seed, 2)
  for _ in 0..rng.between(1, 3) {
    (host, round) = any_cancel(scenario, edit rng)
    scenario = with_cancel(scenario, host, round)
  }

  Scenario { ..scenario, seed }
}
