// The duty calendar, which every node knows in advance. Time passes in slots, and each validator
// has one duty in each round from round 1 on.
import random
import ./votes { Round, Validator }

pub const slots_per_round = 8

const top_plain_reward = 9
const bonus_odds = 10  // One duty in this many earns a bonus.
const bonus_factor = 20

pub type Slot = Size
pub type Reward = Size

pub data Duty { slot: Slot, reward: Reward }

pub type SlotInRound = Int where 0 <= it < slots_per_round
pub type GivenReward = Int where 1 <= it <= 1_000_000_000
pub data GivenDuty { slot: SlotInRound, reward: GivenReward }
pub type GivenDuties = Map<(Validator, Round), GivenDuty>

// The seed decides each duty that the operator hasn't given.
pub data Calendar { seed: u64, given: GivenDuties = Map() }

pub fn first_slot(round: Round) -> Slot { round * slots_per_round }

pub fn round_of(slot: Slot) -> Round { slot / slots_per_round }

pub fn Calendar.duty(self, validator: Validator, round: Round) -> Duty {
  require round >= 1

  // A duty lies in its own round, and is never free to miss.
  claim round_of(result.slot) == round and result.reward >= 1

  // A duty that was given is kept as it was given.
  claim if @given.get((validator, round)) is some(given) {
    result.slot == round * slots_per_round + given.slot and result.reward == given.reward
  }

  // Without a fleet, this saves hashing the key.
  if not @given.is_empty() and @given.get((validator, round)) is some(given) {
    return Duty { slot: first_slot(round) + given.slot, reward: given.reward }
  }

  var seeds = random.stream(@seed, validator)
  var rng = random.stream(seeds.next(), round)
  slot = first_slot(round) + rng.below(slots_per_round)
  reward = rng.between(1, top_plain_reward)
  Duty { slot, reward: if rng.below(bonus_odds) == 0 { reward * bonus_factor } else { reward } }
}

// Only claims call this. Its result is optional so that a proof needn't show that `duty` returns.
fn Calendar.duty_at(self, validator: Validator, slot: Slot) -> Duty? {
  if round_of(slot) == 0 { return none }

  duty = @duty(validator, round_of(slot))
  if duty.slot == slot { duty } else { none }
}

// What the validator earns in this slot.
pub spec fn Calendar.reward_at(self, validator: Validator, slot: Int) -> Int {
  if 0 <= slot <= Size.largest() and @duty_at(validator, slot) is some(duty) {
    duty.reward
  } else {
    0
  }
}

// What the validator loses if it's stopped from the slot `from` up to, but not including, `until`.
pub spec fn Calendar.reward_between(self, validator: Validator, from: Int, until: Int) -> Int {
  range_list(from, until).sum(slot => @reward_at(validator, slot))
}

// Returns what the validator earns in each slot from `from` up to, but not including, `until`.
pub fn Calendar.rewards(self, validator: Validator, from: Slot, until: Slot) -> List<Reward> {
  require from <= until

  claim result.size == until - from
  claim every slot in from..until { result[slot - from] == @reward_at(validator, slot) }

  var rewards = List<Reward>.filled(until - from, 0)
  for round in max(round_of(from), 1)..round_of(until) + 1 {
    invariant every slot in from..until {
      rewards[slot - from]
        == if slot < round * slots_per_round { @reward_at(validator, slot) } else { 0 }
    }

    duty = @duty(validator, round)
    if from <= duty.slot < until { rewards[duty.slot - from] = duty.reward }
  }

  rewards
}
