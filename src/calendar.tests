test "a duty lies in its own round, and earns something" (seed: u64, validator: u16, after: u16) {
  round = Int(after) + 1
  duty = Calendar { seed }.duty(validator, round)
  expect round_of(duty.slot) == round and duty.reward > 0
}

test "the rewards of a stretch are those of the duties in it" (seed: u64, from: u8, length: u8) {
  calendar = Calendar { seed }
  duties = List.filled_by(64, index => calendar.duty(3, index + 1))
  expected = List.filled_by(
    length,
    offset => duties.filter(duty => duty.slot == Int(from) + offset).sum(duty => duty.reward),
  )

  expect calendar.rewards(3, from, Int(from) + length).map(reward => Int(reward)) == expected
}

test "each validator and each seed has a calendar of its own" {
  rewards = Calendar { seed: 1 }.rewards(0, 0, 200)
  expect rewards != Calendar { seed: 1 }.rewards(1, 0, 200)
  expect rewards != Calendar { seed: 2 }.rewards(0, 0, 200)
}

test "duties fall in every slot, are worth 1 to 9, and one in ten is worth 20 times that" {
  duties = List.filled_by(2000, index => Calendar { seed: 1 }.duty(0, index + 1))
  expect Set.of(duties.map(duty => duty.slot % slots_per_round)).size == 8

  plain = List<Reward>.filled_by(9, index => index + 1)
  expect Set.of(duties.map(duty => duty.reward))
    == Set<Reward>.of(plain + plain.map(reward => Reward(20 * reward)))
  expect 160 <= duties.count(duty => duty.reward > 9) <= 240
}

test "a given duty replaces the seed's for that validator and round, and no other" (
  seed: u64,
  duty: GivenDuty,
) {
  calendar = Calendar { seed, given: GivenDuties.of_pairs([((1, 2), duty)]) }
  for validator in 0..4 {
    for round in 1..4 {
      expect calendar.duty(validator, round)
        == if validator == 1 and round == 2 {
          Duty { slot: 16 + duty.slot, reward: duty.reward }
        } else {
          Calendar { seed }.duty(validator, round)
        }
    }
  }
}
