const all_free = [false; 6]

test "the gap with the least reward wins, even if it has more duties" {
  expect cheapest_gap([0, 90, 0, 1, 1, 1], all_free, 3) == Choice { start: 2, missed_reward: 2 }
}

test "a tie goes to the earliest gap" {
  expect cheapest_gap([5, 0, 0, 5, 0, 0], all_free, 2) == Choice { start: 1, missed_reward: 0 }
}

test "a free gap is passed over if one of its slots is taken" {
  is_taken = [false, true, false, false, false, false]
  expect cheapest_gap([0, 0, 7, 3, 2, 9], is_taken, 2) == Choice { start: 3, missed_reward: 5 }
}

test "there's no gap if the time is too short or too broken up" {
  expect cheapest_gap([], [], 1) is none
  expect cheapest_gap([0; 6], all_free, 7) is none
  expect cheapest_gap([0, 0, 0], [false, true, false], 2) is none
}
