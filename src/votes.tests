fn vote(start: Round, end: Round) -> Vote { Vote { validator: 0, start, end, block: 0 } }

test "different votes for one ending round conflict, but a repeat of one doesn't" {
  expect conflict(vote(1, 5), vote(2, 5))
  expect conflict(vote(1, 5), Vote { ..vote(1, 5), block: 1 })
  expect not conflict(vote(1, 5), vote(1, 5))
}

test "a span conflicts with one that it strictly surrounds, in either order" {
  expect conflict(vote(1, 5), vote(2, 4)) and conflict(vote(2, 4), vote(1, 5))
  expect not conflict(vote(1, 5), vote(1, 4))
  expect not conflict(vote(1, 4), vote(2, 5))
}

test "different validators never conflict" {
  expect not conflict(vote(1, 5), Vote { ..vote(each(1, 2), each(4, 5)), validator: 1 })
}

// Tries every pair, which the audit doesn't.
pub fn has_conflict(cast: [Vote]) -> Bool { cast.any(a => cast.any(b => conflict(a, b))) }
