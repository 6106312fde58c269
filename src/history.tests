fn vote(start: Round, end: Round) -> Vote { Vote { validator: 0, start, end, block: 0 } }

test "a history refuses a second vote, an inner one and a surrounding one" {
  history = History { last: 4 }.with_vote(vote(2, 5))
  expect history.refusal(vote(3, 5)) == :second_vote
  expect history.refusal(vote(3, 4)) == :second_vote
  expect history.refusal(vote(1, 6)) == :would_surround
  expect history.refusal(vote(each(2, 5), 6)) is none
}

test "after a skipped round, only a span that lies wholly after it is allowed" {
  before = History { last: 4 }
  expect before.refusal(vote(5, 6)) == :uncertain

  after = before.with_silence(6).with_silence(7)
  expect after.refusal(vote(5, 8)) == :uncertain
  expect after.refusal(vote(6, 8)) is none
}

test "histories that touch are joined, and otherwise the later one is kept" {
  mine = History { first: 6, last: 7 }
  expect mine.merged(History { last: 5, highest_start: 3 }) == History { last: 7, highest_start: 3 }
  expect mine.merged(History { last: 4, highest_start: 3 }) == mine
  expect History { last: 4 }.merged(mine) == mine
}

test "a complete history refuses just what a list of every vote would" (lags: List<u8>) {
  var history = History {}, cast = List<Vote>()
  for index, lag in lags {
    next = vote(max(index - Int(lag) % 5, 0), index + 1)
    is_safe = not cast.any(earlier => conflict(earlier, next))
    expect (history.refusal(next) is none) == is_safe

    history = if is_safe { history.with_vote(next) } else { history.with_silence(next.end) }
    if is_safe { cast.push(next) }
  }
}
