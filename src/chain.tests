import ./votes { conflict }

fn requests_for_100_rounds(faults: Faults) -> List<Vote> {
  var chain = Chain(faults, random.new(1)), asked = List<Vote>()
  for round in 1..=100 {
    chain.begin_round(round)
    asked.append(chain.requests(Turn { validator: 0, round }))
  }

  asked
}

test "a healthy chain asks for one vote a round, which spans two" {
  asked = requests_for_100_rounds(Faults {})
  expect asked.size == 100 and asked[1..].all(vote => vote.end - vote.start == 2)
}

test "stalls make spans longer, but ask for nothing that conflicts" {
  asked = requests_for_100_rounds(Faults { stalls: 20 })
  expect asked.any(vote => vote.end - vote.start > 4)
  expect not asked.any(a => asked.any(b => conflict(a, b)))
}

test "forks ask for both kinds of conflicting vote" {
  asked = requests_for_100_rounds(Faults { forks: 20 })
  expect asked.any(a => asked.any(b => conflict(a, b) and a.end == b.end))
  expect asked.any(a => asked.any(b => conflict(a, b) and a.end != b.end))
}

test "a stall holds the start back for 1 to 6 rounds" {
  var chain = Chain(Faults { stalls: 100 }, random.new(1)), lengths = Set<Int>()
  for round in 1..=500 {
    is_free = round >= chain.stalled_until
    chain.begin_round(round)
    expect chain.settled == 0
    if is_free { _ = lengths.add(chain.stalled_until - round) }
  }

  expect lengths.keys().sorted() == [1, 2, 3, 4, 5, 6]
}

test "a stall begins in its share of the rounds that no earlier stall covers" {
  var chain = Chain(Faults { stalls: 20 }, random.new(1)), round = 0, stalls = 0
  for _ in 0..2000 {
    round = max(round + 1, chain.stalled_until)
    chain.begin_round(round)
    if chain.stalled_until > round { stalls += 1 }
  }

  expect 340 <= stalls <= 460
}

test "forks come in their share of the turns, and half of them ask twice" {
  var chain = Chain(Faults { forks: 20 }, random.new(1)), lagging = 0, rivals = 0
  for round in 10..2010 {
    chain.begin_round(round)
    asked = chain.requests(Turn { validator: 0, round })
    if asked.size == 2 { rivals += 1 }
    if asked[0].start < round - 2 { lagging += 1 }
  }

  expect 160 <= lagging <= 240 and 160 <= rivals <= 240
}
