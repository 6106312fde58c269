import ./votes { conflict }

fn requests_for_100_rounds(faults: Faults) -> List<Vote> {
  var chain = Chain(faults, random.new(1)), asked = List<Vote>()
  for round in 1..=100 {
    chain.begin_round(round)
    asked.append(chain.requests(Turn { validator: 0, round }))
  }

  asked
}

test "a healthy chain asks for one vote a round, which spans two" {
  asked = requests_for_100_rounds(Faults {})
  expect asked.size == 100 and asked[1..].all(vote => vote.end - vote.start == 2)
}

test "stalls make spans longer, but ask for nothing that conflicts" {
  asked = requests_for_100_rounds(Faults { stalls: 20 })
  expect asked.any(vote => vote.end - vote.start > 4)
  expect not asked.any(a => asked.any(b => conflict(a, b)))
}

test "forks ask for both kinds of conflicting vote" {
  asked = requests_for_100_rounds(Faults { forks: 20 })
  expect asked.any(a => asked.any(b => conflict(a, b) and a.end == b.end))
  expect asked.any(a => asked.any(b => conflict(a, b) and a.end != b.end))
}
