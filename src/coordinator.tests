// Grants all that it can for validator 0, and returns those rounds.
fn Coordinator.grant_all(edit self, turns: Turns) -> List<Round> {
  var rounds = List<Round>()
  while @grant(0, turns) is some(permit) { rounds.push(permit.turn.round) }
  rounds
}

test "each turn is granted once, at most two turns ahead" {
  var coordinator = Coordinator(2, 1), turns = Turns(1)
  expect coordinator.grant_all(turns) == [1, 2]
  expect coordinator.grant_all(turns) == []

  turns.advance(0)
  expect coordinator.grant_all(turns) == [3]
}

test "a restored coordinator skips the turns that it may have promised" {
  var coordinator = Coordinator(2, 1), turns = Turns(1)
  backup = copy coordinator.book
  turns.advance(0)
  expect coordinator.grant_all(turns) == [2, 3]

  coordinator = Coordinator.restart(backup, turns)
  expect coordinator.grant_all(turns) == []

  turns.advance(0)
  expect coordinator.grant_all(turns) == [4]
}

test "a host's orders hold its own permits for the turns that are ahead" {
  var coordinator = Coordinator(2, 2), turns = Turns(2)
  for validator in [0, 0, 1, 1] { _ = coordinator.grant(validator, turns) }
  turns.advance(1)
  coordinator.forget_old_permits(turns)

  expected = Permit { turn: Turn { validator: 1, round: 2 }, host: 1 }
  expect coordinator.orders(1) == :orders([expected], [])
}
