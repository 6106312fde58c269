import ./messages { Gap }
import ./plan { Plan }
import ./votes { Round }

const move = Move {
  validator: 0,
  from: 0,
  to: 1,
  gap: Gap { start: 28, end: 36, missed_reward: 0 },
}

fn at(round: Round) -> Turns {
  var turns = Turns(1)
  for _ in 0..round { turns.advance(0) }
  turns
}

fn permit(host: HostId, round: Round) -> Permit {
  Permit { turn: Turn { validator: 0, round }, host }
}

fn roster_at(as_of: Slot) -> Roster {
  Roster { plan: Plan { as_of, placements: Frozen.of([]) }, undelivered: Frozen.of([]) }
}

fn host_with(id: HostId, permits: [Permit]) -> Host {
  var host = Host.start(id, Disk {}, at(0))
  _ = host.receive(:orders(permits, [], roster_at(1)), at(0))
  host
}

fn Host.ask(edit self, start: Round, end: Round) -> Answer {
  @answer(Vote { validator: 0, start, end, block: 0 }, at(end))
}

// Host 0 has permits for rounds 1 to 9, and has voted in the first three.
fn after_three_votes() -> Host {
  var host = host_with(0, List.filled_by(9, index => permit(0, index + 1)))
  for round in 1..=3 { expect host.ask(round - 1, round) == :voted }
  host
}

test "a host votes only with its own permit, and only in that permit's turn" {
  var host = host_with(0, [permit(0, 1), permit(1, 2)])
  expect host.answer(Vote { validator: 0, start: 0, end: 1, block: 0 }, at(each(0, 2)))
    == :no_permit
  expect host.ask(0, 1) == :voted
  expect host.ask(1, each(2, 3)) == :no_permit
}

test "the first answer in a turn is final" {
  var host = after_three_votes()
  expect host.ask(1, 3) == :refused(:second_vote)
  expect host.ask(1, 4) == :refused(:would_surround)
  expect host.ask(3, 4) == :refused(:second_vote)
  expect host.ask(2, 5) == :voted
}

test "a crash between two turns costs nothing" {
  var host = Host.start(0, after_three_votes().disk, at(3))
  expect host.ask(2, 4) == :voted
}

test "a host restored to just before its vote doesn't vote again, nor around that vote" {
  var host = after_three_votes()
  backup = copy host.disk
  expect host.ask(3, 4) == :voted

  host = Host.start(0, backup, at(4))
  expect host.ask(2, 4) == :refused(:uncertain)
  expect host.ask(2, 5) == :refused(:uncertain)
  expect host.ask(4, 6) == :refused(:uncertain)
  expect host.ask(5, 7) == :voted
}

test "a history is sent from the start of the gap until there's a receipt" {
  var old_host = after_three_votes(), new_host = host_with(1, [])
  _ = old_host.receive(:orders([], [move], roster_at(1)), at(3))
  expect old_host.handovers(27).is_empty()

  [handover] = old_host.handovers(each(28, 99)) else panic("one validator is leaving")
  expect handover
    == Envelope { to: :host(1), message: :handover(move, History { last: 3, highest_start: 2 }) }

  receipt = new_host.receive(handover.message, at(3)) else panic("a handover is confirmed")
  expect receipt.to == :host(0) and old_host.receive(receipt.message, at(3)) is none
  expect old_host.handovers(100).is_empty()

  _ = old_host.receive(:orders([], [move], roster_at(1)), at(3))
  expect old_host.handovers(100).is_empty()
}

test "the newest roster says whether a move is dropped, in whatever order they arrive" {
  var dropping = roster_at(2)
  dropping.plan.dropped.edit_value(dropped => dropped.add(move))

  // The move is planned, dropped, and planned again.
  orders: List<Message> = [
    :orders([], [move], roster_at(1)),
    :orders([], [], dropping),
    :orders([], [move], roster_at(3)),
  ]

  arrivals = [each(0..3), each(0..3), each(0..3)]
  var host = after_three_votes()
  for index in arrivals { _ = host.receive(orders[index], at(3)) }
  expect host.handovers(28).is_empty() == (arrivals.max() == 1)
}

test "a new host sits out the gap, and abstains until the history comes" {
  var host = host_with(1, [
    Permit { ..permit(1, 4), is_paused: true },
    permit(1, 5),
    permit(1, 6),
    permit(1, 7),
  ])
  expect host.ask(2, 4) == :paused
  expect host.ask(2, 5) == :refused(:uncertain)

  _ = host.receive(:handover(move, History { last: 3, highest_start: 2 }), at(5))
  expect host.ask(1, 6) == :refused(:would_surround)
  expect host.ask(2, 7) == :voted
}

test "a host recalls the newest roster, in whatever order they arrived" (dates: List<u8>) {
  var host = Host.start(0, Disk {}, at(0))
  for as_of in dates { _ = host.receive(:orders([], [], roster_at(as_of)), at(0)) }
  expect host.reminder(256)
    == dates.max().map(as_of => Envelope { to: :coordinator, message: :reminder(roster_at(as_of)) })
}

test "a host reminds the coordinator only if the last slot's roster hasn't come" {
  host = host_with(0, [])
  expect host.reminder(1) is none and host.reminder(2) is not none
}
