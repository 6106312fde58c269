import random { Rng }
import ./calendar { Calendar, first_slot }
import ./maintenance { Maintenance }
import ./timetable { Timetable }
import ./votes { Round, has_conflict }

const host_count = 3

// The hosts are emptied in turn, so the validator moves every eight rounds.
const policy = Policy {
  calendar: Calendar { seed: 1 },
  host_count,
  timetable: Timetable(List.filled_by(6, index => {
    deadline = first_slot(8 * index + 7)
    Maintenance {
      host: index % host_count,
      begins: first_slot(8 * index + 1),
      deadline,
      ending: :comes_back(deadline),
    }
  })),
  move_slots: 8,
  lanes: 1,
}

fn Cluster.now(self) -> Slot { first_slot(@turns.rounds[0]) }

// Lets every node do what it can, and delivers every message once.
fn Cluster.settle(edit self) {
  @plan(@now())
  while @grant(0) is not none {}
  @send_orders(@now())
  for host in 0..host_count { @send_handovers(host, @now()) }
  while not @in_flight.is_empty() {
    @deliver(0)
    @discard(0)
  }
}

fn Cluster.ask_now(edit self, host: HostId, start: Round, block: Int = 0) -> Answer {
  @ask(host, Vote { validator: 0, start, end: @turns.rounds[0], block })
}

test "a host restored in the middle of a turn doesn't vote in it again" {
  var cluster = Cluster(policy, 1)
  cluster.settle()
  cluster.open_next_turn(0)
  cluster.back_up()
  expect cluster.ask_now(1, 0) == :no_permit
  expect cluster.ask_now(0, 0) == :voted

  cluster.restart_host(0, 0)
  expect cluster.ask_now(0, 0, block: 1) == :refused(:uncertain)
  expect cluster.cast.size == 1
}

test "a host restored to before a move doesn't vote beside the new host" {
  var cluster = Cluster(policy, 1)
  for round in 1..=8 {
    cluster.settle()
    cluster.open_next_turn(0)
    for host in 0..host_count { _ = cluster.ask_now(host, round - 1) }
    if round == 1 { cluster.back_up() }
  }

  cluster.restart_host(0, 0)
  cluster.settle()
  cluster.open_next_turn(0)
  expect cluster.ask_now(0, 8) == :no_permit
  expect cluster.ask_now(1, 0) == :refused(:would_surround)  // Only the handover tells it so.
}

// These three show that real runs meet the conditions of the proofs in proofs/progress.stet.
test "a new cluster votes once a permit is granted" {
  var cluster = Cluster(policy, 1)
  permit = cluster.grant(0) else panic("the first turn is due")
  expect cluster.vote_by_permit(permit, Vote { validator: 0, start: 0, end: 1, block: 0 }, 0)
    == :voted
}

test "a new host votes on the handed history, however many turns it sat out" {
  move_slots = each(1, 8, 24)
  var cluster = Cluster(Policy { ..policy, move_slots }, 1), round = 0
  cluster.settle()
  loop {
    round += 1
    cluster.open_next_turn(0)
    cluster.plan(cluster.now())
    _ = cluster.grant(0)
    cluster.send_orders(cluster.now())
    for index in reverse 0..cluster.in_flight.size {
      cluster.deliver(index)
      cluster.discard(index)
    }

    // Every vote starts in round 0, so the new host needs all that the old one knew.
    vote = Vote { validator: 0, start: 0, end: round, block: 0 }
    move = cluster.coordinator.book.plan.placements[0].move else panic("there's time for a move")
    slot = policy.calendar.duty(0, round).slot
    if slot < move.gap.start {
      expect cluster.ask(move.from, vote) == :voted
    } else if slot < move.gap.end {
      expect cluster.ask(move.to, vote) == :paused
    } else {
      var unaided = copy cluster
      expect unaided.ask(move.to, vote) == :refused(:uncertain)
      expect cluster.vote_after_handover(move, vote, slot) == :voted
      return
    }
  }
}

test "a coordinator restored to before a move has it back from any host" {
  var cluster = Cluster(policy, 1)
  cluster.back_up()
  cluster.plan(first_slot(1))
  planned = copy cluster.coordinator.book.plan.placements
  expect planned[0].move is not none

  cluster.recover_from_host(each(0..host_count), 0, first_slot(1), first_slot(2))
  expect cluster.coordinator.book.plan.placements == planned
}

fn Cluster.pick_backup(self, edit rng: Rng) -> Size? {
  if @backups.is_empty() or rng.chance(0.3) { none } else { rng.below(@backups.size) }
}

// Every host is asked, each about a vote of its own.
fn Cluster.ask_all(edit self, edit rng: Rng) {
  current = @turns.rounds[0]
  if current == 0 { return }
  for host in 0..host_count {
    _ = @ask_now(host, max(current - rng.between(1, 5), 0), block: rng.below(2))
  }
}

fn Cluster.take_any_step(edit self, edit rng: Rng) {
  match rng.below(110) {
    0..=9 => @open_next_turn(0)
    10..=49 => @ask_all(edit rng)
    50..=54 => _ = @grant(0)
    55..=57 => @send_orders(@now())
    58..=59 => @send_handovers(rng.below(host_count), rng.below(400))
    60..=74 => @settle()
    75..=84 => if not @in_flight.is_empty() { @deliver(rng.below(@in_flight.size)) }
    85..=89 => if not @in_flight.is_empty() { @discard(rng.below(@in_flight.size)) }
    90..=94 => @back_up()
    95..=98 => @restart_host(rng.below(host_count), @pick_backup(edit rng))
    99..=108 => @send_reminder(rng.below(host_count), rng.below(400))
    else => @restart_coordinator(@pick_backup(edit rng), @now())
  }
}

test "nodes that act in any order cast votes, and none that conflict" {
  var vote_count = 0
  for seed in 0..200 {
    var cluster = Cluster(policy, 1), rng = random.new(seed)
    for _ in 0..440 { cluster.take_any_step(edit rng) }

    expect not has_conflict(cluster.cast)
    vote_count += cluster.cast.size
  }

  expect vote_count > 1000
}

test "a host holds nothing for validators that it has never had" {
  expect Cluster(policy, 100).hosts == Cluster(policy, 1).hosts
}
