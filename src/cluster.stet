// The nodes, with their network and their backups. Each method is one thing that can happen, and
// they may be called in any order. The simulation picks one order.
import ./calendar { Slot }
import ./coordinator { Book, Coordinator, lead_rounds }
import ./history { History }
import ./host { Answer, Disk, Host }
import ./ledger { Ledger }
import ./messages { Envelope, HostId, Message, Move, Permit }
import ./plan_rules { is_right_revision, is_within_capacity, starts_within_capacity }
import ./policies { Policy }
import ./turns { Turn, Turns }
import ./votes { Validator, Vote, conflict, is_harmless }

part proofs/progress

// Every node's disk at one moment. Nodes are restored from it one at a time.
pub data Backup { disks: List<Disk>, book: Book }

pub type Cluster {
  pub readonly turns: Turns,
  pub readonly coordinator: Coordinator,
  pub readonly hosts: List<Host>,
  pub readonly in_flight: List<Envelope> = [],
  pub readonly backups: List<Backup> = [],  // The oldest is first.
  pub readonly cast: List<Vote> = [],       // What the chain has seen. No node reads it.
  ledger: ProofOnly<Ledger> = proof_only(Ledger { granted: [], answered: SpecMap() }),
}
  // No validator ever contradicts itself. The claims below are the reasons why.
  claim every a in @cast {
    every b in @cast { not conflict(a, b) }
  }

  // Each turn is permitted to one host at most, and never too far ahead.
  claim @coordinator.unpromised.size == @turns.rounds.size
  claim every validator, round in @turns.rounds {
    @coordinator.unpromised[validator] <= round + lead_rounds + 1
  }
  claim every permit in @ledger.granted {
    permit.turn.validator < @turns.rounds.size
      and permit.turn.round < @coordinator.unpromised[permit.turn.validator]
  }
  claim every a in @ledger.granted {
    every b in @ledger.granted {
      if a.turn == b.turn { a == b }
    }
  }

  // Each turn is answered once at most, since its host remembers that or has restarted since.
  claim every validator, round in @turns.rounds { @ledger.last_answer(validator) <= round }
  claim every vote in @cast { vote.end <= @ledger.last_answer(vote.validator) }
  claim every id, host in @hosts { host.id == id and host.started <= @turns.now }
  claim every host in @hosts {
    every permit in @ledger.granted {
      if permit.host == host.id
          and permit.turn.round == @ledger.last_answer(permit.turn.validator) {
        host.is_past(permit.turn, @turns)
      }
    }
  }

  // The plan never overfills a host. Nor does any plan that could take its place, from a backup or
  // from a host's roster.
  claim is_within_capacity(@coordinator.policy.capacities, @coordinator.book.plan.placements)
  claim every host in @hosts { disk_fits(@coordinator.policy.capacities, host.disk) }
  claim every envelope in @in_flight {
    message_fits(@coordinator.policy.capacities, envelope.message)
  }
  claim every backup in @backups {
    is_within_capacity(@coordinator.policy.capacities, backup.book.plan.placements)
      and every disk in backup.disks { disk_fits(@coordinator.policy.capacities, disk) }
  }

  // The coordinator has orders for every host.
  claim @hosts.size == @coordinator.policy.host_count

  // All that's saved or sent is true.
  claim @ledger.backs_book(@coordinator.book)
  claim every host in @hosts { @ledger.backs_disk(@cast, host.disk) }
  claim every envelope in @in_flight { @ledger.backs_message(@cast, envelope.message) }
  claim every backup in @backups {
    @ledger.backs_book(backup.book)
      and every disk in backup.disks { @ledger.backs_disk(@cast, disk) }
  }

spec fn disk_fits(capacities: [Size?], disk: Disk) -> Bool {
  if disk.roster is some(roster) {
    is_within_capacity(capacities, roster.plan.placements)
  } else {
    true
  }
}

spec fn message_fits(capacities: [Size?], message: Message) -> Bool {
  match message {
    :orders(_, _, roster) | :reminder(roster) =>
      is_within_capacity(capacities, roster.plan.placements)
    :handover(..) | :receipt(_) => true
  }
}

pub fn Cluster.new(policy: Policy, validator_count: Size) -> Cluster {
  proved require starts_within_capacity(policy, validator_count)

  turns = Turns(validator_count)
  hosts = List.filled_by(policy.host_count, id => Host.start(id, Disk {}, turns))
  Cluster { turns, coordinator: Coordinator(policy, validator_count), hosts }
}

pub fn Cluster.open_next_turn(edit self, validator: Validator) { @turns.advance(validator) }

pub fn Cluster.ask(edit self, host: HostId, vote: Vote) -> Answer {
  // A vote that a host casts is never left off the record.
  claim @cast == if result is :voted { old @cast + [vote] } else { old @cast }

  // A host with a permit and a full history casts any vote that contradicts none of the earlier
  // ones.
  claim if (old @hosts)[host].is_ready_for(vote, @turns) and is_harmless(vote, old @cast) {
    result is :voted
  }

  // A vote is said to surround an earlier one only if it does.
  claim if result is :refused(:would_surround) {
    any earlier in @cast {
      earlier.validator == vote.validator and vote.start < earlier.start and earlier.end < vote.end
    }
  }

  answer = @hosts[host].answer(vote, @turns)
  if answer is :voted { @cast.push(vote) }

  spec latest =
    max(@ledger.last_answer(vote.validator), @hosts[host].disk.history(vote.validator).last)
  @ledger =
    proof_only(Ledger { ..@ledger, answered: @ledger.answered.with_entry(vote.validator, latest) })
  answer
}

pub fn Cluster.plan(edit self, now: Slot) {
  // It decides nothing while it waits for the hosts. After that, it drops just the moves that a
  // cancel calls off. Then each validator that has to move takes the cheapest gap that's available,
  // unless there's no room for it, and no other moves.
  claim if (old @coordinator).is_waiting(now) {
    identical(@coordinator, old @coordinator)
  } else {
    is_right_revision(
      @coordinator.policy,
      old @coordinator.book.plan.placements,
      @coordinator.book.plan.placements,
      @coordinator.unpromised,
      old @coordinator.book.plan.as_of,
      now,
    )
      and @coordinator.book.plan.as_of == now + 1
      and @coordinator.waits_until is none
  }

  // It can't make a gap unavailable by changing the settings, or what counts as promised.
  claim identical(@coordinator.policy, old @coordinator.policy)
  claim @coordinator.unpromised == old @coordinator.unpromised

  @coordinator.plan(now)
}

pub fn Cluster.grant(edit self, validator: Validator) -> Permit? {
  // A permit is withheld only in the wait after a restart, or if the validator's next two turns
  // have been promised.
  claim (result is none)
    == ((old @coordinator).waits_until is not none
      or (old @coordinator).unpromised[validator] > @turns.rounds[validator] + lead_rounds)
  claim if result is some(granted) { @coordinator.book.permits.has(granted) }

  permit = try @coordinator.grant(validator, @turns)
  @ledger = proof_only(Ledger { ..@ledger, granted: @ledger.granted + [permit] })
  permit
}

pub fn Cluster.send_orders(edit self, now: Slot) {
  @coordinator.forget_old_permits(@turns)
  @in_flight.append(@coordinator.orders(now))
}

pub fn Cluster.send_reminder(edit self, host: HostId, now: Slot) {
  if @hosts[host].reminder(now) is some(envelope) { @in_flight.push(envelope) }
}

pub fn Cluster.send_handovers(edit self, host: HostId, now: Slot) {
  @in_flight.append(@hosts[host].handovers(now))
}

// The message stays in flight, so it can arrive again. A reply joins the end of the list.
pub fn Cluster.deliver(edit self, index: Size) {
  // A history that arrives is merged with the host's own, and costs it no permit.
  claim if (old @in_flight)[index]
      is Envelope { to: :host(to), message: :handover(move, history) } {
    before = (old @hosts)[to]
    @hosts[to].disk.history(move.validator) == before.disk.history(move.validator).merged(history)
      and identical(@hosts[to].disk.permits, before.disk.permits)
      and @hosts[to].started == before.started
  }

  // The coordinator takes up a plan just if it's newer than its own. No message changes what counts
  // as promised, or how long it waits.
  claim if (old @in_flight)[index] is Envelope { to: :coordinator, message: :reminder(roster) }
      and roster.plan.as_of > old @coordinator.book.plan.as_of {
    @coordinator.book.plan == roster.plan
  } else {
    identical(@coordinator.book, old @coordinator.book)
  }

  claim identical(@coordinator.unpromised, old @coordinator.unpromised)
  claim @coordinator.waits_until == old @coordinator.waits_until

  envelope = @in_flight[index]
  match envelope.to {
    :host(host) => {
      reply = @hosts[host].receive(envelope.message, @turns)
      if reply is some(sent) { @in_flight.push(sent) }
    }
    :coordinator => @coordinator.receive(envelope.message)
  }
}

// The last message in flight takes this one's place.
pub fn Cluster.discard(edit self, index: Size) { _ = @in_flight.swap_remove(index) }

pub fn Cluster.back_up(edit self) {
  @backups.push(Backup { disks: @hosts.map(host => host.disk), book: @coordinator.book })
}

pub fn Cluster.delete_backup(edit self, index: Size) { _ = @backups.remove(index) }

// Restarts a host from one of the backups, or with none, from the disk that it had.
pub fn Cluster.restart_host(edit self, host: HostId, backup: Size?) {
  disk = if backup is some(index) { @backups[index].disks[host] } else { copy @hosts[host].disk }
  @hosts[host] = Host.start(host, disk, @turns)
}

pub fn Cluster.restart_coordinator(edit self, backup: Size?, now: Slot) {
  // The wait is the same after any restart, and depends on no host. README.md promises six slots,
  // and that's written out here so that it doesn't rest on `wait_slots` being right.
  claim @coordinator.waits_until == now + 6

  book = if backup is some(index) { @backups[index].book } else { @coordinator.book }
  @coordinator.restart(book, @turns, now)
}
