// Proofs that the cluster does vote, and keeps its moves, when its messages get through. Each
// function takes a few steps from any state that a cluster can be in, and claims how they end. Only
// proofs and tests use them.
part of cluster

// The coordinator's orders reach a host, the validator's next turn comes, and that host is asked.
pub fn Cluster.vote_by_permit(edit self, permit: Permit, vote: Vote, now: Slot) -> Answer {
  spec is_due = (old @coordinator).book.permits.has(permit)
    and permit.turn == Turn { validator: vote.validator, round: vote.end }
    and (old @turns).rounds.get(vote.validator) == vote.end - 1

  // A permit that's been granted, and a full history, are enough.
  claim if is_due
      and not permit.is_paused
      and (old @hosts)[permit.host].disk.history(vote.validator).leads_up_to(vote)
      and is_harmless(vote, old @cast) {
    result is :voted and @cast == old @cast + [vote]
  }

  orders_at = @in_flight.size + permit.host
  @send_orders(now)

  if orders_at < @in_flight.size { @deliver(orders_at) }

  // The host has some permit for the turn, and only one was ever granted.
  prove if is_due {
    @hosts[permit.host].disk.permits.get(permit.turn) is some(held)
      and @ledger.granted.has(held)
      and held.turn == permit.turn
  }

  // So it has this one. Without this step, the claim needs a long search.
  prove if is_due { @hosts[permit.host].disk.permits.get(permit.turn) == permit }
  @open_next_turn(vote.validator)
  @ask(permit.host, vote)
}

// A move's old host sends its histories, this move's reaches the new host, and that host is asked.
pub fn Cluster.vote_after_handover(edit self, move: Move, vote: Vote, now: Slot) -> Answer {
  spec old_host = (old @hosts)[move.from]
  spec new_host = (old @hosts)[move.to]
  spec turn = Turn { validator: vote.validator, round: vote.end }

  // The history that's handed over is enough, if the new host can account for the turns since.
  claim if old_host.disk.departures.has(move)
      and move.gap.start <= now
      and move.validator == vote.validator
      and new_host.holds(turn, old @turns)
      and new_host.disk.permits.get(turn)?.is_paused == false
      and is_continued(
        old_host.disk.history(vote.validator),
        new_host.disk.history(vote.validator),
        vote,
      )
      and is_harmless(vote, old @cast) {
    result is :voted and @cast == old @cast + [vote]
  }

  handover = Envelope {
    to: :host(move.to),
    message: :handover(move, @hosts[move.from].disk.history(move.validator)),
  }

  @send_handovers(move.from, now)
  if @in_flight.find(handover) is some(index) { @deliver(index) }
  @ask(move.to, vote)
}

// The coordinator's orders reach a host, the coordinator restarts at `later`, and that host's
// reminder reaches it.
pub fn Cluster.recover_from_host(edit self, host: HostId, backup: Size?, now: Slot, later: Slot) {
  spec before = old @coordinator.book.plan

  // However old the backup is, every move is back as it was, with its destination and its gap.
  claim if before.as_of < later
      and ((old @hosts)[host].disk.roster?.plan.as_of else 0) < before.as_of
      and (backup.map(index => (old @backups)[index].book.plan.as_of) else 0) < before.as_of {
    @coordinator.book.plan.placements == before.placements
  }

  orders_at = @in_flight.size + host
  @send_orders(now)
  @deliver(orders_at)
  @restart_coordinator(backup, later)

  reminder_at = @in_flight.size
  @send_reminder(host, later)
  if reminder_at < @in_flight.size { @deliver(reminder_at) }
}

// Whether the old host's history reaches back to the vote's start, and either leads up to the vote,
// or is followed by turns that the new host sat out and that do.
spec fn is_continued(sent: History, own: History, vote: Vote) -> Bool {
  sent.first <= vote.start
    and max(sent.last, own.last) == vote.end - 1
    and (sent.last == vote.end - 1 or own.first <= sent.last + 1)
}
