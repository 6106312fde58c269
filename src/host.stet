// The rules that a host follows. It never learns whether its disk is current or an old backup.
import ./calendar { Slot }
import ./history { History, Refusal }
import ./messages { Envelope, HostId, Message, Move, Permit }
import ./turns { Turn, Turns }
import ./votes { Validator, Vote }

// What outlasts a crash, and what a backup holds.
pub data Disk {
  histories: Map<Validator, History> = Map(),
  permits: Map<Turn, Permit> = Map(),
  departures: Set<Move> = Set(),  // Moves whose history the new host hasn't yet confirmed.
  confirmed: Set<Move> = Set(),   // The others, which the coordinator's orders may still repeat.
}

pub type Host { pub readonly id: HostId, pub readonly disk: Disk, pub readonly started: Turns }

pub type Answer = voted | refused(Refusal) | paused | no_permit

pub fn Host.start(id: HostId, take disk: Disk, turns: Turns) -> Host {
  Host { id, disk, started: turns }
}

pub fn Disk.history(self, validator: Validator) -> History {
  @histories.get(validator) else History {}
}

// Whether this host can no longer vote in the turn.
pub spec fn Host.is_past(self, turn: Turn) -> Bool {
  turn.round <= @disk.history(turn.validator).last
    or turn.round <= (@started.rounds.get(turn.validator) else 0)
}

// Decides whether to cast a vote. The first answer in a turn is final, even if it's a refusal, so
// that the history can cover that round and be handed over at once.
pub fn Host.answer(edit self, vote: Vote, turns: Turns) -> Answer {
  spec before = (old @disk).history(vote.validator)

  // A host that can't account for every round of the span abstains.
  claim if result is :voted { before.first <= vote.start and before.last == vote.end - 1 }
  claim if result is :voted { @started.rounds[vote.validator] < vote.end }

  turn = Turn { validator: vote.validator, round: vote.end }
  permit = @disk.permits.get(turn) else return :no_permit
  if permit.host != @id or not turns.is_open(turn) { return :no_permit }

  // It may have voted in this turn before it restarted, whatever the disk says.
  if not @started.is_ahead(turn) { return :refused(:uncertain) }

  history = @disk.history(vote.validator)
  answer: Answer = match history.refusal(vote) {
    some(:second_vote) => return :refused(:second_vote)
    _ if permit.is_paused => :paused
    some(reason) => :refused(reason)
    none => :voted
  }

  @disk.histories[vote.validator] = if answer is :voted {
    history.with_vote(vote)
  } else {
    history.with_silence(vote.end)
  }

  answer
}

// Returns the reply, if there is one.
pub fn Host.receive(edit self, message: Message, turns: Turns) -> Envelope? {
  match message {
    :orders(permits, departures) => {
      for permit in permits { @disk.permits[permit.turn] = permit }
      @disk.permits.retain((turn, _) => not turns.is_over(turn))
      @disk.departures.extend(departures.filter(move => not @disk.confirmed.has(move)))
      none
    }
    :handover(move, history) => {
      @disk.histories[move.validator] = @disk.history(move.validator).merged(history)
      Envelope { to: move.from, message: :receipt(move) }
    }
    :receipt(move) => {
      _ = @disk.departures.swap_remove(move)
      _ = @disk.confirmed.add(move)
      none
    }
  }
}

// Returns the histories of the validators that have stopped here. They're sent in every slot until
// there's a receipt.
pub fn Host.handovers(self, now: Slot) -> List<Envelope> {
  @disk.departures
    .filter(move => move.gap.start <= now)
    .map(move => Envelope { to: move.to, message: :handover(move, @disk.history(move.validator)) })
}
