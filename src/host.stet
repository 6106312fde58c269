// The rules that a host follows. It never learns whether its disk is current or an old backup.
import ./calendar { Slot }
import ./history { History, Refusal }
import ./messages { Envelope, HostId, Message, Move, Permit }
import ./move_set { MoveSet }
import ./roster { Roster }
import ./turns { Tick, Turn, Turns }
import ./votes { Validator, Vote }

// What outlasts a crash, and what a backup holds.
pub data Disk {
  histories: Map<Validator, History> = Map(),
  permits: Map<Turn, Permit> = Map(),
  departures: Set<Move> = Set(),   // Moves whose history the new host hasn't yet confirmed.
  confirmed: MoveSet = MoveSet(),  // The others, which the coordinator's orders may still repeat.
  roster: Roster? = none,          // The newest that has arrived.
}

pub type Host { pub readonly id: HostId, pub readonly disk: Disk, pub readonly started: Tick }

pub type Answer = voted | refused(Refusal) | paused | no_permit

pub fn Host.start(id: HostId, take disk: Disk, turns: Turns) -> Host {
  // A host needs no memory beyond its disk, however many validators the others have.
  claim never allocates

  Host { id, disk, started: turns.now }
}

pub fn Disk.history(self, validator: Validator) -> History {
  @histories.get(validator) else History {}
}

pub spec fn Disk.is_dropped(self, move: Move) -> Bool {
  @roster is some(roster) and roster.plan.dropped.has(move)
}

// Whether this host can no longer vote in the turn.
pub spec fn Host.is_past(self, turn: Turn, turns: Turns) -> Bool {
  turn.round <= @disk.history(turn.validator).last
    or turn.round < (turns.rounds.get(turn.validator) else 0)
    or not @predates_turn(turn.validator, turns)
}

// Whether the host has been running since before the validator's latest turn came.
pub spec fn Host.predates_turn(self, validator: Validator, turns: Turns) -> Bool {
  turns.opened_at.get(validator) is some(tick) and @started < tick
}

// Whether the turn is open and is this host's.
pub spec fn Host.is_permitted(self, turn: Turn, turns: Turns) -> Bool {
  @disk.permits.get(turn) is some(permit)
    and permit.host == @id
    and turns.rounds.get(turn.validator) == turn.round
}

// Whether the turn is open and is this host's, and the host hasn't restarted during it.
pub spec fn Host.holds(self, turn: Turn, turns: Turns) -> Bool {
  @is_permitted(turn, turns) and @predates_turn(turn.validator, turns)
}

// Whether it holds the vote's turn, isn't sitting out a gap, and has a full history for the vote.
pub spec fn Host.is_ready_for(self, vote: Vote, turns: Turns) -> Bool {
  turn = Turn { validator: vote.validator, round: vote.end }
  @holds(turn, turns)
    and @disk.permits.get(turn)?.is_paused == false
    and @disk.history(vote.validator).leads_up_to(vote)
}

// Decides whether to cast a vote. The first answer in a turn is final, even if it's a refusal, so
// that the history can cover that round and be handed over at once.
pub fn Host.answer(edit self, vote: Vote, turns: Turns) -> Answer {
  spec before = (old @disk).history(vote.validator)
  spec asked = Turn { validator: vote.validator, round: vote.end }

  // Only a host that's meant to vote can be said to refuse, however often it's asked.
  claim if not (old self).is_permitted(asked, turns) {
    result is :no_permit
  } else if (old @disk).permits.get(asked)?.is_paused == true {
    result is :paused
  } else {
    result is :voted | :refused(_)
  }

  // A host that can't account for every round of the span abstains.
  claim if result is :voted { before.first <= vote.start and before.last == vote.end - 1 }
  claim if result is :voted { @predates_turn(vote.validator, turns) }

  // It votes just when it's ready, and the vote starts no earlier than its history's did.
  claim (result is :voted)
    == ((old self).is_ready_for(vote, turns) and before.highest_start <= vote.start)

  // Whatever it answers in a turn that it holds, its history then covers that round too. It forgets
  // the earlier rounds only if it has skipped one.
  claim if (old self).holds(asked, turns) and before.last < vote.end {
    after = @disk.history(vote.validator)
    after.last == vote.end
      and after.first == if before.last == vote.end - 1 { before.first } else { vote.end }
  }

  // No other validator's history changes.
  claim every other: Validator {
    other == vote.validator or @disk.history(other) == (old @disk).history(other)
  }

  turn = Turn { validator: vote.validator, round: vote.end }
  permit = @disk.permits.get(turn) else return :no_permit
  if permit.host != @id or not turns.is_open(turn) { return :no_permit }

  // It may have voted in this turn before it restarted, whatever the disk says.
  has_restarted = @started >= turns.opened_at[vote.validator]
  history = @disk.history(vote.validator)
  answer: Answer = match history.refusal(vote) {
    _ if permit.is_paused => :paused
    _ if has_restarted => :refused(:uncertain)
    some(reason) => :refused(reason)
    none => :voted
  }

  // Only the turn's first answer goes into the history.
  if has_restarted or vote.end <= history.last { return answer }

  @disk.histories[vote.validator] = if answer is :voted {
    history.with_vote(vote)
  } else {
    history.with_silence(vote.end)
  }

  answer
}

// Returns the reply, if there is one.
pub fn Host.receive(edit self, message: Message, turns: Turns) -> Envelope? {
  // It keeps each permit that's still of use, and each move until that's confirmed or dropped.
  claim if message is :orders(permits, departures, _) {
    (every permit in permits { turns.is_over(permit.turn) or @disk.permits.has(permit.turn) })
      and every move in departures {
        @disk.confirmed.has(move) or @disk.is_dropped(move) or @disk.departures.has(move)
      }
  }

  claim every turn, _ in old @disk.permits {
    turns.rounds.get(turn.validator) is some(round) and round > turn.round
      or @disk.permits.has(turn)
  }

  claim every move in old @disk.departures {
    message == :receipt(move) or @disk.is_dropped(move) or @disk.departures.has(move)
  }

  // It's left with no history to send for a move that it knows was dropped.
  claim if message is :orders(..) {
    every move in @disk.departures { not @disk.is_dropped(move) }
  }

  claim every move: Move {
    if @disk.confirmed.has(move) { message == :receipt(move) or (old @disk).confirmed.has(move) }
  }

  // It makes up no permit.
  claim every turn, permit in @disk.permits {
    (old @disk).permits.get(turn) == permit
      or (permit.turn == turn and message is :orders(permits, _, _) and permits.has(permit))
  }

  // It keeps the newest roster.
  claim @disk.roster
    == if message is :orders(_, _, roster)
        and roster.plan.as_of > ((old @disk).roster?.plan.as_of else -1) {
          roster
        } else {
          old @disk.roster
        }

  // It confirms a move only when it has merged that move's history with its own.
  claim if message is :handover(move, history) {
    @disk.history(move.validator) == (old @disk).history(move.validator).merged(history)
      and identical(@disk.permits, old @disk.permits)
      and result == Envelope { to: :host(move.from), message: :receipt(move) }
  } else {
    result is none and identical(@disk.histories, old @disk.histories)
  }

  match message {
    :orders(permits, departures, roster) => {
      for at, given in permits {
        // The prover can find these, but only by a long search.
        invariant every done in permits[..at] { @disk.permits.has(done.turn) }
        invariant every turn, _ in old @disk.permits { @disk.permits.has(turn) }
        invariant every turn, permit in @disk.permits {
          (old @disk).permits.get(turn) == permit or (permit.turn == turn and permits.has(permit))
        }

        @disk.permits[given.turn] = given
      }

      @disk.permits.retain((turn, _) => not turns.is_over(turn))
      @disk.departures.extend(departures.filter(move => not @disk.confirmed.has(move)))
      if roster.is_newer_than(@disk.roster) { @disk.roster = roster }

      // It goes by the newest roster, so orders that come late can't bring a dropped move back.
      if @disk.roster is some(newest) {
        @disk.departures.retain(move => not newest.plan.dropped.has(move))
      }

      none
    }
    :handover(move, history) => {
      @disk.histories[move.validator] = @disk.history(move.validator).merged(history)
      Envelope { to: :host(move.from), message: :receipt(move) }
    }
    :receipt(move) => {
      _ = @disk.departures.swap_remove(move)
      @disk.confirmed.add(move)
      none
    }
    :reminder(_) => none
  }
}

// Returns the histories of the validators that have stopped here. They're sent in every slot until
// there's a receipt.
pub fn Host.handovers(self, now: Slot) -> List<Envelope> {
  claim every move in @disk.departures {
    if move.gap.start <= now { result.has(@handover(move)) }
  }

  // A history that's sent sooner could be confirmed without the validator's last votes here.
  claim every envelope in result {
    envelope.message is :handover(move, _) and move.gap.start <= now
  }

  @disk.departures.filter(move => move.gap.start <= now).map(move => Envelope {
    to: :host(move.to),
    message: :handover(move, @disk.history(move.validator)),
  })
}

pub spec fn Host.handover(self, move: Move) -> Envelope {
  Envelope { to: :host(move.to), message: :handover(move, @disk.history(move.validator)) }
}

// A coordinator that's running dates a new roster in every slot. If that hasn't come, it may be
// down, or waiting with an old backup. The host doesn't wait to be asked, so that its copy is there
// in the very slot that the coordinator comes back.
pub fn Host.reminder(self, now: Slot) -> Envelope? {
  roster = try @disk.roster
  if roster.plan.as_of < now {
    Envelope { to: :coordinator, message: :reminder(roster) }
  } else {
    none
  }
}
