// The proof's view of the whole cluster, which no node has. None of this runs.
//
// The idea is that all that's saved or sent is true, and that nothing which happens later can make
// it false. So it doesn't matter which backup is restored, or which messages arrive.
import ./coordinator { Book }
import ./history { History, describes }
import ./host { Disk }
import ./messages { Message, Permit }
import ./roster { Roster }
import ./votes { Round, Validator, Vote, latest_start }

pub spec data Ledger {
  granted: List<Permit>,                // Every permit that there has ever been.
  answered: SpecMap<Validator, Round>,  // The latest turn in which a host gave its final answer.
}

pub spec fn Ledger.last_answer(self, validator: Validator) -> Round {
  @answered.get(validator) else 0
}

// It stays true, since no vote can be added to a round that's been answered. Its highest start
// isn't overstated either, so it never refuses a vote for surrounding one that wasn't cast.
pub spec fn Ledger.backs_history(
  self,
  cast: [Vote],
  validator: Validator,
  history: History,
) -> Bool {
  history.last <= @last_answer(validator)
    and describes(history, validator, cast)
    and history.highest_start <= latest_start(cast, validator)
}

pub spec fn Ledger.backs_disk(self, cast: [Vote], disk: Disk) -> Bool {
  (every validator, history in disk.histories { @backs_history(cast, validator, history) })
    and every turn, permit in disk.permits { permit.turn == turn and @granted.has(permit) }
    and if disk.roster is some(roster) { @backs_roster(roster) } else { true }
}

// Its plan needs no backing, since no placement can cause a conflicting vote.
pub spec fn Ledger.backs_roster(self, roster: Roster) -> Bool {
  every permit in roster.undelivered { @granted.has(permit) }
}

pub spec fn Ledger.backs_book(self, book: Book) -> Bool {
  every permit in book.permits { @granted.has(permit) }
}

pub spec fn Ledger.backs_message(self, cast: [Vote], message: Message) -> Bool {
  match message {
    :orders(permits, _, roster) => @backs_roster(roster)
      and every permit in permits { @granted.has(permit) }
    :handover(move, history) => @backs_history(cast, move.validator, history)
    :receipt(_) => true
    :reminder(roster) => @backs_roster(roster)
  }
}
